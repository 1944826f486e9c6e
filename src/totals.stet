// What the saved invoices add up to. Only claims use this.
import server/private_rows { Private }
import ./estimates { History, weight_of }
import ./state { Invoice, RowKey, State }

type Invoices = SpecMap<RowKey, Private<Invoice>>

// A sponsor's expected clicks, in thousandths, if each saved invoice counts exactly once.
pub spec fn estimate_for(state: State, sponsor_id: Text) -> Int {
  opaque
  invoices = state.invoices.contents()
  estimates.estimate(
    clicks_in(invoices, sponsor_id),
    weights_in(invoices, sponsor_id),
    clicks_in(invoices, none),
    weights_in(invoices, none),
  )
}

// These add up one sponsor's invoices, or everyone's if `whose` is none.
spec fn clicks_in(invoices: Invoices, whose: Text?) -> Int {
  invoices.entry_list().sum(row => clicks_on(counted(row.value, whose)))
}

spec fn weights_in(invoices: Invoices, whose: Text?) -> Int {
  invoices.entry_list().sum(row => weight_on(counted(row.value, whose)))
}

spec fn counted(stored: Private<Invoice>, whose: Text?) -> Invoice? {
  if whose is some(id) and id != stored.owner {
    none
  } else {
    stored.read(private_rows.read_as(stored.owner))
  }
}

spec fn clicks_on(invoice: Invoice?) -> Int { invoice?.clicks else 0 }

spec fn weight_on(invoice: Invoice?) -> Int {
  if invoice is some(found) { weight_of(found.slot) } else { 0 }
}

// The history has counted all of the invoices except those that are left.
pub spec fn has_counted(history: History, invoices: Invoices, left: Invoices) -> Bool {
  history.overall.clicks + clicks_in(left, none) == clicks_in(invoices, none)
    and history.overall.weight + weights_in(left, none) == weights_in(invoices, none)
    and every id: Text {
      history.tally_of(id).clicks + clicks_in(left, id) == clicks_in(invoices, id)
        and history.tally_of(id).weight + weights_in(left, id) == weights_in(invoices, id)
    }
}

pub proof fn take_one(invoices: Invoices, key: RowKey, stored: Private<Invoice>) {
  spec others = invoices.without(key)

  require identical(invoices.get(key), some(stored))

  claim every whose: Text? {
    clicks_in(invoices, whose) == clicks_in(others, whose) + clicks_on(counted(stored, whose))
  }

  claim every whose: Text? {
    weights_in(invoices, whose) == weights_in(others, whose) + weight_on(counted(stored, whose))
  }
}
