// What a campaign's wins and invoices add up to. Only claims use this.
import server/private_rows { Private }
import ./campaign { Campaign }
import ./money { Money }
import ./state { Award, Invoice, Placement, RowKey, State }

// The part of the State that's about money.
pub spec data Books {
  placements: SpecMap<RowKey, Private<Placement>>,
  invoices: SpecMap<RowKey, Private<Invoice>>,
  campaigns: SpecMap<Text, Private<Campaign>>,
}

pub spec fn books_of(state: State) -> Books {
  Books {
    placements: state.placements.contents(),
    invoices: state.invoices.contents(),
    campaigns: state.campaigns.contents(),
  }
}

type Fund = spent | held

// What one issue takes from a sponsor's campaign: its invoice, or until there is one, its budget.
spec fn taken_by(books: Books, key: RowKey, fund: Fund) -> Int {
  reader = private_rows.read_as(key.1)
  placement = books.placements.get(key)?.read(reader) else return 0
  if not placement.from_campaign { return 0 }
  match (books.invoices.get(key)?.read(reader), fund) {
    (some(invoice), :spent) => invoice.total.units
    (none, :held) => placement.budget.units
    else => 0
  }
}

spec fn taken_by_all(books: Books, ids: [Text], sponsor_id: Text, fund: Fund) -> Int {
  ids.sum(id => taken_by(books, (id, sponsor_id), fund))
}

// What the campaign says that it has spent, or holds.
spec fn recorded(books: Books, sponsor_id: Text, fund: Fund) -> Int {
  campaign = books.campaigns.get(sponsor_id)?.read(private_rows.read_as(sponsor_id)) else return 0
  if fund is :spent { campaign.spent.units } else { campaign.held.units }
}

// The list has each issue that the sponsor has won, and no issue twice.
spec fn lists_wins(books: Books, ids: [Text], sponsor_id: Text) -> Bool {
  ids.all_distinct(id => id) and every id: Text {
    if books.placements.has((id, sponsor_id)) { ids.has(id) }
  }
}

pub spec fn adds_up(books: Books) -> Bool {
  opaque
  every sponsor_id: Text {
    every ids: List<Text> {
      every fund: Fund { agrees(books, ids, sponsor_id, fund) }
    }
  }
}

spec fn agrees(books: Books, ids: [Text], sponsor_id: Text, fund: Fund) -> Bool {
  opaque
  not lists_wins(books, ids, sponsor_id)
    or taken_by_all(books, ids, sponsor_id, fund) == recorded(books, sponsor_id, fund)
}

// New data starts like this, and so does data from before there were campaigns.
pub proof fn adds_up_without_campaigns(state: State) {
  require every sponsor_id: Text { not state.campaigns.has(sponsor_id) }
  require every key: RowKey { state.placement(key)?.from_campaign != true }
  claim adds_up(books_of(state))

  spec books = books_of(state)
  prove every key: RowKey {
    every fund: Fund { taken_by(books, key, fund) == 0 }
  }
}

// rules.stet proves that the books go on adding up, so this holds after any changes in any order.
pub proof fn is_never_overspent(state: State, ids: List<Text>, sponsor_id: Text) {
  spec books = books_of(state)

  require adds_up(books), lists_wins(books, ids, sponsor_id)

  claim taken_by_all(books, ids, sponsor_id, :spent) + taken_by_all(books, ids, sponsor_id, :held)
    <= (state.campaign(sponsor_id)?.total_budget.units else 0)

  prove agrees(books, ids, sponsor_id, :spent) and agrees(books, ids, sponsor_id, :held)
}

// No win or invoice changes but this one, and its campaign's money moves by just as much as it
// does.
pub spec fn moves_together(before: Books, after: Books, key: RowKey) -> Bool {
  (every other: RowKey {
    if before.placements.has(other) { after.placements.has(other) }
  })
    and (every other: RowKey {
      every fund: Fund {
        other == key or taken_by(after, other, fund) == taken_by(before, other, fund)
      }
    })
    and every sponsor_id: Text {
      every fund: Fund {
        recorded(after, sponsor_id, fund) - recorded(before, sponsor_id, fund)
          == taken_by(after, (key.0, sponsor_id), fund)
            - taken_by(before, (key.0, sponsor_id), fund)
      }
    }
}

pub proof fn still_adds_up(before: Books, after: Books, key: RowKey) {
  require moves_together(before, after, key)
  claim if adds_up(before) { adds_up(after) }

  if adds_up(before) {
    prove every sponsor_id: Text {
      every ids: List<Text> {
        every fund: Fund { agrees(after, ids, sponsor_id, fund) }
      }
    } by {
      if lists_wins(after, ids, sponsor_id) { sum_moves(before, after, key, ids, sponsor_id, fund) }
    }
  }
}

proof fn sum_moves(
  before: Books,
  after: Books,
  key: RowKey,
  ids: [Text],
  sponsor_id: Text,
  fund: Fund,
) {
  spec moved =
    taken_by(after, (key.0, sponsor_id), fund) - taken_by(before, (key.0, sponsor_id), fund)

  require moves_together(before, after, key), ids.all_distinct(id => id)

  claim taken_by_all(after, ids, sponsor_id, fund) - taken_by_all(before, ids, sponsor_id, fund)
    == if ids.has(key.0) { moved } else { 0 }

  if ids.size > 0 {
    sum_moves(before, after, key, ids[..ids.size - 1], sponsor_id, fund)
  }
}

pub proof fn invoicing_moves_together(before: State, after: State, key: RowKey) {
  require identical(after.placements, before.placements)
  require after.invoices.differs_only_at(before.invoices, key)
  require after.campaigns.differs_only_at(before.campaigns, key.1)
  require before.placement(key) is some(placement)
    and after.invoice(key) is some(invoice)
    and has_spent(before, after, Award { key, placement }, before.invoice(key), invoice.total)
  claim moves_together(books_of(before), books_of(after), key)
}

pub spec fn has_spent(
  before: State,
  after: State,
  award: Award,
  previous: Invoice?,
  total: Money,
) -> Bool {
  if not award.placement.from_campaign { return identical(after.campaigns, before.campaigns) }
  was = before.campaign(award.key.1) else return false
  campaign = after.campaign(award.key.1) else return false
  if previous is some(invoice) {
    campaign.spent == was.spent - invoice.total + total and campaign.held == was.held
  } else {
    campaign.spent == was.spent + total and campaign.held == was.held - award.placement.budget
  }
}
