// The writer's upload of click counts, and the invoices that come of it.
import error
import json { Json }
import server/http { Request, Response, SignedIn, Staff }
import server/private_rows { Private }
import server/verbs { Verbs }
import ./access
import ./billing { Clicks }
import ./closing
import ./funding
import ./ledger { adds_up, books_of }
import ./money { Money, Price }
import ./paging { Listing, Wanted }
import ./state { Award, RowKey, database, Invoice, most_to_bill, State }

pub fn add_routes(edit router: http.Router<Text>) {
  router.write("PUT /issues/:id/clicks", upload_clicks)
  router.read("GET /issues/:id/invoices", list_for_issue)
  router.read("GET /invoices", list_own)
}

pub data InvoiceResponse is Json {
  issue: Text,
  sponsor: Text,
  slot: Int,
  price: Price,
  clicks: Int,
  billed_clicks: Int,
  total: Money,
  revision: Int,
  issued_at: Moment,
}

fn response_for(issue: Str, invoice: Invoice) -> InvoiceResponse {
  Invoice { sponsor, slot, price, clicks, billed_clicks, total, revision, issued_at } = invoice
  InvoiceResponse { issue, sponsor, slot, price, clicks, billed_clicks, total, revision, issued_at }
}

pub data IssueInvoices is Json { invoices: List<InvoiceResponse> }

pub fn issue_invoices(writer: Staff<Text>, state: State, id: Str) -> IssueInvoices {
  closing.refuse_if_open(state, id)
  invoices = access.invoices(writer, state, id)
  IssueInvoices { invoices: invoices.map(invoice => response_for(id, invoice)) }
}

// A corrected count gets a new revision of the sponsor's invoice. The same count only gets one if
// more of its clicks can now be billed.
fn save_invoice(edit state: State, writer: Staff<Text>, award: Award, clicks: Clicks, now: Moment) {
  proved require state.placement(award.key) == award.placement

  claim state.invoice(award.key)?.clicks == clicks
  claim leaves_nothing_to_collect(old state, state, award.key)
  claim is_kept_or_revised(old state, state, award.key.0, award.key)
  claim state.invoices.differs_only_at((old state).invoices, award.key)
  claim state.campaigns.differs_only_at((old state).campaigns, award.key.1)
  claim funding.only_money_moved(old state, state)
  claim if adds_up(books_of(old state)) { adds_up(books_of(state)) }

  Award { key, placement } = award
  previous = access.invoice(writer, state, key)
  prove previous == state.invoice(key)
  limit = funding.billing_limit(state, award, previous, clicks)
  charge = billing.charge(placement.price, limit, clicks)
  if previous is some(was) and clicks == was.clicks and charge.total <= was.total { return }
  invoice = Invoice {
    sponsor: placement.sponsor,
    slot: placement.slot,
    price: placement.price,
    clicks,
    billed_clicks: charge.billed_clicks,
    total: charge.total,
    revision: (previous?.revision else 0) + 1,
    issued_at: now,
  }

  state.invoices.put(key, Private(key.1, invoice))
  funding.spend(edit state, award, previous, charge.total)
  prove state.invoice(key)?.total == charge.total
  proof ledger.invoicing_moves_together(old state, state, key)
  proof ledger.still_adds_up(books_of(old state), books_of(state), key)
}

// There's a count for each slot that was sold, from the top down.
data Upload is Json { clicks: List<Clicks> }

fn upload_clicks(writer: Staff<Text>, request: Request, id: Str, upload: Upload) -> Response {
  database.write(request, writer, (state, tx) => {
    save_invoices(edit state, writer, id, upload.clicks, tx.now)
    http.json_of(200, issue_invoices(writer, state, id))
  })
}

pub fn save_invoices(
  edit state: State,
  writer: Staff<Text>,
  id: Str,
  counts: [Clicks],
  now: Moment,
) {
  claim succeeds == may_upload(old state, id, counts)

  // Each winner's invoice has the count that was uploaded for its slot, whatever it had before.
  claim if succeeds {
    every key: RowKey {
      if key.0 == id and state.placements.has(key) { has_its_count(state, key, counts) }
    }
  }

  claim if succeeds {
    every key: RowKey {
      if key.0 == id and state.placements.has(key) {
        leaves_nothing_to_collect(old state, state, key)
      }
    }
  }

  claim every key: RowKey { is_kept_or_revised(old state, state, id, key) }
  claim funding.only_money_moved(old state, state)
  claim if adds_up(books_of(old state)) { adds_up(books_of(state)) }

  closing.refuse_if_open(state, id)
  placements = access.placements(writer, state, id)
  if counts.size != placements.size {
    fail error.bad_request("send one count for each slot that was sold", code: "wrong_count")
  }

  for done, (key, placement) in placements {
    invariant every i in 0..done { has_its_count(state, placements[i].0, counts) }
    invariant every i in 0..done { leaves_nothing_to_collect(old state, state, placements[i].0) }
    invariant every i in done..placements.size { is_untouched(old state, state, placements[i].0) }

    invariant every other: RowKey { is_kept_or_revised(old state, state, id, other) }

    save_invoice(edit state, writer, Award { key, placement }, counts[placement.slot - 1], now)
  }

  _ = state.issues.update(id, issue => { issue.stage = :invoiced })
}

spec fn may_upload(state: State, id: Str, counts: [Clicks]) -> Bool {
  issue = state.issues.row(id) else return false
  issue.stage is not :open and counts.size == state.placements.count_in(:under(id))
}

spec fn has_its_count(state: State, key: RowKey, counts: [Clicks]) -> Bool {
  placement = state.placement(key) else return false
  state.invoice(key) is some(invoice) and counts.get(placement.slot - 1) == invoice.clicks
}

// Unless its count went down, a click is only left unbilled if the bid's budget or the campaign's
// money is too little for it. This goes for an invoice that the upload leaves alone too.
spec fn leaves_nothing_to_collect(before: State, after: State, key: RowKey) -> Bool {
  placement = after.placement(key) else return false
  invoice = after.invoice(key) else return false
  if before.invoice(key) is some(was) and invoice.clicks < was.clicks { return true }
  invoice.total.units >= placement.price.units * invoice.clicks
    or invoice.total + placement.price > placement.budget
    or (placement.from_campaign
      and after.campaign(key.1) is some(campaign)
      and campaign.spent + campaign.held + placement.price > campaign.total_budget)
}

spec fn is_untouched(before: State, after: State, key: RowKey) -> Bool {
  identical(after.invoices.row(key), before.invoices.row(key))
    and identical(after.campaigns.row(key.1), before.campaigns.row(key.1))
}

// The row is as it was, or else it's the next revision of a correct invoice for this issue.
spec fn is_kept_or_revised(before: State, after: State, id: Str, key: RowKey) -> Bool {
  if identical(after.invoices.row(key), before.invoices.row(key)) { return true }
  invoice = after.invoice(key) else return false
  placement = after.placement(key) else return false
  key.0 == id
    and invoice.follows(before.invoice(key))
    and invoice.is_right_for(placement, most_to_bill(before, key, placement, invoice.clicks))
}

fn list_for_issue(writer: Staff<Text>, request: Request, id: Str) -> IssueInvoices {
  database.read(request, state => issue_invoices(writer, state, id))
}

fn list_own(caller: SignedIn<Text>, request: Request, wanted: Wanted) -> Listing<InvoiceResponse> {
  database.read(request, state => own_invoices(caller, state, wanted))
}

// The newest issue's invoice comes first.
pub fn own_invoices(
  caller: SignedIn<Text>,
  state: State,
  wanted: Wanted,
) -> Listing<InvoiceResponse> {
  sponsor = access.sponsor_for(caller)
  rows = state.invoices.all_with_key(it => it.sponsor_id, sponsor.id()).reversed()
  page = rows.page(wanted.from, wanted.limit, ((issue_id, _), stored) => {
    response_for(issue_id, try sponsor.read(stored))
  })

  Listing { items: page.items, next: page.next }
}
