// The stored data. rules.stet says how it may change.
part rules, rules/terms
part rules/approvals, rules/issues, rules/bids, rules/slots, rules/invoices, rules/campaigns

import unicode
import server/private_rows { Private }
import server/saved_state { Tx }
import server/store
import ./auction { ExpectedClicks, Slot, slot_count }
import ./bid { Bid, SponsorName }
import ./billing { Clicks }
import ./campaign { Campaign }
import ./fairness
import ./ledger { adds_up, books_of }
import ./money { Budget, Money, Price }

// The role of the newsletter's writer. Every other member is a sponsor.
pub const writer_role = 1

// This bounds the work of closing an issue, which other writes wait for. It only counts bids that
// are placed by hand, so each approved sponsor's campaign may add one.
pub const max_bids_per_issue = 5_000

// A saved title needn't be readable, since earlier builds took any text.
pub type Title = Text where 1 <= it.char_count() <= 200

// This doesn't use `is_blank`, which also counts characters that only have no width.
pub fn is_readable(title: Str) -> Bool {
  not unicode.trim(title).is_empty() and not title.has_controls()
}

pub type Stage = open | closed | invoiced

pub data Issue { title: Title, reserve: Price, closes_at: Moment, stage: Stage = :open }

pub fn Issue.takes_bids(self, now: Moment) -> Bool { @stage is :open and now < @closes_at }

pub data IssueIndexes { closes: store.Index<Moment> }

pub IssueIndexes is store.Indexes<Text, Issue> {
  fn add_keys(edit self, _id: Text, issue: Issue) {
    if issue.stage is :open { @closes.add(issue.closes_at) }
  }
}

// A slot that a sponsor has won.
pub data Placement {
  sponsor: SponsorName,
  slot: Slot,
  price: Price,
  budget: Budget,
  expected_clicks: ExpectedClicks,
  from_campaign: Bool = false,
}

pub data Invoice {
  sponsor: SponsorName,
  slot: Slot,
  price: Price,
  clicks: Clicks,
  billed_clicks: Clicks,
  total: Money,
  revision: Int,
  issued_at: Moment,
}

// An issue's id and a sponsor's id.
pub type RowKey = (Text, Text)

pub data InvoiceIndexes { sponsor_id: store.Index<Text> }

pub InvoiceIndexes is store.Indexes<RowKey, Private<Invoice>> {
  fn add_keys(edit self, _key: RowKey, stored: Private<Invoice>) { @sponsor_id.add(stored.owner) }
}

// A slot, and the key of the bid that won it.
pub data Award { key: RowKey, placement: Placement }

pub type Bids = store.Table<RowKey, Private<Bid>>

// A private row's owner is the sponsor in its key. Any module can count, save and remove those
// rows, but can only look inside one through access.stet.
pub type State {
  pub issues: store.Table<Text, Issue, store.InMemory, IssueIndexes> = store.Table(),
  pub bids: Bids = store.Table(),
  pub placements: store.Table<RowKey, Private<Placement>> = store.Table(),
  pub invoices: store.Table<RowKey, Private<Invoice>, store.InMemory, InvoiceIndexes> =
    store.Table(),
  pub bids_placed: Int = 0,  // the sequence of the latest bid or campaign

  // The ids of the sponsors who may bid, and whose bids count at closing.
  pub approved: store.Table<Text, ()> = store.Table(),

  // This is false in data from before there were approvals, until its sponsors have been given one.
  pub has_approvals: Bool = false,

  // A campaign's key is just its sponsor's id.
  pub campaigns: store.Table<Text, Private<Campaign>> = store.Table(),
}

pub State is store.Tables

pub const database = saved_state.Database<State>.new()

// An open issue's id, and when it closes.
pub type Deadline = (Text, Moment)

// The earliest deadline, whether or not it has passed. The job asks for this after every change, so
// it reads just one row. It only says how long to wait, and `first_due` chooses what closes. That
// reads all of the due rows, because a proof doesn't know how the index orders those that tie.
pub fn State.next_deadline(self) -> Deadline? {
  (id, issue) = try @issues.all_by(it => it.closes).limit(1).to_list().first()
  (id, issue.closes_at)
}

// The id of the next issue to close, among the open ones whose deadlines have passed. Ids sort in
// order of opening.
pub fn State.first_due(self, now: Moment) -> Text? {
  claim if result is some(id) { @due_since(id, now) is not none }
  claim every other: Text {
    if @due_since(other, now) is some(later) {
      result is some(id)
        and @due_since(id, now) is some(first)
        and (first < later or (first == later and id <= other))
    }
  }

  due = @issues.all_by(it => it.closes).through(now).to_list()
  prove every (id, issue) in due { @due_since(id, now) == issue.closes_at }
  prove every other: Text {
    if @due_since(other, now) is not none {
      any row in due { row.0 == other }
    }
  }

  (id, _) = try due.min_by(((id, issue)) => (issue.closes_at, id[..]))
  id
}

spec fn State.due_since(self, id: Text, now: Moment) -> Moment? {
  issue = try @issues.row(id)
  if issue.stage is :open and issue.closes_at <= now { issue.closes_at } else { none }
}

// Claims read private rows through these. Each is none unless the key's sponsor has such a row.
pub spec fn State.bid(self, key: RowKey) -> Bid? { owned_by(key.1, @bids.row(key)) }

pub spec fn State.placement(self, key: RowKey) -> Placement? {
  owned_by(key.1, @placements.row(key))
}

pub spec fn State.invoice(self, key: RowKey) -> Invoice? { owned_by(key.1, @invoices.row(key)) }

pub spec fn State.campaign(self, sponsor_id: Text) -> Campaign? {
  owned_by(sponsor_id, @campaigns.row(sponsor_id))
}
