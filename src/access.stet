// Who may see what. Handlers look inside private rows only through these functions.
import error
import server/http
import server/members { Member }
import server/private_rows { Private, Reader }
import server/saved_state { Tx }
import ./auction { ExpectedClicks }
import ./bid { Bid }
import ./campaign { Campaign }
import ./estimates { History }
import ./fairness { counts_in }
import ./money { Price }
import ./state { Invoice, Placement, RowKey, State, writer_role }
import ./totals

// The sponsor who is asking, who may read their own rows and no others.
pub check Sponsor { reader: Reader }

pub fn sponsor_for(caller: http.SignedIn<Text>) -> Sponsor {
  claim if succeeds { result.reader.owner == caller.id }

  refuse_writer(caller.role)
  Sponsor { reader: private_rows.read_as(caller.id) }
}

// The sponsor whom a change is for.
pub fn sponsor_in(tx: Tx) -> Sponsor {
  claim if succeeds { result.reader.owner == tx.user_id }

  refuse_writer(tx.role)
  Sponsor { reader: private_rows.read_as(tx.user_id) }
}

fn refuse_writer(role: Int) {
  if role >= writer_role {
    fail error.forbidden("this is only for sponsors", code: "not_sponsor")
  }
}

pub fn Sponsor.id(self) -> Str { @reader.owner }

// What a sponsor needs approval for.
pub table Privilege | refusal: error.Sentence {
  bidding           | "you need the writer's approval to bid"
  seeing_others     | "you need the writer's approval to see that"
}

pub fn Sponsor.refuse_if_unapproved(self, state: State, privilege: Privilege) {
  if not state.approved.has(@id()) {
    fail error.forbidden(privilege.refusal, code: "not_approved")
  }
}

// Anyone can join, so only the writer and approved sponsors are told who else has.
pub fn sponsor_names(caller: http.SignedIn<Text>, state: State, sponsors: [Member]) -> List<Text> {
  claim succeeds == (caller.role >= writer_role or state.approved.has(caller.id))

  if caller.role < writer_role {
    sponsor_for(caller).refuse_if_unapproved(state, :seeing_others)
  }

  sponsors.map(sponsor => sponsor.name)
}

// The key of the sponsor's row for an issue.
pub fn Sponsor.key(self, issue_id: Str) -> RowKey { (issue_id, @id()) }

// Returns none if there's no row, or it's someone else's.
pub fn Sponsor.read<T: Copy + Owned>(self, stored: Private<T>?) -> T? {
  claim if result is not none { stored is some(row) and row.owner == @reader.owner }

  row = try stored
  row.read(@reader)
}

// Returns an issue's bids that meet its reserve, from the sponsors who are approved. The others
// stay sealed. main.stet lets only the auction call this.
pub fn unsealed_bids(state: State, issue_id: Str, reserve: Price) -> List<(RowKey, Bid)> {
  require state.issues.get(issue_id) is some(issue) and issue.stage is not :open
  proved require state.issues.get(issue_id)?.reserve == reserve

  claim every (key, bid) in result { counts_in(state, issue_id, key) and state.bid(key) == bid }
  claim every key: RowKey {
    if counts_in(state, issue_id, key) {
      any row in result { row.0 == key }
    }
  }

  rows = state.bids.all().under(issue_id).to_list().filter(((key, _)) => state.approved.has(key.1))
  rows
    .map(((key, stored)) => (key, opened(key.1, stored)))
    .filter(((_, bid)) => bid.price >= reserve)
}

// main.stet lets only closing and invoicing call this.
pub fn campaign(state: State, sponsor_id: Str) -> Campaign {
  opened(sponsor_id, state.campaigns.get(sponsor_id) else panic("a campaign is never removed"))
}

// Returns every sponsor's record, by their id. It's worked out from the invoices each time, so a
// corrected count replaces the old one. main.stet limits who may call this.
pub fn click_history(state: State) -> History {
  claim totals.has_counted(result, state.invoices.contents(), SpecMap())

  var history = History()
  spec var left = state.invoices.contents()
  for row in state.invoices.all() {
    invariant every other: RowKey { identical(left.get(other), _rest.rows_left().get(other)) }
    invariant totals.has_counted(history, state.invoices.contents(), left)

    stored = row.value()
    Invoice { slot, clicks, .. } = opened(stored.owner, stored)
    history.add(stored.owner, slot, clicks)
    spec key = row.key()
    proof totals.take_one(left, key, stored)
    spec left = left.without(key)
  }

  prove left.is_empty()
  history
}

// This takes approval, since the average in it gives away the others' clicks.
pub fn Sponsor.expected_clicks(self, state: State) -> ExpectedClicks {
  claim succeeds == state.approved.has(@reader.owner)
  claim if succeeds { result.units == totals.estimate_for(state, @reader.owner) }

  @refuse_if_unapproved(state, :seeing_others)
  click_history(state).expected_clicks(@id())
}

// Returns an issue's placements from the top slot down.
pub fn placements(_: http.Staff<Text>, state: State, issue_id: Str) -> List<(RowKey, Placement)> {
  claim every (key, placement) in result { key.0 == issue_id and state.placement(key) == placement }
  claim every key: RowKey {
    if key.0 == issue_id and state.placements.has(key) {
      any row in result { row.0 == key }
    }
  }

  claim result.all_distinct(row => row.0)
    and result.size == state.placements.count_in(:under(issue_id))

  rows = state.placements.all().under(issue_id).to_list()
  rows
    .map(((key, stored)) => (key, opened(key.1, stored)))
    .sorted_by(((_, placement)) => placement.slot)
}

// Returns an issue's invoices, from the top slot down.
pub fn invoices(_: http.Staff<Text>, state: State, issue_id: Str) -> List<Invoice> {
  rows = state.invoices.all().under(issue_id).to_list()
  rows.map(((key, stored)) => opened(key.1, stored)).sorted_by(invoice => invoice.slot)
}

pub fn invoice(_: http.Staff<Text>, state: State, key: RowKey) -> Invoice? {
  opened(key.1, try state.invoices.get(key))
}

fn opened<T: Copy + Owned>(sponsor_id: Str, stored: Private<T>) -> T {
  stored.read(private_rows.read_as(sponsor_id))
    else panic("a row belongs to the sponsor in its key")
}
