// Who may see what. Handlers look inside private rows only through these functions.
import error
import server/http
import server/private_rows { Private, Reader }
import server/saved_state { Tx }
import ./auction { ExpectedClicks }
import ./bid { Bid }
import ./estimates { History }
import ./state { Invoice, Placement, State, writer_role }

// The sponsor who is asking, who may read their own rows and no others.
pub check Sponsor { reader: Reader }

pub fn sponsor_for(caller: http.SignedIn<Text>) -> Sponsor {
  claim if succeeds { result.reader.owner == caller.id }

  refuse_writer(caller.role)
  Sponsor { reader: private_rows.read_as(caller.id) }
}

// The sponsor whom a change is for.
pub fn sponsor_in(tx: Tx) -> Sponsor {
  claim if succeeds { result.reader.owner == tx.user_id }

  refuse_writer(tx.role)
  Sponsor { reader: private_rows.read_as(tx.user_id) }
}

fn refuse_writer(role: Int) {
  if role >= writer_role {
    fail error.forbidden("this is only for sponsors", code: "not_sponsor")
  }
}

pub fn Sponsor.id(self) -> Str { @reader.owner }

// The key of the sponsor's row for an issue.
pub fn Sponsor.key(self, issue_id: Str) -> (Text, Text) { (issue_id, @id()) }

// Returns none if there's no row, or it's someone else's.
pub fn Sponsor.read<T: Copy + Owned>(self, stored: Private<T>?) -> T? {
  claim if result is not none { stored is some(row) and row.owner == @reader.owner }

  row = try stored
  row.read(@reader)
}

// Returns an issue's bids, each with its sponsor's id. main.stet lets only the auction call this.
pub fn unsealed_bids(state: State, issue_id: Str) -> List<(Text, Bid)> {
  require state.issues.get(issue_id) is some(issue) and issue.stage is not :open

  state.bids.all().under(issue_id).values().map(stored => (stored.owner, opened(stored)))
}

// Returns every sponsor's record, by their id. It's worked out from the invoices each time, so a
// corrected count replaces the old one. main.stet limits who may call this.
pub fn click_history(state: State) -> History {
  var history = History()
  for row in state.invoices.all() {
    stored = row.value()
    invoice = opened(stored)
    history.add(stored.owner, invoice.slot, invoice.clicks)
  }

  history
}

pub fn Sponsor.expected_clicks(self, state: State) -> ExpectedClicks {
  click_history(state).expected_clicks(@id())
}

// Returns an issue's placements from the top slot down, each with its sponsor's id.
pub fn placements(_: http.Staff<Text>, state: State, issue_id: Str) -> List<(Text, Placement)> {
  rows = state.placements.all().under(issue_id).values()
  rows.map(stored => (stored.owner, opened(stored))).sorted_by(((_, placement)) => placement.slot)
}

// Returns an issue's invoices, from the top slot down.
pub fn invoices(_: http.Staff<Text>, state: State, issue_id: Str) -> List<Invoice> {
  rows = state.invoices.all().under(issue_id).values()
  rows.map(stored => opened(stored)).sorted_by(invoice => invoice.slot)
}

fn opened<T: Copy + Owned>(stored: Private<T>) -> T {
  stored.read(private_rows.read_as(stored.owner)) else panic("its owner can read a row")
}
