// The rules that every change to the stored data has to pass, whichever route or job made it. The
// routes give their own refusals, so a rule is only broken by a bug, and then nothing is saved.
import server/private_rows { Private }
import server/saved_state { Tx }
import ./state { State, writer_role }

pub fn guard(before: State, after: State, edit tx: Tx) {
  // A new table won't compile until it's listed here, and given a rule.
  State { issues: _, bids: _, bids_placed: _ } = after

  tx.guard_rule(
    "the writer opens an issue, and its terms never change",
    issues_move_forward(before, after, tx),
  )
  tx.guard_rule(
    "only its sponsor changes a bid, and only before closing",
    bids_change_in_time(before, after, tx),
  )
  tx.guard_rule(
    "a bid belongs to its sponsor, and meets the reserve",
    bids_are_valid(before, after),
  )
}

// Returns none if there's no row, or it isn't this sponsor's.
fn owned_by<T: Copy + Owned>(sponsor_id: Str, stored: Private<T>?) -> T? {
  row = try stored
  row.read(private_rows.read_as(sponsor_id))
}

fn issues_move_forward(before: State, after: State, tx: Tx) -> Bool {
  after.issues.all_changes(before.issues, (_, old_issue, _) => {
    old_issue is none and tx.role >= writer_role
  })
}

fn bids_change_in_time(before: State, after: State, tx: Tx) -> Bool {
  after.bids.all_changes(before.bids, ((issue_id, sponsor_id), _, _) => {
    issue = after.issues.get(issue_id) else return false
    sponsor_id == tx.user_id and issue.takes_bids(tx.now)
  })
}

fn bids_are_valid(before: State, after: State) -> Bool {
  after.bids.all_changes(before.bids, ((issue_id, sponsor_id), _, stored) => {
    if stored is none { return true }
    bid = owned_by(sponsor_id, stored) else return false
    after.issues.get(issue_id) is some(issue) and bid.price >= issue.reserve
  })
}
