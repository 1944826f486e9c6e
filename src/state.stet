// The stored data, and the rules that every change to it follows.
import server/private_rows { Private }
import server/saved_state { Tx }
import server/store
import ./bid { Bid }
import ./money { Price }

// The role of the newsletter's writer. Every other member is a sponsor.
pub const writer_role = 1

pub type Title = Text where 1 <= it.char_count() <= 200

pub data Issue { title: Title, reserve: Price, closes_at: Moment }

pub fn Issue.takes_bids(self, now: Moment) -> Bool { now < @closes_at }

// A private row's key is its issue's id and its sponsor's id, and the sponsor is its owner. Any
// module can count, save and remove those rows, but can only look inside one through access.stet.
pub type State {
  pub issues: store.Table<Text, Issue> = store.Table(),
  pub bids: store.Table<(Text, Text), Private<Bid>> = store.Table(),
  pub bids_placed: Int = 0,  // the latest bid's sequence
}

pub State is store.Tables

pub const database = saved_state.Database<State>.new()

pub State is saved_state.Stored {
  keeps_members = true

  // This runs after every change, whichever route or job made it. If a rule is broken, nothing is
  // saved.
  fn rules(before: State, after: State, edit tx: Tx) {
    // A new table won't compile until it's listed here.
    State { issues, bids, bids_placed: _ } = after

    issues_in_order = issues.all_changes(
      before.issues,
      (_, old_issue, _) => old_issue is none and tx.role >= writer_role,
    )
    tx.guard_rule("the writer opens an issue, and its terms never change", issues_in_order)

    own_bids_in_time = bids.all_changes(before.bids, ((issue_id, sponsor_id), _, _) => {
      sponsor_id == tx.user_id and issues.get(issue_id)?.takes_bids(tx.now) == true
    })

    tx.guard_rule("only its sponsor changes a bid, and only before closing", own_bids_in_time)

    bids_are_valid = bids.all_changes(before.bids, ((issue_id, sponsor_id), _, saved) => {
      stored = saved else return true
      bid = stored.read(private_rows.read_as(sponsor_id)) else return false
      issues.get(issue_id) is some(issue) and bid.price >= issue.reserve
    })

    tx.guard_rule("a bid belongs to its sponsor, and meets the reserve", bids_are_valid)
  }
}
