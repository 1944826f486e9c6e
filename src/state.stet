// The stored data, and the rules that every change to it follows.
import server/saved_state { Tx }
import server/store
import ./money { Price }

// The role of the newsletter's writer. Every other member is a sponsor.
pub const writer_role = 1

pub type Title = Text where 1 <= it.char_count() <= 200

pub data Issue { title: Title, reserve: Price, closes_at: Moment }

pub type State { pub issues: store.Table<Text, Issue> = store.Table() }
pub State is store.Tables

pub const database = saved_state.Database<State>.new()

pub State is saved_state.Stored {
  keeps_members = true

  // This runs after every change, whichever route or job made it. If a rule is broken, nothing is
  // saved.
  fn rules(before: State, after: State, edit tx: Tx) {
    // A new table won't compile until it's listed here.
    State { issues } = after

    issues_in_order = issues.all_changes(
      before.issues,
      (_, old_issue, _) => old_issue is none and tx.role >= writer_role,
    )
    tx.guard_rule("the writer opens an issue, and its terms never change", issues_in_order)
  }
}
