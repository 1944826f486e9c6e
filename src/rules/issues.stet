// The rules on opening an issue, changing its reserve and closing it.
part of state

fn keep_issue_rules(before: State, after: State, edit tx: Tx) {
  kept_issue_terms = tx.keeps_rule(
    "the writer opens an issue, which keeps its title and deadline and never reopens",
    issues_move_forward(before, after, tx),
  )
  proved require kept_issue_terms

  kept_titles =
    tx.keeps_rule("a new issue has a readable title", new_titles_are_readable(before, after))
  proved require kept_titles

  kept_reserves = tx.keeps_rule(
    "only the writer changes a reserve, and only while its issue takes bids",
    reserves_change_in_time(before, after, tx),
  )
  proved require kept_reserves

  kept_closing_order = tx.keeps_rule(
    "issues that are due close first, in order",
    issues_close_in_order(before, after, tx),
  )
  proved require kept_closing_order
}

fn issues_move_forward(before: State, after: State, tx: Tx) -> Bool {
  is_writer = tx.role >= writer_role
  after.issues.all_changes(before.issues, (_, old_issue, new_issue) => {
    issue = new_issue else return false
    was = old_issue else return is_writer and issue.stage is :open
    issue == Issue { ..was, reserve: issue.reserve, stage: issue.stage }
      and match (was.stage, issue.stage) {
        (:open, :closed) => is_writer or tx.now >= was.closes_at
        (:closed, :invoiced) => is_writer
        (old_stage, new_stage) => old_stage == new_stage
      }
  })
}

fn new_titles_are_readable(before: State, after: State) -> Bool {
  after.issues.all_new_values(before.issues, issue => issue.title, title => is_readable(title))
}

fn reserves_change_in_time(before: State, after: State, tx: Tx) -> Bool {
  after.issues.all_changes(before.issues, (_, old_issue, new_issue) => {
    was = old_issue else return true
    issue = new_issue else return true
    issue.reserve == was.reserve
      or (tx.role >= writer_role and was.takes_bids(tx.now) and issue.takes_bids(tx.now))
  })
}

fn issues_close_in_order(before: State, after: State, tx: Tx) -> Bool {
  after.issues.all_changes(before.issues, (id, _, _) => {
    if not is_closing(before, after, id) { return true }
    first = before.first_due(tx.now) else return true
    first == id
  })
}
