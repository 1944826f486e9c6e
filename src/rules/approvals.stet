// The rules on who is approved, and on what takes approval.
part of state

fn keep_approval_rules(before: State, after: State, edit tx: Tx) {
  kept_approvals = tx.keeps_rule(
    "only the writer changes who is approved",
    approvals_are_by_writer(before, after, tx),
  )
  proved require kept_approvals

  kept_strangers_out = tx.keeps_rule(
    "only an approved sponsor places a bid or wins a slot",
    sponsors_are_approved(before, after),
  )
  proved require kept_strangers_out
}

// The exception is the one change that brings in approvals, as the server starts.
fn approvals_are_by_writer(before: State, after: State, tx: Tx) -> Bool {
  if before.has_approvals != after.has_approvals { return after.has_approvals and tx.user_id == "" }
  after.approved.all_changes(before.approved, (_, _, _) => tx.role >= writer_role)
}

fn sponsors_are_approved(before: State, after: State) -> Bool {
  after.bids.all_changes(
    before.bids,
    (key, _, stored) => stored is none or after.approved.has(key.1),
  ) and after.placements.all_changes(before.placements, (key, _, _) => after.approved.has(key.1))
}
