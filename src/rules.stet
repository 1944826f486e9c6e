// The rules that every change to the stored data has to pass, whichever route or job made it.
// rules/ has a file of them for each subject, and the terms that they share are in
// rules/terms.stet.
//
// Most are checked before a change is saved, and a `proved require` shows that the check never
// fails. Those under `if not tx.skips_proof` are only proved. That `if` leaves out rules.tests,
// which has no accounts.
part of state

pub State is saved_state.Stored {
  keeps_members = true

  fn rules(before: State, after: State, edit tx: Tx) {
    // A new table won't compile until it's listed here, and given a rule.
    State {
      issues: _,
      bids: _,
      placements: _,
      invoices: _,
      bids_placed: _,
      approved: _,
      has_approvals: _,
      campaigns: _,
    } = after

    keep_approval_rules(before, after, edit tx)
    keep_issue_rules(before, after, edit tx)
    keep_bid_rules(before, after, edit tx)
    keep_slot_rules(before, after, edit tx)
    keep_invoice_rules(before, after, edit tx)
    keep_campaign_rules(before, after, edit tx)

    // What a campaign has spent and holds is what its invoices and other wins add up to. Keep this
    // rule here: the others' proofs only pass on to each change while this function has one too.
    if not tx.skips_proof {
      proved require if adds_up(books_of(before)) { adds_up(books_of(after)) }
    }
  }
}
