// The rules on making and revising invoices.
part of state

fn keep_invoice_rules(before: State, after: State, edit tx: Tx) {
  kept_revisions = tx.keeps_rule(
    "only the writer makes an invoice, or revises it for another count or a higher total",
    invoices_are_revised(before, after, tx),
  )
  proved require kept_revisions

  kept_charges = tx.keeps_rule(
    "an invoice bills its slot's clicks, as far as the budget goes",
    invoices_match_slots(before, after),
  )
  proved require kept_charges

  kept_all_invoiced = tx.keeps_rule(
    "an issue's winners are all invoiced together",
    invoices_are_complete(before, after),
  )
  proved require kept_all_invoiced
}

fn invoices_are_revised(before: State, after: State, tx: Tx) -> Bool {
  after.invoices.all_changes(before.invoices, ((_, sponsor_id), old_row, new_row) => {
    invoice = owned_by(sponsor_id, new_row) else return false
    tx.role >= writer_role and invoice.follows(owned_by(sponsor_id, old_row))
  })
}

fn invoices_match_slots(before: State, after: State) -> Bool {
  after.invoices.all_changes(before.invoices, (key, _, stored) => {
    invoice = owned_by(key.1, stored) else return false
    placement = owned_by(key.1, after.placements.get(key)) else return false
    invoice.is_right_for(placement, most_to_bill(before, key, placement, invoice.clicks))
  })
}

fn invoices_are_complete(before: State, after: State) -> Bool {
  has_every_invoice = after.issues.all_changes(before.issues, (id, _, issue) => {
    issue?.stage != :invoiced or winners_of(after, id).all(key => after.invoices.has(key))
  })

  has_every_invoice and after.invoices.all_changes(before.invoices, ((issue_id, _), _, _) => {
    after.issues.get(issue_id)?.stage == :invoiced
  })
}
