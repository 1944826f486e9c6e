// The rules that every change to the stored data has to pass, whichever route or job made it. Each
// is checked before a change is saved, and its `proved require` shows that the check never fails.
part of state

pub State is saved_state.Stored {
  keeps_members = true

  fn rules(before: State, after: State, edit tx: Tx) {
    // A new table won't compile until it's listed here, and given a rule.
    State {
      issues: _,
      bids: _,
      placements: _,
      invoices: _,
      bids_placed: _,
      approved: _,
      has_approvals: _,
      campaigns: _,
    } = after

    kept_approvals = tx.keeps_rule(
      "only the writer changes who is approved",
      approvals_are_by_writer(before, after, tx),
    )
    proved require kept_approvals

    kept_issue_terms = tx.keeps_rule(
      "the writer opens an issue, which keeps its title and deadline and never reopens",
      issues_move_forward(before, after, tx),
    )
    proved require kept_issue_terms

    kept_titles =
      tx.keeps_rule("a new issue has a readable title", new_titles_are_readable(before, after))
    proved require kept_titles

    kept_reserves = tx.keeps_rule(
      "only the writer changes a reserve, and only while its issue takes bids",
      reserves_change_in_time(before, after, tx),
    )
    proved require kept_reserves

    kept_closing_order = tx.keeps_rule(
      "issues that are due close first, in order",
      issues_close_in_order(before, after, tx),
    )
    proved require kept_closing_order

    kept_bid_owner = tx.keeps_rule(
      "only its sponsor changes a bid before closing, and only its campaign adds one at closing",
      bids_change_in_time(before, after, tx),
    )
    proved require kept_bid_owner

    kept_strangers_out = tx.keeps_rule(
      "only an approved sponsor places a bid or wins a slot",
      sponsors_are_approved(before, after),
    )
    proved require kept_strangers_out

    kept_bid_terms = tx.keeps_rule(
      "a bid belongs to its sponsor, and meets the reserve when it's placed",
      bids_are_valid(before, after),
    )
    proved require kept_bid_terms

    kept_bid_limit = tx.keeps_rule(
      "an issue never has too many bids placed by hand",
      bids_are_within_limit(before, after),
    )
    proved require kept_bid_limit

    kept_bid_order = tx.keeps_rule(
      "a new or replaced bid comes last in a tie",
      bids_are_in_sequence(before, after),
    )
    proved require kept_bid_order

    kept_final_slots = tx.keeps_rule(
      "slots are given out at closing, and are final",
      placements_are_final(before, after),
    )
    proved require kept_final_slots

    kept_prices =
      tx.keeps_rule("a slot keeps to its bid and the reserve", placements_match_bids(before, after))
    proved require kept_prices

    kept_competitors =
      tx.keeps_rule("competitors never share an issue", competitors_are_apart(before, after))
    proved require kept_competitors

    kept_slot_order = tx.keeps_rule(
      "slots are given out from the top, each once",
      slots_are_in_order(before, after),
    )
    proved require kept_slot_order

    kept_slots_filled = tx.keeps_rule(
      "a slot stays empty only if no bid that counts can fill it",
      slots_are_filled(before, after),
    )
    proved require kept_slots_filled

    kept_revisions = tx.keeps_rule(
      "only the writer makes an invoice, or revises it for another count or a higher total",
      invoices_are_revised(before, after, tx),
    )
    proved require kept_revisions

    kept_charges = tx.keeps_rule(
      "an invoice bills its slot's clicks, as far as the budget goes",
      invoices_match_slots(before, after),
    )
    proved require kept_charges

    kept_all_invoiced = tx.keeps_rule(
      "an issue's winners are all invoiced together",
      invoices_are_complete(before, after),
    )
    proved require kept_all_invoiced

    kept_campaign_owner = tx.keeps_rule(
      "only its sponsor sets or pauses a campaign, and not while an issue is due",
      campaigns_are_set_by_sponsor(before, after, tx),
    )
    proved require kept_campaign_owner

    kept_campaigns_bidding = tx.keeps_rule(
      "a campaign bids on each issue that closes, unless it sits out",
      campaigns_all_bid(before, after),
    )
    proved require kept_campaigns_bidding

    // These are only proved. The `if` leaves out rules.tests, which has no accounts.
    if not tx.skips_proof {
      // Competitors are kept apart by name, so a bid under another name would slip past them.
      proved require every key: RowKey {
        if after.bid(key) is some(bid)
            and not bid.from_campaign
            and not identical(after.bids.row(key), before.bids.row(key)) {
          tx.members.get(tx.user_id)?.name == bid.sponsor
        }
      }

      // A campaign's bids get their name from it.
      proved require every sponsor_id: Text {
        if after.campaign(sponsor_id) is some(campaign)
            and before.campaign(sponsor_id)?.bid.sponsor != campaign.bid.sponsor {
          tx.members.get(tx.user_id)?.name == campaign.bid.sponsor
        }
      }

      // What a campaign has spent and holds is what its invoices and other wins add up to.
      proved require if adds_up(books_of(before)) { adds_up(books_of(after)) }

      // The best bids get the best slots, at the least prices that keep their ranks. To check this
      // would be to run the auction twice.
      proved require every id: Text {
        if before.issues.row(id)?.stage == :open and after.issues.row(id)?.stage != :open {
          fairness.has_fair_lineup(after, id)
        }
      }
    }
  }
}

// The exception is the one change that brings in approvals, as the server starts.
fn approvals_are_by_writer(before: State, after: State, tx: Tx) -> Bool {
  if before.has_approvals != after.has_approvals { return after.has_approvals and tx.user_id == "" }
  after.approved.all_changes(before.approved, (_, _, _) => tx.role >= writer_role)
}

fn issues_move_forward(before: State, after: State, tx: Tx) -> Bool {
  is_writer = tx.role >= writer_role
  after.issues.all_changes(before.issues, (_, old_issue, new_issue) => {
    issue = new_issue else return false
    was = old_issue else return is_writer and issue.stage is :open
    issue == Issue { ..was, reserve: issue.reserve, stage: issue.stage }
      and match (was.stage, issue.stage) {
        (:open, :closed) => is_writer or tx.now >= was.closes_at
        (:closed, :invoiced) => is_writer
        (old_stage, new_stage) => old_stage == new_stage
      }
  })
}

fn new_titles_are_readable(before: State, after: State) -> Bool {
  after.issues.all_new_values(before.issues, issue => issue.title, title => is_readable(title))
}

fn reserves_change_in_time(before: State, after: State, tx: Tx) -> Bool {
  after.issues.all_changes(before.issues, (_, old_issue, new_issue) => {
    was = old_issue else return true
    issue = new_issue else return true
    issue.reserve == was.reserve
      or (tx.role >= writer_role and was.takes_bids(tx.now) and issue.takes_bids(tx.now))
  })
}

fn issues_close_in_order(before: State, after: State, tx: Tx) -> Bool {
  after.issues.all_changes(before.issues, (id, old_issue, new_issue) => {
    if old_issue?.stage != :open or new_issue?.stage == :open { return true }
    first = before.first_due(tx.now) else return true
    first == id
  })
}

fn is_closing(before: State, after: State, issue_id: Str) -> Bool {
  before.issues.get(issue_id)?.stage == :open and after.issues.get(issue_id)?.stage == :closed
}

fn bids_change_in_time(before: State, after: State, tx: Tx) -> Bool {
  after.bids.all_changes(before.bids, (key, _, stored) => {
    (issue_id, sponsor_id) = key
    issue = after.issues.get(issue_id) else return false
    bid = owned_by(sponsor_id, stored)
    if is_closing(before, after, issue_id) {
      return bid is not none and bid == campaign_bid(before, key, issue.reserve)
    }

    sponsor_id == tx.user_id and issue.takes_bids(tx.now) and bid?.from_campaign != true
  })
}

fn campaigns_all_bid(before: State, after: State) -> Bool {
  after.issues.all_changes(before.issues, (id, old_issue, _) => {
    issue = old_issue else return true
    not is_closing(before, after, id) or before.campaigns.all().keys().all(sponsor_id => {
      after.bids.has((id, sponsor_id))
        or campaign_bid(before, (id, sponsor_id), issue.reserve) is none
    })
  })
}

fn sponsors_are_approved(before: State, after: State) -> Bool {
  after.bids.all_changes(
    before.bids,
    (key, _, stored) => stored is none or after.approved.has(key.1),
  ) and after.placements.all_changes(before.placements, (key, _, _) => after.approved.has(key.1))
}

fn bids_are_valid(before: State, after: State) -> Bool {
  after.bids.all_changes(before.bids, ((issue_id, sponsor_id), _, stored) => {
    if stored is none { return true }
    bid = owned_by(sponsor_id, stored) else return false
    after.issues.get(issue_id) is some(issue) and bid.price >= issue.reserve
  })
}

fn bids_are_within_limit(before: State, after: State) -> Bool {
  after.bids.all_changes(before.bids, ((issue_id, _), old_row, _) => {
    old_row is not none
      or is_closing(before, after, issue_id)
      or after.bids.count_under(issue_id) <= max_bids_per_issue
  })
}

fn bids_are_in_sequence(before: State, after: State) -> Bool {
  after.bids_placed >= before.bids_placed
    and after.bids.all_changes(before.bids, (key, _, stored) => {
      bid = owned_by(key.1, stored) else return true
      is_closing(before, after, key.0) or before.bids_placed < bid.sequence <= after.bids_placed
    })
}

fn placements_are_final(before: State, after: State) -> Bool {
  after.placements.all_changes(before.placements, ((issue_id, _), _, _) => {
    is_closing(before, after, issue_id)
  })
}

fn placements_match_bids(before: State, after: State) -> Bool {
  after.placements.all_changes(before.placements, (key, _, stored) => {
    (issue_id, sponsor_id) = key
    placement = owned_by(sponsor_id, stored) else return false
    bid = owned_by(sponsor_id, after.bids.get(key)) else return false
    issue = after.issues.get(issue_id) else return false
    placement.keeps_to(bid, issue.reserve)
  })
}

fn competitors_are_apart(before: State, after: State) -> Bool {
  after.placements.all_changes(before.placements, (key, _, _) => {
    winners_of(after, key.0).all(other => other == key or not bids_conflict(after.bids, key, other))
  })
}

fn slots_are_in_order(before: State, after: State) -> Bool {
  after.placements.all_changes(before.placements, (key, _, _) => is_in_order(after, key))
}

fn slots_are_filled(before: State, after: State) -> Bool {
  after.issues.all_changes(before.issues, (id, old_issue, new_issue) => {
    old_issue?.stage != :open or new_issue?.stage == :open or is_filled(after, id)
  })
}

fn invoices_are_revised(before: State, after: State, tx: Tx) -> Bool {
  after.invoices.all_changes(before.invoices, ((_, sponsor_id), old_row, new_row) => {
    invoice = owned_by(sponsor_id, new_row) else return false
    tx.role >= writer_role and invoice.follows(owned_by(sponsor_id, old_row))
  })
}

fn invoices_match_slots(before: State, after: State) -> Bool {
  after.invoices.all_changes(before.invoices, (key, _, stored) => {
    invoice = owned_by(key.1, stored) else return false
    placement = owned_by(key.1, after.placements.get(key)) else return false
    invoice.is_right_for(placement, most_to_bill(before, key, placement, invoice.clicks))
  })
}

fn invoices_are_complete(before: State, after: State) -> Bool {
  has_every_invoice = after.issues.all_changes(before.issues, (id, _, issue) => {
    issue?.stage != :invoiced or winners_of(after, id).all(key => after.invoices.has(key))
  })

  has_every_invoice and after.invoices.all_changes(before.invoices, ((issue_id, _), _, _) => {
    after.issues.get(issue_id)?.stage == :invoiced
  })
}

fn may_change_campaign(before: State, tx: Tx, sponsor_id: Str) -> Bool {
  sponsor_id == tx.user_id and before.first_due(tx.now) is none
}

fn campaigns_are_set_by_sponsor(before: State, after: State, tx: Tx) -> Bool {
  after.campaigns.all_changes(before.campaigns, (sponsor_id, old_row, new_row) => {
    campaign = owned_by(sponsor_id, new_row) else return false
    if owned_by(sponsor_id, old_row) is some(was) and has_same_terms(was, campaign) {
      if campaign.paused == was.paused { return true }
      if campaign.paused { return may_change_campaign(before, tx, sponsor_id) }
    }

    // Setting it takes approval, and puts it last in a tie.
    may_change_campaign(before, tx, sponsor_id)
      and after.approved.has(sponsor_id)
      and before.bids_placed < campaign.bid.sequence <= after.bids_placed
  })
}
