// The rules on who gets an issue's slots, and at what prices.
part of state

fn keep_slot_rules(before: State, after: State, edit tx: Tx) {
  kept_final_slots = tx.keeps_rule(
    "slots are given out at closing, and are final",
    placements_are_final(before, after),
  )
  proved require kept_final_slots

  kept_prices =
    tx.keeps_rule("a slot keeps to its bid and the reserve", placements_match_bids(before, after))
  proved require kept_prices

  kept_competitors =
    tx.keeps_rule("competitors never share an issue", competitors_are_apart(before, after))
  proved require kept_competitors

  kept_slot_order =
    tx.keeps_rule("slots are given out from the top, each once", slots_are_in_order(before, after))
  proved require kept_slot_order

  kept_slots_filled = tx.keeps_rule(
    "a slot stays empty only if no bid that counts can fill it",
    slots_are_filled(before, after),
  )
  proved require kept_slots_filled

  if not tx.skips_proof {
    // The best bids get the best slots, at the least prices that keep their ranks. To check this
    // would be to run the auction twice.
    proved require every id: Text {
      if is_closing(before, after, id) { fairness.has_fair_lineup(after, id) }
    }
  }
}

fn placements_are_final(before: State, after: State) -> Bool {
  after.placements.all_changes(before.placements, ((issue_id, _), _, _) => {
    is_closing(before, after, issue_id)
  })
}

fn placements_match_bids(before: State, after: State) -> Bool {
  after.placements.all_changes(before.placements, (key, _, stored) => {
    (issue_id, sponsor_id) = key
    placement = owned_by(sponsor_id, stored) else return false
    bid = owned_by(sponsor_id, after.bids.get(key)) else return false
    issue = after.issues.get(issue_id) else return false
    placement.keeps_to(bid, issue.reserve)
  })
}

fn competitors_are_apart(before: State, after: State) -> Bool {
  after.placements.all_changes(before.placements, (key, _, _) => {
    winners_of(after, key.0).all(other => other == key or not bids_conflict(after.bids, key, other))
  })
}

fn slots_are_in_order(before: State, after: State) -> Bool {
  after.placements.all_changes(before.placements, (key, _, _) => is_in_order(after, key))
}

fn slots_are_filled(before: State, after: State) -> Bool {
  after.issues.all_changes(before.issues, (id, _, _) => {
    not is_closing(before, after, id) or is_filled(after, id)
  })
}
