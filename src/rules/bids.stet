// The rules on saved bids, whether they were placed by hand or by a campaign.
part of state

fn keep_bid_rules(before: State, after: State, edit tx: Tx) {
  kept_bid_owner = tx.keeps_rule(
    "only its sponsor changes a bid before closing, and only its campaign adds one at closing",
    bids_change_in_time(before, after, tx),
  )
  proved require kept_bid_owner

  kept_bid_terms = tx.keeps_rule(
    "a bid belongs to its sponsor, and meets the reserve when it's placed",
    bids_are_valid(before, after),
  )
  proved require kept_bid_terms

  kept_bid_limit = tx.keeps_rule(
    "an issue never has too many bids placed by hand",
    bids_are_within_limit(before, after),
  )
  proved require kept_bid_limit

  kept_bid_order =
    tx.keeps_rule("a new or replaced bid comes last in a tie", bids_are_in_sequence(before, after))
  proved require kept_bid_order

  if not tx.skips_proof {
    // Competitors are kept apart by name, so a bid under another name would slip past them.
    proved require every key: RowKey {
      if after.bid(key) is some(bid)
          and not bid.from_campaign
          and not identical(after.bids.row(key), before.bids.row(key)) {
        tx.members.get(tx.user_id)?.name == bid.sponsor
      }
    }
  }
}

fn bids_change_in_time(before: State, after: State, tx: Tx) -> Bool {
  after.bids.all_changes(before.bids, (key, _, stored) => {
    (issue_id, sponsor_id) = key
    issue = after.issues.get(issue_id) else return false
    bid = owned_by(sponsor_id, stored)
    if is_closing(before, after, issue_id) {
      return bid is not none and bid == campaign_bid(before, key, issue.reserve)
    }

    sponsor_id == tx.user_id and issue.takes_bids(tx.now) and bid?.from_campaign != true
  })
}

fn bids_are_valid(before: State, after: State) -> Bool {
  after.bids.all_changes(before.bids, ((issue_id, sponsor_id), _, stored) => {
    if stored is none { return true }
    bid = owned_by(sponsor_id, stored) else return false
    after.issues.get(issue_id) is some(issue) and bid.price >= issue.reserve
  })
}

fn bids_are_within_limit(before: State, after: State) -> Bool {
  after.bids.all_changes(before.bids, ((issue_id, _), old_row, _) => {
    old_row is not none
      or is_closing(before, after, issue_id)
      or after.bids.count_under(issue_id) <= max_bids_per_issue
  })
}

fn bids_are_in_sequence(before: State, after: State) -> Bool {
  after.bids_placed >= before.bids_placed
    and after.bids.all_changes(before.bids, (key, _, stored) => {
      bid = owned_by(key.1, stored) else return true
      is_closing(before, after, key.0) or before.bids_placed < bid.sequence <= after.bids_placed
    })
}
