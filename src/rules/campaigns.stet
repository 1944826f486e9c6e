// The rules on setting a campaign, and on when it has to bid. The one on its money is in
// rules.stet.
part of state

fn keep_campaign_rules(before: State, after: State, edit tx: Tx) {
  kept_campaign_owner = tx.keeps_rule(
    "only its sponsor sets or pauses a campaign, and not while an issue is due",
    campaigns_are_set_by_sponsor(before, after, tx),
  )
  proved require kept_campaign_owner

  kept_campaigns_bidding = tx.keeps_rule(
    "a campaign bids on each issue that closes, unless it sits out",
    campaigns_all_bid(before, after),
  )
  proved require kept_campaigns_bidding

  if not tx.skips_proof {
    // A campaign's bids get their name from it.
    proved require every sponsor_id: Text {
      if after.campaign(sponsor_id) is some(campaign)
          and before.campaign(sponsor_id)?.bid.sponsor != campaign.bid.sponsor {
        tx.members.get(tx.user_id)?.name == campaign.bid.sponsor
      }
    }
  }
}

fn campaigns_are_set_by_sponsor(before: State, after: State, tx: Tx) -> Bool {
  after.campaigns.all_changes(before.campaigns, (sponsor_id, old_row, new_row) => {
    campaign = owned_by(sponsor_id, new_row) else return false
    if owned_by(sponsor_id, old_row) is some(was) and has_same_terms(was, campaign) {
      if campaign.paused == was.paused { return true }
      if campaign.paused { return may_change_campaign(before, tx, sponsor_id) }
    }

    // Setting it takes approval, and puts it last in a tie.
    may_change_campaign(before, tx, sponsor_id)
      and after.approved.has(sponsor_id)
      and before.bids_placed < campaign.bid.sequence <= after.bids_placed
  })
}

fn may_change_campaign(before: State, tx: Tx, sponsor_id: Str) -> Bool {
  sponsor_id == tx.user_id and before.first_due(tx.now) is none
}

fn campaigns_all_bid(before: State, after: State) -> Bool {
  after.issues.all_changes(before.issues, (id, old_issue, _) => {
    issue = old_issue else return true
    not is_closing(before, after, id) or before.campaigns.all().keys().all(sponsor_id => {
      after.bids.has((id, sponsor_id))
        or campaign_bid(before, (id, sponsor_id), issue.reserve) is none
    })
  })
}
