// What closing and invoicing an issue do for the campaigns.
import server/private_rows { Private }
import ./access
import ./campaign { Campaign }
import ./money { Price }
import ./state { Award, State }

// Saves each campaign's bid on an issue that's closing. A bid that was placed by hand is kept.
pub fn place_bids(edit state: State, id: Str, reserve: Price) {
  for sponsor_id in state.campaigns.all().keys() {
    if not state.approved.has(sponsor_id) or state.bids.has((id, sponsor_id)) { continue }
    bid = access.campaign(state, sponsor_id).next_bid(reserve) else continue
    state.bids.insert((id, sponsor_id), Private(sponsor_id, bid))
  }
}

pub fn hold_budget(edit state: State, award: Award) {
  if not award.placement.from_campaign { return }
  (_, sponsor_id) = award.key
  campaign = access.campaign(state, sponsor_id)
  held = campaign.held + award.placement.budget
  state.campaigns.put(sponsor_id, Private(sponsor_id, Campaign { ..campaign, held }))
}
