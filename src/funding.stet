// What closing and invoicing an issue do for the campaigns.
import server/private_rows { Private }
import ./access
import ./billing { Clicks }
import ./campaign { Campaign }
import ./money { Money, Price }
import ./state { Award, Invoice, Placement, State }

// Saves each campaign's bid on an issue that's closing. A bid that was placed by hand is kept.
pub fn place_bids(edit state: State, id: Str, reserve: Price) {
  for sponsor_id in state.campaigns.all().keys() {
    if not state.approved.has(sponsor_id) or state.bids.has((id, sponsor_id)) { continue }
    bid = access.campaign(state, sponsor_id).next_bid(reserve) else continue
    state.bids.insert((id, sponsor_id), Private(sponsor_id, bid))
  }
}

pub fn hold_budget(edit state: State, award: Award) {
  if not award.placement.from_campaign { return }
  (_, sponsor_id) = award.key
  campaign = access.campaign(state, sponsor_id)
  held = campaign.held + award.placement.budget
  state.campaigns.put(sponsor_id, Private(sponsor_id, Campaign { ..campaign, held }))
}

// The most that a slot's next invoice may come to, for a count that differs from the previous
// one's.
pub fn billing_limit(state: State, award: Award, previous: Invoice?, clicks: Clicks) -> Money {
  Award { key: (_, sponsor_id), placement } = award
  if not placement.from_campaign { return placement.budget }
  invoice = previous else return placement.budget  // It's all still held.
  extra = if clicks > invoice.clicks { access.campaign(state, sponsor_id).available() } else { 0 }
  min(placement.budget, invoice.total + extra)
}

// An invoice's total takes the place of the win's hold, or of the previous invoice's total.
pub fn spend(edit state: State, award: Award, previous: Invoice?, total: Money) {
  Award { key: (_, sponsor_id), placement } = award
  if not placement.from_campaign { return }
  campaign = access.campaign(state, sponsor_id)
  spent = campaign.spent - (previous?.total else 0) + total
  held = if previous is none { campaign.held - placement.budget } else { campaign.held }
  state.campaigns.put(sponsor_id, Private(sponsor_id, Campaign { ..campaign, spent, held }))
}
