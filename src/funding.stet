// What closing and invoicing an issue do for the campaigns.
import server/private_rows { Private }
import ./access
import ./billing { Clicks }
import ./campaign { Campaign }
import ./ledger
import ./money { Money, Price }
import ./state { Award, campaign_bid, has_same_terms, Invoice, most_to_bill, RowKey, State }

// Saves each campaign's bid on an issue that's closing. A bid that was placed by hand is kept.
pub fn place_bids(edit state: State, id: Str, reserve: Price) {
  claim every key: RowKey { is_kept_or_placed(old state, state, id, reserve, key) }
  claim every sponsor_id: Text { is_served(old state, state, (id, sponsor_id), reserve) }

  sponsor_ids = state.campaigns.all().keys()
  for done, sponsor_id in sponsor_ids {
    invariant every key: RowKey { is_kept_or_placed(old state, state, id, reserve, key) }
    invariant every i in 0..done { is_served(old state, state, (id, sponsor_ids[i]), reserve) }

    if not state.approved.has(sponsor_id) or state.bids.has((id, sponsor_id)) { continue }
    bid = access.campaign(state, sponsor_id).next_bid(reserve) else continue
    state.bids.insert((id, sponsor_id), Private(sponsor_id, bid))
  }
}

// The row is as it was, or else it's the bid that its campaign had to make on this issue.
spec fn is_kept_or_placed(
  before: State,
  after: State,
  id: Str,
  reserve: Price,
  key: RowKey,
) -> Bool {
  if identical(after.bids.row(key), before.bids.row(key)) { return true }
  key.0 == id and campaign_bid(before, key, reserve) is some(bid) and after.bid(key) == bid
}

spec fn is_served(before: State, after: State, key: RowKey, reserve: Price) -> Bool {
  after.bids.has(key) or campaign_bid(before, key, reserve) is none
}

// No campaign has changed, except in what it has spent and holds.
pub spec fn only_money_moved(before: State, after: State) -> Bool {
  every sponsor_id: Text {
    identical(after.campaigns.row(sponsor_id), before.campaigns.row(sponsor_id))
      or (before.campaign(sponsor_id) is some(was)
        and after.campaign(sponsor_id) is some(campaign)
        and has_same_terms(was, campaign)
        and campaign.paused == was.paused)
  }
}

pub fn hold_budget(edit state: State, award: Award) {
  if not award.placement.from_campaign { return }
  (_, sponsor_id) = award.key
  campaign = access.campaign(state, sponsor_id)
  held = campaign.held + award.placement.budget
  state.campaigns.put(sponsor_id, Private(sponsor_id, Campaign { ..campaign, held }))
}

// The most that a slot's next invoice may come to.
pub fn billing_limit(state: State, award: Award, previous: Invoice?, clicks: Clicks) -> Money {
  proved require previous == state.invoice(award.key)
  claim result == most_to_bill(state, award.key, award.placement, clicks)

  Award { key: (_, sponsor_id), placement } = award
  if not placement.from_campaign { return placement.budget }
  invoice = previous else return placement.budget  // It's all still held.
  campaign = access.campaign(state, sponsor_id)
  extra = if clicks >= invoice.clicks { campaign.available() } else { 0 }
  min(placement.budget, invoice.total + extra)
}

// An invoice's total takes the place of the win's hold, or of the previous invoice's total.
pub fn spend(edit state: State, award: Award, previous: Invoice?, total: Money) {
  claim only_money_moved(old state, state)
  claim ledger.has_spent(old state, state, award, previous, total)

  Award { key: (_, sponsor_id), placement } = award
  if not placement.from_campaign { return }
  campaign = access.campaign(state, sponsor_id)
  spent = campaign.spent - (previous?.total else 0) + total
  held = if previous is none { campaign.held - placement.budget } else { campaign.held }
  state.campaigns.put(sponsor_id, Private(sponsor_id, Campaign { ..campaign, spent, held }))
}
