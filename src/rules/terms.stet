// The terms that the rules are written in, and that other modules' claims rely on. The code that
// they judge doesn't call them, so that one slip can't change both.
part of state

// Returns none if there's no row, or it isn't this sponsor's.
fn owned_by<T: Copy + Owned>(sponsor_id: Str, stored: Private<T>?) -> T? {
  row = try stored
  row.read(private_rows.read_as(sponsor_id))
}

// `issues_move_forward` lets an issue stop being open in no other way.
fn is_closing(before: State, after: State, issue_id: Str) -> Bool {
  before.issues.get(issue_id)?.stage == :open and after.issues.get(issue_id)?.stage == :closed
}

// The keys of an issue's placements, which are also those of its winners' bids and invoices.
fn winners_of(state: State, issue_id: Str) -> List<RowKey> {
  claim every key in result { key.0 == issue_id and state.placements.has(key) }
  claim every key: RowKey {
    if key.0 == issue_id and state.placements.has(key) { result.has(key) }
  }

  state.placements.all().under(issue_id).keys()
}

fn slot_of(state: State, key: RowKey) -> Slot? { owned_by(key.1, state.placements.get(key))?.slot }

pub fn is_under_reserve(state: State, key: RowKey) -> Bool {
  bid = owned_by(key.1, state.bids.get(key)) else return false
  state.issues.get(key.0) is some(issue) and bid.price < issue.reserve
}

// Whether the bids with these keys have the same sponsor, or either names the other's.
pub fn bids_conflict(bids: Bids, key: RowKey, other_key: RowKey) -> Bool {
  bid = owned_by(key.1, bids.get(key)) else return false
  other = owned_by(other_key.1, bids.get(other_key)) else return false
  bid.sponsor == other.sponsor
    or bid.competitors.has(other.sponsor)
    or other.competitors.has(bid.sponsor)
}

// The bid that a sponsor's campaign has to make as an issue closes, if any.
pub fn campaign_bid(state: State, key: RowKey, reserve: Price) -> Bid? {
  Campaign { bid, total_budget, paused, spent, held } =
    try owned_by(key.1, state.campaigns.get(key.1))
  if paused or state.bids.has(key) or not state.approved.has(key.1) { return none }
  budget = min(bid.budget, total_budget - spent - held)
  if reserve <= bid.price <= budget { Bid { ..bid, budget, from_campaign: true } } else { none }
}

pub fn has_same_terms(was: Campaign, campaign: Campaign) -> Bool {
  campaign.bid == was.bid and campaign.total_budget == was.total_budget
}

pub fn Placement.keeps_to(self, bid: Bid, reserve: Price) -> Bool {
  reserve <= @price <= bid.price
    and @budget == bid.budget
    and @sponsor == bid.sponsor
    and @from_campaign == bid.from_campaign
}

// No other winner has this one's slot, and the slot above it is taken.
pub fn is_in_order(state: State, key: RowKey) -> Bool {
  slot = slot_of(state, key) else return false
  winners = winners_of(state, key.0)
  winners.all(other => other == key or slot_of(state, other) != slot)
    and (slot == 1 or winners.any(other => slot_of(state, other) == slot - 1))
}

// A winner's bid conflicts with itself, so this treats it as it does an excluded one.
pub fn is_filled(state: State, issue_id: Str) -> Bool {
  winners = winners_of(state, issue_id)
  if winners.any(winner => slot_of(state, winner) == slot_count) { return true }
  bidders = state.bids.all().under(issue_id).keys()
  bidders.all(bidder => {
    not state.approved.has(bidder.1)
      or is_under_reserve(state, bidder)
      or winners.any(winner => bids_conflict(state.bids, winner, bidder))
  })
}

// It's the first revision, or else it's the next, and has another count or a higher total.
pub fn Invoice.follows(self, previous: Invoice?) -> Bool {
  was = previous else return @revision == 1
  was.revision.checked_add(1) == @revision and (@clicks != was.clicks or @total > was.total)
}

// This is the bid's budget, except when a campaign's count is corrected or sent again.
pub fn most_to_bill(before: State, key: RowKey, placement: Placement, clicks: Clicks) -> Money {
  previous = owned_by(key.1, before.invoices.get(key)) else return placement.budget
  if not placement.from_campaign { return placement.budget }
  campaign = owned_by(key.1, before.campaigns.get(key.1)) else return 0
  available = campaign.total_budget - campaign.spent - campaign.held
  min(
    placement.budget,
    if clicks >= previous.clicks { previous.total + available } else { previous.total },
  )
}

pub fn Invoice.is_right_for(self, placement: Placement, limit: Money) -> Bool {
  @sponsor == placement.sponsor
    and @slot == placement.slot
    and @price == placement.price
    and @billed_clicks <= @clicks
    and @total == @price * @billed_clicks
    and @total <= placement.budget
    and @total <= limit
    and (@billed_clicks == @clicks or @total + @price > limit)
}
