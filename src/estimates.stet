// Estimates how many clicks a sponsor's ad would get in the top slot, from earlier issues.
import ./auction { ExpectedClicks, Slot, Thousandths }
import ./billing { Clicks }

// The clicks that an ad gets in a slot, as a percentage of those that it would get in the top one.
table slot_weight(slot: Slot) -> Int {
  1 => 100
  2 => 60
  3 => 40
}

// Thousandths can't hold much more than this, which is 90 million ads with the largest count.
const max_total_clicks = 9_000_000_000_000_000

// The total clicks and the total weight of some ads. No ad has more clicks for its weight than
// one with the largest count in the lowest slot, which is what keeps an estimate in range.
pub type Tally { pub readonly clicks: Int = 0, pub readonly weight: Int = 0 }
  where clicks <= max_total_clicks and weight <= max_total_clicks
  claim 0 <= @clicks <= @weight * 2_500_000

fn Tally.add(edit self, slot: Slot, clicks: Clicks) {
  self = Tally { clicks: @clicks + clicks, weight: @weight + slot_weight(slot) }
}

pub type History { pub readonly overall: Tally = Tally {}, by_sponsor: Map<Text, Tally> = Map() }

pub fn History.new() -> History { History {} }

pub fn History.tally_of(self, sponsor: Str) -> Tally { @by_sponsor.get(sponsor) else Tally {} }

pub fn History.add(edit self, sponsor: Str, slot: Slot, clicks: Clicks) {
  claim adds_ad(old @overall, @overall, slot, clicks)
  claim adds_ad((old self).tally_of(sponsor), @tally_of(sponsor), slot, clicks)
  claim every other: Text {
    other == sponsor or @tally_of(other) == (old self).tally_of(other)
  }

  @overall.add(slot, clicks)
  @by_sponsor.get_or_insert(sponsor, Tally {}).add(slot, clicks)
}

// Each sponsor is credited with one more ad, which had the top slot and did as well as the
// newsletter's average. So a newcomer starts at the average, and one bad issue isn't fatal.
pub fn History.expected_clicks(self, sponsor: Str) -> ExpectedClicks {
  spec tally = @tally_of(sponsor)
  claim never panics
  claim result.units == estimate(tally.clicks, tally.weight, @overall.clicks, @overall.weight)

  own = @tally_of(sponsor)
  in_top_slot(Thousandths(own.clicks) + @average(), own.weight + slot_weight(1))
}

// Until an ad has been clicked, any estimate that's the same for everyone ranks bids by price.
fn History.average(self) -> ExpectedClicks {
  if @overall.clicks == 0 { return 1 }
  in_top_slot(Thousandths(@overall.clicks), @overall.weight)
}

// This rounds up, so that an estimate is never zero and a higher price always counts for something.
fn in_top_slot(clicks: Thousandths, weight: Int) -> ExpectedClicks {
  clicks.mul_div(slot_weight(1), weight, :ceiling) else panic("ads that were counted had weight")
}

// The rest of this file defines the claims' terms, from NOTES.md. They share no code with the
// above.

// In hundredths.
pub spec fn weight_of(slot: Slot) -> Int {
  if slot == 1 { 100 } else if slot == 2 { 60 } else { 40 }
}

spec fn adds_ad(before: Tally, after: Tally, slot: Slot, clicks: Clicks) -> Bool {
  after.clicks == before.clicks + clicks and after.weight == before.weight + weight_of(slot)
}

// In thousandths of a click.
pub spec fn estimate(clicks: Int, weights: Int, all_clicks: Int, all_weights: Int) -> Int {
  average = if all_clicks == 0 { 1000 } else { per_weight(all_clicks * 1000, all_weights) }
  per_weight(clicks * 1000 + average, weights + 100)
}

spec fn per_weight(amount: Int, weights: Int) -> Int {
  if weights > 0 { (amount * 100).ceil_div(weights) } else { 0 }
}

// A sponsor is never worse off for getting more clicks, or for getting them in a lower slot.
pub proof fn doing_better_never_hurts(own: Tally, overall: Tally, extra: Clicks, lighter: Size) {
  require lighter <= own.weight, lighter < overall.weight
  claim estimate(own.clicks, own.weight, overall.clicks, overall.weight) <= estimate(
    own.clicks + extra,
    own.weight - lighter,
    overall.clicks + extra,
    overall.weight - lighter,
  )
}
