// Estimates how many clicks a sponsor's ad would get in the top slot, from earlier issues.
import ./auction { ExpectedClicks, Slot, Thousandths }
import ./billing { Clicks }

// The clicks that an ad gets in a slot, as a percentage of those that it would get in the top one.
table exposure_of(slot: Slot) -> Int {
  1 => 100
  2 => 60
  3 => 40
}

// The total clicks and the total exposure of some ads.
data Tally { clicks: Int = 0, exposure: Int = 0 }

fn Tally.add(edit self, slot: Slot, clicks: Clicks) {
  @clicks += clicks
  @exposure += exposure_of(slot)
}

pub type History { overall: Tally = Tally {}, by_sponsor: Map<Text, Tally> = Map() }

pub fn History.new() -> History { History {} }

pub fn History.add(edit self, sponsor: Str, slot: Slot, clicks: Clicks) {
  @overall.add(slot, clicks)
  @by_sponsor.get_or_insert(sponsor, Tally {}).add(slot, clicks)
}

// Each sponsor is credited with one more ad, which had the top slot and did as well as the
// newsletter's average. So a newcomer starts at the average, and one bad issue isn't fatal.
pub fn History.expected_clicks(self, sponsor: Str) -> ExpectedClicks {
  own = @by_sponsor.get(sponsor) else Tally {}
  in_top_slot(Thousandths(own.clicks) + @average(), own.exposure + exposure_of(1))
}

// Until an ad has been clicked, any estimate that's the same for everyone ranks bids by price.
fn History.average(self) -> ExpectedClicks {
  if @overall.clicks == 0 { return 1 }
  in_top_slot(Thousandths(@overall.clicks), @overall.exposure)
}

// This rounds up, so that an estimate is never zero and a higher price always counts for something.
fn in_top_slot(clicks: Thousandths, exposure: Int) -> ExpectedClicks {
  clicks.mul_div(exposure_of(1), exposure, :ceiling)
    else panic("ads that were counted had exposure")
}
