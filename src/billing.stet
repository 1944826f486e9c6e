// Works out what a sponsor owes for a slot.
import ./money { Money, Price }

// The clicks that one ad got.
pub type Clicks = Int where 0 <= it <= 100_000_000

pub data Charge { billed_clicks: Clicks, total: Money }

// Clicks that the budget doesn't cover are free. Billing what's left of the budget for one more
// click would sell that click for less than its price, and perhaps for less than the reserve.
pub fn charge(price: Price, budget: Money, clicks: Clicks) -> Charge {
  require budget >= 0

  claim never panics
  claim 0 <= result.total <= budget
  claim result.total == price * result.billed_clicks and result.billed_clicks <= clicks
  claim result.billed_clicks == clicks or result.total + price > budget

  billed_clicks = min(clicks, budget.units / price.units)
  Charge { billed_clicks, total: price * billed_clicks }
}
