// A sponsor's standing bid on every issue, with a total budget across them.
import ./bid { Bid }
import ./money { Budget, Money, Price }

pub data Campaign {
  bid: Bid,  // Its budget is the most for one issue.
  total_budget: Budget,
  paused: Bool,
  spent: Money,  // the totals of its invoices
  held: Money,   // the budgets of its wins that have no invoice yet
} where 0 <= spent <= total_budget and 0 <= held <= total_budget - spent

pub fn Campaign.available(self) -> Money { @total_budget - @spent - @held }

// Returns none if the campaign sits out an issue with this reserve.
pub fn Campaign.next_bid(self, reserve: Price) -> Bid? {
  claim never panics
  claim if result is some(bid) { @spent + @held + bid.budget <= @total_budget }

  if @paused or @bid.price < reserve or @available() < @bid.price { return none }
  Bid { ..@bid, budget: min(@bid.budget, @available()), from_campaign: true }
}
