// A sponsor's standing bid on every issue, with a total budget across them.
import ./bid { Bid }
import ./money { Budget, Money }

pub data Campaign {
  bid: Bid,  // Its budget is the most for one issue.
  total_budget: Budget,
  paused: Bool,
  spent: Money,  // the totals of its invoices
  held: Money,   // the budgets of its wins that have no invoice yet
} where 0 <= spent <= total_budget and 0 <= held <= total_budget - spent

pub fn Campaign.available(self) -> Money { @total_budget - @spent - @held }
