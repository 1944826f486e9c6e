# Notes

## Open questions for the owner
1. **Is a budget for one issue, or for all of them?** It's taken to be for one: each bid carries its own budget.
2. **Should a small budget lower a bid's rank?** SPEC.md ranks by price and expected clicks alone, so it doesn't. A sponsor can therefore take the top slot with a high price and a budget that pays for one click.
3. **May naming a competitor lower your price?** It does, because an excluded bid never sets a price. Where that rule and "the least that would have kept its rank" disagree, as when the second-best bid is the winner's competitor, the first wins. A top bidder who names every other bidder appears alone and pays the reserve.
4. **Should the writer approve sponsors?** Anyone may sign up and bid. Nothing checks that an account belongs to the company that it's named after, or that invoices get paid.
5. **How much does position matter?** The second slot is taken to get 60% of the clicks of the first, and the third 40%.

## Rules that must always hold
1. I never pay more for a click than I bid, or less than the reserve.
2. I never pay more for an issue than my budget.
3. I never appear in an issue beside a competitor, whichever of us named the other.
4. The best bids get the best slots, and I pay the least that would have kept my rank. A bid that was excluded by a conflict never sets my price.
5. Nobody else sees or changes my bid, and once the issue closes, its bids, slots and prices are final.
6. I get one invoice for an issue, and its clicks count once toward the estimates.
