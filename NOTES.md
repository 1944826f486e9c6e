# Notes

## Open questions for the owner
None.

## Rules that must always hold
1. I never pay more for a click than I bid, or less than the reserve that the issue has at closing. If my bid is under that, it wins nothing, excludes nobody and sets no price.
2. I never pay more for an issue than my budget.
3. I never appear in an issue beside a competitor, whichever of us named the other.
4. The best bids get the best slots, and I pay the least that would have kept my rank, among the bids that count and weren't excluded. A bid that was excluded by a conflict never sets my price.
5. Nobody else changes my bid, or learns more of it than "What stays secret" allows. Once the issue closes, its bids, slots and prices are final.
6. I get one invoice for an issue. However often counts are sent, it stays within its clicks and budget, and its clicks count once toward the estimates.
7. Only the writer changes who is approved. If I'm not approved, I can't bid, and if I'm not approved at closing, my bid wins nothing, excludes nobody and sets no price.
8. A replaced password or writer never works again, even after a restart, and nor do its tokens. The one exception is a password that whoever holds the current one chooses again. Nobody can reset my password.
9. My campaign's invoices and holds never add up to more than its total budget, in whatever order issues are closed, invoiced and corrected, and however often counts are sent.
10. Only I set or pause my campaign, and the bids that it makes have my terms and every protection of a bid placed by hand.
11. Setting or pausing my campaign from an issue's deadline on has no effect on that issue. Issues that are due close by themselves, in order of deadline and then of opening, even after downtime. None waits idle behind one that has closed, whoever closed it.
12. Only the writer changes an issue's reserve, and only while that issue takes bids. A change that was acknowledged survives a restart, and changes no other issue and no bid.
13. If the server starts with a `WRITER_NAME`, that name is a present writer's.
14. While a sponsor is unapproved, it gets neither the list of sponsors nor its estimate, which would give away my clicks.

### What stays secret
This is about what the service sends. Whoever runs the server can read every bid and campaign in its data files. Its log shows which account bid on which issue, or set or paused a campaign, and when, but none of the terms.

Until an issue closes, nobody else can tell that I've bid, not even the writer. The one exception is that a sponsor who is refused by a full issue learns that it has 5,000 bids.

After that, others learn of my bid only through who won, what the winners pay, and my invoice. The owner accepts what those give away:

| Part of my bid | Stays secret | Is given away |
|-|-|-|
| My price, if I won the top slot | From everyone, within these limits | It was enough to win that slot. It's also at most my budget, which the writer can find as below |
| My price, if I came second or third, or was the runner-up (the best loser whose bid counted, and conflicts with neither of the top two) | From all but the writer and the winner just above me. For the runner-up that's the third winner, even if one of us named the other | That winner's price is my price × my estimate ÷ its estimate, to within a cent. If it pays the reserve, that's only an upper limit. The writer sees the winners' estimates, and can work out anyone's, but isn't told the runner-up's name. It knows who was approved, though, and can narrow that down before closing |
| My budget, if I won | From every other sponsor. From the writer too, as long as it covers the uploaded count | The writer sees how many of the clicks it covered, so a capped invoice shows it to within one click's price. The writer can always bring that about, by uploading a large count and then correcting it, which raises my invoice's `revision` |
| My budget, if I lost | From everyone | |
| The competitors that I named | From everyone, if they changed no winner and no price, as when the third winner names the runner-up | Otherwise they can be guessed, as by a sponsor who loses with a high bid |
| All of it, if I was unapproved or under the reserve at closing, excluded or ranked below the runner-up | From everyone, even that I bid | |

Only the writer and I are shown my invoice. Its count goes into the newsletter's average, though, so an approved sponsor who watches its own estimate can work out the total of the others' clicks.

No route shows anyone else my campaign, or that it exists, and the table goes for each bid that it makes. Over several issues, though, the writer can narrow down its terms from the reserves that it meets and from capped invoices. That includes its total budget, since a count that's raised or sent again is billed only as far as what's available. The owner accepts that.

## Other rules
- There's one newsletter. The writer's account can't bid, and sees the winners only after closing.
- A replaced writer's tokens get 401, and its login gets 403 `shut_out`. Its name stays taken.
- `WRITER_NAME` is matched with the accounts' names whatever its case, and an empty one counts as none.
- Someone may choose a password that they've had before. Choosing the current one only ends the earlier tokens.
- A sponsor's name has 1 to 40 lower-case letters, digits or hyphens. An account can't be renamed or deleted.
- A sponsor who loses approval keeps its bids, and can read or withdraw them. It keeps its place in a tie if approval comes back before closing, and otherwise gets any loser's result. Closed issues and their invoices aren't affected.
- An unapproved sponsor can still read the issues, and its own bids, results, invoices and campaign. A win's result keeps the estimate that it was ranked with.
- Anyone can tell that a name is taken, by trying to join with it.
- An unapproved sponsor's bid still takes up one of an issue's 5,000 places, since freeing it would show the writer who had bid.
- An unapproved sponsor's earlier clicks stay in the newsletter's average.
- An unapproved sponsor's well-formed bid or campaign gets `not_approved` ahead of any other refusal.
- A competitor is named by its account's name, which needn't be taken yet. So a misspelled name is accepted, and protects nobody.
- A title gets 400 if it's empty, is all Unicode white space, or has a control character (U+0000 to U+001F, or U+007F to U+009F). Any other is saved exactly as sent, even one that only has characters with no width. An issue that's already saved keeps its title, and works whatever that is.
- An issue's title and deadline can't be changed. Bids and changes to the reserve are refused from the deadline on. That's by the server's clock, so setting it back lets those and changes to campaigns count for an issue that hasn't closed yet.
- The reserve may go up or down, any number of times, whatever has been bid. Sending the present reserve changes nothing, and like any other gets 409 `closed` once bidding has ended.
- A bid that's under a raised reserve is kept, and doesn't count. Neither its sponsor nor the writer is told. It can still be read, replaced or withdrawn, and takes up one of the issue's 5,000 places. It keeps its place in a tie if the reserve comes back down before closing, and otherwise gets any loser's result.
- A bid is refused if its price is under the present reserve, or its budget doesn't cover one click at that price. Any earlier bid then stays.
- A bid's budget is for one issue, so two wins with a budget of 100 can cost 200.
- A budget doesn't affect rank, even if it pays for only one click.
- A tie goes to the earlier bid, so a later one pays enough to beat the tie. Replacing a bid makes it a new one.
- If the writer repeats a write's `idempotency-key` header within a day, it gets the first reply. A sponsor's key is ignored, so a bid or a campaign that's sent again replaces itself, and a second withdrawal gets 404.
- Slots are filled from the best bid down. A winner's competitors can't win, and a loser excludes nobody. A slot with no eligible bid stays empty.
- A loser that conflicts with either of the top two winners counts as excluded, even if it ranked below all three. One that conflicts with the third winner and no other was outranked, so it can set the third's price.
- Naming a competitor may lower a price, since an excluded bid sets none. A top bidder who names every other bidder appears alone, and pays the reserve.
- A loser isn't told whether it was outranked or excluded.
- Only whole clicks are billed, at the full price. Clicks past the budget are free, and still count toward the estimates.
- A winner gets an invoice even for no clicks. A corrected count replaces that invoice with its next `revision`, and changes later auctions but no earlier one.
- Expected clicks are (the sponsor's clicks + the newsletter's average) ÷ (the weights of the slots that it had + 1), rounded up to a thousandth. The weights are 1, 0.6 and 0.4. The average is everyone's clicks ÷ everyone's weights, or 1 until an ad has been clicked. All counts uploaded before closing are used, however old.
- A newcomer's estimate is that average, so any approved sponsor can learn it, and a sponsor with a poor record could start again under a new name.
- A price is 0.01 to 10,000, a budget or a total budget at most 100,000,000 and a count at most 100,000,000. A title has up to 200 characters, a bid names up to 50 competitors, and an issue takes up to 5,000 bids placed by hand. Campaigns don't count toward that.

### Campaigns
- The number of campaigns has no limit, so only the writer's approvals bound it. README.md says how many are known to work.
- A sponsor has at most one campaign, which can't be deleted. Setting it replaces its terms and ends any pause, and what's spent and held carries over.
- Setting it is refused, in this order, with 403 `not_approved`, 400 `budget_too_small` if either budget is under the price, or 409 `already_committed` if the total budget is under spent plus held. Reading and pausing need no approval.
- Whenever an issue closes, each campaign becomes its sponsor's bid on it, with the lesser of its budget and what's available. The sponsor sees that bid from then on, and later changes to the campaign leave it alone.
- A count that's uploaded before an issue has closed changes what's available for it, even after its deadline.
- A campaign sits out if it's paused, its sponsor is unapproved, its price is under the reserve at closing, or what's available is under its price. It then makes no bid, so the sponsor's bid and result get 404.
- A bid placed by hand, unless withdrawn, takes the campaign's place for that issue, competitors included, even if it's under the reserve by closing. The campaign doesn't step in then, though its own price may be enough. A bid by hand never counts toward the campaign's money.
- In a tie, a campaign counts as placed when it was last set.
- A win holds its bid's whole budget until the clicks are uploaded. The invoice's total is then spent, and the rest is available again. Losing holds nothing.
- A count that's higher than the slot's last, or the same, bills as many whole clicks as fit both that bid's budget and the invoice's present total plus what's available. A lower one bills the lesser of the new count and the clicks already billed.
- The same count gets the invoice's next `revision` only if it bills more clicks, and otherwise leaves it untouched. So correcting one slot may also bill another, whose count is sent again beside it.
- One issue's reserve can decide whether a campaign wins it and what it's billed, and so what it has available for later issues.
- Pausing or losing approval doesn't affect wins already made, or their billing.
- An issue that the writer closes early comes after any that are due.
