# Notes

## Rules that must always hold
1. I never pay more for a click than I bid, or less than the reserve that the issue has at closing.
2. I never pay more for an issue than my budget.
3. I never appear in an issue beside a competitor, whichever of us named the other.
4. My bid counts only if, at closing, I'm approved and it meets the reserve. Otherwise it wins nothing, excludes nobody and sets no price.
5. The best bids get the best slots, and I pay the least that would have kept my rank, among the bids that count and weren't excluded. A bid that was excluded by a conflict never sets my price.
6. Nobody else changes my bid, or learns more of it than "What stays secret" allows. Once the issue closes, its bids, slots and prices are final.
7. I get one invoice for an issue. However often counts are sent, it stays within its clicks and budget, and its clicks count once toward the estimates.
8. Only I set or pause my campaign, and doing so from an issue's deadline on has no effect on that issue. The bids that it makes have my terms and every protection of a bid placed by hand.
9. My campaign's invoices and holds never add up to more than its total budget, in whatever order issues are closed, invoiced and corrected, and however often counts are sent.
10. Issues that are due close by themselves, in order of deadline and then of opening, even after downtime. None waits idle behind one that has closed, whoever closed it.
11. Only the writer changes an issue's reserve, and only while that issue takes bids. A change that was acknowledged survives a restart, and changes no other issue and no bid.
12. Only the writer changes who is approved. While I'm not, I can't bid, and I get neither the list of sponsors nor my estimate, which would give away the others' clicks.
13. A replaced password or writer never works again, even after a restart, and nor do its tokens. The one exception is a password that whoever holds the current one chooses again. Nobody can reset my password.
14. If the server starts with a `WRITER_NAME`, that name is a present writer's.

### What stays secret
This is about what the service sends. Whoever runs the server can read every bid and campaign in its data files. Its log shows which account bid on which issue, or set or paused a campaign, and when, but none of the terms.

Until an issue closes, nobody else can tell that I've bid, not even the writer. The one exception is that a sponsor who is refused by a full issue learns that it has 5,000 bids.

After that, others learn of my bid only through who won, what the winners pay, and my invoice. The owner accepts what those give away:

| Part of my bid | Stays secret | Is given away |
|-|-|-|
| My price, if I won the top slot | From everyone, within these limits | It was enough to win that slot. It's also at most my budget, which the writer can find as below |
| My price, if I came second or third, or was the runner-up (the best loser whose bid counted, and conflicts with neither of the top two) | From all but the writer and the winner just above me. For the runner-up that's the third winner, even if one of us named the other | That winner's price is my price × my estimate ÷ its estimate, to within a cent. If it pays the reserve, that's only an upper limit. The writer sees the winners' estimates, and can work out anyone's, but isn't told the runner-up's name. It knows who was approved, though, and can narrow that down before closing |
| My budget, if I won | From every other sponsor. From the writer too, as long as it covers the uploaded count | The writer sees how many of the clicks it covered, so a capped invoice shows it to within one click's price. The writer can always bring that about, by uploading a large count and then correcting it, which raises my invoice's `revision` |
| My budget, if I lost | From everyone | |
| The competitors that I named | From everyone, if they changed no winner and no price, as when the third winner names the runner-up | Otherwise they can be guessed, as by a sponsor who loses with a high bid |
| All of it, if I was unapproved or under the reserve at closing, excluded or ranked below the runner-up | From everyone, even that I bid | |

Only the writer and I are shown my invoice. Its count goes into the newsletter's average, though, so an approved sponsor who watches its own estimate can work out the total of the others' clicks.

No route shows anyone else my campaign, or that it exists, and the table goes for each bid that it makes. Over several issues, though, the writer can narrow down its terms from the reserves that it meets and from capped invoices. That includes its total budget, since a count that's raised or sent again is billed only as far as what's available. The owner accepts that.

## Other rules

### Accounts and approval
- There's one newsletter. The writer's account can't bid, and sees the winners only after closing.
- `WRITER_NAME` is matched with the accounts' names whatever its case, and an empty one counts as none.
- A replaced writer's tokens get 401, and its login gets 403 `shut_out`. Its name stays taken.
- Changing a password to the current one only ends the earlier tokens.
- A sponsor's name has 1 to 40 lower-case letters, digits or hyphens, and anyone can tell that one is taken by trying to join with it. An account can't be renamed or deleted.
- An unapproved sponsor can read the issues, and its own bids, results, invoices and campaign. It can also withdraw a bid and pause its campaign. A well-formed bid or campaign that it sends gets `not_approved` ahead of any other refusal.
- If the writer repeats a write's `idempotency-key` header within a day, it gets the first reply. A sponsor's key is ignored, so a bid or a campaign that's sent again replaces itself, and a second withdrawal gets 404.

### Issues
- A title has 1 to 200 characters, and is saved exactly as sent. White space is whatever Unicode calls that, and the control characters are U+0000 to U+001F and U+007F to U+009F. So a title that only has characters with no width is accepted.
- Bids and changes to the reserve are refused from the deadline on, even a reserve that's the same as the present one. That's by the server's clock, so setting it back lets those and changes to campaigns count for an issue that hasn't closed yet.
- An issue that the writer closes early comes after any that are due.

### Bids
- A price is 0.01 to 10,000, and a budget or a total budget is at most 100,000,000. A bid names up to 50 competitors, and an issue takes up to 5,000 bids placed by hand. Campaigns don't count toward that.
- A bid is refused if its price is under the present reserve, or its budget doesn't cover one click at that price. Any earlier bid then stays.
- A bid's budget is for one issue, so two wins with a budget of 100 can cost 200. It doesn't affect rank, even if it pays for only one click.
- A competitor is named by its account's name, which needn't be taken yet. So a misspelled name is accepted, and protects nobody.
- A bid is kept if its sponsor loses approval, or the reserve is raised past it. It can still be read, withdrawn, or replaced by a valid one. It takes up one of the issue's 5,000 places, since freeing that would show the writer who had bid. If it counts again by closing, it keeps its place in a tie, and otherwise it gets any loser's result.

### The auction
- Slots are filled from the best bid down. A winner's competitors can't win, and a loser excludes nobody. A slot with no eligible bid stays empty.
- A tie goes to the earlier bid, so a later one pays enough to beat the tie. Replacing a bid makes it a new one, and a campaign counts as placed when it was last set.
- A loser that conflicts with either of the top two winners counts as excluded, even if it ranked below all three. One that conflicts with the third winner and no other was outranked, so it can set the third's price. A loser isn't told which it was.
- Naming a competitor may lower a price, since an excluded bid sets none. A top bidder who names every other bidder appears alone, and pays the reserve.
- Expected clicks are (the sponsor's clicks + the newsletter's average) ÷ (the weights of the slots that it had + 1), rounded up to a thousandth. The weights are 1, 0.6 and 0.4. The average is everyone's clicks ÷ everyone's weights, or 1 until an ad has been clicked. All counts uploaded before closing are used, however old, and even if their sponsor has since lost approval. A win's result keeps the estimate that it was ranked with.
- A newcomer's estimate is that average, so any approved sponsor can learn it, and a sponsor with a poor record could start again under a new name.

### Invoices
- A count is at most 100,000,000. Only whole clicks are billed, at the full price. Clicks past the budget are free, and still count toward the estimates.
- A winner gets an invoice even for no clicks. It's billed on the terms that it won with, even if it has since lost approval, or changed or paused its campaign.
- Each upload bills every slot afresh, so correcting one may also bill another. An invoice gets its next `revision` if its count has changed or it now bills more clicks, and is otherwise untouched.
- For a campaign's win, a count that's the same as the slot's last, or higher, bills as many clicks as fit both that bid's budget and the invoice's present total plus what's available. A lower one bills the lesser of the new count and the clicks already billed.

### Campaigns
- A sponsor has at most one campaign, which can't be deleted. What's spent and held carries over when it's set again.
- Setting it is refused, in this order, with 403 `not_approved`, 400 `budget_too_small` if either budget is under the price, or 409 `already_committed` if the total budget is under spent plus held.
- A campaign's bid on an issue has the lesser of its budget and what's available as that issue closes, even if a count that was uploaded after the deadline has changed that. Later changes to the campaign leave the bid alone.
- A campaign sits out if it's paused, its sponsor is unapproved, its price is under the reserve at closing, or what's available is under its price. It then makes no bid, so the sponsor's bid and result get 404. So one issue's reserve can change what a campaign has available for later ones.
- Unless it's withdrawn, a bid placed by hand replaces all of the campaign's terms for that issue, competitors included. The campaign doesn't step in if that bid is under the reserve by closing, though its own price may be enough.
- A win holds its bid's whole budget until the clicks are uploaded. The invoice's total is then spent, and the rest is available again. Losing holds nothing.
