# Notes

## Open questions for the owner
1. **Is a budget for one issue, or for all of them?** It's taken to be for one: each bid carries its own budget, so two wins with a budget of 100 can cost 200.
2. **Should a small budget lower a bid's rank?** SPEC.md ranks by price and expected clicks alone, so it doesn't. A sponsor can therefore take the top slot with a high price and a budget that pays for one click.
3. **May naming a competitor lower your price?** It does, because an excluded bid never sets a price. Where that rule and "the least that would have kept its rank" disagree, as when the second-best bid is the winner's competitor, the first wins. A top bidder who names every other bidder appears alone and pays the reserve. With question 2, a budget of 9.01 can buy a whole issue ahead of four budgets of 5,000. The alternatives are a minimum budget, or fewer competitors in a bid.
4. **Should the writer approve sponsors?** Anyone may sign up and bid. Nothing checks that an account belongs to the company that it's named after, or that invoices get paid. Approval would stop each of these, and a different limit wouldn't:
   - A competitor that I've named can appear beside me by signing up again under another name.
   - Someone with 5,000 accounts can fill every issue with bids at the reserve, and all real bids are then refused. One address can make that many in about 8 hours. The writer can't remove an account or a bid.
   - Bids are kept for good, so those accounts can also take about 20 MB of memory with each issue.
5. **How much does position matter?** The second slot is taken to get 60% of the clicks of the first, and the third 40%.
6. **Is it acceptable that prices and invoices give part of a bid away?** SPEC.md says that bids are private, but its prices are worked out from the bids below, and its totals stop at the budget. Those rules are kept, and "What stays secret" says what they reveal. Limiting corrections would stop the writer from finding a budget with a false count, but would also leave real mistakes in place, so there's no limit.
7. **Is the fourth-best bid "excluded by a conflict" if it only conflicts with the third?** It's taken to be, though it would have lost anyway. With bids of 9, 8, 7 and 6, the third winner pays 6.00, but if it names the fourth it pays the reserve, at which it would have lost its slot. The alternative is to count the fourth as outranked, and charge 6.00.
8. **How should a leaked or forgotten password be dealt with?** Nobody can change or reset one, and a new `WRITER_PASSWORD` is ignored. Starting with a new `WRITER_NAME` adds a writer, but the old one keeps every right, including to revise invoices. The alternative is a route to change a password, and to disable the earlier writers when one is added.

## Rules that must always hold
1. I never pay more for a click than I bid, or less than the reserve.
2. I never pay more for an issue than my budget.
3. I never appear in an issue beside a competitor, whichever of us named the other.
4. The best bids get the best slots, and I pay the least that would have kept my rank. A bid that was excluded by a conflict never sets my price.
5. Nobody else changes my bid, or learns more of it than "What stays secret" allows. Once the issue closes, its bids, slots and prices are final.
6. I get one invoice for an issue, and its clicks count once toward the estimates.

### What stays secret
This is about what the service sends. Whoever runs the server can read every bid in its data files. Its log shows which account bid on which issue, and when, but none of the terms.

Until an issue closes, nobody else can tell that I've bid, not even the writer. The one exception is that a sponsor who is refused by a full issue learns that it has 5,000 bids.

After that, others learn of my bid only through who won, what the winners pay, and my invoice:

| Part of my bid | Stays secret | Is given away |
|-|-|-|
| My price, if I won the top slot | From everyone, within these limits | It was enough to win that slot. It's also at most my budget, which the writer can find as below |
| My price, if I came second or third, or was the runner-up (the best loser that wasn't excluded) | From all but the writer and the winner just above me | That winner's price is my price × my estimate ÷ its estimate, to within a cent. If it pays the reserve, that's only an upper limit. The writer sees the winners' estimates, and can work out anyone's, but isn't told the runner-up's name |
| My budget, if I won | From every other sponsor. From the writer too, as long as it covers the uploaded count | The writer sees how many of the clicks it covered, so a capped invoice shows it to within one click's price. The writer can always bring that about, by uploading a large count and then correcting it, which raises my invoice's `revision` |
| My budget, if I lost | From everyone | |
| The competitors that I named | From everyone, if they changed no winner and no price | Otherwise they can be guessed, as by a sponsor who loses with a high bid |
| All of it, if I was excluded or ranked below the runner-up | From everyone, even that I bid | |

Only the writer and I are shown my invoice. Its count goes into the newsletter's average, though, so a sponsor who watches its own estimate can work out the total of the others' clicks.

## Other rules
- There's one newsletter. The writer's account can't bid, and sees the winners only after closing.
- A sponsor's name has 1 to 40 lower-case letters, digits or hyphens. An account can't be renamed or deleted.
- A competitor is named by its account's name, which needn't be taken yet. So a misspelled name is accepted, and protects nobody.
- An issue's title, reserve and deadline can't be changed. Bids are refused from the deadline on.
- A bid is refused if its price is under the reserve, or its budget doesn't cover one click at that price.
- A tie goes to the earlier bid, so a later one pays enough to beat the tie. Replacing a bid makes it a new one.
- If the writer repeats a write's `idempotency-key` header within a day, it gets the first reply. A sponsor's key is ignored, so a bid that's sent again replaces itself, and a second withdrawal gets 404.
- Slots are filled from the best bid down. Of two competitors the lower is excluded, and an excluded bid excludes nobody. A slot with no eligible bid stays empty.
- A loser that conflicts with any winner counts as excluded, even if it ranked below all three.
- A loser isn't told whether it was outranked or excluded.
- Only whole clicks are billed, at the full price. Clicks past the budget are free, and still count toward the estimates.
- A winner gets an invoice even for no clicks. A corrected count replaces that invoice with its next `revision`, and changes later auctions but no earlier one.
- Expected clicks are (the sponsor's clicks + the newsletter's average) ÷ (the weights of the slots that it had + 1), rounded up to a thousandth. The weights are 1, 0.6 and 0.4. The average is everyone's clicks ÷ everyone's weights, or 1 until an ad has been clicked. All counts uploaded before closing are used, however old.
- A newcomer's estimate is that average, so any sponsor can learn it, and a sponsor with a poor record could start again under a new name.
- A price is 0.01 to 10,000, a budget at most 100,000,000 and a count at most 100,000,000. A title has up to 200 characters, a bid names up to 50 competitors, and an issue takes up to 5,000 bids.
