# Newsletter sponsor slot auction

An HTTP service that sells the three sponsor slots in each issue of a newsletter. Sponsors whom the writer has approved make sealed bids for a price per click, by hand or through a campaign that bids on every issue. At closing, bids are ranked by price times expected clicks, and each winner pays the least that would have kept its rank. The writer then uploads the click counts, which produce the invoices and update the estimates.

## Running it

    stet build
    WRITER_NAME=writer WRITER_PASSWORD='a long password' tmp/main

The first start creates the writer's account from those two settings. `HOST` and `PORT` default to 127.0.0.1 and 8080, `DATA` is the folder for the data (data/ by default), and `HOSTS` lists the public names that the server answers to.

Sponsors in data from before there were approvals start approved, so look over `/approvals` after upgrading. Data from before there were campaigns opens with none. An earlier build may not start on the upgraded data. A build from before reserves could change can't close an issue whose reserve has been raised past a bid.

This sells one issue from another shell:

    api=127.0.0.1:8080
    field() { sed -E "s/.*\"$1\":\"([^\"]*)\".*/\1/"; }
    token() { curl -s $api/$1 --json "{\"name\":\"$2\",\"password\":\"a long password\"}" | field token; }
    as() { curl -s -w '\n' -H "Authorization: Bearer $1" -X $2 $api$3 ${4:+--json} ${4:+"$4"}; }

    writer=$(token login writer) acme=$(token join acme) globex=$(token join globex) hooli=$(token join hooli)
    for name in acme globex hooli; do as $writer PUT /sponsors/$name/approval '{"approved":true}'; done
    id=$(as $writer POST /issues '{"title":"Spring","reserve":0.50,"closes_at":"2099-01-01T00:00:00Z"}' | field id)
    as $acme   PUT /issues/$id/bid '{"price":3,"budget":100,"competitors":["globex"]}'
    as $globex PUT /issues/$id/bid '{"price":2,"budget":100,"competitors":[]}'
    as $hooli  PUT /issues/$id/bid '{"price":1,"budget":100,"competitors":[]}'
    as $writer POST /issues/$id/close
    as $writer PUT /issues/$id/clicks '{"clicks":[120,45]}'
    as $acme   GET /invoices

Globex is excluded, so Hooli's bid sets Acme's price at 1.00, and Hooli pays the reserve. Acme's budget covers 100 of its 120 clicks, and the rest are free.

## Overdue issues

An issue that can't close at its deadline, as when the disk is full, stays `open` but takes no bids. The server logs why, and tries again after 1, 2, 4 and 8 s, and then every 10 s. **So once writes work again, the first overdue issue waits at most 10 s** before its closing begins. After downtime it doesn't wait at all. The rest follow it at once, in order of deadline and then of opening, and need no request.

## Changing a reserve

While an issue takes bids, the writer can move its reserve up or down:

    id=$(as $writer POST /issues '{"title":"Winter","reserve":0.15,"closes_at":"2099-01-01T00:00:00Z"}' | field id)
    as $writer PUT /issues/$id/reserve '{"reserve":1.50}'

Closing uses the reserve that the issue has by then. Bids keep their terms and their places in a tie, but **a bid that's under the reserve at closing loses,** and excludes nobody and sets no price. Bids are sealed, so the writer isn't told whether a raise has passed any, and their sponsors get no warning.

## Campaigns

A campaign is one standing bid, with a total budget across issues. Going on from above, Hooli offers up to 100 an issue, and 150 in all:

    as $hooli PUT /campaign '{"price":3,"budget":100,"competitors":["globex"],"total_budget":150}'
    for title in Summer Autumn; do
      id=$(as $writer POST /issues '{"title":"'$title'","reserve":0.50,"closes_at":"2099-01-01T00:00:00Z"}' | field id)
      as $writer POST /issues/$id/close
    done
    as $hooli  GET /issues/$id/bid
    as $writer PUT /issues/$id/clicks '{"clicks":[40]}'
    as $hooli  POST /campaign/pause

It wins both issues at the reserve. Summer holds 100 until its clicks are uploaded, so the bid on Autumn has a budget of just 50. Autumn's invoice comes to 20, which leaves 20 `spent`, 100 `held` and 30 `available`. A bid placed by hand takes the campaign's place for that issue, and uses none of its money.

A count that's corrected upward is billed only as far as the campaign has money available. Once more is, **send the same counts again** to bill the rest, up to the bid's budget. Use a new `idempotency-key`, if any.

**The number of campaigns has no limit,** but closing saves a bid for each. With 50 competitors each, 5,000 campaigns are known to work, even beside a full issue. With 20,000, closing by hand failed with 413 `over_memory`, and saved nothing. The writer then takes approvals away with `PUT /sponsors/:name/approval` until few enough campaigns bid, and closes the issue again. Those sponsors' bids by hand don't count either, and approvals can be given back afterward. In one trial, an issue with 20,000 did close by itself at its deadline. A due issue that couldn't would hold up later issues and all changes to campaigns, until approvals were taken away.

## Leaked and lost passwords

Anyone who still knows their password can change it with `POST /password`. **Nobody can reset a sponsor's password,** not even the writer, since that would open its sealed bids. A sponsor who is locked out has to join under a new name, and the writer should take the old account's approval away.

**A writer who is locked out** restarts the server with a `WRITER_NAME` that no account has, and a valid `WRITER_PASSWORD`. That replaces the writer, and every earlier writer's logins and tokens are refused for good.

**If the server starts with a `WRITER_NAME`, that name is a present writer's.** A start fails if it's a sponsor's name, a replaced writer's, or a new one whose `WRITER_PASSWORD` is missing or invalid, or whose account can't be saved. It exits with 2 before serving anything, says which setting is wrong and why, and changes no account. A valid password has at least 8 characters, at most 4,096 bytes and no control character, and isn't blank, very common or a password hash.

Starting with a present writer's name, or with none, changes no account, whatever `WRITER_PASSWORD` is. So if an earlier build left you with several writers, they all keep their rights until you start with a new name.

## Routes

| Route | Who | What it does |
|-|-|-|
| `POST /join`, `POST /login` | anyone | Takes a `name` and a `password`, and returns a bearer `token`. Joining makes you a sponsor, who starts unapproved |
| `POST /logout` | signed in | Ends the session |
| `POST /password` | signed in | Takes `old_password` and `new_password`, ends all of your tokens, and returns a fresh `token`. A wrong old password gets 403 `bad_password` |
| `GET /sponsors` | signed in | Lists the sponsors' names, for naming competitors. An unapproved sponsor gets 403 `not_approved` |
| `PUT /sponsors/:name/approval` | writer | Takes `approved`, which is true or false, and returns it with the `name`. A bid counts only if its sponsor is approved at closing |
| `GET /approvals` | writer | Lists each sponsor's `name` and `approved`, in the order of `/sponsors` |
| `GET /issues`, `GET /issues/:id` | signed in | Shows issues, newest first. The `stage` is `open`, `closed` or `invoiced` |
| `POST /issues` | writer | Opens an issue with a `title`, a `reserve` per click and a `closes_at`, when it closes by itself. A title that's all white space, or has a control character, gets 400 |
| `PUT /issues/:id/reserve` | writer | Takes a new `reserve`, and returns the issue. From its deadline on, or once it has closed, it gets 409 `closed` |
| `PUT /issues/:id/bid` | sponsor | Places or replaces your bid: a `price` per click, a `budget` for this issue, and `competitors`. Without approval, it gets 403 `not_approved` |
| `GET`, `DELETE /issues/:id/bid` | sponsor | Shows or withdraws your bid. Your campaign's bid is shown once the issue has closed |
| `PUT /campaign` | sponsor | Sets or replaces your campaign, and ends any pause. It takes a bid's three terms and a `total_budget`, which can't be under what's spent and held |
| `GET /campaign`, `POST /campaign/pause` | sponsor | Shows or pauses your campaign. Like the `PUT`, they return its terms, `paused`, `spent`, `held` and `available` |
| `GET /estimate` | sponsor | Shows your expected clicks in the top slot. Without approval, it gets 403 `not_approved` |
| `POST /issues/:id/close` | writer | Closes the issue before its deadline, and returns the lineup |
| `GET /issues/:id/lineup` | writer | Shows who won each slot, and at what price |
| `GET /issues/:id/result` | sponsor | Shows whether you won, and if so your slot and price |
| `PUT /issues/:id/clicks` | writer | Takes `clicks`, with a count for each sold slot from the top down, and returns the invoices. Send it again to correct a count, or to bill clicks that a campaign was short of money for |
| `GET /issues/:id/invoices` | writer | Shows an issue's invoices |
| `GET /invoices` | sponsor | Lists your invoices, newest issue first |
| `GET /healthz` | anyone | Says whether the server is ready |

Amounts are JSON numbers in whole hundredths, all in one currency. `/sponsors`, `/approvals`, `/issues` and `/invoices` return pages of `items`: pass `limit` (up to 200), and `from` with the previous page's `next`, until that's null. A refusal has an `error` code and a `message`. NOTES.md has the finer rules, such as ties, limits and how clicks are estimated.

## What's proved, and what isn't

A bid *counts* if, at closing, its sponsor is approved and its price meets the issue's reserve. Two bids *conflict* if either names the other's sponsor as a competitor.

**Proved of the saved data,** for every route and job, including any that's added later (src/rules.stet):
- A new issue's title isn't all white space, and has no control character.
- An issue keeps its title and deadline, and never reopens. Only the writer opens one, or closes it early. Issues whose deadlines have passed close before any other, in order of deadline and then of opening.
- Only the writer changes an issue's reserve, and only while that issue takes bids.
- Only the writer changes who is approved, apart from the one change that upgrades older data. An unapproved sponsor can't place a bid or set a campaign.
- Only its sponsor changes a bid, and only while the issue takes bids. A bid is saved under its sponsor's own name, and meets the reserve when it's placed. An issue has at most 5,000 placed by hand.
- A bid or a campaign that's new, or has new terms, comes last in a tie.
- Only its sponsor sets or pauses a campaign, and never between an issue's deadline and its closing.
- At closing, each campaign bids unless it's paused, its sponsor is unapproved or has bid by hand, its price is under the reserve, or it has too little available for one click at that price. Its bid has the campaign's terms and place in a tie, with the lesser of its budget and what's available, and is treated like any other. Closing changes no other bid.
- A bid that doesn't count wins nothing, excludes nobody and sets no price.
- Closing gives out the slots from the top, each once, and they're then final. The winners are in order of price times expected clicks, and no two of them conflict.
- A bid that counts only loses to three better winners, or to a better winner that it conflicts with. So a slot stays empty only if every such loser conflicts with a winner.
- A winner's price is between the reserve at closing and its bid. It's the least such price that keeps it ahead of the winners below it, and of the losers whose bids count. A loser that conflicts with either of the top two winners is left out, and never sets a price. One that conflicts only with the third can set the third's.
- The estimates that a closing uses follow the formula in NOTES.md, with each invoice's clicks counted exactly once, at its slot's weight.
- Only the writer makes or revises an invoice. An invoiced issue has one for each winner and nobody else. Each has its winner's slot and price, and bills as many of its clicks as the budget covers, and no more. A campaign's revised invoice is also capped at its previous total, plus what the campaign has available unless the count went down. A revision always has another count or a higher total, so a repeated count that bills nothing more leaves its invoice alone.
- A campaign's `spent` is the sum of its invoices, and its `held` is the sum of the budgets of its wins that have none yet.

These are also checked on every change, which isn't saved if it fails. The exceptions are a bid's name, the ranking, the least price, the estimates and a campaign's two sums, which are proved but not checked again.

**Checked on every change:** a campaign's `spent` and `held` together stay within its total budget. A change that would pass it isn't saved.

**Also proved:**
- The code that saves a bid, a campaign, a pause, a closing or an upload refuses no valid one, within the limits below. A bid or a campaign is saved with the terms that were sent, and each invoice gets the count that was sent for its slot.
- After an upload, a winner whose count didn't go down has an unbilled click only if its bid's budget, or what its campaign has available, is too little for one more.
- The code that saves a reserve refuses it only if the issue is unknown or no longer takes bids. It saves the amount that it's given, and changes no other issue, bid or campaign.
- An estimate is never zero, or too large to rank with. Had a sponsor's ad got more clicks, or the same clicks in a lower slot, that sponsor's estimate would be no lower. A further ad that does poorly can still lower it.
- The code that gives out the sponsors' names refuses just the unapproved sponsors, and so does the code that gives a sponsor its estimate.
- Reading the sponsors' names, issues, bids, campaigns, estimates, results, lineups, invoices or approvals gives the same reply or refusal whatever anyone else's saved bid or campaign is. For a sponsor, that also goes for another winner's saved slot, price and budget. For an unapproved sponsor, it goes for anyone else's invoice too, except that the list of its own invoices is only tested (src/privacy.stet). This is proved of the functions that work out those replies. Closing and invoicing still give part of a bid away, as the last line under "Only tested" says.

**Where the proofs stop.** They take the store library and the server's clock at their word. They're about each new change, and don't look over the data that's already there. They say nothing of a request that panics, or runs out of time or memory, which saves nothing. So a valid closing can still fail if there are too many campaigns. The auction, the charge and the estimate's formula are proved never to panic. The code around them does if it meets damaged rows, or if the clicks of all time add up to more than 9 × 10^15.

**Only tested:**
- Signing in, which gives a request its caller and role, and that the lineup, the approvals and an issue's invoices are only for the writer.
- That an approval goes to the sponsor who was named, and that the upgrade approves the earlier sponsors.
- That a replaced password or writer, and its tokens, stop working, even after a crash. The compiler does check that no code calls the library's functions to reset a password, change a role, or enable or remove an account.
- That the server starts only if `WRITER_NAME` is unset or a present writer's.
- Reading requests and sending replies, withdrawing a bid, and the pages of lists.
- That sending the same bid again gives up its place in a tie.
- That no closing or upload is stopped by the check on a campaign's total budget.
- That an issue does close at its deadline, that a backlog closes with no wait once its first has, that a request which finds issues due closes them and goes on, that nothing acknowledged is lost in a crash, and that a sponsor's repeated requests take no more room.
- The rest of the secrecy: that a GET's handler adds nothing to the proved answer, the log, replies to writes, that no sponsor is shown another's invoice, that no other route shows an unapproved sponsor the others' names, and what closing and invoicing copy out of a bid. Prices and capped invoices do give part of a bid away. NOTES.md says which part, and for each of its cases a test runs the server with two different bids and compares what the others are sent. Nothing checks how long a reply takes. Whoever runs the server can read its data files, which aren't encrypted.

The tests compare the whole server with a plain model, over overlapping issues with replaced bids, campaigns that run short, changing approvals and reserves, and late or corrected counts, and run it with races, crashes and disk faults. `PROGRAM=tmp/main PORT=8099 slow/full_issue.py` closes an issue of 5,000 bids and 5,000 campaigns, each naming 50 competitors, after 3,650 earlier issues. That closing took 0.5 s. Another 13 issues that came due together took 4 s, which a pause had to wait for, and the server used about 470 MB. slow/backlog.py has 52 issues come due for 5,000 such campaigns while the server is down. In two runs they closed by themselves in 13 and 14 s, against 11 and 16 s when a pause closed them.
