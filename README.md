# Newsletter sponsor slot auction

This is an HTTP service for a writer who sells three sponsor slots in each issue of a newsletter. Sponsors whom the writer has approved make sealed bids, each with a price per click, a budget and the competitors that they won't appear beside. When the issue closes, the bids are ranked by price times expected clicks, and each winner pays the least that would have kept its rank. The writer then uploads the click counts, which produce the invoices and update each sponsor's expected clicks.

## Selling an issue

Build the server and start it. The first start creates the writer's account.

    stet build
    WRITER_NAME=writer WRITER_PASSWORD='a long password' tmp/main

In another shell, define three helpers. `token` joins or logs in, and `as` sends a request as that account.

    api=127.0.0.1:8080
    field() { sed -E "s/.*\"$1\":\"([^\"]*)\".*/\1/"; }
    token() { curl -s $api/$1 --json "{\"name\":\"$2\",\"password\":\"a long password\"}" | field token; }
    as() { curl -s -w '\n' -H "Authorization: Bearer $1" -X $2 $api$3 ${4:+--json} ${4:+"$4"}; }

Three sponsors join, and the writer approves them and opens an issue. Its reserve is the least that a click may cost.

    writer=$(token login writer) acme=$(token join acme) globex=$(token join globex) hooli=$(token join hooli)
    for name in acme globex hooli; do as $writer PUT /sponsors/$name/approval '{"approved":true}'; done
    id=$(as $writer POST /issues '{"title":"Spring","reserve":0.50,"closes_at":"2099-01-01T00:00:00Z"}' | field id)

The sponsors bid. The issue would close by itself at its deadline, but here the writer closes it early.

    as $acme   PUT /issues/$id/bid '{"price":3,"budget":100,"competitors":["globex"]}'
    as $globex PUT /issues/$id/bid '{"price":2,"budget":100,"competitors":[]}'
    as $hooli  PUT /issues/$id/bid '{"price":1,"budget":100,"competitors":[]}'
    as $writer POST /issues/$id/close

Acme wins the top slot, and its competitor Globex is excluded. So Hooli's bid sets Acme's price at 1.00, and Hooli pays the reserve. Once the issue has gone out, the writer uploads a count for each slot, from the top down.

    as $writer PUT /issues/$id/clicks '{"clicks":[120,45]}'
    as $acme   GET /invoices

Acme's budget covers 100 of its 120 clicks, so its invoice comes to 100.00, and the rest are free. To correct a count, upload the counts again. That revises the invoice, and affects only the auctions that are still to come.

## Changing a reserve

An issue's title and deadline are fixed, but while it takes bids, the writer can move its reserve up or down any number of times.

    id=$(as $writer POST /issues '{"title":"Winter","reserve":0.15,"closes_at":"2099-01-01T00:00:00Z"}' | field id)
    as $writer PUT /issues/$id/reserve '{"reserve":1.50}'

Closing uses the reserve that the issue has by then, and **a bid that's under it loses.** Bids are sealed, so the writer isn't told whether a raise has passed any, and their sponsors get no warning.

## Campaigns

A campaign is a standing bid on every issue, with a total budget across them. Going on from above, Hooli offers up to 100 an issue, and 150 in all.

    as $hooli PUT /campaign '{"price":3,"budget":100,"competitors":["globex"],"total_budget":150}'
    for title in Summer Autumn; do
      id=$(as $writer POST /issues '{"title":"'$title'","reserve":0.50,"closes_at":"2099-01-01T00:00:00Z"}' | field id)
      as $writer POST /issues/$id/close
    done
    as $hooli  GET /issues/$id/bid
    as $writer PUT /issues/$id/clicks '{"clicks":[40]}'
    as $hooli  POST /campaign/pause

It wins both issues at the reserve. Summer holds 100 until its clicks are uploaded, so the bid on Autumn has a budget of just 50. Autumn's invoice comes to 20, which leaves 20 `spent`, 100 `held` and 30 `available`. A bid placed by hand takes the campaign's place for that issue, and uses none of its money.

A count that's corrected upward is billed only as far as the campaign has money available. Once it has more, **send the same counts again** to bill the rest, up to the bid's budget. If you send an `idempotency-key` header, use a new one.

## What to watch out for

- An issue can't be canceled, and campaigns will bid on one that was opened by mistake.
- A competitor who joins under a new name isn't covered by a bid or a campaign that has its old one.
- A writer who also has a sponsor's account can find a campaign's price by outbidding it, and set the next reserve to that price.
- If the server's clock is too fast, even briefly, the issues whose deadlines it passes close for good.

## Routes

| Route | Who | What it does |
|-|-|-|
| `POST /join`, `POST /login` | anyone | Takes a `name` and a `password`, and returns a bearer `token`. Joining makes you a sponsor, who starts unapproved |
| `POST /logout` | signed in | Ends the session |
| `POST /password` | signed in | Takes `old_password` and `new_password`, ends all of your tokens, and returns a fresh `token`. A wrong old password gets 403 `bad_password` |
| `GET /sponsors` | signed in | Lists the sponsors' names, for naming competitors. An unapproved sponsor gets 403 `not_approved` |
| `PUT /sponsors/:name/approval` | writer | Takes `approved`, which is true or false, and returns it with the `name`. A bid counts only if its sponsor is approved at closing |
| `GET /approvals` | writer | Lists each sponsor's `name` and `approved`, in the order of `/sponsors` |
| `GET /issues`, `GET /issues/:id` | signed in | Shows issues, newest first. The `stage` is `open`, `closed` or `invoiced` |
| `POST /issues` | writer | Opens an issue with a `title`, a `reserve` per click and a `closes_at`, when it closes by itself. A title that's all white space, or has a control character, gets 400 |
| `PUT /issues/:id/reserve` | writer | Takes a new `reserve`, and returns the issue. From its deadline on, or once it has closed, it gets 409 `closed` |
| `PUT /issues/:id/bid` | sponsor | Places or replaces your bid: a `price` per click, a `budget` for this issue, and `competitors`. Without approval, it gets 403 `not_approved` |
| `GET`, `DELETE /issues/:id/bid` | sponsor | Shows or withdraws your bid. Your campaign's bid is shown once the issue has closed |
| `PUT /campaign` | sponsor | Sets or replaces your campaign, and ends any pause. It takes a bid's three terms and a `total_budget`, which can't be under what's spent and held |
| `GET /campaign`, `POST /campaign/pause` | sponsor | Shows or pauses your campaign. Like the `PUT`, they return its terms, `paused`, `spent`, `held` and `available` |
| `GET /estimate` | sponsor | Shows your expected clicks in the top slot. Without approval, it gets 403 `not_approved` |
| `POST /issues/:id/close` | writer | Closes the issue before its deadline, and returns the lineup |
| `GET /issues/:id/lineup` | writer | Shows who won each slot, and at what price |
| `GET /issues/:id/result` | sponsor | Shows whether you won, and if so your slot and price |
| `PUT /issues/:id/clicks` | writer | Takes `clicks`, with a count for each sold slot from the top down, and returns the invoices. Send it again to correct a count, or to bill clicks that a campaign was short of money for |
| `GET /issues/:id/invoices` | writer | Shows an issue's invoices |
| `GET /invoices` | sponsor | Lists your invoices, newest issue first |
| `GET /healthz` | anyone | Says whether the server is ready |

Amounts are JSON numbers in whole hundredths, all in one currency. `/sponsors`, `/approvals`, `/issues` and `/invoices` return pages of `items`: pass `limit` (up to 200), and `from` with the previous page's `next`, until that's null. A refusal has an `error` code and a `message`. NOTES.md has the finer rules, such as ties, limits and how clicks are estimated.

## Running the server

`HOST` and `PORT` default to 127.0.0.1 and 8080. `DATA` is the folder for the data, which is data/ by default, and `HOSTS` lists the public names that the server answers to. The data files aren't encrypted, so whoever runs the server can read every bid.

### Lost passwords, and replacing the writer

Anyone who still knows their password can change it with `POST /password`. **Nobody can reset a sponsor's password,** not even the writer, since that would open its sealed bids. A sponsor who is locked out has to join under a new name, and the writer should take the old account's approval away.

**A writer who is locked out** restarts the server with a `WRITER_NAME` that no account has, and a valid `WRITER_PASSWORD`. That replaces the writer, and every earlier writer's logins and tokens are refused for good. A valid password has at least 8 characters, at most 4,096 bytes and no control character, and isn't blank, very common or a password hash.

Only the first start needs a `WRITER_NAME`. A later one with a present writer's name, or with none, changes no account, whatever `WRITER_PASSWORD` is. A start fails if the name is a sponsor's or a replaced writer's. It also fails if the name is new, and the password is missing or invalid or the account can't be saved. The server then exits with 2 before serving anything, says which setting is wrong and why, and changes no account.

### Overdue issues

An issue that can't close at its deadline, as when the disk is full, stays `open` but takes no bids. The server logs why, and tries again after 1, 2, 4 and 8 s, and then every 10 s. So once writes work again, the first overdue issue waits at most 10 s before its closing begins. After downtime it doesn't wait at all. The rest follow it at once, in order of deadline and then of opening, and need no request.

### Upgrading

Data from earlier builds still opens, and its issues work whatever titles they were saved with. Sponsors in data from before there were approvals start approved, so look over `/approvals` after upgrading. Data from before there were campaigns opens with none. If an earlier build left you with several writers, they all keep their rights until you start with a new name.

Going back may not work. An earlier build may not start on the upgraded data, and one from before reserves could change can't close an issue whose reserve has been raised past a bid.

## Limits

An issue takes up to 5,000 bids placed by hand. **The number of campaigns has no limit** but the writer's approvals, and closing saves a bid for each. With 50 competitors each, 5,000 campaigns are known to work, even beside a full issue.

**Memory grows with every closing, because each campaign's bid is kept for good.** For 5,000 campaigns with 50 long competitors' names each, that's about 20 MB an issue, and the server used 1.1 GB after 52. With `STET_MEMORY=512M`, the 14th closing got 503. After that, due issues stayed open and pauses got 503.

With 20,000 campaigns, closing by hand failed with 413 `over_memory`, and saved nothing, though in one trial such an issue did close by itself at its deadline. A due issue that couldn't would hold up later issues and all changes to campaigns. If a closing is too large, take approvals away until few enough campaigns bid, and close the issue again. Those sponsors' bids by hand don't count either, and approvals can be given back afterward.

Two scripts try these sizes on the built server, as in `PROGRAM=tmp/main PORT=8099 slow/full_issue.py`. That one closes an issue of 5,000 bids and 5,000 campaigns, each naming 50 competitors, after 3,650 earlier issues. The closing took 0.5 s. Another 13 issues that came due together took up to 4 s, which a pause had to wait for, and the server used about 470 MB. In slow/backlog.py, 52 issues come due for 5,000 such campaigns while the server is down. They took 13 to 16 s to close by themselves, and 11 to 16 s when a pause closed them.

## What's proved, and what's only tested

`stet prove` checks the proofs, and `stet test --scripts` runs the tests. In what follows, a bid *counts* if, at closing, its sponsor is approved and its price meets the reserve. Two bids *conflict* if either names the other's sponsor.

### Proved

Every change to the saved data is proved to keep the rules in src/rules.stet, whichever route or job makes it. Most of them are also checked before each change is saved.

**The auction is fair.** Of the bids that count, the best get the slots, in order of price times expected clicks, and no two winners conflict. Such a bid loses only to three better winners, or to a better winner that it conflicts with. Each winner pays the least price, from the reserve up to its own bid, that keeps its rank. A bid that doesn't count, or a loser that conflicts with either of the top two winners, never sets a price. The expected clicks follow the formula in NOTES.md, with each invoice counted once.

**Invoices are right.** An invoiced issue has one for each winner and nobody else, with the count that was uploaded for its slot. It bills as many clicks as the budget covers, at the winner's price. A campaign's revised invoice is also capped at its previous total, plus what the campaign has available unless the count went down.

**Campaigns bid as they were set.** At closing, each one bids with its own terms and what it has available, unless it sits out as NOTES.md says, or its sponsor has bid by hand. What it has `spent` is the sum of its invoices, and what it has `held` is the sum of the budgets of its wins that have none yet. That those two stay within its total budget is checked on every change.

**Only the right person makes a change, and only in time.** Only the writer approves a sponsor, opens an issue, changes its reserve, closes it early or invoices it. The one exception is the upgrade that brought in approvals. Only its sponsor changes a bid, or sets or pauses a campaign, and it takes approval to place or set one. Bids by hand and reserves change only while the issue takes bids, and no campaign is set or paused while an issue is due. Due issues close first and in order, and a closed issue's bids, slots and prices are final.

**Valid requests aren't turned away.** The code that saves a bid, a campaign, a pause, a reserve, a closing or an upload refuses no valid one, and saves the terms that it's given.

**Reading doesn't open anyone else's bid.** The functions that answer each GET give the same answer whatever anyone else's saved bid or campaign is. For a sponsor, that also goes for another winner's slot, price and budget. An unapproved sponsor is refused the list of sponsors and its estimate. Its answers don't depend on anyone else's invoice either, though for the list of its own invoices that's only tested.

The proofs take the store library and the server's clock at their word. They're about each new change, and don't look over the data that's already there. They say nothing of a request that panics, or runs out of time or memory, which saves nothing. So a valid closing can still fail at the limits above. The auction, the charge and the estimate's formula are proved never to panic, but the code around them does if it meets damaged rows, or if the clicks of all time pass 9 × 10^15. `stet prove --list-claims` prints every claim, including some finer ones.

### Only tested

Accounts are only tested. That covers signing in, which routes only the writer may read, that a replaced password or writer stops working, that a bad `WRITER_NAME` stops a start, and that an approval goes to the right sponsor, in an upgrade too. So are reading requests, sending replies, paging lists, withdrawing a bid, and that resending the same bid gives up its place in a tie.

Tests also show that issues do close at their deadlines, that a backlog closes with no wait, and that a request which finds issues due closes them and goes on. They show that a crash loses nothing that was acknowledged, that a sponsor's repeated requests take no more room, and that the check on a campaign's total budget stops no closing or upload.

The rest of the secrecy is only tested: the log, the replies to writes, the handlers around the proved answers, that no sponsor sees another's invoice, and that no other route shows an unapproved sponsor the others' names. Prices and capped invoices do give part of a bid away, and NOTES.md says which part. For each of its cases, a test runs the server with two different bids and compares what the others are sent. Nothing checks how long a reply takes.

The tests in src/scenes/ also compare the whole server with a plain model, and run it with races, crashes and disk faults.
