# Newsletter sponsor slot auction

An HTTP service that sells the three sponsor slots in each issue of a newsletter. Sponsors make sealed bids for a price per click. At closing, bids are ranked by price times expected clicks, and each winner pays the least that would have kept its rank. The writer then uploads the click counts, which produce the invoices and update the estimates.

## Running it

    stet build
    WRITER_NAME=writer WRITER_PASSWORD='a long password' tmp/main

The first start creates the writer's account from those two settings. `HOST` and `PORT` default to 127.0.0.1 and 8080, `DATA` is the folder for the data (data/ by default), and `HOSTS` lists the public names that the server answers to.

This sells one issue from another shell:

    api=127.0.0.1:8080
    field() { sed -E "s/.*\"$1\":\"([^\"]*)\".*/\1/"; }
    token() { curl -s $api/$1 --json "{\"name\":\"$2\",\"password\":\"a long password\"}" | field token; }
    as() { curl -s -w '\n' -H "Authorization: Bearer $1" -X $2 $api$3 ${4:+--json} ${4:+"$4"}; }

    writer=$(token login writer) acme=$(token join acme) globex=$(token join globex) hooli=$(token join hooli)
    id=$(as $writer POST /issues '{"title":"Spring","reserve":0.50,"closes_at":"2099-01-01T00:00:00Z"}' | field id)
    as $acme   PUT /issues/$id/bid '{"price":3,"budget":100,"competitors":["globex"]}'
    as $globex PUT /issues/$id/bid '{"price":2,"budget":100,"competitors":[]}'
    as $hooli  PUT /issues/$id/bid '{"price":1,"budget":100,"competitors":[]}'
    as $writer POST /issues/$id/close
    as $writer PUT /issues/$id/clicks '{"clicks":[120,45]}'
    as $acme   GET /invoices

Globex is excluded, so Hooli's bid sets Acme's price at 1.00, and Hooli pays the reserve. Acme's budget covers 100 of its 120 clicks, and the rest are free.

## Routes

| Route | Who | What it does |
|-|-|-|
| `POST /join`, `POST /login` | anyone | Takes a `name` and a `password`, and returns a bearer `token`. Joining makes you a sponsor |
| `POST /logout` | signed in | Ends the session |
| `GET /sponsors` | signed in | Lists the sponsors' names, for naming competitors |
| `GET /issues`, `GET /issues/:id` | signed in | Shows issues, newest first. The `stage` is `open`, `closed` or `invoiced` |
| `POST /issues` | writer | Opens an issue with a `title`, a `reserve` per click and a `closes_at`, when it closes by itself |
| `PUT /issues/:id/bid` | sponsor | Places or replaces your bid: a `price` per click, a `budget` for this issue, and `competitors` |
| `GET`, `DELETE /issues/:id/bid` | sponsor | Shows or withdraws your bid |
| `GET /estimate` | sponsor | Shows your expected clicks in the top slot |
| `POST /issues/:id/close` | writer | Closes the issue before its deadline, and returns the lineup |
| `GET /issues/:id/lineup` | writer | Shows who won each slot, and at what price |
| `GET /issues/:id/result` | sponsor | Shows whether you won, and if so your slot and price |
| `PUT /issues/:id/clicks` | writer | Takes `clicks`, with a count for each sold slot from the top down, and returns the invoices. Send it again to correct a count |
| `GET /issues/:id/invoices` | writer | Shows an issue's invoices |
| `GET /invoices` | sponsor | Lists your invoices, newest issue first |
| `GET /healthz` | anyone | Says whether the server is ready |

Amounts are JSON numbers in whole hundredths, all in one currency. `/sponsors`, `/issues` and `/invoices` return pages of `items`: pass `limit` (up to 200), and `from` with the previous page's `next`, until that's null. A refusal has an `error` code and a `message`. NOTES.md has the finer rules, such as ties, limits and how clicks are estimated.

## What's proved, and what isn't

**Proved,** for any bids that meet the reserve and any estimates:
- The auction never gives a price that's over the bid or under the reserve.
- It never picks two sponsors of whom one named the other, or one sponsor twice.
- It picks at most three winners, in order of rank. A bid only loses to three better ones, or to a better one that it conflicts with.
- Each price is the least, from the reserve up, that keeps the winner ahead of the winners below it and of the losers who conflict with no winner. So an excluded bid never sets a price.
- A charge is the price times as many of the clicks as the budget covers, so it's never over the budget.

Those proofs are about the two calculations. Giving them the right bids, estimates and counts, and sending out their answers, is only tested.

**Checked on every change,** which isn't saved if it fails: only its sponsor changes a bid, and only before closing. An issue never reopens, and its slots and prices are final. A saved price is between the reserve and the bid, and competitors don't share a saved lineup. Only the writer makes an invoice, and it keeps to its slot's price and budget.

**Only tested:** the estimates, closing at the deadline, and that nothing acknowledged is lost in a crash. So is the secrecy of bids and invoices, although the compiler limits which functions can look inside them. Whoever runs the server can read its data files, which aren't encrypted.

The tests compare the whole server with a plain model, and run it with races, crashes and disk faults. `PROGRAM=tmp/main PORT=8099 slow/full_issue.py` closes an issue of 5,000 bids after 3,650 earlier issues. That closing took under 0.1 s, and the server used about 120 MB.
