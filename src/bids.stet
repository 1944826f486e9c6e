// The routes for a sponsor's own bid on an issue, and the estimate that it will be ranked with.
import error
import json { Json }
import server/http { Request, Response, SignedIn }
import server/private_rows { Private }
import server/saved_state { Tx }
import server/verbs { Verbs }
import ./access
import ./accounts { caller_name, without_key }
import ./auction { ExpectedClicks }
import ./bid { Bid, Competitors }
import ./issues { issue_taking_bids }
import ./money { Budget, Price }
import ./state { database, max_bids_per_issue, State, writer_role }

pub fn add_routes(edit router: http.Router<Text>) {
  router.write("PUT /issues/:id/bid", place)
  router.read("GET /issues/:id/bid", show)
  router.write("DELETE /issues/:id/bid", withdraw)
  router.read("GET /estimate", show_estimate)
}

// A sponsor sends these, and gets them back. `competitors` has no default, so that a revision can't
// drop them by leaving them out.
pub data Terms is Json { price: Price, budget: Budget, competitors: Competitors }

fn place(caller: SignedIn<Text>, request: Request, id: Str, terms: Terms) -> Response {
  database.write(request, without_key(caller), (state, tx) => {
    save_bid(edit state, tx, caller_name(tx), id, terms)
    http.json_of(200, terms)
  })
}

// Places or replaces the bid of the sponsor whom the change is for, and whose name this is.
fn save_bid(edit state: State, tx: Tx, name: Str, id: Str, terms: Terms) {
  // A bid is refused only for the reasons in NOTES.md, and otherwise it's saved as it was sent.
  claim succeeds == may_bid(old state, tx, id, terms)
  claim if succeeds {
    state.bid((id, tx.user_id)) is some(saved)
      and saved.sponsor == name
      and terms
        == Terms { price: saved.price, budget: saved.budget, competitors: saved.competitors }
  }

  sponsor = access.sponsor_in(tx)
  sponsor.refuse_if_unapproved(state, :bidding)
  issue = issue_taking_bids(state, id, tx.now)
  if terms.price < issue.reserve {
    fail error.bad_request("the price is under the issue's reserve", code: "under_reserve")
  }

  if terms.budget < terms.price {
    fail error.bad_request("the budget has to cover one click", code: "budget_too_small")
  }

  key = sponsor.key(id)
  if not state.bids.has(key) and state.bids.count_under(id) >= max_bids_per_issue {
    fail error.conflict("this issue has too many bids", code: "too_many_bids")
  }

  state.bids_placed += 1
  bid = Bid {
    sponsor: name,
    price: terms.price,
    budget: terms.budget,
    competitors: terms.competitors,
    sequence: state.bids_placed,
  }

  state.bids.put(key, Private(sponsor.id(), bid))
}

spec fn may_bid(state: State, tx: Tx, id: Str, terms: Terms) -> Bool {
  issue = state.issues.row(id) else return false
  tx.role < writer_role
    and state.approved.has(tx.user_id)
    and issue.stage is :open
    and tx.now < issue.closes_at
    and issue.reserve <= terms.price <= terms.budget
    and (state.bids.has((id, tx.user_id)) or state.bids.count_in(:under(id)) < 5_000)
}

fn show(caller: SignedIn<Text>, request: Request, id: Str) -> Terms {
  database.read(request, state => own_terms(caller, state, id))
}

pub fn own_terms(caller: SignedIn<Text>, state: State, id: Str) -> Terms {
  sponsor = access.sponsor_for(caller)
  bid = error.found(sponsor.read(state.bids.get(sponsor.key(id))))
  Terms { price: bid.price, budget: bid.budget, competitors: bid.competitors }
}

fn withdraw(caller: SignedIn<Text>, request: Request, id: Str) -> Response {
  database.write(request, without_key(caller), (state, tx) => {
    key = access.sponsor_in(tx).key(id)
    _ = issue_taking_bids(state, id, tx.now)
    if not state.bids.has(key) { fail error.not_found() }
    state.bids.remove(key)
    http.empty(204)
  })
}

pub data Estimate is Json { expected_clicks: ExpectedClicks }

fn show_estimate(caller: SignedIn<Text>, request: Request) -> Estimate {
  database.read(request, state => own_estimate(caller, state))
}

pub fn own_estimate(caller: SignedIn<Text>, state: State) -> Estimate {
  Estimate { expected_clicks: access.sponsor_for(caller).expected_clicks(state) }
}
