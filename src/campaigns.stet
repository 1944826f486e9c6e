// The routes for a sponsor's own campaign.
import error
import json { Json }
import server/http { Request, Response, SignedIn }
import server/private_rows { Private }
import server/saved_state { Tx }
import server/verbs { Verbs }
import ./access
import ./accounts { caller_name, without_key }
import ./bid { Bid, Competitors }
import ./campaign { Campaign }
import ./deadlines
import ./ledger { adds_up, books_of }
import ./money { Budget, Money, Price }
import ./state { database, State, writer_role }

pub fn add_routes(edit router: http.Router<Text>) {
  router.write("PUT /campaign", set)
  router.write("POST /campaign/pause", pause)
  router.read("GET /campaign", show)
}

data Terms is Json { price: Price, budget: Budget, competitors: Competitors, total_budget: Budget }

pub data CampaignResponse is Json {
  price: Price,
  budget: Budget,
  competitors: Competitors,
  total_budget: Budget,
  paused: Bool,
  spent: Money,
  held: Money,
  available: Money,
}

fn response_for(campaign: Campaign) -> CampaignResponse {
  Campaign { bid, total_budget, paused, spent, held } = campaign
  Bid { price, budget, competitors, .. } = bid
  available = campaign.available()
  CampaignResponse { price, budget, competitors, total_budget, paused, spent, held, available }
}

fn set(caller: SignedIn<Text>, request: Request, terms: Terms) -> Response {
  deadlines.write_after_due_issues(request, without_key(caller), (state, tx) => {
    http.json_of(200, response_for(save_terms(edit state, tx, caller_name(tx), terms)))
  })
}

// Sets the campaign of the sponsor whom the change is for, and whose name this is.
fn save_terms(edit state: State, tx: Tx, name: Str, terms: Terms) -> Campaign {
  // It's refused only for the reasons in NOTES.md, and otherwise it's saved as it was sent.
  claim succeeds == may_set(old state, tx, terms)
  claim if succeeds {
    state.campaign(tx.user_id) == result and not result.paused and terms_of(result) == terms
  }

  claim if adds_up(books_of(old state)) { adds_up(books_of(state)) }

  sponsor = access.sponsor_in(tx)
  sponsor.refuse_if_unapproved(state, :bidding)
  Terms { price, budget, competitors, total_budget } = terms
  if budget < price or total_budget < price {
    fail error.bad_request("each budget has to cover one click", code: "budget_too_small")
  }

  previous = sponsor.read(state.campaigns.get(sponsor.id()))
  spent: Money = previous?.spent else 0
  held: Money = previous?.held else 0
  if total_budget < spent + held {
    fail error.conflict("more than that is already spent or held", code: "already_committed")
  }

  state.bids_placed += 1
  bid = Bid { sponsor: name, price, budget, competitors, sequence: state.bids_placed }
  campaign = Campaign { bid, total_budget, paused: false, spent, held }
  state.campaigns.put(sponsor.id(), Private(sponsor.id(), campaign))

  // No money moves, so any issue's id will do.
  proof ledger.still_adds_up(books_of(old state), books_of(state), ("", tx.user_id))
  campaign
}

spec fn may_set(state: State, tx: Tx, terms: Terms) -> Bool {
  tx.role < writer_role
    and state.approved.has(tx.user_id)
    and terms.price <= min(terms.budget, terms.total_budget)
    and if state.campaign(tx.user_id) is some(was) {
      was.spent + was.held <= terms.total_budget
    } else {
      true
    }
}

spec fn terms_of(campaign: Campaign) -> Terms {
  Bid { price, budget, competitors, .. } = campaign.bid
  Terms { price, budget, competitors, total_budget: campaign.total_budget }
}

fn pause(caller: SignedIn<Text>, request: Request) -> Response {
  deadlines.write_after_due_issues(request, without_key(caller), (state, tx) => {
    http.json_of(200, response_for(save_pause(edit state, tx)))
  })
}

fn save_pause(edit state: State, tx: Tx) -> Campaign {
  claim succeeds == (tx.role < writer_role and (old state).campaign(tx.user_id) is not none)
  claim if succeeds { state.campaign(tx.user_id) == result and result.paused }
  claim if adds_up(books_of(old state)) { adds_up(books_of(state)) }

  sponsor = access.sponsor_in(tx)
  var campaign = error.found(sponsor.read(state.campaigns.get(sponsor.id())))
  campaign.paused = true
  state.campaigns.put(sponsor.id(), Private(sponsor.id(), campaign))

  // No money moves, so any issue's id will do.
  proof ledger.still_adds_up(books_of(old state), books_of(state), ("", tx.user_id))
  campaign
}

fn show(caller: SignedIn<Text>, request: Request) -> CampaignResponse {
  database.read(request, state => own_campaign(caller, state))
}

pub fn own_campaign(caller: SignedIn<Text>, state: State) -> CampaignResponse {
  sponsor = access.sponsor_for(caller)
  response_for(error.found(sponsor.read(state.campaigns.get(sponsor.id()))))
}
