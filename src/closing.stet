// Closing an issue, which runs its auction, and the routes that show how that came out.
// deadlines.stet decides when an issue closes.
import error
import json { Json }
import server/http { Request, SignedIn, Staff }
import server/verbs { Verbs }
import ./access
import ./auction { ExpectedClicks }
import ./funding
import ./money { Price }
import ./placing
import ./state { database, Issue, Placement, State }

pub fn add_routes(edit router: http.Router<Text>) {
  router.read("GET /issues/:id/lineup", show_lineup)
  router.read("GET /issues/:id/result", show_result)
}

pub fn close(edit state: State, id: Str) {
  claim succeeds == ((old state).issues.row(id)?.stage == :open)
  claim if succeeds { state.issues.row(id)?.stage == :closed }

  issue = error.found(state.issues.get(id))
  if issue.stage is not :open { fail error.conflict("it has already closed", code: "closed") }
  state.issues.put(id, Issue { ..issue, stage: :closed })
  funding.place_bids(edit state, id, issue.reserve)
  placing.give_out_slots(edit state, id, issue.reserve)
}

// The budget is left out, since it's part of the sealed bid.
pub data SlotResponse is Json {
  slot: Int,
  sponsor: Text,
  price: Price,
  expected_clicks: ExpectedClicks,
}

fn slot_response(placement: Placement) -> SlotResponse {
  Placement { slot, sponsor, price, expected_clicks, .. } = placement
  SlotResponse { slot, sponsor, price, expected_clicks }
}

pub data Lineup is Json { slots: List<SlotResponse> }

pub fn lineup(writer: Staff<Text>, state: State, id: Str) -> Lineup {
  refuse_if_open(state, id)
  Lineup {
    slots: access.placements(writer, state, id).map(((_, placement)) => slot_response(placement)),
  }
}

pub fn refuse_if_open(state: State, id: Str) {
  if error.found(state.issues.get(id)).stage is :open {
    fail error.conflict("it hasn't closed yet", code: "still_open")
  }
}

fn show_lineup(writer: Staff<Text>, request: Request, id: Str) -> Lineup {
  database.read(request, state => lineup(writer, state, id))
}

// A loser isn't told why, since that could reveal who had named them as a competitor.
pub type Outcome = won(SlotResponse) | lost
Outcome is Json { tag = :member("outcome") }

fn show_result(caller: SignedIn<Text>, request: Request, id: Str) -> Outcome {
  database.read(request, state => own_result(caller, state, id))
}

pub fn own_result(caller: SignedIn<Text>, state: State, id: Str) -> Outcome {
  sponsor = access.sponsor_for(caller)
  refuse_if_open(state, id)
  if not state.bids.has(sponsor.key(id)) { fail error.not_found() }
  placement = sponsor.read(state.placements.get(sponsor.key(id))) else return :lost
  :won(slot_response(placement))
}
