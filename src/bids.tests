import server/saved_state
import ./state { Issue }

// Returns the code that an approved sponsor's bid is refused with, or none if it was saved.
fn refusal(edit state: State, name: Str, id: Str) -> Text? {
  state.approved.put(name, ())
  terms = Terms { price: 1, budget: 10, competitors: [] }
  save_bid(edit state, saved_state.fake_tx(name, Moment.epoch()), name, id, terms) catch refused {
    return "{refused.code}"
  }

  none
}

test "an issue takes 5,000 bids, and then only replacements until one is withdrawn" {
  var state = State {}
  for id in ["spring", "spring-2"] {
    state.issues.insert(id, Issue { title: id, reserve: 1, closes_at: Moment.epoch() + 1h })
  }

  expect refusal(edit state, "early", "spring-2") is none
  for number in 0..5_000 { expect refusal(edit state, "s{number}", "spring") is none }
  expect refusal(edit state, "late", "spring") == "too_many_bids"
  expect refusal(edit state, "s0", "spring") is none
  expect refusal(edit state, "late", "spring-2") is none

  // Otherwise the writer could find out who had bid, by taking approvals away.
  state.approved.remove("s0")
  expect refusal(edit state, "late", "spring") == "too_many_bids"

  state.bids.remove(("spring", "s0"))
  expect refusal(edit state, "late", "spring") is none
  expect refusal(edit state, "s0", "spring") == "too_many_bids"
}
