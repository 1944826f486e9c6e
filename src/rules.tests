// These tests break each rule on purpose. The routes never do, so nothing else would notice if a
// rule were weakened or removed.
import ./bid { Bid }
import ./state { Issue }

const deadline = Moment.epoch() + 1h
const spring = Issue { title: "Spring", reserve: 0.50, closes_at: deadline }

// Returns whether the rules let this member make this edit at this time.
fn is_allowed(before: State, member: Str, now: Moment, make_edit: fn(edit State)) -> Bool {
  role = if member == "writer" { writer_role } else { 0 }
  var after = copy before, tx = saved_state.fake_tx(member, now, role)
  make_edit(edit after)
  saved_state.run_rules(before, after, edit tx)
  tx.broken_rule is none
}

fn with_open_issue() -> State {
  var state = State {}
  state.issues.insert("spring", spring)
  state
}

const early = deadline - 1ms

test "only the writer opens an issue" {
  expect is_allowed(State {}, "writer", early, state => state.issues.insert("spring", spring))
  expect not is_allowed(State {}, "acme", early, state => state.issues.insert("spring", spring))
}

test "an issue's terms never change" {
  before = with_open_issue()
  changed = each(Issue { ..spring, reserve: 0.51 }, Issue { ..spring, closes_at: deadline + 1h })
  expect not is_allowed(before, "writer", early, state => state.issues.put("spring", changed))
  expect not is_allowed(before, "writer", early, state => state.issues.remove("spring"))
}

const acme_bid = Bid { sponsor: "acme", price: 2, budget: 100, competitors: [], sequence: 1 }

fn put_bid(edit state: State, bid: Bid) {
  state.bids.put(("spring", bid.sponsor), Private(bid.sponsor, bid))
}

test "only its sponsor changes a bid, and only before closing" {
  open = with_open_issue()
  expect is_allowed(open, "acme", early, state => put_bid(edit state, acme_bid))
  expect not is_allowed(open, "acme", deadline, state => put_bid(edit state, acme_bid))
  expect not is_allowed(open, "globex", early, state => put_bid(edit state, acme_bid))
  expect not is_allowed(State {}, "acme", early, state => put_bid(edit state, acme_bid))

  var with_bid = copy open
  put_bid(edit with_bid, acme_bid)
  expect is_allowed(with_bid, "acme", early, state => state.bids.remove(("spring", "acme")))
  expect not is_allowed(with_bid, "acme", deadline, state => state.bids.remove(("spring", "acme")))
  expect not is_allowed(with_bid, "writer", early, state => state.bids.remove(("spring", "acme")))
}

test "a bid belongs to its sponsor, and meets the reserve" {
  open = with_open_issue()
  expect is_allowed(open, "acme", early, state => put_bid(edit state, Bid {
    ..acme_bid,
    price: 0.50,
  }))

  expect not is_allowed(open, "acme", early, state => put_bid(edit state, Bid {
    ..acme_bid,
    price: 0.49,
  }))

  given_away = Private("globex", acme_bid)
  expect not is_allowed(
    open,
    "acme",
    early,
    state => state.bids.put(("spring", "acme"), given_away),
  )
}
