// These tests break each rule on purpose. The routes never do, so nothing else would notice if a
// rule were weakened or removed.
import ./bid { Bid, SponsorName }
import ./state { Invoice, Placement, Stage }

const deadline = Moment.epoch() + 1h
const spring = Issue { title: "Spring", reserve: 0.50, closes_at: deadline }

// Returns whether the rules let this member make this edit at this time.
fn is_allowed(before: State, member: Str, now: Moment, make_edit: fn(edit State)) -> Bool {
  role = if member == "writer" { writer_role } else { 0 }
  var after = copy before, tx = saved_state.fake_tx(member, now, role)
  make_edit(edit after)
  saved_state.run_rules(before, after, edit tx)
  tx.broken_rule is none
}

fn with_open_issue() -> State {
  var state = State {}
  state.issues.insert("spring", spring)
  for sponsor in ["acme", "globex", "a", "b", "c", "d"] { state.approved.put(sponsor, ()) }
  state
}

const early = deadline - 1ms

test "only the writer changes who is approved" {
  var before = State { has_approvals: true }
  before.approved.put("globex", ())
  member = each("writer", "acme", "globex", "")
  is_writer = member == "writer"
  expect is_allowed(before, member, early, state => state.approved.put("acme", ())) == is_writer
  expect is_allowed(before, member, early, state => state.approved.remove("globex")) == is_writer
}

test "only the server brings in approvals, and only once" {
  member = each("writer", "acme", "")
  is_brought_in = is_allowed(State {}, member, early, state => {
    state.has_approvals = true
    state.approved.put("acme", ())
  })

  expect is_brought_in == (member == "")
  upgraded = State { has_approvals: true }
  expect not is_allowed(upgraded, member, early, state => { state.has_approvals = false })
}

test "only the writer opens an issue" {
  expect is_allowed(State {}, "writer", early, state => state.issues.insert("spring", spring))
  expect not is_allowed(State {}, "acme", early, state => state.issues.insert("spring", spring))
}

test "an issue's title and deadline never change" {
  before = with_open_issue()
  changed = each(Issue { ..spring, title: "Summer" }, Issue { ..spring, closes_at: deadline + 1h })
  expect not is_allowed(before, "writer", early, state => state.issues.put("spring", changed))
  expect not is_allowed(before, "writer", early, state => state.issues.remove("spring"))
}

test "a new issue needs a readable title, and one that's already saved doesn't" {
  odd = Issue { ..spring, title: each("   ", "a\nb") }
  expect not is_allowed(State {}, "writer", early, state => state.issues.insert("spring", odd))

  var before = State {}
  before.issues.insert("spring", odd)
  changed = each(Issue { ..odd, reserve: 0.75 }, Issue { ..odd, stage: :closed })
  expect is_allowed(before, "writer", early, state => state.issues.put("spring", changed))
}

fn may_change_reserve(before: State, member: Str, now: Moment, stage: Stage = :open) -> Bool {
  changed = Issue { ..spring, reserve: each(0.49, 0.51), stage }
  is_allowed(before, member, now, state => state.issues.put("spring", changed))
}

test "only the writer changes a reserve, and only before the deadline" {
  (member, now) = (each("writer", "acme", ""), each(early, deadline))
  expect may_change_reserve(with_open_issue(), member, now) == (member == "writer" and now == early)
}

test "a reserve doesn't change as its issue closes, or afterward" {
  (was, stage): (Stage, Stage) =
    each((:open, :closed), (:closed, :closed), (:closed, :invoiced), (:invoiced, :invoiced))
  var before = State {}
  before.issues.insert("spring", Issue { ..spring, stage: was })
  expect not may_change_reserve(before, "writer", early, stage)
}

const acme_bid = Bid { sponsor: "acme", price: 2, budget: 100, competitors: [], sequence: 1 }

fn put_bid(edit state: State, bid: Bid) {
  state.bids_placed = bid.sequence
  state.bids.put(("spring", bid.sponsor), Private(bid.sponsor, bid))
}

test "only its sponsor changes a bid, and only before closing" {
  open = with_open_issue()
  expect is_allowed(open, "acme", early, state => put_bid(edit state, acme_bid))
  expect not is_allowed(open, "acme", deadline, state => put_bid(edit state, acme_bid))
  expect not is_allowed(open, "globex", early, state => put_bid(edit state, acme_bid))
  expect not is_allowed(State {}, "acme", early, state => put_bid(edit state, acme_bid))

  var with_bid = copy open
  put_bid(edit with_bid, acme_bid)
  expect is_allowed(with_bid, "acme", early, state => state.bids.remove(("spring", "acme")))
  expect not is_allowed(with_bid, "acme", deadline, state => state.bids.remove(("spring", "acme")))
  expect not is_allowed(with_bid, "writer", early, state => state.bids.remove(("spring", "acme")))
}

test "a bid belongs to its sponsor, and meets the reserve" {
  open = with_open_issue()
  expect is_allowed(open, "acme", early, state => put_bid(edit state, Bid {
    ..acme_bid,
    price: 0.50,
  }))

  expect not is_allowed(open, "acme", early, state => put_bid(edit state, Bid {
    ..acme_bid,
    price: 0.49,
  }))

  expect not is_allowed(open, "acme", early, state => {
    put_bid(edit state, acme_bid)
    state.bids.put(("spring", "acme"), Private("globex", acme_bid))
  })
}

fn may_bid(before: State, bid: Bid) -> Bool {
  is_allowed(before, bid.sponsor, early, state => put_bid(edit state, bid))
}

test "an issue never has too many bids" {
  var state = with_bids(List.filled_by(4_999, number => Bid { ..acme_bid, sponsor: "s{number}" }))
  expect may_bid(state, globex_bid)

  put_bid(edit state, acme_bid)
  expect not may_bid(state, globex_bid)
  expect may_bid(state, Bid { ..acme_bid, sequence: 2 })
}

test "a new or replaced bid comes last in a tie" {
  before = with_bids([acme_bid])
  expect may_bid(before, globex_bid)
  expect not may_bid(before, Bid { ..globex_bid, sequence: 1 })
  expect not may_bid(before, Bid { ..acme_bid, price: 3 })
  expect not is_allowed(before, "acme", early, state => { state.bids_placed = 0 })
}

const globex_bid = Bid { ..acme_bid, sponsor: "globex", sequence: 2 }
const acme_slot = Placement { sponsor: "acme", slot: 1, price: 1, budget: 100, expected_clicks: 1 }

fn with_bids(bids: [Bid]) -> State {
  var state = with_open_issue()
  for bid in bids { put_bid(edit state, bid) }
  state
}

fn put_placement(edit state: State, placement: Placement) {
  state.placements.put(("spring", placement.sponsor), Private(placement.sponsor, placement))
}

fn close_with(edit state: State, placements: [Placement]) {
  state.issues.put("spring", Issue { ..spring, stage: :closed })
  for placement in placements { put_placement(edit state, placement) }
}

fn may_close_with(bids: [Bid], placements: [Placement]) -> Bool {
  is_allowed(with_bids(bids), "writer", early, state => close_with(edit state, placements))
}

fn with_closed_issue() -> State {
  var state = with_bids([acme_bid, globex_bid])
  close_with(edit state, [acme_slot])
  state
}

test "only the writer closes an issue early" {
  expect may_close_with([], [])
  expect not is_allowed(with_open_issue(), "acme", early, state => close_with(edit state, []))
  expect not is_allowed(with_open_issue(), "", early, state => close_with(edit state, []))
  expect is_allowed(with_open_issue(), "", deadline, state => close_with(edit state, []))
}

test "an open issue can't skip its closing" {
  (open, now) = (with_open_issue(), each(early, deadline))
  invoiced = Issue { ..spring, stage: :invoiced }
  expect not is_allowed(open, "writer", now, state => state.issues.put("spring", invoiced))
  expect not is_allowed(open, "writer", now, state => state.issues.remove("spring"))
}

test "closing is final" {
  closed = with_closed_issue()
  expect not is_allowed(closed, "writer", early, state => state.issues.put("spring", spring))
  expect not is_allowed(closed, "globex", early, state => state.bids.remove(("spring", "globex")))

  changed = each(Placement { ..acme_slot, price: 2 }, Placement { ..acme_slot, sponsor: "globex" })
  expect not is_allowed(closed, "writer", early, state => put_placement(edit state, changed))
}

test "no slot is given out before closing" {
  open = with_bids([acme_bid])
  expect not is_allowed(open, "writer", early, state => put_placement(edit state, acme_slot))
}

test "a slot keeps to its bid and the reserve" {
  expect may_close_with([acme_bid], [Placement { ..acme_slot, price: 0.50 }])
  expect may_close_with([acme_bid], [Placement { ..acme_slot, price: 2 }])
  expect not may_close_with([acme_bid], [Placement { ..acme_slot, price: 0.49 }])
  expect not may_close_with([acme_bid], [Placement { ..acme_slot, price: 2.01 }])
  expect not may_close_with([acme_bid], [Placement { ..acme_slot, budget: 101 }])
  expect not may_close_with([], [acme_slot])
}

test "competitors never share an issue" {
  both = [acme_slot, Placement { ..acme_slot, sponsor: "globex", slot: 2 }]
  expect may_close_with([acme_bid, globex_bid], both)
  expect not may_close_with([Bid { ..acme_bid, competitors: ["globex"] }, globex_bid], both)
  expect not may_close_with([acme_bid, Bid { ..globex_bid, competitors: ["acme"] }], both)
}

fn bid_of(sponsor: SponsorName) -> Bid { Bid { ..acme_bid, sponsor } }

// Gives these slots to sponsors a, b and so on, in that order.
fn slots(given: [Slot]) -> List<Placement> {
  List.filled_by(given.size, at => Placement {
    ..acme_slot,
    sponsor: "abcd"[at..at + 1],
    slot: given[at],
  })
}

test "slots are given out from the top, each once" {
  (a, b, c, d) = (bid_of("a"), bid_of("b"), bid_of("c"), bid_of("d"))
  expect may_close_with([a, b, c], slots([1, 2, 3]))
  expect may_close_with([a, b, c], slots([3, 1, 2]))
  expect not may_close_with([a], slots([2]))
  expect not may_close_with([a, b], slots([1, 1]))
  expect not may_close_with([a, b], slots([1, 3]))
  expect not may_close_with([a, b, c, d], slots([1, 2, 3, 3]))
}

test "a slot stays empty only if no bid can fill it" {
  (a, b, c, d) = (bid_of("a"), bid_of("b"), bid_of("c"), bid_of("d"))
  expect not may_close_with([a], [])
  expect not may_close_with([a, b], slots([1]))
  expect not may_close_with([a, b, c], slots([1, 2]))
  expect may_close_with([a, b, c, d], slots([1, 2, 3]))
  expect may_close_with([Bid { ..a, competitors: ["b"] }, b], slots([1]))
  expect may_close_with([a, Bid { ..b, competitors: ["a"] }], slots([1]))

  // An excluded bid excludes nobody else.
  expect not may_close_with([a, Bid { ..b, competitors: ["a", "c"] }, c], slots([1]))
}

test "a bid that's under the reserve at closing leaves its slot empty" {
  (under, at_reserve) = (Bid { ..acme_bid, price: 0.49 }, Bid { ..acme_bid, price: 0.50 })
  expect may_close_with([under], [])
  expect not may_close_with([at_reserve], [])
  expect not may_close_with([under], [Placement { ..acme_slot, price: each(0.49, 0.50) }])
}

test "only an approved sponsor places a bid or wins a slot" {
  var before = with_bids([acme_bid])
  for sponsor in ["acme", "globex"] { before.approved.remove(sponsor) }
  expect not may_bid(before, globex_bid)
  expect not may_bid(before, Bid { ..acme_bid, sequence: 2 })
  expect is_allowed(before, "acme", early, state => state.bids.remove(("spring", "acme")))
  expect not is_allowed(before, "writer", early, state => close_with(edit state, [acme_slot]))
  expect is_allowed(before, "writer", early, state => close_with(edit state, []))
}

const acme_invoice = Invoice {
  sponsor: "acme",
  slot: 1,
  price: 1,
  clicks: 150,
  billed_clicks: 100,
  total: 100,
  revision: 1,
  issued_at: deadline,
}

fn put_invoice(edit state: State, invoice: Invoice) {
  state.issues.put("spring", Issue { ..spring, stage: :invoiced })
  state.invoices.put(("spring", invoice.sponsor), Private(invoice.sponsor, invoice))
}

fn may_invoice(before: State, member: Str, invoice: Invoice) -> Bool {
  is_allowed(before, member, deadline, state => put_invoice(edit state, invoice))
}

test "only the writer makes or revises an invoice" {
  var invoiced = with_closed_issue()
  expect may_invoice(invoiced, "writer", acme_invoice)
  expect not may_invoice(invoiced, "acme", acme_invoice)

  put_invoice(edit invoiced, acme_invoice)
  revised = Invoice { ..acme_invoice, clicks: 200, revision: 2 }
  expect may_invoice(invoiced, "writer", revised)
  expect not may_invoice(invoiced, "acme", revised)
  expect not may_invoice(invoiced, "writer", Invoice { ..revised, revision: 1 })
  expect not may_invoice(invoiced, "writer", Invoice { ..acme_invoice, revision: 2 })
  expect not is_allowed(
    invoiced,
    "writer",
    deadline,
    state => state.invoices.remove(("spring", "acme")),
  )
}

test "an invoice bills its slot's clicks, as far as the budget goes" {
  wrong = each(
    Invoice { ..acme_invoice, billed_clicks: 101, total: 101 },
    Invoice { ..acme_invoice, price: 2, billed_clicks: 50 },
    Invoice { ..acme_invoice, clicks: 99 },
    Invoice { ..acme_invoice, billed_clicks: 99 },
    Invoice { ..acme_invoice, sponsor: "globex" },
    Invoice { ..acme_invoice, slot: 2 },
    Invoice { ..acme_invoice, billed_clicks: 99, total: 99 },
    Invoice { ..acme_invoice, clicks: 5, billed_clicks: 4, total: 4 },
  )
  expect not may_invoice(with_closed_issue(), "writer", wrong)
}

test "an invoice has its winner's name, and a loser gets none" {
  misnamed = Invoice { ..acme_invoice, sponsor: "globex" }
  owner = each("acme", "globex")
  expect not is_allowed(with_closed_issue(), "writer", deadline, state => {
    put_invoice(edit state, acme_invoice)
    state.invoices.put(("spring", owner), Private(owner, misnamed))
  })
}

test "an issue's winners are all invoiced together" {
  var closed = with_closed_issue()
  put_placement(edit closed, Placement { ..acme_slot, sponsor: "globex", slot: 2 })
  expect not may_invoice(closed, "writer", acme_invoice)

  stage: Stage = each(:closed, :invoiced)
  is_saved = is_allowed(closed, "writer", deadline, state => {
    put_invoice(edit state, acme_invoice)
    put_invoice(edit state, Invoice { ..acme_invoice, sponsor: "globex", slot: 2 })
    state.issues.put("spring", Issue { ..spring, stage })
  })

  expect is_saved == (stage is :invoiced)
}

const acme_campaign = Campaign {
  bid: acme_bid,
  total_budget: 250,
  paused: false,
  spent: 0,
  held: 0,
}

fn put_campaign(edit state: State, campaign: Campaign) {
  state.bids_placed = campaign.bid.sequence
  state.campaigns.put("acme", Private("acme", campaign))
}

fn with_campaign(campaign: Campaign) -> State {
  var state = with_open_issue()
  put_campaign(edit state, campaign)
  state
}

fn may_save(before: State, member: Str, campaign: Campaign, now: Moment = early) -> Bool {
  is_allowed(before, member, now, state => put_campaign(edit state, campaign))
}

const paused_campaign = Campaign { ..acme_campaign, paused: true }
const reset_campaign = Campaign { ..acme_campaign, bid: Bid { ..acme_bid, sequence: 2 } }

test "only its sponsor sets or pauses a campaign, and nobody removes it" {
  (member, running) = (each("acme", "globex", "writer", ""), with_campaign(acme_campaign))
  is_its_sponsor = member == "acme"
  expect may_save(with_open_issue(), member, acme_campaign) == is_its_sponsor
  expect may_save(running, member, reset_campaign) == is_its_sponsor
  expect may_save(running, member, paused_campaign) == is_its_sponsor
  expect not is_allowed(running, member, early, state => state.campaigns.remove("acme"))
}

test "setting a campaign takes approval and a new place in a tie, and pausing takes neither" {
  var running = with_campaign(acme_campaign)
  expect not may_save(running, "acme", Campaign { ..acme_campaign, total_budget: 251 })
  expect not may_save(with_campaign(paused_campaign), "acme", acme_campaign)

  running.approved.remove("acme")
  expect not may_save(running, "acme", reset_campaign)
  expect may_save(running, "acme", paused_campaign)
}

test "a campaign isn't set or paused while an issue is due" {
  var running = with_campaign(acme_campaign)
  changed = each(reset_campaign, paused_campaign)
  expect not may_save(running, "acme", changed, now: deadline)

  close_with(edit running, [])
  expect may_save(running, "acme", changed, now: deadline)
}

test "issues that are due close first, in order" {
  (other, closes_at, now, may_close) = each(
    ("summer", early, deadline, false),
    ("summer", early, early, false),
    ("summer", early, early - 1ms, true),
    ("summer", deadline, deadline, true),
    ("autumn", deadline, deadline, false),
    ("autumn", deadline + 1us, deadline + 1h, true),
  )
  var before = with_open_issue()
  before.issues.insert(other, Issue { ..spring, closes_at })
  expect is_allowed(before, "writer", now, state => close_with(edit state, [])) == may_close
}

const campaign_made = Bid { ..acme_bid, from_campaign: true }

// Whether closing may add this bid, and give it the top slot.
fn may_close_adding(before: State, bid: Bid) -> Bool {
  is_allowed(before, "writer", early, state => {
    state.bids.put(("spring", "acme"), Private("acme", bid))
    won = Placement {
      ..acme_slot,
      price: bid.price,
      budget: bid.budget,
      from_campaign: bid.from_campaign,
    }

    close_with(edit state, [won])
  })
}

test "a campaign's bid has its terms and what's available, and is made only at closing" {
  running = with_campaign(acme_campaign)
  expect may_close_adding(running, campaign_made)
  expect not may_close_adding(
    running,
    each(
      acme_bid,
      Bid { ..campaign_made, price: 2.01 },
      Bid { ..campaign_made, budget: 99 },
      Bid { ..campaign_made, competitors: ["a"] },
      Bid { ..campaign_made, sequence: 0 },
    ),
  )

  running_low = with_campaign(Campaign { ..acme_campaign, spent: 120, held: 100 })
  expect may_close_adding(running_low, Bid { ..campaign_made, budget: 30 })
  expect not may_close_adding(running_low, campaign_made)
  expect not may_bid(running, Bid { ..campaign_made, sequence: 2 })
  expect not may_close_with([acme_bid], [Placement { ..acme_slot, from_campaign: true }])
}

test "a campaign bids on each issue that closes, unless it sits out" {
  var before = with_campaign(acme_campaign)
  expect not is_allowed(before, "writer", early, state => close_with(edit state, []))

  match each(0..4) {
    0 => before.approved.remove("acme")
    1 => put_campaign(edit before, paused_campaign)
    2 => put_campaign(edit before, Campaign { ..acme_campaign, spent: 148.01, held: 100 })
    else => before.campaigns.remove("acme")
  }

  expect is_allowed(before, "writer", early, state => close_with(edit state, []))
  expect not may_close_adding(before, campaign_made)
}

test "closing neither replaces nor removes a bid that was placed by hand" {
  var before = with_campaign(acme_campaign)
  put_bid(edit before, acme_bid)
  expect not may_close_adding(before, campaign_made)
  expect not is_allowed(before, "writer", early, state => {
    state.bids.remove(("spring", "acme"))
    close_with(edit state, [])
  })
}

test "a campaign bids on a full issue" {
  var full = with_bids(List.filled_by(5_000, number => Bid { ..acme_bid, sponsor: "s{number}" }))
  put_campaign(edit full, acme_campaign)
  expect may_close_adding(full, campaign_made)
}

// The invoice bills 20 of its 50 clicks, at 1.00 each and with a budget of 100.
test "a campaign's invoice grows as far as both budgets go, unless its count went down" {
  (available, clicks, right) = each(
    (30, 60, 50),
    (200, 150, 100),
    (0, 51, 20),
    (9, 50, 29),
    (99, 50, 50),
    (30, 49, 20),
    (30, 5, 5),
  )
  var before = with_campaign(Campaign { ..acme_campaign, spent: 20, held: Money(230 - available) })
  close_with(edit before, [Placement { ..acme_slot, from_campaign: true }])
  put_invoice(edit before, Invoice { ..acme_invoice, clicks: 50, billed_clicks: 20, total: 20 })
  for billed_clicks in right - 1..=right + 1 {
    revised = Invoice {
      ..acme_invoice,
      clicks,
      billed_clicks,
      total: Money(billed_clicks),
      revision: 2,
    }

    expect may_invoice(before, "writer", revised) == (billed_clicks == right)
  }
}
