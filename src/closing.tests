import server/private_rows { Private }
import ./bid { Bid, SponsorName }

fn bid_of(sponsor: SponsorName, price: Price) -> Bid {
  Bid { sponsor, price, budget: 100, competitors: [], sequence: 1 }
}

// Closes an issue that has these bids, and returns its winners with what they pay.
fn winners(reserve: Price, bids: [Bid]) -> Text {
  var state = State {}
  state.issues.insert("spring", Issue { title: "Spring", reserve, closes_at: Moment.epoch() })
  for bid in bids {
    state.approved.put(bid.sponsor, ())
    state.bids.insert(("spring", bid.sponsor), Private(bid.sponsor, bid))
  }

  close(edit state, "spring")
  bids
    .filter_map(bid => {
      stored = try state.placements.get(("spring", bid.sponsor))
      "{bid.sponsor} {(try stored.read(private_rows.read_as(bid.sponsor))).price}"
    })
    .join(", ")
}

test "closing passes over the bids that are under the reserve" {
  bids = [bid_of("a", 3), bid_of("b", 2), bid_of("c", 1)]
  expect winners(1, bids) == "a 2.00, b 1.00, c 1.00"
  expect winners(1.01, bids) == "a 2.00, b 1.01"
  expect winners(3, bids) == "a 3.00"
  expect winners(3.01, bids) == ""
}
