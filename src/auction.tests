import ./bid { Competitors, SponsorName }
import ./money { Price }

fn entry(
  sponsor: SponsorName,
  price: Price,
  clicks: ExpectedClicks = 100,
  avoids: Competitors = [],
  sequence: Int = 0,
) -> Entry {
  Entry {
    bid: Bid { sponsor, price, budget: 100_000, competitors: avoids, sequence },
    expected_clicks: clicks,
  }
}

fn shortlisted(entries: [Entry]) -> Text {
  shortlist(entries).map(taken => "{taken.bid.sponsor}").join(" ")
}

test "bids rank by price times expected clicks" {
  expect shortlisted([entry("a", 3, 10), entry("b", 1, 50), entry("c", 2, 20)]) == "b c a"
  expect shortlisted([]) == ""
}

test "a tie goes to the earlier bid" {
  expect shortlisted([entry("a", 2, 50, sequence: 2), entry("b", 1, 100, sequence: 1)]) == "b a"
}

test "the shortlist has three winners and a runner-up" {
  entries = [entry("a", 1), entry("b", 2), entry("c", 3), entry("d", 4), entry("e", 5)]
  expect shortlisted(entries) == "e d c b"
}

test "the lower of two competitors is excluded, whichever named the other" {
  expect shortlisted([entry("a", 3, avoids: ["b"]), entry("b", 2), entry("c", 1)]) == "a c"
  expect shortlisted([entry("a", 3), entry("b", 2, avoids: ["a"]), entry("c", 1)]) == "a c"
}

test "an excluded bid excludes nobody else" {
  expect shortlisted([entry("a", 3), entry("b", 2, avoids: ["a", "c"]), entry("c", 1)]) == "a c"
}

const reserve: Price = 0.50

fn prices(entries: [Entry]) -> Text {
  run(entries, reserve).map(winner => "{winner.entry.bid.sponsor} {winner.price}").join(", ")
}

test "each winner pays enough to stay above the next bid" {
  entries = [entry("a", 4), entry("b", 3), entry("c", 2), entry("d", 1), entry("e", 0.75)]
  expect prices(entries) == "a 3.00, b 2.00, c 1.00"
}

test "a winner with nobody below pays the reserve" {
  expect prices([entry("a", 4), entry("b", 3)]) == "a 3.00, b 0.50"
}

test "more expected clicks make a click cheaper, down to the reserve" {
  expect prices([entry("a", 2, 300), entry("b", 2, 100)]) == "a 0.67, b 0.50"
  expect prices([entry("a", 2, 900), entry("b", 2, 100)]) == "a 0.50, b 0.50"
}

test "a later bid needs a cent more than a tie" {
  expect prices([entry("a", 3, sequence: 2), entry("b", 2, sequence: 1)]) == "a 2.01, b 0.50"
  expect prices([entry("a", 2, sequence: 1), entry("b", 2, sequence: 2)]) == "a 2.00, b 0.50"
}

test "a bid that's excluded sets no price, for its competitor or anyone above" {
  entries = [entry("a", 9), entry("b", 8), entry("c", 7, avoids: ["b"]), entry("d", 2)]
  expect prices(entries) == "a 8.00, b 2.00, d 0.50"
}

test "a fourth bid sets the last price, unless it conflicts with one of the top two" {
  rival: SponsorName = each("a", "b", "c")
  entries = [
    entry("a", 9),
    entry("b", 8),
    entry("c", 7),
    entry("d", 6, avoids: [rival]),
    entry("e", 1),
  ]
  last_price = if rival == "c" { "6.00" } else { "1.00" }
  expect prices(entries) == "a 8.00, b 7.00, c {last_price}"
}

test "the largest prices and estimates don't overflow" {
  entries = [
    entry("a", 10_000, 250_000_000),
    entry("b", 10_000, 250_000_000),
    entry("c", 10_000, 0.001),
  ]
  expect prices(entries) == "a 10000.00, b 0.50, c 0.50"
}

// These ranges are small, so that ties and conflicts are common.
type Digit = Int where 0 <= it <= 7
type Digits = List<Digit> where it.size <= 2
data Offer { cents_over_reserve: Digit, extra_clicks: Digit, avoids: Digits }
type Offers = List<Offer> where it.size <= 8

fn entries_for(offers: Offers) -> List<Entry> {
  List.filled_by(offers.size, at => {
    offer = offers[at]
    price = reserve + Money.units(offer.cents_over_reserve)
    clicks = Thousandths(50 + offer.extra_clicks)
    entry("s{at}", price, clicks, offer.avoids.map(digit => SponsorName("s{digit}")), at)
  })
}

// Removes each bid that lost and conflicts with one of the top two winners.
fn without_excluded(entries: [Entry], winners: [Winner]) -> List<Entry> {
  entries.filter(entry => {
    winners.any(winner => winner.entry == entry)
      or not winners.first_items(2).any(winner => winner.entry.bid.conflicts_with(entry.bid))
  })
}

test "the outcome is the same without the excluded bids, and in any order" (offers: Offers) {
  entries = entries_for(offers)
  winners = run(entries, reserve)
  expect run(without_excluded(entries, winners), reserve) == winners
  expect run(entries.reversed(), reserve) == winners
}

// Returns the slot that a winner would have had at another price.
fn slot_at(entries: [Entry], winner: Winner, price: Price) -> Int? {
  changed = Entry { ..winner.entry, bid: Bid { ..winner.entry.bid, price } }
  replayed = entries.map(entry => if entry == winner.entry { changed } else { entry })
  run(replayed, reserve).find_where(other => other.entry == changed)
}

test "bidding the price keeps the slot, and a cent less loses it" (offers: Offers) {
  entries = entries_for(offers)
  winners = run(entries, reserve)
  eligible = without_excluded(entries, winners)
  for slot, winner in winners {
    expect slot_at(eligible, winner, winner.price) == slot
    if winner.price > reserve {
      expect slot_at(eligible, winner, winner.price - 0.01) != slot
    }
  }
}

// This replays all of the bids, so it doesn't rest on any idea of which were excluded.
test "the third price keeps that slot against every bid, and a cent less doesn't" (offers: Offers) {
  entries = entries_for(offers)
  third = run(entries, reserve).get(2) else return
  expect slot_at(entries, third, third.price) == 2
  if third.price > reserve { expect slot_at(entries, third, third.price - 0.01) is none }
}

// All that the writer is shown of the outcome.
fn shown(entries: [Entry]) -> List<(SponsorName, Price, ExpectedClicks)> {
  run(entries, reserve)
    .map(winner => (winner.entry.bid.sponsor, winner.price, winner.entry.expected_clicks))
}

fn with_bid(entries: [Entry], bid: Bid) -> List<Entry> {
  entries.map(entry => if entry.bid.sponsor == bid.sponsor {
    Entry { ..entry, bid }
  } else {
    entry
  })
}

test "the outcome doesn't depend on any budget" (offers: Offers) {
  entries = entries_for(offers)
  for Entry { bid, .. } in entries {
    expect shown(with_bid(entries, Bid { ..bid, budget: bid.price })) == shown(entries)
  }
}

test "the outcome is the same however much higher the top bid is" (offers: Offers, other: Price) {
  entries = entries_for(offers)
  top = run(entries, reserve).first()?.entry.bid else return
  expect shown(with_bid(entries, Bid { ..top, price: max(top.price, other) })) == shown(entries)
}

test "the outcome is the same with only the winners and the runner-up" (offers: Offers) {
  entries = entries_for(offers)
  expect shown(shortlist(entries)) == shown(entries)
}
