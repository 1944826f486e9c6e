import ./bid { Competitors, SponsorName }
import ./money { Price }

fn entry(
  sponsor: SponsorName,
  price: Price,
  clicks: ExpectedClicks = 100,
  avoids: Competitors = [],
  sequence: Int = 0,
) -> Entry {
  Entry {
    bid: Bid { sponsor, price, budget: 100_000, competitors: avoids, sequence },
    expected_clicks: clicks,
  }
}

fn shortlisted(entries: [Entry]) -> Text {
  shortlist(entries).map(taken => "{taken.bid.sponsor}").join(" ")
}

test "bids rank by price times expected clicks" {
  expect shortlisted([entry("a", 3, 10), entry("b", 1, 50), entry("c", 2, 20)]) == "b c a"
  expect shortlisted([]) == ""
}

test "a tie goes to the earlier bid" {
  expect shortlisted([entry("a", 2, 50, sequence: 2), entry("b", 1, 100, sequence: 1)]) == "b a"
}

test "the shortlist has three winners and a runner-up" {
  entries = [entry("a", 1), entry("b", 2), entry("c", 3), entry("d", 4), entry("e", 5)]
  expect shortlisted(entries) == "e d c b"
}

test "the lower of two competitors is excluded, whichever named the other" {
  expect shortlisted([entry("a", 3, avoids: ["b"]), entry("b", 2), entry("c", 1)]) == "a c"
  expect shortlisted([entry("a", 3), entry("b", 2, avoids: ["a"]), entry("c", 1)]) == "a c"
}

test "an excluded bid excludes nobody else" {
  expect shortlisted([entry("a", 3), entry("b", 2, avoids: ["a", "c"]), entry("c", 1)]) == "a c"
}
