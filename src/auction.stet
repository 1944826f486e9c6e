// Decides who gets an issue's slots.
import ./bid { Bid }

pub const slot_count = 3

pub type Thousandths = Decimal(3)

// The clicks that a sponsor's ad is expected to get in the top slot.
pub type ExpectedClicks = Thousandths where 0.001 <= it <= 250_000_000

pub data Entry { bid: Bid, expected_clicks: ExpectedClicks }

// Price times expected clicks, in thousandths of a cent.
fn Entry.score(self) -> Int { @bid.price.units * @expected_clicks.units }

// A tie goes to the earlier bid.
fn Entry.outranks(self, other: Entry) -> Bool {
  @score() > other.score() or (@score() == other.score() and @bid.sequence < other.bid.sequence)
}

// The claims use this and not `Entry.outranks`, so that a slip in one doesn't change both. It says
// whether `rival` would rank above `entry`, had `entry` bid this many cents.
spec fn beats_at(rival: Entry, entry: Entry, cents: Int) -> Bool {
  theirs = rival.bid.price.units * rival.expected_clicks.units
  ours = cents * entry.expected_clicks.units
  if theirs == ours { rival.bid.sequence < entry.bid.sequence } else { theirs > ours }
}

spec fn beats(rival: Entry, entry: Entry) -> Bool { beats_at(rival, entry, entry.bid.price.units) }

spec fn may_share_issue(a: Entry, b: Entry) -> Bool {
  a.bid.sponsor != b.bid.sponsor
    and not a.bid.competitors.has(b.bid.sponsor)
    and not b.bid.competitors.has(a.bid.sponsor)
}

// Returns the winners in order, and then the runner-up if there is one. Going down the ranking, it
// passes over each bid that conflicts with one that it has already taken.
fn shortlist(entries: [Entry]) -> List<Entry> {
  claim result.size <= slot_count + 1
  claim every taken in result { entries.has(taken) }
  claim is_lineup(result)
  claim every entry in entries { is_accounted_for(entry, result) }

  var ranking = copy entries, taken = List<Entry>()
  ranking.sort_with((a, b) => a.outranks(b))
  prove every j in 0..ranking.size { every i in 0..j { not beats(ranking[j], ranking[i]) } }
  for at, entry in ranking {
    invariant taken.size <= slot_count + 1
    invariant every other in taken { entries.has(other) }
    invariant is_lineup(taken)
    invariant every other in taken { every i in at..ranking.size { not beats(ranking[i], other) } }
    invariant every i in 0..at { is_accounted_for(ranking[i], taken) }
    if taken.size > slot_count { break }
    if not taken.any(other => other.bid.conflicts_with(entry.bid)) { taken.push(entry) }
  }

  taken
}

// An entry is on the list, or conflicts with a better one that is, or ranks below a full list.
spec fn is_accounted_for(entry: Entry, taken: [Entry]) -> Bool {
  (any other in taken {
    not may_share_issue(other, entry) and not beats(entry, other)
  }) or (taken.size > slot_count and every other in taken { not beats(entry, other) })
}

// The entries are in order of rank, and no two of them conflict.
spec fn is_lineup(taken: [Entry]) -> Bool {
  every j in 0..taken.size {
    every i in 0..j { may_share_issue(taken[i], taken[j]) and not beats(taken[j], taken[i]) }
  }
}
