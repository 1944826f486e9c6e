// Decides who gets an issue's slots, and what they pay for a click.
import ./bid { Bid }
import ./money { Money, Price }

pub const slot_count = 3

// The top slot is 1.
pub type Slot = Int where 1 <= it <= slot_count

pub type Thousandths = Decimal(3)

// The clicks that a sponsor's ad is expected to get in the top slot.
pub type ExpectedClicks = Thousandths where 0.001 <= it <= 250_000_000

pub data Entry { bid: Bid, expected_clicks: ExpectedClicks }

pub data Winner { entry: Entry, price: Price }

// Returns the winners, from the top slot down.
pub fn run(entries: [Entry], reserve: Price) -> List<Winner> {
  require every entry in entries { entry.bid.price >= reserve }

  claim never panics
  claim result.size <= slot_count
  claim every winner in result { entries.has(winner.entry) }
  claim every winner in result { reserve <= winner.price <= winner.entry.bid.price }
  claim every j in 0..result.size {
    every i in 0..j { may_share_issue(result[i].entry, result[j].entry) }
  }

  claim every j in 0..result.size {
    every i in 0..j { not beats(result[j].entry, result[i].entry) }
  }

  claim every entry in entries { won_or_lost_fairly(entry, result) }

  // The price is enough to keep the winner's rank, and a cent less isn't, or is under the reserve.
  claim every at, winner in result { keeps_rank(entries, result, at, winner.price.units) }
  claim every at, winner in result {
    winner.price == reserve or not keeps_rank(entries, result, at, winner.price.units - 1)
  }

  taken = shortlist(entries)
  var winners = List<Winner>()
  for at in 0..min(taken.size, slot_count) {
    invariant winners.size == at
    invariant every i in 0..at { winners[i].entry == taken[i] }
    invariant every i in 0..at { is_least_price(taken, i, reserve, winners[i].price) }

    winners.push(Winner { entry: taken[at], price: price_at(taken, at, reserve) })
  }

  winners
}

// Returns the winners in order, and then the runner-up if there is one. Going down the ranking, it
// passes over each bid that's excluded by one that it has already taken.
fn shortlist(entries: [Entry]) -> List<Entry> {
  claim result.size <= slot_count + 1
  claim every taken in result { entries.has(taken) }
  claim is_shortlist(result)
  claim every entry in entries { is_accounted_for(entry, result) }

  var ranking = copy entries, taken = List<Entry>()
  ranking.sort_with((a, b) => a.outranks(b))
  for at, entry in ranking {
    // What's taken so far is a valid shortlist, and nothing that's still to come ranks above it.
    invariant is_shortlist(taken)
    invariant every other in taken {
      every i in at..ranking.size { not beats(ranking[i], other) }
    }

    invariant every i in 0..at { is_accounted_for(ranking[i], taken) }

    if taken.size > slot_count { break }
    if not is_excluded(entry.bid, taken) { taken.push(entry) }
  }

  taken
}

// A competitor of the last slot's winner would have lost anyway, so that winner doesn't exclude it.
// No sponsor is its own runner-up, though.
fn is_excluded(bid: Bid, taken: [Entry]) -> Bool {
  taken.first_items(slot_count - 1).any(other => other.bid.conflicts_with(bid))
    or taken.any(other => other.bid.sponsor == bid.sponsor)
}

// Only the next bid on the shortlist sets a price, so one that was excluded never does.
fn price_at(taken: [Entry], at: Int, reserve: Price) -> Price {
  require 0 <= at < taken.size, taken[at].bid.price >= reserve
  proved require is_shortlist(taken)
  claim is_least_price(taken, at, reserve, result)

  winner = taken[at]
  next = taken.get(at + 1) else return reserve
  score_needed = if next.bid.sequence < winner.bid.sequence {
    next.score() + 1
  } else {
    next.score()
  }

  max(Money.units(score_needed.ceil_div(winner.expected_clicks.units)), reserve)
}

// A tie goes to the earlier bid.
fn Entry.outranks(self, other: Entry) -> Bool {
  @score() > other.score() or (@score() == other.score() and @bid.sequence < other.bid.sequence)
}

// Price times expected clicks, in thousandths of a cent.
fn Entry.score(self) -> Int { @bid.price.units * @expected_clicks.units }

// The rest of this file defines the claims' terms. They share no code with the auction, so that one
// slip can't change both.

// Whether `rival` would rank above `entry`, had `entry` bid this many cents.
pub spec fn beats_at(rival: Entry, entry: Entry, cents: Int) -> Bool {
  theirs = rival.bid.price.units * rival.expected_clicks.units
  ours = cents * entry.expected_clicks.units
  if theirs == ours { rival.bid.sequence < entry.bid.sequence } else { theirs > ours }
}

pub spec fn beats(rival: Entry, entry: Entry) -> Bool {
  beats_at(rival, entry, entry.bid.price.units)
}

pub spec fn may_share_issue(a: Entry, b: Entry) -> Bool {
  a.bid.sponsor != b.bid.sponsor
    and not a.bid.competitors.has(b.bid.sponsor)
    and not b.bid.competitors.has(a.bid.sponsor)
}

// An entry is a winner, or conflicts with a better one, or the slots all went to better ones.
pub spec fn won_or_lost_fairly(entry: Entry, winners: [Winner]) -> Bool {
  (any winner in winners {
    not may_share_issue(winner.entry, entry) and not beats(entry, winner.entry)
  }) or (winners.size == slot_count and every winner in winners { not beats(entry, winner.entry) })
}

// Whether a bid of this many cents keeps the winner in position `at` ahead of the winners below it
// and of the losers that weren't excluded.
pub spec fn keeps_rank(entries: [Entry], winners: [Winner], at: Int, cents: Int) -> Bool {
  winner = winners.get(at) else return false
  (every below in at + 1..winners.size { not beats_at(winners[below].entry, winner.entry, cents) })
    and every loser in entries {
      if was_outranked(loser, winners) { not beats_at(loser, winner.entry, cents) }
    }
}

// The entry didn't win, and conflicts with no winner, unless that has the last slot.
pub spec fn was_outranked(entry: Entry, winners: [Winner]) -> Bool {
  every at, winner in winners { may_follow(at, winner.entry, entry) }
}

// Whether `lower` may come after the entry in position `at` of the shortlist.
pub spec fn may_follow(at: Int, higher: Entry, lower: Entry) -> Bool {
  higher.bid.sponsor != lower.bid.sponsor
    and (at >= slot_count - 1 or may_share_issue(higher, lower))
}

// The entries are in order of rank, and only the last winner and the runner-up may be competitors.
spec fn is_shortlist(taken: [Entry]) -> Bool {
  every j in 0..taken.size {
    every i in 0..j {
      may_follow(i, taken[i], taken[j]) and not beats(taken[j], taken[i])
    }
  }
}

// An entry is on the list, or conflicts with a better one that is, or ranks below a full list.
spec fn is_accounted_for(entry: Entry, taken: [Entry]) -> Bool {
  (any at, other in taken { not may_follow(at, other, entry) and not beats(entry, other) })
    or (taken.size > slot_count and every other in taken { not beats(entry, other) })
}

spec fn is_least_price(taken: [Entry], at: Int, reserve: Price, price: Price) -> Bool {
  winner = taken.get(at) else return false
  if not (reserve <= price <= winner.bid.price) { return false }
  next = taken.get(at + 1) else return price == reserve
  not beats_at(next, winner, price.units)
    and (price == reserve or beats_at(next, winner, price.units - 1))
}
