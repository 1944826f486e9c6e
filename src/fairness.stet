// What makes a lineup fair, in terms of the saved bids and invoices. Only claims use this.
import ./auction { slot_count }
import ./money { Price }
import ./state { Award, bids_conflict, is_under_reserve, RowKey, State }
import ./totals { estimate_for }

// The issue's placements are a fair lineup.
pub spec fn has_fair_lineup(state: State, id: Str) -> Bool {
  opaque
  issue = state.issues.row(id) else return false
  any awards: List<Award> {
    is_saved(state, id, awards)
      and is_from_the_top(id, awards)
      and is_fair(state, id, issue.reserve, awards)
  }
}

// These awards are the issue's placements, and it has no others.
pub spec fn is_saved(state: State, id: Str, awards: [Award]) -> Bool {
  (every award in awards { state.placement(award.key) == award.placement }) and every key: RowKey {
    if key.0 == id and state.placements.has(key) {
      any award in awards { award.key == key }
    }
  }
}

pub spec fn is_from_the_top(id: Str, awards: [Award]) -> Bool {
  every at, award in awards { award.key.0 == id and award.placement.slot == at + 1 }
}

pub spec fn is_fair(state: State, id: Str, reserve: Price, awards: [Award]) -> Bool {
  (every award in awards { counts_in(state, id, award.key) })
    and shows_estimates(state, awards)
    and is_ranked(state, awards)
    and has_best_bids(state, id, awards)
    and has_least_prices(state, id, reserve, awards)
}

pub spec fn shows_estimates(state: State, awards: [Award]) -> Bool {
  every award in awards {
    award.placement.expected_clicks.units == estimate_for(state, award.key.1)
  }
}

pub spec fn is_ranked(state: State, awards: [Award]) -> Bool {
  every j in 0..awards.size {
    every i in 0..j { not beats(state, awards[j].key, awards[i].key) }
  }
}

// A bid only counts if its sponsor is approved, and it meets the reserve that the issue has now.
pub spec fn counts_in(state: State, id: Str, key: RowKey) -> Bool {
  key.0 == id
    and state.bids.has(key)
    and state.approved.has(key.1)
    and not is_under_reserve(state, key)
}

// Each bid that counts has won, or conflicts with a better one that has, or the slots all went to
// better ones.
pub spec fn has_best_bids(state: State, id: Str, awards: [Award]) -> Bool {
  every key: RowKey {
    if counts_in(state, id, key) {
      (any award in awards {
        bids_conflict(state.bids, award.key, key) and not beats(state, key, award.key)
      })
        or (awards.size == slot_count
          and every award in awards { not beats(state, key, award.key) })
    }
  }
}

// Each price keeps its winner's rank, and a cent less doesn't, or is under the reserve.
pub spec fn has_least_prices(state: State, id: Str, reserve: Price, awards: [Award]) -> Bool {
  every at, award in awards {
    keeps_rank(state, id, awards, at, award.placement.price.units)
      and (award.placement.price == reserve
        or not keeps_rank(state, id, awards, at, award.placement.price.units - 1))
  }
}

// So many cents keep a winner ahead of those below it, and of the losers that weren't excluded.
pub spec fn keeps_rank(state: State, id: Str, awards: [Award], at: Int, cents: Int) -> Bool {
  winner = awards.get(at) else return false
  (every below in at + 1..awards.size { not beats_at(state, awards[below].key, winner.key, cents) })
    and every key: RowKey {
      if counts_in(state, id, key) and was_outranked(state, key, awards) {
        not beats_at(state, key, winner.key, cents)
      }
    }
}

// The bid didn't win, and conflicts with no winner, unless that has the last slot.
pub spec fn was_outranked(state: State, key: RowKey, awards: [Award]) -> Bool {
  every at, award in awards { may_follow(state, at, award.key, key) }
}

pub spec fn may_follow(state: State, at: Int, winner_key: RowKey, key: RowKey) -> Bool {
  state.bid(winner_key)?.sponsor != state.bid(key)?.sponsor
    and (at >= slot_count - 1 or not bids_conflict(state.bids, winner_key, key))
}

// Whether the rival's bid would rank above this one, had this one offered so many cents.
pub spec fn beats_at(state: State, rival_key: RowKey, key: RowKey, cents: Int) -> Bool {
  opaque
  rival = state.bid(rival_key) else return false
  bid = state.bid(key) else return false
  theirs = rival.price.units * estimate_for(state, rival_key.1)
  ours = cents * estimate_for(state, key.1)
  if theirs == ours { rival.sequence < bid.sequence } else { theirs > ours }
}

pub spec fn beats(state: State, rival_key: RowKey, key: RowKey) -> Bool {
  state.bid(key) is some(bid) and beats_at(state, rival_key, key, bid.price.units)
}
