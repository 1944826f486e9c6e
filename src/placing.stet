// Runs the auction on an issue's saved bids, and saves its winners.
part placing_proofs

import server/private_rows { Private }
import ./access
import ./auction { Entry, Slot, slot_count, Winner }
import ./bid { Bid }
import ./money { Price }
import ./state { Bids, bids_conflict, is_filled, is_in_order, Placement, RowKey, State }

// A slot, and the key of the bid that won it.
data Award { key: RowKey, placement: Placement }

pub fn give_out_slots(edit state: State, id: Str, reserve: Price) {
  awards = run_auction(state, id, reserve)
  save_awards(edit state, id, awards)
  proof saved_slots_are_in_order(state, id, awards)
  proof saved_slots_are_filled(state, id, awards)
}

fn run_auction(state: State, id: Str, reserve: Price) -> List<Award> {
  claim is_from_the_top(id, result)
  claim fills_slots(state.bids, id, result)
  claim every award in result {
    state.bid(award.key) is some(bid) and award.placement.keeps_to(bid, reserve)
  }

  claim every i, award in result {
    every j, other in result {
      i == j or not bids_conflict(state.bids, award.key, other.key)
    }
  }

  bids = access.unsealed_bids(state, id)
  history = access.click_history(state)
  entries = bids.map(((key, bid)) => Entry { bid, expected_clicks: history.expected_clicks(key.1) })
  winners = auction.run(entries, reserve)
  List.filled_by(winners.size, at => award_for(bids, winners[at], at + 1))
}

fn award_for(bids: [(RowKey, Bid)], winner: Winner, slot: Slot) -> Award {
  Winner { entry: Entry { bid, expected_clicks }, price } = winner
  (key, _) =
    bids.first_where(((_, placed)) => placed == bid) else panic("a winner is one of the bids")
  placement = Placement { sponsor: bid.sponsor, slot, price, budget: bid.budget, expected_clicks }
  Award { key, placement }
}

fn save_awards(edit state: State, id: Str, awards: [Award]) {
  require state.placements.all().under(id).keys().is_empty()

  claim is_saved(state, id, awards)
  claim every key: RowKey {
    identical(state.placements.row(key), (old state).placements.row(key))
      or any award in awards { award.key == key }
  }

  for done, award in awards {
    invariant every i in 0..done { state.placement(awards[i].key) == awards[i].placement }
    invariant every key: RowKey {
      identical(state.placements.row(key), (old state).placements.row(key))
        or any i in 0..done { awards[i].key == key }
    }

    state.placements.insert(award.key, Private(award.key.1, award.placement))
  }
}
