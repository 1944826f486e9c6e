// Runs the auction on an issue's saved bids, and saves its winners.
part placing_proofs

import server/private_rows { Private }
import ./access
import ./auction { Entry, Slot, slot_count, Winner }
import ./bid { Bid }
import ./fairness { counts_in, is_from_the_top, is_saved }
import ./funding
import ./ledger { adds_up, books_of }
import ./money { Price }
import ./state { Award, bids_conflict, is_filled, is_in_order, Placement, RowKey, State }
import ./totals

pub fn give_out_slots(edit state: State, id: Str, reserve: Price) {
  proved require state.issues.get(id)?.reserve == reserve

  claim fairness.has_fair_lineup(state, id)
  claim is_filled(state, id)
  claim funding.only_money_moved(old state, state)
  claim if adds_up(books_of(old state)) { adds_up(books_of(state)) }
  claim every key: RowKey {
    if key.0 == id and state.placements.has(key) { is_in_order(state, key) }
  }

  awards = run_auction(state, id, reserve)
  save_awards(edit state, id, awards)
  proof saved_slots_are_in_order(state, id, awards)
  proof saved_slots_are_filled(state, id, awards)
  proof saving_keeps_it_fair(old state, state, id, reserve, awards)
}

fn run_auction(state: State, id: Str, reserve: Price) -> List<Award> {
  proved require state.issues.get(id)?.reserve == reserve

  claim is_from_the_top(id, result)
  claim fairness.is_fair(state, id, reserve, result)
  claim fills_slots(state, id, result)
  claim every award in result {
    state.bid(award.key) is some(bid) and award.placement.keeps_to(bid, reserve)
  }

  claim every i, award in result {
    every j, other in result {
      i == j or not bids_conflict(state.bids, award.key, other.key)
    }
  }

  bids = access.unsealed_bids(state, id, reserve)
  history = access.click_history(state)
  entries = bids.map(((key, bid)) => Entry { bid, expected_clicks: history.expected_clicks(key.1) })
  winners = auction.run(entries, reserve)
  awards = List.filled_by(winners.size, at => award_for(bids, entries, winners[at], at + 1))
  prove are_entries(state, id, bids, entries)
  prove are_winners(state, awards, winners)
  proof ranking_carries_over(state, id, bids, entries, awards, winners)
  proof prices_carry_over(state, id, bids, entries, awards, winners)
  awards
}

fn award_for(bids: [(RowKey, Bid)], entries: [Entry], winner: Winner, slot: Slot) -> Award {
  Winner { entry: Entry { bid, expected_clicks }, price } = winner
  (key, _) = bids[entries.find(winner.entry) else panic("a winner is one of the entries")]
  Bid { sponsor, budget, from_campaign, .. } = bid
  placement = Placement { sponsor, slot, price, budget, expected_clicks, from_campaign }
  Award { key, placement }
}

fn save_awards(edit state: State, id: Str, awards: [Award]) {
  require state.placements.all().under(id).keys().is_empty()

  claim is_saved(state, id, awards)
  claim funding.only_money_moved(old state, state)
  claim if adds_up(books_of(old state)) { adds_up(books_of(state)) }
  claim every key: RowKey {
    identical(state.placements.row(key), (old state).placements.row(key))
      or any award in awards { award.key == key }
  }

  for done, award in awards {
    invariant if adds_up(books_of(old state)) { adds_up(books_of(state)) }
    invariant every i in 0..done { state.placement(awards[i].key) == awards[i].placement }
    invariant every key: RowKey {
      identical(state.placements.row(key), (old state).placements.row(key))
        or any i in 0..done { awards[i].key == key }
    }

    save_award(edit state, award)
  }
}

fn save_award(edit state: State, award: Award) {
  require not state.invoices.has(award.key)

  claim funding.only_money_moved(old state, state)
  claim if adds_up(books_of(old state)) { adds_up(books_of(state)) }

  funding.hold_budget(edit state, award)
  state.placements.insert(award.key, Private(award.key.1, award.placement))
  proof ledger.still_adds_up(books_of(old state), books_of(state), award.key)
}
