// The terms and lemmas that take the auction's claims as far as the rules on saved data.
part of placing

spec fn fills_slots(state: State, id: Str, awards: [Award]) -> Bool {
  awards.size == slot_count or every key: RowKey {
    if counts_in(state, id, key) {
      any award in awards { bids_conflict(state.bids, award.key, key) }
    }
  }
}

proof fn saved_slots_are_in_order(state: State, id: Str, awards: [Award]) {
  require is_saved(state, id, awards), is_from_the_top(id, awards)
  claim every award in awards { is_in_order(state, award.key) }

  prove every at in 0..awards.size { is_in_order(state, awards[at].key) } by {
    if at > 0 { prove state.placement(awards[at - 1].key)?.slot == at }
  }
}

proof fn saved_slots_are_filled(state: State, id: Str, awards: [Award]) {
  require is_saved(state, id, awards), is_from_the_top(id, awards)
  require fills_slots(state, id, awards)
  claim is_filled(state, id)

  if awards.size == slot_count { prove state.placement(awards[2].key)?.slot == slot_count }
}

// The entry is the saved bid with this key, along with its sponsor's estimate.
spec fn stands_for(state: State, key: RowKey, entry: Entry) -> Bool {
  state.bid(key) == entry.bid and entry.expected_clicks.units == totals.estimate_for(state, key.1)
}

spec fn are_entries(state: State, id: Str, bids: [(RowKey, Bid)], entries: [Entry]) -> Bool {
  bids.size == entries.size
    and (every i in 0..bids.size {
      counts_in(state, id, bids[i].0) and stands_for(state, bids[i].0, entries[i])
    })
    and every key: RowKey {
      if counts_in(state, id, key) {
        any i in 0..bids.size { bids[i].0 == key }
      }
    }
}

spec fn are_winners(state: State, awards: [Award], winners: [Winner]) -> Bool {
  awards.size == winners.size
    and every at in 0..awards.size { stands_for(state, awards[at].key, winners[at].entry) }
}

proof fn pair_carries_over(
  state: State,
  key: RowKey,
  entry: Entry,
  other_key: RowKey,
  other: Entry,
) {
  about stands_for(state, key, entry), stands_for(state, other_key, other)

  require stands_for(state, key, entry), stands_for(state, other_key, other)

  claim bids_conflict(state.bids, key, other_key) != auction.may_share_issue(entry, other)
  claim fairness.beats(state, key, other_key) == auction.beats(entry, other)
  claim every at: Int {
    fairness.may_follow(state, at, key, other_key) == auction.may_follow(at, entry, other)
  }

  claim every cents: Int {
    fairness.beats_at(state, key, other_key, cents) == auction.beats_at(entry, other, cents)
  }
}

proof fn ranking_carries_over(
  state: State,
  id: Str,
  bids: [(RowKey, Bid)],
  entries: [Entry],
  awards: [Award],
  winners: [Winner],
) {
  require are_entries(state, id, bids, entries), are_winners(state, awards, winners)
  require every entry in entries { auction.won_or_lost_fairly(entry, winners) }
  claim fairness.has_best_bids(state, id, awards)
}

proof fn prices_carry_over(
  state: State,
  id: Str,
  bids: [(RowKey, Bid)],
  entries: [Entry],
  awards: [Award],
  winners: [Winner],
) {
  require are_entries(state, id, bids, entries), are_winners(state, awards, winners)
  claim every at in 0..awards.size {
    every cents: Int {
      fairness.keeps_rank(state, id, awards, at, cents)
        == auction.keeps_rank(entries, winners, at, cents)
    }
  }

  prove every i in 0..bids.size {
    fairness.was_outranked(state, bids[i].0, awards) == auction.was_outranked(entries[i], winners)
  }
}

proof fn saving_keeps_it_fair(
  before: State,
  after: State,
  id: Str,
  reserve: Price,
  awards: List<Award>,
) {
  require identical(before.bids, after.bids), identical(before.invoices, after.invoices)
  require identical(before.approved, after.approved), identical(before.issues, after.issues)
  require after.issues.get(id)?.reserve == reserve, fairness.is_fair(before, id, reserve, awards)
  require is_saved(after, id, awards), is_from_the_top(id, awards)
  claim fairness.has_fair_lineup(after, id)

  // The same bids count, and the same ones were outranked.
  prove every key: RowKey { counts_in(after, id, key) == counts_in(before, id, key) }
  prove every key: RowKey {
    fairness.was_outranked(after, key, awards) == fairness.was_outranked(before, key, awards)
  }

  prove every key: RowKey {
    every other: RowKey {
      every cents: Int {
        fairness.beats_at(after, key, other, cents) == fairness.beats_at(before, key, other, cents)
      }
    }
  }

  prove fairness.has_best_bids(after, id, awards)
  prove fairness.has_least_prices(after, id, reserve, awards)
  prove fairness.is_fair(after, id, reserve, awards)
}
