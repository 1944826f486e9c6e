// The terms and lemmas that take the auction's claims as far as the rules on saved data.
part of placing

spec fn is_from_the_top(id: Str, awards: [Award]) -> Bool {
  every at, award in awards { award.key.0 == id and award.placement.slot == at + 1 }
}

spec fn fills_slots(bids: Bids, id: Str, awards: [Award]) -> Bool {
  awards.size == slot_count or every key: RowKey {
    if key.0 == id and bids.has(key) {
      any award in awards { bids_conflict(bids, award.key, key) }
    }
  }
}

// These awards are the issue's placements, and it has no others.
spec fn is_saved(state: State, id: Str, awards: [Award]) -> Bool {
  (every award in awards { state.placement(award.key) == award.placement }) and every key: RowKey {
    if key.0 == id and state.placements.has(key) {
      any award in awards { award.key == key }
    }
  }
}

proof fn saved_slots_are_in_order(state: State, id: Str, awards: [Award]) {
  require is_saved(state, id, awards), is_from_the_top(id, awards)
  claim every award in awards { is_in_order(state, award.key) }

  prove every at in 0..awards.size { is_in_order(state, awards[at].key) } by {
    if at > 0 { prove state.placement(awards[at - 1].key)?.slot == at }
  }
}

proof fn saved_slots_are_filled(state: State, id: Str, awards: [Award]) {
  require is_saved(state, id, awards), is_from_the_top(id, awards)
  require fills_slots(state.bids, id, awards)
  claim is_filled(state, id)

  if awards.size == slot_count { prove state.placement(awards[2].key)?.slot == slot_count }
}
