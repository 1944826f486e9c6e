fn history_of(ads: [(Str, Slot, Clicks)]) -> History {
  var history = History()
  for (sponsor, slot, clicks) in ads { history.add(sponsor, slot, clicks) }
  history
}

test "before any clicks, every newcomer has the same estimate" {
  expect History().expected_clicks("acme") == 1
  expect history_of([("globex", 1, 0)]).expected_clicks("acme") == 1
}

test "ads that do equally well for their slots get the same estimate" {
  history = history_of([("acme", 1, 200), ("globex", 2, 120), ("hooli", 3, 80)])
  expect history.expected_clicks(each("acme", "globex", "hooli", "newcomer")) == 200
}

test "the same clicks count for more in a lower slot" {
  history = history_of([("acme", 1, 100), ("globex", 2, 100), ("hooli", 3, 100)])
  expect history.expected_clicks("newcomer") == 150
  expect history.expected_clicks("acme") == 125
  expect history.expected_clicks("globex") == 156.25
  expect history.expected_clicks("hooli") == 178.572
}

test "a long record outweighs the average, but never reaches zero" {
  var history = history_of([("acme", 1, 1)])
  for _ in 0..5_000 { history.add("ignored", 1, 0) }
  expect history.expected_clicks("ignored") == 0.001
}

test "the largest counts in the lowest slot fit" {
  var history = History()
  for _ in 0..10_000 { history.add("acme", 3, 100_000_000) }
  expect history.expected_clicks(each("acme", "newcomer")) == 250_000_000
}

test "an estimate lies between the sponsor's own rate and the average" (
  slot: Slot,
  clicks: Clicks,
  other_slot: Slot,
  other_clicks: Clicks,
) {
  history = history_of([("acme", slot, clicks), ("globex", other_slot, other_clicks)])
  own_rate = Thousandths.units((clicks * 100_000).ceil_div([100, 60, 40][slot - 1]))
  average = history.expected_clicks("newcomer")
  expect min(own_rate, average) <= history.expected_clicks("acme") <= max(own_rate, average)
}
