// Who wins when the writer closes an issue, and at what price.
import tasks
import server/scenarios
import ./helpers {
  bid, close, has_closed, issue_with_bids, join_approved, lineup, log_in, open_issue, prices,
  refusal, try_close, with_server,
}

with scenarios

test "closing gives out the slots, and each sponsor sees how it did" {
  with_server(() => {
    writer = log_in("writer")
    issue = open_issue(writer)
    (acme, globex, hooli, initech) = (
      join_approved("acme"),
      join_approved("globex"),
      join_approved("hooli"),
      join_approved("initech"),
    )
    _ = bid(initech, issue, "1")
    _ = bid(hooli, issue, "2")
    _ = bid(globex, issue, "3")
    _ = bid(acme, issue, "4", avoids: `["globex"]`)
    expect refusal(writer.get("{issue}/lineup")) == "409 still_open"
    expect refusal(acme.get("{issue}/result")) == "409 still_open"
    expect try_close(acme, issue).status() == 403

    closed = try_close(writer, issue)
    expect prices(closed) == "acme 2.01, hooli 1.01, initech 0.50"
    expect writer.get("{issue}/lineup").body == closed.body
    expect has_closed(acme, issue)
    expect hooli.get("{issue}/result").body
      == `{"outcome":"won","slot":2,"sponsor":"hooli","price":1.01,"expected_clicks":1.000}`
    expect globex.get("{issue}/result").body == `{"outcome":"lost"}`
    expect join_approved("umbrella").get("{issue}/result").status() == 404

    expect try_close(writer, issue).status() == 409
    expect bid(globex, issue, "9").status() == 409
  })
}

test "the third winner pays enough to beat a competitor whom it outranked" {
  with_server(() => {
    (writer, a, b, c, d) = (
      log_in("writer"),
      join_approved("a"),
      join_approved("b"),
      join_approved("c"),
      join_approved("d"),
    )
    issue =
      issue_with_bids(writer, [(a, "9", "[]"), (b, "8", "[]"), (c, "7", `["d"]`), (d, "6", "[]")])
    expect close(writer, issue) == "a 8.00, b 7.00, c 6.00"

    d_first =
      issue_with_bids(writer, [(d, "6", "[]"), (a, "9", "[]"), (b, "8", "[]"), (c, "7", `["d"]`)])
    expect close(writer, d_first) == "a 8.00, b 7.00, c 6.01"
  })
}

test "a competitor of one of the top two still sets no price" {
  with_server(() => {
    (writer, a, b, c) =
      (log_in("writer"), join_approved("a"), join_approved("b"), join_approved("c"))
    full = issue_with_bids(writer, [
      (a, "9", `["d"]`),
      (b, "8", "[]"),
      (c, "7", "[]"),
      (join_approved("d"), "6", "[]"),
      (join_approved("e"), "5", `["c"]`),
    ])
    expect close(writer, full) == "a 8.00, b 7.00, c 5.00"

    short = issue_with_bids(writer, [(a, "9", "[]"), (b, "8", `["c"]`), (c, "7", "[]")])
    expect close(writer, short) == "a 8.00, b 0.50"
  })
}

// `simulate` runs this many times, with the server's tasks in a different order each time.
test "a bid that races with closing is either counted or refused" {
  with_server(() => {
    (writer, sponsors) = (log_in("writer"), [join_approved("acme"), join_approved("globex")])
    issue = open_issue(writer)
    statuses = simulate(only: [], () => tasks.map_index(4, at => {
      if at < 2 {
        bid(sponsors[at], issue, "2").status()
      } else {
        try_close(writer, issue).status()
      }
    }))

    winners = lineup(writer, issue)
    for at, sponsor in sponsors {
      expect statuses[at] == if winners.contains(sponsor.name) { 200 } else { 409 }
    }

    expect statuses[2..].sorted() == [200, 409]
  })
}
