// Changing an issue's reserve, and what that does to its bids.
import tasks
import server/scenarios {
  anonymous, becomes_true, day, kill, move_clock, power_loss, start, stored_rows, wait,
}
import ./helpers {
  bid, close, column, fields, funds, has_closed, issue_with_bids, join_approved, lineup, log_in,
  open_issue, own_bid, prices, refusal, set_campaign, set_reserve, sold_issue, stage, try_close,
  upload, with_server, withdraw,
}

with scenarios

test "a raised reserve outlasts a restart, and sets the last winner's price" {
  with_server(() => {
    (writer, a, b) = (log_in("writer"), join_approved("a"), join_approved("b"))
    issue = open_issue(writer, reserve: "0.05")
    for (sponsor, price) in [(a, "3"), (b, "2")] { _ = bid(sponsor, issue, price, "5000") }
    opened = writer.get(issue)
    changed = set_reserve(writer, issue, "1.50")
    expect changed.status() == 200 and fields(changed, "", "reserve stage") == "1.50 open"
    expect fields(changed, "", "id title closes_at") == fields(opened, "", "id title closes_at")

    power_loss()
    start([])
    expect a.get(issue).body == changed.body and a.get("/issues").json_at("items.0") == changed.body
    expect close(writer, issue) == "a 2.00, b 1.50"
    expect column(upload(writer, issue, "[100,60]"), "invoices", "total") == "200.00 90.00"
  })
}

test "a lowered reserve lets in a bid and a campaign" {
  with_server(() => {
    (writer, a, b) = (log_in("writer"), join_approved("a"), join_approved("b"))
    issue = open_issue(writer, reserve: "1.00")
    _ = set_campaign(a, "0.80/100/250")
    expect refusal(bid(b, issue, "0.60", "5000")) == "400 under_reserve"
    expect set_reserve(writer, issue, "0.50").status() == 200
    expect bid(b, issue, "0.60", "5000").status() == 200
    expect close(writer, issue) == "a 0.60, b 0.50" and funds(a) == "0.00 100.00 150.00"
  })
}

test "a bid is checked against the latest reserve, and repeating that changes nothing" {
  with_server(() => {
    (writer, a) = (log_in("writer"), join_approved("a"))
    issue = open_issue(writer)
    for reserve in ["2.00", "1.00"] { expect set_reserve(writer, issue, reserve).status() == 200 }
    rows = stored_rows()
    expect set_reserve(writer, issue, "1.00").status() == 200 and stored_rows() == rows
    expect refusal(bid(a, issue, "0.99", "5000")) == "400 under_reserve"
    expect bid(a, issue, "1.00", "5000").status() == 200
    expect close(writer, issue) == "a 1.00"
  })
}

test "a new reserve leaves ties and other issues as they were" {
  with_server(() => {
    (writer, a, b) = (log_in("writer"), join_approved("a"), join_approved("b"))
    (x, y) = (open_issue(writer), open_issue(writer))
    for sponsor in [a, b] {
      for issue in [x, y] { _ = bid(sponsor, issue, "2", "5000") }
    }

    expect set_reserve(writer, x, "1.00").status() == 200
    expect close(writer, x) == "a 2.00, b 1.00" and close(writer, y) == "a 2.00, b 0.50"
  })
}

test "a reserve that's refused changes nothing" {
  with_server(() => {
    (writer, a) = (log_in("writer"), join_approved("a"))
    issue = open_issue(writer)
    for reserve in ["0", "0.505", "10000.01"] {
      expect set_reserve(writer, issue, reserve).status() == 400
    }

    for body in [`{}`, `{"reserve":1,"title":"Summer"}`] {
      expect writer.put("{issue}/reserve", body).status() == 400
    }

    expect set_reserve(a, issue, "1.00").status() == 403
    expect set_reserve(anonymous(), issue, "1.00").status() == 401
    expect set_reserve(writer, "/issues/unknown", "1.00").status() == 404
    expect a.get(issue).json_at("reserve") == "0.50"
    for limit in ["0.01", "10000.00"] {
      expect set_reserve(writer, issue, limit).json_at("reserve") == limit
    }
  })
}

test "a reserve is final once its issue has closed, or its deadline has passed" {
  with_server(() => {
    (writer, a) = (log_in("writer"), join_approved("a"))
    (x, y) = (issue_with_bids(writer, [(a, "3", "[]")]), issue_with_bids(writer, [(a, "3", "[]")]))
    _ = close(writer, x)
    expect refusal(set_reserve(writer, x, "1.00")) == "409 closed"
    kill()
    move_clock(day)
    start([])
    for issue in [x, y] {
      expect refusal(set_reserve(writer, issue, "1.00")) == "409 closed"
    }

    expect becomes_true(1s, () => has_closed(a, y))
    for issue in [x, y] { expect lineup(writer, issue) == "a 0.50" }
  })
}

// Moving the clock doesn't wake the job, so the first issue is due but still open.
test "a due issue's reserve is final, and it doesn't hold up a change to another's" {
  with_server(() => {
    writer = log_in("writer")
    (due, later) = (open_issue(writer), open_issue(writer, Clock.now() + day * 2))
    move_clock(day)
    for reserve in ["1.00", "0.50"] {
      expect refusal(set_reserve(writer, due, reserve)) == "409 closed"
    }

    expect stage(writer, due) == "open"
    expect set_reserve(writer, later, "1.00").status() == 200
    expect writer.get(due).json_at("reserve") == "0.50"
  })
}

test "a bid under a raised reserve wins nothing, excludes nobody and sets no price" {
  with_server(() => {
    (writer, a, b) = (log_in("writer"), join_approved("a"), join_approved("b"))
    _ = upload(writer, sold_issue(writer, a, b), "[100,220]")

    // With its better estimate, b's 1.99 would outrank a's 2.00, or else set its price.
    (price, avoids) = each(("2", "[]"), ("2", `["a"]`), ("9", "[]"))
    issue = issue_with_bids(writer, [(a, price, "[]"), (b, "1.99", avoids)])
    expect set_reserve(writer, issue, "2").status() == 200
    expect refusal(bid(b, issue, "1.99", "70")) == "400 under_reserve"
    if each(true, false) { _ = close(writer, issue) } else { wait(day + 1s) }
    expect lineup(writer, issue) == "a 2.00"
    expect own_bid(b, issue) == "1.99 5000.00"
    expect b.get("{issue}/result").body == `{"outcome":"lost"}`
  })
}

test "a bid keeps its place in a tie if the reserve comes back down" {
  with_server(() => {
    writer = log_in("writer")
    issue =
      issue_with_bids(writer, [(join_approved("a"), "2", "[]"), (join_approved("b"), "2", "[]")])
    for reserve in ["15", "1.50"] { expect set_reserve(writer, issue, reserve).status() == 200 }
    expect close(writer, issue) == "a 2.00, b 1.50"
  })
}

test "a bid under a raised reserve takes its campaign's place, until it's withdrawn" {
  with_server(() => {
    (writer, a, b) = (log_in("writer"), join_approved("a"), join_approved("b"))
    _ = set_campaign(a, "3/100/250")
    _ = set_campaign(b, "1.99/100/250")
    (x, y) = (issue_with_bids(writer, [(a, "1", "[]")]), issue_with_bids(writer, [(a, "1", "[]")]))
    for issue in [x, y] { _ = set_reserve(writer, issue, "2") }
    expect withdraw(a, y).status() == 204
    expect close(writer, x) == "" and own_bid(a, x) == "1.00 5000.00"
    expect close(writer, y) == "a 2.00" and funds(a) == "0.00 100.00 150.00"
    expect b.get("{y}/bid").status() == 404 and funds(b) == "0.00 0.00 250.00"
  })
}

test "a new reserve that races with a bid and a closing is either used or refused" {
  with_server(() => {
    (writer, a, b) = (log_in("writer"), join_approved("a"), join_approved("b"))
    issue = issue_with_bids(writer, [(a, "3", "[]")])
    replies = simulate(only: [], () => tasks.map_index(3, at => match at {
      0 => set_reserve(writer, issue, "2")
      1 => bid(b, issue, "1")
      else => try_close(writer, issue)
    }))

    (changed, placed) = (replies[0].status(), replies[1].status())
    expect b.get("{issue}/bid").status() == if placed == 200 { 200 } else { 404 }
    sold = "{a.get(issue).json_at("reserve")}; {prices(replies[2])}"
    expect match (changed, placed) {
      (200, 200 | 400 | 409) => sold == "2.00; a 2.00"
      (409, 200) => sold == "0.50; a 1.00, b 0.50"
      (409, 409) => sold == "0.50; a 0.50"
      else => false
    }
  })
}

test "whatever fails, an acknowledged reserve is the one that closing uses" {
  set_time_limit(5m)
  with_server(() => {
    (writer, a) = (log_in("writer"), join_approved("a"))
    (x, y) = (issue_with_bids(writer, [(a, "3", "[]")]), issue_with_bids(writer, [(a, "3", "[]")]))
    changed = simulate(() => set_reserve(writer, x, "2"))
    power_loss()
    start([])
    reserve = a.get(x).json_at("reserve")
    expect match changed.end {
      :status(200) => reserve == "2.00"
      :status(400..=499) => reserve == "0.50"
      else => reserve is "0.50" | "2.00"
    }

    for issue in [x, y] { _ = try_close(writer, issue) }
    expect lineup(writer, x) == "a {reserve}"
    expect lineup(writer, y) == "a 0.50"
  })
}
