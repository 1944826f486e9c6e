// Billing a campaign's wins, when counts are corrected or sent again and its money may be short.
import tasks
import server/scenarios { Reply, stored_rows, wait }
import ./helpers {
  bill, close, estimate, fields, funds, issue_with_bids, join_approved, log_in, open_issue, pause,
  prices, set_approval, set_campaign, try_close, upload, with_key, with_server,
}

with scenarios

test "a win is billed as it was made, after new terms, a pause and the loss of approval" {
  with_server(() => {
    (writer, a) = (log_in("writer"), join_approved("a"))
    _ = set_campaign(a, "3/100/250")
    issue = open_issue(writer)
    _ = close(writer, issue)
    _ = set_campaign(a, "1/1/250")
    _ = pause(a)
    _ = set_approval(writer, "a", false)
    expect bill(writer, issue, "[10]") == "10 5.00 1"
    expect bill(writer, issue, "[999]") == "200 100.00 2" and funds(a) == "100.00 0.00 150.00"
  })
}

test "a campaign's corrections stop at what's available" {
  with_server(() => {
    (writer, a, b) = (log_in("writer"), join_approved("a"), join_approved("b"))
    _ = set_campaign(a, "3/100/150")
    (x, y) = (issue_with_bids(writer, [(b, "2", "[]")]), issue_with_bids(writer, [(b, "2", "[]")]))
    _ = close(writer, x)
    expect bill(writer, x, "[10,6]") == "10 20.00 1"
    expect close(writer, y) == "a 2.00, b 0.50" and funds(a) == "20.00 100.00 30.00"
    expect bill(writer, x, "[50,30]") == "25 50.00 2"
    expect bill(writer, y, "[10,6]") == "10 20.00 1" and funds(a) == "70.00 0.00 80.00"
    expect bill(writer, x, "[49,30]") == "25 50.00 3"
    expect bill(writer, x, "[60,30]") == "50 100.00 4" and funds(a) == "120.00 0.00 30.00"
    expect bill(writer, x, "[5,30]") == "5 10.00 5" and funds(a) == "30.00 0.00 120.00"
  })
}

test "a correction is free if the invoice was for nothing and nothing is available" {
  with_server(() => {
    (writer, a) = (log_in("writer"), join_approved("a"))
    _ = set_campaign(a, "3/100/100")
    (x, y) = (open_issue(writer), open_issue(writer))
    expect close(writer, x) == "a 0.50" and bill(writer, x, "[0]") == "0 0.00 1"
    expect close(writer, y) == "a 0.50" and bill(writer, x, "[9]") == "0 0.00 2"
    expect funds(a) == "0.00 100.00 0.00"
  })
}

fn expect_no_change(request: fn() -> Reply) {
  wait(1m)
  rows = stored_rows()
  expect request().status() == 200 and stored_rows() == rows
}

test "a count that's sent again is billed from what has become available" {
  with_server(() => {
    (writer, a) = (log_in("writer"), join_approved("a"))
    _ = set_campaign(a, "3/100/100")
    (x, y) = (open_issue(writer), open_issue(writer))
    expect close(writer, x) == "a 0.50" and bill(writer, x, "[2]") == "2 1.00 1"
    expect close(writer, y) == "a 0.50" and funds(a) == "1.00 99.00 0.00"
    expect bill(writer, x, "[200]") == "2 1.00 2"
    expect_no_change(() => upload(writer, x, "[200]"))
    expect bill(writer, y, "[10]") == "10 5.00 1" and funds(a) == "6.00 0.00 94.00"

    expect bill(writer, x, "[200]") == "190 95.00 3" and funds(a) == "100.00 0.00 0.00"
    expect estimate(a) == "105.000"
    expect_no_change(() => upload(writer, x, "[200]"))
  })
}

test "a count that's sent again is billed, whether or not another slot's is corrected" {
  with_server(() => {
    (writer, a, b) = (log_in("writer"), join_approved("a"), join_approved("b"))
    _ = set_campaign(a, "3/100/150")
    (x, y) = (issue_with_bids(writer, [(b, "2", "[]")]), issue_with_bids(writer, [(b, "2", "[]")]))
    _ = close(writer, x)
    _ = upload(writer, x, "[10,6]")
    expect close(writer, y) == "a 2.00, b 0.50"
    corrected = upload(with_key(writer, "correction"), x, "[50,30]")
    expect fields(corrected, "invoices.0.", "billed_clicks total revision") == "25 50.00 2"
    expect fields(corrected, "invoices.1.", "total revision") == "15.00 2"
    _ = upload(writer, y, "[10,6]")

    // A repeated key still gets the first reply.
    expect upload(with_key(writer, "correction"), x, "[50,30]").body == corrected.body
    expect funds(a) == "70.00 0.00 80.00"

    wait(1m)
    second_count = each(30, 31)
    again = upload(writer, x, "[50,{second_count}]")
    expect fields(again, "invoices.0.", "billed_clicks total revision") == "50 100.00 3"
    expect funds(a) == "120.00 0.00 30.00"
    if second_count == 30 {
      expect again.json_at("invoices.1") == corrected.json_at("invoices.1")
    } else {
      expect fields(again, "invoices.1.", "total revision") == "15.50 3"
    }
  })
}

test "counts that are sent again at once share what's available, and bill it only once" {
  with_server(() => {
    (writer, a) = (log_in("writer"), join_approved("a"))
    _ = set_campaign(a, "3/100/100")
    [x, y, z] = List.filled_by(3, _ => open_issue(writer)) else panic("there are three")
    for issue in [x, y] {
      expect close(writer, issue) == "a 0.50" and bill(writer, issue, "[0]") == "0 0.00 1"
    }

    _ = close(writer, z)
    for issue in [x, y] { expect bill(writer, issue, "[150]") == "0 0.00 2" }
    _ = upload(writer, z, "[0]")

    _ = simulate(only: [], () => tasks.map([x, y, x, y], issue => upload(writer, issue, "[150]")))
    expect [x, y].map(issue => bill(writer, issue, "[150]")).sorted()
      == ["150 75.00 3", "50 25.00 3"]
    expect funds(a) == "100.00 0.00 0.00"
    expect estimate(a) == "100.000"
  })
}

// Each of the three wants the 80.00 that's available.
test "a closing, a correction and a lower total that race never overspend a campaign" {
  with_server(() => {
    (writer, a) = (log_in("writer"), join_approved("a"))
    (x, y) = (open_issue(writer), open_issue(writer))
    _ = set_campaign(a, "3/100/100")
    _ = close(writer, x)
    _ = upload(writer, x, "[40]")
    replies = simulate(only: [], () => tasks.map_index(3, at => match at {
      0 => try_close(writer, y)
      1 => upload(writer, x, "[999]")
      else => set_campaign(a, "3/100/20")
    }))

    billed = replies[1].json_at("invoices.0.total")
    expect "{prices(replies[0])}; {billed}; {replies[2].status()}; {funds(a)}" is "a 0.50; 20.00; 409; 20.00 80.00 0.00"
      | "; 100.00; 409; 100.00 0.00 0.00" | "; 20.00; 200; 20.00 0.00 0.00"
  })
}
