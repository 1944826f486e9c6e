// Placing, revising and withdrawing a bid by hand.
import server/scenarios { day, move_clock, stored_rows }
import ./helpers {
  bid, close, join_approved, log_in, open_issue, refusal, with_key, with_server, withdraw,
}

with scenarios

test "a sponsor places, revises and withdraws a bid" {
  with_server(() => {
    (issue, acme) = (open_issue(log_in("writer")), join_approved("acme"))
    expect acme.get("{issue}/bid").status() == 404
    expect bid(acme, issue, "2").status() == 200
    expect bid(acme, issue, "1.5", budget: "80", avoids: `["globex"]`).status() == 200
    expect acme.get("{issue}/bid").body == `{"price":1.50,"budget":80.00,"competitors":["globex"]}`

    expect withdraw(acme, issue).status() == 204
    expect acme.get("{issue}/bid").status() == 404
    expect withdraw(acme, issue).status() == 404
  })
}

test "a bid that can't take part is refused" {
  with_server(() => {
    (writer, acme) = (log_in("writer"), join_approved("acme"))
    issue = open_issue(writer)
    expect refusal(bid(acme, issue, "0.49")) == "400 under_reserve"
    expect refusal(bid(acme, issue, "2", budget: "1.99")) == "400 budget_too_small"
    expect bid(acme, issue, "2", avoids: `["Globex"]`).status() == 400
    expect acme.put("{issue}/bid", `{"price":2,"budget":10}`).status() == 400
    expect bid(acme, "/issues/unknown", "2").status() == 404
    expect bid(writer, issue, "2").status() == 403
    expect bid(acme, issue, "0.50", budget: "0.50").status() == 200
  })
}

test "bids are final at the deadline" {
  with_server(() => {
    (issue, acme) = (open_issue(log_in("writer")), join_approved("acme"))
    expect bid(acme, issue, "2").status() == 200
    move_clock(day)
    expect bid(acme, issue, "3").status() == 409
    expect withdraw(acme, issue).status() == 409
    expect acme.get("{issue}/bid").json_at("price") == "2.00"
  })
}

test "revising a bid gives up its place in a tie" {
  with_server(() => {
    (writer, acme, globex) = (log_in("writer"), join_approved("acme"), join_approved("globex"))
    issue = open_issue(writer)
    for sponsor in [acme, globex, acme] { _ = bid(sponsor, issue, "2") }
    expect close(writer, issue) == "globex 2.00, acme 0.50"
  })
}

test "sending a bid over and over takes no more room than sending it once" {
  with_server(() => {
    (issue, acme) = (open_issue(log_in("writer")), join_approved("acme"))
    expect bid(acme, issue, "2").status() == 200
    rows = stored_rows().size
    for number in 0..10 {
      expect bid(with_key(acme, "key-{number}"), issue, "2").status() == 200
    }

    expect stored_rows().size == rows
  })
}
