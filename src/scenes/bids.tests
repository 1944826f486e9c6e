// Placing, revising and withdrawing a bid by hand.
import json
import server/scenarios { day, move_clock, stored_rows }
import ./helpers {
  bid, close, join_approved, log_in, open_issue, own_bid, refusal, set_approval, with_key,
  with_server, withdraw,
}

with scenarios

test "a sponsor places, revises and withdraws a bid" {
  with_server(() => {
    (issue, acme) = (open_issue(log_in("writer")), join_approved("acme"))
    expect acme.get("{issue}/bid").status() == 404
    expect bid(acme, issue, "2").status() == 200
    expect bid(acme, issue, "1.5", budget: "80", avoids: `["globex"]`).status() == 200
    expect acme.get("{issue}/bid").body == `{"price":1.50,"budget":80.00,"competitors":["globex"]}`

    expect withdraw(acme, issue).status() == 204
    expect acme.get("{issue}/bid").status() == 404
    expect withdraw(acme, issue).status() == 404
  })
}

test "a bid that can't take part is refused" {
  with_server(() => {
    (writer, acme) = (log_in("writer"), join_approved("acme"))
    issue = open_issue(writer)
    expect refusal(bid(acme, issue, "0.49")) == "400 under_reserve"
    expect refusal(bid(acme, issue, "2", budget: "1.99")) == "400 budget_too_small"
    expect bid(acme, issue, "2", avoids: `["Globex"]`).status() == 400
    expect acme.put("{issue}/bid", `{"price":2,"budget":10}`).status() == 400
    expect bid(acme, "/issues/unknown", "2").status() == 404
    expect bid(writer, issue, "2").status() == 403
    expect bid(acme, issue, "0.50", budget: "0.50").status() == 200
  })
}

test "a bid names up to 50 competitors, who may be its own sponsor or join later" {
  with_server(() => {
    (writer, a) = (log_in("writer"), join_approved("a"))
    issue = open_issue(writer)
    fifty = List.filled_by(48, number => "unused-{number}") + ["a", "b"]
    expect bid(a, issue, "3", "100", json.encode(fifty)).status() == 200
    expect bid(a, issue, "4", "100", json.encode(fifty + ["one-more"])).status() == 400
    expect own_bid(a, issue) == "3.00 100.00"

    expect bid(join_approved("b"), issue, "2", "100").status() == 200
    expect bid(join_approved("c"), issue, "1", "100").status() == 200
    expect close(writer, issue) == "a 1.00, c 0.50"
  })
}

test "bids are final at the deadline" {
  with_server(() => {
    (issue, acme) = (open_issue(log_in("writer")), join_approved("acme"))
    expect bid(acme, issue, "2").status() == 200
    move_clock(day)
    expect bid(acme, issue, "3").status() == 409
    expect withdraw(acme, issue).status() == 409
    expect acme.get("{issue}/bid").json_at("price") == "2.00"
  })
}

test "revising a bid gives up its place in a tie" {
  with_server(() => {
    (writer, acme, globex) = (log_in("writer"), join_approved("acme"), join_approved("globex"))
    issue = open_issue(writer)
    for sponsor in [acme, globex, acme] { _ = bid(sponsor, issue, "2") }
    expect close(writer, issue) == "globex 2.00, acme 0.50"
  })
}

test "sending a bid over and over takes no more room than sending it once" {
  with_server(() => {
    (issue, acme) = (open_issue(log_in("writer")), join_approved("acme"))
    expect bid(acme, issue, "2").status() == 200
    rows = stored_rows().size
    for number in 0..10 {
      expect bid(with_key(acme, "key-{number}"), issue, "2").status() == 200
    }

    expect stored_rows().size == rows
  })
}

test "a sponsor's idempotency key is ignored" {
  with_server(() => {
    (writer, a) = (log_in("writer"), with_key(join_approved("a"), "the-same-key"))
    issue = open_issue(writer)
    for price in ["2", "3"] { expect bid(a, issue, price, "100").status() == 200 }
    expect own_bid(a, issue) == "3.00 100.00"

    expect set_approval(writer, "a", false).status() == 200
    for status in [204, 404] { expect withdraw(a, issue).status() == status }
    expect set_approval(writer, "a", true).status() == 200
    expect close(writer, issue) == "" and a.get("{issue}/result").status() == 404
  })
}
