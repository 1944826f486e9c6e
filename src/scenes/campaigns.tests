// Setting and pausing a campaign, and the bids that it makes.
import server/scenarios { power_loss, start }
import ./helpers {
  bid, bill, close, every_get, fields, funds, issue_with_bids, join_approved, log_in, open_issue,
  own_bid, pause, refusal, set_approval, set_campaign, with_server, withdraw,
}

with scenarios

test "a sponsor sets, pauses and resumes a campaign" {
  with_server(() => {
    a = join_approved("a")
    expect a.get("/campaign").status() == 404 and pause(a).status() == 404

    set = set_campaign(a, "3/100/250", avoids: `["b"]`)
    expect set.status() == 200 and set.body == a.get("/campaign").body
    expect set.body
      == `{"price":3.00,"budget":100.00,"competitors":["b"],"total_budget":250.00,`
        + `"paused":false,"spent":0.00,"held":0.00,"available":250.00}`
    for _ in 0..2 {
      paused = pause(a)
      expect paused.status() == 200 and paused.body == set.body.replace("false", "true")
      expect a.get("/campaign").body == paused.body
    }

    expect fields(set_campaign(a, "4/80/50"), "", "price budget competitors total_budget paused")
      == "4.00 80.00 [] 50.00 false"
    expect funds(a) == "0.00 0.00 50.00"
  })
}

test "a campaign that's refused changes nothing" {
  with_server(() => {
    (writer, a) = (log_in("writer"), join_approved("a"))
    expect set_campaign(a, "3/3/3").status() == 200
    paused = pause(a)
    for terms in ["3/2.99/250", "3/100/2.99"] {
      expect refusal(set_campaign(a, terms)) == "400 budget_too_small"
    }

    for terms in ["3/100/0", "3/100/50.001", "3/100/100000000.01"] {
      expect set_campaign(a, terms).status() == 400
    }

    expect a.put("/campaign", `{"price":3,"budget":100,"competitors":[]}`).status() == 400
    expect a.put("/campaign", `{"price":3,"budget":100,"total_budget":250}`).status() == 400
    for reply in [set_campaign(writer, "3/100/50"), pause(writer), writer.get("/campaign")] {
      expect refusal(reply) == "403 not_sponsor"
    }

    _ = set_approval(writer, "a", false)
    for terms in ["3/100/50", "3/2.99/250"] {
      expect refusal(set_campaign(a, terms)) == "403 not_approved"
    }

    expect a.get("/campaign").body == paused.body
  })
}

test "a campaign bids unseen at closing, holds its budget, and spends its invoice" {
  with_server(() => {
    (writer, a, b) = (log_in("writer"), join_approved("a"), join_approved("b"))
    issue = issue_with_bids(writer, [(b, "2", "[]")])
    seen = every_get(b, issue) + every_get(writer, issue)
    _ = set_campaign(a, "3/100/250")
    expect funds(a) == "0.00 0.00 250.00" and a.get("{issue}/bid").status() == 404
    expect every_get(b, issue) + every_get(writer, issue) == seen

    expect close(writer, issue) == "a 2.01, b 0.50"
    expect own_bid(a, issue) == "3.00 100.00" and funds(a) == "0.00 100.00 150.00"
    expect bill(writer, issue, "[30,18]") == "30 60.30 1" and funds(a) == "60.30 0.00 189.70"
    power_loss()
    start([])
    expect funds(a) == "60.30 0.00 189.70"
  })
}

test "a campaign bids what's left of its total budget, and then sits out" {
  with_server(() => {
    (writer, a, b) = (log_in("writer"), join_approved("a"), join_approved("b"))
    _ = set_campaign(a, "3/100/250")
    sold = List.filled_by(4, _ => issue_with_bids(writer, [(b, "2", "[]")]))
    for issue in sold[..3] { expect close(writer, issue) == "a 2.00, b 0.50" }
    expect sold[..3].map(issue => own_bid(a, issue)) == ["3.00 100.00", "3.00 100.00", "3.00 50.00"]
    expect close(writer, sold[3]) == "b 0.50" and a.get("{sold[3]}/result").status() == 404
    expect sold[..3].map(issue => bill(writer, issue, "[200,120]"))
      == ["50 100.00 1", "50 100.00 1", "25 50.00 1"]
    expect funds(a) == "250.00 0.00 0.00"
  })
}

test "a campaign that sits out wins nothing, excludes nobody and sets no price" {
  with_server(() => {
    writer = log_in("writer")
    [a, b, c, d, e, f] =
      "a b c d e f".words().map(name => join_approved(name)) else panic("there are six")
    issue = open_issue(writer, reserve: "1")
    _ = set_campaign(a, "9/100/250", avoids: `["e"]`)
    _ = pause(a)
    _ = set_campaign(b, "8/100/250")
    _ = set_approval(writer, "b", false)
    _ = set_campaign(c, "0.75/100/250")
    _ = set_campaign(d, "2/100/250", avoids: `["f"]`)
    _ = bid(e, issue, "1.50", "5000")
    _ = set_campaign(f, "1.80/100/250")
    expect close(writer, issue) == "d 1.50, e 1.00"
    for sponsor in [a, b, c] {
      for path in ["bid", "result"] { expect sponsor.get("{issue}/{path}").status() == 404 }
    }

    expect f.get("{issue}/result").body == `{"outcome":"lost"}` and funds(f) == "0.00 0.00 250.00"
    expect d.get("{issue}/bid").body == `{"price":2.00,"budget":100.00,"competitors":["f"]}`
    expect b.get("/campaign").status() == 200 and pause(b).json_at("paused") == "true"
  })
}

test "setting a campaign again gives up its place in a tie, and keeps its bids and holds" {
  with_server(() => {
    (writer, a, b) = (log_in("writer"), join_approved("a"), join_approved("b"))
    _ = set_campaign(a, "5/100/250")
    (x, y) = (issue_with_bids(writer, [(b, "5", "[]")]), issue_with_bids(writer, [(b, "5", "[]")]))
    expect close(writer, x) == "a 5.00, b 0.50"

    _ = pause(a)
    _ = set_campaign(a, "5/80/250")
    expect close(writer, y) == "b 5.00, a 0.50"
    expect own_bid(a, x) == "5.00 100.00" and funds(a) == "0.00 180.00 70.00"
    expect refusal(set_campaign(a, "5/80/179.99")) == "409 already_committed"
    expect refusal(set_campaign(a, "5/80/4.99")) == "400 budget_too_small"
    expect funds(a) == "0.00 180.00 70.00"
    expect set_campaign(a, "5/80/180").status() == 200 and funds(a) == "0.00 180.00 0.00"
  })
}

test "a bid by hand takes the campaign's place, and none of its money" {
  with_server(() => {
    (writer, a, b) = (log_in("writer"), join_approved("a"), join_approved("b"))
    _ = set_campaign(a, "9/100/250", avoids: `["b"]`)
    x = issue_with_bids(writer, [(a, "3", "[]"), (b, "2", "[]")])
    y = issue_with_bids(writer, [(a, "3", "[]"), (b, "2", "[]")])
    expect withdraw(a, y).status() == 204
    expect close(writer, x) == "a 2.00, b 0.50"
    expect bill(writer, x, "[200,120]") == "200 400.00 1" and funds(a) == "0.00 0.00 250.00"
    expect close(writer, y) == "a 0.50" and funds(a) == "0.00 100.00 150.00"
  })
}
