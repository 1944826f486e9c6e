// These tests run the real server on a simulated network, disk and clock.
import tasks
import server/access_test { Customer }
import server/request_search
import server/scenarios {
  Reply, anonymous, as_user, power_loss, served_routes, start, stored_rows, wait,
}
import ./scenes/helpers {
  bid, bill, campaign_body, change_password, close, credentials, estimate, every_get, fields, funds,
  issue_with_bids, join_approved, log_in, open_issue, own_bid, password_body, pause, prices,
  refusal, set_approval, set_campaign, try_close, try_log_in, upload, with_key, with_server,
  withdraw,
}

test "a sponsor sets, pauses and resumes a campaign" with scenarios {
  with_server(() => {
    a = join_approved("a")
    expect a.get("/campaign").status() == 404 and pause(a).status() == 404

    set = set_campaign(a, "3/100/250", avoids: `["b"]`)
    expect set.status() == 200 and set.body == a.get("/campaign").body
    expect set.body
      == `{"price":3.00,"budget":100.00,"competitors":["b"],"total_budget":250.00,`
        + `"paused":false,"spent":0.00,"held":0.00,"available":250.00}`
    for _ in 0..2 {
      paused = pause(a)
      expect paused.status() == 200 and paused.body == set.body.replace("false", "true")
      expect a.get("/campaign").body == paused.body
    }

    expect fields(set_campaign(a, "4/80/50"), "", "price budget competitors total_budget paused")
      == "4.00 80.00 [] 50.00 false"
    expect funds(a) == "0.00 0.00 50.00"
  })
}

test "a campaign that's refused changes nothing" with scenarios {
  with_server(() => {
    (writer, a) = (log_in("writer"), join_approved("a"))
    expect set_campaign(a, "3/3/3").status() == 200
    paused = pause(a)
    for terms in ["3/2.99/250", "3/100/2.99"] {
      expect refusal(set_campaign(a, terms)) == "400 budget_too_small"
    }

    for terms in ["3/100/0", "3/100/50.001", "3/100/100000000.01"] {
      expect set_campaign(a, terms).status() == 400
    }

    expect a.put("/campaign", `{"price":3,"budget":100,"competitors":[]}`).status() == 400
    expect a.put("/campaign", `{"price":3,"budget":100,"total_budget":250}`).status() == 400
    for reply in [set_campaign(writer, "3/100/50"), pause(writer), writer.get("/campaign")] {
      expect refusal(reply) == "403 not_sponsor"
    }

    _ = set_approval(writer, "a", false)
    for terms in ["3/100/50", "3/2.99/250"] {
      expect refusal(set_campaign(a, terms)) == "403 not_approved"
    }

    expect a.get("/campaign").body == paused.body
  })
}

test "a campaign that sits out wins nothing, excludes nobody and sets no price" with scenarios {
  with_server(() => {
    writer = log_in("writer")
    [a, b, c, d, e, f] =
      "a b c d e f".words().map(name => join_approved(name)) else panic("there are six")
    issue = open_issue(writer, reserve: "1")
    _ = set_campaign(a, "9/100/250", avoids: `["e"]`)
    _ = pause(a)
    _ = set_campaign(b, "8/100/250")
    _ = set_approval(writer, "b", false)
    _ = set_campaign(c, "0.75/100/250")
    _ = set_campaign(d, "2/100/250", avoids: `["f"]`)
    _ = bid(e, issue, "1.50", "5000")
    _ = set_campaign(f, "1.80/100/250")
    expect close(writer, issue) == "d 1.50, e 1.00"
    for sponsor in [a, b, c] {
      for path in ["bid", "result"] { expect sponsor.get("{issue}/{path}").status() == 404 }
    }

    expect f.get("{issue}/result").body == `{"outcome":"lost"}` and funds(f) == "0.00 0.00 250.00"
    expect d.get("{issue}/bid").body == `{"price":2.00,"budget":100.00,"competitors":["f"]}`
    expect b.get("/campaign").status() == 200 and pause(b).json_at("paused") == "true"
  })
}

test "setting a campaign again gives up its place in a tie, and keeps its bids and holds"
    with scenarios {
  with_server(() => {
    (writer, a, b) = (log_in("writer"), join_approved("a"), join_approved("b"))
    _ = set_campaign(a, "5/100/250")
    (x, y) = (issue_with_bids(writer, [(b, "5", "[]")]), issue_with_bids(writer, [(b, "5", "[]")]))
    expect close(writer, x) == "a 5.00, b 0.50"

    _ = pause(a)
    _ = set_campaign(a, "5/80/250")
    expect close(writer, y) == "b 5.00, a 0.50"
    expect own_bid(a, x) == "5.00 100.00" and funds(a) == "0.00 180.00 70.00"
    expect refusal(set_campaign(a, "5/80/179.99")) == "409 already_committed"
    expect refusal(set_campaign(a, "5/80/4.99")) == "400 budget_too_small"
    expect funds(a) == "0.00 180.00 70.00"
    expect set_campaign(a, "5/80/180").status() == 200 and funds(a) == "0.00 180.00 0.00"
  })
}

test "a campaign bids unseen at closing, holds its budget, and spends its invoice" with scenarios {
  with_server(() => {
    (writer, a, b) = (log_in("writer"), join_approved("a"), join_approved("b"))
    issue = issue_with_bids(writer, [(b, "2", "[]")])
    seen = every_get(b, issue) + every_get(writer, issue)
    _ = set_campaign(a, "3/100/250")
    expect funds(a) == "0.00 0.00 250.00" and a.get("{issue}/bid").status() == 404
    expect every_get(b, issue) + every_get(writer, issue) == seen

    expect close(writer, issue) == "a 2.01, b 0.50"
    expect own_bid(a, issue) == "3.00 100.00" and funds(a) == "0.00 100.00 150.00"
    expect bill(writer, issue, "[30,18]") == "30 60.30 1" and funds(a) == "60.30 0.00 189.70"
    power_loss()
    start([])
    expect funds(a) == "60.30 0.00 189.70"
  })
}

test "a campaign bids what's left of its total budget, and then sits out" with scenarios {
  with_server(() => {
    (writer, a, b) = (log_in("writer"), join_approved("a"), join_approved("b"))
    _ = set_campaign(a, "3/100/250")
    sold = List.filled_by(4, _ => issue_with_bids(writer, [(b, "2", "[]")]))
    for issue in sold[..3] { expect close(writer, issue) == "a 2.00, b 0.50" }
    expect sold[..3].map(issue => own_bid(a, issue)) == ["3.00 100.00", "3.00 100.00", "3.00 50.00"]
    expect close(writer, sold[3]) == "b 0.50" and a.get("{sold[3]}/result").status() == 404
    expect sold[..3].map(issue => bill(writer, issue, "[200,120]"))
      == ["50 100.00 1", "50 100.00 1", "25 50.00 1"]
    expect funds(a) == "250.00 0.00 0.00"
  })
}

test "a campaign's corrections stop at what's available" with scenarios {
  with_server(() => {
    (writer, a, b) = (log_in("writer"), join_approved("a"), join_approved("b"))
    _ = set_campaign(a, "3/100/150")
    (x, y) = (issue_with_bids(writer, [(b, "2", "[]")]), issue_with_bids(writer, [(b, "2", "[]")]))
    _ = close(writer, x)
    expect bill(writer, x, "[10,6]") == "10 20.00 1"
    expect close(writer, y) == "a 2.00, b 0.50" and funds(a) == "20.00 100.00 30.00"
    expect bill(writer, x, "[50,30]") == "25 50.00 2"
    expect bill(writer, y, "[10,6]") == "10 20.00 1" and funds(a) == "70.00 0.00 80.00"
    expect bill(writer, x, "[49,30]") == "25 50.00 3"
    expect bill(writer, x, "[60,30]") == "50 100.00 4" and funds(a) == "120.00 0.00 30.00"
    expect bill(writer, x, "[5,30]") == "5 10.00 5" and funds(a) == "30.00 0.00 120.00"
  })
}

test "a count that's sent again is billed from what has become available" with scenarios {
  with_server(() => {
    (writer, a) = (log_in("writer"), join_approved("a"))
    _ = set_campaign(a, "3/100/100")
    (x, y) = (open_issue(writer), open_issue(writer))
    expect close(writer, x) == "a 0.50" and bill(writer, x, "[2]") == "2 1.00 1"
    expect close(writer, y) == "a 0.50" and funds(a) == "1.00 99.00 0.00"
    expect bill(writer, x, "[200]") == "2 1.00 2"
    expect_no_change(() => upload(writer, x, "[200]"))
    expect bill(writer, y, "[10]") == "10 5.00 1" and funds(a) == "6.00 0.00 94.00"

    expect bill(writer, x, "[200]") == "190 95.00 3" and funds(a) == "100.00 0.00 0.00"
    expect estimate(a) == "105.000"
    expect_no_change(() => upload(writer, x, "[200]"))
  })
}

fn expect_no_change(request: fn() -> Reply) {
  wait(1m)
  rows = stored_rows()
  expect request().status() == 200 and stored_rows() == rows
}

test "a count that's sent again is billed, whether or not another slot's is corrected"
    with scenarios {
  with_server(() => {
    (writer, a, b) = (log_in("writer"), join_approved("a"), join_approved("b"))
    _ = set_campaign(a, "3/100/150")
    (x, y) = (issue_with_bids(writer, [(b, "2", "[]")]), issue_with_bids(writer, [(b, "2", "[]")]))
    _ = close(writer, x)
    _ = upload(writer, x, "[10,6]")
    expect close(writer, y) == "a 2.00, b 0.50"
    corrected = upload(with_key(writer, "correction"), x, "[50,30]")
    expect fields(corrected, "invoices.0.", "billed_clicks total revision") == "25 50.00 2"
    expect fields(corrected, "invoices.1.", "total revision") == "15.00 2"
    _ = upload(writer, y, "[10,6]")

    // A repeated key still gets the first reply.
    expect upload(with_key(writer, "correction"), x, "[50,30]").body == corrected.body
    expect funds(a) == "70.00 0.00 80.00"

    wait(1m)
    second_count = each(30, 31)
    again = upload(writer, x, "[50,{second_count}]")
    expect fields(again, "invoices.0.", "billed_clicks total revision") == "50 100.00 3"
    expect funds(a) == "120.00 0.00 30.00"
    if second_count == 30 {
      expect again.json_at("invoices.1") == corrected.json_at("invoices.1")
    } else {
      expect fields(again, "invoices.1.", "total revision") == "15.50 3"
    }
  })
}

test "counts that are sent again at once share what's available, and bill it only once"
    with scenarios {
  with_server(() => {
    (writer, a) = (log_in("writer"), join_approved("a"))
    _ = set_campaign(a, "3/100/100")
    [x, y, z] = List.filled_by(3, _ => open_issue(writer)) else panic("there are three")
    for issue in [x, y] {
      expect close(writer, issue) == "a 0.50" and bill(writer, issue, "[0]") == "0 0.00 1"
    }

    _ = close(writer, z)
    for issue in [x, y] { expect bill(writer, issue, "[150]") == "0 0.00 2" }
    _ = upload(writer, z, "[0]")

    _ = simulate(only: [], () => tasks.map([x, y, x, y], issue => upload(writer, issue, "[150]")))
    expect [x, y].map(issue => bill(writer, issue, "[150]")).sorted()
      == ["150 75.00 3", "50 25.00 3"]
    expect funds(a) == "100.00 0.00 0.00"
    expect estimate(a) == "100.000"
  })
}

test "a correction is free if the invoice was for nothing and nothing is available" with scenarios {
  with_server(() => {
    (writer, a) = (log_in("writer"), join_approved("a"))
    _ = set_campaign(a, "3/100/100")
    (x, y) = (open_issue(writer), open_issue(writer))
    expect close(writer, x) == "a 0.50" and bill(writer, x, "[0]") == "0 0.00 1"
    expect close(writer, y) == "a 0.50" and bill(writer, x, "[9]") == "0 0.00 2"
    expect funds(a) == "0.00 100.00 0.00"
  })
}

test "a bid by hand takes the campaign's place, and none of its money" with scenarios {
  with_server(() => {
    (writer, a, b) = (log_in("writer"), join_approved("a"), join_approved("b"))
    _ = set_campaign(a, "9/100/250", avoids: `["b"]`)
    x = issue_with_bids(writer, [(a, "3", "[]"), (b, "2", "[]")])
    y = issue_with_bids(writer, [(a, "3", "[]"), (b, "2", "[]")])
    expect withdraw(a, y).status() == 204
    expect close(writer, x) == "a 2.00, b 0.50"
    expect bill(writer, x, "[200,120]") == "200 400.00 1" and funds(a) == "0.00 0.00 250.00"
    expect close(writer, y) == "a 0.50" and funds(a) == "0.00 100.00 150.00"
  })
}

test "a win is billed as it was made, after new terms, a pause and the loss of approval"
    with scenarios {
  with_server(() => {
    (writer, a) = (log_in("writer"), join_approved("a"))
    _ = set_campaign(a, "3/100/250")
    issue = open_issue(writer)
    _ = close(writer, issue)
    _ = set_campaign(a, "1/1/250")
    _ = pause(a)
    _ = set_approval(writer, "a", false)
    expect bill(writer, issue, "[10]") == "10 5.00 1"
    expect bill(writer, issue, "[999]") == "200 100.00 2" and funds(a) == "100.00 0.00 150.00"
  })
}

// Each of the three wants the 80.00 that's available.
test "a closing, a correction and a lower total that race never overspend a campaign"
    with scenarios {
  with_server(() => {
    (writer, a) = (log_in("writer"), join_approved("a"))
    (x, y) = (open_issue(writer), open_issue(writer))
    _ = set_campaign(a, "3/100/100")
    _ = close(writer, x)
    _ = upload(writer, x, "[40]")
    replies = simulate(only: [], () => tasks.map_index(3, at => match at {
      0 => try_close(writer, y)
      1 => upload(writer, x, "[999]")
      else => set_campaign(a, "3/100/20")
    }))

    billed = replies[1].json_at("invoices.0.total")
    expect "{prices(replies[0])}; {billed}; {replies[2].status()}; {funds(a)}" is "a 0.50; 20.00; 409; 20.00 80.00 0.00"
      | "; 100.00; 409; 100.00 0.00 0.00" | "; 20.00; 200; 20.00 0.00 0.00"
  })
}

const writer_routes: List<Text> = [
  "POST /issues",
  "PUT /issues/:id/reserve",
  "POST /issues/:id/close",
  "GET /issues/:id/lineup",
  "PUT /issues/:id/clicks",
  "GET /issues/:id/invoices",
  "PUT /sponsors/:name/approval",
  "GET /approvals",
]

// Anyone may sign up, so what an account stores mustn't grow with the requests that it sends.
test "a sponsor's visit leaves no rows behind, whichever routes it writes to" with scenarios {
  with_server(() => {
    issue = open_issue(log_in("writer"))
    first_visit = join_approved("acme")
    _ = set_campaign(first_visit, "1/1/1")  // It has one row for good, which later ones replace.
    _ = first_visit.post("/logout", "")
    visit: List<(Text, Text, Int)> = [
      ("POST /join", credentials("acme"), 409),
      ("POST /login", credentials("acme"), 200),
      ("PUT /issues/:id/bid", `{"price":2,"budget":9,"competitors":[]}`, 200),
      ("PUT /issues/:id/bid", `{"price":2,"budget":1,"competitors":[]}`, 400),
      ("DELETE /issues/:id/bid", "", 204),
      ("PUT /campaign", campaign_body("3/100/250"), 200),
      ("POST /campaign/pause", "", 200),
      ("POST /password", password_body("acme password", "a new password"), 200),
      ("POST /logout", "", 204),
    ]

    // A new write has to join the visit, unless it's the writer's.
    for (method, path) in served_routes() {
      route = "{method} {path}"
      expect method == "GET" or writer_routes.has(route) or visit.any(step => step.0 == route)
    }

    rows = stored_rows().size
    var acme = anonymous()
    for at, (route, body, status) in visit {
      (method, pattern) = route.cut(' ')
      path = (pattern else panic("a route has a path")).replace("/issues/:id", issue)
      reply = with_key(acme, "key-{at}").call(method, path, body)
      expect reply.status() == status
      if path is "/login" | "/password" { acme = as_user("acme").with_login(reply) }
    }

    expect stored_rows().size == rows
  })
}

// Creates one sponsor. The tests below find each route by themselves.
fn set_up_customer(name: Str) -> Customer {
  password = "{name} new password"
  changed = change_password(join_approved(name), "{name} password", password)
  sponsor = as_user(name).with_login(changed)
  (spare, writer) = (as_user(name).with_login(try_log_in(name, password)), log_in("writer"))
  _ = bid(sponsor, open_issue(writer), "2", avoids: "[\"rival-of-{name}\"]")
  closed = open_issue(writer)
  _ = bid(sponsor, closed, "2")
  _ = bid(join_approved("partner-of-{name}"), closed, "1")
  _ = close(writer, closed)
  _ = upload(writer, closed, "[7,3]")
  _ = set_campaign(sponsor, "3/100/250", avoids: "[\"rival-of-{name}\"]")
  _ = pause(sponsor)
  Customer {
    people: [sponsor],
    leavers: [(spare, spare.new_request("POST", "/logout", ""))],
    staff: [writer],
    staff_only: writer_routes,
  }
}

test "each route keeps sponsors apart" with scenarios {
  set_time_limit(5m)
  access_test.run(with_server, set_up_customer, [
    :shared("GET /issues"),
    :shared("GET /issues/:id"),
    :shared("GET /sponsors"),
    :shared_input("/issues/*", "id"),  // Every sponsor may bid on every issue.
  ])
}

// This sends thousands of generated requests, and fails if one breaks a rule in rules.stet, causes
// a panic or gets a 500.
test "no sequence of requests breaks a rule" (seed: request_search.Seed) with scenarios {
  request_search.run(with_server, seed, set_up_customer)
}
