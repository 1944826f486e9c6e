// These tests run the real server on a simulated network, disk and clock.
import json
import server/access_test { Customer }
import server/request_search
import server/scenarios {
  Reply, TestClient, anonymous, as_user, day, kill, move_clock, start, wait,
}
import server/two_worlds

fn with_server(scenario: fn()) {
  settings: List<Text> = ["WRITER_NAME=writer", "WRITER_PASSWORD=writer password"]
  scenarios.run(main, settings: settings, scenario)
}

fn credentials(name: Str) -> Text {
  json.object().put("name", name).put("password", "{name} password").finish()
}

fn sign_up(name: Str) -> TestClient {
  as_user(name).with_login(anonymous().post("/join", credentials(name)))
}

fn log_in(name: Str) -> TestClient {
  as_user(name).with_login(anonymous().post("/login", credentials(name)))
}

fn issue_body(reserve: Str, closes_at: Moment) -> Text {
  "\{\"title\":\"Spring\",\"reserve\":{reserve},\"closes_at\":\"{closes_at}\"}"
}

// Opens an issue that has a reserve of 0.50 and closes in a day, and returns its path.
fn open_issue(writer: TestClient) -> Text {
  "/issues/{writer.post("/issues", issue_body("0.50", Clock.now() + day)).text_at("id")}"
}

fn bid(
  sponsor: TestClient,
  issue: Str,
  price: Str,
  budget: Str = "1000",
  avoids: Str = "[]",
) -> Reply {
  sponsor.put("{issue}/bid", "\{\"price\":{price},\"budget\":{budget},\"competitors\":{avoids}}")
}

test "a sponsor's name has one spelling and one owner" with scenarios {
  with_server(() => {
    for name in ["", "Acme", "acme inc", "acmé", "a".repeat(41)] {
      expect anonymous().post("/join", credentials(name)).status() == 400
    }

    expect anonymous().post("/join", credentials("acme-2")).status() == 201
    expect anonymous().post("/join", credentials("acme-2")).status() == 409
    expect anonymous().post("/join", credentials("writer")).status() == 409
  })
}

test "sponsors can look up each other's names" with scenarios {
  with_server(() => {
    (acme, _) = (sign_up("acme"), sign_up("globex"))
    expect acme.get("/sponsors").json_at("items") == `["acme","globex"]`
    expect anonymous().get("/sponsors").status() == 401
  })
}

test "only the writer opens an issue" with scenarios {
  with_server(() => {
    body = issue_body("0.50", Clock.now() + day)
    expect anonymous().post("/issues", body).status() == 401
    expect sign_up("acme").post("/issues", body).status() == 403

    opened = log_in("writer").post("/issues", body)
    expect opened.status() == 201 and opened.json_at("reserve") == "0.50"
  })
}

test "an issue needs a reserve in whole cents and a deadline in the future" with scenarios {
  with_server(() => {
    writer = log_in("writer")
    for reserve in ["0", "-1", "0.005", "10000.01"] {
      expect writer.post("/issues", issue_body(reserve, Clock.now() + day)).status() == 400
    }

    late = writer.post("/issues", issue_body("0.50", Clock.now() - 1ms))
    expect late.status() == 400 and late.text_at("error") == "closes_in_past"
  })
}

test "issues are listed in pages, newest first, and survive a crash" with scenarios {
  with_server(() => {
    (writer, acme) = (log_in("writer"), sign_up("acme"))
    (older, newer) = (open_issue(writer), open_issue(writer))
    kill()
    start([])

    first = acme.get("/issues?limit=1")
    expect newer.ends_with(first.text_at("items.0.id"))
    second = acme.get("/issues?limit=1&from={first.text_at("next")}")
    expect older.ends_with(second.text_at("items.0.id")) and second.json_at("next") == "null"
  })
}

test "a sponsor places, revises and withdraws a bid" with scenarios {
  with_server(() => {
    (issue, acme) = (open_issue(log_in("writer")), sign_up("acme"))
    expect acme.get("{issue}/bid").status() == 404
    expect bid(acme, issue, "2").status() == 200
    expect bid(acme, issue, "1.5", budget: "80", avoids: `["globex"]`).status() == 200
    expect acme.get("{issue}/bid").body == `{"price":1.50,"budget":80.00,"competitors":["globex"]}`

    expect acme.delete("{issue}/bid").status() == 204
    expect acme.get("{issue}/bid").status() == 404
    expect acme.delete("{issue}/bid").status() == 404
  })
}

test "a bid that can't take part is refused" with scenarios {
  with_server(() => {
    (writer, acme) = (log_in("writer"), sign_up("acme"))
    issue = open_issue(writer)
    expect bid(acme, issue, "0.49").text_at("error") == "under_reserve"
    expect bid(acme, issue, "2", budget: "1.99").text_at("error") == "budget_too_small"
    expect bid(acme, issue, "2", avoids: `["Globex"]`).status() == 400
    expect acme.put("{issue}/bid", `{"price":2,"budget":10}`).status() == 400
    expect bid(acme, "/issues/unknown", "2").status() == 404
    expect bid(writer, issue, "2").status() == 403
    expect bid(acme, issue, "0.50", budget: "0.50").status() == 200
  })
}

test "bids are final at the deadline" with scenarios {
  with_server(() => {
    (issue, acme) = (open_issue(log_in("writer")), sign_up("acme"))
    expect bid(acme, issue, "2").status() == 200
    move_clock(day)
    expect bid(acme, issue, "3").status() == 409
    expect acme.delete("{issue}/bid").status() == 409
    expect acme.get("{issue}/bid").json_at("price") == "2.00"
  })
}

// This runs in two worlds, and Acme bids in only one. The others then try every route, and the test
// fails if they're sent anything different.
test "not even the writer can tell that a sponsor has bid" with scenarios {
  two_worlds.run(with_server, worlds => {
    (writer, acme, globex) = (log_in("writer"), sign_up("acme"), sign_up("globex"))
    issue = open_issue(writer)
    _ = bid(globex, issue, "1")
    _ = worlds.secretly(
      owner: acme,
      outsiders: [globex, writer, anonymous()],
      () => bid(acme, issue, "2", avoids: `["globex"]`),
    )
  })
}

// Creates one sponsor. The tests below find each route by themselves.
fn set_up_customer(name: Str) -> Customer {
  (sponsor, spare, writer) = (sign_up(name), log_in(name), log_in("writer"))
  _ = bid(sponsor, open_issue(writer), "2", avoids: "[\"rival-of-{name}\"]")
  Customer {
    people: [sponsor],
    leavers: [(spare, spare.new_request("POST", "/logout", ""))],
    staff: [writer],
    staff_only: ["POST /issues"],
  }
}

test "each route keeps sponsors apart" with scenarios {
  set_time_limit(5m)
  access_test.run(with_server, set_up_customer, [
    :shared("GET /issues"),
    :shared("GET /sponsors"),
    :shared_input("/issues/*", "id"),  // Every sponsor may bid on every issue.
  ])
}

// This sends thousands of generated requests, and fails if one breaks a rule in state.stet, causes
// a panic or gets a 500.
test "no sequence of requests breaks a rule" (seed: request_search.Seed) with scenarios {
  request_search.run(with_server, seed, set_up_customer)
}
