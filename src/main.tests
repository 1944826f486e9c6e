// These tests run the real server on a simulated network, disk and clock.
import json
import server/access_test { Customer }
import server/request_search
import server/scenarios { Reply, TestClient, anonymous, as_user, day, kill, start, wait }

fn with_server(scenario: fn()) {
  settings: List<Text> = ["WRITER_NAME=writer", "WRITER_PASSWORD=writer password"]
  scenarios.run(main, settings: settings, scenario)
}

fn credentials(name: Str) -> Text {
  json.object().put("name", name).put("password", "{name} password").finish()
}

fn sign_up(name: Str) -> TestClient {
  as_user(name).with_login(anonymous().post("/join", credentials(name)))
}

fn log_in(name: Str) -> TestClient {
  as_user(name).with_login(anonymous().post("/login", credentials(name)))
}

fn issue_body(reserve: Str, closes_at: Moment) -> Text {
  "\{\"title\":\"Spring\",\"reserve\":{reserve},\"closes_at\":\"{closes_at}\"}"
}

// Opens an issue that has a reserve of 0.50 and closes in a day, and returns its path.
fn open_issue(writer: TestClient) -> Text {
  "/issues/{writer.post("/issues", issue_body("0.50", Clock.now() + day)).text_at("id")}"
}

test "a sponsor's name has one spelling and one owner" with scenarios {
  with_server(() => {
    for name in ["", "Acme", "acme inc", "acmé", "a".repeat(41)] {
      expect anonymous().post("/join", credentials(name)).status() == 400
    }

    expect anonymous().post("/join", credentials("acme-2")).status() == 201
    expect anonymous().post("/join", credentials("acme-2")).status() == 409
    expect anonymous().post("/join", credentials("writer")).status() == 409
  })
}

test "sponsors can look up each other's names" with scenarios {
  with_server(() => {
    (acme, _) = (sign_up("acme"), sign_up("globex"))
    expect acme.get("/sponsors").json_at("items") == `["acme","globex"]`
    expect anonymous().get("/sponsors").status() == 401
  })
}

test "only the writer opens an issue" with scenarios {
  with_server(() => {
    body = issue_body("0.50", Clock.now() + day)
    expect anonymous().post("/issues", body).status() == 401
    expect sign_up("acme").post("/issues", body).status() == 403

    opened = log_in("writer").post("/issues", body)
    expect opened.status() == 201 and opened.json_at("reserve") == "0.50"
  })
}

test "an issue needs a reserve in whole cents and a deadline in the future" with scenarios {
  with_server(() => {
    writer = log_in("writer")
    for reserve in ["0", "-1", "0.005", "10000.01"] {
      expect writer.post("/issues", issue_body(reserve, Clock.now() + day)).status() == 400
    }

    late = writer.post("/issues", issue_body("0.50", Clock.now() - 1ms))
    expect late.status() == 400 and late.text_at("error") == "closes_in_past"
  })
}

test "issues are listed in pages, newest first, and survive a crash" with scenarios {
  with_server(() => {
    (writer, acme) = (log_in("writer"), sign_up("acme"))
    (older, newer) = (open_issue(writer), open_issue(writer))
    kill()
    start([])

    first = acme.get("/issues?limit=1")
    expect newer.ends_with(first.text_at("items.0.id"))
    second = acme.get("/issues?limit=1&from={first.text_at("next")}")
    expect older.ends_with(second.text_at("items.0.id")) and second.json_at("next") == "null"
  })
}

// Creates one sponsor. The tests below find each route by themselves.
fn set_up_customer(name: Str) -> Customer {
  (sponsor, spare, writer) = (sign_up(name), log_in(name), log_in("writer"))
  _ = open_issue(writer)
  Customer {
    people: [sponsor],
    leavers: [(spare, spare.new_request("POST", "/logout", ""))],
    staff: [writer],
    staff_only: ["POST /issues"],
  }
}

test "each route keeps sponsors apart" with scenarios {
  set_time_limit(5m)
  access_test.run(with_server, set_up_customer, [:shared("GET /issues"), :shared("GET /sponsors")])
}

// This sends thousands of generated requests, and fails if one breaks a rule in state.stet, causes
// a panic or gets a 500.
test "no sequence of requests breaks a rule" (seed: request_search.Seed) with scenarios {
  request_search.run(with_server, seed, set_up_customer)
}
