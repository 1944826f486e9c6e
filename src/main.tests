// The scenes that find every route by themselves, and so cover any that's added later. The others
// are in scenes/, by subject.
import server/access_test { Customer }
import server/request_search
import server/scenarios { anonymous, as_user, served_routes, stored_rows }
import ./scenes/helpers {
  bid, campaign_body, change_password, close, credentials, join_approved, log_in, open_issue,
  password_body, pause, set_campaign, try_log_in, upload, with_key, with_server,
}

with scenarios

const writer_routes: List<Text> = [
  "POST /issues",
  "PUT /issues/:id/reserve",
  "POST /issues/:id/close",
  "GET /issues/:id/lineup",
  "PUT /issues/:id/clicks",
  "GET /issues/:id/invoices",
  "PUT /sponsors/:name/approval",
  "GET /approvals",
]

// Anyone may sign up, so what an account stores mustn't grow with the requests that it sends.
test "a sponsor's visit leaves no rows behind, whichever routes it writes to" {
  with_server(() => {
    issue = open_issue(log_in("writer"))
    first_visit = join_approved("acme")
    _ = set_campaign(first_visit, "1/1/1")  // It has one row for good, which later ones replace.
    _ = first_visit.post("/logout", "")
    visit: List<(Text, Text, Int)> = [
      ("POST /join", credentials("acme"), 409),
      ("POST /login", credentials("acme"), 200),
      ("PUT /issues/:id/bid", `{"price":2,"budget":9,"competitors":[]}`, 200),
      ("PUT /issues/:id/bid", `{"price":2,"budget":1,"competitors":[]}`, 400),
      ("DELETE /issues/:id/bid", "", 204),
      ("PUT /campaign", campaign_body("3/100/250"), 200),
      ("POST /campaign/pause", "", 200),
      ("POST /password", password_body("acme password", "a new password"), 200),
      ("POST /logout", "", 204),
    ]

    // A new write has to join the visit, unless it's the writer's.
    for (method, path) in served_routes() {
      route = "{method} {path}"
      expect method == "GET" or writer_routes.has(route) or visit.any(step => step.0 == route)
    }

    rows = stored_rows().size
    var acme = anonymous()
    for at, (route, body, status) in visit {
      (method, pattern) = route.cut(' ')
      path = (pattern else panic("a route has a path")).replace("/issues/:id", issue)
      reply = with_key(acme, "key-{at}").call(method, path, body)
      expect reply.status() == status
      if path is "/login" | "/password" { acme = as_user("acme").with_login(reply) }
    }

    expect stored_rows().size == rows
  })
}

// Creates one sponsor. The tests below find each route by themselves.
fn set_up_customer(name: Str) -> Customer {
  password = "{name} new password"
  changed = change_password(join_approved(name), "{name} password", password)
  sponsor = as_user(name).with_login(changed)
  (spare, writer) = (as_user(name).with_login(try_log_in(name, password)), log_in("writer"))
  _ = bid(sponsor, open_issue(writer), "2", avoids: "[\"rival-of-{name}\"]")
  closed = open_issue(writer)
  _ = bid(sponsor, closed, "2")
  _ = bid(join_approved("partner-of-{name}"), closed, "1")
  _ = close(writer, closed)
  _ = upload(writer, closed, "[7,3]")
  _ = set_campaign(sponsor, "3/100/250", avoids: "[\"rival-of-{name}\"]")
  _ = pause(sponsor)
  Customer {
    people: [sponsor],
    leavers: [(spare, spare.new_request("POST", "/logout", ""))],
    staff: [writer],
    staff_only: writer_routes,
  }
}

test "each route keeps sponsors apart" {
  set_time_limit(5m)
  access_test.run(with_server, set_up_customer, [
    :shared("GET /issues"),
    :shared("GET /issues/:id"),
    :shared("GET /sponsors"),
    :shared_input("/issues/*", "id"),  // Every sponsor may bid on every issue.
  ])
}

// This sends thousands of generated requests, and fails if one breaks a rule in rules.stet, causes
// a panic or gets a 500.
test "no sequence of requests breaks a rule" (seed: request_search.Seed) {
  request_search.run(with_server, seed, set_up_customer)
}
