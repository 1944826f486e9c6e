// The steps that the scenes share. A scene runs the real server on a simulated network, disk and
// clock. An issue is named by its path, and amounts and lists are written as JSON.
//
// A step that returns a Reply leaves it to the scene to check. The others fail the scene if they're
// refused, and some have a `try_` version that doesn't.
import json
import server/scenarios { Reply, TestClient, anonymous, as_user, day, served_routes }
import ../main

pub fn with_server(scenario: fn()) {
  settings: List<Text> = ["WRITER_NAME=writer", "WRITER_PASSWORD=writer password"]
  scenarios.run(main.main, settings: settings, scenario)
}

// Generated numbers come from this range, so that two are often the same.
pub type Small = Int where 0 <= it <= 9

// Reading replies.

pub fn refusal(reply: Reply) -> Text { "{reply.status()} {reply.text_at("error")}" }

// Returns some fields of the object at `path`, which is empty or ends with a dot.
pub fn fields(reply: Reply, path: Str, names: Str) -> Text {
  names.words().map(name => reply.json_at("{path}{name}")).join(" ").replace("\"", "")
}

// Returns some fields of each item in a reply's list.
pub fn listed(reply: Reply, list: Str, names: Str) -> List<Text> {
  List.filled_by(reply.int_at("{list}.size"), at => fields(reply, "{list}.{at}.", names))
}

pub fn column(reply: Reply, list: Str, field: Str) -> Text { listed(reply, list, field).join(" ") }

// Returns a lineup's sponsors and what they pay.
pub fn prices(lineup: Reply) -> Text { listed(lineup, "slots", "sponsor price").join(", ") }

// Follows a list to its end, and returns each of its pages.
pub fn pages(client: TestClient, path: Str, limit: Int) -> List<Reply> {
  var replies = List<Reply>(), cursor = ""
  for _ in 0..10 {
    reply = client.get("{path}?limit={limit}&from={cursor}")
    replies.push(reply)
    if reply.json_at("next") == "null" { return replies }
    cursor = reply.text_at("next")
  }

  panic("the list doesn't end")
}

// Returns what the client is sent by each GET that there is.
pub fn every_get(client: TestClient, issue: Str) -> List<Text> {
  served_routes()
    .filter(((method, _)) => method == "GET")
    .map(((_, path)) => client.get(path.replace("/issues/:id", issue)))
    .map(reply => if reply.status() == 200 { reply.body } else { refusal(reply) })
}

// Accounts. Each one's first password is its name and " password".

pub fn credentials(name: Str) -> Text {
  json.object().put("name", name).put("password", "{name} password").finish()
}

pub fn try_join(name: Str) -> Reply { anonymous().post("/join", credentials(name)) }

pub fn join_unapproved(name: Str) -> TestClient { as_user(name).with_login(try_join(name)) }

pub fn join_approved(name: Str) -> TestClient {
  sponsor = join_unapproved(name)
  expect set_approval(log_in("writer"), name, true).status() == 200
  sponsor
}

pub fn try_log_in(name: Str, password: Str) -> Reply {
  anonymous().post("/login", json.object().put("name", name).put("password", password).finish())
}

pub fn log_in(name: Str) -> TestClient {
  as_user(name).with_login(try_log_in(name, "{name} password"))
}

pub fn password_body(old_password: Str, new_password: Str) -> Text {
  json.object().put("old_password", old_password).put("new_password", new_password).finish()
}

pub fn change_password(client: TestClient, old_password: Str, new_password: Str) -> Reply {
  client.post("/password", password_body(old_password, new_password))
}

pub fn set_approval(writer: TestClient, name: Str, approved: Bool) -> Reply {
  writer.put("/sponsors/{name}/approval", "\{\"approved\":{approved}}")
}

pub fn with_key(client: TestClient, key: Str) -> TestClient {
  client.with_header("idempotency-key", key)
}

// Issues. One closes in a day, unless it's given a deadline.

pub fn try_open_issue(
  client: TestClient,
  closes_at: Moment? = none,
  reserve: Str = "0.50",
  title_json: Str = `"Spring"`,
) -> Reply {
  deadline = closes_at else (Clock.now() + day)
  body = "\{\"title\":{title_json},\"reserve\":{reserve},\"closes_at\":\"{deadline}\"}"
  client.post("/issues", body)
}

pub fn open_issue(writer: TestClient, closes_at: Moment? = none, reserve: Str = "0.50") -> Text {
  "/issues/{try_open_issue(writer, closes_at, reserve).text_at("id")}"
}

pub fn set_reserve(client: TestClient, issue: Str, reserve: Str) -> Reply {
  client.put("{issue}/reserve", "\{\"reserve\":{reserve}}")
}

pub fn try_close(client: TestClient, issue: Str) -> Reply { client.post("{issue}/close", "") }

// These two return the winners and what they pay.
pub fn close(writer: TestClient, issue: Str) -> Text { prices(try_close(writer, issue)) }
pub fn lineup(writer: TestClient, issue: Str) -> Text { prices(writer.get("{issue}/lineup")) }

pub fn stage(client: TestClient, issue: Str) -> Text { client.get(issue).text_at("stage") }

pub fn has_closed(client: TestClient, issue: Str) -> Bool { stage(client, issue) == "closed" }

// Bids and campaigns.

pub fn bid(
  sponsor: TestClient,
  issue: Str,
  price: Str,
  budget: Str = "1000",
  avoids: Str = "[]",
) -> Reply {
  sponsor.put("{issue}/bid", "\{\"price\":{price},\"budget\":{budget},\"competitors\":{avoids}}")
}

pub fn withdraw(sponsor: TestClient, issue: Str) -> Reply { sponsor.delete("{issue}/bid") }

pub fn own_bid(sponsor: TestClient, issue: Str) -> Text {
  fields(sponsor.get("{issue}/bid"), "", "price budget")
}

// Opens an issue, and places these bids in order, with budgets of 5,000. Each is a price and the
// competitors that it names.
pub fn issue_with_bids(writer: TestClient, bids: [(TestClient, Str, Str)]) -> Text {
  issue = open_issue(writer)
  for (sponsor, price, avoids) in bids {
    expect bid(sponsor, issue, price, "5000", avoids).status() == 200
  }

  issue
}

// Acme wins the top slot at 1.50 with a budget of 100, and Globex the second at 0.50.
pub fn sold_issue(writer: TestClient, acme: TestClient, globex: TestClient) -> Text {
  issue = open_issue(writer)
  _ = bid(acme, issue, "2", budget: "100")
  _ = bid(globex, issue, "1.50")
  _ = close(writer, issue)
  issue
}

// The terms are written price/budget/total budget.
pub fn campaign_body(terms: Str, avoids: Str = "[]") -> Text {
  [price, budget, total] = terms.split('/').list() else panic("a campaign has three amounts")
  "\{\"price\":{price},\"budget\":{budget},\"competitors\":{avoids},\"total_budget\":{total}}"
}

pub fn set_campaign(sponsor: TestClient, terms: Str, avoids: Str = "[]") -> Reply {
  sponsor.put("/campaign", campaign_body(terms, avoids))
}

pub fn pause(sponsor: TestClient) -> Reply { sponsor.post("/campaign/pause", "") }

pub fn funds(sponsor: TestClient) -> Text {
  fields(sponsor.get("/campaign"), "", "spent held available")
}

// Invoices and estimates.

pub fn upload(writer: TestClient, issue: Str, clicks: Str) -> Reply {
  writer.put("{issue}/clicks", "\{\"clicks\":{clicks}}")
}

// Uploads the counts, and returns the top slot's billed clicks, total and revision.
pub fn bill(writer: TestClient, issue: Str, clicks: Str) -> Text {
  fields(upload(writer, issue, clicks), "invoices.0.", "billed_clicks total revision")
}

pub fn estimate(sponsor: TestClient) -> Text { sponsor.get("/estimate").json_at("expected_clicks") }
