// The steps that the scenes share. A scene runs the real server on a simulated network, disk and
// clock.
import json
import server/scenarios { Reply, TestClient, anonymous, as_user, day }
import ../main

pub fn with_server(scenario: fn()) {
  settings: List<Text> = ["WRITER_NAME=writer", "WRITER_PASSWORD=writer password"]
  scenarios.run(main.main, settings: settings, scenario)
}

pub type Small = Int where 0 <= it <= 9

// Reading replies.

pub fn refusal(reply: Reply) -> Text { "{reply.status()} {reply.text_at("error")}" }

// Returns some fields of the object at `path`, which is empty or ends with a dot.
pub fn fields(reply: Reply, path: Str, names: Str) -> Text {
  names.words().map(name => reply.json_at("{path}{name}")).join(" ").replace("\"", "")
}

// Returns one field of each item in a reply's list.
pub fn column(reply: Reply, list: Str, field: Str) -> Text {
  List
    .filled_by(reply.int_at("{list}.size"), at => reply.json_at("{list}.{at}.{field}"))
    .join(" ")
    .replace("\"", "")
}

// Returns a lineup's sponsors and what they pay.
pub fn prices(lineup: Reply) -> Text {
  List
    .filled_by(lineup.int_at("slots.size"), at => fields(lineup, "slots.{at}.", "sponsor price"))
    .join(", ")
}

// Follows a list to its end, and returns each of its pages.
pub fn pages(client: TestClient, path: Str, limit: Int) -> List<Reply> {
  var replies = List<Reply>(), cursor = ""
  for _ in 0..10 {
    reply = client.get("{path}?limit={limit}&from={cursor}")
    replies.push(reply)
    if reply.json_at("next") == "null" { return replies }
    cursor = reply.text_at("next")
  }

  panic("the list doesn't end")
}

// Accounts.

pub fn credentials(name: Str) -> Text {
  json.object().put("name", name).put("password", "{name} password").finish()
}

pub fn passwords(old_password: Str, new_password: Str) -> Text {
  json.object().put("old_password", old_password).put("new_password", new_password).finish()
}

pub fn try_login(name: Str, password: Str) -> Reply {
  anonymous().post("/login", json.object().put("name", name).put("password", password).finish())
}

pub fn log_in(name: Str) -> TestClient {
  as_user(name).with_login(anonymous().post("/login", credentials(name)))
}

pub fn set_approval(writer: TestClient, name: Str, approved: Bool) -> Reply {
  writer.put("/sponsors/{name}/approval", "\{\"approved\":{approved}}")
}

pub fn join(name: Str) -> TestClient {
  as_user(name).with_login(anonymous().post("/join", credentials(name)))
}

// Returns a new sponsor, whom the writer has approved.
pub fn sign_up(name: Str) -> TestClient {
  sponsor = join(name)
  expect set_approval(log_in("writer"), name, true).status() == 200
  sponsor
}

pub fn with_key(client: TestClient, key: Str) -> TestClient {
  client.with_header("idempotency-key", key)
}

// Issues.

pub fn issue_body(reserve: Str, closes_at: Moment) -> Text {
  "\{\"title\":\"Spring\",\"reserve\":{reserve},\"closes_at\":\"{closes_at}\"}"
}

// The title is written as JSON.
pub fn open_titled(writer: TestClient, title: Str) -> Reply {
  writer.post("/issues", issue_body("0.50", Clock.now() + day).replace(`"Spring"`, title))
}

// Opens an issue that has a reserve of 0.50 and closes in a day, and returns its path.
pub fn open_issue(writer: TestClient) -> Text {
  "/issues/{writer.post("/issues", issue_body("0.50", Clock.now() + day)).text_at("id")}"
}

pub fn issue_closing_at(writer: TestClient, closes_at: Moment, reserve: Str = "0.50") -> Text {
  "/issues/{writer.post("/issues", issue_body(reserve, closes_at)).text_at("id")}"
}

pub fn set_reserve(client: TestClient, issue: Str, reserve: Str) -> Reply {
  client.put("{issue}/reserve", "\{\"reserve\":{reserve}}")
}

pub fn has_closed(client: TestClient, issue: Str) -> Bool {
  client.get(issue).text_at("stage") == "closed"
}

pub fn close(writer: TestClient, issue: Str) -> Text { prices(writer.post("{issue}/close", "")) }

// Bids and campaigns.

pub fn bid(
  sponsor: TestClient,
  issue: Str,
  price: Str,
  budget: Str = "1000",
  avoids: Str = "[]",
) -> Reply {
  sponsor.put("{issue}/bid", "\{\"price\":{price},\"budget\":{budget},\"competitors\":{avoids}}")
}

pub fn own_bid(sponsor: TestClient, issue: Str) -> Text {
  fields(sponsor.get("{issue}/bid"), "", "price budget")
}

// Opens an issue, and places these bids in order. Each is a price and the competitors that it
// names.
pub fn issue_with_bids(writer: TestClient, bids: [(TestClient, Str, Str)]) -> Text {
  issue = open_issue(writer)
  for (sponsor, price, avoids) in bids {
    expect bid(sponsor, issue, price, "5000", avoids).status() == 200
  }

  issue
}

// Acme wins the top slot at 1.50 with a budget of 100, and Globex the second at 0.50.
pub fn sold_issue(writer: TestClient, acme: TestClient, globex: TestClient) -> Text {
  issue = open_issue(writer)
  _ = bid(acme, issue, "2", budget: "100")
  _ = bid(globex, issue, "1.50")
  _ = writer.post("{issue}/close", "")
  issue
}

// The terms are written price/budget/total budget.
pub fn campaign_body(terms: Str, avoids: Str = "[]") -> Text {
  [price, budget, total] = terms.split('/').list() else panic("a campaign has three amounts")
  "\{\"price\":{price},\"budget\":{budget},\"competitors\":{avoids},\"total_budget\":{total}}"
}

pub fn set_campaign(sponsor: TestClient, terms: Str, avoids: Str = "[]") -> Reply {
  sponsor.put("/campaign", campaign_body(terms, avoids))
}

pub fn pause(sponsor: TestClient) -> Reply { sponsor.post("/campaign/pause", "") }

pub fn funds(sponsor: TestClient) -> Text {
  fields(sponsor.get("/campaign"), "", "spent held available")
}

// Invoices.

pub fn upload(writer: TestClient, issue: Str, clicks: Str) -> Reply {
  writer.put("{issue}/clicks", "\{\"clicks\":{clicks}}")
}

// Returns the top slot's billed clicks, total and revision.
pub fn bill(writer: TestClient, issue: Str, clicks: Str) -> Text {
  fields(upload(writer, issue, clicks), "invoices.0.", "billed_clicks total revision")
}
