// Starts the built server on data that earlier builds wrote. A scene can't, since it doesn't check
// real password hashes.
import exec
import io
import json { Json }
import settings
import web

// Only the files' padding is left out. The data has the writers `founder` and `writer`, and the
// sponsors a to d. In its closed issue they bid 9, 8, 7 and 6, and c named d. In its open one, a
// has bid 9 and b 8.
const before_approvals = embed "before_approvals/"

// The sponsors a and b bid 3 and 2 on three issues. The first is invoiced, with 200 and 120 clicks,
// the second is closed and the third is open.
const before_campaigns = embed "before_campaigns/"

// One open issue has a reserve of 0.50, and a's bid of 3.
const before_reserves = embed "before_reserves/"

// Two open issues have the titles "   " and "a\nb", and each has a's bid of 3.
const before_titles = embed "before_titles/"

type Money = Decimal(2)

data Login is Json { name: Text, password: Text }
data Session is Json { token: Text }
data Approval { name: Text, approved: Bool }
data Approvals is Json { items: List<Approval> }
data Issue { id: Text, title: Text }
data Issues is Json { items: List<Issue> }
data Slot { sponsor: Text, price: Money }
data Lineup is Json { slots: List<Slot> }
data Invoice { total: Money }
data Invoices is Json { invoices: List<Invoice> }
data Funds is Json { spent: Money, held: Money, available: Money }

// Starts the server, and waits until it says that it's ready.
fn start(writer: Str) -> exec.Child {
  program = settings.program("PROGRAM") else panic("PROGRAM isn't set")
  options = exec.Start {
    output: :pipe,
    error: :inherit,
    overrides: exec.any_environment(),
    env: [
      exec.Variable { name: "WRITER_NAME", value: writer },
      exec.Variable { name: "WRITER_PASSWORD", value: "{writer} password" },
    ],
  }

  :started(server) = exec.start(program, options) else panic("the server didn't start")
  if Exec.stream(server, :output)?.next() is none { panic("the server didn't start") }
  server
}

fn stop(take server: exec.Child) {
  if exec.stop(server, :term, 10s) is not :exited(0) { panic("the server didn't stop cleanly") }
}

fn client(path: Url, name: Str) -> web.Client {
  url = settings.url("URL") else panic("URL isn't set")
  var api = web.Client { site: web.site(url) }
  session = api.post_json<Session>(path, json.encode(Login { name, password: "{name} password" }))
  api.auth = web.bearer_from_secret(copy session.token, url)
  api
}

fn put(api: web.Client, path: Url, body: Literal) -> web.Response {
  api.request(path, web.Request { method: "PUT", body: :json(body) })
}

fn approvals(writer: web.Client) -> Text {
  listed = writer.get_json<Approvals>("/approvals")
  listed.items.map(item => "{item.name} {item.approved}").join(", ")
}

fn prices(lineup: Lineup) -> Text {
  lineup.slots.map(slot => "{slot.sponsor} {slot.price}").join(", ")
}

fn check_equal(actual: Str, expected: Str) {
  if actual != expected { panic("expected {expected}, but got {actual}") }
}

fn totals(billed: Invoices) -> Text { billed.invoices.map(invoice => "{invoice.total}").join(" ") }

fn check_status(api: web.Client, path: Url, request: web.Request, expected: Int) {
  :response(reply) = api.send(path, request) else panic("there was no reply")
  check_equal("{reply.status}", "{expected}")
}

fn main() {
  io.make_folders("data")
  bring_in_approvals()
  clear_data()
  bring_in_campaigns()
  clear_data()
  change_earlier_reserve()
  clear_data()
  sell_oddly_titled_issues()
}

fn clear_data() {
  for name in io.list_names("data") { io.remove("data/{name}") }
}

fn bring_in_approvals() {
  for (name, contents) in before_approvals { io.save("data/{name}", contents) }

  var server = start("writer")
  writer = client("/login", "writer")
  check_equal(approvals(writer), "a true, b true, c true, d true")

  [open, closed] = writer.get_json<Issues>("/issues").items else panic("there are two issues")
  check_equal(prices(writer.post_json<Lineup>("/issues/{open.id}/close", `{}`)), "a 8.00, b 0.50")
  check_equal(
    prices(writer.get_json<Lineup>("/issues/{closed.id}/lineup")),
    "a 8.00, b 7.00, c 0.50",
  )
  billed =
    put(writer, "/issues/{closed.id}/clicks", `{"clicks":[100,60,40]}`).parse_json<Invoices>()
  check_equal(totals(billed), "800.00 420.00 20.00")

  // A later start approves nobody.
  _ = put(writer, "/sponsors/a/approval", `{"approved":false}`)
  _ = client("/join", "e")
  stop(server)
  server = start("writer")
  check_equal(approvals(writer), "a false, b true, c true, d true, e false")

  // Both of the earlier writers stay until there's a new one.
  earlier = [client("/login", "founder"), writer]
  stop(server)
  server = start("editor@example.com")
  for api in earlier { check_status(api, "/approvals", web.Request {}, 401) }

  _ = approvals(client("/login", "editor@example.com"))
  stop(server)
}

fn bring_in_campaigns() {
  for (name, contents) in before_campaigns { io.save("data/{name}", contents) }

  server = start("writer")
  (writer, a) = (client("/login", "writer"), client("/login", "a"))
  [open, closed, invoiced] =
    writer.get_json<Issues>("/issues").items else panic("there are three issues")
  check_equal(totals(writer.get_json<Invoices>("/issues/{invoiced.id}/invoices")), "400.00 60.00")
  check_status(a, "/campaign", web.Request {}, 404)
  check_status(a, "/campaign/pause", web.Request { method: "POST" }, 404)

  // No earlier bid, win or invoice counts toward the campaign's money.
  untouched = Funds { spent: 0, held: 0, available: 50 }
  set = put(a, "/campaign", `{"price":3,"budget":100,"competitors":[],"total_budget":50}`)
  if set.parse_json<Funds>() != untouched { panic("a new campaign has used money") }
  check_equal(prices(writer.post_json<Lineup>("/issues/{open.id}/close", `{}`)), "a 2.00, b 0.50")
  for issue in [open, closed, invoiced] {
    billed = put(writer, "/issues/{issue.id}/clicks", `{"clicks":[300,180]}`)
    check_equal(totals(billed.parse_json<Invoices>()), "600.00 90.00")
  }

  if a.get_json<Funds>("/campaign") != untouched { panic("a bid by hand used a campaign's money") }
  stop(server)
}

fn change_earlier_reserve() {
  for (name, contents) in before_reserves { io.save("data/{name}", contents) }

  server = start("writer")
  writer = client("/login", "writer")
  [open] = writer.get_json<Issues>("/issues").items else panic("there's one issue")
  check_equal("{put(writer, "/issues/{open.id}/reserve", `{"reserve":0.75}`).status}", "200")
  check_equal(prices(writer.post_json<Lineup>("/issues/{open.id}/close", `{}`)), "a 0.75")
  stop(server)
}

fn sell_oddly_titled_issues() {
  for (name, contents) in before_titles { io.save("data/{name}", contents) }

  server = start("writer")
  writer = client("/login", "writer")
  for issue in writer.get_json<Issues>("/issues").items {
    check_equal("{put(writer, "/issues/{issue.id}/reserve", `{"reserve":0.75}`).status}", "200")
    check_equal(prices(writer.post_json<Lineup>("/issues/{issue.id}/close", `{}`)), "a 0.75")
    billed = put(writer, "/issues/{issue.id}/clicks", `{"clicks":[100]}`)
    check_equal(totals(billed.parse_json<Invoices>()), "75.00")
  }

  titles = writer.get_json<Issues>("/issues").items.map(issue => issue.title)
  check_equal(titles.join("|"), "a\nb|   ")
  stop(server)
}
