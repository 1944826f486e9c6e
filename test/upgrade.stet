// Starts the built server on data that the last build without approvals wrote. A scene can't, since
// it doesn't check real password hashes.
import exec
import io
import json { Json }
import settings
import web

// Only the files' padding is left out. The data has the writers `founder` and `writer`, and the
// sponsors a to d. In its closed issue they bid 9, 8, 7 and 6, and c named d. In its open one, a
// has bid 9 and b 8.
const old_data = embed "before_approvals/"

type Money = Decimal(2)

data Login is Json { name: Text, password: Text }
data Session is Json { token: Text }
data Approval { name: Text, approved: Bool }
data Approvals is Json { items: List<Approval> }
data Issue { id: Text }
data Issues is Json { items: List<Issue> }
data Slot { sponsor: Text, price: Money }
data Lineup is Json { slots: List<Slot> }
data Invoice { total: Money }
data Invoices is Json { invoices: List<Invoice> }

// Starts the server, and waits until it says that it's ready.
fn start(writer: Str) -> exec.Child {
  program = settings.program("PROGRAM") else panic("PROGRAM isn't set")
  options = exec.Start {
    output: :pipe,
    error: :inherit,
    overrides: exec.any_environment(),
    env: [
      exec.Variable { name: "WRITER_NAME", value: writer },
      exec.Variable { name: "WRITER_PASSWORD", value: "{writer} password" },
    ],
  }

  :started(server) = exec.start(program, options) else panic("the server didn't start")
  if Exec.stream(server, :output)?.next() is none { panic("the server didn't start") }
  server
}

fn stop(take server: exec.Child) {
  if exec.stop(server, :term, 10s) is not :exited(0) { panic("the server didn't stop cleanly") }
}

fn client(path: Url, name: Str) -> web.Client {
  url = settings.url("URL") else panic("URL isn't set")
  var api = web.Client { site: web.site(url) }
  session = api.post_json<Session>(path, json.encode(Login { name, password: "{name} password" }))
  api.auth = web.bearer_from_secret(copy session.token, url)
  api
}

fn put(api: web.Client, path: Url, body: Literal) -> web.Response {
  api.request(path, web.Request { method: "PUT", body: :json(body) })
}

fn approvals(writer: web.Client) -> Text {
  listed = writer.get_json<Approvals>("/approvals")
  listed.items.map(item => "{item.name} {item.approved}").join(", ")
}

fn prices(lineup: Lineup) -> Text {
  lineup.slots.map(slot => "{slot.sponsor} {slot.price}").join(", ")
}

fn check_equal(actual: Str, expected: Str) {
  if actual != expected { panic("expected {expected}, but got {actual}") }
}

fn main() {
  io.make_folders("data")
  for (name, contents) in old_data { io.save("data/{name}", contents) }

  var server = start("writer")
  writer = client("/login", "writer")
  check_equal(approvals(writer), "a true, b true, c true, d true")

  [open, closed] = writer.get_json<Issues>("/issues").items else panic("there are two issues")
  check_equal(prices(writer.post_json<Lineup>("/issues/{open.id}/close", `{}`)), "a 8.00, b 0.50")
  check_equal(
    prices(writer.get_json<Lineup>("/issues/{closed.id}/lineup")),
    "a 8.00, b 7.00, c 0.50",
  )
  billed =
    put(writer, "/issues/{closed.id}/clicks", `{"clicks":[100,60,40]}`).parse_json<Invoices>()
  check_equal(billed.invoices.map(invoice => "{invoice.total}").join(" "), "800.00 420.00 20.00")

  // A later start approves nobody.
  _ = put(writer, "/sponsors/a/approval", `{"approved":false}`)
  _ = client("/join", "e")
  stop(server)
  server = start("writer")
  check_equal(approvals(writer), "a false, b true, c true, d true, e false")

  // Both of the earlier writers stay until there's a new one.
  earlier = [client("/login", "founder"), writer]
  stop(server)
  server = start("editor@example.com")
  for api in earlier {
    :response(reply) = api.send("/approvals", web.Request {}) else panic("there was no reply")
    check_equal("{reply.status}", "401")
  }

  _ = approvals(client("/login", "editor@example.com"))
  stop(server)
}
