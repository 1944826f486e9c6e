// Starts the built server on data that earlier builds wrote. A scene can't, since it doesn't check
// real password hashes.
import exec
import io
import json { Json }
import web
import ./built_server { Money, join_unapproved, log_in, put, start, stop }

// Only the files' padding is left out. The data has the writers `founder` and `writer`, and the
// sponsors a to d. In its closed issue they bid 9, 8, 7 and 6, and c named d. In its open one, a
// has bid 9 and b 8.
const before_approvals = embed "before_approvals/"

// The sponsors a and b bid 3 and 2 on three issues. The first is invoiced, with 200 and 120 clicks,
// the second is closed and the third is open.
const before_campaigns = embed "before_campaigns/"

// One open issue has a reserve of 0.50, and a's bid of 3.
const before_reserves = embed "before_reserves/"

// Two open issues have the titles "   " and "a\nb", and each has a's bid of 3.
const before_titles = embed "before_titles/"

data Approval { name: Text, approved: Bool }
data Approvals is Json { items: List<Approval> }
data Issue { id: Text, title: Text }
data Issues is Json { items: List<Issue> }
data Slot { sponsor: Text, price: Money }
data Lineup is Json { slots: List<Slot> }
data Invoice { total: Money }
data Invoices is Json { invoices: List<Invoice> }
data Funds is Json { spent: Money, held: Money, available: Money }

fn approvals(writer: web.Client) -> Text {
  listed = writer.get_json<Approvals>("/approvals")
  listed.items.map(item => "{item.name} {item.approved}").join(", ")
}

fn prices(lineup: Lineup) -> Text {
  lineup.slots.map(slot => "{slot.sponsor} {slot.price}").join(", ")
}

fn check_equal(actual: Str, expected: Str) {
  if actual != expected { panic("expected {expected}, but got {actual}") }
}

fn totals(billed: Invoices) -> Text { billed.invoices.map(invoice => "{invoice.total}").join(" ") }

fn check_status(api: web.Client, path: Url, request: web.Request, expected: Int) {
  :response(reply) = api.send(path, request) else panic("there was no reply")
  check_equal("{reply.status}", "{expected}")
}

// Starts the server on just these files, whatever data was there.
fn start_on(files: [(Str, [u8])]) -> exec.Child {
  io.make_folders("data")
  for name in io.list_names("data") { io.remove("data/{name}") }
  for (name, contents) in files { io.save("data/{name}", contents) }
  start()
}

fn main() {
  bring_in_approvals()
  bring_in_campaigns()
  change_earlier_reserve()
  sell_oddly_titled_issues()
}

fn bring_in_approvals() {
  var server = start_on(before_approvals)
  writer = log_in("writer")
  check_equal(approvals(writer), "a true, b true, c true, d true")

  [open, closed] = writer.get_json<Issues>("/issues").items else panic("there are two issues")
  check_equal(prices(writer.post_json<Lineup>("/issues/{open.id}/close", `{}`)), "a 8.00, b 0.50")
  check_equal(
    prices(writer.get_json<Lineup>("/issues/{closed.id}/lineup")),
    "a 8.00, b 7.00, c 0.50",
  )
  billed =
    put(writer, "/issues/{closed.id}/clicks", `{"clicks":[100,60,40]}`).parse_json<Invoices>()
  check_equal(totals(billed), "800.00 420.00 20.00")

  // A later start approves nobody.
  _ = put(writer, "/sponsors/a/approval", `{"approved":false}`)
  _ = join_unapproved("e")
  stop(server)
  server = start()
  check_equal(approvals(writer), "a false, b true, c true, d true, e false")

  // Both of the earlier writers stay until there's a new one.
  earlier = [log_in("founder"), writer]
  stop(server)
  server = start("editor@example.com")
  for api in earlier { check_status(api, "/approvals", web.Request {}, 401) }

  _ = approvals(log_in("editor@example.com"))
  stop(server)
}

fn bring_in_campaigns() {
  server = start_on(before_campaigns)
  (writer, a) = (log_in("writer"), log_in("a"))
  [open, closed, invoiced] =
    writer.get_json<Issues>("/issues").items else panic("there are three issues")
  check_equal(totals(writer.get_json<Invoices>("/issues/{invoiced.id}/invoices")), "400.00 60.00")
  check_status(a, "/campaign", web.Request {}, 404)
  check_status(a, "/campaign/pause", web.Request { method: "POST" }, 404)

  // No earlier bid, win or invoice counts toward the campaign's money.
  untouched = Funds { spent: 0, held: 0, available: 50 }
  set = put(a, "/campaign", `{"price":3,"budget":100,"competitors":[],"total_budget":50}`)
  if set.parse_json<Funds>() != untouched { panic("a new campaign has used money") }
  check_equal(prices(writer.post_json<Lineup>("/issues/{open.id}/close", `{}`)), "a 2.00, b 0.50")
  for issue in [open, closed, invoiced] {
    billed = put(writer, "/issues/{issue.id}/clicks", `{"clicks":[300,180]}`)
    check_equal(totals(billed.parse_json<Invoices>()), "600.00 90.00")
  }

  if a.get_json<Funds>("/campaign") != untouched { panic("a bid by hand used a campaign's money") }
  stop(server)
}

fn change_earlier_reserve() {
  server = start_on(before_reserves)
  writer = log_in("writer")
  [open] = writer.get_json<Issues>("/issues").items else panic("there's one issue")
  check_equal("{put(writer, "/issues/{open.id}/reserve", `{"reserve":0.75}`).status}", "200")
  check_equal(prices(writer.post_json<Lineup>("/issues/{open.id}/close", `{}`)), "a 0.75")
  stop(server)
}

fn sell_oddly_titled_issues() {
  server = start_on(before_titles)
  writer = log_in("writer")
  for issue in writer.get_json<Issues>("/issues").items {
    check_equal("{put(writer, "/issues/{issue.id}/reserve", `{"reserve":0.75}`).status}", "200")
    check_equal(prices(writer.post_json<Lineup>("/issues/{issue.id}/close", `{}`)), "a 0.75")
    billed = put(writer, "/issues/{issue.id}/clicks", `{"clicks":[100]}`)
    check_equal(totals(billed.parse_json<Invoices>()), "75.00")
  }

  titles = writer.get_json<Issues>("/issues").items.map(issue => issue.title)
  check_equal(titles.join("|"), "a\nb|   ")
  stop(server)
}
