// Takes one issue from bids to invoices on the built server, with real sockets and files, and
// with the largest value of each field. slow/full_issue.py has the largest number of bids.
import exec
import json { Json }
import settings
import web

type Money = Decimal(2)

data Login is Json { name: Text, password: Text }
data Session is Json { token: Text }
data NewIssue is Json { title: Text, reserve: Int, closes_at: Moment }
data Issue is Json { id: Text }
data Terms is Json { price: Int, budget: Int, competitors: List<Text> }
data Invoice is Json { sponsor: Text, billed_clicks: Int, total: Money }
data Invoices is Json { items: List<Invoice> }

const password = "a long password"

// Starts the server, and waits until it says that it's ready.
fn start() -> exec.Child {
  program = settings.program("PROGRAM") else panic("PROGRAM isn't set")
  options = exec.Start {
    output: :pipe,
    error: :inherit,
    overrides: exec.any_environment(),
    env: [
      exec.Variable { name: "WRITER_NAME", value: "writer" },
      exec.Variable { name: "WRITER_PASSWORD", value: password },
    ],
  }

  :started(server) = exec.start(program, options) else panic("the server didn't start")
  if Exec.stream(server, :output)?.next() is none { panic("the server didn't start") }
  server
}

fn client(path: Url, name: Str) -> web.Client {
  url = settings.url("URL") else panic("URL isn't set")
  var api = web.Client { site: web.site(url) }
  session = api.post_json<Session>(path, json.encode(Login { name, password }))
  api.auth = web.bearer_from_secret(copy session.token, url)
  api
}

fn longest_name(number: Int) -> Text { number.zero_pad(40) }

fn main() {
  var server = start()
  writer = client("/login", "writer")
  sponsors = List.filled_by(4, number => client("/join", longest_name(number)))
  new_issue = NewIssue { title: "é".repeat(200), reserve: 1, closes_at: Clock.now() + 24h }
  id = writer.post_json<Issue>("/issues", json.encode(new_issue)).id

  competitors = List.filled_by(50, number => longest_name(100 + number))
  terms = json.encode(Terms { price: 10_000, budget: 100_000_000, competitors })
  approval = web.Request { method: "PUT", body: :json(`{"approved":true}`) }
  for number, sponsor in sponsors {
    _ = writer.request("/sponsors/{longest_name(number)}/approval", approval)
    _ = sponsor.request("/issues/{id}/bid", web.Request { method: "PUT", body: :json(terms) })
  }

  // The bids are really on the disk.
  _ = exec.stop(server, :kill, 0s)
  server = start()
  _ = writer.request("/issues/{id}/close", web.Request { method: "POST" })
  clicks = `{"clicks":[100000000,100000000,100000000]}`
  _ = writer.request("/issues/{id}/clicks", web.Request { method: "PUT", body: :json(clicks) })
  for number, sponsor in sponsors {
    invoice = Invoice { sponsor: longest_name(number), billed_clicks: 10_000, total: 100_000_000 }
    expected: List<Invoice> = if number < 3 { [invoice] } else { [] }
    if sponsor.get_json<Invoices>("/invoices").items != expected { panic("an invoice is wrong") }
  }

  if exec.stop(server, :term, 10s) is not :exited(0) { panic("the server didn't stop cleanly") }
}
