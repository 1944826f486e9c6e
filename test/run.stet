// Takes one issue from bids to invoices on the built server, with real sockets and files, and
// with the largest value of each field. slow/full_issue.py has the largest number of bids.
import exec
import json { Json }
import web
import ./built_server { Money, join_unapproved, log_in, put, start, stop }

data NewIssue is Json { title: Text, reserve: Int, closes_at: Moment }
data Issue is Json { id: Text }
data Terms is Json { price: Int, budget: Int, competitors: List<Text> }
data Invoice is Json { sponsor: Text, billed_clicks: Int, total: Money }
data Invoices is Json { items: List<Invoice> }

fn longest_name(number: Int) -> Text { number.zero_pad(40) }

fn main() {
  var server = start()
  writer = log_in("writer")
  sponsors = List.filled_by(4, number => join_unapproved(longest_name(number)))
  new_issue = NewIssue { title: "é".repeat(200), reserve: 1, closes_at: Clock.now() + 24h }
  id = writer.post_json<Issue>("/issues", json.encode(new_issue)).id

  competitors = List.filled_by(50, number => longest_name(100 + number))
  terms = json.encode(Terms { price: 10_000, budget: 100_000_000, competitors })
  for number, sponsor in sponsors {
    _ = put(writer, "/sponsors/{longest_name(number)}/approval", `{"approved":true}`)
    _ = put(sponsor, "/issues/{id}/bid", terms)
  }

  // The bids are really on the disk.
  _ = exec.stop(server, :kill, 0s)
  server = start()
  _ = writer.request("/issues/{id}/close", web.Request { method: "POST" })
  _ = put(writer, "/issues/{id}/clicks", `{"clicks":[100000000,100000000,100000000]}`)
  for number, sponsor in sponsors {
    invoice = Invoice { sponsor: longest_name(number), billed_clicks: 10_000, total: 100_000_000 }
    expected: List<Invoice> = if number < 3 { [invoice] } else { [] }
    if sponsor.get_json<Invoices>("/invoices").items != expected { panic("an invoice is wrong") }
  }

  stop(server)
}
