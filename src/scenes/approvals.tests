// The writer's approval of sponsors, and what a sponsor can do without it.
import tasks
import server/scenarios { power_loss, start, stored_rows }
import ./helpers {
  Small, bid, bill, close, column, estimate, every_get, fields, issue_with_bids, join_approved,
  join_unapproved, log_in, open_issue, own_bid, pages, refusal, set_approval, set_campaign,
  sold_issue, try_close, upload, with_server,
}

with scenarios

test "only the writer approves a sponsor, who starts unapproved" {
  with_server(() => {
    (writer, a) = (log_in("writer"), join_unapproved("a"))
    expect set_approval(a, "a", true).status() == 403
    expect a.get("/approvals").status() == 403
    start([])
    expect writer.get("/approvals").json_at("items") == `[{"name":"a","approved":false}]`
    expect writer.get("/sponsors").json_at("items") == `["a"]`
    for name in ["nobody", "writer", "A"] {
      for approved in [true, false] { expect set_approval(writer, name, approved).status() == 404 }
    }

    expect writer.put("/sponsors/a/approval", `{}`).status() == 400
    for approved in [false, true, false, true] {
      first = set_approval(writer, "a", approved)
      expect first.status() == 200 and fields(first, "", "name approved") == "a {approved}"
      rows = stored_rows("approved")
      again = set_approval(writer, "a", approved)
      expect again.status() == 200 and again.body == first.body and stored_rows("approved") == rows
      expect column(writer.get("/approvals"), "items", "approved") == "{approved}"
    }

    power_loss()
    start([])
    expect writer.get("/approvals").json_at("items") == `[{"name":"a","approved":true}]`
    expect bid(a, open_issue(writer), "9").status() == 200
  })
}

test "approvals are listed in the order and pages of the sponsors" {
  with_server(() => {
    (writer, _, _, _) =
      (log_in("writer"), join_approved("c"), join_unapproved("a"), join_approved("b"))
    for limit in 1..=4 {
      (shown, names) = (pages(writer, "/approvals", limit), pages(writer, "/sponsors", limit))
      expect shown.map(page => page.json_at("next")) == names.map(page => page.json_at("next"))
      expect shown.map(page => column(page, "items", "name")).join(" ") == "c a b"
      expect shown.map(page => column(page, "items", "approved")).join(" ") == "true false true"
    }
  })
}

test "a stranger who joins can't bid, or win a slot" {
  with_server(() => {
    writer = log_in("writer")
    (issue, stranger) = (open_issue(writer), join_unapproved("stranger"))
    refused = bid(stranger, issue, "0.50")
    expect refusal(refused) == "403 not_approved"
    expect stranger.get("{issue}/bid").status() == 404
    expect try_close(writer, issue).body == `{"slots":[]}`
  })
}

test "an unapproved sponsor is told what it needs approval for" {
  with_server(() => {
    (issue, stranger) = (open_issue(log_in("writer")), join_unapproved("stranger"))
    for reply in [bid(stranger, issue, "2"), set_campaign(stranger, "3/100/250")] {
      expect reply.text_at("message") == "you need the writer's approval to bid"
    }

    for path in ["/sponsors", "/estimate"] {
      expect stranger.get(path).text_at("message") == "you need the writer's approval to see that"
    }
  })
}

test "a bid counts only if its sponsor is approved at closing" {
  with_server(() => {
    (writer, a, b, c, d) = (
      log_in("writer"),
      join_approved("a"),
      join_approved("b"),
      join_approved("c"),
      join_approved("d"),
    )
    issue =
      issue_with_bids(writer, [(a, "9", `["b"]`), (b, "8", "[]"), (c, "7", "[]"), (d, "6", "[]")])
    expect set_approval(writer, "a", false).status() == 200
    expect a.get("{issue}/bid").json_at("price") == "9.00"
    expect close(writer, issue) == "b 7.00, c 6.00, d 0.50"
    expect a.get("{issue}/result").body == `{"outcome":"lost"}`

    expect set_approval(writer, "b", false).status() == 200
    expect column(upload(writer, issue, "[100,60,40]"), "invoices", "total")
      == "700.00 360.00 20.00"
  })
}

test "a bid keeps its place in a tie if approval comes back" {
  with_server(() => {
    writer = log_in("writer")
    issue =
      issue_with_bids(writer, [(join_approved("a"), "5", "[]"), (join_approved("b"), "5", "[]")])
    for approved in [false, true] { expect set_approval(writer, "a", approved).status() == 200 }
    expect close(writer, issue) == "a 5.00, b 0.50"
  })
}

test "a sponsor who loses approval keeps its invoice, and its clicks still count" {
  with_server(() => {
    (writer, acme, globex) = (log_in("writer"), join_approved("acme"), join_approved("globex"))
    _ = upload(writer, sold_issue(writer, acme, globex), "[100,220]")
    expect set_approval(writer, "globex", false).status() == 200
    expect column(globex.get("/invoices"), "items", "total") == "110.00"
    expect estimate(acme) == "150.000"
  })
}

test "a bid that races with the loss of approval never wins" {
  with_server(() => {
    (writer, acme) = (log_in("writer"), join_approved("acme"))
    issue = open_issue(writer)
    statuses = simulate(only: [], () => tasks.map_index(2, at => {
      if at == 0 {
        bid(acme, issue, "2").status()
      } else {
        set_approval(writer, "acme", false).status()
      }
    }))

    is_saved = acme.get("{issue}/bid").status() == 200
    expect statuses == [if is_saved { 200 } else { 403 }, 200]
    expect close(writer, issue) == ""
  })
}

test "only approved sponsors are shown the sponsors' names, or an estimate" {
  with_server(() => {
    (writer, a) = (log_in("writer"), join_approved("a"))
    issue = issue_with_bids(writer, [(a, "1", "[]")])
    expect close(writer, issue) == "a 0.50" and bill(writer, issue, "[137]") == "137 68.50 1"
    x = join_unapproved("x")
    for path in ["/sponsors", "/estimate"] { expect refusal(x.get(path)) == "403 not_approved" }
    expect x.get("/issues").status() == 200
    expect writer.get("/sponsors").json_at("items") == `["a","x"]`

    _ = set_approval(writer, "x", true)
    expect x.get("/sponsors").json_at("items") == `["a","x"]`
    expect estimate(x) == "137.000"

    _ = set_approval(writer, "a", false)
    for path in ["/sponsors", "/estimate"] { expect refusal(a.get(path)) == "403 not_approved" }
    expect own_bid(a, issue) == "1.00 5000.00"
    expect a.get("{issue}/result").text_at("outcome") == "won"
    expect column(a.get("/invoices"), "items", "total") == "68.50"
    expect writer.get("/sponsors").json_at("items") == `["a","x"]`
    expect refusal(writer.get("/estimate")) == "403 not_sponsor"
  })
}

// This tries every GET that there is, so it covers any that's added later.
test "an unapproved sponsor is shown nothing of who has joined, or of others' clicks" (
  counts: [Small; 2],
) {
  with_server(() => {
    (writer, a, b) = (log_in("writer"), join_approved("a"), join_approved("b"))
    issue = sold_issue(writer, a, b)
    _ = upload(writer, issue, "[10,10]")
    _ = set_approval(writer, "b", false)
    outsiders = [b, join_unapproved("stranger")]
    seen = outsiders.map(outsider => every_get(outsider, issue))

    for count in counts {
      _ = upload(writer, issue, "[{count},10]")
      expect outsiders.map(outsider => every_get(outsider, issue)) == seen
    }

    _ = join_approved("newcomer")
    expect outsiders.map(outsider => every_get(outsider, issue)) == seen
  })
}
