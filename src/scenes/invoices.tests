// Uploading counts, and the invoices and estimates that come of them.
import server/scenarios { wait }
import ./helpers {
  bid, bill, close, column, estimate, join_approved, lineup, log_in, open_issue, pages, refusal,
  sold_issue, stage, try_close, upload, with_server,
}

with scenarios

test "click counts become invoices, which stop at the budget" {
  with_server(() => {
    (writer, acme, globex) = (log_in("writer"), join_approved("acme"), join_approved("globex"))
    issue = sold_issue(writer, acme, globex)
    expect acme.get("/invoices").int_at("items.size") == 0

    invoices = upload(writer, issue, "[120,30]")
    expect column(invoices, "invoices", "sponsor") == "acme globex"
    expect column(invoices, "invoices", "billed_clicks") == "66 30"
    expect column(invoices, "invoices", "total") == "99.00 15.00"
    expect writer.get("{issue}/invoices").body == invoices.body
    expect acme.get("/invoices").json_at("items") == "[{invoices.json_at("invoices.0")}]"
    expect stage(acme, issue) == "invoiced"
  })
}

test "a sponsor's invoices are listed in pages, newest issue first" {
  with_server(() => {
    (writer, acme, globex) = (log_in("writer"), join_approved("acme"), join_approved("globex"))
    sold = List.filled_by(3, _ => sold_issue(writer, acme, globex))
    for at in [1, 2, 0] { _ = upload(writer, sold[at], "[1{at},2{at}]") }
    for (limit, expected) in [(1, "12, 11, 10"), (2, "12 11, 10"), (3, "12 11 10")] {
      shown = pages(acme, "/invoices", limit).map(page => column(page, "items", "clicks"))
      expect shown.join(", ") == expected
    }

    // Another sponsor's cursor doesn't lead to their invoices.
    cursor = acme.get("/invoices?limit=1").text_at("next")
    expect column(globex.get("/invoices?from={cursor}"), "items", "clicks") == "22 21 20"
  })
}

test "an upload needs a closed issue and a count for each slot" {
  with_server(() => {
    (writer, acme, globex) = (log_in("writer"), join_approved("acme"), join_approved("globex"))
    issue = sold_issue(writer, acme, globex)
    for clicks in ["[]", "[1]", "[1,2,3]", "[1,-1]", "[1,100000001]"] {
      expect upload(writer, issue, clicks).status() == 400
    }

    expect upload(acme, issue, "[0,0]").status() == 403
    expect refusal(upload(writer, open_issue(writer), "[]")) == "409 still_open"
    expect writer.get("{issue}/invoices").int_at("invoices.size") == 0
  })
}

test "a corrected count revises its invoice, and a repeated one changes nothing" {
  with_server(() => {
    (writer, acme, globex) = (log_in("writer"), join_approved("acme"), join_approved("globex"))
    issue = sold_issue(writer, acme, globex)
    first = upload(writer, issue, "[10,300]")
    wait(1m)
    expect upload(writer, issue, "[10,300]").body == first.body

    expect column(upload(writer, issue, "[10,30]"), "invoices", "revision") == "1 2"
    expect column(globex.get("/invoices"), "items", "total") == "15.00"
  })
}

test "clicks in one issue change the ranking of the next" {
  with_server(() => {
    (writer, acme, globex) = (log_in("writer"), join_approved("acme"), join_approved("globex"))
    _ = upload(writer, sold_issue(writer, acme, globex), "[100,220]")

    // The average is 320 / 1.6. Clicks that were over Acme's budget count too.
    expect estimate(join_approved("hooli")) == "200.000"
    expect estimate(acme) == "150.000"
    expect estimate(globex) == "262.500"

    // The bids are the same, but 1.50 * 262.5 is more than 2.00 * 150.
    expect lineup(writer, sold_issue(writer, acme, globex)) == "globex 1.15, acme 0.50"
  })
}

test "a corrected count replaces the old one in the estimates" {
  with_server(() => {
    (writer, acme, globex) = (log_in("writer"), join_approved("acme"), join_approved("globex"))
    issue = sold_issue(writer, acme, globex)
    for clicks in ["[10000,220]", "[100,220]", "[100,220]"] { _ = upload(writer, issue, clicks) }
    expect estimate(acme) == "150.000"
  })
}

test "an unsold issue is invoiced with no counts, and an ad with no clicks lowers an estimate" {
  with_server(() => {
    (writer, a, b) = (log_in("writer"), join_approved("a"), join_approved("b"))
    x = open_issue(writer)
    expect close(writer, x) == ""
    uploaded = upload(writer, x, "[]")
    expect uploaded.status() == 200 and uploaded.body == `{"invoices":[]}`
    expect stage(writer, x) == "invoiced"

    y = open_issue(writer)
    _ = bid(a, y, "3", "100")
    expect close(writer, y) == "a 0.50" and bill(writer, y, "[0]") == "0 0.00 1"
    expect estimate(a) == "0.500" and estimate(b) == "1.000"

    z = open_issue(writer)
    for (sponsor, price) in [(a, "3"), (b, "2")] { _ = bid(sponsor, z, price, "100") }
    expect close(writer, z) == "b 1.51, a 0.50"
  })
}

// This runs many times, each with a different fault inside `simulate`, such as a crash, a power
// loss or a full disk. A client that got no reply can't tell if its request was saved, so it tries
// again.
test "whatever fails, an acknowledged bid takes part and each winner gets one invoice" {
  set_time_limit(5m)
  with_server(() => {
    (writer, acme, globex) = (log_in("writer"), join_approved("acme"), join_approved("globex"))
    issue = open_issue(writer)
    _ = bid(globex, issue, "1.50")
    placed = simulate(() => {
      reply = bid(acme, issue, "2")
      _ = try_close(writer, issue)
      _ = upload(writer, issue, "[10,6]")
      reply
    })

    _ = try_close(writer, issue)
    has_bid = acme.get("{issue}/bid").status() == 200
    if placed.end is :status(200) { expect has_bid }

    invoices = upload(writer, issue, if has_bid { "[10,6]" } else { "[10]" })
    expect column(invoices, "invoices", "total") == if has_bid { "15.10 3.00" } else { "5.00" }
    expect column(globex.get("/invoices"), "items", "revision") == "1"
    expect estimate(globex) == "10.000"
  })
}
