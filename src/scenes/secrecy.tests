// What others can and can't learn of a bid or a campaign, as NOTES.md lists it.
import server/scenarios { anonymous, as_user, checkpoint, wait }
import server/two_worlds
import ./helpers {
  bid, bill, close, column, fields, funds, join_approved, log_in, open_issue, pause, set_approval,
  set_campaign, set_reserve, try_close, try_join, upload, with_server, withdraw,
}

with scenarios

// This runs in two worlds, and Acme bids in only one. The others then try every route, and the test
// fails if they're sent anything different.
test "until closing, not even the writer can tell that a sponsor has bid" {
  two_worlds.run(
    with_server,
    worlds => {
      (writer, acme, globex) = (log_in("writer"), join_approved("acme"), join_approved("globex"))
      issue = open_issue(writer)
      _ = bid(globex, issue, "1")
      _ = worlds.secretly(
        owner: acme,
        outsiders: [globex, writer, anonymous()],
        () => bid(acme, issue, "2", avoids: `["globex"]`),
      )
      for outsider in [globex, writer, anonymous()] {
        for clicks in ["[]", "[1]", "[1,1]"] { _ = upload(outsider, issue, clicks) }
        for reserve in ["2", "2.01", "0.50"] { _ = set_reserve(outsider, issue, reserve) }
      }
    },
    except: ["POST /issues/:id/close"],
  )
}

test "after closing, nobody can tell that there was an excluded bid" {
  two_worlds.run(with_server, worlds => {
    (writer, acme, globex) = (log_in("writer"), join_approved("acme"), join_approved("globex"))
    issue = open_issue(writer)
    _ = bid(globex, issue, "3")
    _ = worlds.secretly(
      owner: acme,
      outsiders: [globex, writer, anonymous()],
      () => bid(acme, issue, "2", avoids: `["globex"]`),
    )
    expect withdraw(globex, issue).status() == 204
    _ = bid(globex, issue, "3")
    expect try_close(writer, issue).status() == 200
    expect upload(globex, issue, "[10]").status() == 403
    expect upload(anonymous(), issue, "[10]").status() == 401
    expect upload(writer, issue, "[10]").status() == 200
    for outsider in [globex, writer, anonymous()] { _ = set_reserve(outsider, issue, "2.01") }
  })
}

test "nobody can tell that there was a bid under a raised reserve" {
  two_worlds.run(with_server, worlds => {
    (writer, acme, globex) = (log_in("writer"), join_approved("acme"), join_approved("globex"))
    issue = open_issue(writer)
    _ = worlds.secretly(
      owner: acme,
      outsiders: [globex, writer, anonymous()],
      () => bid(acme, issue, "2", avoids: `["globex"]`),
    )
    for outsider in [globex, writer, anonymous()] { _ = set_reserve(outsider, issue, "2.01") }
    _ = bid(globex, issue, "3")
    expect withdraw(globex, issue).status() == 204
    _ = bid(globex, issue, "3")
    expect close(writer, issue) == "globex 2.01"
    for outsider in [globex, writer, anonymous()] { _ = upload(outsider, issue, "[10]") }
  })
}

test "nobody can tell that a sponsor who lost its approval had bid" {
  two_worlds.run(with_server, worlds => {
    (writer, acme, globex) = (log_in("writer"), join_approved("acme"), join_approved("globex"))
    issue = open_issue(writer)
    _ = worlds.secretly(
      owner: acme,
      outsiders: [globex, writer, anonymous()],
      () => bid(acme, issue, "9", avoids: `["globex"]`),
    )
    expect set_approval(writer, "acme", false).status() == 200
    _ = bid(globex, issue, "3")
    expect withdraw(globex, issue).status() == 204
    _ = bid(globex, issue, "3")
    expect writer.get("/approvals").status() == 200
    expect close(writer, issue) == "globex 0.50"
    for outsider in [globex, writer, anonymous()] {
      _ = upload(outsider, issue, "[10]")
      _ = set_reserve(outsider, issue, "9.01")
    }
  })
}

// Acme sets a campaign in one world. In the other, it bids the same by hand, or does nothing.
fn expect_secret_campaign(price: Str, or_bids_by_hand: Bool) {
  two_worlds.run(with_server, worlds => {
    (writer, acme, globex) = (log_in("writer"), join_approved("acme"), join_approved("globex"))
    issue = open_issue(writer)
    _ = bid(globex, issue, "3")
    _ = worlds.secretly_either(
      owner: acme,
      outsiders: [globex, writer, anonymous()],
      () => set_campaign(acme, "{price}/100/250", `["globex"]`),
      () => if or_bids_by_hand {
        bid(acme, issue, price, "100", `["globex"]`)
      } else {
        acme.get(issue)
      },
    )
    expect withdraw(globex, issue).status() == 204
    _ = bid(globex, issue, "3")
    for outsider in [globex, writer, anonymous()] {
      for reserve in ["4.01", "0.50"] { _ = set_reserve(outsider, issue, reserve) }
    }

    expect close(writer, issue) == if or_bids_by_hand { "acme 0.50" } else { "globex 0.50" }
    for outsider in [globex, writer, anonymous()] {
      for clicks in ["[10]", "[999]", "[5]"] { _ = upload(outsider, issue, clicks) }
    }

    // two_worlds goes on to close new issues, which the campaign would rightly win.
    _ = worlds.secretly(owner: acme, outsiders: [globex, writer, anonymous()], () => pause(acme))
  })
}

test "nobody can tell that there's a campaign, if it's excluded" {
  set_time_limit(5m)
  expect_secret_campaign("2", or_bids_by_hand: false)
}

test "nobody can tell a campaign's win from a bid by hand, while its money lasts" {
  set_time_limit(5m)
  expect_secret_campaign("4", or_bids_by_hand: true)
}

data Sealed { price: Text, budget: Text = "1000", avoids: Text = "[]" }

// Five sponsors bid 5, 4, 3, 2 and 1, the issue closes, and each winner gets 100 clicks. One of
// them sends `first` or `second` instead, and only that one and those in `may_tell` may find out
// which.
fn expect_secret(
  owner: Str,
  first: Sealed,
  second: Sealed,
  may_tell: [Str] = [],
  except: [Str] = [],
) {
  names = ["top", "second", "third", "runner-up", "last"]
  two_worlds.run(with_server, worlds => {
    (writer, sponsors) = (log_in("writer"), names.map(name => join_approved(name)))
    issue = open_issue(writer)
    everyone = sponsors + [writer, anonymous()]
    for at, sponsor in sponsors {
      if sponsor.name != owner {
        expect bid(sponsor, issue, "{5 - at}").status() == 200
        continue
      }

      placed = worlds.secretly_either(
        owner: sponsor,
        outsiders: everyone.filter(other => other.name != owner and not may_tell.has(other.name)),
        () => bid(sponsor, issue, first.price, first.budget, first.avoids),
        () => bid(sponsor, issue, second.price, second.budget, second.avoids),
      )
      expect placed.status() == 200
    }

    expect try_close(writer, issue).status() == 200

    // two_worlds can't make up these writes, since most of them are refused whatever they hold.
    for client in everyone {
      _ = try_close(client, issue)
      _ = bid(client, issue, "6")
      _ = withdraw(client, issue)
      _ = set_reserve(client, issue, "6")
      for clicks in ["[100]", "[100,100,100]"] { _ = upload(client, issue, clicks) }
    }

    expect column(writer.get("{issue}/invoices"), "invoices", "sponsor") == "top second third"
  }, except)
}

test "nobody can tell how much the top winner bid" {
  set_time_limit(5m)
  expect_secret("top", Sealed { price: "4" }, Sealed { price: "900" })
}

test "nobody can tell the terms of a bid that ranked below the runner-up" {
  set_time_limit(5m)
  other = Sealed { price: "1.99", budget: "2", avoids: `["top"]` }
  expect_secret("last", Sealed { price: "1" }, other)
}

test "nobody can tell a loser's budget" {
  set_time_limit(5m)
  expect_secret("runner-up", Sealed { price: "2" }, Sealed { price: "2", budget: "2" })
}

test "nobody can tell that a winner named competitors who made no difference" {
  set_time_limit(5m)
  expect_secret("second", Sealed { price: "4" }, Sealed { price: "4", avoids: `["last","absent"]` })
}

test "nobody can tell that the third winner or the runner-up named the other" {
  set_time_limit(5m)
  (owner, price, avoids) = each(("third", "3", `["runner-up"]`), ("runner-up", "2", `["third"]`))
  expect_secret(owner, Sealed { price }, Sealed { price, avoids })
}

test "only the writer and the winner just above can tell a bid that set a price" {
  set_time_limit(5m)
  (owner, price, above) =
    each(("second", 4, "top"), ("third", 3, "second"), ("runner-up", 2, "third"))
  expect_secret(owner, Sealed { price: "{price}" }, Sealed { price: "{price}.50" }, may_tell: [
    "writer",
    above,
  ])
}

// The top winner pays 4.00. The first two budgets cover all of its clicks, and the others just 25.
// Uploading a higher count would tell the first two apart.
test "the writer can only tell how many of the uploaded clicks a winner's budget covers" {
  set_time_limit(5m)
  (budget, other) = each(("400", "5000"), ("100", "103.99"))
  expect_secret(
    "top",
    Sealed { price: "5", budget },
    Sealed { price: "5", budget: other },
    except: ["PUT /issues/:id/clicks"],
  )
}

test "no other sponsor can tell that a winner's budget ran out" {
  set_time_limit(5m)
  expect_secret("top", Sealed { price: "5" }, Sealed { price: "5", budget: "5" }, may_tell: [
    "writer",
  ])
}

// NOTES.md warns of these, so it has to change if they do.
test "prices give away the bids below, and a large count gives away a budget" {
  with_server(() => {
    (writer, acme, globex) = (log_in("writer"), join_approved("acme"), join_approved("globex"))
    issue = open_issue(writer)
    _ = bid(acme, issue, "9", budget: "777")
    _ = bid(globex, issue, "1.23", budget: "456")
    expect try_close(writer, issue).json_at("slots.0.price") == "1.23"
    expect acme.get("{issue}/result").json_at("price") == "1.23"
    expect column(upload(writer, issue, "[99999,99999]"), "invoices", "total") == "776.13 456.00"
  })
}

test "a capped invoice puts an upper limit on the top bid" {
  with_server(() => {
    (writer, acme) = (log_in("writer"), join_approved("acme"))
    issue = open_issue(writer)
    _ = bid(acme, issue, "9.01", budget: "9.01")
    _ = close(writer, issue)

    // The budget is under 9.50, so the price is too.
    expect fields(upload(writer, issue, "[500]"), "invoices.0.", "price total") == "0.50 9.00"
  })
}

test "capped invoices give away a campaign's total budget" {
  with_server(() => {
    (writer, acme) = (log_in("writer"), join_approved("acme"))
    _ = set_campaign(acme, "3/100/177.77")
    for total in ["100.00", "77.50"] {
      issue = open_issue(writer)
      _ = close(writer, issue)
      expect column(upload(writer, issue, "[999]"), "invoices", "total") == total
    }
  })
}

// README.md warns of this. The writer could hold b's account.
test "one high bid gives away a campaign's price, which the next reserve can then charge" {
  with_server(() => {
    (writer, a, b) = (log_in("writer"), join_approved("a"), join_approved("b"))
    _ = set_campaign(a, "7.43/100/1000")
    x = open_issue(writer)
    _ = bid(b, x, "10000", "10000")
    expect close(writer, x) == "b 7.44, a 0.50"

    y = open_issue(writer, reserve: "7.43")
    expect close(writer, y) == "a 7.43"
    expect bill(writer, y, "[20]") == "13 96.59 1" and funds(a) == "96.59 100.00 803.41"
  })
}

test "the log shows who bid on an issue, but none of the terms" {
  with_server(() => {
    (writer, joined) = (log_in("writer"), try_join("acme"))
    (issue, acme) = (open_issue(writer), as_user("acme").with_login(joined))
    _ = set_approval(writer, "acme", true)
    since = checkpoint()
    for (budget, rival, status) in [
      ("8765.43", "secret-rival", 200),
      ("765.43", "secret-rival", 400),
      ("8765.43", "secret-rival!", 400),
    ] {
      expect bid(acme, issue, "4321.09", budget, "[\"{rival}\"]").status() == status
      expect set_campaign(acme, "4321.09/{budget}/{budget}", "[\"{rival}\"]").status() == status
    }

    _ = close(writer, issue)
    expect upload(writer, issue, "[99999]").status() == 200
    wait(1m)
    expect since.was_logged("/bid caller {joined.text_at("id")} on {issue.trim_prefix("/issues/")}")
    for secret in ["4321.09", "765.43", "secret-rival"] {
      expect since.places_reached(secret).is_empty()
    }
  })
}
