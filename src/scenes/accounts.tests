// Joining, logging in and out, changing a password, and the list of sponsors.
import tasks
import server/scenarios { TestClient, anonymous, as_user, kill, power_loss, served_routes, start }
import ./helpers {
  bid, change_password, join_approved, join_unapproved, log_in, open_issue, pages, refusal,
  try_join, try_log_in, with_server,
}

with scenarios

test "a sponsor's name has one spelling and one owner" {
  with_server(() => {
    for name in ["", "Acme", "acme inc", "acmé", "a".repeat(41)] {
      expect try_join(name).status() == 400
    }

    expect try_join("acme-2").status() == 201
    expect try_join("acme-2").status() == 409
    expect try_join("writer").status() == 409
  })
}

test "a token stops working once its sponsor logs out" {
  with_server(() => {
    (issue, acme) = (open_issue(log_in("writer")), join_approved("acme"))
    expect bid(acme, issue, "2").status() == 200
    expect acme.post("/logout", "").status() == 204
    for (method, path) in served_routes() {
      if path is "/join" | "/login" | "/healthz" { continue }
      expect acme.call(method, path.replace("/issues/:id", issue), "").status() == 401
    }

    expect log_in("acme").get("/invoices").status() == 200
  })
}

test "a new password ends the old one, and every earlier token" {
  with_server(() => {
    tokens = [join_approved("a"), log_in("a")]
    wrong = change_password(tokens[0], "not the password", "a new password")
    expect refusal(wrong) == "403 bad_password"
    for weak in ["x", "", "password", "ab".repeat(2_049)] {
      expect change_password(tokens[0], "a password", weak).status() == 400
    }

    expect tokens[0].post("/password", `{"new_password":"a new password"}`).status() == 400
    for token in tokens { expect token.get("/issues").status() == 200 }

    changed = change_password(tokens[0], "a password", "a new password")
    expect changed.status() == 200
    if each(false, true) {
      power_loss()
      start([])
    }

    for token in tokens { expect token.get("/issues").status() == 401 }
    expect try_log_in("a", "a password").status() == 401
    expect try_log_in("a", "a new password").status() == 200
    expect bid(as_user("a").with_login(changed), open_issue(log_in("writer")), "9").status() == 200
  })
}

test "logging out ends one token, and choosing the same password again ends the rest" {
  with_server(() => {
    (first, second) = (join_approved("a"), log_in("a"))
    expect first.post("/logout", "").status() == 204
    expect first.get("/issues").status() == 401 and second.get("/issues").status() == 200

    changed = change_password(second, "a password", "a password")
    expect changed.status() == 200 and second.get("/issues").status() == 401
    expect as_user("a").with_login(changed).get("/issues").status() == 200
    expect try_log_in("a", "a password").status() == 200
  })
}

test "of two changes of password only one works, and a login that races with them ends" {
  with_server(() => {
    (tokens, wanted) =
      ([join_unapproved("a"), log_in("a")], ["the owner's choice", "a thief's choice"])
    replies = simulate(only: [], () => tasks.map_index(3, at => {
      if at == 2 { return try_log_in("a", "a password") }
      change_password(tokens[at], "a password", wanted[at])
    }))

    expect replies[..2].count(reply => reply.status() == 200) == 1
    for at, password in wanted {
      expect try_log_in("a", password).status()
        == if replies[at].status() == 200 { 200 } else { 401 }
    }

    if replies[2].status() == 200 {
      expect as_user("a").with_login(replies[2]).get("/issues").status() == 401
    }
  })
}

test "sponsors can look up each other's names" {
  with_server(() => {
    (acme, _) = (join_approved("acme"), join_approved("globex"))
    expect acme.get("/sponsors").json_at("items") == `["acme","globex"]`
    expect anonymous().get("/sponsors").status() == 401
  })
}

fn sponsor_pages(client: TestClient, limit: Int) -> Text {
  pages(client, "/sponsors", limit).map(page => page.json_at("items")).join(" ")
}

test "a writer takes up no room on a page of sponsors" {
  with_server(() => {
    var writer = log_in("writer")
    expect sponsor_pages(writer, 1) == "[]"

    // A replaced writer's account is kept, so there's one first, one in the middle and one last.
    for at, names in [["a", "b"], ["c", "d"]] {
      for name in names { _ = join_unapproved(name) }
      kill()
      start(["WRITER_NAME=writer-{at}", "WRITER_PASSWORD=writer-{at} password"])
      writer = log_in("writer-{at}")
      _ = open_issue(writer)
    }

    expect sponsor_pages(writer, 1) == `["a"] ["b"] ["c"] ["d"]`
    expect sponsor_pages(writer, 2) == `["a","b"] ["c","d"]`
    expect sponsor_pages(writer, 3) == `["a","b","c"] ["d"]`
    expect sponsor_pages(writer, 4) == `["a","b","c","d"]`
  })
}
