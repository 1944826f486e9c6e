// Opening issues, and listing them.
import json
import server/scenarios { anonymous, day, kill, start }
import ./helpers {
  join_approved, listed, log_in, open_issue, refusal, try_open_issue, with_key, with_server,
}

with scenarios

test "only the writer opens an issue" {
  with_server(() => {
    expect try_open_issue(anonymous()).status() == 401
    expect try_open_issue(join_approved("acme")).status() == 403

    opened = try_open_issue(log_in("writer"))
    expect opened.status() == 201 and opened.json_at("reserve") == "0.50"
  })
}

test "an issue needs a reserve in whole cents and a deadline in the future" {
  with_server(() => {
    writer = log_in("writer")
    for reserve in ["0", "-1", "0.005", "10000.01"] {
      expect try_open_issue(writer, reserve: reserve).status() == 400
    }

    late = try_open_issue(writer, Clock.now() - 1ms)
    expect refusal(late) == "400 closes_in_past"
  })
}

test "the writer can retry under a key without opening a second issue" {
  with_server(() => {
    (writer, closes_at) = (log_in("writer"), Clock.now() + day)
    for _ in 0..2 {
      expect try_open_issue(with_key(writer, "spring"), closes_at).status() == 201
    }

    expect writer.get("/issues").int_at("items.size") == 1
  })
}

test "a blank or unprintable title is refused like an empty one" {
  with_server(() => {
    writer = log_in("writer")
    empty = try_open_issue(writer, title_json: `""`)
    expect empty.status() == 400
    for title in [
      `"   "`,
      `"\u00a0\u3000"`,
      `"a\nb"`,
      `"a\tb"`,
      `"a\u0000b"`,
      `"\u001b[2J"`,
      `"a\u0085"`,
    ] {
      expect refusal(try_open_issue(writer, title_json: title)) == refusal(empty)
    }

    expect writer.get("/issues").int_at("items.size") == 0
    for title in [" Spring ", "Été 🌞"] {
      opened = try_open_issue(writer, title_json: json.quote(title))
      expect opened.status() == 201
      expect writer.get("/issues/{opened.text_at("id")}").text_at("title") == title
    }
  })
}

// Unicode's White_Space.
fn is_white(code: Int) -> Bool {
  code is 9..=13 | 0x20 | 0x85 | 0xa0 | 0x1680 | 0x2000..=0x200a | 0x2028 | 0x2029 | 0x202f | 0x205f
    | 0x3000
}

fn is_control(code: Int) -> Bool { code is 0..=0x1f | 0x7f..=0x9f }

// These ranges have all of both kinds, with their neighbors and the characters that have no width.
const odd_ranges = [
  (0, 0xa1),
  (0x167f, 0x1681),
  (0x1fff, 0x2061),
  (0x2fff, 0x3001),
  (0xfeff, 0xfeff),
]

test "a title is saved as it was sent, unless it's all white space or has a control character" {
  with_server(() => {
    writer = log_in("writer")
    (first, last) = each(odd_ranges)
    for code in first..=last {
      odd = Char.of(u32(code)) else panic("it's a character")
      for (title, is_blank) in [
        ("{odd}", is_white(code)),
        (" {odd} ", is_white(code)),
        ("a{odd}", false),
      ] {
        opened = try_open_issue(writer, title_json: json.quote(title))
        expect opened.status() == if is_blank or is_control(code) { 400 } else { 201 }
        if opened.status() == 201 { expect opened.text_at("title") == title }
      }
    }
  })
}

test "issues are listed in pages, newest first, and survive a crash" {
  with_server(() => {
    (writer, acme) = (log_in("writer"), join_approved("acme"))
    (older, newer) = (open_issue(writer), open_issue(writer))
    kill()
    start([])

    first = acme.get("/issues?limit=1")
    expect newer.ends_with(first.text_at("items.0.id"))
    second = acme.get("/issues?limit=1&from={first.text_at("next")}")
    expect older.ends_with(second.text_at("items.0.id")) and second.json_at("next") == "null"
  })
}

test "a page has 50 issues, unless it's asked for 1 to 200" {
  with_server(() => {
    writer = log_in("writer")
    newest_first = List.filled_by(51, _ => try_open_issue(writer).text_at("id")).reversed()
    first = writer.get("/issues")
    expect listed(first, "items", "id") == newest_first[..50]
    last = writer.get("/issues?from={first.text_at("next")}")
    expect listed(last, "items", "id") == newest_first[50..] and last.json_at("next") == "null"

    expect listed(writer.get("/issues?limit=200"), "items", "id") == newest_first
    for limit in [0, 201] { expect writer.get("/issues?limit={limit}").status() == 400 }
  })
}
