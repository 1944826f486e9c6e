// Issues that close by themselves: on time, after downtime, and in a backlog.
import tasks
import server/scenarios {
  becomes_true, day, kill, move_clock, power_loss, set_disk_fault, start, wait,
}
import ./helpers {
  Small, bid, bill, close, funds, has_closed, join_approved, lineup, log_in, open_issue, own_bid,
  pause, set_campaign, stage, try_close, upload, with_key, with_server,
}

with scenarios

test "an issue closes by itself at its deadline" {
  with_server(() => {
    (writer, acme) = (log_in("writer"), join_approved("acme"))
    (issue, unsold) = (open_issue(writer), open_issue(writer))
    _ = bid(acme, issue, "2")
    move_clock(day - 1m)
    wait(50s)
    expect stage(acme, issue) == "open"

    wait(15s)
    expect acme.get("{issue}/result").text_at("outcome") == "won"
    expect writer.get("{unsold}/lineup").body == `{"slots":[]}`
  })
}

test "a new issue closes on time, whether the job was waiting for a later one or for none" {
  with_server(() => {
    writer = log_in("writer")
    if each(true, false) { _ = open_issue(writer) }
    wait(1s)
    issue = open_issue(writer, Clock.now() + 2s)
    wait(1.9s)
    expect not has_closed(writer, issue)

    wait(200ms)
    expect has_closed(writer, issue)
  })
}

// A change's time is in whole milliseconds, and a deadline needn't be.
test "an issue closes at a deadline that falls between two milliseconds" {
  with_server(() => {
    writer = log_in("writer")
    closes_at = Moment.from_ms(Clock.now().ms()) + 10s + 500us
    issue = open_issue(writer, closes_at)
    wait(11s)
    expect has_closed(writer, issue)
  })
}

test "an issue whose deadline passed while the server was down closes for good" {
  with_server(() => {
    (issue, acme) = (open_issue(log_in("writer")), join_approved("acme"))
    _ = bid(acme, issue, "2")
    power_loss()
    move_clock(day * 2)
    start([])
    expect becomes_true(5s, () => has_closed(acme, issue))
    expect acme.get("{issue}/result").text_at("outcome") == "won"

    move_clock(day * -2)
    expect bid(acme, issue, "3").status() == 409
  })
}

test "after downtime, a campaign's money goes to the issue with the earlier deadline" {
  with_server(() => {
    (writer, a) = (log_in("writer"), join_approved("a"))
    _ = set_campaign(a, "3/100/102")
    (x, y) = (open_issue(writer), open_issue(writer, Clock.now() + 1h))
    kill()
    move_clock(day * 2)
    start([])
    expect becomes_true(1s, () => has_closed(a, x))
    expect lineup(writer, y) == "a 0.50" and lineup(writer, x) == ""
    expect funds(a) == "0.00 100.00 2.00"
  })
}

test "a campaign meets due issues in order of deadline and then of opening, whoever closes them" {
  with_server(() => {
    (writer, a, deadline) =
      (log_in("writer"), join_approved("a"), Moment.from_ms(Clock.now().ms()) + 1h)
    _ = set_campaign(a, "3/100/250")
    due = [2us, 2us, 2us, 1us].map(offset => open_issue(writer, deadline + offset))
    move_clock(day)
    if each(true, false) { expect close(writer, due[2]) == "" } else { start([]) }
    wait(1s)
    expect own_bid(a, due[3]) == "3.00 100.00" and own_bid(a, due[0]) == "3.00 100.00"
    expect own_bid(a, due[1]) == "3.00 50.00" and a.get("{due[2]}/result").status() == 404
  })
}

// Moving the clock doesn't wake the job, so the issues are due but still open.
test "the issues that are due close before a campaign changes, or another issue closes" {
  with_server(() => {
    (writer, a) = (log_in("writer"), join_approved("a"))
    (due, later) =
      ([open_issue(writer), open_issue(writer)], open_issue(writer, Clock.now() + day * 2))
    _ = set_campaign(a, "3/100/250")
    move_clock(day)
    for issue in due { expect stage(a, issue) == "open" }

    reply = match each(0..3) {
      0 => set_campaign(a, "4/100/250")
      1 => pause(a)
      else => try_close(with_key(writer, "close"), later)
    }

    expect reply.status() == 200
    for issue in due {
      expect has_closed(a, issue) and own_bid(a, issue) == "3.00 100.00"
    }
  })
}

// Moving the clock doesn't wake the job, so the second issue is due but still open.
test "a count that's uploaded before a due issue has closed frees money for it" {
  with_server(() => {
    (writer, a) = (log_in("writer"), join_approved("a"))
    _ = set_campaign(a, "3/100/100")
    (x, y) = (open_issue(writer), open_issue(writer))
    _ = close(writer, x)
    move_clock(day)
    expect stage(a, y) == "open"
    expect bill(writer, x, "[40]") == "40 20.00 1"
    expect becomes_true(15s, () => has_closed(a, y))
    expect own_bid(a, y) == "3.00 80.00"
  })
}

test "whatever fails, due issues close in order with the campaigns as they were" {
  set_time_limit(5m)
  with_server(() => {
    (writer, a, b) = (log_in("writer"), join_approved("a"), join_approved("b"))
    _ = set_campaign(a, "3/100/150")
    (x, y) = (open_issue(writer), open_issue(writer, Clock.now() + 1h))
    move_clock(day)

    // A date that jumps back to before a deadline looks just like a request that came in time.
    simulate(except: [:clock_jump], () => {
      _ = tasks.map_index(2, at => if at == 0 { pause(a) } else { set_campaign(b, "9/100/250") })
      _ = upload(writer, y, "[200]")
    })

    expect becomes_true(2m, () => has_closed(a, x))
    for issue in [x, y] { expect lineup(writer, issue) == "a 0.50" }
    expect own_bid(a, y) == "3.00 100.00" and own_bid(a, x) == "3.00 50.00"
    expect bill(writer, y, "[200]") == "200 100.00 1" and funds(a) == "100.00 50.00 0.00"
  })
}

test "after a full disk, the overdue issues all close as soon as the first does" {
  with_server(() => {
    (writer, a, first_deadline) = (log_in("writer"), join_approved("a"), Clock.now() + 1m)
    _ = set_campaign(a, "3/100/150")
    due = List.filled_by(13, at => open_issue(writer, first_deadline + 10s * at))
    set_disk_fault(:full)
    wait(1m + 120s + 100s)
    expect not has_closed(a, due[0])

    set_disk_fault(:ok)
    expect becomes_true(1m, () => has_closed(a, due[0]))
    expect becomes_true(2s, () => due.all(issue => has_closed(a, issue)))
    for at, issue in due {
      expect lineup(writer, issue) == if at < 2 { "a 0.50" } else { "" }
    }

    expect own_bid(a, due[0]) == "3.00 100.00" and own_bid(a, due[1]) == "3.00 50.00"
    expect funds(a) == "0.00 150.00 0.00"
  })
}

// The ways that an issue can be left open past its deadline.
type Holdup = full_disk | downtime | clock_jump

// The issues open in any order of deadline, and may share one. The campaign's money runs short at
// the one that closes last.
test "however a backlog arose, it closes in order, and none waits once the first has closed" (
  deadlines: [Small; 6],
  overdue: Small,
) {
  set_time_limit(5m)
  (holdup, writer_closes_first) = (each(Holdup.all), each(false, true))
  with_server(() => {
    (writer, a, soon) = (log_in("writer"), join_approved("a"), Clock.now() + 1m)
    _ = set_campaign(a, "3/100/550")
    opened = deadlines.map(offset => (offset, open_issue(writer, soon + 7s * offset)))
    due = opened.sorted_by(((offset, _)) => offset).map(((_, issue)) => issue)
    later = open_issue(writer)
    length = 125s + 13s * overdue
    match holdup {
      :full_disk => {
        set_disk_fault(:full)
        wait(length)
        set_disk_fault(:ok)
      }
      :downtime => {
        kill()
        wait(length)
        start([])
      }
      :clock_jump => move_clock(length)
    }

    if writer_closes_first { _ = try_close(writer, due[0]) }
    expect becomes_true(11s, () => has_closed(a, due[0]))
    expect becomes_true(1s, () => due.all(issue => has_closed(a, issue)))
    expect due.map(issue => own_bid(a, issue))
      == List<Text>.filled(5, "3.00 100.00") + ["3.00 50.00"]
    expect not has_closed(a, later)
  })
}

test "whatever fails as the job closes a backlog, it finishes with no request" {
  set_time_limit(5m)
  with_server(() => {
    (writer, a, deadline) = (log_in("writer"), join_approved("a"), Clock.now() + 5s)
    _ = set_campaign(a, "3/100/150")
    due = List.filled_by(3, _ => open_issue(writer, deadline))

    // After a date that jumps back, the issues would rightly stay open.
    simulate(except: [:clock_jump], () => wait(6s))
    expect becomes_true(11s, () => due.all(issue => has_closed(a, issue)))
    expect own_bid(a, due[0]) == "3.00 100.00" and own_bid(a, due[1]) == "3.00 50.00"
    expect funds(a) == "0.00 150.00 0.00"
  })
}
