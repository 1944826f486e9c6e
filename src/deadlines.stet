// When issues close. Those whose deadlines have passed close first, in order. A job does that on
// time, and a write that has to come after them closes any that the job hasn't reached.
import backoff
import error
import tasks
import server/http { Request, Response, Staff }
import server/rules
import server/saved_state { Author, Edit }
import server/verbs { Verbs }
import ./closing
import ./state { database, Deadline, State }

pub fn add_routes(edit router: http.Router<Text>) {
  router.write("POST /issues/:id/close", close_now)
  router.background(() => close_on_time())
}

// Each issue gets a change of its own, since a backlog could be too much for one.
fn close_first_due() {
  database.change(rules.no_caller(), (state, tx) => {
    if state.first_due(tx.now) is some(id) { closing.close(edit state, id) }
  })
}

// This is like `database.write`, but it first closes every issue that's due.
pub fn write_after_due_issues(
  request: Request,
  by: any Author,
  change: Edit<State, Response>,
) -> Response {
  write_when_ready(request, by, (state, tx) => {
    if state.first_due(tx.now) is none { change(edit state, edit tx) } else { none }
  })
}

// The issue may itself be due, so this only waits for those that are ahead of it.
fn close_now(writer: Staff<Text>, request: Request, id: Str) -> Response {
  write_when_ready(request, writer, (state, tx) => {
    if state.first_due(tx.now) is some(first) and first != id { return none }
    closing.close(edit state, id)
    http.json_of(200, closing.lineup(writer, state, id))
  })
}

// Each time that `attempt` returns none, this closes the first due issue and tries again.
fn write_when_ready(request: Request, by: any Author, attempt: Edit<State, Response?>) -> Response {
  // A write can only be given up with an Error. No client is sent this one.
  too_soon = error.conflict("another issue has to close first", code: "issue_due")
  loop {
    return database.write(request, by, (state, tx) => {
      if attempt(edit state, edit tx) is some(response) { return response }
      tx.rollback()  // so that the request may write again
      fail too_soon
    }) catch refusal {
      if refusal.code != too_soon.code { fail refusal }
      close_first_due()
      continue
    }
  }
}

// This bounds how long a jump of the clock, or a disk that works again, goes unnoticed.
const longest_wait = 10s

// The job. `jobs.when_due` doesn't suit it, because that retries each row on a timer of its own,
// and these have to close in order with no wait between.
fn close_on_time() {
  var failures = 0
  while tasks.may_wait() {
    next = database.state().next_deadline()
    time_left = if next is some((_, closes_at)) { closes_at - Clock.now() } else { longest_wait }
    if time_left > 0s or try_to_close() {
      failures = 0

      // A change's time is in whole milliseconds, so it may not have reached the deadline yet.
      wait_while_next_is(next, min(max(time_left, 1ms), longest_wait))
    } else {
      failures += 1
      wait_while_next_is(next, backoff.delay_after(failures, 1s, longest_wait))
    }
  }
}

// Returns false if the closing failed, panicked or was stopped by a limit.
fn try_to_close() -> Bool {
  tasks.isolated(() => close_first_due()) catch e {
    Log.line("an issue is due and couldn't close, so it will be tried again: {e}")
    return false
  }

  true
}

// This returns at once if that issue has closed, whoever closed it, or an earlier one has opened.
fn wait_while_next_is(next: Deadline?, at_most: Duration) {
  until = Clock.monotonic() + at_most
  while database.state().next_deadline() == next {
    news = database.watch(state => state.next_deadline() != next)
    if not news.key.wait_until(until - Clock.monotonic(), () => news.is_due()) { return }
  }
}
