// The job that closes issues at their deadlines. `jobs.when_due` doesn't suit it, because that
// retries each row on a timer of its own, and these have to close in order with no wait between.
import backoff
import tasks
import ./closing
import ./state { database, State }

// This bounds how long a jump of the clock, or a disk that works again, goes unnoticed.
const longest_wait = 10s

// The id and the deadline of the open issue whose deadline is the earliest.
type Next = (Text, Moment)

fn next_in(state: State) -> Next? {
  (id, issue) = try state.issues.all_by(it => it.closes).limit(1).to_list().first()
  (id, issue.closes_at)
}

pub fn close_issues() {
  var failures = 0
  while tasks.may_wait() {
    next = next_in(database.state())
    time_left = if next is some((_, closes_at)) { closes_at - Clock.now() } else { longest_wait }
    if time_left > 0s or try_to_close() {
      failures = 0

      // A change's time is in whole milliseconds, so it may not have reached the deadline yet.
      wait_while_next_is(next, min(max(time_left, 1ms), longest_wait))
    } else {
      failures += 1
      wait_while_next_is(next, backoff.delay_after(failures, 1s, longest_wait))
    }
  }
}

// Returns false if the closing failed, panicked or was stopped by a limit.
fn try_to_close() -> Bool {
  tasks.isolated(() => closing.close_first_due()) catch e {
    Log.line("an issue is due and couldn't close, so it will be tried again: {e}")
    return false
  }

  true
}

// This returns at once if that issue has closed, whoever closed it, or an earlier one has opened.
fn wait_while_next_is(next: Next?, at_most: Duration) {
  until = Clock.monotonic() + at_most
  while next_in(database.state()) == next {
    news = database.watch(state => next_in(state) != next)
    if not news.key.wait_until(until - Clock.monotonic(), () => news.is_due()) { return }
  }
}
