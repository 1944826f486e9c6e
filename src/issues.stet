// The routes for the newsletter's issues.
import error
import json { Json }
import server/http { Created, Reply, Request, Response, SignedIn, Staff }
import server/verbs { Verbs }
import ./money { Price }
import ./paging { Listing, Wanted }
import ./state { State, database, is_readable, Issue, Stage, Title }

pub fn add_routes(edit router: http.Router<Text>) {
  router.write("POST /issues", create)
  router.read("GET /issues", list)
  router.read("GET /issues/:id", show)
  router.write("PUT /issues/:id/reserve", change_reserve)
}

pub data IssueResponse is Json {
  id: Text,
  title: Text,
  reserve: Price,
  closes_at: Moment,
  stage: Stage,
}

fn response_for(id: Str, issue: Issue) -> IssueResponse {
  Issue { title, reserve, closes_at, stage } = issue
  IssueResponse { id, title, reserve, closes_at, stage }
}

type NewTitle = Title where is_readable(it), "can't be blank or have a control character"

data NewIssue is Json { title: NewTitle, reserve: Price, closes_at: Moment }

fn create(writer: Staff<Text>, request: Request, new: NewIssue) -> Response {
  database.write(request, writer, (state, tx) => {
    if new.closes_at <= tx.now {
      fail error.bad_request("closes_at has to be in the future", code: "closes_in_past")
    }

    id = tx.new_id()
    issue = Issue { title: new.title, reserve: new.reserve, closes_at: new.closes_at }
    state.issues.insert(id, issue)
    Created(response_for(id, issue)).respond()
  })
}

fn list(_: SignedIn<Text>, request: Request, wanted: Wanted) -> Listing<IssueResponse> {
  database.read(request, state => newest_first(state, wanted))
}

pub fn newest_first(state: State, wanted: Wanted) -> Listing<IssueResponse> {
  rows = state.issues.all().reversed()
  page = rows.page(wanted.from, wanted.limit, (id, issue) => response_for(id, issue))
  Listing { items: page.items, next: page.next }
}

fn show(_: SignedIn<Text>, request: Request, id: Str) -> IssueResponse {
  database.read(request, state => find(state, id))
}

pub fn find(state: State, id: Str) -> IssueResponse {
  response_for(id, error.found(state.issues.get(id)))
}

pub fn issue_taking_bids(state: State, id: Str, now: Moment) -> Issue {
  issue = error.found(state.issues.get(id))
  if not issue.takes_bids(now) { fail error.conflict("bidding has closed", code: "closed") }
  issue
}

data NewReserve is Json { reserve: Price }

fn change_reserve(writer: Staff<Text>, request: Request, id: Str, new: NewReserve) -> Response {
  database.write(request, writer, (state, tx) => {
    save_reserve(edit state, tx.now, id, new.reserve)
    http.json_of(200, find(state, id))
  })
}

// This doesn't look at the bids, since a refusal or a warning would give them away. Closing passes
// over any that are under the reserve by then.
fn save_reserve(edit state: State, now: Moment, id: Str, reserve: Price) {
  // It's refused only if the issue doesn't take bids, and nothing but that one reserve changes.
  claim succeeds
    == ((old state).issues.row(id) is some(was) and was.stage is :open and now < was.closes_at)
  claim if succeeds {
    (old state).issues.row(id) is some(was) and state.issues.row(id) == Issue { ..was, reserve }
  }

  claim every other: Text {
    if fails or other != id { state.issues.row(other) == (old state).issues.row(other) }
  }

  claim identical(state, State { ..old state, issues: state.issues })

  issue = issue_taking_bids(state, id, now)
  state.issues.put(id, Issue { ..issue, reserve })
}
