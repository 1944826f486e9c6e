// Signing up, logging in and changing a password. Accounts can't be renamed or deleted, because
// invoices and other sponsors' lists of competitors refer to them by name.
import json { Json }
import server/account
import server/http { Anyone, NoLimit, Request, Response, SignedIn }
import server/members { Member }
import server/rules
import server/saved_state { Tx }
import server/verbs { Verbs }
import ./access
import ./bid { SponsorName }
import ./paging { Listing, Wanted }
import ./state { database, writer_role }

pub fn add_routes(edit router: http.Router<Text>) {
  router.read("GET /sponsors", list_sponsors)
  router.write("POST /logout", log_out)

  // These hash a password, so they get a longer time limit.
  router.with(members.slow, group => {
    group.write("POST /join", join)
    group.write("POST /login", log_in)
    group.write("POST /password", change_password)
  })
}

// A sponsor's writes are made as this. The store would keep each idempotency key in memory for a
// day, so strangers could fill it by sending their requests over and over. A bid or a campaign
// needs no key, since a repeat only replaces it.
pub fn without_key(caller: SignedIn<Text>) -> rules.Actor<Text> {
  rules.caller(caller).ignore_idempotency_key()
}

// The name of the account that a change is for.
pub fn caller_name(tx: Tx) -> Text {
  member = tx.members.get(tx.user_id) else panic("whoever is signed in is a member")
  member.name
}

data Join is Json { name: SponsorName, password: account.Password }

// server/members limits the rate of these two itself.
fn join(_: Anyone<NoLimit>, request: Request, new: Join) -> Response {
  login = members.Login(new.name, new.password)
  members.sign_up_and_log_in(request, login, database, (_, member) => {
    member.to_member().to_response(201)
  })
}

fn log_in(_: Anyone<NoLimit>, request: Request) -> Response {
  members.log_in_by_name(request, database)
}

fn log_out(caller: SignedIn<Text>, request: Request) -> Response {
  members.log_out(request, caller, database)
}

data PasswordChange is Json { old_password: account.Password, new_password: account.Password }

// This ends all of the account's sessions, and adds a new one's token to the response.
fn change_password(caller: SignedIn<Text>, request: Request, change: PasswordChange) -> Response {
  PasswordChange { old_password, new_password } = change
  members.new_password(request, caller, old_password, new_password, database, (_, member) => {
    member.to_response()
  })
}

// Sponsors need this to find the names that their competitors go by.
fn list_sponsors(caller: SignedIn<Text>, request: Request, wanted: Wanted) -> Listing<Text> {
  page = sponsors(wanted)
  names = database.read(request, state => access.sponsor_names(caller, state, page.items))
  Listing { items: names, next: page.next }
}

// The writer is a member too, so this reads one member at a time, and ends a page only at a sponsor
// that doesn't fit on it.
pub fn sponsors(wanted: Wanted) -> Listing<Member> {
  everyone = database.members()
  var items = List<Member>(), cursor = copy wanted.from
  loop {
    page = everyone.list(after: cursor, limit: 1)
    if page.items.first() is some(member) and member.role < writer_role {
      if items.size == wanted.limit { return Listing { items, next: cursor } }
      items.push(member)
    }

    cursor = page.next else return Listing { items, next: none }
  }
}
