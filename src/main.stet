// A service that auctions the sponsor slots in a newsletter's issues.
//
// What must never happen, and what stops it. NOTES.md has the rules in a sponsor's words.
// - An issue's title or deadline changes, or someone changes another's bid, or any bid after
//   closing. rules.stet proves that no change does.
// - A new issue's title is blank or has a control character. rules.stet rules that out.
// - Anyone but the writer changes a reserve, or it changes once bidding has ended, or a bid that's
//   under it at closing wins, excludes a bid or sets a price. rules.stet proves that no change
//   does.
// - Anyone but the writer changes who is approved, or an unapproved sponsor bids, wins, excludes a
//   bid or sets a price. rules.stet proves that no change does.
// - A price is over the bid, under the reserve or more than was needed, competitors share an issue,
//   or a slot goes to the wrong bid or to none. rules.stet proves that no closing does that.
// - A winner's invoice is missing, over its budget or short. rules.stet proves that none is, and
//   `invoices.save_invoices` that a count that's sent again bills all that it can.
// - A sponsor is billed twice for an issue, or its clicks count twice. An invoice's key is its
//   issue and its sponsor, and `access.click_history` is proved to count each one once.
// - Someone else sets or pauses a campaign, or its bid has other terms. rules.stet proves that no
//   change does. That bid is saved like any other, so the rest of this list covers it.
// - A campaign's invoices and holds pass its total budget. Campaign's type keeps its totals within
//   that, and rules.stet proves that they're what its wins add up to (ledger.stet).
// - A campaign changes between an issue's deadline and its closing, or due issues close out of
//   order. rules.stet proves that no change does.
// - A due issue waits behind one that has closed. deadlines.stet only ever waits for the first in
//   line, and main.tests draws backlogs of every kind.
// - Someone learns more of another's bid or campaign than NOTES.md allows. The claims below limit
//   who opens one, privacy.stet proves that no GET's answer uses one, and two-world tests cover the
//   rest.
// - An unapproved sponsor learns the others' names or clicks. access.stet is proved to refuse it
//   the list and its estimate, and main.tests tries every GET as one.
// - A replaced password or writer works again, or a password is reset. The claims below rule out
//   the calls that would do it, and main.tests tries every password and token that there has been.
// - The server runs with a WRITER_NAME that isn't a present writer's. `set_up_writer` looks the
//   name up before anything is served, and main.tests tries every kind of start.
// - A sponsor fills the store by repeating a request. Its writes save no idempotency key, and
//   main.tests checks that none of them leaves a row behind.

import cores
import settings
import system
import server/account
import server/auth
import server/config
import server/http
import server/members
import server/private_rows
import server/saved_state
import ./access
import ./accounts
import ./approvals
import ./bids
import ./campaigns
import ./closing
import ./deadlines
import ./invoices
import ./issues
import ./privacy
import ./state { database, writer_role }

// These are the only ways to look inside a private row, short of testing a guess with `==`. Any
// code can search an index, so nothing from inside a row may go into one.
claim never uses private_rows.Private.read_for_index

claim never uses private_rows.read_as except [
  access.sponsor_for,
  access.sponsor_in,
  access.unsealed_bids,
  access.campaign,
  access.click_history,
  access.placements,
  access.invoices,
  access.invoice,
  state.State.rules,
]

claim never uses access.unsealed_bids except [closing.close]
claim never uses access.campaign except [closing.close, invoices.save_invoices]
claim never uses access.click_history except [closing.close, access.Sponsor.expected_clicks]

// A reset would open a sponsor's sealed bids, and the rest could bring a replaced writer back.
claim never uses members.set_password
claim never uses members.enable
claim never uses members.set_role
claim never uses members.remove_account
claim never uses members.allowed_by_app except [disable_other_writers]

fn add_routes(edit router: http.Router<Text>) {
  accounts.add_routes(edit router)
  approvals.add_routes(edit router)
  issues.add_routes(edit router)
  bids.add_routes(edit router)
  campaigns.add_routes(edit router)
  deadlines.add_routes(edit router)
  closing.add_routes(edit router)
  invoices.add_routes(edit router)
  router.health("/healthz", () => true)
}

fn sign_in(request: http.SignInRequest) -> auth.SignIn<Text> {
  members.identify_caller(request, database.members())
}

// The first start has to add the writer, before a sponsor can sign up and take that name. Any start
// with a name fails unless it's then a present writer's.
fn set_up_writer() {
  name = settings.text("WRITER_NAME") else {
    if not database.members().list(limit: 1).items.is_empty() { return }
    fail settings.invalid("WRITER_NAME", "it has to be set the first time that the server starts")
  }

  if database.members().by_name(name) is none { add_writer() }
  member = database.members().by_name(name) else fail settings.invalid(
    "WRITER_NAME",
    "its account couldn't be added, as the log says above",
  )

  if member.role < writer_role {
    fail settings.invalid("WRITER_NAME", "a sponsor has that name")
  }

  if member.disabled {
    fail settings.invalid("WRITER_NAME", "that writer was replaced for good")
  }
}

// This replaces any earlier writer in the same change, so that a crash can't leave both.
fn add_writer() {
  // This fails for a bad password, where the next call would only log a warning.
  _ = account.hash_env_password("WRITER_PASSWORD", account.PasswordRules {})
  members.add_admin_from_env_with(
    "WRITER_NAME",
    "WRITER_PASSWORD",
    database,
    role: writer_role,
    (draft, writer) => { disable_other_writers(edit draft.tx, writer.id) },
  )
}

// They keep their names and roles, so that nobody takes a name again or lists one as a sponsor.
fn disable_other_writers(edit tx: saved_state.Tx, writer_id: Str) {
  for member in tx.members.list().items {
    if member.role >= writer_role and member.id != writer_id {
      members.disable(edit tx, member.id, members.allowed_by_app(), database)
    }
  }
}

// HOSTS lists the names that the server answers to, and DATA is the folder for its data.
fn main() {
  system.private_file_modes()  // so that this machine's other users can't read what it saves
  host = settings.host("HOST") else "127.0.0.1"
  port = settings.port("PORT") else 8080
  http_config = http.Config {
    max_body: 65_536,
    staff_role: writer_role,
    logged_params: ["id"],  // The log shows each write's :id, so it mustn't be a secret.
  }

  // Check the settings first, since opening the data may upgrade it, and that can't be undone.
  http_config.validate(host)
  with saved_state.Store = database.open() {
    set_up_writer()
    approvals.approve_earlier_sponsors()
    cores.each(config.core_count(port), _ => {
      http.serve(
        host,
        port,
        http_config,
        sign_in,
        http.coded_errors,
        add_routes,
        store: database.upkeep(),
      )
    })
  }
}
