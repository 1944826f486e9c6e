// A service that auctions the sponsor slots in a newsletter's issues.
//
// What must never happen, and what stops it. NOTES.md has the rules in a sponsor's words. Where a
// line names a file in rules/, that file proves that no change to the data does it.
//
// Accounts and approval
// - A replaced password or writer works again, or a password is reset. The claims below rule out
//   the calls that would do it, and scenes/writers.tests tries every password and token that there
//   has been.
// - The server runs with a WRITER_NAME that isn't a present writer's. `writers.set_up` looks the
//   name up before anything is served, and scenes/writers.tests tries every kind of start.
// - Anyone but the writer changes who is approved, or an unapproved sponsor bids or wins
//   (rules/approvals.stet).
// - A sponsor fills the store by repeating a request. Its writes save no idempotency key, and
//   main.tests checks that none of them leaves a row behind.
//
// Issues
// - A new issue's title is blank or has a control character, or an issue's title or deadline
//   changes (rules/issues.stet).
// - Anyone but the writer changes a reserve, or it changes once bidding has ended
//   (rules/issues.stet).
// - Due issues close out of order (rules/issues.stet).
// - A due issue waits behind one that has closed. deadlines.stet only ever waits for the first in
//   line, and scenes/deadlines.tests draws backlogs of every kind.
//
// Bids and the auction
// - Someone changes another's bid, or any bid after closing (rules/bids.stet).
// - A price is over the bid, under the reserve or more than was needed, competitors share an issue,
//   or a slot goes to the wrong bid or to none (rules/slots.stet).
// - A bid wins, excludes a bid or sets a price, though at closing it's under the reserve or its
//   sponsor is unapproved (rules/slots.stet).
//
// Invoices
// - A winner's invoice is missing, over its budget or short (rules/invoices.stet).
//   `invoices.save_invoices` is also proved to bill all that it can of a count that's sent again.
// - A sponsor is billed twice for an issue, or its clicks count twice. An invoice's key is its
//   issue and its sponsor, and `access.click_history` is proved to count each one once.
//
// Campaigns
// - Someone else sets or pauses a campaign, or it changes between an issue's deadline and its
//   closing (rules/campaigns.stet).
// - A campaign's bid has other terms (rules/bids.stet). That bid is saved like any other, so the
//   rest of this list covers it.
// - A campaign's invoices and holds pass its total budget. Campaign's type keeps its totals within
//   that, and rules.stet proves that they're what its wins add up to (ledger.stet).
//
// Secrecy
// - Someone learns more of another's bid or campaign than NOTES.md allows. The claims below limit
//   who opens one, privacy.stet proves that no GET's answer uses one, and scenes/secrecy.tests
//   covers the rest.
// - An unapproved sponsor learns the others' names or clicks. access.stet is proved to refuse it
//   the list and its estimate, and scenes/approvals.tests tries every GET as one.

import cores
import settings
import system
import server/auth
import server/config
import server/http
import server/members
import server/private_rows
import server/saved_state
import ./access
import ./accounts
import ./approvals
import ./bids
import ./campaigns
import ./closing
import ./deadlines
import ./invoices
import ./issues
import ./privacy
import ./state { database, writer_role }
import ./writers

// These are the only ways to look inside a private row, short of testing a guess with `==`. Any
// code can search an index, so nothing from inside a row may go into one.
claim never uses private_rows.Private.read_for_index

claim never uses private_rows.read_as except [
  access.sponsor_for,
  access.sponsor_in,
  access.unsealed_bids,
  access.campaign,
  access.click_history,
  access.placements,
  access.invoices,
  access.invoice,
  state.State.rules,
]

claim never uses access.unsealed_bids except [closing.close]
claim never uses access.campaign except [closing.close, invoices.save_invoices]
claim never uses access.click_history except [closing.close, access.Sponsor.expected_clicks]

// A reset would open a sponsor's sealed bids, and the rest could bring a replaced writer back.
claim never uses members.set_password
claim never uses members.enable
claim never uses members.set_role
claim never uses members.remove_account
claim never uses members.allowed_by_app except [writers.disable_other_writers]

fn add_routes(edit router: http.Router<Text>) {
  accounts.add_routes(edit router)
  approvals.add_routes(edit router)
  issues.add_routes(edit router)
  bids.add_routes(edit router)
  campaigns.add_routes(edit router)
  deadlines.add_routes(edit router)
  closing.add_routes(edit router)
  invoices.add_routes(edit router)
  router.health("/healthz", () => true)
}

fn sign_in(request: http.SignInRequest) -> auth.SignIn<Text> {
  members.identify_caller(request, database.members())
}

// HOSTS lists the names that the server answers to, and DATA is the folder for its data.
fn main() {
  system.private_file_modes()  // so that this machine's other users can't read what it saves
  host = settings.host("HOST") else "127.0.0.1"
  port = settings.port("PORT") else 8080
  http_config = http.Config {
    max_body: 65_536,
    staff_role: writer_role,
    logged_params: ["id"],  // The log shows each write's :id, so it mustn't be a secret.
  }

  // Opening the data may upgrade it, which can't be undone, so check what we can before that. The
  // writer's settings have to wait, since whether they're valid depends on the saved accounts.
  http_config.validate(host)
  with saved_state.Store = database.open() {
    writers.set_up()
    approvals.approve_earlier_sponsors()
    cores.each(config.core_count(port), _ => {
      http.serve(
        host,
        port,
        http_config,
        sign_in,
        http.coded_errors,
        add_routes,
        store: database.upkeep(),
      )
    })
  }
}
