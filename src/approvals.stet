// The writer's choice of which sponsors may bid.
import error
import json { Json }
import server/http { Request, Response, Staff }
import server/members { Member }
import server/rules
import server/verbs { Verbs }
import ./accounts
import ./bid { SponsorName }
import ./paging { Listing, Wanted }
import ./state { database, State, writer_role }

pub fn add_routes(edit router: http.Router<Text>) {
  router.write("PUT /sponsors/:name/approval", decide)
  router.read("GET /approvals", list)
}

data Decision is Json { approved: Bool }

pub data Approval is Json { name: Text, approved: Bool }

fn decide(
  writer: Staff<Text>,
  request: Request,
  name: SponsorName,
  decision: Decision,
) -> Response {
  database.write(request, writer, (state, tx) => {
    member = error.found(tx.members.by_name(name))
    if member.role >= writer_role { fail error.not_found() }
    if decision.approved {
      state.approved.put(member.id, ())
    } else {
      state.approved.remove(member.id)
    }

    http.json_of(200, Approval { name, approved: decision.approved })
  })
}

fn list(writer: Staff<Text>, request: Request, wanted: Wanted) -> Listing<Approval> {
  sponsors = accounts.sponsors(wanted)
  database.read(request, state => approvals_of(writer, state, sponsors))
}

pub fn approvals_of(_: Staff<Text>, state: State, sponsors: Listing<Member>) -> Listing<Approval> {
  items = sponsors.items.map(sponsor => {
    Approval { name: sponsor.name, approved: state.approved.has(sponsor.id) }
  })

  Listing { items, next: sponsors.next }
}

// Sponsors in data from before there were approvals start approved. New data has no sponsors yet,
// so there this only saves that it's been done.
pub fn approve_earlier_sponsors() {
  database.change(rules.no_caller(), (state, tx) => {
    if state.has_approvals { return }
    state.has_approvals = true
    for member in tx.members.list().items {
      if member.role < writer_role { state.approved.put(member.id, ()) }
    }
  })
}
