// Proves that no function that answers a GET depends on another sponsor's saved bid, slot or
// campaign, or, for an unapproved sponsor, on another's invoice. Nothing calls this code, and it
// doesn't see the handlers around those functions. They're tested in scenes/secrecy.tests and
// scenes/approvals.tests. What closing and invoicing copy out of a bid is tested in the first of
// those, and in auction.tests.
import error
import server/http { SignedIn, Staff }
import server/members { Member }
import server/private_rows { Private }
import ./access
import ./approvals
import ./bid { Bid }
import ./bids
import ./campaign { Campaign }
import ./campaigns
import ./closing
import ./invoices
import ./issues
import ./paging { Listing, Wanted }
import ./state { Invoice, Placement, RowKey, State }

// Every GET route that reads the State, with its inputs. Add a case for each new one.
pub type Get =
  | sponsor_names(List<Member>)
  | issue_list(Wanted)
  | issue(Text)
  | own_terms(Text)
  | own_estimate
  | own_campaign
  | own_result(Text)
  | own_invoices(Wanted)
  | lineup(Staff<Text>, Text)
  | issue_invoices(Staff<Text>, Text)
  | approvals(Staff<Text>, Listing<Member>)

type Reply =
  | sponsor_names(List<Text>)
  | issue_list(Listing<issues.IssueResponse>)
  | issue(issues.IssueResponse)
  | own_terms(bids.Terms)
  | own_estimate(bids.Estimate)
  | own_campaign(campaigns.CampaignResponse)
  | own_result(closing.Outcome)
  | own_invoices(Listing<invoices.InvoiceResponse>)
  | lineup(closing.Lineup)
  | issue_invoices(invoices.IssueInvoices)
  | approvals(Listing<approvals.Approval>)
  | refused(error.Error)

fn reply_to(caller: SignedIn<Text>, state: State, get: Get) -> Reply {
  match get {
    :sponsor_names(sponsors) => Reply.sponsor_names(access.sponsor_names(caller, state, sponsors))
    :issue_list(wanted) => :issue_list(issues.newest_first(state, wanted))
    :issue(id) => :issue(issues.find(state, id))
    :own_terms(id) => :own_terms(bids.own_terms(caller, state, id))
    :own_estimate => :own_estimate(bids.own_estimate(caller, state))
    :own_campaign => :own_campaign(campaigns.own_campaign(caller, state))
    :own_result(id) => :own_result(closing.own_result(caller, state, id))
    :own_invoices(wanted) => :own_invoices(invoices.own_invoices(caller, state, wanted))
    :lineup(writer, id) => :lineup(closing.lineup(writer, state, id))
    :issue_invoices(writer, id) => :issue_invoices(invoices.issue_invoices(writer, state, id))
    :approvals(writer, sponsors) => :approvals(approvals.approvals_of(writer, state, sponsors))
  } catch refusal {
    :refused(refusal)
  }
}

// Adding, changing or removing a saved bid changes no reply or refusal for anyone but its sponsor,
// not even for the writer.
pub fn bid_changes_no_reply(
  edit state: State,
  caller: SignedIn<Text>,
  get: Get,
  key: RowKey,
  other: Bid?,
) -> ProofOnly<Bool> fails nothing {
  claim result

  if key.1 == caller.id { return proof_only(true) }
  before = reply_to(caller, state, get)
  if other is some(bid) { state.bids.put(key, Private(key.1, bid)) } else { state.bids.remove(key) }
  after = reply_to(caller, state, get)
  proof_only(identical(before, after))
}

// The same goes for a campaign, with its terms and its money.
pub fn campaign_changes_no_reply(
  edit state: State,
  caller: SignedIn<Text>,
  get: Get,
  sponsor_id: Text,
  other: Campaign,
) -> ProofOnly<Bool> fails nothing {
  claim result

  if sponsor_id == caller.id { return proof_only(true) }
  before = reply_to(caller, state, get)
  state.campaigns.put(sponsor_id, Private(sponsor_id, other))
  after = reply_to(caller, state, get)
  proof_only(identical(before, after))
}

// The same goes for a winner's slot, with its price and its budget, except on the writer's routes.
pub fn slot_changes_no_reply(
  edit state: State,
  caller: SignedIn<Text>,
  get: Get,
  key: RowKey,
  other: Placement,
) -> ProofOnly<Bool> fails nothing {
  claim result

  if key.1 == caller.id or get is :lineup(_, _) | :issue_invoices(_, _) { return proof_only(true) }
  before = reply_to(caller, state, get)
  state.placements.put(key, Private(key.1, other))
  after = reply_to(caller, state, get)
  proof_only(identical(before, after))
}

// The same goes for an invoice, with its clicks, unless the caller is an approved sponsor. The
// list of its own invoices is only tested, since a proof can't follow a walk of the changed table.
pub fn invoice_changes_no_reply(
  edit state: State,
  caller: SignedIn<Text>,
  get: Get,
  key: RowKey,
  other: Invoice,
) -> ProofOnly<Bool> fails nothing {
  claim result

  if key.1 == caller.id or state.approved.has(caller.id) { return proof_only(true) }
  if get is :issue_invoices(_, _) | :own_invoices(_) { return proof_only(true) }
  before = reply_to(caller, state, get)
  state.invoices.put(key, Private(key.1, other))
  after = reply_to(caller, state, get)
  proof_only(identical(before, after))
}
