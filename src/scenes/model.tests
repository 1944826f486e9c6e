// A plain model of the whole service, which counts in cents and shares no code with it.
// `expect_agreement` takes the same steps on both, and then compares what each caller sees.
import json
import server/scenarios { TestClient, move_clock, power_loss, start, wait }
import ../state { Stage }
import ./helpers {
  Small, bid, estimate, fields, join_approved, listed, log_in, open_issue, pause, refusal,
  set_approval, set_campaign, set_reserve, try_close, upload, with_server, withdraw,
}

// There are twice as many sponsors as slots, so an issue can have both a runner-up and excluded
// bids.
pub type Company = acme | globex | hooli | initech | umbrella | wonka

// Steps draw a level from 0 to 9 for each amount, and these turn it into cents. There are so few,
// and so close together, that ties, conflicts and spent budgets are common.
const opening_reserve = 50

// Bids go from the opening reserve to about twice that, so an estimate can change their order. They
// aren't round, so a budget seldom divides into whole clicks.
fn bid_price(level: Int) -> Int { opening_reserve + level * 7 }

// A campaign's price and a new reserve begin a level lower, so that either may be under the opening
// reserve. Bids, campaigns and reserves often meet exactly.
fn lower_price(level: Small) -> Int { bid_price(level - 1) }

// A budget covers from 1 to 8 clicks, and a count is up to 9, so it often runs out.
fn budget_for(offer: Offer) -> Int { bid_price(offer.price_level) + offer.spare_budget * 40 }

// The least is under most campaigns' prices, to be refused. The most is just over the largest
// budget for one issue, so a second win is often short of money.
fn total_budget(level: Small) -> Int { bid_price(1) + level * 50 }

pub data Offer { price_level: Small, spare_budget: Small, avoids: Company? }

fn Offer.names(self) -> Text {
  if @avoids is some(rival) { "[\"{rival.name}\"]" } else { "[]" }
}

data ModelBid {
  company: Company,
  cents: Int,
  budget: Int,
  avoids: Company?,
  estimate: Int,
  place_in_tie: Int,  // The lower one wins.
  from_campaign: Bool = false,
}

// The weight is that of its slot, in hundredths.
data ModelAd { company: Company, weight: Int, clicks: Int }

// In thousandths of a click.
fn model_estimate(ads: [ModelAd], company: Company) -> Int {
  clicks = ads.sum(ad => ad.clicks)
  average = if clicks == 0 { 1000 } else { (clicks * 100_000).ceil_div(ads.sum(ad => ad.weight)) }
  own = ads.filter(ad => ad.company == company)
  ((own.sum(ad => ad.clicks) * 1000 + average) * 100).ceil_div(own.sum(ad => ad.weight) + 100)
}

fn model_clashes(a: ModelBid, b: ModelBid) -> Bool {
  a.avoids == b.company or b.avoids == a.company
}

// The bids are in the order that they were placed, and the sort keeps that order in a tie.
fn model_winners(bids: [ModelBid]) -> List<ModelBid> {
  var winners = List<ModelBid>()
  for next in bids.sorted_by(placed => -placed.cents * placed.estimate) {
    if winners.size < 3 and not winners.any(winner => model_clashes(winner, next)) {
      winners.push(next)
    }
  }

  winners
}

// Replays the auction without the excluded bids, at each price from the reserve up.
fn model_price(bids: [ModelBid], slot: Int, reserve: Int) -> Int {
  winners = model_winners(bids)
  eligible = bids.filter(
    other => winners.has(other)
      or not winners.first_items(2).any(winner => model_clashes(winner, other))
  )
  for cents in reserve..=winners[slot].cents {
    lowered = ModelBid { ..winners[slot], cents }
    replayed = eligible.map(other => if other == winners[slot] { lowered } else { other })
    if model_winners(replayed).get(slot) == lowered { return cents }
  }

  panic("a winner's own bid keeps its rank")
}

fn model_total(price: Int, budget: Int, clicks: Int) -> Int {
  var total = 0
  for _ in 0..clicks {
    if total + price <= budget { total += price }
  }

  total
}

fn amount(cents: Int) -> Text { "{cents / 100}.{(cents % 100).zero_pad(2)}" }

// A step is about the latest issue to have been opened under its name.
pub type IssueName = spring | summer | autumn

pub type Step =
  | open(IssueName)
  | bid(IssueName, Company, Offer)
  | everyone_bids(IssueName, [Offer; 6])
  | withdraw(IssueName, Company)
  | set_campaign(Company, Offer, total: Small)
  | pause(Company)
  | set_approval(Company, Bool)
  | set_reserve(IssueName, Small)
  | close(IssueName)
  | upload(IssueName, [Small; 3])
  | send_again(IssueName)
  | pass_an_hour
  | crash

// `revision` is 0 until the slot has an invoice.
data ModelSlot {
  winner: ModelBid,
  price: Int,
  clicks: Small = 0,
  total: Int = 0,
  revision: Int = 0,
}

data ModelCampaign { terms: ModelBid, total: Int, paused: Bool = false }

data ModelIssue {
  name: IssueName,
  path: Text,
  hours_left: Int,
  reserve: Int = opening_reserve,
  stage: Stage = :open,
  bids: List<ModelBid> = [],
  slots: List<ModelSlot> = [],
}

data Model {
  writer: TestClient,
  sponsors: List<TestClient>,
  issues: List<ModelIssue> = [],  // in order of opening
  unapproved: List<Company> = [],
  campaigns: Map<Company, ModelCampaign> = Map(),
  bids_placed: Int = 0,
}

fn Model.new() -> Model {
  (writer, sponsors) = (log_in("writer"), Company.all.map(company => join_approved(company.name)))
  Model { writer, sponsors }
}

// Spring, summer and autumn close by themselves in the middle of their second, third and fourth
// hours, so that no step comes near a deadline.
fn Model.open(edit self, name: IssueName) {
  hours_left = 2 + Int(name)
  path = open_issue(@writer, Clock.now() + 1h * hours_left - 30m, amount(opening_reserve))
  @issues.push(ModelIssue { name, path, hours_left })
}

fn Model.position(self, name: IssueName) -> Int {
  @issues.find_last_where(issue => issue.name == name) else panic("it hasn't been opened")
}

fn Model.ads(self) -> List<ModelAd> {
  var ads = List<ModelAd>()
  for issue in @issues.filter(issue => issue.stage is :invoiced) {
    for at, slot in issue.slots {
      ads.push(ModelAd {
        company: slot.winner.company,
        weight: [100, 60, 40][at],
        clicks: slot.clicks,
      })
    }
  }

  ads
}

// What a campaign has spent and holds. The model keeps no totals, and adds up its wins each time.
fn Model.committed(self, company: Company) -> (Int, Int) {
  wins = @issues.flat_map(
    issue => issue.slots.filter(
      slot => slot.winner.company == company and slot.winner.from_campaign
    )
  )
  (
    wins.sum(win => win.total),
    wins.sum(win => if win.revision == 0 { win.winner.budget } else { 0 }),
  )
}

fn Model.available(self, company: Company) -> Int {
  (spent, held) = @committed(company)
  (@campaigns.get(company)?.total else 0) - spent - held
}

fn Model.close(edit self, position: Int) {
  var issue = @issues[position]
  if issue.stage is not :open { return }
  for company, campaign in @campaigns {
    available = @available(company)
    if campaign.paused or @unapproved.has(company) or campaign.terms.cents < issue.reserve {
      continue
    }

    if available < campaign.terms.cents or issue.bids.any(placed => placed.company == company) {
      continue
    }

    issue.bids.push(ModelBid { ..campaign.terms, budget: min(campaign.terms.budget, available) })
  }

  ads = @ads()
  counted = issue.bids
    .filter(placed => not @unapproved.has(placed.company) and placed.cents >= issue.reserve)
    .sorted_by(placed => placed.place_in_tie)
  ranked =
    counted.map(placed => ModelBid { ..placed, estimate: model_estimate(ads, placed.company) })
  for at, winner in model_winners(ranked) {
    issue.slots.push(ModelSlot { winner, price: model_price(ranked, at, issue.reserve) })
  }

  issue.stage = :closed
  @issues[position] = issue
}

fn Model.next_bid(edit self, company: Company, offer: Offer) -> ModelBid {
  @bids_placed += 1
  (cents, budget) = (bid_price(offer.price_level), budget_for(offer))
  ModelBid { company, cents, budget, avoids: offer.avoids, estimate: 0, place_in_tie: @bids_placed }
}

fn Model.set_campaign(edit self, company: Company, offer: Offer, total: Int) {
  by_hand = @next_bid(company, offer)
  terms = ModelBid { ..by_hand, cents: lower_price(offer.price_level), from_campaign: true }
  amounts = "{amount(terms.cents)}/{amount(terms.budget)}/{amount(total)}"
  reply = set_campaign(@sponsors[Int(company)], amounts, offer.names())
  (spent, held) = @committed(company)
  if @unapproved.has(company) {
    expect refusal(reply) == "403 not_approved"
  } else if total < terms.cents {
    expect refusal(reply) == "400 budget_too_small"
  } else if total < spent + held {
    expect refusal(reply) == "409 already_committed"
  } else {
    expect reply.status() == 200
    @campaigns[company] = ModelCampaign { terms, total }
  }
}

fn Model.bid(edit self, name: IssueName, company: Company, offer: Offer) {
  new = @next_bid(company, offer)
  edit issue = @issues[@position(name)]
  reply =
    bid(@sponsors[Int(company)], issue.path, amount(new.cents), amount(new.budget), offer.names())
  if @unapproved.has(company) {
    expect refusal(reply) == "403 not_approved"
    return
  }

  if issue.stage is not :open {
    expect refusal(reply) == "409 closed"
  } else if new.cents < issue.reserve {
    expect refusal(reply) == "400 under_reserve"
  } else {
    expect reply.status() == 200
    issue.bids.retain(placed => placed.company != company)
    issue.bids.push(new)
  }
}

fn Model.withdraw(edit self, name: IssueName, company: Company) {
  edit issue = @issues[@position(name)]
  has_bid = issue.bids.any(placed => placed.company == company)
  status = withdraw(@sponsors[Int(company)], issue.path).status()
  expect status == if issue.stage is not :open { 409 } else if has_bid { 204 } else { 404 }
  if issue.stage is :open { issue.bids.retain(placed => placed.company != company) }
}

fn Model.set_reserve(edit self, name: IssueName, cents: Int) {
  edit issue = @issues[@position(name)]
  status = set_reserve(@writer, issue.path, amount(cents)).status()
  expect status == if issue.stage is :open { 200 } else { 409 }
  if issue.stage is :open { issue.reserve = cents }
}

fn Model.upload(edit self, name: IssueName, counts: [Small]) {
  available = Company.all.map(company => @available(company))
  edit issue = @issues[@position(name)]
  reply = upload(@writer, issue.path, json.encode(copy counts[..issue.slots.size]))
  expect reply.status() == if issue.stage is :open { 409 } else { 200 }
  if issue.stage is :open { return }
  issue.stage = :invoiced
  for at, edit slot in issue.slots { slot.bill(counts[at], available[Int(slot.winner.company)]) }
  expect listed(reply, "invoices", invoice_fields) == issue.invoices()
}

fn Model.send_again(edit self, name: IssueName) {
  counts = @issues[@position(name)].slots.map(slot => slot.clicks)
  @upload(name, counts)
}

fn ModelSlot.bill(edit self, clicks: Int, available: Int) {
  total = if @revision == 0 or not @winner.from_campaign {
    model_total(@price, @winner.budget, clicks)
  } else if clicks >= @clicks {
    model_total(@price, min(@winner.budget, @total + available), clicks)
  } else {
    min(clicks, @total / @price) * @price
  }

  if @revision > 0 and clicks == @clicks and total <= @total { return }
  @total = total
  @clicks = clicks
  @revision += 1
}

// Takes a step on both the server and the model.
fn Model.take_step(edit self, step: Step) {
  match step {
    :open(name) => @open(name)
    :bid(name, company, offer) => @bid(name, company, offer)
    :everyone_bids(name, offers) => for at, company in Company.all {
      @bid(name, company, offers[at])
    }
    :withdraw(name, company) => @withdraw(name, company)
    :set_campaign(company, offer, total) => @set_campaign(company, offer, total_budget(total))
    :pause(company) => {
      expect pause(@sponsors[Int(company)]).status()
        == if @campaigns.has(company) { 200 } else { 404 }
      if edit @campaigns.get(company) is some(campaign) { campaign.paused = true }
    }
    :set_approval(company, approved) => {
      expect set_approval(@writer, company.name, approved).status() == 200
      @unapproved.retain(other => other != company)
      if not approved { @unapproved.push(company) }
    }
    :set_reserve(name, level) => @set_reserve(name, lower_price(level))
    :close(name) => {
      issue = @issues[@position(name)]
      expect try_close(@writer, issue.path).status() == if issue.stage is :open { 200 } else { 409 }
      @close(@position(name))
    }
    :upload(name, counts) => @upload(name, counts)
    :send_again(name) => @send_again(name)
    :pass_an_hour => {
      move_clock(1h)
      wait(15s)
      for at in 0..@issues.size {
        @issues[at].hours_left -= 1
        if @issues[at].hours_left == 0 { @close(at) }
      }
    }
    :crash => {
      power_loss()
      start([])
    }
  }
}

fn thousandths(units: Int) -> Text { "{units / 1000}.{(units % 1000).zero_pad(3)}" }

const slot_fields = "slot sponsor price expected_clicks"

const invoice_fields = "slot sponsor price clicks billed_clicks total revision"

fn ModelSlot.as_slot(self, at: Int) -> Text {
  "{at + 1} {@winner.company.name} {amount(@price)} {thousandths(@winner.estimate)}"
}

fn ModelSlot.as_invoice(self, at: Int) -> Text {
  charge = "{@clicks} {@total / @price} {amount(@total)}"
  "{at + 1} {@winner.company.name} {amount(@price)} {charge} {@revision}"
}

fn ModelIssue.invoices(self) -> List<Text> {
  if @stage is not :invoiced { return [] }
  List.filled_by(@slots.size, at => @slots[at].as_invoice(at))
}

fn Model.expect_writer_view(self, issue: ModelIssue) {
  expect fields(@writer.get(issue.path), "", "stage reserve")
    == "{issue.stage.name} {amount(issue.reserve)}"
  if issue.stage is :open { return }
  expect listed(@writer.get("{issue.path}/lineup"), "slots", slot_fields)
    == List.filled_by(issue.slots.size, at => issue.slots[at].as_slot(at))
  expect listed(@writer.get("{issue.path}/invoices"), "invoices", invoice_fields)
    == issue.invoices()
}

fn Model.expect_sponsor_view(self, company: Company) {
  sponsor = @sponsors[Int(company)]
  if @unapproved.has(company) {
    expect refusal(sponsor.get("/estimate")) == "403 not_approved"
  } else {
    expect estimate(sponsor) == thousandths(model_estimate(@ads(), company))
  }

  if @campaigns.get(company) is some(campaign) {
    ((spent, held), available) = (@committed(company), @available(company))
    expect available >= 0
    expect fields(sponsor.get("/campaign"), "", "paused spent held available")
      == "{campaign.paused} {amount(spent)} {amount(held)} {amount(available)}"
  }

  var owed = List<Text>()
  for issue in reverse @issues {
    (shown, outcome) = (sponsor.get("{issue.path}/bid"), sponsor.get("{issue.path}/result"))
    placed = issue.bids.first_where(other => other.company == company) else {
      expect shown.status() == 404
        and outcome.status() == if issue.stage is :open { 409 } else { 404 }
      continue
    }

    expect fields(shown, "", "price budget") == "{amount(placed.cents)} {amount(placed.budget)}"
    if issue.slots.find_where(slot => slot.winner.company == company) is some(at) {
      expect fields(outcome, "", slot_fields) == issue.slots[at].as_slot(at)
      if issue.stage is :invoiced { owed.push(issue.slots[at].as_invoice(at)) }
    } else if issue.stage is not :open {
      expect outcome.body == `{"outcome":"lost"}`
    }
  }

  expect listed(sponsor.get("/invoices"), "items", invoice_fields) == owed
}

pub fn expect_agreement(steps: [Step]) {
  with_server(() => {
    var model = Model()
    for step in steps { model.take_step(step) }
    for issue in model.issues { model.expect_writer_view(issue) }
    for company in Company.all { model.expect_sponsor_view(company) }
  })
}
