// The kinds of run on which the server is compared with the model.
import server/scenarios
import ./helpers { Small }
import ./model { Company, IssueName, Offer, Step, expect_agreement }

with scenarios

data Round { offers: [Offer?; 6], clicks: [Small; 3], crashes: Bool }
type Rounds = List<Round> where it.size <= 4

// Each issue is opened, sold and invoiced before the next, so that the estimates build up.
test "the server agrees with a plain model over several issues" (rounds: Rounds) {
  set_time_limit(5m)
  var steps = List<Step>()
  for round in rounds {
    steps.push(:open(:spring))
    for at, company in Company.all {
      if round.offers[at] is some(offered) { steps.push(:bid(:spring, company, offered)) }
    }

    steps.push(:close(:spring))
    if round.crashes { steps.push(:crash) }
    steps.push(:upload(:spring, round.clicks))
  }

  expect_agreement(steps)
}

// The other runs begin with three issues on sale at once.
const open_all: List<Step> = [:open(:spring), :open(:summer), :open(:autumn)]

// They open no more, so that their steps often return to an issue that has been invoiced.
type LaterStep = Step where it is not :open(_)

test "the server agrees with the model when issues overlap" (steps: [LaterStep; 30]) {
  set_time_limit(5m)
  expect_agreement(open_all + steps)
}

// Random steps seldom correct a campaign that's short of money, so these rounds do little else.
data CampaignRound { closes: IssueName, uploads: [(IssueName, [Small; 3]); 3], other: LaterStep }

test "the server agrees with the model when campaigns run short" (
  terms: [(Offer, Small); 3],
  rounds: [CampaignRound; 6],
) {
  set_time_limit(5m)
  var steps = copy open_all
  for at, (offered, total) in terms { steps.push(:set_campaign(Company.all[at], offered, total)) }
  for round in rounds {
    steps.push(:close(round.closes))
    for (name, counts) in round.uploads { steps.push(:upload(name, counts)) }
    steps.push(round.other)
  }

  expect_agreement(steps)
}

// Spring's counts are raised while summer holds most of the money, which its low counts then free.
test "the server agrees with the model when counts are sent again" (
  terms: [(Offer, Small); 3],
  raised: [Small; 3],
  low: [Small; 3],
  others: [LaterStep; 2],
) {
  set_time_limit(5m)
  var steps = copy open_all
  for at, (offered, total) in terms {
    steps.push(:set_campaign(Company.all[at], Offer { ..offered, spare_budget: 9 }, total))
  }

  steps.append([
    :close(:spring),
    :upload(:spring, [0, 0, 0]),
    :close(:summer),
    :upload(:spring, raised),
    :upload(:summer, [low[0] / 3, low[1] / 3, low[2] / 3]),
  ])
  for other in others { steps.append([:send_again(:spring), other]) }
  expect_agreement(steps)
}

fn offer(price_level: Small) -> Offer { Offer { price_level, spare_budget: 9, avoids: none } }

test "late and corrected counts change only the auctions that are still to come" {
  offers = [offer(9), offer(8), offer(7), offer(6), offer(5), offer(4)]
  steps: List<Step> = [
    :everyone_bids(:spring, offers),
    :everyone_bids(:summer, offers),
    :everyone_bids(:autumn, offers),
    :bid(:spring, :acme, offer(8)),
    :withdraw(:summer, :globex),
    :close(:spring),
    :close(:summer),
    :upload(:summer, [1, 5, 9]),
    :upload(:spring, [9, 9, 0]),
    :upload(:spring, [2, 9, 4]),
    :crash,
    :close(:autumn),
    :upload(:summer, [9, 5, 0]),
  ]
  expect_agreement(open_all + steps[..each(5..=13)])
}
