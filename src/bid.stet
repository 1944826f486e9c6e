// A sponsor's offer for a slot in one issue.
import ./money { Budget, Price }

// A name has only one spelling, so that a competitor can't slip past a list by its case or accents.
pub type SponsorName = Text
  where is_sponsor_name(it), "must have 1 to 40 lower-case letters, digits or hyphens"

fn is_sponsor_name(name: Str) -> Bool {
  1 <= name.size <= 40 and name.bytes.all(byte => byte is 'a'..='z' | '0'..='9' | '-')
}

pub type Competitors = List<SponsorName> where it.size <= 50

pub data Bid {
  sponsor: SponsorName,
  price: Price,
  budget: Budget,
  competitors: Competitors,
  sequence: Int,  // A bid that was placed later has a higher one.
  from_campaign: Bool = false,
} where price <= budget

// It's enough for one of the two to name the other. A sponsor can't appear beside itself either.
pub fn Bid.conflicts_with(self, other: Bid) -> Bool {
  @sponsor == other.sponsor or @competitors.has(other.sponsor) or other.competitors.has(@sponsor)
}
