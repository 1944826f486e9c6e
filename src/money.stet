// Amounts of money, which are exact and all in the newsletter's one currency.

pub type Money = Decimal(2)

// The price of one click.
pub type Price = Money where 0.01 <= it <= 10_000

// The most that a sponsor will pay for one issue, or for a whole campaign.
pub type Budget = Money where 0.01 <= it <= 100_000_000
