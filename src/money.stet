// Amounts of money, which are exact and all in the newsletter's one currency.

pub type Money = Decimal(2)

// The price of one click.
pub type Price = Money where 0.01 <= it <= 10_000
