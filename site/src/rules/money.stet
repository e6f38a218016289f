// Sums of money, which are exact to the cent.
pub type Money = Decimal(2)

// The limit keeps the largest possible invoice far from overflowing.
pub type Price = Money where 0 <= it <= 1_000_000, "Enter an amount from 0 to 1,000,000."
