// Amounts have no currency sign, since a sheet only ever has one currency.

pub type Money = Decimal(2)

// For a total that may be too large for Money.
pub type Cents = i128

pub const max_price: Money = 1_000_000

pub type Price = Money where 0 <= it <= max_price
