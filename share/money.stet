// Singapore dollars, in whole cents.
pub type Sgd = Decimal(2)

pub fn dollars(amount: Sgd) -> Text {
  cents = amount.units.abs()
  sign = if amount < 0 { "−" } else { "" }
  "{sign}S${(cents / 100).with_commas()}.{(cents % 100).zero_pad(2)}"
}

expect dollars(1234567.05) == "S$1,234,567.05"
expect dollars(0) == "S$0.00"
expect dollars(-0.50) == "−S$0.50"
