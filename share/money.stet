// Singapore dollars, in whole cents.
pub type Sgd = Decimal(2)

pub fn dollars(amount: Sgd) -> Text {
  cents = amount.units.abs()
  sign = if amount < 0 { "−" } else { "" }
  "{sign}S${(cents / 100).with_commas()}.{(cents % 100).zero_pad(2)}"
}

pub fn difference(change: Sgd) -> Text {
  if change == 0 { return "No change" }
  if change > 0 { "+{dollars(change)}" } else { dollars(change) }
}

// A change from nothing has no percentage.
pub fn percent_change(from: Sgd, change: Sgd) -> Text? {
  if from == 0 { return none }
  sign = if change < 0 { "−" } else if change > 0 { "+" } else { "" }
  "{sign}{(F64(change.units.abs()) * 100.0 / F64(from.units)).to_fixed(1)}%"
}

expect percent_change(200, -25) == "−12.5%" and percent_change(0, 5) is none
expect dollars(1234567.05) == "S$1,234,567.05"
expect dollars(0) == "S$0.00"
expect dollars(-0.50) == "−S$0.50"
