// Money is kept in exact cents.

pub type Usd = Decimal(2)

// What someone can enter. The upper limit keeps every total far from overflowing.
pub type Amount = Usd where 0 <= it < 1_000_000_000
pub const amount_advice = "Enter an amount from 0 to 999,999,999.99."

pub fn dollars(amount: Usd) -> Text { "${amount.text().with_commas()}" }

// How much of a bar `part` fills, from 0 to 100.
pub fn percent_of(part: Usd, whole: Usd) -> F64 {
  if whole == 0 { 0.0 } else { 100.0 * F64(part.units) / F64(whole.units) }
}

expect dollars(1234.5) == "$1,234.50" and dollars(0) == "$0.00"
