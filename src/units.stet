// The quantities that the other modules share. Their ranges are far beyond any farm's, and keep
// the arithmetic on them from overflowing.

pub type Acres = Decimal(2)
pub type FieldAcres = Acres where 0 < it <= 1_000_000
pub type NeededAcres = Acres where 0 <= it <= 1_000_000

pub type Dollars = Decimal(2)

// Whole dollars for an acre. A fallow costs money, so it can be negative.
pub type Margin = Int where -100_000 <= it <= 100_000

// A season is named after the year of its harvest.
pub type Year = Int where 1 <= it <= 9999

pub const weeks_in_year = 52
pub type Week = Int where 1 <= it <= weeks_in_year

pub fn acres_text(acres: Acres) -> Text { acres.text().without_trailing_zeros().with_commas() }

expect acres_text(1200) == "1,200" and acres_text(80.50) == "80.5" and acres_text(0) == "0"

// Rounds to whole dollars.
pub fn dollars_text(amount: Dollars) -> Text {
  whole = amount.to_int(:half_even)
  "{if whole < 0 { "-" } else { "" }}${whole.abs().with_commas()}"
}

expect dollars_text(26_000.49) == "$26,000" and dollars_text(-400) == "-$400"

// A gain or a loss, with its sign. It's in whole dollars, or in cents if that would read as none.
pub fn gain_text(amount: Dollars) -> Text {
  size: Text = if amount.to_int(:half_even) == 0 {
    "${amount.abs()}"
  } else {
    dollars_text(amount.abs())
  }

  "{if amount < 0 { "-" } else { "+" }}{size}"
}

expect gain_text(4500.50) == "+$4,500"
  and gain_text(-0.51) == "-$1"
  and gain_text(-0.50) == "-$0.50"
