// The quantities that the other modules share. Their ranges are far beyond any farm's, and keep
// the arithmetic on them from overflowing.

pub type Acres = Decimal(2)
pub type FieldAcres = Acres where 0 < it <= 1_000_000
pub type NeededAcres = Acres where 0 <= it <= 1_000_000

// Whole dollars for an acre. A fallow costs money, so it can be negative.
pub type Margin = Int where -100_000 <= it <= 100_000

// A season is named after the year of its harvest.
pub type Year = Int where 1 <= it <= 9999

pub const weeks_in_year = 52
pub type Week = Int where 1 <= it <= weeks_in_year

pub fn acres_text(acres: Acres) -> Text { acres.text().without_trailing_zeros().with_commas() }

expect acres_text(1200) == "1,200" and acres_text(80.50) == "80.5" and acres_text(0) == "0"
