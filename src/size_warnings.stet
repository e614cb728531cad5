// When to warn that the farm has two sizes, and which year to name.
//
// A correction doesn't reach the fields that one was split or joined with, so it can put a year
// out: the farm then has more acres or fewer than in the year before. So can taking back a split or
// a join that has been corrected, or an edit to the file by hand.
import ./farm { Farm }
import ./totals { farm_size }
import ./units { Year }
import ./wording

// For a whole farm that has just come from a file.
pub fn earliest_year_out(farm: Farm) -> Text? {
  totals.first_change_of_size(farm).map(year => wording.two_sizes(farm, year))
}

// For a change. It passes over a year that was already out by just as much.
pub fn year_newly_out(before: Farm, after: Farm) -> Text? {
  for year in Set.of(after.fields.filter_map((_, field) => field.since)) {
    earlier = Year.of(year - 1) else continue
    growth = farm_size(after, year) - farm_size(after, earlier)
    if growth != 0 and growth != farm_size(before, year) - farm_size(before, earlier) {
      return wording.two_sizes(after, year)
    }
  }

  none
}

// For an undo or a redo. If the step changed any year's size, a year that was already out counts
// too.
pub fn any_year_out_if_resized(before: Farm, after: Farm) -> Text? {
  if not totals.differ_in_size(before, after) { return none }
  year_newly_out(before, after) else earliest_year_out(after)
}
