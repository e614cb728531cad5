// Finds how many years in a row a crop is on the same land, through any splits and joins.
import ./crops { CropId }
import ./farm { Cell, Farm, Side }

// Both years are included.
pub data Span { first: Int, last: Int }

// The rule, for the claims.

// Some of the cell's land has the crop for that many seasons in a row, just before it or just
// after.
pub spec fn goes_on(farm: Farm, cell: Cell, crop: CropId, side: Side, years: Int) -> Bool {
  decreases years

  years <= 0 or any next: Cell {
    farm.adjoins(cell, next, side.step)
      and farm.planting_at(next)?.crop == crop
      and goes_on(farm, next, crop, side, years - 1)
  }
}

// The crop already has as many seasons as its limit around the cell, so this would be one too many.
pub spec fn overruns(farm: Farm, cell: Cell, crop: CropId) -> Bool {
  farm.rules.crops.get(crop)?.max_run is some(limit) and any before in 0..=limit {
    goes_on(farm, cell, crop, :before, before) and goes_on(farm, cell, crop, :after, limit - before)
  }
}

// Returns the cells that have the crop, one season on from any of these and on its land.
fn next_with_crop(farm: Farm, cells: Set<Cell>, crop: CropId, side: Side) -> Set<Cell> {
  claim every next: Cell {
    result.has(next)
      == (farm.planting_at(next)?.crop == crop
        and any cell in cells { farm.adjoins(cell, next, side.step) })
  }

  var found = Set<Cell>()
  for cell in cells {
    invariant every next: Cell {
      found.has(next)
        == (farm.planting_at(next)?.crop == crop
          and any done in cells { not _rest.has(done) and farm.adjoins(done, next, side.step) })
    }

    found.extend(farm.adjoining(cell, side).filter(next => farm.planting_at(next)?.crop == crop))
  }

  found
}

// Returns the most seasons in a row that any of the cell's land has the crop, just before the cell
// or just after it. All the land is followed at once, since the ways through it can multiply.
pub fn years_in_a_row(farm: Farm, cell: Cell, crop: CropId, side: Side) -> Int {
  claim result >= 0
  claim every years: Int { goes_on(farm, cell, crop, side, years) == (years <= result) }

  var years = 0, reached = Set.of([cell])
  loop {
    invariant every fewer in 0..years { goes_on(farm, cell, crop, side, fewer) }
    invariant every total: Int {
      if total >= years {
        goes_on(farm, cell, crop, side, total)
          == any_goes_on(farm, reached, crop, side, total - years)
      }
    }

    spec last = reached
    prove goes_on(farm, cell, crop, side, years) by { goes_on_for_none(farm, reached, crop, side) }
    reached = next_with_crop(farm, reached, crop, side)
    proof goes_on_by_a_season(farm, last, reached, crop, side)
    if reached.is_empty() { return years }
    years += 1
  }
}

// Returns the longest run that the crop would make in this cell, if that's over its limit. What the
// cell holds now is ignored.
pub fn long_run(farm: Farm, cell: Cell, crop: CropId) -> Span? {
  require farm.rules.crops.has(crop)

  claim (result is not none) == overruns(farm, cell, crop)

  // It's all of the run, and no more.
  claim if result is some(span) {
    every years: Int {
      goes_on(farm, cell, crop, :before, years) == (cell.year - years >= span.first)
        and goes_on(farm, cell, crop, :after, years) == (cell.year + years <= span.last)
    }
  }

  limit = try farm.rules.crops[crop].max_run
  (before, after) =
    (years_in_a_row(farm, cell, crop, :before), years_in_a_row(farm, cell, crop, :after))
  if before + 1 + after <= limit { return none }
  spec within = min(before, limit)
  prove goes_on(farm, cell, crop, :before, within)
    and goes_on(farm, cell, crop, :after, limit - within)
  Span { first: cell.year - before, last: cell.year + after }
}

// Returns whether `other` has the crop, and is in a run that the crop would make too long in
// `cell`.
pub fn is_in_long_run(farm: Farm, cell: Cell, crop: CropId, other: Cell) -> Bool {
  require farm.rules.crops.has(crop), other.year != cell.year

  limit = farm.rules.crops[crop].max_run else return false
  side: Side = if other.year < cell.year { :before } else { :after }
  apart = (other.year - cell.year).abs()
  var reached = Set.of([cell])
  for _ in 0..apart { reached = next_with_crop(farm, reached, crop, side) }
  if not reached.has(other) { return false }

  behind = years_in_a_row(farm, cell, crop, side.opposite())
  behind + 1 + apart + years_in_a_row(farm, other, crop, side) > limit
}

// The cells are one season after another, each on land of the one before, and there are more of
// them than the crop may have in a row.
pub spec fn is_too_long(farm: Farm, run: [Cell], crop: CropId) -> Bool {
  opaque
  farm.rules.crops.get(crop)?.max_run is some(limit)
    and run.size > limit
    and (every i in 0..run.size { run[i].year == run[0].year + i })
    and every i in 1..run.size { farm.adjoins(run[i - 1], run[i], 1) }
}

// The harm that must never happen: a crop is let into the last gap of too long a run, whichever way
// that goes through the splits and joins.
pub proof fn no_long_run_is_missed(farm: Farm, run: [Cell], gap: Size, crop: CropId) {
  require gap < run.size, is_too_long(farm, run, crop)
  require every i in 0..run.size { i == gap or farm.planting_at(run[i])?.crop == crop }

  claim overruns(farm, run[gap], crop)

  limit = farm.rules.crops.get(crop)?.max_run else return
  before = min(gap, limit)
  run_goes_back(farm, run, gap, crop, before)
  run_goes_forward(farm, run, gap, crop, limit - before)
}

proof fn run_goes_back(farm: Farm, run: [Cell], at: Int, crop: CropId, years: Int) {
  require 0 <= years <= at < run.size, is_too_long(farm, run, crop)
  require every i in 0..at { farm.planting_at(run[i])?.crop == crop }
  decreases years

  claim goes_on(farm, run[at], crop, :before, years)

  if years > 0 { run_goes_back(farm, run, at - 1, crop, years - 1) }
}

proof fn run_goes_forward(farm: Farm, run: [Cell], at: Int, crop: CropId, years: Int) {
  require 0 <= at, 0 <= years < run.size - at, is_too_long(farm, run, crop)
  require every i in at + 1..run.size { farm.planting_at(run[i])?.crop == crop }
  decreases years

  claim goes_on(farm, run[at], crop, :after, years)

  if years > 0 { run_goes_forward(farm, run, at + 1, crop, years - 1) }
}

// Why following all the land at once finds the longest run.

spec fn any_goes_on(farm: Farm, cells: Set<Cell>, crop: CropId, side: Side, years: Int) -> Bool {
  any cell in cells { goes_on(farm, cell, crop, side, years) }
}

proof fn goes_on_for_none(farm: Farm, cells: Set<Cell>, crop: CropId, side: Side) {
  require not cells.is_empty()

  claim any_goes_on(farm, cells, crop, side, 0)
}

proof fn goes_on_by_a_season(
  farm: Farm,
  cells: Set<Cell>,
  found: Set<Cell>,
  crop: CropId,
  side: Side,
) {
  require every next: Cell {
    found.has(next)
      == (farm.planting_at(next)?.crop == crop
        and any cell in cells { farm.adjoins(cell, next, side.step) })
  }

  claim every years: Int {
    if years > 0 {
      any_goes_on(farm, cells, crop, side, years) == any_goes_on(farm, found, crop, side, years - 1)
    }
  }
}
