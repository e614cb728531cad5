// Finds how many years in a row a crop is on the same land, through any splits and joins.
import ./crops { CropId }
import ./farm { Cell, Farm, Way }

// Both years are included.
pub data Span { first: Int, last: Int }

// Returns the cells that have the crop, one season on from any of these and on its land.
fn next_with_crop(farm: Farm, cells: Set<Cell>, crop: CropId, way: Way) -> Set<Cell> {
  Set.of(
    cells.keys()
      .flat_map(cell => farm.adjoining(cell, way))
      .filter(next => farm.planting_at(next)?.crop == crop)
  )
}

// Returns the most seasons in a row that any of the cell's land has the crop, just before the cell
// or just after it. All the land is followed at once, since the ways through it can multiply.
pub fn years_beside(farm: Farm, cell: Cell, crop: CropId, way: Way) -> Int {
  var years = 0, reached = Set.of([cell])
  loop {
    reached = next_with_crop(farm, reached, crop, way)
    if reached.is_empty() { return years }
    years += 1
  }
}

// Returns the longest run that the crop would make in this cell, if that's over its limit. What the
// cell holds now is ignored.
pub fn long_run(farm: Farm, cell: Cell, crop: CropId) -> Span? {
  require farm.rules.crops.has(crop)

  limit = try farm.rules.crops[crop].max_run
  (before, after) = (years_beside(farm, cell, crop, -1), years_beside(farm, cell, crop, 1))
  if before + 1 + after <= limit { return none }
  Span { first: cell.year - before, last: cell.year + after }
}

// Returns whether `other` has the crop, and is in a run that the crop would make too long in
// `cell`.
pub fn is_in_long_run(farm: Farm, cell: Cell, crop: CropId, other: Cell) -> Bool {
  require farm.rules.crops.has(crop), other.year != cell.year

  limit = farm.rules.crops[crop].max_run else return false
  way: Way = if other.year < cell.year { -1 } else { 1 }
  apart = (other.year - cell.year).abs()
  var reached = Set.of([cell])
  for _ in 0..apart { reached = next_with_crop(farm, reached, crop, way) }
  reached.has(other)
    and years_beside(farm, cell, crop, -way) + 1 + apart + years_beside(farm, other, crop, way)
      > limit
}
