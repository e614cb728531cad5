// Taking the crops that the program offers. Every offer goes through `take_offer`, so the search
// that finds them doesn't have to be trusted.
import ./crops { CropId }
import ./farm { Cell, Farm }
import ./rotation { clashes, fits }
import ./runs { is_too_long }

pub data Offer { cell: Cell, crop: CropId }

pub data UnfitOffer { offer: Offer }

// Whatever was sown or entered is as it was, and so are the empty cells of history.
pub spec fn keeps_choices(before: Farm, after: Farm) -> Bool {
  every cell: Cell {
    if before.is_sown(cell) or before.planting_at(cell) is not none {
      after.planting_at(cell) == before.planting_at(cell)
    }
  }
}

// If two crops break a rule, the family had planted both of them.
pub spec fn adds_no_clash(before: Farm, after: Farm) -> Bool {
  every a: Cell {
    every b: Cell {
      if after.planting_at(a) is some(first)
          and after.planting_at(b) is some(second)
          and clashes(before, a, first.crop, b, second.crop) {
        before.planting_at(a) is not none and before.planting_at(b) is not none
      }
    }
  }
}

// If a crop runs too long on any land, the family had planted every season of that run.
pub spec fn adds_no_long_run(before: Farm, after: Farm) -> Bool {
  opaque
  every run: List<Cell> {
    every crop: CropId {
      if is_too_long(before, run, crop) and grows_throughout(after, run, crop) {
        grows_throughout(before, run, crop)
      }
    }
  }
}

spec fn grows_throughout(farm: Farm, run: [Cell], crop: CropId) -> Bool {
  every cell in run { farm.planting_at(cell)?.crop == crop }
}

// Returns whether this is an empty cell of the plan, which is the only kind that gets an offer.
pub fn is_open(farm: Farm, cell: Cell) -> Bool {
  claim result
    == (farm.has_cell(cell)
      and farm.plan_start <= cell.year < farm.plan_start + 6
      and not farm.fields[cell.field].seasons.has(cell.year))

  farm.has_cell(cell) and farm.is_in_plan(cell.year) and farm.planting_at(cell) is none
}

// In order of year.
pub fn open_cells(farm: Farm) -> List<Cell> {
  var cells = List<Cell>()
  for year in farm.plan_start..=farm.plan_end() {
    cells += farm.fields.map((field, _) => Cell { field, year }).filter(cell => is_open(farm, cell))
  }

  cells
}

pub fn take_offer(edit farm: Farm, offer: Offer) {
  require farm.rules.crops.has(offer.crop)

  claim succeeds == (is_open(old farm, offer.cell) and fits(old farm, offer.cell, offer.crop))
  claim if succeeds { farm.planting_at(offer.cell)?.crop == offer.crop }
  claim keeps_choices(old farm, farm)
  claim adds_no_clash(old farm, farm)
  claim adds_no_long_run(old farm, farm)
  claim farm.differs_only_in_seasons(old farm)

  if not is_open(farm, offer.cell)
      or not rotation.objections(farm, offer.cell, offer.crop).is_empty() {
    fail UnfitOffer { offer }
  }

  farm.plant(offer.cell, offer.crop) catch _ { panic("an open cell can be planted") }
  proof one_offer_adds_no_long_run(old farm, farm, offer)
}

// If one doesn't fit, those before it stay.
pub fn take_offers(edit farm: Farm, offers: [Offer]) {
  claim if succeeds {
    every offer in offers { farm.planting_at(offer.cell)?.crop == offer.crop }
  }

  claim keeps_choices(old farm, farm)
  claim adds_no_clash(old farm, farm)
  claim adds_no_long_run(old farm, farm)
  claim farm.differs_only_in_seasons(old farm)

  for at, offer in offers {
    invariant every taken in offers[..at] { farm.planting_at(taken.cell)?.crop == taken.crop }
    invariant farm.differs_only_in_seasons(old farm)

    // What each offer keeps, the whole run of them does.
    invariant keeps_choices(old farm, farm)
    invariant adds_no_clash(old farm, farm)
    invariant adds_no_long_run(old farm, farm)

    take_offer(edit farm, offer)
  }
}

// Takes each offer that fits with the farm and the ones taken before it, and returns those.
pub fn take_fitting(edit farm: Farm, offers: [Offer]) -> List<Offer> {
  var taken = List<Offer>()
  for offer in offers {
    take_offer(edit farm, offer) catch _ { continue }
    taken.push(offer)
  }

  taken
}

proof fn one_offer_adds_no_long_run(before: Farm, after: Farm, offer: Offer) {
  require not runs.overruns(before, offer.cell, offer.crop)
  require after.planting_at(offer.cell)?.crop == offer.crop
  require every cell: Cell {
    cell == offer.cell or after.planting_at(cell) == before.planting_at(cell)
  }

  claim adds_no_long_run(before, after)

  prove every run: List<Cell> {
    every crop: CropId {
      if is_too_long(before, run, crop) and grows_throughout(after, run, crop) {
        not run.has(offer.cell)
      }
    }
  } by {
    if run.find(offer.cell) is some(gap) { runs.no_long_run_is_missed(before, run, gap, crop) }
  }
}

// So what holds of each offer holds of several.
proof fn long_runs_carry_over(first: Farm, second: Farm, third: Farm) {
  about adds_no_long_run(first, second), adds_no_long_run(second, third)

  claim if second.differs_only_in_seasons(first)
      and adds_no_long_run(first, second)
      and adds_no_long_run(second, third) {
    adds_no_long_run(first, third)
  } by {
    prove every a: Cell {
      every b: Cell { first.adjoins(a, b, 1) == second.adjoins(a, b, 1) }
    }

    prove every run: List<Cell> {
      every crop: CropId {
        is_too_long(first, run, crop) == is_too_long(second, run, crop)
      }
    }
  }
}
