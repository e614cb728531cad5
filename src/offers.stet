// Taking the crops that the program offers. Every offer goes through `take_offer`, so the search
// that finds them doesn't have to be trusted.
import ./crops { CropId }
import ./farm { Cell, Farm, Planting, Side }
import ./rotation { clashes, fits }
import ./runs { goes_on, is_too_long }

pub data Offer { cell: Cell, crop: CropId }

pub data UnfitOffer { offer: Offer }

// Whatever was sown or entered is as it was, and so are the empty cells of history.
pub spec fn keeps_choices(before: Farm, after: Farm) -> Bool {
  every cell: Cell {
    if before.is_sown(cell) or before.planting_at(cell) is not none {
      after.planting_at(cell) == before.planting_at(cell)
    }
  }
}

// If two crops break a rule, the family had planted both of them.
pub spec fn adds_no_clash(before: Farm, after: Farm) -> Bool {
  every a: Cell {
    every b: Cell {
      if after.planting_at(a) is some(first)
          and after.planting_at(b) is some(second)
          and clashes(before, a, first.crop, b, second.crop) {
        before.planting_at(a) is not none and before.planting_at(b) is not none
      }
    }
  }
}

// If a crop runs too long on any land, the family had planted every season of that run.
pub spec fn adds_no_long_run(before: Farm, after: Farm) -> Bool {
  opaque
  every run: List<Cell> {
    every crop: CropId {
      if is_too_long(before, run, crop) and grows_throughout(after, run, crop) {
        grows_throughout(before, run, crop)
      }
    }
  }
}

spec fn grows_throughout(farm: Farm, run: [Cell], crop: CropId) -> Bool {
  every cell in run { farm.planting_at(cell)?.crop == crop }
}

// Each of those offers has filled an empty cell of the plan, and nothing else is different.
pub spec fn adds_just(before: Farm, offers: [Offer], after: Farm) -> Bool {
  after.differs_only_in_seasons(before)
    and (every offer in offers {
      is_open(before, offer.cell) and after.planting_at(offer.cell) == Planting { crop: offer.crop }
    })
    and every cell: Cell {
      after.planting_at(cell) == before.planting_at(cell)
        or any offer in offers { offer.cell == cell }
    }
}

// Returns whether this is an empty cell of the plan, which is the only kind that gets an offer.
pub fn is_open(farm: Farm, cell: Cell) -> Bool {
  claim result
    == (farm.has_cell(cell)
      and farm.plan_start <= cell.year < farm.plan_start + 6
      and not farm.fields[cell.field].seasons.has(cell.year))

  farm.has_cell(cell) and farm.is_in_plan(cell.year) and farm.planting_at(cell) is none
}

// In order of year.
pub fn open_cells(farm: Farm) -> List<Cell> {
  var cells = List<Cell>()
  for year in farm.plan_start..=farm.plan_end() {
    cells += farm.fields.map((field, _) => Cell { field, year }).filter(cell => is_open(farm, cell))
  }

  cells
}

pub spec fn can_take(farm: Farm, offer: Offer) -> Bool {
  is_open(farm, offer.cell) and fits(farm, offer.cell, offer.crop)
}

pub fn take_offer(edit farm: Farm, offer: Offer) {
  require farm.rules.crops.has(offer.crop)

  claim succeeds == (is_open(old farm, offer.cell) and fits(old farm, offer.cell, offer.crop))
  claim if succeeds {
    farm.planting_at(offer.cell) == Planting { crop: offer.crop }
  }

  claim if fails { identical(farm, old farm) }
  claim every other: Cell {
    other == offer.cell or farm.planting_at(other) == (old farm).planting_at(other)
  }

  claim keeps_choices(old farm, farm)
  claim adds_no_clash(old farm, farm)
  claim adds_no_long_run(old farm, farm)
  claim farm.differs_only_in_seasons(old farm)

  if not is_open(farm, offer.cell)
      or not rotation.objections(farm, offer.cell, offer.crop).is_empty() {
    fail UnfitOffer { offer }
  }

  farm.plant(offer.cell, offer.crop) catch _ { panic("an open cell can be planted") }
  proof one_offer_adds_no_long_run(old farm, farm, offer)
}

// If one doesn't fit, those before it stay.
pub fn take_offers(edit farm: Farm, offers: [Offer]) {
  claim if succeeds { adds_just(old farm, offers, farm) }
  claim keeps_choices(old farm, farm)
  claim adds_no_clash(old farm, farm)
  claim adds_no_long_run(old farm, farm)
  claim farm.differs_only_in_seasons(old farm)

  for at, offer in offers {
    invariant adds_just(old farm, offers[..at], farm)

    // What each offer keeps, the whole run of them does.
    invariant keeps_choices(old farm, farm)
    invariant adds_no_clash(old farm, farm)
    invariant adds_no_long_run(old farm, farm)

    take_offer(edit farm, offer)
  }
}

// Takes each offer that fits with the farm and the ones taken before it, and returns those.
pub fn take_fitting(edit farm: Farm, offers: [Offer]) -> List<Offer> {
  claim every offer in result { offers.has(offer) }
  claim adds_just(old farm, result, farm)
  claim if result.is_empty() { identical(farm, old farm) }
  claim adds_no_clash(old farm, farm)
  claim adds_no_long_run(old farm, farm)

  // None that's left out could be put back.
  claim every offer in offers { result.has(offer) or not can_take(farm, offer) }

  var taken = List<Offer>()
  for at, offer in offers {
    invariant every each in taken { offers.has(each) }
    invariant adds_just(old farm, taken, farm)
    invariant if taken.is_empty() { identical(farm, old farm) }
    invariant adds_no_clash(old farm, farm)
    invariant adds_no_long_run(old farm, farm)
    invariant every tried in offers[..at] { taken.has(tried) or not can_take(farm, tried) }

    spec before = farm
    take_offer(edit farm, offer) catch _ { continue }
    proof planting_lets_no_offer_in(before, farm)
    taken.push(offer)
  }

  taken
}

proof fn planting_lets_no_offer_in(before: Farm, after: Farm) {
  require after.differs_only_in_seasons(before), keeps_choices(before, after)

  claim every offer: Offer {
    if can_take(after, offer) { can_take(before, offer) }
  } by {
    prove every side: Side {
      every years: Int {
        if goes_on(before, offer.cell, offer.crop, side, years) {
          goes_on(after, offer.cell, offer.crop, side, years)
        }
      }
    } by {
      planting_shortens_no_run(before, after, offer.cell, offer.crop, side, years)
    }
  }
}

proof fn planting_shortens_no_run(
  before: Farm,
  after: Farm,
  cell: Cell,
  crop: CropId,
  side: Side,
  years: Int,
) {
  require after.differs_only_in_seasons(before), keeps_choices(before, after)
  decreases years

  claim if goes_on(before, cell, crop, side, years) { goes_on(after, cell, crop, side, years) }

  if years > 0 {
    prove every next: Cell {
      if goes_on(before, next, crop, side, years - 1) {
        goes_on(after, next, crop, side, years - 1)
      }
    } by {
      planting_shortens_no_run(before, after, next, crop, side, years - 1)
    }
  }
}

proof fn one_offer_adds_no_long_run(before: Farm, after: Farm, offer: Offer) {
  require not runs.overruns(before, offer.cell, offer.crop)
  require after.planting_at(offer.cell)?.crop == offer.crop
  require every cell: Cell {
    cell == offer.cell or after.planting_at(cell) == before.planting_at(cell)
  }

  claim adds_no_long_run(before, after)

  prove every run: List<Cell> {
    every crop: CropId {
      if is_too_long(before, run, crop) and grows_throughout(after, run, crop) {
        not run.has(offer.cell)
      }
    }
  } by {
    if run.find(offer.cell) is some(gap) { runs.no_long_run_is_missed(before, run, gap, crop) }
  }
}

// Taking some of the offers leaves the rest as safe as they were.
pub proof fn the_rest_add_no_long_run(before: Farm, between: Farm, after: Farm) {
  require between.differs_only_in_seasons(before), keeps_choices(before, between)
  require adds_no_long_run(before, after)

  claim adds_no_long_run(between, after)

  prove every a: Cell {
    every b: Cell { before.adjoins(a, b, 1) == between.adjoins(a, b, 1) }
  }

  prove every run: List<Cell> {
    every crop: CropId {
      is_too_long(before, run, crop) == is_too_long(between, run, crop)
    }
  }
}

// So what holds of each offer holds of several.
proof fn long_runs_carry_over(first: Farm, second: Farm, third: Farm) {
  about adds_no_long_run(first, second), adds_no_long_run(second, third)

  claim if second.differs_only_in_seasons(first)
      and adds_no_long_run(first, second)
      and adds_no_long_run(second, third) {
    adds_no_long_run(first, third)
  } by {
    prove every a: Cell {
      every b: Cell { first.adjoins(a, b, 1) == second.adjoins(a, b, 1) }
    }

    prove every run: List<Cell> {
      every crop: CropId {
        is_too_long(first, run, crop) == is_too_long(second, run, crop)
      }
    }
  }
}
