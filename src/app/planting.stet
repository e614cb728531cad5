// Planting, emptying and marking one cell, and what that does to the offers on show.
part of app

// No offer is new or has another crop. One that has gone was for that cell, or can't be put back.
spec fn App.only_loses_offers(self, before: App, cell: Cell) -> Bool {
  (every offer in @shown_offers() { before.shown_offers().has(offer) })
    and every offer in before.shown_offers() {
      @shown_offers().has(offer) or offer.cell == cell or not can_take(@totaled_farm(), offer)
    }
}

pub fn App.open_picker(edit self, cell: Cell) {
  if @farm.rules.crops.is_empty() { return @warn(no_crops) }
  @farm.check_changeable(cell) catch refusal { return @warn(refusal.message) }
  @dialog = :pick_crop(cell)
}

// Plants a crop, but asks first if that would break a rule. History is fact, so it's just recorded.
pub fn App.choose(edit self, cell: Cell, crop: CropId) {
  claim @only_loses_offers(old self, cell)

  @dialog = none
  if @farm.has_cell(cell)
      and not @farm.is_sown(cell)
      and @farm.planting_at(cell)?.crop != crop
      and not rotation.objections(@farm, cell, crop).is_empty() {
    @dialog = :overrule(cell, crop)
  } else {
    @plant(cell, crop)
  }
}

// With no crop it empties the cell. If that had only an offer, the offer goes and the farm is as it
// was, so there's nothing to save or undo.
pub fn App.plant(edit self, cell: Cell, crop: CropId?) {
  claim @only_loses_offers(old self, cell)

  @change_cell(cell, (edit farm) => farm.plant(cell, crop))
}

pub fn App.toggle_sown(edit self, cell: Cell) {
  claim @only_loses_offers(old self, cell)

  @change_cell(cell, (edit farm) => farm.set_sown(cell, not farm.is_sown(cell)))
}

fn App.change_cell(edit self, cell: Cell, apply: fn(edit Farm) fails Refusal) {
  claim @only_loses_offers(old self, cell)

  shown = copy @shown_offers()
  if not @change(apply) { return }
  @proposal = none
  if shown.is_empty() { return }

  kept = offers_that_stay(@farm, cell, shown)
  lost = shown.count(offer => offer.cell != cell) - kept.offers.size
  if lost > 0 {
    @warn("Withdrew {lost.with_noun("offer", "offers")} that would now break a rule.")
  }

  if not kept.offers.is_empty() { @proposal = kept }
}

// Once a cell has changed, its own offer goes, and so do any that would now break a rule.
fn offers_that_stay(take changed: Farm, cell: Cell, shown: [Offer]) -> Proposal {
  claim every offer in result.offers { shown.has(offer) }
  claim every offer in shown {
    result.offers.has(offer) or offer.cell == cell or not can_take(result.outcome, offer)
  }

  claim adds_just(old changed, result.offers, result.outcome)
  claim if result.offers.is_empty() { identical(result.outcome, old changed) }
  claim adds_no_clash(old changed, result.outcome) and adds_no_long_run(old changed, result.outcome)

  kept = offers.take_fitting(edit changed, shown.filter(offer => offer.cell != cell))
  Proposal { offers: kept, outcome: Frozen.of(changed) }
}

// Returns the crop's total for the cell's year, as it will be once the crop is planted there. The
// cell has to be one that can be planted.
pub fn App.total_with(self, cell: Cell, crop: CropId) -> Acres {
  var changed = copy @farm
  changed.plant(cell, crop) catch _ { panic("the cell can be planted") }

  // Trying every offer would be slow. They all fit each other, so the ones that count toward this
  // total stay or go whatever becomes of the rest.
  counted = @shown_offers().filter(offer => offer.cell.year == cell.year and offer.crop == crop)
  totals.acreage(offers_that_stay(changed, cell, counted).outcome, cell.year).of_crop(crop)
}
