// Finds crops for the plan's empty cells, by simulated annealing. It aims first to fill every cell
// within the rules, then to bring each year close to the farm's needs, and last for a good margin.
//
// Rules may be broken along the way, at a rising price, since that lets the search get from one
// good plan to another. Whatever still clashes at the end is taken out, and other offers are then
// changed to make room in the gaps that this leaves.
import random { Rng }
import ./crops { CropId, Rulebook }
import ./farm { Cell, Farm, plan_years }
import ./offers { Offer }
import ./plots { Plots }
import ./rotation { Influence }
import ./totals
import ./units { Acres }

// Costs are in units of one average field's worth of acres that are beyond a need's tolerance.
const far_miss_cost = 0.2  // For being beyond the tolerance at all.
const near_miss_weight = 0.2
const margin_weight = 0.05
const least_gain = 0.000001  // Anything less may be a rounding error.

// Over the search, the temperature falls and the price of a clash rises, between these values.
const temperatures = (0.5, 0.02)
const clash_prices = (0.5, 20.0)
const stages = 100

// The best of several attempts is kept. A large farm gets fewer and shorter ones, so that the
// answer still comes promptly.
const max_attempts = 8
const steps_for_each_cell = 5000
const max_steps = 3_000_000

// Each attempt shares this many tries among its gaps. It looks for the smallest repairs first.
const max_repair_tries = 100_000
const repair_sizes = [2, 4, 8, 16, 32]

// Crops are numbered by their position in the rulebook, and years from the plan's start.
type Slot {
  cell: Cell,
  year: Size,
  acres: F64,
  candidates: List<Size>,   // The crops that nothing already planted rules out.
  linked: List<Size> = [],  // The other slots whose crops can clash with this one's.
  crop: Size? = none,
}

type Search {
  slots: List<Slot>,
  plots: Plots,  // A slot's plot has the same number.
  needs: List<F64?>,
  margins: List<F64>,  // As a share of the largest.
  // By the years from another slot to this one, then this crop, then the other.
  clashes: List<List<List<Bool>>>,
  acres: List<List<F64>>,  // By year, then crop.
  farm_acres: F64,
  field_acres: F64,
  clash_price: F64 = clash_prices.0,
}

// The slots that a repair has given a crop, how many it may, and how many more crops it may try.
type Repair { placed: List<Size> = [], max_size: Size = 0, tries_left: Size }

fn to_float(acres: Acres) -> F64 { F64(acres.units) / 100.0 }

// Returns offers that can all be taken together. The same farm always gets the same ones.
pub fn find_offers(farm: Farm, effort: Size = steps_for_each_cell) -> List<Offer> {
  slots = open_slots(farm)
  if slots.is_empty() { return [] }

  wanted_steps = slots.size * effort
  attempts = (max_steps / max(wanted_steps, 1)).clamp(1, max_attempts)
  start = Search.new(farm, slots)
  results = List.filled_by(attempts, seed => start.attempt(seed, min(wanted_steps, max_steps)))
  search = results.min_by(each => each.rank()) else panic("there's at least one attempt")

  search.slots.filter_map(slot => {
    Offer { cell: slot.cell, crop: farm.rules.crops.key_at(try slot.crop) }
  })
}

fn open_slots(farm: Farm) -> List<Slot> {
  ids = farm.rules.crops.keys()
  var slots = List<Slot>()
  for cell in offers.open_cells(farm) {
    ruled_out = rotation.ruled_out(farm, cell)
    var candidates = List<Size>()
    for position, crop in ids {
      if not ruled_out.has(crop) { candidates.push(position) }
    }

    if candidates.is_empty() { continue }
    acres = to_float(farm.fields[cell.field].acres)
    slots.push(Slot { cell, year: cell.year - farm.plan_start, acres, candidates })
  }

  for a in 0..slots.size {
    for b in 0..slots.size {
      if rotation.relation(farm, slots[a].cell, slots[b].cell) is not none {
        slots[a].linked.push(b)
      }
    }
  }

  slots
}

// Asks the rules about every pair of crops, at every distance that two cells of a plan can be.
fn clash_table(rules: Rulebook, field: farm.FieldId) -> List<List<List<Bool>>> {
  ids = rules.crops.keys()
  other = Cell { field, year: plan_years }
  List.filled_by(2 * plan_years - 1, offset => {
    cell = Cell { field, year: offset + 1 }
    relation: rotation.Relation = if cell.year == other.year { :next_door } else { :same_land }
    ids.map(ours => ids.map(crop => {
      rotation.broken_rule(rules, cell, ours, Influence { cell: other, crop, relation }) is not none
    }))
  })
}

fn Search.new(farm: Farm, take slots: List<Slot>) -> Search {
  crops = farm.rules.crops
  largest_margin = crops.map((_, crop) => crop.margin.abs()).max() else panic("a slot has a crop")
  planted = List.filled_by(plan_years, year => totals.acreage(farm, farm.plan_start + year))
  Search {
    needs: crops.map((_, crop) => crop.need.map(need => to_float(need))),
    margins: crops.map((_, crop) => F64(crop.margin) / F64(max(largest_margin, 1))),
    clashes: clash_table(farm.rules, slots[0].cell.field),
    acres: planted.map(total => crops.map((id, _) => to_float(total.of_crop(id)))),
    farm_acres: to_float(planted[0].whole()),
    field_acres: slots.sum(slot => slot.acres) / F64(slots.size),
    plots: Plots(farm, slots.map(slot => slot.cell)),
    slots,
  }
}

// The cost of growing this many acres of a crop in one year. The square makes two years that are a
// little off better than one that's far off.
fn Search.acreage_cost(self, crop: Size, acres: F64) -> F64 {
  var cost = -margin_weight * @margins[crop] * acres
  if @needs[crop] is some(need) {
    miss = (acres - need).abs()
    cost += near_miss_weight * miss + miss * miss / max(@farm_acres, need)
    if miss > need / 10.0 { cost += miss - need / 10.0 + far_miss_cost * @field_acres }
  }

  cost / @field_acres
}

fn Search.clashes_with(self, slot: Slot, crop: Size, link: Size) -> Bool {
  other = @slots[link]
  other.crop is some(theirs) and @clashes[slot.year - other.year + plan_years - 1][crop][theirs]
}

fn Search.clash_count(self, at: Size, crop: Size) -> Int {
  slot = @slots[at]
  slot.linked.count(link => @clashes_with(slot, crop, link)) + @plots.overruns(at, crop)
}

// Adds acres of a crop to a slot's year, or takes them away, and returns the change in cost.
fn Search.add_acres(edit self, year: Size, crop: Size, change: F64) -> F64 {
  before = @acres[year][crop]
  @acres[year][crop] = before + change
  @acreage_cost(crop, before + change) - @acreage_cost(crop, before)
}

// Changes a slot's crop, and returns the change in cost.
fn Search.set(edit self, at: Size, crop: Size?) -> F64 {
  (year, acres) = (@slots[at].year, @slots[at].acres)
  var change = 0.0
  if @slots[at].crop is some(was) {
    change += @add_acres(year, was, -acres) - @clash_price * F64(@clash_count(at, was))
  }

  if crop is some(now) {
    change += @add_acres(year, now, acres) + @clash_price * F64(@clash_count(at, now))
  }

  @slots[at].crop = crop
  @plots.set(at, crop)
  change
}

fn Search.attempt(take self, seed: Size, steps: Size) -> Search {
  @settle()
  @anneal(seed, steps)
  @remove_clashes()
  @settle()
  @fill_gaps()
  @settle()
  self
}

// Lower is better.
fn Search.rank(self) -> (Int, F64) {
  var cost = 0.0
  for year in @acres {
    for crop, acres in year { cost += @acreage_cost(crop, acres) }
  }

  (@slots.count(slot => slot.crop is none), cost)
}

fn Search.anneal(edit self, seed: Size, steps: Size) {
  var rng = random.new(u64(seed))
  for stage in 0..stages {
    progress = F64(stage) / F64(stages - 1)
    temperature = temperatures.0 * (temperatures.1 / temperatures.0).pow(progress)

    // Clashes stay cheap until near the end.
    @clash_price = clash_prices.0 + (clash_prices.1 - clash_prices.0) * progress.powi(12)
    for _ in 0..steps / stages { @step(edit rng, temperature) }
  }
}

// Tries a new crop in one slot, or new crops in two, and keeps that if it doesn't cost too much.
fn Search.step(edit self, edit rng: Rng, temperature: F64) {
  allowance = -temperature * (1.0 - rng.float()).ln()
  at = rng.below(@slots.size)
  had = @slots[at].crop
  crop = @slots[at].candidates[rng.below(@slots[at].candidates.size)]
  change = @set(at, crop)

  // An empty slot always takes the crop, since a full plan comes first.
  if had is none or change <= allowance { return }

  // Another slot that has the new crop may do well to take the old one in exchange.
  if had is some(given_up) and @partner(edit rng, at, crop, given_up) is some(partner) {
    if change + @set(partner, given_up) <= allowance { return }
    _ = @set(partner, crop)
  }

  _ = @set(at, had)
}

// Looks briefly for a slot in the same year, or a linked one, that has `has` and could take
// `takes`.
fn Search.partner(self, edit rng: Rng, at: Size, has: Size, takes: Size) -> Size? {
  slot = @slots[at]
  first = @slots.partition_point(other => other.year < slot.year)
  end = @slots.partition_point(other => other.year <= slot.year)
  for _ in 0..8 {
    choice = rng.below(end - first + slot.linked.size)
    other = if choice < end - first { first + choice } else { slot.linked[choice - (end - first)] }
    if other != at and @slots[other].crop == has and @slots[other].candidates.has(takes) {
      return other
    }
  }

  none
}

// Later years give way to earlier ones, since the slots are in order of year.
fn Search.remove_clashes(edit self) {
  for at in reverse 0..@slots.size {
    if @slots[at].crop is some(crop) and @clash_count(at, crop) > 0 { _ = @set(at, none) }
  }
}

// A full plan comes first, so this takes no account of the needs or the margin.
fn Search.fill_gaps(edit self) {
  gaps = List.filled_by(@slots.size, at => at).filter(at => @slots[at].crop is none)
  for at in gaps {
    var repair = Repair { tries_left: max_repair_tries / gaps.size }
    for size in repair_sizes {
      repair.max_size = size
      if @place([at], edit repair) { break }
    }
  }
}

// Gives a crop to each of these empty slots, and a new one to each slot that's in the way, and so
// on. If it can't, it returns false, with every slot as it was.
fn Search.place(edit self, waiting: [Size], edit repair: Repair) -> Bool {
  at = waiting.first() else return true
  if repair.placed.size + waiting.size > repair.max_size { return false }

  slot = @slots[at]
  for crop in slot.candidates {
    if repair.tries_left == 0 { break }
    repair.tries_left -= 1
    var in_the_way = slot.linked.filter(link => @clashes_with(slot, crop, link))
    if in_the_way.any(link => repair.placed.has(link)) { continue }

    // Any offer of the crop on this land may be the one to end a run, and the rest can come back.
    if @plots.overruns(at, crop) > 0 {
      for link in slot.linked {
        if @slots[link].year != slot.year
            and @slots[link].crop == crop
            and not repair.placed.has(link) {
          in_the_way.push_unique(link)
        }
      }
    }

    had = in_the_way.map(link => (link, @slots[link].crop))
    for link in in_the_way { _ = @set(link, none) }
    _ = @set(at, crop)
    repair.placed.push(at)
    if @plots.overruns(at, crop) == 0 and @place(waiting[1..] + in_the_way, edit repair) {
      return true
    }

    _ = repair.placed.pop()
    _ = @set(at, none)
    for (link, was) in had { _ = @set(link, was) }
  }

  false
}

// Improves one slot at a time, until none can be. So a slot stays empty only if nothing fits.
fn Search.settle(edit self) {
  var has_changed = true
  while has_changed {
    has_changed = false
    for at in 0..@slots.size {
      if @improve(at) { has_changed = true }
    }
  }
}

// Gives the slot the cheapest crop that clashes with nothing, and returns whether that's a change.
fn Search.improve(edit self, at: Size) -> Bool {
  had = @slots[at].crop
  for crop in @slots[at].candidates.filter(each => @clash_count(at, each) == 0) {
    before = @slots[at].crop
    if @set(at, crop) > -least_gain and before is not none { _ = @set(at, before) }
  }

  @slots[at].crop != had
}
