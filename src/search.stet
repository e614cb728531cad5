// Finds crops for the plan's empty cells, by simulated annealing. It aims first to fill every cell
// within the rules, then to bring each year within a tenth of the farm's needs, and last for the
// best margin.
//
// Rules may be broken along the way, at a rising price, since that lets the search get from one
// good plan to another. Whatever still breaks one at the end is taken out, and other offers are
// then changed to make room in the gaps that this leaves. A plan replaces the best so far only if
// it's better by those aims, in that order, so margin is never bought with a need or an empty cell.
import random { Rng }
import ./crops { CropId, Rulebook }
import ./farm { Cell, Farm, Side, plan_years }
import ./offers { Offer }
import ./plots { Plots }
import ./rotation { Influence }
import ./totals
import ./units { Margin }

// For being beyond a need's tolerance at all, as a share of the average field's acres.
const far_miss_cost = 0.2

// Over an attempt's stages, the temperature falls and the prices rise, between these values. The
// unit is what the average field gains from the best crop, compared with the worst. A miss is
// priced by the average field's worth of acres.
type Phase {
  temperatures: (F64, F64),
  miss_prices: (F64, F64),
  objection_prices: (F64, F64),
  // How many of the best and of the worst earnings the unit leaves out, so that one very large
  // margin or amount doesn't hide the differences between the rest.
  outlier_percent: Int = 0,
  // A large farm gets fewer and shorter attempts, so that the answer still comes promptly.
  max_attempts: Size,
  max_steps: Size,
}

const stages = 100
const steps_for_each_cell = 5000

// Each of these attempts begins afresh, and all but ignores the margin.
const first_phase = Phase {
  temperatures: (10.0, 0.4),
  miss_prices: (25.0, 25.0),
  objection_prices: (10.0, 400.0),
  max_attempts: 8,
  max_steps: 1_600_000,
}

// Each of these begins from the best plan so far, and is half as long. The first kind looks further
// for margin, by missing needs and breaking rules on the way. The second never does either, so it
// still helps where the first can't find its way back.
const margin_phases = [
  Phase {
    temperatures: (3.0, 0.25),
    miss_prices: (25.0, 60.0),
    objection_prices: (7.5, 250.0),
    outlier_percent: 20,
    max_attempts: 16,
    max_steps: 1_200_000,
  },
  Phase {
    temperatures: (0.5, 0.01),
    miss_prices: (1e12, 1e12),
    objection_prices: (1e24, 1e24),
    outlier_percent: 20,
    max_attempts: 1,
    max_steps: 200_000,
  },
]

// Each attempt shares this many tries among its gaps. It looks for the smallest repairs first.
const max_repair_tries = 100_000
const repair_sizes = [2, 4, 8, 16, 32]

// Crops are numbered by their position in the rulebook, and years from the plan's start. Acres are
// in hundredths.
type Slot {
  cell: Cell,
  year: Size,
  acres: Int,
  candidates: List<Size>,   // The crops that nothing already planted rules out.
  linked: List<Size> = [],  // The other slots whose crops can clash with this one's.
  crop: Size? = none,
  adjoining: [Size?; 2] = [none, none],  // The same field's slot on each Side.
}

// How a plan does by each aim, where lower is better. They're whole numbers, so ties are exact.
type Cost {
  objections: Int = 0,  // The clashes, and the stretches of a run that are too long.
  misses: Int = 0,      // How far the acreage is beyond the needs' tolerance.
  loss: Int = 0,        // The cents of margin that are given up.
}

type Search {
  slots: List<Slot>,
  year_starts: List<Size>,  // The first slot of each year, and then the end of the last.
  plots: Plots,             // A slot's plot has the same number.
  needs: List<Int?>,
  margins: List<Margin>,
  // By the years from another slot to this one, then this crop, then the other.
  clashes: List<List<List<Bool>>>,
  acres: List<List<Int>>,  // By year, then crop.
  farm_acres: Int,
  field_acres: F64,
  earnings: List<Int>,  // What each crop earns on an acre after each, in order, with no repeats.
  trail: List<(Size, Size?)> = [],  // The slots that this step has changed, and what they had.
  cost: Cost = Cost {},  // Compared with leaving every slot empty.
}

// What the annealing charges for each unit of a cost, at one stage.
type Prices { objection: F64, miss: F64, loss: F64 }

// The slots that a repair has given a crop, how many it may, and how many more crops it may try.
type Repair { placed: List<Size> = [], max_size: Size = 0, tries_left: Size }

// Returns offers that can all be taken together. The same farm always gets the same ones.
pub fn find_offers(farm: Farm, effort: Size = steps_for_each_cell) -> List<Offer> {
  slots = open_slots(farm)
  if slots.is_empty() { return [] }

  start = Search.new(farm, slots)
  (attempts, steps) = first_phase.share_out(slots.size * effort)
  results = List.filled_by(attempts, seed => start.attempt(first_phase, seed, steps))
  var best = results.min_by(each => each.rank()) else panic("there's at least one attempt")
  for phase in margin_phases {
    (rounds, round_steps) = phase.share_out(slots.size * effort / 2)
    for seed in 0..rounds {
      next = best.attempt(phase, seed, round_steps)
      if next.rank() < best.rank() { best = next }
    }
  }

  best.slots.filter_map(slot => {
    Offer { cell: slot.cell, crop: farm.rules.crops.key_at(try slot.crop) }
  })
}

// Returns how many attempts to make, and the steps in each.
fn Phase.share_out(self, wanted_steps: Size) -> (Size, Size) {
  ((@max_steps / max(wanted_steps, 1)).clamp(1, @max_attempts), min(wanted_steps, @max_steps))
}

fn open_slots(farm: Farm) -> List<Slot> {
  ids = farm.rules.crops.keys()
  var slots = List<Slot>()
  for cell in offers.open_cells(farm) {
    ruled_out = rotation.ruled_out(farm, cell)
    var candidates = List<Size>()
    for position, crop in ids {
      if not ruled_out.has(crop) { candidates.push(position) }
    }

    if candidates.is_empty() { continue }
    acres = farm.fields[cell.field].acres.units
    slots.push(Slot { cell, year: cell.year - farm.plan_start, acres, candidates })
  }

  // Two cells can only limit each other if their fields share land or a border.
  by_field = List.filled_by(slots.size, at => Size(at)).group_by(at => slots[at].cell.field)
  for field, ours in by_field {
    near = rotation.related_fields(farm, field).flat_map(id => by_field.get(id) else []).sorted()
    for at in ours {
      cell = slots[at].cell
      slots[at].linked =
        near.filter(other => rotation.relation(farm, cell, slots[other].cell) is not none)
      for side in Side.all {
        slots[at].adjoining[Int(side)] =
          ours.first_where(other => slots[other].cell.year == cell.year + side.step)
      }
    }
  }

  slots
}

// Asks the rules about every pair of crops, at every distance that two cells of a plan can be.
fn clash_table(rules: Rulebook, field: farm.FieldId) -> List<List<List<Bool>>> {
  ids = rules.crops.keys()
  other = Cell { field, year: plan_years }
  List.filled_by(2 * plan_years - 1, offset => {
    cell = Cell { field, year: offset + 1 }
    relation: rotation.Relation = if cell.year == other.year { :next_door } else { :same_land }
    ids.map(ours => ids.map(crop => {
      rotation.broken_rule(rules, cell, ours, Influence { cell: other, crop, relation }) is not none
    }))
  })
}

fn earnings(rules: Rulebook) -> List<Int> {
  after_each = rules.crops.map((later, crop) => {
    rules.crops.map((earlier, _) => crop.margin + rules.amount(earlier, later))
  })

  Set.of(after_each.flat_map(row => row)).keys().sorted()
}

fn Search.new(farm: Farm, take slots: List<Slot>) -> Search {
  crops = farm.rules.crops
  planted = List.filled_by(plan_years, year => totals.acreage(farm, farm.plan_start + year))
  Search {
    needs: crops.map((_, crop) => crop.need.map(need => need.units)),
    margins: crops.map((_, crop) => crop.margin),
    earnings: earnings(farm.rules),
    clashes: clash_table(farm.rules, slots[0].cell.field),
    acres: planted.map(total => crops.map((id, _) => total.of_crop(id).units)),
    farm_acres: planted[0].whole().units,
    field_acres: F64(slots.sum(slot => slot.acres)) / F64(slots.size),
    year_starts: List.filled_by(
      plan_years + 1,
      year => slots.partition_point(slot => slot.year < year),
    ),
    plots: Plots(farm, slots.map(slot => slot.cell)),
    slots,
  }
}

// The cost of growing this many acres of a crop in one year, which is none within a tenth of its
// need. The square makes two years that are a little off better than one that's far off.
fn Search.miss(self, crop: Size, acres: Int) -> Int {
  need = @needs[crop] else return 0
  beyond = (acres - need).abs() - need / 10
  if beyond <= 0 { return 0 }
  cost =
    far_miss_cost * @field_acres + F64(beyond) * (1.0 + F64(beyond) / F64(max(@farm_acres, need)))
  cost.to_int() else panic("it's no more than a few times the farm's acres, or the need")
}

fn Search.clashes_with(self, slot: Slot, crop: Size, link: Size) -> Bool {
  other = @slots[link]
  other.crop is some(theirs) and @clashes[slot.year - other.year + plan_years - 1][crop][theirs]
}

fn Search.objection_count(self, at: Size, crop: Size) -> Int {
  slot = @slots[at]
  slot.linked.count(link => @clashes_with(slot, crop, link)) + @plots.overruns(at, crop)
}

// Changes a slot's crop, and keeps the cost up to date.
fn Search.set(edit self, at: Size, crop: Size?) {
  @charge(at, -1)
  @put(at, crop)
  @charge(at, 1)
}

// Adds what a slot's crop costs, compared with an empty slot, or with -1, takes that away.
fn Search.charge(edit self, at: Size, sign: Int) {
  crop = @slots[at].crop else return
  (acres, grown) = (@slots[at].acres, @acres[@slots[at].year][crop])
  @cost.objections += sign * @objection_count(at, crop)
  @cost.misses += sign * (@miss(crop, grown) - @miss(crop, grown - acres))
  @cost.loss -= sign * (acres * @margins[crop] + @plots.added(at, crop))
}

// Changes a slot's crop, and leaves the cost to the caller.
fn Search.put(edit self, at: Size, crop: Size?) {
  (year, acres) = (@slots[at].year, @slots[at].acres)
  if @slots[at].crop is some(was) { @acres[year][was] -= acres }
  if crop is some(now) { @acres[year][now] += acres }
  @slots[at].crop = crop
  @plots.set(at, crop)
}

fn Search.attempt(take self, phase: Phase, seed: Size, steps: Size) -> Search {
  @settle()
  @anneal(phase, seed, steps)
  @remove_rule_breakers()
  @settle()
  @fill_gaps()
  @settle()
  self
}

// Lower is better.
fn Search.rank(self) -> (Int, Int, Int) {
  (@slots.count(slot => slot.crop is none), @cost.misses, @cost.loss)
}

fn Search.anneal(edit self, phase: Phase, seed: Size, steps: Size) {
  var rng = random.new(u64(seed))
  (hot, cold) = phase.temperatures
  outliers = @earnings.size * phase.outlier_percent / 100
  spread = max(@earnings[@earnings.size - 1 - outliers] - @earnings[outliers], 1)
  for stage in 0..stages {
    progress = F64(stage) / F64(stages - 1)
    temperature = hot * (cold / hot).pow(progress)
    prices = Prices {
      objection: price_at(phase.objection_prices, progress),
      miss: price_at(phase.miss_prices, progress) / @field_acres,
      loss: 1.0 / (F64(spread) * @field_acres),
    }

    for _ in 0..steps / stages { @step(edit rng, temperature, prices) }
  }
}

// It stays low until near the end.
fn price_at(range: (F64, F64), progress: F64) -> F64 {
  range.0 + (range.1 - range.0) * progress.powi(9)
}

fn Prices.of_change(self, before: Cost, after: Cost) -> F64 {
  @objection * F64(after.objections - before.objections)
    + @miss * F64(after.misses - before.misses)
    + @loss * F64(after.loss - before.loss)
}

// Tries a new crop in one slot, and then an exchange with another, and keeps the first of those
// that doesn't cost too much.
fn Search.step(edit self, edit rng: Rng, temperature: F64, prices: Prices) {
  at = rng.below(@slots.size)
  crop = @slots[at].candidates[rng.below(@slots[at].candidates.size)]

  // An empty slot always takes the crop, since a full plan comes first.
  had = @slots[at].crop else return @set(at, crop)
  if crop == had { return }

  (before, allowance) = (@cost, -temperature * (1.0 - rng.float()).ln())
  @trail.clear()
  @try_crop(at, crop)
  if prices.of_change(before, @cost) <= allowance { return }

  // Another slot that has the new crop may do well to take the old one in exchange.
  if @partner(edit rng, at, crop, had) is some(partner) {
    @try_crop(partner, had)
    if prices.of_change(before, @cost) <= allowance { return }

    // Two fields may do better to exchange the seasons before too, or those that follow. That's
    // slow, so it's tried only half the time.
    if @slots[at].year == @slots[partner].year and rng.below(2) == 0 {
      var pair: (Size, Size) = (at, partner)
      side = Side.all[rng.below(2)]
      while @exchange_adjoining(pair, side) is some(next) {
        if prices.of_change(before, @cost) <= allowance { return }
        pair = next
      }
    }
  }

  while @trail.pop() is some((slot, was)) { @put(slot, was) }
  @cost = before
}

fn Search.try_crop(edit self, at: Size, crop: Size) {
  @trail.push((at, @slots[at].crop))
  @set(at, crop)
}

// Exchanges the crops of the slots on that side of these two, if they can be, and returns them.
fn Search.exchange_adjoining(edit self, pair: (Size, Size), side: Side) -> (Size, Size)? {
  (a, b) = (try @slots[pair.0].adjoining[Int(side)], try @slots[pair.1].adjoining[Int(side)])
  (ours, theirs) = (try @slots[a].crop, try @slots[b].crop)
  if not @slots[a].candidates.has(theirs) or not @slots[b].candidates.has(ours) { return none }
  @try_crop(a, theirs)
  @try_crop(b, ours)
  (a, b)
}

// Looks briefly for a slot in the same year, or a linked one, that has `has` and could take
// `takes`.
fn Search.partner(self, edit rng: Rng, at: Size, has: Size, takes: Size) -> Size? {
  slot = @slots[at]
  (first, end) = (@year_starts[slot.year], @year_starts[slot.year + 1])
  for _ in 0..8 {
    choice = rng.below(end - first + slot.linked.size)
    other = if choice < end - first { first + choice } else { slot.linked[choice - (end - first)] }
    if other != at and @slots[other].crop == has and @slots[other].candidates.has(takes) {
      return other
    }
  }

  none
}

// Later years give way to earlier ones, since the slots are in order of year.
fn Search.remove_rule_breakers(edit self) {
  for at in reverse 0..@slots.size {
    if @slots[at].crop is some(crop) and @objection_count(at, crop) > 0 { @set(at, none) }
  }
}

// A full plan comes first, so this takes no account of the needs or the margin.
fn Search.fill_gaps(edit self) {
  gaps = List.filled_by(@slots.size, at => at).filter(at => @slots[at].crop is none)
  for at in gaps {
    var repair = Repair { tries_left: max_repair_tries / gaps.size }
    for size in repair_sizes {
      repair.max_size = size
      if @place([at], edit repair) { break }
    }
  }
}

// Gives a crop to each of these empty slots, and a new one to each slot that's in the way, and so
// on. If it can't, it returns false, with every slot as it was.
fn Search.place(edit self, waiting: [Size], edit repair: Repair) -> Bool {
  at = waiting.first() else return true
  if repair.placed.size + waiting.size > repair.max_size { return false }

  slot = @slots[at]
  for crop in slot.candidates {
    if repair.tries_left == 0 { break }
    repair.tries_left -= 1
    var in_the_way = slot.linked.filter(link => @clashes_with(slot, crop, link))
    if in_the_way.any(link => repair.placed.has(link)) { continue }

    // Any offer of the crop on this land may be the one to end a run, and the rest can come back.
    if @plots.overruns(at, crop) > 0 {
      for link in slot.linked {
        if @slots[link].year != slot.year
            and @slots[link].crop == crop
            and not repair.placed.has(link) {
          in_the_way.push_unique(link)
        }
      }
    }

    had = in_the_way.map(link => (link, @slots[link].crop))
    for link in in_the_way { @set(link, none) }
    @set(at, crop)
    repair.placed.push(at)
    if @plots.overruns(at, crop) == 0 and @place(waiting[1..] + in_the_way, edit repair) {
      return true
    }

    _ = repair.placed.pop()
    @set(at, none)
    for (link, was) in had { @set(link, was) }
  }

  false
}

// Improves one slot at a time, until none can be. So a slot stays empty only if nothing fits.
fn Search.settle(edit self) {
  var has_changed = true
  while has_changed {
    has_changed = false
    for at in 0..@slots.size {
      if @improve(at) { has_changed = true }
    }
  }
}

// Gives the slot the cheapest crop that breaks no rule, and returns whether that's a change.
fn Search.improve(edit self, at: Size) -> Bool {
  had = @slots[at].crop
  for crop in @slots[at].candidates.filter(each => @objection_count(at, each) == 0) {
    (before, cost) = (@slots[at].crop, @cost)
    @set(at, crop)
    if before is not none and (@cost.misses, @cost.loss) >= (cost.misses, cost.loss) {
      @set(at, before)
    }
  }

  @slots[at].crop != had
}
