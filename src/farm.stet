// The farm: its fields, and what each one grows in each season. This is all that's saved.
import json { Json }
import ./crops { Crop, CropId, Rulebook }
import ./units { Acres, FieldAcres, Margin, Year }

part lineage, land, borders, reshaping, shares, proofs/lineage

pub const plan_years = 6

// A year that leaves room for a whole plan after it.
pub type PlanStart = Int where 1 <= it <= 9994

pub type FieldId = distinct Int

// One field in one season.
pub data Cell { field: FieldId, year: Year }

// The season before a cell's, or the one after. `step` is what that adds to the year.
pub table Side | step: Int {
  before       | -1
  after        | 1
}

pub fn Side.opposite(self) -> Side {
  if self is :before { :after } else { :before }
}

pub data Planting { crop: CropId, is_sown: Bool = false }

// A split or a join ends the old fields and begins new ones. The old ones keep their seasons, which
// the new ones reach through `ancestors`.
pub data Field {
  name: Text,
  acres: FieldAcres,
  since: Year? = none,  // The first season, for a field that a split or a join made.
  until: Year? = none,  // The season after the last, for a field that was split or joined.
  sources: List<FieldId> = [],  // The fields that this one was made from.
  ancestors: Set<FieldId> = Set(),  // Its sources, their sources, and so on.
  seasons: Map<Year, Planting> = Map(),
  // For a join that took in a field which didn't add up. It keeps that join from changing the
  // year's margin, and stops counting when a correction changes the gap. See shares.stet.
  gap_when_joined: Gap? = none,
}

pub type Farm {
  // The years before this one are history.
  pub readonly plan_start: PlanStart,
  pub readonly rules: Rulebook = Rulebook.new(),
  pub readonly fields: Map<FieldId, Field> = Map(),
  // The fields that touch. A pair counts in either order.
  pub readonly borders: Set<(FieldId, FieldId)> = Set(),
}
  // Whatever is planted is one of the farm's crops.
  claim every _, field in @fields {
    every _, planting in field.seasons { @rules.crops.has(planting.crop) }
  }
  // A field grows nothing before it begins or after it ends.
  claim every _, field in @fields {
    every year, _ in field.seasons { field.exists_in(year) }
  }
  claim has_known_fields(@borders, @fields)
  // The fields are as some run of splits and joins would have left them.
  claim remembers_all_land(@fields), remembers_no_other_land(@fields)
  // allow(slow-guard): only a field that was split or joined is compared with the others.
  claim begins_as_sources_end(@fields), ends_in_heirs(@fields), is_reshaped_once(@fields)

// Reading a farm tests those claims, so a damaged file is refused.
pub Farm is Json { is_saved = true }

// Why a change wasn't made.
pub table Refusal | message: Str {
  already_sown    | "That's already sown. Press s first if it isn't."
  nothing_planted | "There's no crop here to mark as sown."
  is_history      | "That season is history, so it counts as sown."
  crop_in_use     | "That crop is in a field's history or plan, so it has to stay."
  no_such_season  | "That field doesn't exist in that season."
  reshaped_later  | "That land is split or joined later on. Take that back first."
  part_too_large  | "The first part has to be smaller than the whole field."
  same_field      | "A field can't be joined to itself."
  join_too_large  | "Together they'd be over a million acres."
  sown_apart      | "They're sown differently by then. Join them from a later season."
  sown_since      | "That land has been sown since. Clear those seasons first."
}

// The claims use the next few helpers too, so each has a claim of its own on what's stored.

pub fn Field.exists_in(self, year: Year) -> Bool {
  claim result == ((@since else 1) <= year < (if @until is some(end) { Int(end) } else { 10_000 }))

  (if @since is some(first) { first <= year } else { true })
    and (if @until is some(end) { year < end } else { true })
}

pub fn Farm.is_in_plan(self, year: Year) -> Bool {
  claim result == (0 <= year - @plan_start < 6)

  @plan_start <= year <= @plan_end()
}

pub fn Farm.has_cell(self, cell: Cell) -> Bool {
  claim result == (@fields.has(cell.field) and @fields[cell.field].exists_in(cell.year))

  @fields.get(cell.field) is some(field) and field.exists_in(cell.year)
}

pub fn Farm.planting_at(self, cell: Cell) -> Planting? {
  claim result
    == if @fields.has(cell.field) { @fields[cell.field].seasons.get(cell.year) } else { none }

  field = try @fields.get(cell.field)
  field.seasons.get(cell.year)
}

pub fn Farm.is_sown(self, cell: Cell) -> Bool {
  claim result == (cell.year < @plan_start or @planting_at(cell)?.is_sown == true)

  cell.year < @plan_start or (@planting_at(cell) is some(planting) and planting.is_sown)
}

pub fn Farm.new(plan_start: PlanStart) -> Farm { Farm { plan_start } }

pub fn Farm.plan_end(self) -> Year { @plan_start + plan_years - 1 }

// The plan's last year, or a later one that was planted before the plan was moved back.
pub fn Farm.last_year(self) -> Year {
  var last = @plan_end()
  for _, field in @fields {
    for year, _ in field.seasons { last = max(last, year) }
  }

  last
}

pub fn Farm.move_plan(edit self, start: PlanStart) { @plan_start = start }

// A year that's over is history, whether or not the family has moved the plan on.
pub fn Farm.catch_up(edit self, this_year: PlanStart) { @plan_start = max(@plan_start, this_year) }

// The plan's years, the rules, the fields' acres and the lie of the land are as they were in
// `before`.
pub spec fn Farm.differs_only_in_seasons(self, before: Farm) -> Bool {
  identical(self, Farm { ..before, fields: @fields })
    and every id: FieldId {
      every other: FieldId { @comes_from(id, other) == before.comes_from(id, other) }
    }
    and (every id: FieldId { @fields.has(id) == before.fields.has(id) })
    and every id, was in before.fields {
      identical(@fields[id], Field { ..was, seasons: @fields[id].seasons })
    }
}

// History counts as sown, but it can always be corrected.
pub fn Farm.check_changeable(self, cell: Cell) {
  if not @has_cell(cell) { fail Refusal.no_such_season }
  if cell.year >= @plan_start and @is_sown(cell) { fail Refusal.already_sown }
}

// Plants a crop, or with none, empties the cell. It doesn't ask the rotation rules, which the
// family may overrule.
pub fn Farm.plant(edit self, cell: Cell, crop: CropId?) {
  require @fields.has(cell.field)
  require if crop is some(id) { @rules.crops.has(id) }

  claim succeeds == (@has_cell(cell) and (cell.year < @plan_start or not (old self).is_sown(cell)))
  claim if fails { identical(self, old self) }
  claim if succeeds { @planting_at(cell)?.crop == crop }

  // It never puts a sown mark on a crop or takes one off, even in history, where that's not shown.
  claim if @planting_at(cell) is some(now) {
    now.is_sown == ((old self).planting_at(cell)?.is_sown == true)
  }

  claim @differs_only_in_seasons(old self)
  claim every other: Cell {
    other == cell or @planting_at(other) == (old self).planting_at(other)
  }

  @check_changeable(cell)
  edit seasons = @fields[cell.field].seasons
  if crop is some(id) {
    seasons.get_or_insert(cell.year, Planting { crop: id }).crop = id
  } else {
    seasons.swap_remove(cell.year)
  }
}

pub fn Farm.set_sown(edit self, cell: Cell, is_sown: Bool) {
  require @fields.has(cell.field)

  claim succeeds == (cell.year >= @plan_start and (old self).planting_at(cell) is not none)
  claim if fails { identical(self, old self) }
  claim if succeeds { @is_sown(cell) == is_sown }
  claim @planting_at(cell)?.crop == (old self).planting_at(cell)?.crop
  claim @differs_only_in_seasons(old self)
  claim every other: Cell {
    other == cell or @planting_at(other) == (old self).planting_at(other)
  }

  if cell.year < @plan_start { fail Refusal.is_history }
  edit planting = @fields[cell.field].seasons.get(cell.year) else fail Refusal.nothing_planted
  planting.is_sown = is_sown
}

// Crops and their rules

pub fn Farm.add_crop(edit self, take crop: Crop) -> CropId {
  id = @rules.unused_id()

  // allow(slow-guard): it compares the key with a few dozen others at most.
  @rules.put(id, crop)
  id
}

pub fn Farm.replace_crop(edit self, id: CropId, take crop: Crop) {
  // allow(slow-guard): it compares the key with a few dozen others at most.
  @rules.put(id, crop)
}

pub fn Farm.remove_crop(edit self, id: CropId) {
  if @fields.any((_, field) => field.seasons.any((_, planting) => planting.crop == id)) {
    fail Refusal.crop_in_use
  }

  @rules.remove(id)
}

pub fn Farm.set_may_follow(edit self, earlier: CropId, later: CropId, is_allowed: Bool) {
  @rules.set_may_follow(earlier, later, is_allowed)
}

pub fn Farm.set_may_be_neighbors(edit self, a: CropId, b: CropId, is_allowed: Bool) {
  @rules.set_may_be_neighbors(a, b, is_allowed)
}

pub fn Farm.set_amount(edit self, earlier: CropId, later: CropId, amount: Margin) {
  @rules.set_amount(earlier, later, amount)
}

// Fields

fn unused_id(fields: Map<FieldId, Field>) -> FieldId {
  claim not fields.has(result)

  var number = 1
  while fields.has(FieldId(number)) { number += 1 }
  FieldId(number)
}

spec fn Farm.differs_only_in_field(self, before: Farm, id: FieldId) -> Bool {
  identical(self, Farm { ..before, fields: @fields }) and every other: FieldId {
    other == id or identical(@fields.get(other), before.fields.get(other))
  }
}

pub fn Farm.add_field(edit self, take name: Text, acres: FieldAcres) -> FieldId {
  claim not (old @fields).has(result) and @fields.get(result) == Field { name: old name, acres }
  claim @differs_only_in_field(old self, result)
  claim every other: FieldId { not @touches(result, other) }

  id = unused_id(@fields)
  @fields[id] = Field { name, acres }
  id
}

pub fn Farm.correct_field(edit self, id: FieldId, take name: Text, acres: FieldAcres) {
  require @fields.has(id)

  claim identical(@fields.get(id), Field { ..(old @fields)[id], name: old name, acres })
  claim @differs_only_in_field(old self, id)

  // So a field that was split or joined changes the farm's size in only some years.
  spec was = (old @fields)[id]
  claim every year: Year {
    @size_in(year)
      == (old self).size_in(year)
        + if was.exists_in(year) { acres.units - was.acres.units } else { 0 }
  }

  @fields[id].name = name
  @fields[id].acres = acres
}

// Returns the fields in the order that they were added, with each new shape just below its sources.
// It leaves out one that was split or joined again in its first season, and so never grew anything.
pub fn Farm.listed_fields(self) -> List<FieldId> {
  claim result.all_distinct(id => id)
  claim every id in result { @fields.has(id) }
  claim every cell: Cell {
    if @has_cell(cell) { result.has(cell.field) }
  }

  var order = List<FieldId>()
  for id, field in @fields {
    invariant order.all_distinct(each => each)
    invariant every each: FieldId {
      order.has(each) == (@fields.has(each) and not _rest.has(each))
    }

    above =
      order.find_last_where(other => field.sources.any(source => @holds_land_of(other, source)))
    order.insert(if above is some(position) { position + 1 } else { order.size }, id)
  }

  order.filter(id => @fields[id].since is none or @fields[id].since != @fields[id].until)
}
