// Splitting, joining and removing fields.
part of farm

// The size of the farm in that season, in hundredths of an acre.
pub spec fn Farm.size_in(self, year: Year) -> Int {
  @fields.values().sum(field => if field.exists_in(year) { field.acres.units } else { 0 })
}

// `heir` has all the land and all the neighbors that `source` had in the farm `before`.
pub spec fn Farm.inherits(self, heir: FieldId, source: FieldId, before: Farm) -> Bool {
  (every older: FieldId {
    if before.holds_land_of(source, older) { @holds_land_of(heir, older) }
  })
    and every other, _ in before.fields {
      if before.are_neighbors(source, other) { @are_neighbors(heir, other) }
    }
}

// Splits a field in two from the cell's season on. Both parts carry on with the crops that it was
// to grow.
pub fn Farm.split(
  edit self,
  cell: Cell,
  first_name: Str,
  first_acres: FieldAcres,
  second_name: Str,
) -> (FieldId, FieldId) {
  require @fields.has(cell.field)

  claim if fails { identical(self, old self) }
  claim identical(@rules, old @rules)
  claim succeeds
    == ((old self).is_last_shape(cell) and first_acres < (old @fields)[cell.field].acres)
  claim if succeeds {
    @inherits(result.0, cell.field, old self) and @inherits(result.1, cell.field, old self)
  }

  claim every earlier: Cell {
    if earlier.year < cell.year { @planting_at(earlier) == (old self).planting_at(earlier) }
  }

  claim every year: Year { @size_in(year) == (old self).size_in(year) }
  claim every year: Year {
    if succeeds and year >= cell.year {
      @fields[result.0].seasons.get(year) == (old @fields)[cell.field].seasons.get(year)
        and @fields[result.1].seasons.get(year) == (old @fields)[cell.field].seasons.get(year)
    }
  }

  @check_last_shape(cell)
  whole = @fields[cell.field]
  second_acres = FieldAcres.of(whole.acres - first_acres) else fail Refusal.part_too_large
  seasons = whole.seasons.filter((year, _) => year >= cell.year)

  @end_field(cell)
  first = @add_heir(first_name, first_acres, [cell.field], cell.year, seasons)
  prove @inherits(first, cell.field, old self)
  second = @add_heir(second_name, second_acres, [cell.field], cell.year, seasons)
  prove @inherits(first, cell.field, old self) and @inherits(second, cell.field, old self)
  @borders.add((first, second))
  (first, second)
}

// Joins two fields from the cell's season on. The new field carries on with the crops that both
// were to grow, and the seasons in which their plans differed are left empty.
pub fn Farm.join(edit self, cell: Cell, other: FieldId, name: Str) -> FieldId {
  require @fields.has(cell.field), @fields.has(other)

  claim if fails { identical(self, old self) }
  claim identical(@rules, old @rules)
  claim if succeeds {
    @inherits(result, cell.field, old self) and @inherits(result, other, old self)
  }

  claim every earlier: Cell {
    if earlier.year < cell.year { @planting_at(earlier) == (old self).planting_at(earlier) }
  }

  claim every year: Year { @size_in(year) == (old self).size_in(year) }

  // A crop that's in the ground is never erased.
  claim every later: Cell {
    if succeeds
        and (later.field == cell.field or later.field == other)
        and later.year >= cell.year
        and (old self).is_sown(later)
        and (old self).planting_at(later) is some(sown) {
      @fields[result].seasons.get(later.year)?.crop == sown.crop
    }
  }

  other_cell = Cell { field: other, year: cell.year }
  if other == cell.field { fail Refusal.same_field }
  @check_last_shape(cell)
  @check_last_shape(other_cell)
  total: Acres = @fields[cell.field].acres + @fields[other].acres
  acres = FieldAcres.of(total) else fail Refusal.join_too_large
  if @is_sown_unlike(cell, other) or @is_sown_unlike(other_cell, cell.field) {
    fail Refusal.sown_apart
  }

  seasons = @common_seasons(cell, other)
  @end_field(cell)
  @end_field(other_cell)
  @add_heir(name, acres, [cell.field, other], cell.year, seasons)
}

// Removes a field with its history. For a field that a split or a join made, it takes that back
// instead, so the old fields carry on, with nothing planned.
pub fn Farm.remove_field(edit self, id: FieldId) {
  require @fields.has(id)

  sources = @fields[id].sources
  removed = @fields.filter((other, field) => {
    other == id or field.ancestors.has(id) or sources.any(source => field.ancestors.has(source))
  })

  for other, field in removed {
    if field.until is not none { fail Refusal.reshaped_later }
    has_been_sown = field.seasons.any((year, _) => @is_sown(Cell { field: other, year }))
    if has_been_sown and not sources.is_empty() { fail Refusal.sown_since }
  }

  @drop_fields(removed)
  for source in sources { @resume_field(source) }
}

// Returns whether the field exists in that season, and isn't split or joined afterward.
pub fn Farm.is_last_shape(self, cell: Cell) -> Bool {
  @has_cell(cell) and @fields[cell.field].until is none
}

pub fn Farm.check_last_shape(self, cell: Cell) {
  if not @has_cell(cell) { fail Refusal.no_such_season }
  if not @is_last_shape(cell) { fail Refusal.reshaped_later }
}

// Returns whether, from that season on, the field is sown with anything that `other` doesn't grow.
fn Farm.is_sown_unlike(self, from: Cell, other: FieldId) -> Bool {
  @fields[from.field].seasons.any((year, planting) => {
    year >= from.year
      and @is_sown(Cell { field: from.field, year })
      and @planting_at(Cell { field: other, year })?.crop != planting.crop
  })
}

fn Farm.common_seasons(self, from: Cell, other: FieldId) -> Map<Year, Planting> {
  claim every year, planting in result { year >= from.year and @rules.crops.has(planting.crop) }
  claim every year, ours in @fields[from.field].seasons {
    if year >= from.year and @planting_at(Cell { field: other, year })?.crop == ours.crop {
      result.get(year)?.crop == ours.crop
    }
  }

  var common = Map<Year, Planting>()
  for year, ours in @fields[from.field].seasons {
    theirs = @planting_at(Cell { field: other, year }) else continue
    if year >= from.year and theirs.crop == ours.crop {
      common[year] = Planting { crop: ours.crop, is_sown: ours.is_sown or theirs.is_sown }
    }
  }

  common
}

fn Farm.end_field(edit self, from: Cell) {
  require @is_last_shape(from)

  spec ended = (old @fields)[from.field]
  claim identical(self, Farm { ..old self, fields: @fields })
  claim every id: FieldId {
    id == from.field or identical(@fields.get(id), (old @fields).get(id))
  }

  claim @fields.has(from.field) and @fields[from.field].ancestors == ended.ancestors
  claim every cell: Cell {
    if cell.year < from.year { @planting_at(cell) == (old self).planting_at(cell) }
  }

  claim every year: Year {
    @size_in(year)
      == (old self).size_in(year) - if year >= from.year { ended.acres.units } else { 0 }
  }

  edit field = @fields[from.field]
  field.seasons.retain((year, _) => year < from.year)
  field.until = from.year
}

// Their borders go too, since a later field may be given one of their ids.
fn Farm.drop_fields(edit self, removed: Map<FieldId, Field>) {
  proved require every id, field in @fields {
    removed.has(id) or every older in field.ancestors { not removed.has(older) }
  }

  @fields.retain((id, _) => not removed.has(id))
  @borders.retain(pair => not removed.has(pair.0) and not removed.has(pair.1))
}

fn Farm.resume_field(edit self, id: FieldId) { @fields[id].until = none }

// Returns these fields and all of their ancestors.
fn Farm.land_of(self, sources: [FieldId]) -> Set<FieldId> {
  claim every id: FieldId {
    result.has(id) == any source in sources { @holds_land_of(source, id) }
  }

  var land = Set.of(sources)
  for source in sources { land.add_all(@fields[source].ancestors) }
  land
}

fn Farm.add_heir(
  edit self,
  name: Str,
  acres: FieldAcres,
  sources: [FieldId],
  since: Year,
  seasons: Map<Year, Planting>,
) -> FieldId {
  require sources.all(source => @fields.has(source))
  require seasons.all((year, planting) => year >= since and @rules.crops.has(planting.crop))

  claim identical(@rules, old @rules) and not (old @fields).has(result) and @fields.has(result)
  claim every id: FieldId {
    id == result or identical(@fields.get(id), (old @fields).get(id))
  }

  claim identical(@fields[result].seasons, seasons)
  claim every pair in old @borders { @borders.has(pair) }
  claim every source in sources { @inherits(result, source, old self) }
  claim every cell: Cell {
    if cell.year < since { @planting_at(cell) == (old self).planting_at(cell) }
  }

  claim every year: Year {
    @size_in(year) == (old self).size_in(year) + if year >= since { acres.units } else { 0 }
  }

  ancestors = @land_of(sources)
  neighbors = @fields.keys().filter(other => sources.any(source => @are_neighbors(source, other)))

  id = unused_id(@fields)
  @fields[id] = Field { name, acres, since, sources, ancestors, seasons }
  for neighbor in neighbors { @borders.add((id, neighbor)) }
  id
}
