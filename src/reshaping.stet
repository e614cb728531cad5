// Splitting, joining and removing fields.
part of farm

// The size of the farm in that season, in hundredths of an acre.
pub spec fn Farm.size_in(self, year: Year) -> Int { size_of(@fields, year) }

// The farm has more acres or fewer than in the year before.
pub spec fn Farm.changes_size_in(self, year: Year) -> Bool {
  year > 1 and @size_in(year) != @size_in(year - 1)
}

spec fn size_of(fields: Fields, year: Year) -> Int {
  fields.values().sum(field => if field.exists_in(year) { field.acres.units } else { 0 })
}

// `heir` has all the land and all the neighbors that `source` had in the farm `before`.
pub spec fn Farm.inherits(self, heir: FieldId, source: FieldId, before: Farm) -> Bool {
  (every older: FieldId {
    if before.comes_from(source, older) { @comes_from(heir, older) }
  })
    and every other, _ in before.fields {
      if before.touches(source, other) { @touches(heir, other) }
    }
}

// In that year `heirs` take the place of `sources`, and nothing else about the farm changes.
pub spec fn Farm.is_reshaped(
  self,
  before: Farm,
  sources: [FieldId],
  heirs: [FieldId],
  year: Year,
) -> Bool {
  identical(self, Farm { ..before, fields: @fields, borders: @borders })
    and is_reshaping(before.fields, @fields, sources, heirs, year)
    and hands_on_borders(before.borders, @borders, sources, heirs)
}

// The heirs border each other and just what their sources did. Other borders are as they were.
spec fn hands_on_borders(
  before: Borders,
  after: Borders,
  sources: [FieldId],
  heirs: [FieldId],
) -> Bool {
  opaque
  every a: FieldId {
    every b: FieldId {
      if heirs.has(a) and heirs.has(b) {
        has_border(after, a, b) == (a != b)
      } else if heirs.has(a) {
        has_border(after, a, b) == any source in sources { has_border(before, source, b) }
      } else {
        heirs.has(b) or has_border(after, a, b) == has_border(before, a, b)
      }
    }
  }
}

// In that year `sources` end and `heirs` are made from them. Every other field is as it was.
spec fn is_reshaping(
  before: Fields,
  after: Fields,
  sources: [FieldId],
  heirs: [FieldId],
  year: Year,
) -> Bool {
  opaque
  not sources.is_empty()
    and not heirs.is_empty()
    and (every id in sources {
      before.get(id) is some(was) and after.get(id) is some(now) and now.has_ended(was, year)
    })
    and (every id in heirs {
      not before.has(id) and after.get(id) is some(heir) and heir.is_heir(before, sources, year)
    })
    and every id: FieldId {
      sources.has(id) or heirs.has(id) or identical(after.get(id), before.get(id))
    }
}

// It's the field `was`, which was being farmed then, but with no seasons from `end` on.
spec fn Field.has_ended(self, was: Field, end: Year) -> Bool {
  was.until is none
    and (if was.since is some(first) { first <= end })
    and identical(self, Field { ..was, until: end, seasons: @seasons })
    and every year: Year {
      @seasons.get(year) == if year < end { was.seasons.get(year) } else { none }
    }
}

// It begins in that year, and remembers all the land of `sources` and no other.
spec fn Field.is_heir(self, fields: Fields, sources: [FieldId], year: Year) -> Bool {
  @since == year
    and @until is none
    and @sources == sources
    and every id: FieldId { @ancestors.has(id) == is_land_of(fields, sources, id) }
}

// `other` is the field `id`, or was made by the same split.
spec fn goes_with(fields: Fields, id: FieldId, other: FieldId) -> Bool {
  fields.get(id) is some(field)
    and fields.get(other) is some(part)
    and (other == id or (not field.sources.is_empty() and part.sources == field.sources))
}

// It isn't split or joined later, and nor is any other part of its split. If a split or a join made
// them, none has been sown.
spec fn Farm.can_remove(self, id: FieldId) -> Bool {
  every other, field in @fields {
    if goes_with(@fields, id, other) {
      field.until is none
        and (field.sources.is_empty()
          or every year, planting in field.seasons { year >= @plan_start and not planting.is_sown })
    }
  }
}

// The fields that are left have the same borders with each other.
spec fn Farm.is_without(self, before: Farm, id: FieldId) -> Bool {
  identical(self, Farm { ..before, fields: @fields, borders: @borders })
    and is_removal(before.fields, @fields, id)
    and every pair: (FieldId, FieldId) {
      @borders.has(pair)
        == (before.borders.has(pair) and @fields.has(pair.0) and @fields.has(pair.1))
    }
}

// The field `id` is gone, with any other part of its split, and what it was made from carries on.
// Every other field is as it was.
spec fn is_removal(before: Fields, after: Fields, id: FieldId) -> Bool {
  before.has(id)
    and (every other: FieldId {
      after.has(other) == (before.has(other) and not goes_with(before, id, other))
    })
    and every other, was in before {
      if goes_with(before, id, other) {
        was.until is none
      } else if before[id].sources.has(other) {
        identical(after[other], Field { ..was, until: none })
      } else {
        identical(after[other], was)
      }
    }
}

// Splits a field in two from the cell's season on. Both parts carry on with the crops that it was
// to grow.
pub fn Farm.split(
  edit self,
  cell: Cell,
  first_name: Str,
  first_acres: FieldAcres,
  second_name: Str,
) -> (FieldId, FieldId) {
  require @fields.has(cell.field)

  claim if fails { identical(self, old self) }
  claim identical(@rules, old @rules)
  claim succeeds
    == ((old self).is_last_shape(cell) and first_acres < (old @fields)[cell.field].acres)
  claim if succeeds {
    result.0 != result.1 and @is_reshaped(old self, [cell.field], [result.0, result.1], cell.year)
  }

  claim if succeeds {
    @fields[result.0].name == first_name
      and @fields[result.0].acres == first_acres
      and @fields[result.1].name == second_name
      and @fields[result.1].acres.units == (old @fields)[cell.field].acres.units - first_acres.units
  }

  claim if succeeds {
    @inherits(result.0, cell.field, old self) and @inherits(result.1, cell.field, old self)
  }

  claim every earlier: Cell {
    if earlier.year < cell.year { @planting_at(earlier) == (old self).planting_at(earlier) }
  }

  claim every year: Year { @size_in(year) == (old self).size_in(year) }
  claim every year: Year {
    if succeeds and year >= cell.year {
      @fields[result.0].seasons.get(year) == (old @fields)[cell.field].seasons.get(year)
        and @fields[result.1].seasons.get(year) == (old @fields)[cell.field].seasons.get(year)
    }
  }

  @check_last_shape(cell)
  whole = @fields[cell.field]
  second_acres = FieldAcres.of(whole.acres - first_acres) else fail Refusal.part_too_large
  seasons = whole.seasons.filter((year, _) => year >= cell.year)
  first_part = @new_heir(first_name, first_acres, [cell.field], cell.year, seasons)
  second_part = @new_heir(second_name, second_acres, [cell.field], cell.year, seasons)
  neighbors = @neighbors_of_any([cell.field])

  end_field(edit @fields, cell)
  first = add_heir(edit @fields, edit @borders, first_part, neighbors)
  second = add_heir(edit @fields, edit @borders, second_part, neighbors)
  @borders.add((first, second))
  proof reshaping_keeps_lineage(old self, @fields, [cell.field], [first, second], cell.year)
  proof reshaping_keeps_seasons(old self, @fields, [cell.field], [first, second], cell.year)
  proof heirs_get_borders(old self, @borders, neighbors, [cell.field], [first, second])
  (first, second)
}

// They're two fields that are farmed from that season on, aren't too large together, and aren't
// sown differently.
spec fn Farm.can_join(self, cell: Cell, other: FieldId) -> Bool {
  other_cell = Cell { field: other, year: cell.year }
  other != cell.field
    and @is_last_shape(cell)
    and @is_last_shape(other_cell)
    and @fields[cell.field].acres.units + @fields[other].acres.units <= 100_000_000
    and @is_sown_like(cell, other)
    and @is_sown_like(other_cell, cell.field)
}

// Whatever the field is sown with from that season on, `other` grows too.
spec fn Farm.is_sown_like(self, from: Cell, other: FieldId) -> Bool {
  every year: Year {
    if year >= from.year
        and @planting_at(Cell { field: from.field, year }) is some(ours)
        and (ours.is_sown or year < @plan_start) {
      @planting_at(Cell { field: other, year })?.crop == ours.crop
    }
  }
}

// The crop that both fields have in that year, which is sown if either one is.
spec fn Farm.common_planting(self, a: FieldId, b: FieldId, year: Year) -> Planting? {
  first = try @planting_at(Cell { field: a, year })
  second = try @planting_at(Cell { field: b, year })
  if first.crop != second.crop { none } else if first.is_sown { first } else { second }
}

// Joins two fields from the cell's season on. The new field carries on with the crops that both
// were to grow, and the seasons in which their plans differed are left empty.
pub fn Farm.join(edit self, cell: Cell, other: FieldId, name: Str) -> FieldId {
  require @fields.has(cell.field), @fields.has(other)

  claim if fails { identical(self, old self) }
  claim identical(@rules, old @rules)
  claim succeeds == (old self).can_join(cell, other)
  claim if succeeds {
    @is_reshaped(old self, [cell.field, other], [result], cell.year)
  }

  claim if succeeds {
    @fields[result].name == name
      and @fields[result].acres.units
        == (old @fields)[cell.field].acres.units + (old @fields)[other].acres.units
  }

  claim every year: Year {
    if succeeds and year >= cell.year {
      @fields[result].seasons.get(year) == (old self).common_planting(cell.field, other, year)
    }
  }

  claim if succeeds {
    @inherits(result, cell.field, old self) and @inherits(result, other, old self)
  }

  claim every earlier: Cell {
    if earlier.year < cell.year { @planting_at(earlier) == (old self).planting_at(earlier) }
  }

  claim every year: Year { @size_in(year) == (old self).size_in(year) }

  // A crop that's in the ground is never erased, and never loses its mark.
  claim every later: Cell {
    if succeeds
        and (later.field == cell.field or later.field == other)
        and later.year >= cell.year
        and (old self).is_sown(later)
        and (old self).planting_at(later) is some(sown) {
      @fields[result].seasons.get(later.year)?.crop == sown.crop
        and @is_sown(Cell { field: result, year: later.year })
        and if sown.is_sown { @fields[result].seasons[later.year].is_sown }
    }
  }

  acres = @check_joinable(cell, other)
  var joined = @new_heir(name, acres, [cell.field, other], cell.year, @common_seasons(cell, other))
  joined.gap_when_joined = @gap_now(joined)
  neighbors = @neighbors_of_any([cell.field, other])

  end_field(edit @fields, cell)
  end_field(edit @fields, Cell { field: other, year: cell.year })
  id = add_heir(edit @fields, edit @borders, joined, neighbors)
  proof reshaping_keeps_lineage(old self, @fields, [cell.field, other], [id], cell.year)
  proof reshaping_keeps_seasons(old self, @fields, [cell.field, other], [id], cell.year)
  proof heirs_get_borders(old self, @borders, neighbors, [cell.field, other], [id])
  id
}

// Returns the acres that the two would have together.
fn Farm.check_joinable(self, cell: Cell, other: FieldId) -> FieldAcres {
  claim succeeds == @can_join(cell, other)
  claim if succeeds {
    result.units == @fields[cell.field].acres.units + @fields[other].acres.units
  }

  other_cell = Cell { field: other, year: cell.year }
  if other == cell.field { fail Refusal.same_field }
  @check_last_shape(cell)
  @check_last_shape(other_cell)
  total: Acres = @fields[cell.field].acres + @fields[other].acres
  acres = FieldAcres.of(total) else fail Refusal.join_too_large
  if @is_sown_unlike(cell, other) or @is_sown_unlike(other_cell, cell.field) {
    fail Refusal.sown_apart
  }

  acres
}

// Removes a field with its history. For a field that a split or a join made, it takes that back
// instead, so the old fields carry on, with nothing planned.
pub fn Farm.remove_field(edit self, id: FieldId) {
  require @fields.has(id)

  claim succeeds == (old self).can_remove(id)
  claim if fails { identical(self, old self) }
  claim if succeeds { @is_without(old self, id) }

  // No history and no sown crop is lost, except with a field that the family itself added.
  claim every cell: Cell {
    if (old self).is_sown(cell) and (cell.field != id or (old @fields)[id].since is not none) {
      @planting_at(cell) == (old self).planting_at(cell)
    }
  }

  sources = @fields[id].sources
  removed = @fields.filter((other, field) => {
    other == id or (not sources.is_empty() and field.sources == sources)
  })

  @check_removable(id, removed)

  // Their borders go too, since a later field may be given one of their ids.
  @fields.retain((other, _) => not removed.has(other))
  @borders.retain(pair => not removed.has(pair.0) and not removed.has(pair.1))
  prove every source in sources {
    (old @fields).has(source) and (old @fields)[source].until is not none
  } by {
    unfold begins_as_sources_end(old @fields)
  }

  resume_fields(edit @fields, sources)
  proof removal_keeps_lineage(old self, @fields, id)
}

fn Farm.check_removable(self, id: FieldId, removed: Fields) {
  proved require every other: FieldId {
    identical(
      removed.get(other),
      if goes_with(@fields, id, other) { @fields.get(other) } else { none },
    )
  }

  claim succeeds == @can_remove(id)

  for other, field in removed {
    if field.until is not none { fail Refusal.reshaped_later }
    has_been_sown = field.seasons.any((year, _) => @is_sown(Cell { field: other, year }))
    if has_been_sown and not field.sources.is_empty() { fail Refusal.sown_since }
  }
}

// Taking back a split or a join leaves every field with the acres, years, land and neighbors that
// it had before. All that's lost is the plan from that year on, for the fields that were reshaped.
pub proof fn taking_back_restores_the_farm(
  before: Farm,
  reshaped: Farm,
  after: Farm,
  sources: [FieldId],
  heirs: [FieldId],
  year: Year,
  chosen: FieldId,
) {
  require reshaped.is_reshaped(before, sources, heirs, year)
  require heirs.has(chosen), after.is_without(reshaped, chosen)

  claim every id: FieldId { after.fields.has(id) == before.fields.has(id) }
  claim every id, field in before.fields {
    identical(after.fields[id], Field { ..field, seasons: after.fields[id].seasons })
  }

  claim every cell: Cell {
    after.planting_at(cell)
      == if sources.has(cell.field) and cell.year >= year { none } else { before.planting_at(cell) }
  }

  claim every a: FieldId {
    every b: FieldId { after.touches(a, b) == before.touches(a, b) }
  }

  prove every id: FieldId { goes_with(reshaped.fields, chosen, id) == heirs.has(id) }
}

// Returns whether the field exists in that season, and isn't split or joined afterward.
pub fn Farm.is_last_shape(self, cell: Cell) -> Bool {
  claim result
    == (@fields.get(cell.field) is some(field)
      and field.until is none
      and (field.since else 1) <= cell.year)

  @has_cell(cell) and @fields[cell.field].until is none
}

pub fn Farm.check_last_shape(self, cell: Cell) {
  if not @has_cell(cell) { fail Refusal.no_such_season }
  if not @is_last_shape(cell) { fail Refusal.reshaped_later }
}

// Returns whether, from that season on, the field is sown with anything that `other` doesn't grow.
fn Farm.is_sown_unlike(self, from: Cell, other: FieldId) -> Bool {
  claim result == not @is_sown_like(from, other)

  @fields[from.field].seasons.any((year, planting) => {
    year >= from.year
      and @is_sown(Cell { field: from.field, year })
      and @planting_at(Cell { field: other, year })?.crop != planting.crop
  })
}

fn Farm.common_seasons(self, from: Cell, other: FieldId) -> Map<Year, Planting> {
  claim every year, planting in result { year >= from.year and @rules.crops.has(planting.crop) }
  claim every year: Year {
    if year >= from.year {
      result.get(year) == @common_planting(from.field, other, year)
    }
  }

  var common = Map<Year, Planting>()
  for year, ours in @fields[from.field].seasons {
    theirs = @planting_at(Cell { field: other, year }) else continue
    if year >= from.year and theirs.crop == ours.crop {
      common[year] = Planting { crop: ours.crop, is_sown: ours.is_sown or theirs.is_sown }
    }
  }

  common
}

fn Farm.new_heir(
  self,
  name: Str,
  acres: FieldAcres,
  sources: [FieldId],
  since: Year,
  seasons: Map<Year, Planting>,
) -> Field {
  claim result.is_heir(@fields, sources, since)
  claim result.name == name and result.acres == acres and identical(result.seasons, seasons)

  Field { name, acres, since, sources, ancestors: @land_of(sources), seasons }
}

// The farm's claims don't hold partway through a change, so the steps below take only its parts.

fn end_field(edit fields: Fields, from: Cell) {
  proved require fields.get(from.field) is some(field)
    and field.exists_in(from.year)
    and field.until is none

  spec was = (old fields)[from.field]
  claim fields.has(from.field) and fields[from.field].has_ended(was, from.year)
  claim every id: FieldId {
    id == from.field or identical(fields.get(id), (old fields).get(id))
  }

  claim every year: Year {
    size_of(fields, year)
      == size_of(old fields, year) - if year >= from.year { was.acres.units } else { 0 }
  }

  edit field = fields[from.field]
  field.seasons.retain((year, _) => year < from.year)
  field.until = from.year
}

fn add_heir(
  edit fields: Fields,
  edit borders: Borders,
  take heir: Field,
  neighbors: [FieldId],
) -> FieldId {
  proved require has_known_fields(borders, fields) and every id in neighbors { fields.has(id) }

  claim has_known_fields(borders, fields)
  claim not (old fields).has(result) and fields.has(result) and identical(fields[result], old heir)
  claim every id: FieldId {
    id == result or identical(fields.get(id), (old fields).get(id))
  }

  claim every pair: (FieldId, FieldId) {
    borders.has(pair) == ((old borders).has(pair) or (pair.0 == result and neighbors.has(pair.1)))
  }

  claim every year: Year {
    size_of(fields, year)
      == size_of(old fields, year)
        + if (old heir).exists_in(year) { (old heir).acres.units } else { 0 }
  }

  id = unused_id(fields)
  fields[id] = heir
  for neighbor in neighbors { borders.add((id, neighbor)) }
  id
}

fn resume_fields(edit fields: Fields, ids: [FieldId]) {
  claim every id: FieldId { fields.has(id) == (old fields).has(id) }
  claim every id, field in old fields {
    identical(fields[id], if ids.has(id) { Field { ..field, until: none } } else { field })
  }

  for id in ids { fields[id].until = none }
}
