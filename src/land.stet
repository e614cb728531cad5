// Which fields have land in common, because one was split or joined from another.
part of farm

// Returns whether `id` is that field, or was made from some of its land.
pub fn Farm.holds_land_of(self, id: FieldId, older: FieldId) -> Bool {
  claim result == @comes_from(id, older)

  id == older or (@fields.get(id) is some(field) and field.ancestors.has(older))
}

// Returns whether they're one field, or one was made from the other. Two that are related in that
// way are never farmed at the same time.
pub fn Farm.is_same_land(self, a: FieldId, b: FieldId) -> Bool {
  claim result == (@comes_from(a, b) or @comes_from(b, a))

  @holds_land_of(a, b) or @holds_land_of(b, a)
}

// Returns whether all the land of `id` came from `whole`, as a part's does. A field that was joined
// with other land doesn't lie within either of its sources.
pub fn Farm.lies_within(self, id: FieldId, whole: FieldId) -> Bool {
  claim if result { @comes_from(id, whole) }
  claim if id == whole or (@fields.has(id) and @fields[id].sources == [whole]) { result }

  id == whole
    or (@fields.get(id) is some(field)
      and field.ancestors.has(whole)
      and field.ancestors.all(
        older => @holds_land_of(older, whole) or @holds_land_of(whole, older)
      ))
}

// Returns these fields and all of their ancestors.
fn Farm.land_of(self, sources: [FieldId]) -> Set<FieldId> {
  claim every id: FieldId { result.has(id) == is_land_of(@fields, sources, id) }

  var land = Set.of(sources)
  for at, source in sources {
    invariant every id: FieldId {
      land.has(id) == (sources.has(id) or is_land_of(@fields, sources[..at], id))
    }

    land.add_all(@fields[source].ancestors)
  }

  land
}

// Returns the fields that both were made from.
fn Farm.shared_land(self, a: FieldId, b: FieldId) -> Set<FieldId> {
  require @fields.has(a)

  claim every id: FieldId {
    result.has(id) == (@comes_from(a, id) and @comes_from(b, id))
  }

  @land_of([a]).filter(id => @holds_land_of(b, id))
}

// Returns the cells that have any of this one's land in the season before, or the one after.
pub fn Farm.adjoining(self, cell: Cell, side: Side) -> List<Cell> {
  claim every next: Cell { result.has(next) == @adjoins(cell, next, side.step) }

  year = Year.of(cell.year + side.step) else return []
  proof ancestors_end_first(@fields)
  if not @has_cell(cell) { return [] }
  if @has_cell(Cell { ..cell, year }) { return [Cell { ..cell, year }] }
  @fields.keys()
    .filter(id => @fields[id].exists_in(year) and @is_same_land(cell.field, id))
    .map(field => Cell { field, year })
}
