// Which fields are neighbors, and how far ticking or unticking two of them reaches through splits
// and joins.
part of farm

pub fn Farm.are_neighbors(self, a: FieldId, b: FieldId) -> Bool {
  claim result == @touches(a, b)

  a != b and (@borders.has((a, b)) or @borders.has((b, a)))
}

// Returns the fields that border this one in that season.
pub fn Farm.neighbors_of(self, cell: Cell) -> List<FieldId> {
  // Two fields are next to each other only while both are farmed.
  claim every id: FieldId {
    result.has(id)
      == (@touches(cell.field, id) and @has_cell(cell) and @has_cell(Cell { ..cell, field: id }))
  }

  if not @has_cell(cell) { return [] }
  @fields.keys().filter(id => @are_neighbors(cell.field, id) and @fields[id].exists_in(cell.year))
}

// Returns the fields that border any of these, in any season.
fn Farm.neighbors_of_any(self, sources: [FieldId]) -> List<FieldId> {
  claim every id in result { @fields.has(id) }
  claim every id: FieldId {
    result.has(id) == any source in sources { @touches(source, id) }
  }

  @fields.keys().filter(other => sources.any(source => @are_neighbors(source, other)))
}

// The reach of a tick

// A tick between `a` and `b` goes back to the fields that each was made from, and on to those that
// were made from it. It says nothing about two fields that both were made from.
spec fn Farm.tick_reaches(self, a: FieldId, b: FieldId, pair: (FieldId, FieldId)) -> Bool {
  (@comes_from(pair.0, a) or @comes_from(a, pair.0))
    and (@comes_from(pair.1, b) or @comes_from(b, pair.1))
    and not (@comes_from(a, pair.0)
      and @comes_from(a, pair.1)
      and @comes_from(b, pair.0)
      and @comes_from(b, pair.1))
}

pub fn Farm.add_border(edit self, a: FieldId, b: FieldId) {
  require @fields.has(a), @fields.has(b)

  claim identical(self, Farm { ..old self, borders: @borders })
  claim a == b or @touches(a, b)
  claim every pair: (FieldId, FieldId) {
    @borders.has(pair) == ((old @borders).has(pair) or (old self).tick_reaches(a, b, pair))
  }

  // However far back you look, or take back, the other field's land is still next to all of this
  // one's. That leaves out only the land that both were made from.
  claim every ours: FieldId {
    every theirs: FieldId {
      if (old self).comes_from(a, ours)
          and (old self).comes_from(b, theirs)
          and not (old self).comes_from(a, theirs) {
        @touches(ours, theirs)
      }
    }
  }

  add_pairs(edit @borders, @reached_by_tick(a), @reached_by_tick(b), @shared_land(a, b))
}

// Returns that field, those that were made from its land, and those that it was made from.
fn Farm.reached_by_tick(self, ticked: FieldId) -> List<FieldId> {
  require @fields.has(ticked)

  claim every id in result { @fields.has(id) }
  claim every id: FieldId {
    result.has(id) == (@comes_from(id, ticked) or @comes_from(ticked, id))
  }

  @fields.keys().filter(id => @is_same_land(id, ticked))
}

// It leaves out a pair if both are `shared`.
fn add_pairs(edit borders: Borders, firsts: [FieldId], seconds: [FieldId], shared: Set<FieldId>) {
  claim every pair: (FieldId, FieldId) {
    borders.has(pair)
      == ((old borders).has(pair)
        or (firsts.has(pair.0)
          and seconds.has(pair.1)
          and not (shared.has(pair.0) and shared.has(pair.1))))
  }

  for first in firsts {
    for second in seconds {
      if not (shared.has(first) and shared.has(second)) { borders.add((first, second)) }
    }
  }
}

// Returns the old fields that a tick gives a neighbor which they may not touch, since they were
// joined with other land.
pub fn Farm.reached_through_join(self, a: FieldId, b: FieldId) -> List<FieldId> {
  @listed_fields().filter(id => [(a, b), (b, a)].any(((ticked, neighbor)) => {
    @holds_land_of(ticked, id)
      and not @lies_within(ticked, id)
      and @land_of([neighbor])
        .any(other => not @holds_land_of(ticked, other) and not @holds_land_of(other, id))
  }))
}

// The reach of an untick

// If two fields don't touch, nor does anything that lies within them.
pub fn Farm.remove_border(edit self, a: FieldId, b: FieldId) {
  claim identical(self, Farm { ..old self, borders: @borders })
  claim not @touches(a, b)
  claim every pair: (FieldId, FieldId) {
    @borders.has(pair) == ((old @borders).has(pair) and not (old self).is_between(pair, a, b))
  }

  @borders = @borders.filter(pair => not @is_between(pair, a, b))
}

fn Farm.is_between(self, border: (FieldId, FieldId), a: FieldId, b: FieldId) -> Bool {
  (@lies_within(border.0, a) and @lies_within(border.1, b))
    or (@lies_within(border.0, b) and @lies_within(border.1, a))
}
