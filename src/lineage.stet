// What's true of every farm's fields, however they've been split and joined.
part of farm

type Fields = Map<FieldId, Field>
type Borders = Set<(FieldId, FieldId)>

// A field remembers all the land that its sources did.
spec fn remembers_all_land(fields: Fields) -> Bool {
  opaque
  every _, field in fields {
    (every source in field.sources { field.ancestors.has(source) })
      and every id in field.ancestors {
        fields.has(id) and every older in fields[id].ancestors { field.ancestors.has(older) }
      }
  }
}

// It remembers no other land, and isn't made from itself.
spec fn remembers_no_other_land(fields: Fields) -> Bool {
  opaque
  every id, field in fields {
    not field.ancestors.has(id)
      and every older in field.ancestors { is_land_of(fields, field.sources, older) }
  }
}

// `id` is one of `sources`, or an ancestor of one.
spec fn is_land_of(fields: Fields, sources: [FieldId], id: FieldId) -> Bool {
  any source in sources {
    id == source or (fields.get(source) is some(field) and field.ancestors.has(id))
  }
}

// A field begins just as its sources end, and doesn't end before it begins.
spec fn begins_as_sources_end(fields: Fields) -> Bool {
  opaque
  every _, field in fields {
    (field.since is none) == field.sources.is_empty()
      and (if field.since is some(first) and field.until is some(end) { first <= end })
      and every source in field.sources {
        fields.get(source) is some(ended) and ended.until == field.since
      }
  }
}

// Land doesn't vanish, since a field only ends by being split or joined.
spec fn ends_in_heirs(fields: Fields) -> Bool {
  opaque
  every id, field in fields { field.until is none or has_heir(fields, id) }
}

spec fn has_heir(fields: Fields, id: FieldId) -> Bool {
  any _, heir in fields { heir.sources.has(id) }
}

// No field is both split and joined, or joined to two others.
spec fn is_reshaped_once(fields: Fields) -> Bool {
  opaque
  every _, field in fields {
    every source in field.sources {
      every _, other in fields {
        not other.sources.has(source) or other.sources == field.sources
      }
    }
  }
}

// Each border is between two of the fields, or else a new field could be given it.
spec fn has_known_fields(borders: Borders, fields: Fields) -> Bool {
  every pair in borders { fields.has(pair.0) and fields.has(pair.1) }
}

// The claims use these two words, and the code uses `holds_land_of` and `are_neighbors`. Keep them
// apart, so that a slip in the code can't change what's claimed of it.

// `id` is that field, or was split or joined from it, or from a field that was, and so on.
pub spec fn Farm.comes_from(self, id: FieldId, older: FieldId) -> Bool {
  opaque

  decreases if @fields.get(id) is some(field) { field.ancestors.size } else { 0 }

  // So `ancestors` is never stale.
  claim result == (id == older or (@fields.has(id) and @fields[id].ancestors.has(older)))

  field = @fields.get(id) else return id == older
  proof sources_have_fewer_ancestors(@fields, id)
  id == older or any source in field.sources { @comes_from(source, older) }
}

// They're two fields with a border between them, whichever way round it was ticked.
pub spec fn Farm.touches(self, a: FieldId, b: FieldId) -> Bool { has_border(@borders, a, b) }

spec fn has_border(borders: Borders, a: FieldId, b: FieldId) -> Bool {
  a != b and (borders.has((a, b)) or borders.has((b, a)))
}

// Both are farmed, on some of the same land, and `next` is that many seasons after `cell`.
pub spec fn Farm.adjoins(self, cell: Cell, next: Cell, seasons: Int) -> Bool {
  opaque
  next.year == cell.year + seasons
    and @has_cell(cell)
    and @has_cell(next)
    and (@comes_from(cell.field, next.field) or @comes_from(next.field, cell.field))
}
