// Why splitting, joining and removing fields keep the rules in src/lineage.stet.
part of farm

proof fn reshaping_keeps_lineage(
  before: Farm,
  after: Fields,
  sources: [FieldId],
  heirs: [FieldId],
  year: Year,
) {
  require is_reshaping(before.fields, after, sources, heirs, year)

  claim remembers_all_land(after), remembers_no_other_land(after)
  claim begins_as_sources_end(after), ends_in_heirs(after), is_reshaped_once(after)

  reshaping_remembers_all_land(before.fields, after, sources, heirs, year)
  reshaping_remembers_no_other_land(before.fields, after, sources, heirs, year)
  reshaping_ends_in_heirs(before.fields, after, sources, heirs, year)
  reshaping_happens_once(before.fields, after, sources, heirs, year)
}

proof fn reshaping_remembers_all_land(
  before: Fields,
  after: Fields,
  sources: [FieldId],
  heirs: [FieldId],
  year: Year,
) {
  require is_reshaping(before, after, sources, heirs, year)
  require remembers_all_land(before)

  claim remembers_all_land(after)
}

proof fn reshaping_remembers_no_other_land(
  before: Fields,
  after: Fields,
  sources: [FieldId],
  heirs: [FieldId],
  year: Year,
) {
  require is_reshaping(before, after, sources, heirs, year)
  require remembers_all_land(before), remembers_no_other_land(before)

  claim remembers_no_other_land(after)
}

proof fn reshaping_ends_in_heirs(
  before: Fields,
  after: Fields,
  sources: [FieldId],
  heirs: [FieldId],
  year: Year,
) {
  require is_reshaping(before, after, sources, heirs, year)
  require ends_in_heirs(before)

  claim ends_in_heirs(after)
}

proof fn reshaping_happens_once(
  before: Fields,
  after: Fields,
  sources: [FieldId],
  heirs: [FieldId],
  year: Year,
) {
  require is_reshaping(before, after, sources, heirs, year)
  require begins_as_sources_end(before), is_reshaped_once(before)

  claim is_reshaped_once(after)
}

proof fn reshaping_keeps_seasons(
  before: Farm,
  after: Fields,
  sources: [FieldId],
  heirs: [FieldId],
  year: Year,
) {
  require is_reshaping(before.fields, after, sources, heirs, year)
  require every id in heirs {
    after.get(id) is some(heir) and every later, planting in heir.seasons {
      later >= year and before.rules.crops.has(planting.crop)
    }
  }

  claim every _, field in after {
    every _, planting in field.seasons { before.rules.crops.has(planting.crop) }
  }

  claim every _, field in after {
    every season, _ in field.seasons { field.exists_in(season) }
  }

  claim every cell: Cell {
    if cell.year < year {
      (if after.get(cell.field) is some(field) { field.seasons.get(cell.year) } else { none })
        == before.planting_at(cell)
    }
  }
}

proof fn removal_keeps_lineage(before: Farm, after: Fields, id: FieldId) {
  require is_removal(before.fields, after, id)

  claim remembers_all_land(after), remembers_no_other_land(after)
  claim begins_as_sources_end(after), ends_in_heirs(after), is_reshaped_once(after)

  removal_remembers_all_land(before.fields, after, id)
  removal_remembers_no_other_land(before.fields, after, id)
  removal_begins_as_sources_end(before.fields, after, id)
  removal_ends_in_heirs(before.fields, after, id)
  removal_keeps_reshaping_once(before.fields, after, id)
}

// A field that's still farmed is nobody's ancestor.
proof fn ancestors_have_ended(fields: Fields, id: FieldId, older: FieldId) {
  require remembers_all_land(fields), remembers_no_other_land(fields), begins_as_sources_end(fields)
  require fields.has(id), fields[id].ancestors.has(older)
  decreases fields[id].ancestors.size

  claim fields[older].until is some(end) and fields[id].since is some(first) and end <= first

  if fields[id].sources.first_where(source => fields[source].ancestors.has(older)) is some(source) {
    has_fewer_ancestors(fields, id, source)
    ancestors_have_ended(fields, source, older)
  }
}

proof fn has_fewer_ancestors(fields: Fields, id: FieldId, source: FieldId) {
  require remembers_all_land(fields), remembers_no_other_land(fields)
  require fields.has(id), fields[id].sources.has(source)

  claim fields[source].ancestors.size < fields[id].ancestors.size

  pigeonhole(fields[source].ancestors.keys(), older => older, fields[id].ancestors.keys())
}

proof fn removal_remembers_all_land(before: Fields, after: Fields, id: FieldId) {
  require is_removal(before, after, id)
  require remembers_all_land(before), remembers_no_other_land(before), begins_as_sources_end(before)

  claim remembers_all_land(after)

  all_ancestors_have_ended(before)
}

proof fn removal_remembers_no_other_land(before: Fields, after: Fields, id: FieldId) {
  require is_removal(before, after, id)
  require remembers_no_other_land(before), begins_as_sources_end(before)

  claim remembers_no_other_land(after)
}

proof fn removal_begins_as_sources_end(before: Fields, after: Fields, id: FieldId) {
  require is_removal(before, after, id)
  require begins_as_sources_end(before), is_reshaped_once(before)

  claim begins_as_sources_end(after)
}

proof fn removal_ends_in_heirs(before: Fields, after: Fields, id: FieldId) {
  require is_removal(before, after, id)
  require ends_in_heirs(before)

  claim ends_in_heirs(after)
}

proof fn removal_keeps_reshaping_once(before: Fields, after: Fields, id: FieldId) {
  require is_removal(before, after, id)
  require is_reshaped_once(before)

  claim is_reshaped_once(after)
}

proof fn all_ancestors_have_ended(fields: Fields) {
  require remembers_all_land(fields), remembers_no_other_land(fields), begins_as_sources_end(fields)

  claim every id, field in fields {
    every older in field.ancestors { fields[older].until is not none }
  } by {
    ancestors_have_ended(fields, id, older)
  }
}

// So no two fields with land in common are farmed in the same season.
proof fn ancestors_end_first(fields: Fields) {
  require remembers_all_land(fields), remembers_no_other_land(fields), begins_as_sources_end(fields)

  claim every id, field in fields {
    every older in field.ancestors {
      fields[older].until is some(end) and field.since is some(first) and end <= first
    }
  } by {
    ancestors_have_ended(fields, id, older)
  }
}

proof fn sources_have_fewer_ancestors(fields: Fields, id: FieldId) {
  require remembers_all_land(fields), remembers_no_other_land(fields), fields.has(id)

  claim every source in fields[id].sources {
    fields.has(source) and fields[source].ancestors.size < fields[id].ancestors.size
  } by {
    has_fewer_ancestors(fields, id, source)
  }
}

proof fn heirs_get_borders(
  before: Farm,
  after: Borders,
  neighbors: [FieldId],
  sources: [FieldId],
  heirs: [FieldId],
) {
  require 1 <= heirs.size <= 2, every id in heirs { not before.fields.has(id) }
  require every id: FieldId {
    neighbors.has(id) == any source in sources { before.touches(source, id) }
  }

  require every pair: (FieldId, FieldId) {
    after.has(pair)
      == (before.borders.has(pair)
        or (heirs.has(pair.0) and neighbors.has(pair.1))
        or (heirs.size == 2 and pair == (heirs[0], heirs[1])))
  }

  claim hands_on_borders(before.borders, after, sources, heirs)
}
