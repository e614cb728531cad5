// Checks a crop in a cell against the family's rules, and everything else that's planted.
import ./crops { CropId, Rulebook }
import ./farm { Cell, Farm, FieldId }
import ./runs { Span, overruns }

pub type Rule = waiting_period | succession | neighbors

// How another cell lies in relation to the one that's being checked.
pub type Relation = same_land | next_door

// A crop in another cell, which may limit what can be grown in this one.
pub data Influence { cell: Cell, crop: CropId, relation: Relation }

// A rule that would be broken, and the other crop that it would be broken with.
pub data Clash { rule: Rule, cell: Cell, crop: CropId }

// A reason not to grow a crop in a cell.
pub type Objection = clash(Clash) | long_run(Span)

// The rules as SPEC.md words them, for the claims.

spec fn shares_land(farm: Farm, a: FieldId, b: FieldId) -> Bool {
  farm.comes_from(a, b) or farm.comes_from(b, a)
}

// `later` can't be grown on the same land that many years after `earlier`.
spec fn is_too_soon(rules: Rulebook, earlier: CropId, later: CropId, years: Int) -> Bool {
  (years == 1 and rules.never_follow.has((earlier, later)))
    or (rules.crops.get(earlier) is some(first)
      and rules.crops.get(later) is some(second)
      and first.family == second.family
      and 1 <= years <= second.wait)
}

// Those two crops in those two cells would break a rule.
pub spec fn clashes(farm: Farm, a: Cell, crop_a: CropId, b: Cell, crop_b: CropId) -> Bool {
  if a.year == b.year {
    farm.touches(a.field, b.field)
      and (farm.rules.never_beside.has((crop_a, crop_b))
        or farm.rules.never_beside.has((crop_b, crop_a)))
  } else {
    shares_land(farm, a.field, b.field)
      and (is_too_soon(farm.rules, crop_a, crop_b, b.year - a.year)
        or is_too_soon(farm.rules, crop_b, crop_a, a.year - b.year))
  }
}

// The crop in that cell would break no rule with anything that's planted, in any year.
pub spec fn fits(farm: Farm, cell: Cell, crop: CropId) -> Bool {
  not overruns(farm, cell, crop) and every other: Cell {
    if farm.planting_at(other) is some(planting) {
      not clashes(farm, cell, crop, other, planting.crop)
    }
  }
}

// Returns how two cells can limit each other, or none if they can't.
pub fn relation(farm: Farm, a: Cell, b: Cell) -> Relation? {
  if a.year == b.year {
    if farm.are_neighbors(a.field, b.field) { :next_door } else { none }
  } else if farm.is_same_land(a.field, b.field) {
    :same_land
  } else {
    none
  }
}

// Returns the rule that the crop in this cell breaks with that other crop, if any.
pub fn broken_rule(rules: Rulebook, cell: Cell, crop: CropId, other: Influence) -> Rule? {
  if other.relation is :next_door {
    return if rules.may_be_neighbors(crop, other.crop) { none } else { :neighbors }
  }

  (earlier, later) = if other.cell.year < cell.year {
    (other.crop, crop)
  } else {
    (crop, other.crop)
  }

  years = (cell.year - other.cell.year).abs()
  returning = rules.crops[later]
  if years <= returning.wait and rules.crops[earlier].family == returning.family {
    :waiting_period
  } else if years == 1 and not rules.may_follow(earlier, later) {
    :succession
  } else {
    none
  }
}

// Returns the fields that share land with this one, or border it.
pub fn related_fields(farm: Farm, field: FieldId) -> List<FieldId> {
  farm.fields.keys()
    .filter(other => farm.is_same_land(field, other) or farm.are_neighbors(field, other))
}

spec fn has_only_influences(farm: Farm, cell: Cell, list: [Influence]) -> Bool {
  every found in list {
    farm.planting_at(found.cell) is some(planting)
      and planting.crop == found.crop
      and relation(farm, cell, found.cell) == found.relation
  }
}

spec fn has_every_influence(farm: Farm, cell: Cell, list: [Influence]) -> Bool {
  every other: Cell {
    if farm.planting_at(other) is some(planting) and relation(farm, cell, other) is some(link) {
      list.has(Influence { cell: other, crop: planting.crop, relation: link })
    }
  }
}

// Returns every crop that's on this cell's land in another year, or next door in the same one.
fn influences(farm: Farm, cell: Cell) -> List<Influence> {
  claim has_only_influences(farm, cell, result)
  claim has_every_influence(farm, cell, result)

  related = related_fields(farm, cell.field)

  // Leaving out the other fields loses nothing.
  prove every other: Cell {
    if farm.fields.has(other.field) and relation(farm, cell, other) is not none {
      related.has(other.field)
    }
  }

  related.flat_map(id => influences_from(farm, cell, id))
}

fn influences_from(farm: Farm, cell: Cell, id: FieldId) -> List<Influence> {
  require farm.fields.has(id)

  claim has_only_influences(farm, cell, result)
  claim every year, planting in farm.fields[id].seasons {
    if relation(farm, cell, Cell { field: id, year }) is some(link) {
      result.has(Influence { cell: Cell { field: id, year }, crop: planting.crop, relation: link })
    }
  }

  farm.fields[id].seasons.filter_map((year, planting) => {
    other = Cell { field: id, year }
    Influence { cell: other, crop: planting.crop, relation: try relation(farm, cell, other) }
  })
}

// Returns every reason not to grow the crop in this cell. What the cell holds now is ignored.
pub fn objections(farm: Farm, cell: Cell, crop: CropId) -> List<Objection> {
  require farm.rules.crops.has(crop)

  claim result.is_empty() == fits(farm, cell, crop)
  claim every objection in result {
    match objection {
      :clash(other) => farm.planting_at(other.cell)?.crop == other.crop
        and clashes(farm, cell, crop, other.cell, other.crop)
      :long_run(_) => overruns(farm, cell, crop)
    }
  }

  var found = influences(farm, cell).filter_map(other => {
    rule = try broken_rule(farm.rules, cell, crop, other)
    Objection.clash(Clash { rule, cell: other.cell, crop: other.crop })
  })

  if runs.long_run(farm, cell, crop) is some(span) { found.push(:long_run(span)) }
  found
}

// Returns the crops that would break a rule in this cell, which the table shades.
pub fn ruled_out(farm: Farm, cell: Cell) -> List<CropId> {
  claim every crop, _ in farm.rules.crops { result.has(crop) == not fits(farm, cell, crop) }

  others = influences(farm, cell)
  farm.rules.crops.keys().filter(crop => breaks_any_rule(farm, cell, crop, others))
}

fn breaks_any_rule(farm: Farm, cell: Cell, crop: CropId, others: [Influence]) -> Bool {
  proved require farm.rules.crops.has(crop)
  proved require has_only_influences(farm, cell, others) and has_every_influence(farm, cell, others)

  claim result == not fits(farm, cell, crop)

  others.any(other => broken_rule(farm.rules, cell, crop, other) is not none)
    or runs.long_run(farm, cell, crop) is not none
}

// The cell isn't history, and its crop breaks a rule.
pub spec fn breaks_a_rule(farm: Farm, cell: Cell) -> Bool {
  opaque
  cell.year >= farm.plan_start
    and farm.planting_at(cell) is some(planting)
    and not fits(farm, cell, planting.crop)
}

// Returns the plan's cells whose crops break a rule, in the table's order. The title counts them.
pub fn rule_breaking_cells(farm: Farm) -> List<Cell> {
  claim every cell: Cell { result.has(cell) == breaks_a_rule(farm, cell) }
  claim result.all_distinct(cell => cell)

  var cells = List<Cell>()
  fields = farm.listed_fields()
  for at, field in fields {
    invariant every cell: Cell {
      cells.has(cell) == (fields[..at].has(cell.field) and breaks_a_rule(farm, cell))
    }

    cells += rule_breaking_cells_of(farm, field)
  }

  cells
}

fn rule_breaking_cells_of(farm: Farm, field: FieldId) -> List<Cell> {
  require farm.fields.has(field)

  claim every cell: Cell {
    result.has(cell) == (cell.field == field and breaks_a_rule(farm, cell))
  }

  claim result.all_distinct(cell => cell)

  var cells = List<Cell>()
  seasons = farm.fields[field].seasons
  for year, planting in seasons {
    invariant every cell: Cell {
      cells.has(cell)
        == (cell.field == field and not _rest.has(cell.year) and breaks_a_rule(farm, cell))
    }

    invariant cells.all_distinct(cell => cell)

    cell = Cell { field, year }
    if year >= farm.plan_start and not objections(farm, cell, planting.crop).is_empty() {
      cells.push(cell)
    }
  }

  cells.sorted_by(cell => cell.year)
}

// Returns the one after `from`, or else the first. So asking again reaches each in turn.
pub fn next_rule_breaking_cell(farm: Farm, from: Cell) -> Cell? {
  claim if result is some(next) { breaks_a_rule(farm, next) }
  claim every cell: Cell {
    if breaks_a_rule(farm, cell) { result is some(next) and (cell == from or next != from) }
  }

  cells = rule_breaking_cells(farm)
  position = cells.find(from) else return cells.first()
  cells.get(position + 1) else cells.first()
}

// The harm that a split or a join must never do: whatever the land's past ruled out for the old
// field is still ruled out for the new one. The `require` lines are what both of those claim.
pub proof fn reshaping_lifts_no_restriction(
  before: Farm,
  after: Farm,
  source: Cell,
  heir: FieldId,
  crop: CropId,
  past: Cell,
) {
  require after.inherits(heir, source.field, before) and identical(after.rules, before.rules)
  require after.planting_at(past) == before.planting_at(past)

  claim if past.year < source.year
      and before.comes_from(source.field, past.field)
      and before.planting_at(past) is some(grown)
      and clashes(before, source, crop, past, grown.crop) {
    not fits(after, Cell { field: heir, year: source.year }, crop)
  }
}

// The opposite harm: the past rules out nothing for a new field that it didn't for an old one.
pub proof fn reshaping_invents_no_restriction(
  before: Farm,
  after: Farm,
  sources: [FieldId],
  heirs: [FieldId],
  cell: Cell,
  crop: CropId,
  past: Cell,
) {
  require after.is_reshaped(before, sources, heirs, cell.year), heirs.has(cell.field)
  require after.planting_at(past) == before.planting_at(past)

  claim if past.year < cell.year
      and after.planting_at(past) is some(grown)
      and clashes(after, cell, crop, past, grown.crop) {
    any source in sources {
      not fits(before, Cell { field: source, year: cell.year }, crop)
    }
  }
}
