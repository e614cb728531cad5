// The sentences that describe the farm, on the screen and on paper.
import unicode
import ./crops { Crop, CropId, Harvest, Rulebook }
import ./farm { Cell, Farm, FieldId }
import ./margins
import ./rotation { Clash, Objection }
import ./runs { Span }
import ./totals
import ./units { Year, acres_text, dollars_text, gain_text }

pub fn field_names(farm: Farm, ids: [FieldId]) -> Text {
  listed(ids.map(id => farm.fields[id].name[..]))
}

fn listed(names: [Str]) -> Text {
  last = names.last() else return ""
  if names.size == 1 { last } else { "{names[..names.size - 1].join(", ")} and {last}" }
}

// Cuts a crop's name to that width. Its key goes first if it would then read like another crop's.
pub fn short_name(rules: Rulebook, id: CropId, width: Int) -> Text {
  crop = rules.crops[id]
  short = unicode.truncate(crop.name, width)
  is_ambiguous = short != crop.name
    and rules.crops.any(
      (other_id, other) => other_id != id and unicode.truncate(other.name, width) == short
    )
  if is_ambiguous { unicode.truncate("{crop.key} {crop.name}", width) } else { short }
}

pub fn place(farm: Farm, cell: Cell) -> Text {
  field = farm.fields[cell.field]
  neighbors = farm.neighbors_of(cell)
  next_to = if neighbors.is_empty() { "" } else { " · next to {field_names(farm, neighbors)}" }
  "{field.name} in {cell.year} · {acres_text(field.acres)} acres{next_to}"
}

// Says where a field came from and what became of it, with a sentence for each.
pub fn lineage(farm: Farm, id: FieldId) -> List<Text> {
  field = farm.fields[id]
  var sentences = List<Text>()
  if field.since is some(year) {
    verb = if field.sources.size == 1 { "Split" } else { "Joined" }
    sentences.push("{verb} from {field_names(farm, field.sources)} in {year}.")
  }

  if field.until is some(year) {
    heirs = farm.fields.keys().filter(other => farm.fields[other].sources.has(id))
    verb = if heirs.size == 1 { "Joined" } else { "Split" }
    sentences.push("{verb} into {field_names(farm, heirs)} in {year}.")
  }

  sentences
}

// Gives the farm's size in that year and in the one before.
pub fn two_sizes(farm: Farm, year: Year) -> Text {
  require year > 1

  (from, to) = (totals.farm_size(farm, year - 1), totals.farm_size(farm, year))
  "The farm has {acres_text(from)} acres in {year - 1} and {acres_text(to)} in {year}. Correct the other fields of that split or join too."
}

pub fn harvest(weeks: Harvest) -> Text {
  if weeks.first == weeks.last { "week {weeks.first}" } else { "weeks {weeks.first}–{weeks.last}" }
}

pub fn margin(farm: Farm, cell: Cell, crop: CropId) -> Text {
  dollars_text(margins.earnings(farm, cell, crop).margin())
}

pub fn planting(farm: Farm, cell: Cell, id: CropId) -> Text {
  crop = farm.rules.crops[id]
  state = if cell.year < farm.plan_start {
    "grown"
  } else if farm.is_sown(cell) {
    "sown"
  } else {
    "planned"
  }

  when = if crop.harvest is some(weeks) { " · harvest in {harvest(weeks)}" } else { "" }
  "{crop.name}, {state} · margin {margin(farm, cell, id)}{from_crops_before(farm, cell, id)}{when}"
}

fn from_crops_before(farm: Farm, cell: Cell, crop: CropId) -> Text {
  added = margins.earnings(farm, cell, crop).added
  if added == 0 { return "" }
  names = margins.crops_that_add(farm, cell, crop).map(id => farm.rules.crops[id].name[..])
  " ({gain_text(added)} after {listed(names)})"
}

// Gives the rule that the crop breaks in this cell, and the other crop or the run that breaks it.
pub fn objection(farm: Farm, cell: Cell, crop: CropId, found: Objection) -> Text {
  match found {
    :clash(other) => clash(farm, cell, crop, other)
    :long_run(span) => long_run(farm.rules.crops[crop], span)
  }
}

fn long_run(crop: Crop, span: Span) -> Text {
  limit = crop.max_run else panic("only a crop with a limit has too long a run")
  "{crop.name} may run {limit.with_noun("year", "years")} in a row: this run is from {span.first} to {span.last}."
}

fn clash(farm: Farm, cell: Cell, crop: CropId, found: Clash) -> Text {
  (ours, theirs) = (farm.rules.crops[crop], farm.rules.crops[found.crop])
  (earlier, later) = if found.cell.year < cell.year { (theirs, ours) } else { (ours, theirs) }
  rule = match found.rule {
    :waiting_period =>
      "{later.name} waits {later.wait.with_noun("year", "years")} after any {later.family}"
    :succession => "{later.name} may not follow {earlier.name}"
    :neighbors => "{ours.name} may not be next to {theirs.name}"
  }

  "{rule}: {farm.fields[found.cell.field].name} has {theirs.name} in {found.cell.year}."
}
