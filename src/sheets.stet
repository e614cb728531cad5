// A page of history and plan for each field, to print.
import printf
import unicode
import ./farm { Cell, Farm, Field, FieldId }
import ./rotation
import ./units { Year, acres_text }
import ./wording

pub const file_name = "field-sheets.txt"

pub fn all_sheets(farm: Farm) -> Text {
  farm.listed_fields()
    .map(id => {
      sheet(farm, id).map(line => "{printf.replace_control_chars(line)}\n").join("")
    })
    .join("\n\n")
}

// It has the crops of all the land in the field, under whatever name that had at the time.
pub fn sheet(farm: Farm, id: FieldId) -> List<Text> {
  field = farm.fields[id]
  title = "{field.name}, {acres_text(field.acres)} acres"
  var lines: List<Text> = [title, "=".repeat(unicode.display_width(title))]
  lines += wording.lineage(farm, id)
  neighbors = farm.neighbors_of(Cell { field: id, year: nearest_season(field, farm.plan_start) })
  if not neighbors.is_empty() {
    lines.push("Next to {wording.field_names(farm, neighbors)}.")
  }

  land = farm.fields.keys().filter(other => farm.holds_land_of(id, other))
  history = land
    .flat_map(other => farm.fields[other].seasons.map((year, _) => Cell { field: other, year }))
    .filter(cell => cell.year < farm.plan_start)
    .sorted_by(cell => cell.year)
  lines += ["", "History"]
  if history.is_empty() { lines.push("  None recorded.") }
  for cell in history { lines += season_lines(farm, id, cell) }

  var plan = List<Cell>()
  for year in farm.plan_start..=farm.last_year() {
    plan += land.map(other => Cell { field: other, year }).filter(cell => farm.has_cell(cell))
  }

  if not plan.is_empty() { lines += ["", "Plan"] }
  for cell in plan { lines += season_lines(farm, id, cell) }
  lines
}

// Returns that year if the field is farmed then, or else its first season or its last.
fn nearest_season(field: Field, year: Year) -> Year {
  if field.until is some(end) and end <= year {
    max(end - 1, 1)
  } else {
    max(field.since else 1, year)
  }
}

fn season_lines(farm: Farm, id: FieldId, cell: Cell) -> List<Text> {
  start = if cell.field == id {
    "  {cell.year}  "
  } else {
    "  {cell.year}  on {farm.fields[cell.field].name}: "
  }

  planting = farm.planting_at(cell) else {
    names = rotation.ruled_out(farm, cell).map(crop => farm.rules.crops[crop].name)
    return [
      "{start}Nothing planned{if names.is_empty() { "" } else { " · ruled out: {names.join(", ")}" }}",
    ]
  }

  if cell.year < farm.plan_start { return ["{start}{farm.rules.crops[planting.crop].name}"] }
  var lines: List<Text> = ["{start}{wording.planting(farm, cell, planting.crop)}"]
  for found in rotation.objections(farm, cell, planting.crop) {
    lines.push("        ! {wording.objection(farm, cell, planting.crop, found)}")
  }

  lines
}
