// The margins of fields that are joined several times in one season, and corrected.
import json
import ./desk { Desk, down, erase, escape, row, up }
import ./drawn { Hundredths, Pick, Planted }
import ./fixtures { at, east, peas, two_field_farm, west, wheat, wheat_margin, year_margin }
import ./margins { earnings }
import ./sheets

// East is entered as 10 acres by mistake, and North has 40, with wheat in 2026.
fn misentered() -> Farm {
  var farm = two_field_farm()
  farm.correct_field(east, "East", 10)
  farm.plant(at(farm.add_field("North", 40), 2026), wheat)
  farm
}

fn Desk.correct(edit self, name: Str, acres: Int) -> Text {
  id = @app.farm.listed_fields().first_where(each => @app.farm.fields[each].name == name)
    else panic("{name} has a row")
  @app.go_to(at(id, 2027))
  @press("i\r{erase}{acres}\r")
}

test "three joined fields share the crops before by the acres that their rows show now" {
  var desk = Desk(misentered())
  _ = desk.press("+\r\r+\r{erase}Big\rW")
  screen = desk.correct("East", 100)
  expect screen.contains("The farm has 200 acres in 2026 and 110 in 2027.")
  expect row(screen, "Margin").starts_with("Margin $32,000 $24,475 ")

  right_margin = "margin $44,500 (+$4,500 after Peas)"
  table = desk.correct("Big", 200)
  expect table.contains(right_margin)
    and row(table, "Margin").starts_with("Margin $32,000 $44,500 ")
  expect row(desk.press("y"), "│ Wheat") == "│ Wheat 200 $44,500 │"
  _ = desk.press(escape)
  expect desk.press("p").contains(right_margin)
}

test "four joined fields share the crops before by the acres that their rows show now" {
  var farm = misentered()
  farm.plant(at(farm.add_field("South", 50), 2026), peas)
  var desk = Desk(farm)
  _ = desk.press("+\r\r+\r\r+\r{erase}Big\rW")
  _ = desk.correct("East", 100)
  expect desk.correct("Big", 250).contains("margin $56,750 (+$6,750 after Peas)")
}

test "a part that's joined in the season of its split has no row, and keeps the acres that it had" {
  var desk = Desk(two_field_farm())
  _ = desk.press("W{down}W{up}/\r70\r\r")
  joined = desk.press("{down}+{down}\r{erase}Big\r")
  expect joined.contains("margin $19,350 (+$1,350 after Peas)")
  expect row(joined, "Margin").starts_with("Margin $24,000 $36,500 ")

  _ = desk.correct("Big", 100)
  _ = desk.correct("East 1", 60)
  expect desk.app.notice is none
  corrected = desk.press(down.repeat(2))
  expect corrected.contains("margin $21,500 (+$1,500 after Peas)")
  expect row(corrected, "Margin").starts_with("Margin $24,000 $36,200 ")

  expect not corrected.contains("↳ East 2")
  expect desk.press("p").contains("Joined from East 2 and West in 2027.")
  expect not sheets.all_sheets(desk.app.farm).contains("East 2, ")
}

// The field between the two joins has no row, and still has the 70 acres that it was made with.
const saved_after_corrections = `
  {"plan_start": 2027,
  "rules": {
    "crops": [
      [1, {"name": "Wheat", "key": "W", "family": "wheat", "margin": 200}],
      [2, {"name": "Peas", "key": "P", "family": "legume", "wait": 3, "margin": 120}]],
    "amounts": [[[2, 1], 45]]},
  "fields": [
    [1, {"name": "East", "acres": 100, "until": 2027, "seasons": [[2026, {"crop": 2}]]}],
    [2, {"name": "West", "acres": 60, "until": 2027, "seasons": [[2026, {"crop": 1}]]}],
    [3, {"name": "North", "acres": 40, "until": 2027, "seasons": [[2026, {"crop": 1}]]}],
    [4, {"name": "East+West", "acres": 70, "since": 2027, "until": 2027, "sources": [1, 2],
      "ancestors": [1, 2]}],
    [5, {"name": "Big", "acres": 200, "since": 2027, "sources": [4, 3], "ancestors": [4, 3, 1, 2],
      "seasons": [[2027, {"crop": 1}]]}]]}
  `

test "a farm that was saved after those corrections opens with the right margin" {
  expect year_margin(json.decode_saved<Farm>(saved_after_corrections), 2027) == 44_500
}

test "joining a field that doesn't add up changes no margin, until the next correction" {
  var desk = Desk(misentered())
  _ = desk.press("W{down}W{down}W{up}{up}+\r\r")
  _ = desk.correct("East", 100)
  expect year_margin(desk.app.farm, 2027) == 23_968.75
  _ = desk.press("{down}{down}+\r{erase}Big\r")
  reopened = json.decode_saved<Farm>(json.encode(desk.app.farm))
  expect year_margin(desk.app.farm, 2027) == 23_968.75 and year_margin(reopened, 2027) == 23_968.75

  expect desk.correct("Big", 120).contains("margin $26,700 (+$2,700 after Peas)")
  expect desk.correct("Big", 200).contains("margin $44,500 (+$4,500 after Peas)")
}

// This is the exception to rule 11 in NOTES.md. Every row is right, so no correction is to come.
test "two fields whose errors cancel out are joined with each acre counted once" {
  var farm = misentered()
  farm.correct_field(east, "East", 100)
  south = farm.add_field("South", 50)
  first = farm.join(at(east, 2027), west, "First")
  second = farm.join(at(south, 2027), FieldId(3), "Second")
  farm.correct_field(first, "First", 170)
  farm.correct_field(second, "Second", 80)
  big = farm.join(at(first, 2027), second, "Big")
  expect wheat_margin(farm, big) == 54_500
}

type JoinYear = Year where 2027 <= it <= 2028
type Joining = join(Pick, Pick, JoinYear) | correct(Pick, Hundredths)
type Joinings = List<Joining> where it.size <= 10

// Five fields, each with its own crop in 2026 and with the first crop in 2027 and 2028.
fn five_fields(start: Planted, areas: [Hundredths; 5]) -> Farm {
  var farm = start.farm()
  for _ in 0..2 { drawn.apply(edit farm, :add_field(1)) }
  for pick, area in areas {
    drawn.apply(edit farm, :correct(pick, area))
    drawn.apply(edit farm, :plant(pick, 2026, pick))
  }

  for year in 2027..=2028 { drawn.apply(edit farm, :plant_everywhere(year, 0)) }
  farm
}

// It joins two of the fields that are still farmed, or corrects any that has a row.
fn apply_joining(edit farm: Farm, step: Joining) {
  match step {
    :join(a, b, year) => {
      ids = farm.fields.keys().filter(id => farm.is_last_shape(at(id, 2028))).reversed()
      _ = farm.join(at(ids[a % ids.size], year), ids[b % ids.size], "C") catch _ { return }
    }
    :correct(pick, area) => {
      ids = farm.listed_fields().reversed()
      farm.correct_field(ids[pick % ids.size], "D", FieldAcres(Acres.units(area)))
    }
  }
}

test "once every row is right, joined fields earn what they would if entered right at first" (
  start: Planted,
  entered: [Hundredths; 5],
  true_areas: [Hundredths; 5],
  steps: Joinings,
) {
  var corrected = five_fields(start, entered), ideal = five_fields(start, true_areas)
  for step in steps {
    apply_joining(edit corrected, step)
    if step is :join(_, _, _) { apply_joining(edit ideal, step) }
  }

  for id in ideal.listed_fields() { corrected.correct_field(id, "D", ideal.fields[id].acres) }
  for id in ideal.listed_fields() {
    for year in 2027..=2028 {
      if not ideal.has_cell(at(id, year)) { continue }
      expect earnings(corrected, at(id, year), wheat) == earnings(ideal, at(id, year), wheat)
    }
  }
}

// In hundredths of an acre, beyond those of the fields that were joined into it in that year.
fn excess(farm: Farm, id: FieldId, year: Year) -> Int {
  field = farm.fields[id]
  if field.since != year { return 0 }
  field.acres.units
    - field.sources.sum(source => farm.fields[source].acres.units - excess(farm, source, year))
}

test "among corrections, a join changes no year's margin, unless it makes two errors cancel out" (
  start: Planted,
  entered: [Hundredths; 5],
  steps: Joinings,
) {
  var farm = five_fields(start, entered)
  for step in steps {
    before = copy farm
    apply_joining(edit farm, step)
    :join(_, _, year) = step else continue
    joined = farm.fields.keys().first_where(id => not before.fields.has(id)) else continue
    errors = farm.fields[joined].sources.map(id => excess(farm, id, year))
    if errors[0] != 0 and errors.sum() == 0 { continue }
    for each_year in 2027..=2028 {
      expect (year_margin(farm, each_year) - year_margin(before, each_year)).abs().units <= 1
    }
  }
}
