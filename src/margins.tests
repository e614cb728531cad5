import json
import ./crops { Crop }
import ./desk { Desk, down, erase, escape, left, right, row, up }
import ./drawn { Changes, Hundredths, Pick, Planted, Season }
import ./fixtures { at, east, fallow, farm_with_amounts, peas, two_field_farm, west, wheat }
import ./sheets
import ./units { Acres, FieldAcres }
import ./wording

fn wheat_on_both() -> Farm {
  var farm = farm_with_amounts()
  for field in [east, west] { farm.plant(at(field, 2027), wheat) }
  farm
}

fn wheat_margin(farm: Farm, field: FieldId) -> Dollars {
  earnings(farm, at(field, 2027), wheat).margin()
}

fn year_margin(farm: Farm, year: Year) -> Dollars { year_earnings(farm, year).margin() }

test "a crop earns the amount for the one just before it, in history too" {
  var farm = wheat_on_both()
  expect wheat_margin(farm, east) == 24_500 and wheat_margin(farm, west) == 9600
  expect year_earnings(farm, 2027) == Earnings { own: 32_000, added: 2100 }
  expect year_margin(farm, 2026) == 24_000

  farm.plant(at(west, 2025), fallow)
  expect year_margin(farm, 2026) == 27_600 and year_margin(farm, 2027) == 34_100
}

test "what the crops before added is below the table, on the sheets and on the year's page" {
  on_east = "Wheat, planned · margin $24,500 (+$4,500 after Peas)"
  on_west = "Wheat, planned · margin $9,600 (-$2,400 after Wheat)"
  var desk = Desk(farm_with_amounts())
  expect row(desk.press("W"), "Wheat, ") == on_east
  screen = desk.press("{down}W")
  expect row(screen, "Wheat, ") == on_west
  expect row(screen, "Margin").starts_with("Margin $24,000 $34,100 $0")
  expect sheets.sheet(desk.app.farm, east).has("  2027  {on_east}")
  expect sheets.sheet(desk.app.farm, west).has("  2027  {on_west}")

  page = desk.press("y")
  expect row(page, "│ Wheat") == "│ Wheat 160 $34,100 │"
  expect page.contains("+$2,100 of that margin comes from the crops before.")
  expect not desk.press(left).contains("the crops before")
}

test "history says what the crop before it added" {
  var desk = Desk(farm_with_amounts())
  _ = desk.press("{down}{left}{left}F")
  screen = desk.press(right)
  expect row(screen, "Wheat, ") == "Wheat, grown · margin $15,600 (+$3,600 after Fallow)"
}

test "a joined field and its parts name each crop before that has an amount, once" {
  var farm = wheat_on_both()
  for crop in [peas, fallow] { farm.plant(at(farm.add_field("Lease", 10), 2026), crop) }

  joined = farm.join(at(west, 2027), east, "Big")
  expect wording.planting(farm, at(joined, 2027), wheat)
    == "Wheat, planned · margin $34,100 (+$2,100 after Peas and Wheat)"

  (top, bottom) = farm.split(at(joined, 2027), "Top", 50, "Bottom")
  expect wording.planting(farm, at(top, 2027), wheat).contains("margin $10,656 (+$656 after")
  expect wording.planting(farm, at(bottom, 2027), wheat).contains("margin $23,444 (+$1,444 after")

  farm.set_amount(fallow, wheat, 0)
  with_peas = farm.join(at(top, 2027), FieldId(3), "More")
  with_fallow = farm.join(at(with_peas, 2027), FieldId(4), "Most")
  expect crops_that_add(farm, at(with_fallow, 2027), wheat) == [peas, wheat]
}

test "an empty season adds nothing, and nor does the time before the first year" {
  expect earnings(farm_with_amounts(), at(east, each(1, 2028)), wheat) == Earnings { own: 20_000 }
}

test "a part counts the old field's last crop, and then its own" {
  var farm = wheat_on_both()
  (small, large) = farm.split(at(east, 2027), "Small", 30, "Large")
  expect wheat_margin(farm, small) == 7350 and wheat_margin(farm, large) == 17_150
  expect year_margin(farm, 2027) == 34_100
  expect earnings(farm, at(small, 2028), wheat).added == -1200
}

test "a joined field counts each old field's crop, in proportion once it's corrected" {
  var farm = wheat_on_both()
  joined = farm.join(at(east, 2027), west, "Big")
  expect earnings(farm, at(joined, 2027), wheat) == Earnings { own: 32_000, added: 2100 }
  farm.correct_field(joined, "Big", 200)
  expect wheat_margin(farm, joined) == 42_625
}

test "the parts of a field that's joined and split in one season share in proportion" {
  var farm = wheat_on_both()
  joined = farm.join(at(east, 2027), west, "Big")
  (top, bottom) = farm.split(at(joined, 2027), "Top", 50, "Bottom")
  expect wheat_margin(farm, top) == 10_656.25 and wheat_margin(farm, bottom) == 23_443.75
  expect year_margin(farm, 2027) == 34_100
}

test "a part that's joined in the season of its split brings only its own acres" {
  var farm = wheat_on_both()
  (small, _) = farm.split(at(east, 2027), "Small", 30, "Large")
  joined = farm.join(at(small, 2027), west, "Big")
  expect wheat_margin(farm, joined) == 7350 + 9600
}

test "it's the whole margin that's rounded to the cent, with ties to even" {
  // The crops before add 13.125 dollars an acre, so 52.5 cents on these four hundredths.
  var farm = wheat_on_both()
  joined = farm.join(at(east, 2027), west, "Big")
  farm.correct_field(joined, "Big", 0.04)
  expect wheat_margin(farm, joined) == 8.52
  farm.correct_field(joined, "Big", 0.12)
  expect wheat_margin(farm, joined) == 25.58

  // Here they add 2.5 cents to an odd number of cents.
  farm.correct_field(joined, "Big", 0.01)
  farm.correct_field(west, "West", 100)
  farm.replace_crop(wheat, Crop { ..farm.rules.crops[wheat], margin: 201 })
  expect wheat_margin(farm, joined) == 2.04
}

test "land that's split and joined again and again in one season is still counted once" {
  var farm = wheat_on_both()
  farm.set_amount(peas, wheat, 100_000)
  var ours = east, theirs = west
  for round in 1..=40 {
    (kept, given) = farm.split(at(ours, 2027), "A", FieldAcres(Acres.units(1000 + round)), "B")
    (ours, theirs) = (farm.join(at(given, 2027), theirs, "C"), kept)
  }

  whole = farm.join(at(ours, 2027), theirs, "All")
  expect wheat_margin(farm, whole) == 10_029_600
}

test "a split, or a join of two with one plan, changes no year's margin beyond the rounding" (
  start: Planted,
  changes: Changes,
  first: Pick,
  second: Pick,
  year: Season,
  area: Hundredths,
) {
  var farm = start.farm()
  for change in changes { drawn.apply(edit farm, change) }
  ids = farm.fields.keys().filter(id => farm.is_last_shape(at(id, year)))
  if ids.is_empty() { return }
  (a, b) = (ids[first % ids.size], ids[second % ids.size])
  for later in year..=2030 {
    farm.plant(at(b, later), farm.planting_at(at(a, later))?.crop) catch _ { continue }
  }

  var after = copy farm
  if a == b {
    _ = after.split(at(a, year), "A", FieldAcres(Acres.units(area)), "B") catch _ { return }
  } else {
    plans = [a, b].map(id => List.filled_by(6, step => farm.planting_at(at(id, year + step))?.crop))
    if plans[0] != plans[1] { return }
    _ = after.join(at(a, year), b, "C")
  }

  // Three margins are each rounded by half a cent at most, and only in that season.
  for each_year in 2024..=2032 {
    gap = (year_margin(after, each_year) - year_margin(farm, each_year)).abs()
    expect gap.units <= if each_year == year { 1 } else { 0 }
  }
}

test "however it's reshaped, a farm that's all in one crop earns it once after each acre's last" (
  start: Planted,
  changes: Changes,
  year: Season,
) {
  var farm = start.farm()
  for change in changes {
    if change is :split(_, _, _) | :join(_, _, _) | :remove(_) { drawn.apply(edit farm, change) }
  }

  drawn.apply(edit farm, :plant_everywhere(year, 0))
  before = totals.acreage(farm, year - 1)
  expected = before.whole().units * 200
    + before.by_crop.map((crop, acres) => acres.units * farm.rules.amount(crop, wheat)).sum()
  rounded = farm.fields.count((_, field) => field.since == year)
  expect 2 * (year_margin(farm, year).units - expected).abs() <= rounded
}

// Several joins in one season

// East is entered as 10 acres by mistake, and North has 40, with wheat in 2026.
fn misentered() -> Farm {
  var farm = two_field_farm()
  farm.correct_field(east, "East", 10)
  farm.plant(at(farm.add_field("North", 40), 2026), wheat)
  farm
}

fn Desk.correct(edit self, name: Str, acres: Int) -> Text {
  id = @app.farm.listed_fields().first_where(each => @app.farm.fields[each].name == name)
    else panic("{name} has a row")
  @app.go_to(at(id, 2027))
  @press("i\r{erase}{acres}\r")
}

test "three joined fields share the crops before by the acres that their rows show now" {
  var desk = Desk(misentered())
  _ = desk.press("+\r\r+\r{erase}Big\rW")
  screen = desk.correct("East", 100)
  expect screen.contains("The farm has 200 acres in 2026 and 110 in 2027.")
  expect row(screen, "Margin").starts_with("Margin $32,000 $24,475 ")

  right_margin = "margin $44,500 (+$4,500 after Peas)"
  table = desk.correct("Big", 200)
  expect table.contains(right_margin)
    and row(table, "Margin").starts_with("Margin $32,000 $44,500 ")
  expect row(desk.press("y"), "│ Wheat") == "│ Wheat 200 $44,500 │"
  _ = desk.press(escape)
  expect desk.press("p").contains(right_margin)
}

test "so do four" {
  var farm = misentered()
  farm.plant(at(farm.add_field("South", 50), 2026), peas)
  var desk = Desk(farm)
  _ = desk.press("+\r\r+\r\r+\r{erase}Big\rW")
  _ = desk.correct("East", 100)
  expect desk.correct("Big", 250).contains("margin $56,750 (+$6,750 after Peas)")
}

test "a part that's joined in the season of its split has no row, and keeps the acres that it had" {
  var desk = Desk(two_field_farm())
  _ = desk.press("W{down}W{up}/\r70\r\r")
  joined = desk.press("{down}+{down}\r{erase}Big\r")
  expect joined.contains("margin $19,350 (+$1,350 after Peas)")
  expect row(joined, "Margin").starts_with("Margin $24,000 $36,500 ")

  _ = desk.correct("Big", 100)
  _ = desk.correct("East 1", 60)
  expect desk.app.notice is none
  corrected = desk.press(down.repeat(2))
  expect corrected.contains("margin $21,500 (+$1,500 after Peas)")
  expect row(corrected, "Margin").starts_with("Margin $24,000 $36,200 ")

  expect not corrected.contains("↳ East 2")
  expect desk.press("p").contains("Joined from East 2 and West in 2027.")
  expect not sheets.all_sheets(desk.app.farm).contains("East 2, ")
}

// The field between the two joins has no row, and still has the 70 acres that it was made with.
const saved_after_corrections = `
  {"plan_start": 2027,
  "rules": {
    "crops": [
      [1, {"name": "Wheat", "key": "W", "family": "wheat", "margin": 200}],
      [2, {"name": "Peas", "key": "P", "family": "legume", "wait": 3, "margin": 120}]],
    "amounts": [[[2, 1], 45]]},
  "fields": [
    [1, {"name": "East", "acres": 100, "until": 2027, "seasons": [[2026, {"crop": 2}]]}],
    [2, {"name": "West", "acres": 60, "until": 2027, "seasons": [[2026, {"crop": 1}]]}],
    [3, {"name": "North", "acres": 40, "until": 2027, "seasons": [[2026, {"crop": 1}]]}],
    [4, {"name": "East+West", "acres": 70, "since": 2027, "until": 2027, "sources": [1, 2],
      "ancestors": [1, 2]}],
    [5, {"name": "Big", "acres": 200, "since": 2027, "sources": [4, 3], "ancestors": [4, 3, 1, 2],
      "seasons": [[2027, {"crop": 1}]]}]]}
  `

test "a farm that was saved after those corrections opens with the right margin" {
  expect year_margin(json.decode_saved<Farm>(saved_after_corrections), 2027) == 44_500
}

test "joining a field that doesn't add up changes no margin, until the next correction" {
  var desk = Desk(misentered())
  _ = desk.press("W{down}W{down}W{up}{up}+\r\r")
  _ = desk.correct("East", 100)
  expect year_margin(desk.app.farm, 2027) == 23_968.75
  _ = desk.press("{down}{down}+\r{erase}Big\r")
  reopened = json.decode_saved<Farm>(json.encode(desk.app.farm))
  expect year_margin(desk.app.farm, 2027) == 23_968.75 and year_margin(reopened, 2027) == 23_968.75

  expect desk.correct("Big", 120).contains("margin $26,700 (+$2,700 after Peas)")
  expect desk.correct("Big", 200).contains("margin $44,500 (+$4,500 after Peas)")
}

// This is the exception to rule 11 in NOTES.md. Every row is right, so no correction is to come.
test "two fields whose errors cancel out are joined with each acre counted once" {
  var farm = misentered()
  farm.correct_field(east, "East", 100)
  south = farm.add_field("South", 50)
  first = farm.join(at(east, 2027), west, "First")
  second = farm.join(at(south, 2027), FieldId(3), "Second")
  farm.correct_field(first, "First", 170)
  farm.correct_field(second, "Second", 80)
  big = farm.join(at(first, 2027), second, "Big")
  expect wheat_margin(farm, big) == 54_500
}

type JoinYear = Year where 2027 <= it <= 2028
type Joining = join(Pick, Pick, JoinYear) | correct(Pick, Hundredths)
type Joinings = List<Joining> where it.size <= 10

// Five fields, each with its own crop in 2026 and with the first crop in 2027 and 2028.
fn five_fields(start: Planted, areas: [Hundredths; 5]) -> Farm {
  var farm = start.farm()
  for _ in 0..2 { drawn.apply(edit farm, :add_field(1)) }
  for pick, area in areas {
    drawn.apply(edit farm, :correct(pick, area))
    drawn.apply(edit farm, :plant(pick, 2026, pick))
  }

  for year in 2027..=2028 { drawn.apply(edit farm, :plant_everywhere(year, 0)) }
  farm
}

// It joins two of the fields that are still farmed, or corrects any that has a row.
fn apply_joining(edit farm: Farm, step: Joining) {
  match step {
    :join(a, b, year) => {
      ids = farm.fields.keys().filter(id => farm.is_last_shape(at(id, 2028))).reversed()
      _ = farm.join(at(ids[a % ids.size], year), ids[b % ids.size], "C") catch _ { return }
    }
    :correct(pick, area) => {
      ids = farm.listed_fields().reversed()
      farm.correct_field(ids[pick % ids.size], "D", FieldAcres(Acres.units(area)))
    }
  }
}

test "once every row is right, joined fields earn what they would if entered right at first" (
  start: Planted,
  entered: [Hundredths; 5],
  true_areas: [Hundredths; 5],
  steps: Joinings,
) {
  var corrected = five_fields(start, entered), ideal = five_fields(start, true_areas)
  for step in steps {
    apply_joining(edit corrected, step)
    if step is :join(_, _, _) { apply_joining(edit ideal, step) }
  }

  for id in ideal.listed_fields() { corrected.correct_field(id, "D", ideal.fields[id].acres) }
  for id in ideal.listed_fields() {
    for year in 2027..=2028 {
      if not ideal.has_cell(at(id, year)) { continue }
      expect earnings(corrected, at(id, year), wheat) == earnings(ideal, at(id, year), wheat)
    }
  }
}

// In hundredths of an acre, beyond those of the fields that were joined into it in that year.
fn excess(farm: Farm, id: FieldId, year: Year) -> Int {
  field = farm.fields[id]
  if field.since != year { return 0 }
  field.acres.units
    - field.sources.sum(source => farm.fields[source].acres.units - excess(farm, source, year))
}

test "among corrections, a join changes no year's margin, unless it makes two errors cancel out" (
  start: Planted,
  entered: [Hundredths; 5],
  steps: Joinings,
) {
  var farm = five_fields(start, entered)
  for step in steps {
    before = copy farm
    apply_joining(edit farm, step)
    :join(_, _, year) = step else continue
    joined = farm.fields.keys().first_where(id => not before.fields.has(id)) else continue
    errors = farm.fields[joined].sources.map(id => excess(farm, id, year))
    if errors[0] != 0 and errors.sum() == 0 { continue }
    for each_year in 2027..=2028 {
      expect (year_margin(farm, each_year) - year_margin(before, each_year)).abs().units <= 1
    }
  }
}
