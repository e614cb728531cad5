import ./crops { Crop }
import ./desk { Desk, down, left, right, row }
import ./drawn { Changes, Hundredths, Pick, Planted, Season }
import ./fixtures {
  at, east, fallow, farm_with_amounts, peas, west, wheat, wheat_margin, year_margin,
}
import ./sheets
import ./totals
import ./units { Acres, FieldAcres }
import ./wording

fn wheat_on_both() -> Farm {
  var farm = farm_with_amounts()
  for field in [east, west] { farm.plant(at(field, 2027), wheat) }
  farm
}

test "a crop earns the amount for the one just before it, in history too" {
  var farm = wheat_on_both()
  expect wheat_margin(farm, east) == 24_500 and wheat_margin(farm, west) == 9600
  expect year_earnings(farm, 2027) == Earnings { own: 32_000, added: 2100 }
  expect year_margin(farm, 2026) == 24_000

  farm.plant(at(west, 2025), fallow)
  expect year_margin(farm, 2026) == 27_600 and year_margin(farm, 2027) == 34_100
}

test "what the crops before added is below the table, on the sheets and on the year's page" {
  on_east = "Wheat, planned · margin $24,500 (+$4,500 after Peas)"
  on_west = "Wheat, planned · margin $9,600 (-$2,400 after Wheat)"
  var desk = Desk(farm_with_amounts())
  expect row(desk.press("W"), "Wheat, ") == on_east
  screen = desk.press("{down}W")
  expect row(screen, "Wheat, ") == on_west
  expect row(screen, "Margin").starts_with("Margin $24,000 $34,100 $0")
  expect sheets.sheet(desk.app.farm, east).has("  2027  {on_east}")
  expect sheets.sheet(desk.app.farm, west).has("  2027  {on_west}")

  page = desk.press("y")
  expect row(page, "│ Wheat") == "│ Wheat 160 $34,100 │"
  expect page.contains("+$2,100 of that margin comes from the crops before.")
  expect not desk.press(left).contains("the crops before")
}

test "history says what the crop before it added" {
  var desk = Desk(farm_with_amounts())
  _ = desk.press("{down}{left}{left}F")
  screen = desk.press(right)
  expect row(screen, "Wheat, ") == "Wheat, grown · margin $15,600 (+$3,600 after Fallow)"
}

test "a joined field and its parts name each crop before that has an amount, once" {
  var farm = wheat_on_both()
  for crop in [peas, fallow] { farm.plant(at(farm.add_field("Lease", 10), 2026), crop) }

  joined = farm.join(at(west, 2027), east, "Big")
  expect wording.planting(farm, at(joined, 2027), wheat)
    == "Wheat, planned · margin $34,100 (+$2,100 after Peas and Wheat)"

  (top, bottom) = farm.split(at(joined, 2027), "Top", 50, "Bottom")
  expect wording.planting(farm, at(top, 2027), wheat).contains("margin $10,656 (+$656 after")
  expect wording.planting(farm, at(bottom, 2027), wheat).contains("margin $23,444 (+$1,444 after")

  farm.set_amount(fallow, wheat, 0)
  with_peas = farm.join(at(top, 2027), FieldId(3), "More")
  with_fallow = farm.join(at(with_peas, 2027), FieldId(4), "Most")
  expect crops_that_add(farm, at(with_fallow, 2027), wheat) == [peas, wheat]
}

test "an empty season adds nothing, and nor does the time before the first year" {
  expect earnings(farm_with_amounts(), at(east, each(1, 2028)), wheat) == Earnings { own: 20_000 }
}

test "a part counts the old field's last crop, and then its own" {
  var farm = wheat_on_both()
  (small, large) = farm.split(at(east, 2027), "Small", 30, "Large")
  expect wheat_margin(farm, small) == 7350 and wheat_margin(farm, large) == 17_150
  expect year_margin(farm, 2027) == 34_100
  expect earnings(farm, at(small, 2028), wheat).added == -1200
}

test "a joined field counts each old field's crop, in proportion once it's corrected" {
  var farm = wheat_on_both()
  joined = farm.join(at(east, 2027), west, "Big")
  expect earnings(farm, at(joined, 2027), wheat) == Earnings { own: 32_000, added: 2100 }
  farm.correct_field(joined, "Big", 200)
  expect wheat_margin(farm, joined) == 42_625
}

test "the parts of a field that's joined and split in one season share in proportion" {
  var farm = wheat_on_both()
  joined = farm.join(at(east, 2027), west, "Big")
  (top, bottom) = farm.split(at(joined, 2027), "Top", 50, "Bottom")
  expect wheat_margin(farm, top) == 10_656.25 and wheat_margin(farm, bottom) == 23_443.75
  expect year_margin(farm, 2027) == 34_100
}

test "a part that's joined in the season of its split brings only its own acres" {
  var farm = wheat_on_both()
  (small, _) = farm.split(at(east, 2027), "Small", 30, "Large")
  joined = farm.join(at(small, 2027), west, "Big")
  expect wheat_margin(farm, joined) == 7350 + 9600
}

test "it's the whole margin that's rounded to the cent, with ties to even" {
  // The crops before add 13.125 dollars an acre, so 52.5 cents on these four hundredths.
  var farm = wheat_on_both()
  joined = farm.join(at(east, 2027), west, "Big")
  farm.correct_field(joined, "Big", 0.04)
  expect wheat_margin(farm, joined) == 8.52
  farm.correct_field(joined, "Big", 0.12)
  expect wheat_margin(farm, joined) == 25.58

  // Here they add 2.5 cents to an odd number of cents.
  farm.correct_field(joined, "Big", 0.01)
  farm.correct_field(west, "West", 100)
  farm.replace_crop(wheat, Crop { ..farm.rules.crops[wheat], margin: 201 })
  expect wheat_margin(farm, joined) == 2.04
}

test "land that's split and joined again and again in one season is still counted once" {
  var farm = wheat_on_both()
  farm.set_amount(peas, wheat, 100_000)
  var ours = east, theirs = west
  for round in 1..=40 {
    (kept, given) = farm.split(at(ours, 2027), "A", FieldAcres(Acres.units(1000 + round)), "B")
    (ours, theirs) = (farm.join(at(given, 2027), theirs, "C"), kept)
  }

  whole = farm.join(at(ours, 2027), theirs, "All")
  expect wheat_margin(farm, whole) == 10_029_600
}

test "a split, or a join of two with one plan, changes no year's margin beyond the rounding" (
  start: Planted,
  changes: Changes,
  first: Pick,
  second: Pick,
  year: Season,
  area: Hundredths,
) {
  var farm = start.farm()
  for change in changes { drawn.apply(edit farm, change) }
  ids = farm.fields.keys().filter(id => farm.is_last_shape(at(id, year)))
  if ids.is_empty() { return }
  (a, b) = (ids[first % ids.size], ids[second % ids.size])
  for later in year..=2030 {
    farm.plant(at(b, later), farm.planting_at(at(a, later))?.crop) catch _ { continue }
  }

  var after = copy farm
  if a == b {
    _ = after.split(at(a, year), "A", FieldAcres(Acres.units(area)), "B") catch _ { return }
  } else {
    plans = [a, b].map(id => List.filled_by(6, step => farm.planting_at(at(id, year + step))?.crop))
    if plans[0] != plans[1] { return }
    _ = after.join(at(a, year), b, "C")
  }

  // Three margins are each rounded by half a cent at most, and only in that season.
  for each_year in 2024..=2032 {
    gap = (year_margin(after, each_year) - year_margin(farm, each_year)).abs()
    expect gap.units <= if each_year == year { 1 } else { 0 }
  }
}

test "however it's reshaped, a farm that's all in one crop earns it once after each acre's last" (
  start: Planted,
  changes: Changes,
  year: Season,
) {
  var farm = start.farm()
  for change in changes {
    if change is :split(_, _, _) | :join(_, _, _) | :remove(_) { drawn.apply(edit farm, change) }
  }

  drawn.apply(edit farm, :plant_everywhere(year, 0))
  before = totals.acreage(farm, year - 1)
  expected = before.whole().units * 200
    + before.by_crop.map((crop, acres) => acres.units * farm.rules.amount(crop, wheat)).sum()
  rounded = farm.fields.count((_, field) => field.since == year)
  expect 2 * (year_margin(farm, year).units - expected).abs() <= rounded
}
