import extra/term_ui as ui
import ./crops { Crop, Harvest }
import ./desk { Desk, down, left, right, row }
import ./fixtures {
  add_lots, add_trials, at, barley, canola, east, mustard, north, small_farm, south, two_field_farm,
  wheat,
}
import ./sample { sample_farm }
import ./units { FieldAcres, Margin, NeededAcres, Week }

fn planted_farm() -> Farm {
  var farm = small_farm()
  farm.plant(at(north, 2026), canola)
  farm.plant(at(north, 2027), wheat)
  farm.set_sown(at(north, 2027), true)
  farm.plant(at(south, 2028), canola)
  farm
}

test "the table shows what's planted, and shades what that rules out" {
  screen = Desk(planted_farm()).press("")
  expect row(screen, "Field ") == "Field acres 2026 2027 2028 2029 2030 2031 2032"
  expect row(screen, "North") == "North 100 Canola •Wheat W░░░P WB░MP WBCMP WBCMP WBCMP"
  expect row(screen, "South") == "South 60 · WB░░P Canola WB░░░ WB░░P WB░MP WBCMP"
}

test "the totals show acreage against need, margin and the busiest week" {
  screen = Desk(planted_farm()).press("")
  expect row(screen, "Wheat") == "Wheat 100 · 100 0 ▼ 0 ▼ 0 ▼ 0 ▼ 0 ▼"
  expect row(screen, "Canola") == "Canola 40 100 0 ▼ 60 ▲ 0 ▼ 0 ▼ 0 ▼ 0 ▼"
  expect row(screen, "Empty") == "Empty 100 100 140 200 200 200 200"
  expect row(screen, "Margin") == "Margin $25,000 $20,000 $15,000 $0 $0 $0 $0"
  expect row(screen, "Busiest") == "Busiest week · w30 50 · · · · ·"
}

test "both crops of a clash are marked" {
  var farm = planted_farm()
  farm.plant(at(south, 2030), mustard)
  expect row(Desk(farm).press(""), "South").contains("!Canola WB░░░ !Mustard")
}

test "the table scrolls back into history, and down a long list" {
  var farm = planted_farm()
  farm.plant(at(north, 2020), mustard)
  add_lots(edit farm, 40)

  var desk = Desk(farm)
  expect row(desk.press(left.repeat(7)), "Field ").starts_with("Field 1/40 acres 2020 2021")
  expect ui.highlighted_text(desk.frame()).trim() == "Mustard"

  screen = desk.press(right.repeat(20) + down.repeat(50))
  expect screen.contains("Lot 40") and not screen.contains("North")
  expect desk.app.year == 2032
}

test "a split field hands over to its parts" {
  var farm = planted_farm()
  _ = farm.split(at(north, 2029), "East", 30, "West")
  screen = Desk(farm).press("")
  expect row(screen, "North") == "North 100 Canola •Wheat W░░░P ↓"
  expect row(screen, "↳ West") == "↳ West 70 WB░MP WBCMP WBCMP WBCMP"
}

test "a cell counts its choices when there are too many crops to show" {
  var farm = planted_farm()
  add_trials(edit farm, 7)
  expect row(Desk(farm).press(""), "North").contains("•Wheat 9 ok ░░ 11 ok ░░ 12 ok")
}

test "at 80 columns an empty cell shows eight crops, and only counts nine" {
  var five = two_field_farm(), six = two_field_farm()
  add_trials(edit five, 5)
  expect row(Desk(five).press(""), "East").starts_with("East 100 Peas W░F12345 ")

  add_trials(edit six, 6)
  screen = Desk(six).press("")
  expect row(screen, "East").starts_with("East 100 Peas 8 ok ░░ ")
  expect row(screen, "West").starts_with("West 60 Wheat 9 ok 9 ok ")
}

test "it draws at any size" {
  (width, height) = (each(0, 1, 20, 60, 300), each(0, 1, 7, 12, 100))
  screen = Desk(sample_farm(2027), (width, height)).press(down)
  if width >= 20 and height >= 7 { expect screen.contains("Windmill") }
}

test "a margin that doesn't fit is given in thousands" {
  var farm = planted_farm()
  farm.correct_field(north, "North", 10_000)
  expect row(Desk(farm).press(""), "Margin").starts_with("Margin $2,500k $2,000k $15,000")
  expect row(Desk(farm, (160, 24)).press(""), "Margin").contains("$2,500,000 $2,000,000")
}

test "a long list of fields leaves room for the crops that have a need" {
  var farm = sample_farm(2027)
  for number in 1..=20 { _ = farm.add_field("Lot {number}", 10) }
  screen = Desk(farm).press("")
  expect row(screen, "Peas").starts_with("Peas 150 140 0 ▼")
  expect row(screen, "Other crops").starts_with("Other crops 160 ·")
}

test "the row for the other crops has no mark, though the year's page says that they're short" {
  var farm = two_field_farm()
  add_trials(edit farm, 5)
  add_lots(edit farm, 12)
  for id, crop in copy farm.rules.crops { farm.replace_crop(id, Crop { ..crop, need: 50 }) }

  var desk = Desk(farm)
  screen = desk.press("")
  names = farm.rules.crops.map((_, crop) => crop.name)
  for name in names[..6] { expect row(screen, "{name} ").ends_with(" 0 ▼".repeat(6)) }
  expect row(screen, "Other crops") == "Other crops · · · · · · ·"

  page = desk.press("y")
  for name in names {
    expect row(page, "│ {name} ") == "│ {name} 0 $0 50: 50 short │"
  }
}

test "acreage is shown in whole acres, but its mark goes by the exact figure" {
  var farm = two_field_farm()
  farm.correct_field(east, "East", 89.6)
  farm.replace_crop(wheat, Crop { ..farm.rules.crops[wheat], need: 100 })
  var desk = Desk(farm)
  screen = desk.press("W")
  expect row(screen, "Wheat  ").starts_with("Wheat 100 60 90 ▼ ")
  expect row(screen, "Margin").starts_with("Margin $22,752 $21,952 ")
  expect row(desk.press("y"), "│ Wheat") == "│ Wheat 89.6 $21,952 100: 10.4 short │"
}

test "winter wheat and winter barley don't look the same in the table" {
  var farm = small_farm()
  for (id, name) in [(wheat, "Winter wheat"), (barley, "Winter barley")] {
    farm.replace_crop(id, Crop { ..farm.rules.crops[id], name })
  }

  expect row(Desk(farm).press("B{right}W"), "North").starts_with("North 100 · B Winte… W Winte…")
}

type Shared = Int where 0 <= it <= 30
type Width = Int where 80 <= it <= 160

test "two crops never read the same, however much of a name they share" (
  shared: Shared,
  width: Width,
) {
  var farm = small_farm()
  for (id, ending) in [(wheat, "one"), (barley, "two")] {
    name = "{"x".repeat(shared)}{ending}"
    farm.replace_crop(id, Crop { ..farm.rules.crops[id], name, wait: 0, need: none, margin: 0 })
  }

  farm.correct_field(south, "South", 100)
  farm.plant(at(north, 2026), wheat)
  farm.plant(at(south, 2026), barley)
  var desk = Desk(farm, (width, 24))

  // Only the crops' names could tell the two fields' seasons apart, or the two crops' totals.
  screen = desk.press(left)
  seasons = ["North", "South"].map(field => Text(row(screen, field).trim_prefix(field)))
  expect seasons[0] != seasons[1]
  for page in [screen, desk.press("y")] {
    rows = page.lines().filter(line => line.contains(" 100 "))
    expect Set.of(rows).size == rows.size
  }
}

test "the heading gives the cursor's whole place in a long list" {
  var farm = small_farm()
  count = each(40, 400)
  add_lots(edit farm, count)
  var desk = Desk(farm)
  desk.app.move_cursor(each(0, 8, 9, 98, 99), 0)
  place = farm.listed_fields().find_where(id => desk.app.field == id) else panic("it's on a field")
  expect desk.press("").lines()[1].contains("{place + 1}/{count} ")
}

// One field, with wheat in 2027.
fn wheat_farm(acres: FieldAcres, margin: Margin, need: NeededAcres?, week: Week) -> Farm {
  var farm = Farm.new(2027)
  harvest = Harvest { first: week, last: week }
  crop = farm.add_crop(Crop { name: "Wheat", key: 'W', family: "cereal", need, margin, harvest })
  farm.plant(at(farm.add_field("Home", acres), 2027), crop)
  farm
}

// The totals of 2027, at 80 columns.
fn wheat_totals(farm: Farm) -> List<Text> {
  lines = Desk(farm).press("").lines().map(line => Text(line))
  ["Wheat", "Margin", "Busiest"].map(title => {
    line = lines.first_where(each => each.starts_with(title)) else panic("no {title}")
    Text(line.char_list()[27..35].map(char => "{char}").join("").trim())
  })
}

test "a total that doesn't fit is rounded, and keeps its week, its sign and its mark" {
  expect wheat_totals(wheat_farm(123_400, 1000, 100_000, 31)) == ["123k ▲", "$123M", "w31 123k"]
  expect wheat_totals(wheat_farm(12_000, 1000, 100_000, 31)) == ["12,000 ▼", "$12,000k", "w31 12k"]
  expect wheat_totals(wheat_farm(12_000, -1000, none, 9)) == ["12,000", "-$12M", "w9 12000"]
  expect wheat_totals(wheat_farm(1_000_000, 100_000, none, 31)) == ["1,000k", "$100B", "w31 1M"]
}

test "a total is rounded once, from its exact amount, with ties to even" {
  expect wheat_totals(wheat_farm(122_500, 1000, 1, 31)) == ["122k ▲", "$122M", "w31 122k"]
  expect wheat_totals(wheat_farm(123_500, 1000, 1, 31)) == ["124k ▲", "$124M", "w31 124k"]
  expect wheat_totals(wheat_farm(122_500.01, 1000, 1, 31)) == ["123k ▲", "$123M", "w31 123k"]
  expect wheat_totals(wheat_farm(123_499.99, 1000, 1, 31)) == ["123k ▲", "$123M", "w31 123k"]
  expect wheat_totals(wheat_farm(100_149.99, 10, 1, 31))[1] == "$1,001k"
}

test "the year's page has the full figures" {
  page = Desk(wheat_farm(123_400, 1000, 100_000, 31)).press("y")
  expect page.contains("123,400  $123,400,000") and page.contains("123,400, busiest")
}
