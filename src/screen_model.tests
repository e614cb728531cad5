// Compares the screen with a slow model, on generated farms. The model reads only what's stored,
// and calls none of the program's helpers.
import big { Integer }
import ./crops { Crop, CropId, Harvest }
import ./desk { Desk, delete }
import ./drawn { Changes, Pick, Planted, Season, Wheatland, farm_after }
import ./farm { Cell, Farm, Field, FieldId }
import ./fixtures { at }
import ./margins
import ./offers { Offer }
import ./totals
import ./units { Acres, FieldAcres, Margin, Week, Year }

fn is_made_from(farm: Farm, id: FieldId, older: FieldId) -> Bool {
  id == older or farm.fields[id].sources.any(source => is_made_from(farm, source, older))
}

fn is_farmed(field: Field, year: Year) -> Bool {
  (field.since else 1) <= year < (field.until else 9999)
}

fn comes_too_soon(farm: Farm, earlier: CropId, later: CropId, years: Int) -> Bool {
  (first, second) = (farm.rules.crops[earlier], farm.rules.crops[later])
  (first.family == second.family and years <= second.wait)
    or (years == 1 and farm.rules.never_follow.has((earlier, later)))
}

// The most seasons in a row that have the crop on that land, going back from the cell or on from
// it.
fn run_from(farm: Farm, cell: Cell, crop: CropId, way: Int) -> Int {
  var longest = 0
  for id, field in farm.fields {
    (earlier, later) = if way < 0 { (id, cell.field) } else { (cell.field, id) }
    if field.seasons.get(cell.year + way)?.crop == crop and is_made_from(farm, later, earlier) {
      longest = max(longest, 1 + run_from(farm, at(id, cell.year + way), crop, way))
    }
  }

  longest
}

fn is_forbidden(farm: Farm, cell: Cell, crop: CropId) -> Bool {
  if farm.rules.crops[crop].max_run is some(limit)
      and run_from(farm, cell, crop, -1) + 1 + run_from(farm, cell, crop, 1) > limit {
    return true
  }

  farm.fields.any((id, field) => field.seasons.any((year, other) => {
    if year < cell.year {
      is_made_from(farm, cell.field, id)
        and comes_too_soon(farm, other.crop, crop, cell.year - year)
    } else if year > cell.year {
      is_made_from(farm, id, cell.field)
        and comes_too_soon(farm, crop, other.crop, year - cell.year)
    } else {
      id != cell.field
        and farm.borders.any(pair => pair == (id, cell.field) or pair == (cell.field, id))
        and farm.rules.never_beside.any(
          pair => pair == (crop, other.crop) or pair == (other.crop, crop)
        )
    }
  }))
}

// What the table should show in a season of the plan.
fn expected_cell(farm: Farm, cell: Cell) -> Text {
  field = farm.fields[cell.field]
  if not is_farmed(field, cell.year) {
    return if field.until == cell.year { "↓" } else { "" }
  }

  planting = field.seasons.get(cell.year)
    else return farm.rules.crops
      .map((id, crop) => if is_forbidden(farm, cell, id) { Text("░") } else { "{crop.key}" })
      .join("")

  mark = if is_forbidden(farm, cell, planting.crop) {
    "!"
  } else if planting.is_sown {
    "•"
  } else {
    ""
  }

  "{mark}{farm.rules.crops[planting.crop].name}"
}

// At this size every row is shown, with the plan and the six years before it.
fn wide_desk(farm: Farm) -> Desk { Desk(farm, (200, 80)) }

fn column_of(screen: Str, year: Int) -> Int {
  screen.lines()[1].find_bytes("{year}") else panic("no {year} in {screen}")
}

fn line_of(screen: Str, title: Str) -> Text {
  screen.lines().last_where(line => line.starts_with(title)) else panic("no {title} in {screen}")
}

fn text_at(line: Str, column: Int, width: Int) -> Text {
  chars = line.pad_end(200).char_list()[column..column + width]
  chars.map(char => "{char}").join("").trim()
}

fn text_under(screen: Str, line: Str, year: Int) -> Text {
  text_at(line, column_of(screen, year) - 1, 14)
}

fn total_in(screen: Str, title: Str, year: Int) -> Text {
  text_under(screen, line_of(screen, title), year)
}

test "each cell is shaded and marked as the rules say" (changes: Changes) {
  check_cells(farm_after(changes))
}

test "each run that's too long is shaded, marked and counted" (start: Wheatland) {
  check_cells(start.farm())
  check_count(start.farm())
}

fn check_cells(farm: Farm) { check_cells_on(wide_desk(farm).press(""), farm, []) }

fn check_cells_on(screen: Str, farm: Farm, shown: [Offer]) {
  for row, id in farm.listed_fields() {
    for year in farm.plan_start..farm.plan_start + 6 {
      expected: Text = match shown.first_where(offer => offer.cell == at(id, year)) {
        some(offer) => "?{farm.rules.crops[offer.crop].name}"
        none => expected_cell(farm, at(id, year))
      }

      expect text_under(screen, screen.lines()[2 + row], year) == expected
    }
  }
}

test "the title counts the crops that break a rule, and ! visits each in turn" (changes: Changes) {
  check_count(farm_after(changes))
}

fn check_count(farm: Farm) {
  var broken = List<Cell>()
  for id in farm.listed_fields() {
    for year in farm.plan_start..=2034 {
      if farm.fields[id].seasons.get(year) is some(planting)
          and is_forbidden(farm, at(id, year), planting.crop) {
        broken.push(at(id, year))
      }
    }
  }

  var desk = wide_desk(farm)
  screen = desk.press("")
  title = screen.lines()[0].trim()
  if broken.is_empty() {
    expect not title.contains("rule") and desk.press("!").contains("breaks none of your rules")
    return
  }

  expect title.ends_with(
    " {broken.size} {if broken.size == 1 { "crop breaks" } else { "crops break" }} a rule (press !)"
  )
  first = if desk.app.cursor() == broken[0] { 1 } else { 0 }
  for turn in first..=first + broken.size {
    _ = desk.press("!")
    expect desk.app.cursor() == broken[turn % broken.size]
  }
}

// A half goes to the even number.
fn rounded(hundredths: Int, unit: Int = 1) -> Int {
  (whole, rest) = (hundredths.floor_div(100 * unit), hundredths.floor_mod(100 * unit))
  if rest > 50 * unit or (rest == 50 * unit and whole % 2 != 0) { whole + 1 } else { whole }
}

// Deals each crop's hundredths of an acre out to its weeks. The result is indexed by week.
fn weekly_work(farm: Farm, grown: Map<CropId, Int>) -> List<Int> {
  var work = List.filled(53, 0)
  for id, area in grown {
    harvest = farm.rules.crops[id].harvest else continue
    length = (harvest.last - harvest.first + 52) % 52 + 1
    for turn in 0..length {
      work[(harvest.first - 1 + turn) % 52 + 1] += area / length
        + if turn < area % length { 1 } else { 0 }
    }
  }

  work
}

// However many fields were joined in that season, to make this one.
fn joined_in(farm: Farm, id: FieldId, year: Year) -> List<FieldId> {
  field = farm.fields[id]
  if field.since != year or field.sources.size == 1 { return [id] }
  field.sources.flat_map(source => joined_in(farm, source, year))
}

// The amount for an acre of that field, as a fraction. In its first season that's the mean of the
// old fields', by their acres. For a part, or a joined field that's out by just as much as when it
// was made, those are its sources.
fn amount_on(farm: Farm, id: FieldId, year: Year, crop: CropId) -> (Integer, Integer) {
  field = farm.fields[id]
  if field.since != year {
    before = field.seasons.get(year - 1)?.crop
    amount = if before is some(earlier) {
      farm.rules.amounts.get((earlier, crop)) else 0
    } else {
      0
    }

    return (Integer.from_int(amount), Integer.from_int(1))
  }

  rows = joined_in(farm, id, year)
  gap = field.acres.units - rows.sum(each => farm.fields[each].acres.units)
  sources = if field.sources.size == 1 or field.gap_when_joined?.units == gap {
    field.sources
  } else {
    rows
  }

  var top = Integer.from_int(0), bottom = Integer.from_int(1)
  for source in sources {
    (their_top, their_bottom) = amount_on(farm, source, year, crop)
    top = top.mul(their_bottom).add(their_top.mul(bottom).mul_int(farm.fields[source].acres.units))
    bottom = bottom.mul(their_bottom)
  }

  (top, bottom.mul_int(sources.sum(source => farm.fields[source].acres.units)))
}

fn cents_from(farm: Farm, id: FieldId, year: Year, crop: CropId) -> Int {
  (top, bottom) = amount_on(farm, id, year, crop)
  exact =
    top.add(bottom.mul_int(farm.rules.crops[crop].margin)).mul_int(farm.fields[id].acres.units)
  exact.div_rounded(bottom, :half_even)?.to_int() else panic("a margin fits in an Int")
}

test "each field's margin counts the crops before, to the cent" (start: Planted, changes: Changes) {
  var farm = start.farm()
  for change in changes { drawn.apply(edit farm, change) }
  screen = wide_desk(farm).press("")
  for year in 2025..=2030 {
    var total = 0
    for id, field in farm.fields {
      planting = field.seasons.get(year) else continue
      cents = cents_from(farm, id, year, planting.crop)
      expect margins.earnings(farm, at(id, year), planting.crop).margin().units == cents
      total += cents
    }

    expect total_in(screen, "Margin", year) == "${rounded(total).with_commas()}".replace("$-", "-$")
  }
}

test "each year's totals are those of its fields" (changes: Changes) {
  farm = farm_after(changes)
  check_totals(wide_desk(farm).press(""), farm)
}

fn check_totals(screen: Str, farm: Farm) {
  for year in 2025..=2031 {
    var grown = Map<CropId, Int>(), empty = 0, cents = 0
    for id, field in farm.fields {
      if field.seasons.get(year) is some(planting) {
        grown.get_or_insert(planting.crop, 0) += field.acres.units
        cents += cents_from(farm, id, year, planting.crop)
      } else if is_farmed(field, year) {
        empty += field.acres.units
      }
    }

    for id, crop in farm.rules.crops {
      area = grown.get(id) else 0
      number = rounded(area).with_commas()
      expected: Text = match crop.need {
        some(need) if year >= farm.plan_start => {
          gap = area - need.units
          if gap * 10 > need.units {
            "{number} ▲"
          } else if -gap * 10 > need.units {
            "{number} ▼"
          } else {
            number
          }
        }
        else => if area == 0 { "·" } else { number }
      }

      expect total_in(screen, "{crop.name}  ", year) == expected
    }

    expect total_in(screen, "Empty", year)
      == if empty == 0 { "·" } else { rounded(empty).with_commas() }
    expect total_in(screen, "Margin", year) == "${rounded(cents).with_commas()}".replace("$-", "-$")

    work = weekly_work(farm, grown)
    most = work.max() else panic("a year has weeks")
    busiest = work.find(most) else panic("some week has the most")
    expect total_in(screen, "Busiest", year)
      == if most == 0 { "·" } else { "w{busiest} {rounded(most)}" }
    expect totals.acreage(farm, year)
        .harvest_weeks(farm)
        .map(each => (Int(each.week), each.acres.units))
      == List.filled_by(53, week => (week, work[week])).filter(each => each.1 > 0)
  }
}

type CellKey = plant(Pick) | plant_wheat | empty | mark | take_offer
type CellKeys = List<(Pick, Season, CellKey)> where it.size <= 8

test "changing cells leaves just the offers that still fit, and the totals count those" (
  changes: Changes,
  keys: CellKeys,
) {
  check_offers(farm_after(changes), keys)
}

// Wheat earns the most and nothing is needed, so the offers have runs that are as long as allowed.
test "changing cells leaves no offer in too long a run" (start: Wheatland, keys: CellKeys) {
  var farm = start.farm()
  for id in farm.rules.crops.keys() {
    crop = farm.rules.crops[id]
    farm.replace_crop(id, Crop {
      ..crop,
      need: none,
      margin: if crop.key == 'W' { 900 } else { 0 },
    })
  }

  for id in farm.fields.keys() {
    for year in 2027..=2031 {
      farm.plant(at(id, year), none) catch _ { continue }
    }
  }

  check_offers(farm, keys)
}

fn check_offers(farm: Farm, keys: CellKeys) {
  var desk = wide_desk(farm)
  _ = desk.press("o")
  var shown = desk.app.shown_offers().sorted_by(offer => offer.cell.year), outcome = copy farm
  for offer in shown { outcome.plant(offer.cell, offer.crop) }
  rows = farm.listed_fields()
  for (pick, year, key) in keys {
    cell = at(rows[(rows.size - 1 - pick).floor_mod(rows.size)], year)
    desk.app.go_to(cell)
    var screen = desk.press(match key {
      :plant(kind) => ["W", "B", "C", "M", "P"][kind]
      :plant_wheat => "W"
      :empty => delete
      :mark => "s"
      :take_offer => "a"
    })

    if desk.app.dialog is some(:overrule(_, _)) { screen = desk.press("y") }
    entered = desk.app.farm
    outcome = copy entered
    var kept = List<Offer>()
    for offer in shown {
      if entered.fields[offer.cell.field].seasons.has(offer.cell.year)
          or (key is :empty and offer.cell == cell)
          or is_forbidden(outcome, offer.cell, offer.crop) {
        continue
      }

      outcome.plant(offer.cell, offer.crop)
      kept.push(offer)
    }

    shown = kept
    check_cells_on(screen, entered, shown)
    check_totals(screen, outcome)
  }

  expect desk.press("e").contains(if shown.is_empty() { "Press o" } else { "Took {shown.size} " })
  expect desk.app.farm == outcome
  expect not shown.any(offer => is_forbidden(outcome, offer.cell, offer.crop))
}

// Returns the first that fits of the whole figure, its thousands, its millions and so on. In
// `form`, N stands for the figure with commas, and n for it without.
fn fitted(form: Str, hundredths: Int, room: Int) -> Text {
  var unit = 1
  for letter in ["", "k", "M", "B", "T"] {
    figure = rounded(hundredths, unit)
    text = form
      .replace("n", "{figure}{letter}")
      .replace("N", "{figure.with_commas()}{letter}")
      .replace("$-", "-$")
    if text.char_count() <= room { return text }
    unit *= 1000
  }

  panic("these farms aren't that large")
}

type Digits = Int where 1 <= it <= 10_000
type Zeros = Int where 0 <= it <= 4
type Copies = Int where 1 <= it <= 30
type Width = Int where 80 <= it <= 160

test "no total is cut off, whatever its size and the screen's" (
  area: (Digits, Zeros),
  copies: Copies,
  margin: Margin,
  week: Week,
  width: Width,
) {
  var farm = Farm.new(2027)
  harvest = Harvest { first: week, last: week }
  wheat = farm.add_crop(Crop {
    name: "Wheat",
    key: 'W',
    family: "cereal",
    need: 500_000,
    margin,
    harvest,
  })

  each_area = area.0 * 10.pow(area.1)
  for _ in 0..copies {
    farm.plant(at(farm.add_field("Lot", FieldAcres(Acres.units(each_area))), 2027), wheat)
  }

  screen = Desk(farm, (width, 24)).press("")
  (start, next) = (column_of(screen, 2027), column_of(screen, 2028))
  (room, total) = (next - start - 1, each_area * copies)
  mark = if total > 55_000_000 { " ▲" } else if total < 45_000_000 { " ▼" } else { "" }
  for (title, column, expected) in [
    ("Wheat  ", start, fitted("N{mark}", total, room)),
    ("Empty", next, fitted("N", total, room)),
    ("Margin", start, fitted("$N", total * margin, room)),
    ("Busiest", start, fitted("w{week} n", total, room)),
  ] {
    expect text_at(line_of(screen, title), column, room + 1) == expected
  }
}
