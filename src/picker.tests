import ./crops { Crop }
import ./desk { Desk, delete, down, escape, left, right, row, up }
import ./drawn { Changes, Pick, Season, farm_after }
import ./fixtures {
  at, east, farm_with_amounts, north, small_farm, south, two_field_farm, west, wheat,
}
import ./sample
import ./totals

test "the list gives each crop's outlook, or why it's ruled out" {
  var desk = Desk(small_farm())
  screen = desk.press("{left}M{right}\r")
  expect screen.contains("$20,000   makes 100 acres of 100 needed")
  expect desk.press(down + down)
    .contains("Canola waits 3 years after any brassica: North has Mustard in 2026.")

  _ = desk.press(escape)
  _ = desk.press("\r\r")
  expect desk.app.dialog is none and desk.app.farm.planting_at(at(north, 2027))?.crop == wheat
}

test "a crop that's ruled out is planted only after a yes, and stays marked" {
  var desk = Desk(small_farm())
  expect desk.press("C{down}M")
    .contains("Mustard may not be next to Canola: North has Canola in 2027.")
  _ = desk.press("\r{escape}")
  expect desk.app.farm.planting_at(at(south, 2027)) is none

  screen = desk.press("My")
  expect row(screen, "South").contains("!Mustard") and screen.contains("2 crops break a rule")
  _ = desk.press("!")
  expect desk.app.cursor() == at(north, 2027)
}

test "a reason names the later crop when that's the one that has to wait" {
  expect Desk(small_farm())
    .press("{right}P{left}C")
    .contains("Peas may not follow Canola: North has Peas in 2028.")
}

test "the list has each crop's margin after the last, and what it would add to the next" {
  var desk = Desk(farm_with_amounts())
  expect row(desk.press("{right}W"), "Wheat, ") == "Wheat, planned · margin $20,000"

  // What the cell holds now makes no difference.
  screen = desk.press("{left}{each("", "W")}\r")
  for line in ["W Wheat $24,500", "P Peas $12,000", "F Fallow -$4,000"] {
    expect screen.words().list().join(" ").contains(line)
  }

  expect screen.contains("It would add -$4,000 to 2028, compared with an empty cell.")
  expect desk.press(down).contains("It would add +$4,500 to 2028")
  expect desk.press(down).contains("It would add +$6,000 to 2028")
  expect not desk.press("\r{right}\r").contains("It would add")
}

test "the next season's crops may be on the parts of a split, or on a joined field" {
  var farm = farm_with_amounts()
  (small, large) = farm.split(at(east, 2028), "Small", 30, "Large")
  joined = farm.join(at(small, 2028), west, "Big")
  farm.plant(at(joined, 2028), wheat)
  expect Desk(farm).press("\r{down}").contains("It would add +$1,350 to 2028")
  farm.plant(at(large, 2028), wheat)
  expect Desk(farm).press("\r{down}").contains("It would add +$4,500 to 2028")
}

// The acres in the list, with offers on show

test "the list's acres count the offers on show, and its margins and rules don't" {
  var farm = two_field_farm()
  farm.replace_crop(wheat, Crop { ..farm.rules.crops[wheat], need: 160 })
  var desk = Desk.with_offers(farm)
  list = desk.press("{right}{right}\r")
  expect row(list, "│ W ") == "│ W Wheat $20,000 makes 160 acres of 160 needed │"
  expect row(list, "│ F ") == "│ F Fallow -$4,000 makes 100 acres │"
  expect row(list, "│ P ").contains("ruled out")

  _ = desk.press(escape)
  expect desk.press(each("{down}{delete}{up}", "o") + "\r")
    .contains("makes 100 acres of 160 needed")
}

test "the list's acres leave out an offer that the choice would withdraw" {
  var farm = two_field_farm()
  farm.add_border(east, west)
  farm.set_may_be_neighbors(wheat, wheat, false)
  var desk = Desk(farm)
  expect row(desk.press("o"), "East").starts_with("East 100 Peas ?Wheat ")
  expect row(desk.press("{down}\r"), "│ W ") == "│ W Wheat $12,000 makes 60 acres │"
  screen = desk.press("W")
  expect screen.contains("Withdrew 1 offer")
    and row(screen, "East").starts_with("East 100 Peas ░░F ")
  expect row(screen, "Wheat  ").starts_with("Wheat 60 60 ")
}

test "on the sample, the list promises the total that the table then shows" {
  var desk = Desk(sample.sample_farm(2027))
  expect row(desk.press("o{down}{down}\r"), "│ W ").contains("makes 540 acres of 440 needed")
  expect row(desk.press("W"), "Wheat  ").contains(" 540 ▲ ")
}

type Visits = List<(Pick, Season, Pick)> where 1 <= it.size <= 3

// Each visit tries every crop in a cell, and then plants one, even against a rule.
test "the acres that the list promises for a crop are the total that choosing it gives" (
  changes: Changes,
  is_kept_apart: [Bool; 5],
  visits: Visits,
) {
  var farm = farm_after(changes)
  ids = farm.rules.crops.keys()
  for kind, id in ids {
    if is_kept_apart[kind] { farm.set_may_be_neighbors(id, id, false) }
  }

  var desk = Desk(farm)
  _ = desk.press("o")
  for (pick, year, kind) in visits {
    cell = at(drawn.field(farm, pick), year)
    farm.check_changeable(cell) catch _ { continue }
    desk.app.go_to(cell)
    list = desk.press("\r")
    for id, crop in farm.rules.crops {
      var chosen = copy desk.app
      chosen.choose(cell, id)
      line = row(list, "│ {crop.key} {crop.name}")
      if line.contains("ruled out") { continue }
      total = totals.acreage(chosen.totaled_farm(), year).of_crop(id)
      expect line.contains("makes {acres_text(total)} acres")
    }

    _ = desk.press(escape)
    desk.app.plant(cell, ids[kind])
  }
}
