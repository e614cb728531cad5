import ./desk { Desk, delete, down, escape, left, right, row }
import ./fixtures { at, east, farm_with_amounts, north, small_farm, south, west, wheat }

test "a crop's key plants it, and the totals and shading follow at once" {
  screen = Desk(small_farm()).press("C")
  expect row(screen, "North") == "North 100 · Canola WB░░░ WB░░P WB░MP WBCMP WBCMP"
  expect row(screen, "South") == "South 60 · WBC░P WBCMP WBCMP WBCMP WBCMP WBCMP"
  expect row(screen, "Margin").starts_with("Margin $0 $25,000 $0")
  expect screen.contains("Canola, planned · margin $25,000")
}

test "the list gives each crop's outlook, or why it's ruled out" {
  var desk = Desk(small_farm())
  screen = desk.press("{left}M{right}\r")
  expect screen.contains("$20,000   makes 100 acres of 100 needed")
  expect desk.press(down + down)
    .contains("Canola waits 3 years after any brassica: North has Mustard in 2026.")

  _ = desk.press(escape)
  _ = desk.press("\r\r")
  expect desk.app.dialog is none and desk.app.farm.planting_at(at(north, 2027))?.crop == wheat
}

test "a crop that's ruled out is planted only after a yes, and stays marked" {
  var desk = Desk(small_farm())
  expect desk.press("C{down}M")
    .contains("Mustard may not be next to Canola: North has Canola in 2027.")
  _ = desk.press("\r{escape}")
  expect desk.app.farm.planting_at(at(south, 2027)) is none

  screen = desk.press("My")
  expect row(screen, "South").contains("!Mustard") and screen.contains("2 crops break a rule")
  _ = desk.press("!")
  expect desk.app.cursor() == at(north, 2027)
}

test "a reason names the later crop when that's the one that has to wait" {
  expect Desk(small_farm())
    .press("{right}P{left}C")
    .contains("Peas may not follow Canola: North has Peas in 2028.")
}

test "history is recorded without a question, and marks the plan that it spoils" {
  screen = Desk(small_farm()).press("C{left}C{left}C")
  expect row(screen, "North").starts_with("North 100 Canola Canola !Canola")
  expect screen.contains("1 crop breaks a rule")
}

test "no key changes a sown crop until its mark is taken off" {
  var desk = Desk(small_farm())
  expect desk.press("Ws" + each("P", "\r", delete)).contains("That's already sown.")
  expect desk.app.farm.planting_at(at(north, 2027))?.crop == wheat
  _ = desk.press("s{delete}")
  expect desk.app.farm == small_farm()
}

test "a sown crop is still sown if it was entered again while the plan was moved on" {
  var desk = Desk(small_farm())
  _ = desk.press("Ws>" + each("W", "P") + "<")
  expect desk.app.farm.is_sown(at(north, 2027))
}

test "the plan moves on, and back as far as this year" {
  var desk = Desk(small_farm())
  expect row(desk.press("W>"), "Field ") == "Field acres 2027 2028 2029 2030 2031 2032 2033"
  expect desk.app.farm.is_sown(at(north, 2027))
  expect desk.press("<<").contains("2026 is over") and not desk.app.farm.is_sown(at(north, 2027))
}

test "the list has each crop's margin after the last, and what it would add to the next" {
  var desk = Desk(farm_with_amounts())
  expect row(desk.press("{right}W"), "Wheat, ") == "Wheat, planned · margin $20,000"

  // What the cell holds now makes no difference.
  screen = desk.press("{left}{each("", "W")}\r")
  for line in ["W Wheat $24,500", "P Peas $12,000", "F Fallow -$4,000"] {
    expect screen.words().list().join(" ").contains(line)
  }

  expect screen.contains("It would add -$4,000 to 2028, compared with an empty cell.")
  expect desk.press(down).contains("It would add +$4,500 to 2028")
  expect desk.press(down).contains("It would add +$6,000 to 2028")
  expect not desk.press("\r{right}\r").contains("It would add")
}

test "the next season's crops may be on the parts of a split, or on a joined field" {
  var farm = farm_with_amounts()
  (small, large) = farm.split(at(east, 2028), "Small", 30, "Large")
  joined = farm.join(at(small, 2028), west, "Big")
  farm.plant(at(joined, 2028), wheat)
  expect Desk(farm).press("\r{down}").contains("It would add +$1,350 to 2028")
  farm.plant(at(large, 2028), wheat)
  expect Desk(farm).press("\r{down}").contains("It would add +$4,500 to 2028")
}
