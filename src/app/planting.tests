import ../desk { Desk, delete, left, row }
import ../fixtures { at, north, small_farm, wheat }

test "a crop's key plants it, and the totals and shading follow at once" {
  screen = Desk(small_farm()).press("C")
  expect row(screen, "North") == "North 100 · Canola WB░░░ WB░░P WB░MP WBCMP WBCMP"
  expect row(screen, "South") == "South 60 · WBC░P WBCMP WBCMP WBCMP WBCMP WBCMP"
  expect row(screen, "Margin").starts_with("Margin $0 $25,000 $0")
  expect screen.contains("Canola, planned · margin $25,000")
}

test "history is recorded without a question, and marks the plan that it spoils" {
  screen = Desk(small_farm()).press("C{left}C{left}C")
  expect row(screen, "North").starts_with("North 100 Canola Canola !Canola")
  expect screen.contains("1 crop breaks a rule")
}

test "no key changes a sown crop until its mark is taken off" {
  var desk = Desk(small_farm())
  expect desk.press("Ws" + each("P", "\r", delete)).contains("That's already sown.")
  expect desk.app.farm.planting_at(at(north, 2027))?.crop == wheat
  _ = desk.press("s{delete}")
  expect desk.app.farm == small_farm()
}

test "a sown crop is still sown if it was entered again while the plan was moved on" {
  var desk = Desk(small_farm())
  _ = desk.press("Ws>" + each("W", "P") + "<")
  expect desk.app.farm.is_sown(at(north, 2027))
}
