import ./desk { Desk, down, escape, right, row }
import ./farm { Farm }
import ./fixtures { barley, small_farm, wheat }

test "forbidding a succession shades the next year" {
  var desk = Desk(small_farm())
  expect desk.press("Br{down} ").contains("Wheat may not follow Barley.")
  expect desk.app.farm.rules.may_follow(wheat, barley)
  expect row(desk.press(escape), "North").starts_with("North 100 · Barley ░░CMP WBCMP")
}

test "forbidding neighbors shades the field next door, and can be taken back" {
  var desk = Desk(small_farm())
  expect desk.press("Wr\t ").contains("Wheat may not be next to Wheat.")
  expect row(desk.press(escape), "South").starts_with("South 60 · ░BCMP WBCMP")
  _ = desk.press("r\t ")
  expect desk.app.farm.rules == small_farm().rules
}

test "the cursor stops at the last crop" {
  expect Desk(small_farm())
    .press("r" + down.repeat(9) + right.repeat(9))
    .contains("Peas may follow Peas, and")
}

test "there are no rules without crops" {
  expect Desk(Farm.new(2027)).press("r").contains("There are no crops yet.")
}
