import ./desk { Desk, delete, down, escape, row }
import ./fixtures { canola, small_farm, wheat }

test "a new crop can be planted by its key" {
  var desk = Desk(small_farm())
  expect desk.press("caFlax\r\r\r4\r30\r95\r35\r").contains("week 35")
  _ = desk.press(escape)
  expect row(desk.press("F"), "North") == "North 100 · Flax WBCMP░ WBCMP░ WBCMP░ WBCMP░ WBCMPF"
}

test "a mistake keeps the form open at that line" {
  var desk = Desk(small_farm())
  expect desk.press("caChickpeas" + "\r".repeat(7))
    .contains("Canola has the key C. Choose another.")
  expect desk.session.focused_name() == "Key" and desk.app.farm == small_farm()
  _ = desk.press("K" + "\r".repeat(6))
  expect desk.app.farm.rules.with_key('K') is not none
}

test "a crop can't be edited to have another's key" {
  var desk = Desk(small_farm())
  expect desk.press("c\r\r\x7fP" + "\r".repeat(6)).contains("Peas has the key P. Choose another.")
  expect desk.app.farm == small_farm()
}

test "a longer waiting period shades more at once" {
  var desk = Desk(small_farm())
  _ = desk.press("Cc{down}{down}\r{down}{down}{down}\x7f4\r\r\r\r{escape}")
  expect desk.app.farm.rules.crops[canola].wait == 4
  expect row(desk.press(""), "North").ends_with("WB░MP WB░MP WBCMP")
}

test "a crop is removed only if no field has it" {
  var desk = Desk(small_farm())
  expect desk.press("Wc{delete}").contains("so it has to stay")
  _ = desk.press(down + delete.repeat(4))
  expect desk.app.farm.rules.crops.keys() == [wheat]
}
