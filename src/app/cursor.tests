import ../desk { Desk, end, home, left, page_down, page_up }
import ../fixtures { add_lots, creek, small_farm, two_field_farm }

test "Page Up and Page Down move ten rows, and Home and End go to the ends of the plan" {
  var farm = two_field_farm()
  add_lots(edit farm, 25)
  var desk = Desk(farm)
  for (keys, place) in [
    (page_down, "Lot 11 in 2027"),
    (page_down, "Lot 21 in 2027"),
    (page_down, "Lot 25 in 2027"),
    (page_up, "Lot 15 in 2027"),
    (end, "Lot 15 in 2032"),
    (home, "Lot 15 in 2027"),
    (left, "Lot 15 in 2026"),
    (left, "Lot 15 in 2025"),
    (home, "Lot 15 in 2027"),
  ] {
    expect desk.press(keys).contains("\n{place} · 10 acres")
  }
}

test "the cursor stays in the table as fields are removed and put back" {
  var desk = Desk(small_farm())
  _ = desk.press("xyxy")
  expect desk.app.field == creek
  _ = desk.press("xy")
  expect desk.app.cursor() is none
  _ = desk.press("uuu")
  expect desk.app.farm == small_farm() and desk.app.field == creek
}
