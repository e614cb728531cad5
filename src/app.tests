import server/scenarios
import ./desk { Desk, row }
import ./fixtures { at, north, small_farm }
import ./machine { open, press, with_farm_file }

test "the plan moves on, and back as far as this year" {
  var desk = Desk(small_farm())
  expect row(desk.press("W>"), "Field ") == "Field acres 2027 2028 2029 2030 2031 2032 2033"
  expect desk.app.farm.is_sown(at(north, 2027))
  expect desk.press("<<").contains("2026 is over") and not desk.app.farm.is_sown(at(north, 2027))
}

test "the years that have passed since the last save are history" with scenarios {
  var farm = small_farm()
  farm.move_plan(2024)
  with_farm_file(farm, () => { press(open(), "", "2027–2032") })
}
