import ./desk { Desk, right }
import ./fixtures { at, barley, north, small_farm, south, wheat }

test "a year has its acreage, margin and harvest weeks" {
  var farm = small_farm()
  farm.plant(at(north, 2027), wheat)
  farm.plant(at(south, 2027), barley)

  expected = """
    Crop                  Acres        Margin   Need
    Wheat                   100       $20,000   100: close
    Barley                   60        $6,000
    Canola                    0            $0   40: 40 short
    Mustard                   0            $0
    Peas                      0            $0   60: 60 short
    Empty                    40
    Whole farm              200       $26,000

    Acres to harvest each week
    Week 30  Jul 26  █████████████████ 50
    Week 31  Aug 2   ████████████████████████████████████ 110, busiest
    """
  expect lines(farm, 2027).join("\n") == expected
}

expect monday_of(1, 1) == "Jan 1" and monday_of(9999, 52) == "Dec 27"

test "y opens the cursor's year, and the arrows turn to others" {
  var desk = Desk(small_farm())
  expect desk.press("Wy").contains("50, busiest")
  expect desk.press(right).contains("Nothing to harvest.")
}
