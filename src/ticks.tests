// How far a ticked neighbor reaches through splits and joins.
import ./crops { Crop }
import ./desk { Desk, down, escape, left, right, row, up }
import ./farm { Farm, FieldId }
import ./fixtures { at }

const east = FieldId(1)
const west = FieldId(2)
const road = FieldId(3)
const big = FieldId(4)

// East and West are joined into Big from 2028. Road has mustard in 2027, and nothing has a
// neighbor.
fn joined_farm() -> Farm {
  var farm = Farm.new(2027)
  _ = farm.add_crop(Crop { name: "Wheat", key: 'W', family: "cereal", margin: 100 })
  canola = farm.add_crop(Crop { name: "Canola", key: 'C', family: "brassica", wait: 3, need: 160 })
  mustard = farm.add_crop(Crop { name: "Mustard", key: 'M', family: "brassica", wait: 3 })
  farm.set_may_be_neighbors(canola, mustard, false)

  _ = farm.add_field("East", 100)
  _ = farm.add_field("West", 60)
  _ = farm.add_field("Road", 80)
  farm.plant(at(road, 2027), mustard)
  farm.set_sown(at(road, 2027), true)
  _ = farm.join(at(east, 2028), west, "Big")
  farm
}

// The cursor is left on Big in 2028, with its list of neighbors open.
fn tick_road_for_big() -> Desk {
  var desk = Desk(joined_farm())
  _ = desk.press("{down}{down}{right}n ")
  desk
}

test "a neighbor that's ticked for a joined field is checked before the join" {
  var desk = tick_road_for_big()
  screen = desk.press(escape)
  expect row(screen, "East") == "East 100 · W░M ↓" and row(screen, "West") == "West 60 · W░M ↓"

  offered = desk.press("o")
  for name in ["East", "West"] {
    expect row(offered, name).contains("?") and not row(offered, name).contains("Canola")
  }
}

test "an old field that doesn't touch that neighbor can be unticked by itself" {
  var desk = tick_road_for_big()
  _ = desk.press(escape)
  screen = desk.press("{up}{left}n{down} {escape}")
  expect row(screen, "East") == "East 100 · W░M ↓" and row(screen, "West") == "West 60 · WCM ↓"
  expect desk.app.farm.neighbors_of(at(big, 2028)) == [road]
}

test "a neighbor that's ticked for a joined field outlasts taking the join back" {
  var desk = tick_road_for_big()
  _ = desk.press(escape)
  _ = desk.press("xy")
  for year in 2027..=2028 {
    for field in [east, west] { expect desk.app.farm.neighbors_of(at(field, year)) == [road] }
  }

  _ = desk.press("uu")
  expect desk.app.farm == joined_farm() and desk.app.farm.borders.is_empty()
}

test "a tick reaches back through a split and a join, and doesn't make the old fields touch" {
  var farm = joined_farm()
  (top, bottom) = farm.split(at(big, 2030), "Top", 50, "Bottom")
  var desk = Desk(farm)
  desk.app.go_to(at(top, 2030))
  _ = desk.press("n{down} ")
  expect farm.fields.keys().filter(id => desk.app.farm.are_neighbors(id, road))
    == [east, west, big, top]

  _ = desk.press("{up} ")
  expect not desk.app.farm.are_neighbors(top, bottom)
  _ = desk.press(" ")
  expect desk.app.farm.are_neighbors(top, bottom) and not desk.app.farm.are_neighbors(east, west)
}

test "a part gets a border that its whole doesn't, if both ticked fields were made from the whole" {
  var farm = joined_farm()
  (near, far) = farm.split(at(road, 2028), "Near", 40, "Far")
  bigger = farm.join(at(big, 2029), near, "Bigger")
  (top, bottom) = farm.split(at(bigger, 2030), "Top", 50, "Bottom")
  rest = farm.join(at(bottom, 2031), far, "Rest")
  farm.remove_border(top, rest)
  farm.add_border(top, rest)
  expect farm.neighbors_of(at(big, 2028)) == [far]
  for field in [east, west, road] { expect farm.neighbors_of(at(field, 2027)).is_empty() }
}
