import ./desk { Desk, down, escape, left, right, row, up }
import ./drawn { Change, Changes, Pick, Season, apply, farm_after }
import ./fixtures { at, creek, north, small_farm, south }

test "a border is seen from both sides" {
  var farm = small_farm()
  expect farm.are_neighbors(south, north) and not farm.are_neighbors(north, creek)
  farm.remove_border(south, north)
  expect not farm.are_neighbors(north, south)
}

test "a new field doesn't inherit the borders of one that was removed" {
  var farm = small_farm()
  farm.remove_field(north)
  added = farm.add_field("Lease", 10)
  expect not farm.are_neighbors(added, south)
}

test "a neighbor is ticked and unticked" {
  var desk = Desk(small_farm())
  _ = desk.press("n {down} ")
  expect desk.press(escape).contains("North in 2027 · 100 acres · next to Creek")
}

// Through a split

test "a border that's added later reaches the parts too" {
  var farm = small_farm()
  (top, _) = farm.split(at(north, 2029), "Top", 30, "Bottom")
  farm.add_border(creek, north)
  expect farm.are_neighbors(top, creek)
}

test "a tick for one part doesn't reach the other, and an untick doesn't reach the whole" {
  var farm = small_farm()
  (top, bottom) = farm.split(at(north, 2028), "Top", 30, "Bottom")
  farm.add_border(top, creek)
  farm.remove_border(top, south)
  expect farm.neighbors_of(at(top, 2028)) == [creek, bottom]
  expect farm.neighbors_of(at(bottom, 2028)) == [south, top]
  expect farm.neighbors_of(at(north, 2027)) == [south, creek]
}

test "taking back a split keeps a part's new neighbor, and drops its unticks and corrections" {
  var farm = small_farm(), expected = small_farm()
  (top, bottom) = farm.split(at(north, 2028), "Top", 30, "Bottom")
  farm.add_border(top, creek)
  for part in [top, bottom] { farm.remove_border(part, south) }
  farm.correct_field(top, "Top", 35)
  farm.remove_field(top)
  expected.add_border(north, creek)
  expect farm == expected
}

test "a neighbor that's ticked for a part counts in the years before the split" {
  var desk = Desk(small_farm())
  _ = desk.press("C{right}/\r25\r\r")
  screen = desk.press("n{down}{down} {escape}")
  expect screen.contains("next to South, Creek and North 2")
  expect row(screen, "Creek").starts_with("Creek 40 · WBC░P")
}

test "a neighbor that's unticked for a field doesn't count for its parts" {
  var desk = Desk(small_farm())
  _ = desk.press("{right}/\r25\r\rC{up}{left}")
  expect row(desk.press("n {escape}"), "South").starts_with("South 60 · WBCMP WBCMP")
}

// Makes the change, and if it's a tick, notes each pair that both of its fields were made from.
fn apply_noting_shared(edit farm: Farm, change: Change, edit shared: Set<(FieldId, FieldId)>) {
  if change is :tick(a, b) {
    ticked = [drawn.field(farm, a), drawn.field(farm, b)]
    land = farm.fields.keys().filter(id => ticked.all(each => farm.holds_land_of(each, id)))
    for first in land { shared.extend(land.map(second => (first, second))) }
  }

  apply(edit farm, change)
}

// North is split first, so that there's always a part. At the end, each pair is ticked or unticked.
// The one exception is that a tick adds no border between two fields that both were made from.
test "whatever borders a part of a split borders the field that was split" (
  changes: Changes,
  pairs: List<(Pick, Pick)>,
) {
  var farm = farm_after([:split(2, 2028, 2500)]), shared = Set<(FieldId, FieldId)>()
  for change in changes { apply_noting_shared(edit farm, change, edit shared) }
  for (a, b) in pairs {
    before = copy farm
    apply_noting_shared(edit farm, :tick(a, b), edit shared)
    if farm == before { apply(edit farm, :untick(a, b)) }
  }

  for part, field in farm.fields {
    [whole] = field.sources else continue
    for other, _ in farm.fields {
      is_other_land = not farm.holds_land_of(other, whole) and not farm.holds_land_of(whole, other)
      if is_other_land and farm.are_neighbors(part, other) {
        expect farm.are_neighbors(whole, other)
          or shared.any(pair => pair.0 == whole and farm.holds_land_of(other, pair.1))
      }
    }
  }
}

// Through a join

test "a joined field lies within another only if all of its land does" {
  var farm = small_farm()
  (top, bottom) = farm.split(at(north, 2028), "Top", 30, "Bottom")
  rejoined = farm.join(at(top, 2029), bottom, "North")
  joined = farm.join(at(rejoined, 2030), creek, "Big")
  expect farm.fields.keys().filter(id => farm.lies_within(rejoined, id)) == [north, rejoined]
  expect farm.fields.keys().filter(id => farm.lies_within(joined, id)) == [joined]

  // The border with South may be along Creek's land.
  farm.remove_border(north, south)
  expect farm.are_neighbors(joined, south) and not farm.are_neighbors(rejoined, south)
}

// The fields of `joined_farm`.
const east = FieldId(1)
const west = FieldId(2)
const road = FieldId(3)
const big = FieldId(4)

const got_it_too = "East and West got it too. You can untick any old field that doesn't touch."

// East and West are joined into Big from 2028. Road has mustard in 2027, and nothing has a
// neighbor.
fn joined_farm() -> Farm {
  var farm = Farm.new(2027)
  _ = farm.add_crop(Crop { name: "Wheat", key: 'W', family: "cereal", margin: 100 })
  canola = farm.add_crop(Crop { name: "Canola", key: 'C', family: "brassica", wait: 3, need: 160 })
  mustard = farm.add_crop(Crop { name: "Mustard", key: 'M', family: "brassica", wait: 3 })
  farm.set_may_be_neighbors(canola, mustard, false)

  _ = farm.add_field("East", 100)
  _ = farm.add_field("West", 60)
  _ = farm.add_field("Road", 80)
  farm.plant(at(road, 2027), mustard)
  farm.set_sown(at(road, 2027), true)
  _ = farm.join(at(east, 2028), west, "Big")
  farm
}

// The cursor is left on Big in 2028, with its list of neighbors open.
fn tick_road_for_big() -> Desk {
  var desk = Desk(joined_farm())
  _ = desk.press("{down}{down}{right}n ")
  desk
}

test "a neighbor that's ticked for a joined field is checked before the join" {
  var desk = tick_road_for_big()
  screen = desk.press(escape)
  expect row(screen, "East") == "East 100 · W░M ↓" and row(screen, "West") == "West 60 · W░M ↓"

  offered = desk.press("o")
  for name in ["East", "West"] {
    expect row(offered, name).contains("?") and not row(offered, name).contains("Canola")
  }
}

test "an old field that doesn't touch that neighbor can be unticked by itself" {
  var desk = tick_road_for_big()
  _ = desk.press(escape)
  screen = desk.press("{up}{left}n{down} {escape}")
  expect row(screen, "East") == "East 100 · W░M ↓" and row(screen, "West") == "West 60 · WCM ↓"
  expect desk.app.farm.neighbors_of(at(big, 2028)) == [road]
}

test "a neighbor that's ticked for a joined field outlasts taking the join back" {
  var desk = tick_road_for_big()
  _ = desk.press(escape)
  _ = desk.press("xy")
  for year in 2027..=2028 {
    for field in [east, west] { expect desk.app.farm.neighbors_of(at(field, year)) == [road] }
  }

  _ = desk.press("uu")
  expect desk.app.farm == joined_farm() and desk.app.farm.borders.is_empty()
}

test "a tick reaches back through a split and a join, and doesn't make the old fields touch" {
  var farm = joined_farm()
  (top, bottom) = farm.split(at(big, 2030), "Top", 50, "Bottom")
  var desk = Desk(farm)
  desk.app.go_to(at(top, 2030))
  expect desk.press("n{down} ").contains(got_it_too)
  expect farm.fields.keys().filter(id => desk.app.farm.are_neighbors(id, road))
    == [east, west, big, top]

  _ = desk.press("{up} ")
  expect not desk.app.farm.are_neighbors(top, bottom)
  _ = desk.press(" ")
  expect desk.app.farm.are_neighbors(top, bottom) and not desk.app.farm.are_neighbors(east, west)
  expect desk.app.notice is none
}

test "a part gets a border that its whole doesn't, if both ticked fields were made from the whole" {
  var farm = joined_farm()
  (near, far) = farm.split(at(road, 2028), "Near", 40, "Far")
  bigger = farm.join(at(big, 2029), near, "Bigger")
  (top, bottom) = farm.split(at(bigger, 2030), "Top", 50, "Bottom")
  rest = farm.join(at(bottom, 2031), far, "Rest")
  farm.remove_border(top, rest)
  farm.add_border(top, rest)
  expect farm.neighbors_of(at(big, 2028)) == [far]
  for field in [east, west, road] { expect farm.neighbors_of(at(field, 2027)).is_empty() }
}

test "a tick that reaches back through a join says so, from either side, and an untick doesn't" {
  var desk = Desk(joined_farm())
  desk.app.go_to(at(each(big, road), 2028))
  expect desk.press("n ").contains(got_it_too)
  expect not desk.press(" ").contains("got it too")
  expect desk.press(" ").contains(got_it_too)
}

test "a tick that reaches no field from before a join has no message" {
  var farm = joined_farm()
  (near, _) = farm.split(at(road, 2027), "Near", 40, "Far")
  var desk = Desk(farm)
  desk.app.toggle_border(near, east)
  expect desk.app.farm.are_neighbors(road, big) and desk.app.notice is none
}

test "the message names the old fields that have a row, however the joins were chained" {
  var farm = joined_farm()
  all = farm.join(at(big, 2028), road, "All")
  lease = farm.add_field("Lease", 40)
  var desk = Desk(farm)
  desk.app.toggle_border(all, lease)
  expect desk.press("").contains("East, West and Road got it too.")
}

// North and Creek are joined first, so that there's always a joined field.
test "an old field that was joined never gets a neighbor without being named" (
  changes: Changes,
  picks: (Pick, Pick),
  year: Season,
) {
  before = farm_after([Change.join(0, 2, 2026)] + changes)
  farmed = before.fields.keys().filter(id => before.has_cell(at(id, year)))
  if farmed.is_empty() { return }
  (a, b) = (farmed[picks.0 % farmed.size], farmed[picks.1 % farmed.size])
  if a == b { return }

  var after = copy before
  after.add_border(a, b)
  named = after.reached_through_join(a, b)
  for _, joined in before.fields {
    if joined.sources.size < 2 or joined.since is some(first) and first > year { continue }
    for id in joined.sources {
      for season in 2024..year {
        if after.neighbors_of(at(id, season)) != before.neighbors_of(at(id, season)) {
          expect named.has(id)
        }
      }
    }
  }
}
