import ./drawn { Change, Changes, Pick, apply, farm_after }
import ./fixtures { at, canola, creek, north, peas, small_farm, south, wheat }

test "the plan is six years long" {
  farm = small_farm()
  expect farm.is_in_plan(2027) and farm.is_in_plan(2032)
  expect not farm.is_in_plan(2026) and not farm.is_in_plan(2033)
}

test "a sown crop stays until its mark is taken off" {
  var farm = small_farm()
  expect farm.set_sown(at(north, 2027), true) fails :nothing_planted

  farm.plant(at(north, 2027), wheat)
  farm.set_sown(at(north, 2027), true)
  expect farm.plant(at(north, 2027), peas) fails :already_sown
  expect farm.plant(at(north, 2027), none) fails :already_sown

  farm.set_sown(at(north, 2027), false)
  farm.plant(at(north, 2027), none)
  expect farm.planting_at(at(north, 2027)) is none
}

test "history counts as sown, and can still be corrected" {
  var farm = small_farm()
  expect farm.is_sown(at(north, 2026))
  farm.plant(at(north, 2026), wheat)
  farm.plant(at(north, 2026), peas)
  expect farm.planting_at(at(north, 2026))?.crop == peas
  expect farm.set_sown(at(north, 2026), false) fails :is_history
}

test "a crop that was ever grown can't be removed" {
  var farm = small_farm()
  farm.plant(at(north, 1990), canola)
  expect farm.remove_crop(canola) fails :crop_in_use
  farm.remove_crop(peas)
  expect not farm.rules.crops.has(peas)
}

test "a border is seen from both sides" {
  var farm = small_farm()
  expect farm.are_neighbors(south, north) and not farm.are_neighbors(north, creek)
  farm.remove_border(south, north)
  expect not farm.are_neighbors(north, south)
}

test "both parts of a split carry on with the plan, and with the neighbors" {
  var farm = small_farm()
  farm.plant(at(north, 2028), canola)
  farm.plant(at(north, 2029), wheat)
  farm.set_sown(at(north, 2029), true)
  (east, west) = farm.split(at(north, 2029), "East", 30.25, "West")

  expect farm.fields[east].acres == 30.25 and farm.fields[west].acres == 69.75
  expect farm.planting_at(at(north, 2028))?.crop == canola
  for part in [east, west] {
    expect farm.planting_at(at(part, 2029)) == Planting { crop: wheat, is_sown: true }
    expect farm.are_neighbors(part, south) and not farm.are_neighbors(part, creek)
    expect farm.plant(at(part, 2028), peas) fails :no_such_season
  }

  expect farm.are_neighbors(east, west)
  expect farm.plant(at(north, 2029), peas) fails :no_such_season
}

test "a split needs land for both parts, and a field that isn't split already" {
  var farm = small_farm()
  expect farm.split(at(north, 2029), "East", 100, "West") fails :part_too_large
  _ = farm.split(at(north, 2029), "East", 99.99, "West")
  expect farm.split(at(north, 2028), "Top", 10, "Bottom") fails :reshaped_later
  expect farm.split(at(north, 2029), "Top", 10, "Bottom") fails :no_such_season
}

test "a join keeps the seasons on which both plans agree" {
  var farm = small_farm()
  for field in [north, creek] { farm.plant(at(field, 2029), wheat) }
  farm.set_sown(at(creek, 2029), true)
  farm.plant(at(north, 2030), peas)
  farm.plant(at(creek, 2030), canola)
  joined = farm.join(at(north, 2029), creek, "Big")

  expect farm.fields[joined].acres == 140 and farm.are_neighbors(joined, south)
  expect farm.planting_at(at(joined, 2029)) == Planting { crop: wheat, is_sown: true }
  expect farm.planting_at(at(joined, 2030)) is none
}

test "a join never erases a crop that's in the ground" {
  var farm = small_farm()
  farm.plant(at(south, 2026), canola)
  expect farm.join(at(north, 2026), south, "Big") fails :sown_apart

  farm.plant(at(north, 2027), wheat)
  farm.set_sown(at(north, 2027), true)
  expect farm.join(at(north, 2027), south, "Big") fails :sown_apart
  expect farm.join(at(north, 2028), north, "Big") fails :same_field
}

test "a border that's added later reaches the parts too" {
  var farm = small_farm()
  (east, _) = farm.split(at(north, 2029), "East", 30, "West")
  farm.add_border(creek, north)
  expect farm.are_neighbors(east, creek)
}

// Makes the change, and if it's a tick, notes each pair that both of its fields were made from.
fn apply_noting_shared(edit farm: Farm, change: Change, edit shared: Set<(FieldId, FieldId)>) {
  if change is :tick(a, b) {
    ticked = [drawn.field(farm, a), drawn.field(farm, b)]
    land = farm.fields.keys().filter(id => ticked.all(each => farm.holds_land_of(each, id)))
    for first in land { shared.extend(land.map(second => (first, second))) }
  }

  apply(edit farm, change)
}

// North is split first, so that there's always a part. At the end, each pair is ticked or unticked.
// The one exception is that a tick adds no border between two fields that both were made from.
test "whatever borders a part of a split borders the field that was split" (
  changes: Changes,
  pairs: List<(Pick, Pick)>,
) {
  var farm = farm_after([:split(2, 2028, 2500)]), shared = Set<(FieldId, FieldId)>()
  for change in changes { apply_noting_shared(edit farm, change, edit shared) }
  for (a, b) in pairs {
    before = copy farm
    apply_noting_shared(edit farm, :tick(a, b), edit shared)
    if farm == before { apply(edit farm, :untick(a, b)) }
  }

  for part, field in farm.fields {
    [whole] = field.sources else continue
    for other, _ in farm.fields {
      is_other_land = not farm.holds_land_of(other, whole) and not farm.holds_land_of(whole, other)
      if is_other_land and farm.are_neighbors(part, other) {
        expect farm.are_neighbors(whole, other)
          or shared.any(pair => pair.0 == whole and farm.holds_land_of(other, pair.1))
      }
    }
  }
}

test "splits and joins are taken back from the latest" {
  var farm = small_farm()
  (east, west) = farm.split(at(north, 2028), "East", 30, "West")
  joined = farm.join(at(east, 2030), creek, "Big")
  for field in [north, west, creek] { expect farm.remove_field(field) fails :reshaped_later }

  farm.remove_field(joined)
  farm.remove_field(west)
  expect farm == small_farm()
}

test "taking back a split keeps a part's new neighbor, and drops its unticks and corrections" {
  var farm = small_farm(), expected = small_farm()
  (east, west) = farm.split(at(north, 2028), "East", 30, "West")
  farm.add_border(east, creek)
  for part in [east, west] { farm.remove_border(part, south) }
  farm.correct_field(east, "East", 35)
  farm.remove_field(east)
  expected.add_border(north, creek)
  expect farm == expected
}

test "a tick for one part doesn't reach the other, and an untick doesn't reach the whole" {
  var farm = small_farm()
  (east, west) = farm.split(at(north, 2028), "East", 30, "West")
  farm.add_border(east, creek)
  farm.remove_border(east, south)
  expect farm.neighbors_of(at(east, 2028)) == [creek, west]
  expect farm.neighbors_of(at(west, 2028)) == [south, east]
  expect farm.neighbors_of(at(north, 2027)) == [south, creek]
}

test "a joined field lies within another only if all of its land does" {
  var farm = small_farm()
  (east, west) = farm.split(at(north, 2028), "East", 30, "West")
  rejoined = farm.join(at(east, 2029), west, "North")
  big = farm.join(at(rejoined, 2030), creek, "Big")
  expect farm.fields.keys().filter(id => farm.lies_within(rejoined, id)) == [north, rejoined]
  expect farm.fields.keys().filter(id => farm.lies_within(big, id)) == [big]

  // The border with South may be along Creek's land.
  farm.remove_border(north, south)
  expect farm.are_neighbors(big, south) and not farm.are_neighbors(rejoined, south)
}

test "a split isn't taken back once a part is sown" {
  var farm = small_farm()
  (east, west) = farm.split(at(north, 2026), "East", 30, "West")
  farm.plant(at(east, 2026), canola)
  expect farm.remove_field(west) fails :sown_since
}

test "a new field doesn't inherit the borders of one that was removed" {
  var farm = small_farm()
  farm.remove_field(north)
  added = farm.add_field("Lease", 10)
  expect not farm.are_neighbors(added, south)
}

test "new shapes are listed below their sources" {
  var farm = small_farm()
  (east, rest) = farm.split(at(north, 2028), "East", 30, "Rest")
  (middle, west) = farm.split(at(rest, 2028), "Middle", 30, "West")
  joined = farm.join(at(east, 2030), south, "Big")
  expect farm.listed_fields() == [north, east, middle, west, south, joined, creek]
}
