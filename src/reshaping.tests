import ./fixtures { at, canola, creek, north, peas, small_farm, south, wheat }

test "both parts of a split carry on with the plan, and with the neighbors" {
  var farm = small_farm()
  farm.plant(at(north, 2028), canola)
  farm.plant(at(north, 2029), wheat)
  farm.set_sown(at(north, 2029), true)
  (east, west) = farm.split(at(north, 2029), "East", 30.25, "West")

  expect farm.fields[east].acres == 30.25 and farm.fields[west].acres == 69.75
  expect farm.planting_at(at(north, 2028))?.crop == canola
  for part in [east, west] {
    expect farm.planting_at(at(part, 2029)) == Planting { crop: wheat, is_sown: true }
    expect farm.are_neighbors(part, south) and not farm.are_neighbors(part, creek)
    expect farm.plant(at(part, 2028), peas) fails :no_such_season
  }

  expect farm.are_neighbors(east, west)
  expect farm.plant(at(north, 2029), peas) fails :no_such_season
}

test "a split needs land for both parts, and a field that isn't split already" {
  var farm = small_farm()
  expect farm.split(at(north, 2029), "East", 100, "West") fails :part_too_large
  _ = farm.split(at(north, 2029), "East", 99.99, "West")
  expect farm.split(at(north, 2028), "Top", 10, "Bottom") fails :reshaped_later
  expect farm.split(at(north, 2029), "Top", 10, "Bottom") fails :no_such_season
}

test "a join keeps the seasons on which both plans agree" {
  var farm = small_farm()
  for field in [north, creek] { farm.plant(at(field, 2029), wheat) }
  farm.set_sown(at(creek, 2029), true)
  farm.plant(at(north, 2030), peas)
  farm.plant(at(creek, 2030), canola)
  joined = farm.join(at(north, 2029), creek, "Big")

  expect farm.fields[joined].acres == 140 and farm.are_neighbors(joined, south)
  expect farm.planting_at(at(joined, 2029)) == Planting { crop: wheat, is_sown: true }
  expect farm.planting_at(at(joined, 2030)) is none
}

test "a join never erases a crop that's in the ground" {
  var farm = small_farm()
  farm.plant(at(south, 2026), canola)
  expect farm.join(at(north, 2026), south, "Big") fails :sown_apart

  farm.plant(at(north, 2027), wheat)
  farm.set_sown(at(north, 2027), true)
  expect farm.join(at(north, 2027), south, "Big") fails :sown_apart
  expect farm.join(at(north, 2028), north, "Big") fails :same_field
}

test "splits and joins are taken back from the latest" {
  var farm = small_farm()
  (east, west) = farm.split(at(north, 2028), "East", 30, "West")
  joined = farm.join(at(east, 2030), creek, "Big")
  for field in [north, west, creek] { expect farm.remove_field(field) fails :reshaped_later }

  farm.remove_field(joined)
  farm.remove_field(west)
  expect farm == small_farm()
}

test "a split isn't taken back once a part is sown" {
  var farm = small_farm()
  (east, west) = farm.split(at(north, 2026), "East", 30, "West")
  farm.plant(at(east, 2026), canola)
  expect farm.remove_field(west) fails :sown_since
}
