import ./fixtures { at, canola, creek, north, peas, small_farm, south, wheat }

test "the plan is six years long" {
  farm = small_farm()
  expect farm.is_in_plan(2027) and farm.is_in_plan(2032)
  expect not farm.is_in_plan(2026) and not farm.is_in_plan(2033)
}

test "a sown crop stays until its mark is taken off" {
  var farm = small_farm()
  expect farm.set_sown(at(north, 2027), true) fails :nothing_planted

  farm.plant(at(north, 2027), wheat)
  farm.set_sown(at(north, 2027), true)
  expect farm.plant(at(north, 2027), peas) fails :already_sown
  expect farm.plant(at(north, 2027), none) fails :already_sown

  farm.set_sown(at(north, 2027), false)
  farm.plant(at(north, 2027), none)
  expect farm.planting_at(at(north, 2027)) is none
}

test "history counts as sown, and can still be corrected" {
  var farm = small_farm()
  expect farm.is_sown(at(north, 2026))
  farm.plant(at(north, 2026), wheat)
  farm.plant(at(north, 2026), peas)
  expect farm.planting_at(at(north, 2026))?.crop == peas
  expect farm.set_sown(at(north, 2026), false) fails :is_history
}

test "a crop that was ever grown can't be removed" {
  var farm = small_farm()
  farm.plant(at(north, 1990), canola)
  expect farm.remove_crop(canola) fails :crop_in_use
  farm.remove_crop(peas)
  expect not farm.rules.crops.has(peas)
}

test "new shapes are listed below their sources" {
  var farm = small_farm()
  (east, rest) = farm.split(at(north, 2028), "East", 30, "Rest")
  (middle, west) = farm.split(at(rest, 2028), "Middle", 30, "West")
  joined = farm.join(at(east, 2030), south, "Big")
  expect farm.listed_fields() == [north, east, middle, west, south, joined, creek]
}
