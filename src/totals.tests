import ./drawn { Changes, farm_after }
import ./fixtures { at, barley, canola, creek, north, peas, small_farm, south, wheat }
import ./margins

test "a year's acreage, margin and harvest follow its choices" {
  var farm = small_farm()
  farm.plant(at(north, 2027), wheat)
  farm.plant(at(south, 2027), barley)
  farm.plant(at(creek, 2028), peas)

  total = acreage(farm, 2027)
  expect total.of_crop(wheat) == 100 and total.of_crop(canola) == 0 and total.empty == 40
  expect margins.year_earnings(farm, 2027).margin() == 26_000
  expect total.busiest_weeks(farm)
    == [HarvestWeek { week: 31, acres: 110 }, HarvestWeek { week: 30, acres: 50 }]

  expect margins.year_earnings(farm, 2028).margin() == -400
  expect acreage(farm, 2028).busiest_weeks(farm).is_empty()
}

test "land that's split or joined is counted once in every year" {
  var farm = small_farm()
  farm.plant(at(north, 2028), wheat)
  (east, _) = farm.split(at(north, 2028), "East", 33.33, "West")
  _ = farm.join(at(east, 2029), creek, "Big")

  expect acreage(farm, 2027).empty == 200 and acreage(farm, 2029).empty == 200
  expect acreage(farm, 2028).of_crop(wheat) == 100 and acreage(farm, 2028).empty == 100
}

test "spreading a harvest over its weeks loses nothing" {
  var farm = small_farm()
  farm.correct_field(north, "North", 33.33)
  farm.plant(at(north, 2027), wheat)
  expect acreage(farm, 2027).harvest_weeks(farm).sum(each => each.acres) == 33.33
}

expect standing(90, 100) == :close and standing(110, 100) == :close and standing(0, 0) == :close
expect standing(89.99, 100) == :short and standing(110.01, 100) == :over

// A correction may change the size in only some years, as NOTES.md says.
test "the farm is one size in every year, however it's reshaped and taken back" (changes: Changes) {
  farm = farm_after(changes.filter(change => change is not :correct(_, _)))
  added =
    farm.fields.values().filter(field => field.sources.is_empty()).sum(field => field.acres.units)
  for year in 2024..=2031 { expect acreage(farm, year).whole().units == added }
}
