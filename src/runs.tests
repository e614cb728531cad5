import ./crops { Crop }
import ./east_west { east, east_and_west, limit, peas, west, wheat }
import ./fixtures { at }

// West had wheat in 2026.
fn two_years_at_most() -> Farm {
  var farm = east_and_west()
  limit(edit farm, wheat, 2)
  farm
}

test "a run counts history and later seasons, and ends at another crop or an empty season" {
  var farm = two_years_at_most()
  farm.plant(at(west, 2028), wheat)
  expect long_run(farm, at(west, 2027), wheat) == Span { first: 2026, last: 2028 }
  expect long_run(farm, at(west, 2029), wheat) is none

  farm.plant(at(west, 2027), peas)
  expect long_run(farm, at(west, 2027), wheat) == Span { first: 2026, last: 2028 }
  expect long_run(farm, at(west, 2029), wheat) is none
}

test "a run counts that crop alone, and not its family" {
  var farm = two_years_at_most()
  durum = farm.add_crop(Crop { name: "Durum", key: 'D', family: "wheat" })
  farm.plant(at(west, 2027), durum)
  farm.plant(at(west, 2028), durum)
  expect long_run(farm, at(west, 2029), each(wheat, durum)) is none
}

test "a run goes through a join, but not from one old field to the other" {
  var farm = two_years_at_most()
  joined = farm.join(at(east, 2028), west, "Big")
  farm.plant(at(joined, 2028), wheat)
  expect long_run(farm, at(west, 2027), wheat) == Span { first: 2026, last: 2028 }
  expect long_run(farm, at(east, 2027), wheat) is none
}

test "a run goes on in any part of a split, but not from one part to the other" {
  var farm = two_years_at_most()
  (top, bottom) = farm.split(at(east, 2028), "Top", 30, "Bottom")
  farm.plant(at(top, 2028), wheat)
  farm.plant(at(bottom, 2029), wheat)
  expect long_run(farm, at(east, 2027), wheat) is none
  farm.plant(at(top, 2029), wheat)
  expect long_run(farm, at(east, 2027), wheat) == Span { first: 2027, last: 2029 }
}

test "a long run is found promptly on land that's split and joined every other year" {
  var farm = two_years_at_most(), field = east
  for year in 1900..=2027 { farm.plant(at(east, year), wheat) }
  for year in 1901..2027 by 2 {
    (top, bottom) = farm.split(at(field, year), "Top", 30, "Bottom")
    field = farm.join(at(top, year + 1), bottom, "East")
  }

  expect long_run(farm, at(east, 1899), wheat) == Span { first: 1899, last: 2027 }
}

test "a run stops at the first year and the last" {
  var farm = two_years_at_most()
  first = each(1, 9997)
  for year in first..first + 3 { farm.plant(at(east, year), wheat) }
  expect long_run(farm, at(east, first), wheat) == Span { first, last: first + 2 }
}
