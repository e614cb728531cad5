import ./fixtures { at, canola, creek, mustard, north, peas, small_farm, south, wheat }

test "an offer is taken only for an empty cell of the plan" {
  var farm = small_farm()
  farm.plant(at(north, 2027), wheat)
  farm.plant(at(north, 2028), wheat)
  farm.set_sown(at(north, 2027), true)
  _ = farm.split(at(creek, 2030), "East", 10, "West")

  for cell in [
    at(north, 2027),
    at(north, 2028),
    at(south, 2026),
    at(south, 2033),
    at(creek, 2030),
  ] {
    expect take_offer(edit farm, Offer { cell, crop: peas }) fails UnfitOffer { .. }
  }

  take_offer(edit farm, Offer { cell: at(south, 2027), crop: peas })
  expect farm.planting_at(at(south, 2027))?.crop == peas
}

test "offers that break a rule with each other aren't both taken" {
  var farm = small_farm()
  second = Offer { cell: at(south, 2027), crop: mustard }
  expect take_offers(edit farm, [Offer { cell: at(north, 2027), crop: canola }, second]) fails unfit
    and unfit.offer == second
  expect farm.planting_at(second.cell) is none
}
