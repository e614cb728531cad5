import ./fixtures { peas, wheat }

fn two_crops() -> Rulebook {
  var rules = Rulebook.new()
  rules.put(wheat, Crop { name: "Wheat", key: 'W', family: "cereal" })
  rules.put(peas, Crop { name: "Peas", key: 'P', family: "legume" })
  rules
}

expect Harvest { first: 30, last: 32 }.weeks() == [30, 31, 32]
expect Harvest { first: 30, last: 30 }.weeks() == [30]
expect Harvest { first: 51, last: 2 }.weeks() == [51, 52, 1, 2]

expect two_crops().with_key('P') == peas and two_crops().with_key('X') is none
expect CropKey.of('w') is none and Family.of("Cereal") is none

test "a rule about following has a direction, and one about neighbors doesn't" {
  var rules = two_crops()
  rules.set_may_follow(wheat, peas, false)
  rules.set_may_be_neighbors(wheat, peas, false)
  expect not rules.may_follow(wheat, peas) and rules.may_follow(peas, wheat)
  expect not rules.may_be_neighbors(peas, wheat)

  rules.set_may_be_neighbors(peas, wheat, true)
  expect rules.may_be_neighbors(wheat, peas)
}

test "a new crop doesn't inherit the rules of one that was removed" {
  var rules = two_crops()
  rules.set_may_follow(wheat, peas, false)
  rules.set_may_be_neighbors(peas, wheat, false)
  rules.set_amount(wheat, peas, 10)
  rules.set_amount(peas, wheat, 45)
  rules.remove(wheat)

  oats = rules.unused_id()
  rules.put(oats, Crop { name: "Oats", key: 'O', family: "cereal" })
  expect rules.may_follow(oats, peas) and rules.may_be_neighbors(oats, peas)
  expect rules.amount(oats, peas) == 0 and rules.amount(peas, oats) == 0
}
