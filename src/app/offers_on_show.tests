import ../crops { Crop }
import ../desk { Desk, backspace, ctrl_r, delete, down, erase, escape, left, right, row }
import ../fixtures {
  at, barley, creek, east, fallow, farm_with_amounts, limit, mustard, north, peas, small_farm,
  south, two_field_farm, west, wheat,
}

const to_west_2029 = "{down}{right}{right}"

// Showing offers, and taking them

test "offers are shown and totaled, and change nothing until they're taken" {
  var desk = Desk(small_farm())
  screen = desk.press("o")
  expect row(screen, "North").count("?") == 6 and row(screen, "Empty") == "Empty 200 · · · · · ·"
  expect desk.app.farm == small_farm()
  expect not row(desk.press("o"), "North").contains("?")
}

test "one offer is taken, and then the rest, around what's sown and chosen" {
  var desk = Desk(small_farm())
  _ = desk.press("Bs{down}Mo")
  expect desk.press("a").contains("There's no offer for this cell.")

  _ = desk.press(down)
  offer = desk.app.offer_at(at(creek, 2027)) else panic("Creek is empty")
  expect row(desk.press("a"), "Creek").count("?") == 5
  expect desk.app.farm.planting_at(offer.cell)?.crop == offer.crop

  expect desk.press("e").contains("Took 15 offers.")
  farm = desk.app.farm
  expect offers.open_cells(farm).is_empty() and rotation.rule_breaking_cells(farm).is_empty()
  expect farm.planting_at(at(north, 2027))?.crop == barley and farm.is_sown(at(north, 2027))
  expect farm.planting_at(at(south, 2027))?.crop == mustard
  expect desk.press("o").contains("The plan has no empty cells.")
}

test "the totals count what the offers on show do for a crop that's sown" {
  var farm = farm_with_amounts()
  farm.remove_field(east)
  farm.plant(at(west, 2028), wheat)
  farm.set_sown(at(west, 2028), true)
  var desk = Desk(farm)
  screen = desk.press("o")
  expect row(screen, "West").starts_with("West 60 Wheat ?Peas •Wheat")
  expect row(screen, "Margin").starts_with("Margin $12,000 $7,200 $14,700")
  expect desk.press("{right}y").contains("+$2,700 of that margin")
}

test "it says how many cells it couldn't fill" {
  var farm = small_farm()
  for crop in [wheat, barley, mustard, peas] { farm.remove_crop(crop) }
  expect Desk(farm).press("o").contains("Found no crop within your rules for 12 empty cells.")
}

// Changing the farm while they're on show

test "every cell of the two-field farm is offered wheat" {
  expect row(Desk.with_offers(two_field_farm()).press(""), "Margin")
    == "Margin $24,000 $36,500 $32,000 $32,000 $32,000 $32,000 $32,000"
}

test "a crop takes the place of its cell's offer, and the rest are totaled and taken" {
  var desk = Desk.with_offers(two_field_farm())
  screen = desk.press("{to_west_2029}P")
  margins = "Margin $24,000 $36,500 $32,000 $27,200 $34,700 $32,000 $32,000"
  expect row(screen, "West") == "West 60 Wheat ?Wheat ?Wheat Peas ?Wheat ?Wheat ?Wheat"
  expect screen.count("?Wheat") == 11 and row(screen, "Margin") == margins

  page = desk.press("{right}y")
  expect page.contains("2030, with the offers")
  expect page.contains("+$2,700 of that margin comes from the crops before.")
  _ = desk.press(escape)

  taken = desk.press("e")
  expect taken.contains("Took 11 offers.") and row(taken, "Margin") == margins
  undone = desk.press("u")
  expect row(undone, "East") == "East 100 Peas W░F W░F W░F WPF WPF WPF"
  expect row(undone, "West") == "West 60 Wheat W░F W░F Peas W░F W░F W░F"
}

test "choosing from the list, marking and emptying leave the other offers, and add none" {
  var desk = Desk.with_offers(two_field_farm())
  _ = desk.press("\r")
  expect row(desk.press("{down}{down}\r"), "Margin").starts_with("Margin $24,000 $8,000 ")
  sown = desk.press("s")
  expect row(sown, "East").starts_with("East 100 Peas •Fallow ") and sown.count("?Wheat") == 11

  emptied = desk.press("s{delete}")
  expect row(emptied, "East").starts_with("East 100 Peas W░F ") and emptied.count("?Wheat") == 11
  expect row(emptied, "Empty") == "Empty · 100 · · · · ·"
  expect row(emptied, "Margin").starts_with("Margin $24,000 $12,000 ")
  expect desk.press("oo").count("?Wheat") == 12
}

test "turning an offer down leaves nothing to save, undo or take" {
  var desk = Desk.with_offers(two_field_farm())
  screen = desk.press(right.repeat(3) + each(delete, backspace))
  expect row(screen, "East") == "East 100 Peas ?Wheat ?Wheat ?Wheat WPF ?Wheat ?Wheat"
  expect row(screen, "Empty") == "Empty · · · · 100 · ·"
  expect row(screen, "Margin") == "Margin $24,000 $36,500 $32,000 $32,000 $12,000 $32,000 $32,000"
  expect desk.app.farm == two_field_farm() and not desk.app.needs_saving()
  expect desk.press("a").contains("There's no offer for this cell.")
  expect desk.press("u").contains("There's nothing to undo.")
  expect desk.press("e").contains("Took 11 offers.")
  expect desk.app.farm.planting_at(at(east, 2030)) is none
}

test "turning an offer down leaves a change to redo" {
  var desk = Desk(two_field_farm())
  expect row(desk.press("Fuo{delete}{ctrl_r}"), "East").starts_with("East 100 Peas Fallow W░F")
}

test "a change to history leaves the offers, and counts in their margins" {
  screen = Desk.with_offers(two_field_farm()).press("{down}{left}P")
  expect screen.count("?Wheat") == 12
  expect row(screen, "Margin").starts_with("Margin $19,200 $39,200 ")
}

test "the offers stay whether or not a rule is overruled" {
  var desk = Desk.with_offers(two_field_farm())
  expect desk.press("{right}P").contains("Peas is ruled out here")
  expect desk.press(escape).count("?Wheat") == 12
  _ = desk.press("P")
  screen = desk.press("y")
  expect row(screen, "East").starts_with("East 100 Peas ?Wheat !Peas ")
  expect screen.count("?Wheat") == 11
  expect row(screen, "Margin").starts_with("Margin $24,000 $36,500 $24,000 $36,500 ")
}

test "a change that's refused leaves the offers" {
  var desk = Desk.with_offers(two_field_farm())
  unplanted = desk.press("s")
  expect unplanted.contains("no crop here to mark") and unplanted.count("?Wheat") == 12
  sown = desk.press("Fs" + each("W", delete))
  expect sown.contains("That's already sown.") and sown.count("?Wheat") == 11
}

test "undo, a split, an amount and moving the plan on each withdraw every offer" {
  var desk = Desk.with_offers(two_field_farm())
  expect desk.press("{to_west_2029}Pu").count("?Wheat") == 0 and desk.app.farm == two_field_farm()

  desk.app.go_to(at(east, 2030))
  expect desk.press("o").count("?Wheat") == 12
  _ = desk.press(each("/\r40\r\r", "r\t\t{down}\r{erase}50\r", ">"))
  expect desk.app.farm != two_field_farm() and desk.app.proposal is none
}

test "any change that isn't to a cell withdraws the offers" {
  var desk = Desk(small_farm())
  keys = each("u", ctrl_r, ">", "fLease\r20\r", "i\r7\r", "xy", "{down}/\r15\r\r", "{down}+\r\r")
  expect desk.press("WsuoW").contains("The totals count the offers.")
  expect desk.press(keys + "e").contains("Press o for offers first.")
}

test "once no offer is left, it's as if they were hidden" {
  var desk = Desk.with_offers(two_field_farm())
  but_the_last = "a{right}".repeat(6) + down + "a{left}".repeat(5)
  expect desk.press(but_the_last).contains("The totals count the offers.")
  screen = desk.press(each("F", delete))
  expect screen.contains("o offers") and not screen.contains("The totals count the offers.")
  page = desk.press("y")
  expect page.contains("Whole farm") and not page.contains("with the offers")
  _ = desk.press(escape)
  expect desk.press("e").contains("Press o for offers first.")
}

// An offer that a change rules out

test "an offer that may not be next to the new crop, or follow it, is withdrawn for good" {
  var farm = two_field_farm()
  farm.add_border(east, west)
  farm.set_may_be_neighbors(wheat, fallow, false)
  farm.set_may_follow(fallow, wheat, false)
  var desk = Desk.with_offers(farm)
  screen = desk.press("{to_west_2029}F")
  expect screen.contains("Withdrew 2 offers that would now break a rule.")
  expect row(screen, "East") == "East 100 Peas ?Wheat ?Wheat ░░F ?Wheat ?Wheat ?Wheat"
  expect row(screen, "West") == "West 60 Wheat ?Wheat ?Wheat Fallow ░PF ?Wheat ?Wheat"
  expect row(screen, "Empty") == "Empty · · · 100 60 · ·"

  emptied = desk.press(delete)
  expect emptied.count("?Wheat") == 9 and not emptied.contains("Withdrew")
  expect desk.press("e").contains("Took 9 offers.")
}

test "a crop in history withdraws the offers within its family's waiting period" {
  var farm = two_field_farm()
  farm.remove_field(east)
  farm.replace_crop(peas, Crop { ..farm.rules.crops[peas], margin: 900 })
  var desk = Desk(farm)
  expect row(desk.press("o"), "West") == "West 60 Wheat ?Peas ?Wheat ?Wheat ?Wheat ?Peas ?Wheat"
  screen = desk.press("{left}P")
  expect row(screen, "West") == "West 60 Peas W░F ?Wheat ?Wheat ?Wheat ?Peas ?Wheat"
  expect screen.contains("Withdrew 1 offer that would now break a rule.")
}

// Each of the other offers would fit by itself.
test "offers that would make too long a run with the new crop lose their later year" {
  var farm = two_field_farm()
  farm.remove_field(east)
  limit(edit farm, wheat, 3)
  farm.plant(at(west, 2026), none)
  farm.plant(at(west, 2029), fallow)
  var desk = Desk(farm)
  expect row(desk.press("o"), "West") == "West 60 · ?Wheat ?Wheat Fallow ?Wheat ?Wheat ?Wheat"
  screen = desk.press("{right}{right}W")
  expect row(screen, "West") == "West 60 · ?Wheat ?Wheat Wheat WPF ?Wheat ?Wheat"
  expect desk.press("e").contains("Took 4 offers.")
  expect rotation.rule_breaking_cells(desk.app.farm).is_empty()
}

test "a change that rules out the last offer leaves them hidden" {
  var farm = two_field_farm()
  farm.set_may_follow(fallow, wheat, false)
  var desk = Desk.with_offers(farm)
  _ = desk.press("{delete}{right}".repeat(6) + down + "{left}{delete}".repeat(5))
  desk.app.go_to(at(west, 2031))
  expect desk.press("F").contains("Withdrew 1 offer ")
  expect desk.press("e").contains("Press o for offers first.")
}
