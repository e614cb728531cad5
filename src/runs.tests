import ./crops { Crop }
import ./desk { Desk, backspace, delete, down, escape, left, right, row, up }
import ./fixtures { at, east, farm_with_amounts, limit, peas, west, wheat }
import ./offers { Offer, UnfitOffer }
import ./sheets
import ./styles

// West had wheat in 2026.
fn two_years_at_most() -> Farm {
  var farm = farm_with_amounts()
  limit(edit farm, wheat, 2)
  farm
}

test "a run counts history and later seasons, and ends at another crop or an empty season" {
  var farm = two_years_at_most()
  farm.plant(at(west, 2028), wheat)
  expect long_run(farm, at(west, 2027), wheat) == Span { first: 2026, last: 2028 }
  expect long_run(farm, at(west, 2029), wheat) is none

  farm.plant(at(west, 2027), peas)
  expect long_run(farm, at(west, 2027), wheat) == Span { first: 2026, last: 2028 }
  expect long_run(farm, at(west, 2029), wheat) is none
}

test "a run counts that crop alone, and not its family" {
  var farm = two_years_at_most()
  durum = farm.add_crop(Crop { name: "Durum", key: 'D', family: "wheat" })
  farm.plant(at(west, 2027), durum)
  farm.plant(at(west, 2028), durum)
  expect long_run(farm, at(west, 2029), each(wheat, durum)) is none
}

test "a run goes through a join, but not from one old field to the other" {
  var farm = two_years_at_most()
  joined = farm.join(at(east, 2028), west, "Big")
  farm.plant(at(joined, 2028), wheat)
  expect long_run(farm, at(west, 2027), wheat) == Span { first: 2026, last: 2028 }
  expect long_run(farm, at(east, 2027), wheat) is none
}

test "a run goes on in any part of a split, but not from one part to the other" {
  var farm = two_years_at_most()
  (top, bottom) = farm.split(at(east, 2028), "Top", 30, "Bottom")
  farm.plant(at(top, 2028), wheat)
  farm.plant(at(bottom, 2029), wheat)
  expect long_run(farm, at(east, 2027), wheat) is none
  farm.plant(at(top, 2029), wheat)
  expect long_run(farm, at(east, 2027), wheat) == Span { first: 2027, last: 2029 }
}

test "a long run is found promptly on land that's split and joined every other year" {
  var farm = two_years_at_most(), field = east
  for year in 1900..=2027 { farm.plant(at(east, year), wheat) }
  for year in 1901..2027 by 2 {
    (top, bottom) = farm.split(at(field, year), "Top", 30, "Bottom")
    field = farm.join(at(top, year + 1), bottom, "East")
  }

  expect long_run(farm, at(east, 1899), wheat) == Span { first: 1899, last: 2027 }
}

test "a run stops at the first year and the last" {
  var farm = two_years_at_most()
  first = each(1, 9997)
  for year in first..first + 3 { farm.plant(at(east, year), wheat) }
  expect long_run(farm, at(east, first), wheat) == Span { first, last: first + 2 }
}

test "a run that's too long is shaded, may be overruled, and is then marked" {
  var desk = Desk(two_years_at_most())
  shaded = desk.press("{down}{right}W")
  expect row(shaded, "West").starts_with("West 60 Wheat ░PF Wheat WPF")
  expect row(shaded, "East").starts_with("East 100 Peas WPF")

  reason = "Wheat may run 2 years in a row: this run is from 2026 to 2028."
  expect desk.press("{left}\r{up}").contains(reason)
  question = desk.press("W")
  expect question.contains("Wheat is ruled out here") and question.contains(reason)

  marked = desk.press("y")
  expect row(marked, "West").starts_with("West 60 Wheat !Wheat !Wheat ░PF WPF")
  expect marked.contains("2 crops break a rule") and marked.contains(reason)
  expect sheets.sheet(desk.app.farm, west).count(line => line.ends_with("! {reason}")) == 2

  _ = desk.press("c\r{down.repeat(7)}{backspace}3\r")
  raised = desk.press(escape)
  expect row(raised, "West").starts_with("West 60 Wheat Wheat Wheat ░PF WPF")
  expect not raised.contains("a rule")
}

test "a run on any of a field's land is shaded and marked, through a join and a split" {
  var farm = two_years_at_most()
  farm.plant(at(west, 2027), wheat)
  farm.plant(at(east, 2027), peas)
  joined = farm.join(at(east, 2028), west, "Big")
  expect row(Desk(farm).press(""), "↳ Big").starts_with("↳ Big 160 ░PF WPF")

  (top, _) = farm.split(at(joined, 2028), "Top", 50, "Low")
  var desk = Desk(farm)
  parts = ["↳ Top", "↳ Low"]
  split = desk.press("")
  expect parts.map(name => row(split, name)).all(line => line.contains("0 ░PF WPF"))
  shortened = desk.press("{down}{left}{delete}")
  expect parts.map(name => row(shortened, name)).all(line => line.contains("0 WPF WPF"))

  desk.app.go_to(at(top, 2028))
  screen = desk.press("W{right}Wy")
  expect row(screen, "West") == "West 60 · !Wheat ↓"
  expect row(screen, "↳ Top").starts_with("↳ Top 50 !Wheat !Wheat ░PF")
  expect row(screen, "↳ Low").starts_with("↳ Low 110 WPF WPF")
  expect screen.contains("3 crops break a rule")
}

test "an offer that would make a run too long isn't taken" {
  var farm = two_years_at_most()
  offered = [2027, 2028].map(year => Offer { cell: at(west, year), crop: wheat })
  expect offers.take_offers(edit farm, offered) fails UnfitOffer { .. }
  expect farm.planting_at(at(west, 2028)) is none
}

test "only a crop of the run itself has ruled the cell out" {
  var farm = two_years_at_most()
  joined = farm.join(at(east, 2027), west, "Big")
  for cell in [at(east, 2026), at(west, 2025), at(west, 2023)] { farm.plant(cell, wheat) }
  expect [at(west, 2026), at(west, 2025), at(west, 2023), at(east, 2026)].map(
    other => is_in_long_run(farm, at(joined, 2027), wheat, other)
  ) == [true, true, false, false]
}

test "the shade is red while the cursor is on a crop of the run" {
  var desk = Desk(two_years_at_most())
  _ = desk.press("{down}{right}W")
  expect red_shades(edit desk) == 1
  _ = desk.press(right)
  expect red_shades(edit desk) == 0
}

fn red_shades(edit desk: Desk) -> Int {
  desk.frame().runs().sum(line => line.count(run => run.text == "░" and run.style == styles.alarm))
}
