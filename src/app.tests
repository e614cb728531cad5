import ./drawn { Changes, apply, farm_after }
import ./units { Acres, acres_text }

// In hundredths of an acre, from the year before.
fn growth_in(farm: Farm, year: Year) -> Int {
  farm.fields.values().sum(field => {
    (if field.since == year { field.acres.units } else { 0 })
      - if field.until == year { field.acres.units } else { 0 }
  })
}

// It starts with North split in three, where the field between the two splits has no row.
test "a change warns exactly when it makes acres appear or vanish between years" (
  changes: Changes,
) {
  var app = App.new(farm_after([:split(2, 2028, 4000), :split(0, 2028, 2000)]), 2027)
  for change in changes {
    before = copy app.farm
    app.notice = none
    _ = app.change((edit farm) => apply(edit farm, change))

    var is_newly_uneven = false
    for year in 2025..=2030 {
      growth = growth_in(app.farm, year)
      if growth != 0 and growth != growth_in(before, year) { is_newly_uneven = true }
    }

    expect (app.notice is some(:warning(_))) == is_newly_uneven
  }
}

// It starts with a split in 2030, and then one in 2026, so the fields aren't in their years' order.
test "a farm opens as it is, with a warning for the first year in which its size changes" (
  changes: Changes,
) {
  farm = farm_after([drawn.Change.split(2, 2030, 4000), :split(2, 2026, 2000)] + changes)
  size = farm.fields.values().sum(field => if field.since is none { field.acres.units } else { 0 })
  var expected: Notice? = none
  for year in 2025..=2030 {
    growth = growth_in(farm, year)
    if growth == 0 { continue }
    (from, to) = (acres_text(Acres.units(size)), acres_text(Acres.units(size + growth)))
    expected = :warning(
      "The farm has {from} acres in {year - 1} and {to} in {year}. Correct the other fields of that split or join too."
    )
    break
  }

  app = App.new(farm, 2027, farm)
  expect app.notice == expected and not app.needs_saving()
}

test "a farm whose size changes twice opens with a warning for the earlier year" {
  farm =
    farm_after([:split(2, 2030, 4000), :correct(0, 100), :split(2, 2026, 2000), :correct(0, 100)])
  expect App.new(farm, 2027).notice is some(:warning(text))
    and text.starts_with("The farm has 200 acres in 2025 and 181 in 2026.")
}
