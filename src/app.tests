import ./drawn { Changes, apply, farm_after }

// In hundredths of an acre, from the year before.
fn growth_in(farm: Farm, year: Year) -> Int {
  farm.fields.values().sum(field => {
    (if field.since == year { field.acres.units } else { 0 })
      - if field.until == year { field.acres.units } else { 0 }
  })
}

// It starts with North split in three, where the field between the two splits has no row.
test "a change warns exactly when it makes acres appear or vanish between years" (
  changes: Changes,
) {
  var app = App.new(farm_after([:split(2, 2028, 4000), :split(0, 2028, 2000)]), 2027)
  for change in changes {
    before = copy app.farm
    app.notice = none
    _ = app.change((edit farm) => apply(edit farm, change))

    var is_newly_uneven = false
    for year in 2025..=2030 {
      growth = growth_in(app.farm, year)
      if growth != 0 and growth != growth_in(before, year) { is_newly_uneven = true }
    }

    expect (app.notice is some(:warning(_))) == is_newly_uneven
  }
}
