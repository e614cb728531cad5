import ./drawn { Pick, Wheatland }
import ./fixtures { small_farm_crops }
import ./offers

type Tries = List<(u8, Pick)> where it.size <= 40

test "the runs that it keeps are those of the farm, after any crops are tried" (
  start: Wheatland,
  tries: Tries,
) {
  var farm = start.farm()
  cells = offers.open_cells(farm)
  if cells.is_empty() { return }
  var plots = Plots(farm, cells)
  for (choice, pick) in tries {
    // Most are wheat.
    crop: Size? = match pick {
      0 => none
      1 => 1
      else => 0
    }

    plots.set(choice % cells.size, crop)
    farm.plant(cells[choice % cells.size], crop.map(position => small_farm_crops[position]))
  }

  for at, cell in cells {
    for crop in 0..2 {
      expect (plots.overruns(at, crop) > 0)
        == (runs.long_run(farm, cell, small_farm_crops[crop]) is not none)
    }
  }
}
