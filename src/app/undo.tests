import ../desk { Desk, ctrl_r }
import ../drawn { Hundredths, Pick, apply, farm_after }
import ../fixtures { at, canola, north, small_farm, wheat }
import ../units { acres_text }

test "changes are undone and redone one at a time" {
  var desk = Desk(small_farm())
  _ = desk.press("WCCu")
  expect desk.app.farm.planting_at(at(north, 2027))?.crop == wheat
  expect desk.press("uu").contains("nothing to undo") and desk.app.farm == small_farm()

  _ = desk.press(ctrl_r + ctrl_r)
  expect desk.app.farm.planting_at(at(north, 2027))?.crop == canola
  expect desk.press("uM{ctrl_r}").contains("nothing to redo")
}

type Move =
  | change(drawn.Change)
  | correct(Pick, Hundredths)
  | their_save(drawn.Change)
  | undo
  | redo

type Moves = List<Move> where it.size <= 20

fn size_of(farm: Farm, year: Year) -> Acres {
  farm.fields.values().sum(field => {
    if (field.since else 1) <= year < (field.until else 9999) { field.acres } else { Acres(0) }
  })
}

test "an undo names the year that it put out, or else the earliest that's out" {
  var app =
    App.new(farm_after([:split(2, 2028, 4000), :correct(0, 100), :split(3, 2030, 2000)]), 2027)
  for area in [100, 4000] {
    _ = app.change((edit farm) => apply(edit farm, :correct(0, area)))
  }

  app.undo()
  expect app.notice is some(:warning(text)) and text.contains("141 acres in 2029 and 102 in 2030")
  app.undo()
  expect app.notice is some(:warning(text)) and text.contains("200 acres in 2027 and 141 in 2028")
}

// It starts with a split in 2028, and one in 2030.
test "undo and redo warn exactly when they change a year's size and leave two" (moves: Moves) {
  var app = App.new(farm_after([:split(2, 2028, 4000), :split(3, 2030, 2000)]), 2027)
  for move in moves + [:undo, :undo, :undo, :redo, :redo, :redo] {
    before = copy app.farm
    if move is :undo and app.undo_steps.is_empty() { continue }
    if move is :redo and app.redo_steps.is_empty() { continue }

    // Someone else's version is warned of whenever it comes in.
    is_theirs = move is :redo and app.redo_steps.last()?.is_their_save == true
    (app.notice, app.dialog) = (none, none)
    match move {
      :change(change) => _ = app.change((edit farm) => apply(edit farm, change))
      :correct(pick, area) => _ = app.change((edit farm) => apply(edit farm, :correct(pick, area)))
      :their_save(change) => {
        var theirs = copy before
        apply(edit theirs, change)
        app.keep_theirs(theirs)
      }
      :undo => app.undo()
      :redo => app.redo()
    }

    if app.dialog is some(:undo_their_save) { app.undo_their_save() }
    if move is not :undo | :redo { continue }

    var is_resized = false, warnings = List<Text>()
    for year in 2024..=2030 {
      (from, to) = (size_of(app.farm, year - 1), size_of(app.farm, year))
      if to != size_of(before, year) { is_resized = true }
      if from != to {
        warnings.push(
          "The farm has {acres_text(from)} acres in {year - 1} and {acres_text(to)} in {year}."
        )
      }
    }

    if (is_resized or is_theirs) and not warnings.is_empty() {
      expect app.notice is some(:warning(text)) and warnings.any(each => text.contains(each))
    } else {
      expect app.notice is not some(:warning(_))
    }
  }
}
