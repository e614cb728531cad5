// The dialogs for choosing one cell's crop.
import unicode
import extra/term_ui as ui
import ./app { App }
import ./crops { CropId }
import ./farm { Cell, Farm }
import ./margins
import ./parts
import ./rotation
import ./styles
import ./units { acres_text, gain_text }
import ./wording

// A crop's own key chooses it.
pub fn crop_shortcuts(edit app: App, cell: Cell) {
  for (id, key) in app.farm.rules.crops.map((id, crop) => (id, crop.key)) {
    if ui.is_pressed(:char(key)) { app.choose(cell, id) }
  }
}

// No rule applies to history.
fn reasons(farm: Farm, cell: Cell, crop: CropId) -> List<Text> {
  if farm.is_sown(cell) { return [] }
  rotation.objections(farm, cell, crop).map(found => wording.objection(farm, cell, crop, found))
}

// Says what the year would have of this crop, and what the field would earn.
fn outlook(app: App, cell: Cell, crop: CropId) -> Text {
  acres = acres_text(app.total_with(cell, crop))
  need = if app.farm.rules.crops[crop].need is some(needed) {
    " of {acres_text(needed)} needed"
  } else {
    ""
  }

  "{wording.margin(app.farm, cell, crop).pad_start(10)}   makes {acres} acres{need}"
}

// Says what the crop would do for the next season's crops on that land, if anything.
fn next_season(farm: Farm, cell: Cell, crop: CropId) -> Text? {
  added = margins.added_to_next_season(farm, cell, crop)
  if added == 0 { return none }
  "It would add {gain_text(added)} to {cell.year + 1}, compared with an empty cell."
}

pub fn pick_crop(edit app: App, cell: Cell) {
  ids = app.farm.rules.crops.keys()
  current = ids.find_where(id => app.farm.planting_at(cell)?.crop == id)
    else ids.find_where(id => reasons(app.farm, cell, id).is_empty())
    else 0

  title = "{app.farm.fields[cell.field].name} in {cell.year}"
  parts.list_dialog("pick", title, current, (edit selected) => {
    height = ui.Length.fixed(parts.visible_rows(ids.size))
    selected =
      ui.list("crops", ids.size, selected, height: height, row => { crop_row(app, cell, ids[row]) })

    ui.column(height: :fixed(4), () => {
      if next_season(app.farm, cell, ids[selected]) is some(effect) { ui.label(effect) }
      ui.text(reasons(app.farm, cell, ids[selected]).join("\n"), style: styles.caution)
    })

    parts.hint("Enter or a crop's key chooses  Esc cancel")
    crop_shortcuts(edit app, cell)
    if ui.is_pressed(:enter) { app.choose(cell, ids[selected]) }
    if ui.is_pressed(:escape) { app.dialog = none }
  })
}

fn crop_row(app: App, cell: Cell, id: CropId) {
  farm = app.farm
  crop = farm.rules.crops[id]
  name = unicode.fit(crop.name, 18)
  if reasons(farm, cell, id).is_empty() {
    ui.label("{crop.key} {name}{outlook(app, cell, id)}", style: styles.of_crop(farm.rules, id))
  } else {
    ui.label("{crop.key} {name}{styles.shade_mark.repeat(10)}   ruled out", style: styles.muted)
  }
}

pub fn overrule(edit app: App, cell: Cell, crop: CropId) {
  question = "{app.farm.rules.crops[crop].name} is ruled out here"
  if parts.confirm(edit app, question, reasons(app.farm, cell, crop), "plant it anyway") {
    app.plant(cell, crop)
  }
}
