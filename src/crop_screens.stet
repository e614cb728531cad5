// The dialogs for the family's crops.
import extra/term_ui as ui
import ./app { App }
import ./crop_form
import ./crops { Crop, CropId }
import ./form
import ./parts
import ./styles
import ./units { Dollars, acres_text, dollars_text }
import ./wording

const crop_columns = [
  ui.TableColumn { title: "Key", width: :fixed(3) },
  ui.TableColumn { title: "Crop" },
  ui.TableColumn { title: "Family" },
  ui.TableColumn { title: "Away", width: :fixed(8) },
  ui.TableColumn { title: "In a row", width: :fixed(8) },
  ui.TableColumn { title: "Need", width: :fixed(9) },
  ui.TableColumn { title: "An acre", width: :fixed(9) },
  ui.TableColumn { title: "Harvest", width: :fixed(11) },
]

fn cell_text(crop: Crop, column: Size) -> Text {
  match column {
    0 => "{crop.key}"
    1 => crop.name
    2 => crop.family
    3 => crop.wait.with_noun("year", "years")
    4 => run_limit(crop)
    5 => if crop.need is some(acres) { acres_text(acres) } else { "any" }
    6 => dollars_text(Dollars(crop.margin))
    else => if crop.harvest is some(weeks) { wording.harvest(weeks) } else { "none" }
  }
}

fn run_limit(crop: Crop) -> Text {
  if crop.max_run is some(years) { years.with_noun("year", "years") } else { "no limit" }
}

// It opens at the crop `start`.
pub fn crop_list(edit app: App, start: CropId?) {
  rules = app.farm.rules
  ids = rules.crops.keys()
  parts.list_dialog("crops", "Crops", ids.find_where(id => start == id) else 0, (edit selected) => {
    height = ui.Length.fixed(parts.visible_rows(ids.size) + 1)
    selected = ui.table_list(
      "list",
      crop_columns,
      ids.size,
      selected,
      height: height,
      (row, column) => {
        ui.label(cell_text(rules.crops[ids[row]], column), style: styles.of_crop(rules, ids[row]))
      },
    )

    // The columns have no room for the limit's whole title, or for a long name.
    if ids.get(selected) is some(id) {
      ui.label("{rules.crops[id].name} · Most years in a row: {run_limit(rules.crops[id])}")
    }

    parts.hint("a add  Enter edit  Delete remove  Esc close")
    if ui.is_pressed(:char('a')) { app.dialog = :edit_crop(none) }
    if ui.is_pressed(:escape) { app.dialog = none }
    if ids.get(selected) is some(id) {
      if ui.is_pressed(:enter) { app.dialog = :edit_crop(id) }
      if ui.is_pressed(:delete) or ui.is_pressed(:backspace) {
        if app.change((edit farm) => farm.remove_crop(id)) {
          app.tell("Removed {rules.crops[id].name}. u in the table undoes that.")
        }
      }
    }
  })
}

// With no `id`, it adds a crop.
pub fn edit_crop(edit app: App, id: CropId?) {
  var shown = id
  title = if id is none { "New crop" } else { "Edit crop" }
  is_finished = form.ask(title, crop_form.questions(app.farm.rules, id), answers => {
    crop = crop_form.crop_from(answers, app.farm.rules, id)
    _ = app.change((edit farm) => {
      if id is some(existing) {
        farm.replace_crop(existing, crop)
      } else {
        shown = farm.add_crop(crop)
      }
    })

    if crop_form.leaves_family_blank(answers) {
      app.tell("{crop.name} is in the family \"{crop.family}\".")
    }
  })

  if is_finished { app.dialog = :crop_list(shown) }
}
