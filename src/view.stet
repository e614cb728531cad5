// The main screen, and what each key does there.
import extra/term_ui as ui
import extra/tui { Run }
import ./app { App, Dialog }
import ./board
import ./crop_screens
import ./farm { Cell, Farm }
import ./field_screens
import ./pages
import ./picker
import ./rotation
import ./rule_grid
import ./styles
import ./their_save
import ./wording

const page_rows = 10

// This runs again after every key or timer, so change the state only inside a handler.
pub fn show(edit app: App) {
  ui.intercept_keys(event => {
    if event is not :key(:char('l'), :ctrl) { app.notice = none }  // Ctrl-L only redraws.
    false
  })

  title(app.farm)
  if app.farm.fields.is_empty() {
    welcome(app.farm)
  } else {
    ui.canvas((edit frame) => board.draw(edit frame, app))
  }

  ui.separator()
  ui.column(height: :fixed(2), () => if app.cursor() is some(cell) { details(app.farm, cell) })
  status_line(app)

  cursor_keys(edit app)
  if app.cursor() is some(cell) { cell_keys(edit app, cell) }
  if ui.is_pressed(:char('c')) { app.dialog = :crop_list(none) }
  if ui.is_pressed(:char('r')) { app.open_rules() }
  if ui.is_pressed(:char('f')) { app.dialog = :add_field }
  if ui.is_pressed(:char('y')) { app.dialog = :year_summary }
  if ui.is_pressed(:char('?')) { app.dialog = :help }
  if ui.is_pressed(:char('o')) { app.toggle_offers() }
  if ui.is_pressed(:char('e')) { app.take_every_offer() }
  if ui.is_pressed(:char('>')) { app.move_plan(1) }
  if ui.is_pressed(:char('<')) { app.move_plan(-1) }
  if ui.is_pressed(:char('u')) { app.undo() }
  if ui.is_pressed(:char('r'), mods: :ctrl) { app.redo() }
  if ui.is_pressed(:char('p')) { app.request = :show_sheet }
  if ui.is_pressed(:char('q')) { app.request = :quit }

  if app.dialog is some(dialog) { show_dialog(edit app, dialog) }
}

fn show_dialog(edit app: App, dialog: Dialog) {
  match dialog {
    :pick_crop(cell) => picker.pick_crop(edit app, cell)
    :overrule(cell, crop) => picker.overrule(edit app, cell, crop)
    :crop_list(start) => crop_screens.crop_list(edit app, start)
    :edit_crop(id) => crop_screens.edit_crop(edit app, id)
    :rules(start) => rule_grid.show(edit app, start)
    :edit_amount(earlier, later) => rule_grid.edit_amount(edit app, earlier, later)
    :add_field => field_screens.add_field(edit app)
    :edit_field(id) => field_screens.edit_field(edit app, id)
    :neighbors(cell) => field_screens.neighbors(edit app, cell)
    :split(cell) => field_screens.split(edit app, cell)
    :pick_partner(cell) => field_screens.pick_partner(edit app, cell)
    :join(cell, other) => field_screens.join(edit app, cell, other)
    :remove_field(id) => field_screens.remove(edit app, id)
    :field_sheet(id) => pages.field_sheet(edit app, id)
    :year_summary => pages.year(edit app)
    :help => pages.help(edit app)
    :saved_elsewhere(theirs) => their_save.choose_version(edit app, theirs)
    :undo_their_save => their_save.confirm_undo(edit app)
  }
}

fn title(farm: Farm) {
  ui.row(() => {
    ui.label(
      "Fields Through the Years · {farm.plan_start}–{farm.plan_end()}",
      style: styles.heading,
    )
    ui.spacer()
    count = rotation.rule_breaking_cells(farm).size
    if count > 0 {
      ui.label(
        "{count.with_noun("crop breaks", "crops break")} a rule (press !)",
        style: styles.alarm,
      )
    }
  })
}

fn welcome(farm: Farm) {
  ui.column(height: :fill, gap: 1, padding: (2, 1), () => {
    ui.text("This farm has {farm.rules.crops.size.with_noun("crop", "crops")} and no fields yet.")
    ui.text("Press c to add your crops, and how long each must stay away.")
    ui.text("Press r to say what may follow what, and what shouldn't be neighbors.")
    ui.text("Press f to add each field.")
  })
}

// Two rows about the cell under the cursor.
fn details(farm: Farm, cell: Cell) {
  ui.label(wording.place(farm, cell))
  if not farm.has_cell(cell) {
    return ui.label(wording.lineage(farm, cell.field).join(" "), style: styles.muted)
  }

  planting = farm.planting_at(cell) else return crop_keys(farm, cell)
  objections = rotation.objections(farm, cell, planting.crop)
  if cell.year >= farm.plan_start and objections.first() is some(first) {
    more = if objections.size > 1 { " And {objections.size - 1} more." } else { "" }
    ui.label("{wording.objection(farm, cell, planting.crop, first)}{more}", style: styles.alarm)
  } else {
    ui.label(wording.planting(farm, cell, planting.crop))
  }
}

fn crop_keys(farm: Farm, cell: Cell) {
  ruled_out = if farm.is_sown(cell) { [] } else { rotation.ruled_out(farm, cell) }
  runs = farm.rules.crops.map((id, crop) => if ruled_out.has(id) {
    Run { text: "{styles.shade_mark} {crop.name}  ", style: styles.muted }
  } else {
    Run { text: "{crop.key} {crop.name}  ", style: styles.of_crop(farm.rules, id) }
  })

  ui.styled_text(runs, wraps: false)
}

fn status_line(app: App) {
  if app.save_problem is some(problem) { ui.label("Not saved: {problem}", style: styles.alarm) }
  match app.notice {
    some(:warning(text)) => ui.text(text, style: styles.alarm)
    some(:news(text)) => ui.text(text, style: styles.good)
    none if app.dialog is not none => ui.label(" ")
    none if app.proposal is not none => {
      ui.label(
        "The totals count the offers.  a take this one  e take every one  o hide them",
        style: styles.caution,
      )
    }
    none => ui.label(
      "Enter choose  s sown  o offers  y year  p print  u undo  ? all keys  q quit",
      style: styles.muted,
    )
  }
}

fn cell_keys(edit app: App, cell: Cell) {
  if ui.is_pressed(:enter) { app.open_picker(cell) }
  if ui.is_pressed(:delete) or ui.is_pressed(:backspace) { app.plant(cell, none) }
  if ui.is_pressed(:char('s')) { app.toggle_sown(cell) }
  if ui.is_pressed(:char('a')) { app.take_offer(cell) }
  if ui.is_pressed(:char('!')) { app.go_to_next_rule_breaking_cell(cell) }
  picker.crop_shortcuts(edit app, cell)

  if ui.is_pressed(:char('i')) { app.dialog = :edit_field(cell.field) }
  if ui.is_pressed(:char('n')) { app.open_neighbors(cell) }
  if ui.is_pressed(:char('/')) { app.open_reshaping(cell, :split(cell)) }
  if ui.is_pressed(:char('+')) { app.open_reshaping(cell, :pick_partner(cell)) }
  if ui.is_pressed(:char('x')) { app.dialog = :remove_field(cell.field) }
}

fn cursor_keys(edit app: App) {
  if ui.is_pressed(:up) { app.move_cursor(-1, 0) }
  if ui.is_pressed(:down) { app.move_cursor(1, 0) }
  if ui.is_pressed(:left) { app.move_cursor(0, -1) }
  if ui.is_pressed(:right) { app.move_cursor(0, 1) }
  if ui.is_pressed(:page_up) { app.move_cursor(-page_rows, 0) }
  if ui.is_pressed(:page_down) { app.move_cursor(page_rows, 0) }
  if ui.is_pressed(:home) { app.move_cursor(0, app.farm.plan_start - app.year) }
  if ui.is_pressed(:end) { app.move_cursor(0, app.farm.plan_end() - app.year) }
}
