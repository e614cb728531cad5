// Pieces that the dialogs share.
import bytes { Bytes, encode_to, try_decode }
import extra/term_ui as ui
import ./app { App }
import ./styles

// As wide as the usual terminal, so that no scraps of the table show at the sides.
pub const dialog_width = ui.Length.fixed(80)

const max_list_rows = 12

// Returns how many rows a list or a grid shows at once. The rest scroll.
pub fn visible_rows(count: Size) -> Size { min(count, max_list_rows) }

type Position { row: Size }
Position is Bytes

// A dialog around a list. It keeps the list's selected row for as long as it's open.
pub fn list_dialog(id: Str, title: Str, first_selected: Size, children: fn(edit Size)) {
  ui.dialog(id, title, width: dialog_width, gap: 1, () => {
    ui.with_state(
      "position",
      "",
      Position { row: first_selected },
      try_decode<Position>,
      encode_to<Position>,
      (edit state) => { children(edit state.row) },
    )
  })
}

pub fn hint(text: Str) { ui.text(text, style: styles.muted) }

// Asks a question, closes at either answer, and returns true when that's yes.
pub fn confirm(edit app: App, question: Str, lines: [Text], action: Str) -> Bool {
  var is_confirmed = false
  ui.dialog("confirm", question, width: dialog_width, gap: 1, () => {
    ui.text(lines.join("\n"))
    hint("y {action}  Esc cancel")
    if ui.is_pressed(:char('y')) { is_confirmed = true }
    if is_confirmed or ui.is_pressed(:escape) or ui.is_pressed(:char('n')) { app.dialog = none }
  })

  is_confirmed
}
