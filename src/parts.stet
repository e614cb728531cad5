// Pieces that the dialogs share.
import bytes { Bytes, encode_to, try_decode }
import extra/term_ui as ui
import ./app { App }
import ./styles

// As wide as the usual terminal, so that no scraps of the table show at the sides.
pub const dialog_width = ui.Length.fixed(80)

type Position { row: Size }
Position is Bytes

// Keeps a list's selected row for as long as its dialog is open.
pub fn with_position(initial: Size, children: fn(edit Size)) {
  ui.with_state(
    "position",
    "",
    Position { row: initial },
    try_decode<Position>,
    encode_to<Position>,
    (edit state) => { children(edit state.row) },
  )
}

pub fn hint(text: Str) { ui.text(text, style: styles.muted) }

// Asks a question, closes at either answer, and returns true when that's yes.
pub fn confirm(edit app: App, question: Str, lines: [Text], action: Str) -> Bool {
  var is_confirmed = false
  ui.dialog("confirm", question, width: dialog_width, gap: 1, () => {
    ui.text(lines.join("\n"))
    hint("y {action}  Esc cancel")
    if ui.is_pressed(:char('y')) { is_confirmed = true }
    if is_confirmed or ui.is_pressed(:escape) or ui.is_pressed(:char('n')) { app.dialog = none }
  })

  is_confirmed
}
