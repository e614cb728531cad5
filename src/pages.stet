// The dialogs that are only for reading.
import extra/term_ui as ui
import ./app { App }
import ./farm { FieldId }
import ./parts
import ./sheets

// Lines that scroll if there are too many, above a line of keys.
fn page(edit app: App, title: Str, lines: [Text], keys: Str, handlers: fn(edit App)) {
  ui.dialog("page", title, width: :fixed(78), height: :percent(90), () => {
    ui.scroll(
      title,
      () => for line in lines {
        ui.text(if line.is_empty() { " " } else { line })
      },
    )
    parts.hint("{keys}↑↓ scroll  Esc close")
    handlers(edit app)
    if ui.is_pressed(:escape) { app.dialog = none }
  })
}

pub fn field_sheet(edit app: App, id: FieldId) {
  keys = "w write every field's to {sheets.file_name}  "
  page(edit app, "History and plan", sheets.sheet(app.farm, id), keys, (edit current) => {
    if ui.is_pressed(:char('w')) { (current.wants_sheets, current.dialog) = (true, none) }
  })
}
