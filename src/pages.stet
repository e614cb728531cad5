// The dialogs that are only for reading.
import extra/term_ui as ui
import ./app { App }
import ./farm { FieldId }
import ./parts
import ./sheets
import ./year_summary

const help_text = """
  Plan                                 Farm
    arrows  move, and left for history   c  crops, waiting periods and needs
    Enter   choose a crop from a list    r  following, neighbors and amounts
    W, P…   plant a crop by its key      f  add a field
    Delete  empty the cell, or turn      i  correct its name or acres
            its offer down               n  tick its neighbors
    s       mark it as sown, or not      /  split it from this year on
    o       show offers, or hide them    +  join it to another
    a, e    take this offer, every one   x  remove it, or take back / or +
    !       go to the next broken rule
    >, <    move the plan on or back   Read
    u       undo, and Ctrl-R redoes      y  this year's totals and harvest
    q       quit (it's always saved)     p  this field's history and plan
  In the table
    WB░░P  an empty cell's choices, shaded where a crop is ruled out
    • sown   ? an offer   ! breaks a rule   ▼▲ over a tenth off the need
    w31 240  the busiest harvest week, and its acres
    Changing a cell keeps the offers that still fit. o twice gets fresh ones
  """

// Lines that scroll if there are too many, above a line of keys.
fn page(edit app: App, title: Str, lines: [Text], keys: Str, handlers: fn(edit App)) {
  ui.dialog("page", title, width: parts.dialog_width, height: :percent(90), () => {
    ui.scroll(
      title,
      () => for line in lines {
        ui.text(if line.is_empty() { " " } else { line })
      },
    )
    parts.hint("{keys}↑↓ scroll  Esc close")
    handlers(edit app)
    if ui.is_pressed(:escape) { app.dialog = none }
  })
}

pub fn field_sheet(edit app: App, id: FieldId) {
  keys = "w write every field's to {sheets.file_name}  "
  page(edit app, "History and plan", sheets.sheet(app.farm, id), keys, (edit current) => {
    if ui.is_pressed(:char('w')) { (current.request, current.dialog) = (:write_sheets, none) }
  })
}

pub fn year(edit app: App) {
  title = "{app.year}{if app.proposal is none { "" } else { ", with the offers" }}"
  lines = year_summary.lines(app.totaled_farm(), app.year)
  page(edit app, title, lines, "←→ other years  ", (edit current) => {
    if ui.is_pressed(:left) { current.move_cursor(0, -1) }
    if ui.is_pressed(:right) { current.move_cursor(0, 1) }
  })
}

pub fn help(edit app: App) {
  page(edit app, "Keys", help_text.lines().map(line => Text(line)), "", (edit _) => {})
}
