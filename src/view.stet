// The main screen, and what each key does there.
import extra/term_ui as ui
import ./app { App }
import ./board
import ./styles

const page_rows = 10

// This runs again after every key or timer, so change the state only inside a handler.
pub fn show(edit app: App) {
  ui.label(
    "Fields Through the Years · plan for {app.farm.plan_start}–{app.farm.plan_end()}",
    style: styles.heading,
  )
  ui.canvas((edit frame) => board.draw(edit frame, app))
  ui.label("arrows move  q quit", style: styles.muted)

  cursor_keys(edit app)
  if ui.is_pressed(:char('q')) { ui.quit() }
}

fn cursor_keys(edit app: App) {
  if ui.is_pressed(:up) { app.move_cursor(-1, 0) }
  if ui.is_pressed(:down) { app.move_cursor(1, 0) }
  if ui.is_pressed(:left) { app.move_cursor(0, -1) }
  if ui.is_pressed(:right) { app.move_cursor(0, 1) }
  if ui.is_pressed(:page_up) { app.move_cursor(-page_rows, 0) }
  if ui.is_pressed(:page_down) { app.move_cursor(page_rows, 0) }
  if ui.is_pressed(:home) { app.move_cursor(0, app.farm.plan_start - app.year) }
  if ui.is_pressed(:end) { app.move_cursor(0, app.farm.plan_end() - app.year) }
}
