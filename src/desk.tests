// Runs the view with no terminal, for the tests of each screen.
import extra/term_ui as ui
import extra/tui { Frame }
import ./app { App }
import ./farm { Farm }
import ./view

pub const up = "\x1b[A"
pub const down = "\x1b[B"
pub const right = "\x1b[C"
pub const left = "\x1b[D"
pub const page_up = "\x1b[5~"
pub const page_down = "\x1b[6~"
pub const home = "\x1b[H"
pub const end = "\x1b[F"
pub const escape = "\x1b"
pub const delete = "\x1b[3~"
pub const backspace = "\x7f"
pub const ctrl_r = "\x12"
pub const erase = "\x15"  // Ctrl-U empties an answer.

pub data Desk { app: App, session: ui.Session }

pub fn Desk.new(farm: Farm, size: (Int, Int) = (80, 24)) -> Desk {
  Desk { app: App.new(farm, 2027), session: ui.Session.new(size) }
}

// For a farm of two fields whose whole plan is offered wheat. It has been saved.
pub fn Desk.with_offers(farm: Farm) -> Desk {
  var desk = Desk(farm)
  desk.app.mark_saved()
  expect desk.press("o").count("?Wheat") == 12
  desk
}

pub fn Desk.frame(edit self) -> Frame {
  @session.render((edit provider) => with ui.View = edit provider {
    view.show(edit @app)

    // There's no file here, so nobody else can have saved.
    if @app.request.take() is some(:show_sheet) { @app.open_sheet() }
  })
}

// Types the keys, and returns the text on the screen.
pub fn Desk.press(edit self, keys: Str) -> Text {
  @session.send_keys(keys)
  @frame().text()
}

// Returns the words of the first row that starts with `start`.
pub fn row(screen: Str, start: Str) -> Text {
  line =
    screen.lines().first_where(each => each.starts_with(start)) else panic("no {start} in {screen}")
  line.words().list().join(" ")
}
