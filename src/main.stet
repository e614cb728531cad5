// fields FILE
//
// Plans a crop rotation on the terminal, and saves each change in FILE.
import cli
import io
import json
import screen_io { ScreenIo }
import terminal
import time
import extra/term_ui as ui
import ./app { App, Request }
import ./farm { Farm, PlanStart }
import ./sample
import ./sheets
import ./storage { ChangedElsewhere }
import ./view

// So no later command can get around the check for someone else's save.
claim never uses files except [files.read, storage.save, write_sheets]

// Each request is carried out only just after a look at the file has found nobody else's save.
claim before App.open_sheet(_) inside carry_out { storage.saved_elsewhere returned none }
claim before write_sheets(_, _) inside carry_out { storage.saved_elsewhere returned none }
claim before ui.quit() inside carry_out { storage.saved_elsewhere returned none }

// Plans six years of crops for the farm in FILE, and creates that file if it's new.
data Options {
  file: cli.File,
  sample: Bool,  // start a new FILE with a made-up farm
  print: Bool,   // print each field's history and plan, and change nothing
}

Options is cli.Cli { file as "FILE" }

// How long the program has to finish after a signal such as SIGTERM.
const time_to_stop = 5s
const save_delay = 200ms

type Failure { message: LogLine }

fn save(path: Path, edit app: App) {
  storage.save(path, app.farm, app.saved)
  app.mark_saved()
}

fn load(path: Path) -> Farm? {
  storage.load(path) catch e {
    fail Failure {
      message: match e {
        io.Error(problem) => "can't read the farm: {problem}"
        json.Error(problem) => "that file doesn't hold a farm: {problem}"
      },
    }
  }
}

// After a failure the work goes on, and the save is tried again.
fn autosave(path: Path, edit app: App) {
  if app.dialog is some(:saved_elsewhere(_)) { return }
  if not app.needs_saving() or not ui.every("save", save_delay) { return }
  app.save_problem = none
  save(path, edit app) catch e {
    match e {
      ChangedElsewhere(changed) => app.dialog = :saved_elsewhere(Frozen.of(changed.theirs))
      io.Error(problem) => app.save_problem = "{problem.unquoted()}"
      json.Error(_) => app.save_problem = "the file no longer holds a farm"
    }
  }
}

fn write_sheets(farm_path: Path, edit app: App) {
  path: Path = "field-sheets.txt"
  {
    if io.is_same_file(path, farm_path) {
      return app.warn("Not written: that's the farm's own file.")
    }

    io.save(path, sheets.all_sheets(app.farm))
    app.tell("Wrote {sheets.file_name} in the working folder, ready to print.")
  } catch e {
    app.warn("Not written: {e.unquoted()}")
  }
}

fn carry_out(path: Path, edit app: App, request: Request) {
  if storage.saved_elsewhere(path, app.farm, app.saved) is some(theirs) {
    return app.meet_their_save(theirs)
  }

  match request {
    :show_sheet => app.open_sheet()
    :write_sheets => write_sheets(path, edit app)
    :quit => ui.quit()
  }
}

// Takes over the terminal, runs the view until it ends, and then puts the terminal back.
fn run_on_screen(path: Path, edit app: App) -> ui.Ending {
  options = ui.Options { uses_mouse: false, uses_alt: false }
  (ending, received) = terminal.full_screen(time_to_stop, screen => with ScreenIo = screen.io() {
    ui.run(edit app, options, (edit draft, edit provider) => with ui.View = edit provider {
      view.show(edit draft)
      if draft.request.take() is some(request) { carry_out(path, edit draft, request) }
      autosave(path, edit draft)
    })
  })

  // If a signal stopped the program, it exits by that signal once main has returned.
  if received is some(signal) { Signals.exit_with_signal(signal) }
  ending
}

// The work is saved however the screen ended. If it can't be, it's printed, so that it isn't lost.
fn save_at_exit(path: Path, edit app: App) {
  if not app.needs_saving() { return }
  save(path, edit app) catch e {
    Console.print(storage.encode(app.farm))
    reason: LogLine = match e {
      io.Error(problem) => "{problem}"
      ChangedElsewhere(_) | json.Error(_) => "the file was changed elsewhere"
    }

    fail Failure { message: "can't save the farm, so it's printed above: {reason}" }
  }
}

fn print_sheets(take farm: Farm, this_year: PlanStart) {
  farm.catch_up(this_year)
  io.write_stdout(sheets.all_sheets(farm)) catch e { fail Failure { message: "can't print: {e}" } }
}

fn run(options: Options) -> u8 {
  path = options.file.path()
  this_year = PlanStart.of(time.date(Clock.now()).year)
    else fail Failure { message: "the computer's clock is far off" }
  saved = load(path)
  if options.sample and saved is not none {
    fail Failure { message: "that file already holds a farm, so leave out --sample" }
  }

  farm = if options.sample { some(sample.sample_farm(this_year)) } else { saved }
  if options.print {
    print_sheets(farm else fail Failure { message: "there's no such file to print" }, this_year)
    return 0
  }

  var app = App.new(farm else Farm.new(this_year), this_year, saved)
  ending = run_on_screen(path, edit app) catch e {
    fail Failure { message: "can't use the terminal: {e}" }
  }

  save_at_exit(path, edit app)
  match ending {
    :quit => 0
    :interrupted => 130  // as a shell reports Ctrl-C
  }
}

fn main() -> u8 {
  options = cli.read<Options>("fields") catch e { return cli.report(e) }
  run(options) catch failure { io.report(1, "fields: {failure.message}") }
}
