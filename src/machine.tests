// Runs the real main on a simulated machine, in March 2027, for the tests that need its files.
import json
import extra/tui
import server/scenarios { HostProcess, becomes_true, read_file, start_command, wait, write_file }
import ./crops { CropId }
import ./desk { ctrl_r, delete, escape, right }
import ./farm { Farm, FieldId }
import ./fixtures { at }
import ./main
import ./storage

// The scene begins with that farm in farm.json, and nothing running.
pub fn with_farm_file(farm: Farm, scene: fn()) {
  scenarios.run(main.main, autostart: false, () => {
    write_farm(farm)
    scene()
  })
}

pub fn write_farm(farm: Farm) { write_file("farm.json", storage.encode(farm)) }

pub fn saved_farm() -> Farm {
  json.decode_saved<Farm>(read_file("farm.json") else panic("the file is there"))
}

// In the plan's first year.
pub fn saved_crop(field: FieldId) -> CropId? { saved_farm().planting_at(at(field, 2027))?.crop }

// Starts a copy of the program on a terminal, and waits until it has drawn its first screen.
pub fn open(arguments: Str = "farm.json") -> HostProcess {
  program = start_command(arguments, has_terminal: true)
  press(program, "", "Fields Through the Years")
  program
}

pub fn screen_of(program: HostProcess) -> Text {
  var pane = tui.Pane.new(80, 24, 0)
  _ = pane.push(program.terminal_output().bytes)
  pane.frame(0).text()
}

// Types the keys, and expects that text to come on the screen.
pub fn press(program: HostProcess, keys: Str, expected: Str) {
  program.type_text(keys)
  expect becomes_true(5s, () => screen_of(program).contains(expected))
}

// Types the keys, gives any save time to finish, and returns the screen.
pub fn press_and_wait(program: HostProcess, keys: Str) -> Text {
  program.type_text(keys)
  wait(1s)
  screen_of(program)
}

pub fn quit(program: HostProcess) {
  program.type_text("q")
  expect program.wait_for_exit(5s) == 0
}

// None of these leaves North's row, or says that someone else's work may be replaced.
pub const everyday_keys: List<Text> = [
  "u",
  ctrl_r,
  right,
  delete,
  escape,
  "\r",
  " ",
  "B",
  "s",
  "o",
  "e",
]

pub type EverydayKey = Int where 0 <= it < everyday_keys.size

pub type EverydayKeys = List<EverydayKey> where it.size <= 12
