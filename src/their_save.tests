// What the whole program does when two people have the farm open.
import json
import server/scenarios { HostProcess, read_file, remove_file, wait, write_file }
import ./desk { Desk, ctrl_r, delete, down, erase, escape, right, row }
import ./fixtures {
  at, creek, east, fallow, north, peas, small_farm, south, two_field_farm, west, wheat,
}
import ./machine {
  EverydayKeys, everyday_keys, open, press, press_and_wait, quit, saved_crop, saved_farm, screen_of,
  with_farm_file, write_farm,
}
import ./sheets

with scenarios

fn their_farm() -> Farm {
  var farm = small_farm()
  farm.plant(at(south, 2027), peas)
  farm
}

// Someone else plants peas on South. This program hasn't seen that when it plants wheat on North.
fn open_and_save_second() -> HostProcess {
  program = open()
  write_farm(their_farm())
  press(program, "W", "Someone else saved first")
  program
}

test "quitting doesn't overwrite what someone else saved" {
  with_farm_file(small_farm(), () => {
    program = open()
    write_farm(their_farm())
    program.type_text("W\x03")
    expect program.wait_for_exit(5s) == 1 and saved_farm() == their_farm()
    expect program.terminal_output().contains("printed above: the file was changed elsewhere")
  })
}

test "when two people change the farm at once, the second to save is told" {
  with_farm_file(small_farm(), () => {
    (first, second) = (open(), open())
    first.type_text("W")
    second.type_text("{down}P")
    wait(3s)

    first_won = saved_crop(north) == wheat
    expect first_won != (saved_crop(south) == peas)
    loser = if first_won { second } else { first }
    press(loser, "", "Someone else saved first")
    press(loser, "theirs\r", "This is their version")

    // The loser's next change builds on the winner's.
    press(loser, "{down}{down}W", "Wheat, planned")
    wait(1s)
    expect saved_crop(creek) == wheat and (saved_crop(north) == wheat) == first_won
  })
}

test "the news that someone else saved first outlasts the next key" {
  with_farm_file(small_farm(), () => {
    program = open_and_save_second()
    program.type_text(right)
    wait(1s)
    expect screen_of(program).contains("Someone else saved first")
  })
}

test "the rest of a name that was being typed doesn't overwrite what someone else saved" {
  with_farm_file(small_farm(), () => {
    program = open()
    write_farm(their_farm())
    press(program, "WfSo", "Someone else saved first")
    program.type_text("uth")
    wait(1s)
    expect saved_farm() == their_farm()
  })
}

test "one undo too many doesn't overwrite what someone else saved" {
  with_farm_file(small_farm(), () => {
    program = open_and_save_second()
    press(program, "theirs\r{right}B", "Barley, planned")
    press(program, "uu", "Undo what someone else saved?")
    wait(1s)
    expect saved_farm() == their_farm()
  })
}

test "their save is replaced when the user says so, and redo brings it back" {
  with_farm_file(small_farm(), () => {
    program = open_and_save_second()
    press(program, each("Mine\r", "stray\rmine\r", "theirs\ruy"), "Your version replaces theirs")
    wait(1s)
    expect saved_crop(north) == wheat and saved_crop(south) is none

    press(program, "{ctrl_r}u", "Undo what someone else saved?")
    wait(1s)
    expect saved_farm() == their_farm()
  })
}

test "a save that's made while the question is up gets a question of its own" {
  with_farm_file(small_farm(), () => {
    program = open_and_save_second()
    var later = their_farm()
    later.plant(at(south, 2028), wheat)
    write_farm(later)
    program.type_text("mine\r")
    wait(1s)
    expect saved_farm() == later and screen_of(program).contains("Someone else saved first")
  })
}

test "leaving without an answer keeps their version, and prints ours" {
  with_farm_file(small_farm(), () => {
    program = open_and_save_second()
    program.type_text("\x03")
    expect program.wait_for_exit(5s) == 1 and saved_farm() == their_farm()
    expect program.terminal_output().contains("printed above: the file was changed elsewhere")
  })
}

test "no everyday key hides someone else's save, or overwrites it" (keys: EverydayKeys) {
  with_farm_file(small_farm(), () => {
    program = open_and_save_second()
    for key in keys {
      program.type_text(everyday_keys[key])
      wait(300ms)
      expect saved_crop(south) == peas
      expect screen_of(program).contains("Someone else saved first")
    }
  })
}

test "no everyday key overwrites someone else's save once it's been seen" (keys: EverydayKeys) {
  with_farm_file(small_farm(), () => {
    program = open_and_save_second()
    press(program, "theirs\r", "This is their version")
    for key in keys {
      program.type_text(everyday_keys[key])
      wait(300ms)
      expect saved_crop(south) == peas
    }
  })
}

// Showing a sheet, writing the sheets and quitting, after someone else has saved

const someone_saved = "Someone else has saved"

fn with_two_copies(scene: fn(HostProcess, HostProcess)) {
  with_farm_file(two_field_farm(), () => { scene(open(), open()) })
}

test "p and w bring in someone else's save, and work when they're pressed again" {
  with_two_copies((a, b) => {
    write_file("field-sheets.txt", "earlier sheets")
    _ = press_and_wait(a, "W")
    after_p = press_and_wait(b, "p")
    expect after_p.contains(someone_saved) and not after_p.contains("History and plan")
    expect row(after_p, "East").starts_with("East 100 Peas Wheat ")
    expect row(after_p, "Margin").starts_with("Margin $24,000 $24,500 ")
    press(b, "p", "2027  Wheat, planned · margin $24,500")

    _ = press_and_wait(a, "{down}F")
    after_w = press_and_wait(b, "w")
    expect after_w.contains(someone_saved) and read_file("field-sheets.txt") == "earlier sheets"
    expect row(after_w, "West").starts_with("West 60 Wheat Fallow ")
    expect row(after_w, "Margin").starts_with("Margin $24,000 $22,100 ")

    press(b, "pw", "Wrote field-sheets.txt")
    written = read_file("field-sheets.txt") else panic("they were written")
    expect written.contains("2027  Wheat, planned") and written.contains("2027  Fallow, planned")
  })
}

test "q says that my save was replaced, and then I can quit or put mine back" {
  with_two_copies((a, b) => {
    _ = press_and_wait(a, "W")
    mine = saved_farm()
    press(b, "{down}F", "Someone else saved first")
    _ = press_and_wait(b, "mine\r")
    theirs = saved_farm()
    expect saved_crop(east) is none and saved_crop(west) == fallow

    screen = press_and_wait(a, "q")
    expect screen.contains(someone_saved) and screen.contains("u can put yours back")
    expect row(screen, "East").starts_with("East 100 Peas W░F ")
    expect row(screen, "West").starts_with("West 60 Wheat Fallow ")
    if each(true, false) {
      quit(a)
      expect saved_farm() == theirs
    } else {
      expect press_and_wait(a, "u").contains("Undo what someone else saved?")
      expect saved_farm() == theirs
      _ = press_and_wait(a, "y")
      expect saved_farm() == mine and saved_crop(east) == wheat
    }
  })
}

test "p, w and q work at the first press after a change of my own" {
  with_two_copies((a, _) => {
    a.type_text("Wpwq")
    expect a.wait_for_exit(5s) == 0 and saved_crop(east) == wheat
    expect read_file("field-sheets.txt")?.contains("2027  Wheat, planned") == true
  })
}

test "p, w and q ask the question when a change of mine isn't saved yet" {
  with_farm_file(small_farm(), () => {
    program = open()
    write_farm(their_farm())
    expect press_and_wait(program, each("Wp", "Wpw", "Wq")).contains("Someone else saved first")
    expect program.exit_code() is none and saved_farm() == their_farm()
    expect read_file("field-sheets.txt") is none

    _ = press_and_wait(program, "{erase}mine\r")
    expect saved_crop(north) == wheat
    quit(program)
  })
}

test "p, w and q work at once if the saved farm is missing, unreadable or only laid out anew" {
  with_farm_file(small_farm(), () => {
    program = open()
    contents: Text? = each(none, some("shopping list"), some(json.encode(small_farm())))
    if contents is some(text) { write_file("farm.json", text) } else { remove_file("farm.json") }
    press(program, "pw", "Wrote field-sheets.txt")
    quit(program)
    expect read_file("farm.json") == contents
  })
}

test "Ctrl-C doesn't look for someone else's save" {
  with_farm_file(small_farm(), () => {
    program = open()
    write_farm(their_farm())
    program.type_text("\x03")
    expect program.wait_for_exit(5s) == 130 and saved_farm() == their_farm()
  })
}

test "p brings in someone else's save even if my farm has no fields yet" {
  with_farm_file(Farm.new(2027), () => {
    program = open()
    expect press_and_wait(program, "p").contains("no fields yet")
    write_farm(their_farm())
    press(program, "p", someone_saved)
    press(program, "p", "North, 100 acres")
  })
}

type Version = theirs | mine
type Sowing = wheat | fallow | nothing

// `print` is p on the table, and w on a sheet. The answer is given only if the question is asked.
type Turn = plant(Sowing, Version) | print | quit
type Turns = List<(Bool, Turn)> where it.size <= 10

table Sowing.key(self) -> Str {
  :wheat   => "W"
  :fallow  => "F"
  :nothing => delete
}

fn Sowing.farm(self) -> Farm {
  var desk = Desk(two_field_farm())
  _ = desk.press(@key())
  desk.app.farm
}

// One of the two people, and what their copy should have on East in 2027.
type Person { program: HostProcess, has: Sowing = :nothing, is_on_sheet: Bool = false }

test "whatever two people do, p, w and q go by the saved farm or say that it's new" (turns: Turns) {
  with_two_copies((a, b) => {
    var people = [Person { program: a }, Person { program: b }], saved = Sowing.nothing
    for (is_first, turn) in turns {
      edit person = people[if is_first { 0 } else { 1 }]
      is_behind = person.has != saved
      was_on_sheet = replace(edit person.is_on_sheet, false)
      if was_on_sheet and turn is not :print { _ = press_and_wait(person.program, escape) }

      if turn is :plant(sowing, answer) {
        is_asked = is_behind and sowing != person.has and sowing != saved
        expect press_and_wait(person.program, sowing.key()).contains("saved first") == is_asked
        if is_asked { _ = press_and_wait(person.program, "{answer.name}\r") }
        if sowing != person.has {
          if not is_asked or answer is :mine { saved = sowing }
          person.has = saved
        }
      } else {
        write_file("field-sheets.txt", "earlier sheets")
        key = if turn is :quit { "q" } else if was_on_sheet { "w" } else { "p" }
        screen = press_and_wait(person.program, key)
        check_outcome(person.program, key, screen, saved.farm(), is_behind)
        person.has = saved
        person.is_on_sheet = key == "p" and not is_behind
        if person.program.exit_code() is not none { person.program = open() }
      }

      expect saved_farm() == saved.farm()
    }
  })
}

// The key did its work on the saved farm, or else did nothing but bring that in and say so.
fn check_outcome(program: HostProcess, key: Str, screen: Str, saved: Farm, is_behind: Bool) {
  done = if is_behind { "" } else { key }
  expect screen.contains(someone_saved) == is_behind
  expect program.exit_code() == if done == "q" { some(0) } else { none }
  expect read_file("field-sheets.txt")
    == if done == "w" { sheets.all_sheets(saved) } else { "earlier sheets" }
  expect screen.contains("History and plan") == (done == "p")
  if done == "p" {
    expect sheets.sheet(saved, east).all(line => screen.contains(line))
  } else if done != "q" {
    expect row(screen, "East") == row(Desk(saved).press(""), "East")
  }
}
