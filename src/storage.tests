// That the farm is saved and read back, whatever becomes of the program, the disk or the file.
import server/scenarios {
  becomes_true, power_loss, read_file, run_command, set_disk_fault, wait, write_file,
}
import ./desk { Desk, down, escape, right, row }
import ./fixtures { at, north, peas, small_farm, two_field_farm, wheat }
import ./machine {
  EverydayKeys, everyday_keys, open, press, quit, saved_crop, saved_farm, screen_of, with_farm_file,
}

with scenarios

test "a change is saved within a second, and outlasts a kill" {
  with_farm_file(small_farm(), () => {
    program = open()
    press(program, "W", "Wheat, planned")
    wait(1s)
    program.signal(:kill)
    press(open(), "", "Wheat, planned")
  })
}

test "an amount and a limit on years in a row are there next time" {
  with_farm_file(small_farm(), () => {
    first = open()
    press(first, "r\t\t\r-40\r", "Wheat loses $40")
    press(first, escape, "q quit")
    press(first, "c\r{down.repeat(7)}2\r", "Most years in a row: 2 years")
    press(first, escape, "q quit")
    quit(first)

    second = open()
    press(second, "r\t\t", "Wheat loses $40")
    press(second, escape, "q quit")
    press(second, "c", "Most years in a row: 2 years")
  })
}

test "a crop that's planted among offers is there next time, and the offers aren't" {
  with_farm_file(two_field_farm(), () => {
    first = open()
    press(first, "o{down}{right}{right}P", "Peas, planned")
    expect screen_of(first).count("?Wheat") == 11
    quit(first)

    second = open()
    expect row(screen_of(second), "East") == "East 100 Peas W░F W░F W░F WPF WPF WPF"
    expect row(screen_of(second), "West") == "West 60 Wheat W░F W░F Peas W░F W░F W░F"
  })
}

test "a change that has been saved outlasts a power cut" {
  with_farm_file(small_farm(), () => {
    press(open(), "W", "Wheat, planned")
    wait(1s)
    power_loss()
    expect saved_crop(north) == wheat
  })
}

test "a crash or a failing disk during a save leaves the old farm or the new one" {
  with_farm_file(small_farm(), () => {
    program = open()
    simulate(() => {
      program.type_text("W")
      wait(1s)
    })

    var changed = small_farm()
    changed.plant(at(north, 2027), wheat)
    expect saved_farm() == small_farm() or saved_farm() == changed
  })
}

test "a change just before quitting is saved" {
  with_farm_file(small_farm(), () => {
    program = open()
    program.type_text("W" + each("q", "\x03"))
    _ = program.wait_for_exit(5s)
    expect saved_crop(north) == wheat
  })
}

test "work goes on while the disk is full, and is saved once it isn't" {
  with_farm_file(small_farm(), () => {
    program = open()
    set_disk_fault(:full)
    press(program, "W", "Not saved")
    expect saved_farm() == small_farm()

    set_disk_fault(:ok)
    expect becomes_true(1s, () => saved_crop(north) == wheat)
  })
}

test "work that can't be saved is printed at the end" {
  with_farm_file(small_farm(), () => {
    program = open()
    write_file("farm.json", "shopping list")
    press(program, "W", "Not saved")
    program.type_text("q")
    expect program.wait_for_exit(5s) == 1 and program.terminal_output().contains(`"seasons"`)
    expect read_file("farm.json") == "shopping list"
  })
}

test "undoing a change that couldn't be saved takes the alarm down once the disk has room" {
  with_farm_file(small_farm(), () => {
    program = open()
    set_disk_fault(:full)
    press(program, "W", "Not saved")
    press(program, "u", "Undone")
    set_disk_fault(:ok)
    wait(1s)
    expect not screen_of(program).contains("Not saved") and saved_farm() == small_farm()
  })
}

test "a farm whose file was spoiled is printed at the end, even after an undo" {
  with_farm_file(small_farm(), () => {
    program = open()
    write_file("farm.json", "shopping list")
    press(program, "W", "Not saved")
    program.type_text("uq")
    expect program.wait_for_exit(5s) == 1 and program.terminal_output().contains(`"seasons"`)
  })
}

test "after a failed save, the alarm and the exit code say if the file is behind" (
  keys: EverydayKeys,
) {
  with_farm_file(small_farm(), () => {
    program = open()
    if each(true, false) { set_disk_fault(:full) } else { write_file("farm.json", "shopping list") }
    press(program, "W", "Not saved")

    var desk = Desk(small_farm())
    _ = desk.press("W")
    for key in keys {
      program.type_text(everyday_keys[key])
      _ = desk.press(everyday_keys[key])
      wait(300ms)
    }

    set_disk_fault(:ok)
    wait(1s)
    is_behind = read_file("farm.json") != encode(desk.app.farm)
    expect screen_of(program).contains("Not saved") == is_behind
    program.type_text("{escape}q")
    expect program.wait_for_exit(5s) == if is_behind { 1 } else { 0 }
  })
}

test "a damaged file is refused and left alone" {
  with_farm_file(small_farm(), () => {
    var farm = small_farm()
    farm.plant(at(north, 2027), peas)
    _ = farm.split(at(north, 2028), "East", 30, "West")
    (good, bad) = each(
      (`"crop":2`, `"crop":7`),
      (`"until":2028`, `"until":2027`),
      (`"ancestors":[1]`, `"ancestors":[]`),
      (`"acres":30.00`, `"acres":0`),
      (`"family":"legume"`, `"family":"Legume"`),
      (`"borders"`, `"boarders"`),
    )

    damaged = json.encode(farm).replace(good, bad)
    expect damaged != json.encode(farm)
    write_file("farm.json", damaged)
    outcome = run_command("farm.json", has_terminal: true)
    expect outcome.exit_code == 1 and read_file("farm.json") == damaged
    expect (outcome.stdout + outcome.stderr).contains("doesn't hold a farm")
  })
}
