import server/scenarios { read_file, run_command, write_file }
import ./fixtures { at, canola, creek, mustard, north, peas, small_farm, south, wheat }
import ./machine { open, press, saved_farm, with_farm_file }
import ./storage

test "a joined field's sheet has the history of all its land, and its plan" {
  var farm = small_farm()
  farm.plant(at(creek, 2026), canola)
  farm.plant(at(north, 2025), peas)
  farm.plant(at(north, 2027), wheat)
  farm.set_sown(at(north, 2027), true)
  joined = farm.join(at(north, 2028), creek, "Big")
  farm.plant(at(joined, 2028), mustard)

  expected = """
    Big, 140 acres
    ==============
    Joined from North and Creek in 2028.
    Next to South.

    History
      2025  on North: Peas
      2026  on Creek: Canola

    Plan
      2027  on North: Wheat, sown · margin $20,000 · harvest in weeks 30–31
      2027  on Creek: Nothing planned · ruled out: Canola, Mustard, Peas
      2028  Mustard, planned · margin $21,000
            ! Mustard waits 2 years after any brassica: Creek has Canola in 2026.
      2029  Nothing planned · ruled out: Canola, Mustard
      2030  Nothing planned · ruled out: Canola, Mustard
      2031  Nothing planned · ruled out: Canola
      2032  Nothing planned
    """
  expect sheet(farm, joined).join("\n") == expected
}

test "a field that's gone has a history and no plan" {
  var farm = small_farm()
  farm.plant(at(creek, 2020), wheat)
  _ = farm.split(at(creek, 2021), "East", 10, "West")
  expect sheet(farm, creek)[2..]
    == ["Split into East and West in 2021.", "", "History", "  2020  Wheat"]
}

test "a field that's gone is next to what it was last next to, and not to its own heir" {
  var farm = small_farm()
  farm.plant(at(north, 2020), wheat)
  _ = farm.join(at(north, 2021), south, "Big")
  expect sheet(farm, north)[2..4] == ["Joined into Big in 2021.", "Next to South."]
}

test "a name from an edited file can't send codes to the terminal" {
  var farm = small_farm()
  farm.correct_field(south, "\x1b[2J", 10)
  expect not all_sheets(farm).contains("\x1b")
}

test "the sheets are printed, or written from the table, and the farm is left alone"
    with scenarios {
  with_farm_file(small_farm(), () => {
    printed = run_command("farm.json --print")
    expect printed.exit_code == 0 and printed.stdout.count("\nPlan\n") == 3
    expect run_command("missing.json --print").exit_code == 1

    program = open()
    press(program, "p", "North, 100 acres")
    press(program, "w", "Wrote field-sheets.txt")
    expect read_file("field-sheets.txt") == printed.stdout and saved_farm() == small_farm()
  })
}

test "the sheets never replace the farm's own file" with scenarios {
  with_farm_file(small_farm(), () => {
    write_file("field-sheets.txt", storage.encode(small_farm()))
    program = open("field-sheets.txt")
    press(program, "pw", "Not written")
    expect read_file("field-sheets.txt") == storage.encode(small_farm())
  })
}
