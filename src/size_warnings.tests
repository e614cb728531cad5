import json
import server/scenarios { HostProcess, read_file, wait, write_file }
import ./app { App, Notice }
import ./crops { Rulebook }
import ./desk { Desk, ctrl_r, down, erase, right, row, up }
import ./drawn { Changes, apply, farm_after }
import ./farm { Field, FieldId }
import ./fixtures { at, creek, small_farm, south, two_field_farm }
import ./machine { open, press, quit, screen_of, with_farm_file, write_farm }
import ./sample { sample_farm }
import ./units { Acres, acres_text }

// In hundredths of an acre, from the year before.
fn growth_in(farm: Farm, year: Year) -> Int {
  farm.fields.values().sum(field => {
    (if field.since == year { field.acres.units } else { 0 })
      - if field.until == year { field.acres.units } else { 0 }
  })
}

// It starts with North split in three, where the field between the two splits has no row.
test "a change warns exactly when it makes acres appear or vanish between years" (
  changes: Changes,
) {
  var app = App.new(farm_after([:split(2, 2028, 4000), :split(0, 2028, 2000)]), 2027)
  for change in changes {
    before = copy app.farm
    app.notice = none
    _ = app.change((edit farm) => apply(edit farm, change))

    var is_newly_uneven = false
    for year in 2025..=2030 {
      growth = growth_in(app.farm, year)
      if growth != 0 and growth != growth_in(before, year) { is_newly_uneven = true }
    }

    expect (app.notice is some(:warning(_))) == is_newly_uneven
  }
}

// It starts with a split in 2030, and then one in 2026, so the fields aren't in their years' order.
test "a farm opens as it is, with a warning for the first year in which its size changes" (
  changes: Changes,
) {
  farm = farm_after([drawn.Change.split(2, 2030, 4000), :split(2, 2026, 2000)] + changes)
  size = farm.fields.values().sum(field => if field.since is none { field.acres.units } else { 0 })
  var expected: Notice? = none
  for year in 2025..=2030 {
    growth = growth_in(farm, year)
    if growth == 0 { continue }
    (from, to) = (acres_text(Acres.units(size)), acres_text(Acres.units(size + growth)))
    expected = :warning(
      "The farm has {from} acres in {year - 1} and {to} in {year}. Correct the other fields of that split or join too."
    )
    break
  }

  app = App.new(farm, 2027, farm)
  expect app.notice == expected and not app.needs_saving()
}

test "a farm whose size changes twice opens with a warning for the earlier year" {
  farm =
    farm_after([:split(2, 2030, 4000), :correct(0, 100), :split(2, 2026, 2000), :correct(0, 100)])
  expect App.new(farm, 2027).notice is some(:warning(text))
    and text.starts_with("The farm has 200 acres in 2025 and 181 in 2026.")
}

// On the screen

test "a correction says so if the parts of a split no longer add up" {
  var desk = Desk(sample_farm(2027))
  _ = desk.press("{right}/\r60\r\r")
  expect desk.press("i\r{erase}70\r").contains("1,000 acres in 2027 and 1,010 in 2028")
  _ = desk.press("{down}i\r{erase}90\r")
  expect desk.app.notice is none
  expect desk.press("{up}{up}i\r{erase}150\r").contains("990 acres in 2027 and 1,000 in 2028")
}

test "a correction says so if a joined field no longer adds up, and not for any other field" {
  var desk = Desk(small_farm())
  _ = desk.press("{right}+\r\r")
  expect desk.press("i\r{erase}160.5\r").contains("200 acres in 2027 and 200.5 in 2028")
  _ = desk.press("{down}i\r{erase}45\r")
  expect desk.app.farm.fields[creek].acres == 45 and desk.app.notice is none
}

test "taking back a split says so if the farm no longer adds up" {
  var desk = Desk(small_farm())
  _ = desk.press("{right}/\r40\r\r{down}/\r20\r\r")
  _ = desk.press("i\r{erase}30\r{up}{up}i\r{erase}110\r")
  expect desk.app.notice is none
  expect desk.press("{down}{down}xy").contains("210 acres in 2027 and 200 in 2028")
}

test "undo and redo say so if they leave the farm with two sizes" {
  warning = "The farm has 160 acres in 2026 and 170 in 2027."
  var desk = Desk(two_field_farm())
  _ = desk.press("/\r40\r\ri\r{erase}50\r{down}i\r{erase}50\r")
  undone = desk.press("u")
  expect undone.contains("Undone. Ctrl-R redoes it.") and undone.contains(warning)

  one_size = desk.press("u")
  expect not one_size.contains("The farm has")
  expect row(one_size, "Empty") == "Empty · 160 160 160 160 160 160"
  expect desk.press(ctrl_r).contains(warning)
  expect not desk.press(ctrl_r).contains("The farm has")

  expect desk.press("uW").contains("Wheat, planned")
  _ = desk.press("u")
  expect desk.app.notice == :news("Undone. Ctrl-R redoes it.")
}

// In the whole program

// The cursor is left on Long Strip 1, which has 20 of the 60 acres from 2028.
fn split_long_strip() -> HostProcess {
  program = open("sample.json --sample")
  press(program, "{down}{down}{down}{right}/\r20\r\r", "Long Strip 1 in 2028")
  program
}

const correct_to_30 = "i\r{erase}30\r"

test "a split that doesn't add up is mentioned at each opening, until it's corrected"
    with scenarios {
  with_farm_file(small_farm(), () => {
    warning = "The farm has 1,000 acres in 2027 and 1,010 in 2028. Correct the other fields"
    first = split_long_strip()
    press(first, correct_to_30, warning)
    quit(first)

    second = open("sample.json")
    wait(1s)
    expect screen_of(second).contains(warning)
    quit(second)

    third = open("sample.json")
    expect screen_of(third).contains(warning)
    press(third, "{down.repeat(5)}{correct_to_30}", "Long Strip 2 in 2027 · 30 acres")
    quit(third)
    screen = screen_of(open("sample.json"))
    expect screen.contains("Long Strip") and not screen.contains("The farm has")
  })
}

test "a farm with one part of a split deleted by hand opens with a warning, and is left alone"
    with scenarios {
  with_farm_file(small_farm(), () => {
    quit(split_long_strip())
    saved = read_file("sample.json") else panic("it was saved")
    farm = json.decode_saved<Farm>(saved)
    gone = farm.fields.keys().last() else panic("it has fields")
    expect farm.fields[gone].name == "Long Strip 2"

    fields = farm.fields.filter((id, _) => id != gone)
    borders = farm.borders.filter(pair => pair.0 != gone and pair.1 != gone)
    edited = json.encode(FarmFile { plan_start: 2027, rules: farm.rules, fields, borders })
    write_file("sample.json", edited)

    program = open("sample.json")
    expect screen_of(program).contains("The farm has 1,000 acres in 2027 and 960 in 2028.")
    wait(1s)
    quit(program)
    expect read_file("sample.json") == edited
  })
}

// What the file holds, with none of a farm's rules, so that a test can edit it.
data FarmFile {
  plan_start: Int,
  rules: Rulebook,
  fields: Map<FieldId, Field>,
  borders: Set<(FieldId, FieldId)>,
}

FarmFile is json.Json

test "someone else's version has the warning when it comes on the screen with two sizes"
    with scenarios {
  with_farm_file(small_farm(), () => {
    program = open()
    var theirs = small_farm()
    (east, _) = theirs.split(at(south, 2029), "East", 20, "West")
    theirs.correct_field(east, "East", 30)
    write_farm(theirs)
    (keys, answer) = each(("W", "theirs\r"), ("W", "mine\r{ctrl_r}"), ("", "p"), ("", "q"))
    if keys != "" { press(program, keys, "Someone else saved first") }
    press(program, answer, "200 acres in 2028 and 210 in 2029")
  })
}
