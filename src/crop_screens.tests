import ./desk { Desk, backspace, delete, down, erase, escape, row, up }
import ./farm { Farm }
import ./fixtures { canola, east, small_farm, two_field_farm, wheat }
import ./sample
import ./year_summary

test "a new crop can be planted by its key" {
  var desk = Desk(small_farm())
  expect desk.press("caFlax\r\r\r4\r30\r95\r35\r\r").contains("week 35")
  _ = desk.press(escape)
  expect row(desk.press("F"), "North") == "North 100 · Flax WBCMP░ WBCMP░ WBCMP░ WBCMP░ WBCMPF"
}

test "a mistake keeps the form open at that line" {
  var desk = Desk(small_farm())
  expect desk.press("caChickpeas" + "\r".repeat(8))
    .contains("Canola has the key C. Choose another.")
  expect desk.session.focused_name() == "Key" and desk.app.farm == small_farm()
  _ = desk.press("K" + "\r".repeat(7))
  expect desk.app.farm.rules.with_key('K') is not none
}

test "a crop can't be edited to have another's key" {
  var desk = Desk(small_farm())
  expect desk.press("c\r\r{backspace}P" + "\r".repeat(7))
    .contains("Peas has the key P. Choose another.")
  expect desk.app.farm == small_farm()
}

test "a longer waiting period shades more at once" {
  var desk = Desk(small_farm())
  _ = desk.press("Cc{down}{down}\r{down}{down}{down}{backspace}4\r\r\r\r\r{escape}")
  expect desk.app.farm.rules.crops[canola].wait == 4
  expect row(desk.press(""), "North").ends_with("WB░MP WB░MP WBCMP")
}

test "a crop is removed only if no field has it" {
  var desk = Desk(small_farm())
  expect desk.press("Wc{delete}").contains("so it has to stay")
  _ = desk.press(down + delete.repeat(4))
  expect desk.app.farm.rules.crops.keys() == [wheat]
}

const to_wheats_limit = "c\r{down.repeat(7)}"

test "a limit on years in a row is set, listed, taken off and undone" {
  var desk = Desk(small_farm())
  screen = desk.press("o{to_wheats_limit}2\r")
  expect screen.contains("Wheat · Most years in a row: 2 years")
  expect screen.words().list().join(" ").contains("W Wheat cereal 0 years 2 years 100 $200")
  expect desk.app.proposal is none

  expect desk.press("\r{down.repeat(7)}{erase}\r").contains("Most years in a row: no limit")
  expect desk.app.farm == small_farm()
  _ = desk.press("{escape}")
  _ = desk.press("u")
  expect desk.app.farm.rules.crops[wheat].max_run == 2
}

test "a limit that isn't from 1 to 99 is refused" {
  var desk = Desk(small_farm())
  expect desk.press("{to_wheats_limit}{each("0", "100")}\r").contains("years, from 1 to 99")
  expect desk.app.farm == small_farm()
}

test "the empty Family line says what a blank does, and saving names the family" {
  var desk = Desk(two_field_farm())
  expect row(desk.press("caLentils\r\r"), "│ Family")
    == "│ Family blank for its own, or type: wheat, legume, fallow │"
  expect desk.press("\r3\r\r\r\r\r").contains(`Lentils is in the family "lentils".`)
  expect row(desk.press(escape), "East").starts_with("East 100 Peas W░FL ")
}

test "a family that's typed gets no message, and shades the new crop" {
  var desk = Desk(two_field_farm())
  expect not desk.press("caLentils\r\rlegume\r3\r\r\r\r\r").contains("in the family")
  expect row(desk.press(escape), "East").starts_with("East 100 Peas W░F░ ")
}

test "families that don't fit on the empty line go on below it" {
  var desk = Desk(sample.sample_farm(2027))
  screen = desk.press("caLupins\rU\r")
  expect row(screen, "│ Family") == "│ Family blank for its own, or type: cereal, brassica, │"
  expect row(screen, "│  ") == "│ legume, fallow │"
  expect not desk.press("l").contains("legume, fallow")
}

type Word = wheat | legume | lentils | pulse
type Words = List<Word> where 1 <= it.size <= 3

test "no empty line reads like an answer, and a crop's family is typed or else announced" (
  families: Words,
  name: Word,
  typed: Word?,
  is_new: Bool,
) {
  var farm = Farm.new(2027)
  for at, family in families {
    _ = farm.add_crop(Crop { name: "Crop {at}", key: ['1', '2', '3'][at], family: family.name })
  }

  var desk = Desk(farm)
  _ = desk.press(if is_new { "ca" } else { "c\r" })
  empty = desk.press("{erase}{name.name}\r" + "{erase}{down}".repeat(6) + erase)
  for question in crop_form.questions(farm.rules, none)[1..] {
    expect row(empty, "│ {question.label}").contains("blank")
  }

  screen = desk.press("{up.repeat(5)}{typed?.name else each("", " ")}" + "\r".repeat(6))
  crop = desk.app.farm.rules.crops.values().first_where(each => each.name == name.name)
    else panic("it was saved")
  expect crop.family == (typed else name).name
  expect screen.contains("is in the family \"{crop.family}\"") == (typed is none)
}

test "harvest weeks that are typed backward run over the new year" {
  var farm = two_field_farm()
  farm.correct_field(east, "East", 102)
  var desk = Desk(farm)
  _ = desk.press("c\r{down.repeat(6)}32-30\r\r{escape}")
  screen = desk.press("W")
  expect row(screen, "Wheat, planned").ends_with("harvest in weeks 32–30")
  expect row(screen, "Busiest") == "Busiest week w1 1 w1 2 · · · · ·"

  weeks = year_summary.lines(desk.app.farm, 2027).filter(line => line.starts_with("Week "))
  expect weeks.size == 51 and not weeks.any(line => line.starts_with("Week 31"))
  expect weeks.all(line => line.ends_with("█ 2, busiest"))
}
