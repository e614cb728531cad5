import extra/term_ui as ui
import ./desk { Desk, delete, down, erase, escape, right, row }
import ./farm { Farm }
import ./fixtures { add_trials, barley, farm_with_amounts, small_farm, wheat }
import ./sample { sample_farm }

test "forbidding a succession shades the next year" {
  var desk = Desk(small_farm())
  expect desk.press("Br{down} ").contains("Wheat may not follow Barley.")
  expect desk.app.farm.rules.may_follow(wheat, barley)
  expect row(desk.press(escape), "North").starts_with("North 100 · Barley ░░CMP WBCMP")
}

test "forbidding neighbors shades the field next door, and can be taken back" {
  var desk = Desk(small_farm())
  expect desk.press("Wr\t ").contains("Wheat may not be next to Wheat.")
  expect row(desk.press(escape), "South").starts_with("South 60 · ░BCMP WBCMP")
  _ = desk.press("r\t ")
  expect desk.app.farm.rules == small_farm().rules
}

test "the cursor stops at the last crop" {
  expect Desk(small_farm())
    .press("r" + down.repeat(9) + right.repeat(9))
    .contains("Peas may follow Peas, and")
}

test "there are no rules without crops" {
  expect Desk(Farm.new(2027)).press("r").contains("There are no crops yet.")
}

const edit_wheat_after_peas = "r\t\t{down}\r{erase}"

test "the third grid has the amounts, and Tab goes round to the first" {
  var desk = Desk(farm_with_amounts())
  screen = desk.press("r\t\t ")
  expect screen.contains("Wheat loses $40 an acre after Wheat.")
  expect ["W Wheat", "P Peas", "F Fallow"].map(name => row(screen, "│ {name}"))
    == ["│ W Wheat -40 · · │", "│ P Peas +45 · · │", "│ F Fallow +60 · · │"]
  expect desk.press("\t\r").contains("Wheat may follow Wheat.")
  expect desk.app.farm == farm_with_amounts()
}

test "an amount that isn't whole dollars up to 100,000 is refused" {
  var desk = Desk(farm_with_amounts())
  screen = desk.press("{edit_wheat_after_peas}{each("4.5", "100001", "-100001", "some")}\r")
  expect screen.contains("Give whole dollars, from -100000 to 100000.")
  expect desk.press(escape).contains("Wheat gains $45 an acre after Peas.")
  expect desk.app.farm == farm_with_amounts()
}

test "the largest loss is shown in full, shades nothing, and can be undone" {
  var desk = Desk(farm_with_amounts())
  expect row(desk.press("{edit_wheat_after_peas}-100000\r"), "│ P Peas") == "│ P Peas -100000 · · │"
  expect not desk.press(escape).contains("░")
  _ = desk.press("u")
  expect desk.app.farm == farm_with_amounts()
}

test "a blank amount is 0, and withdraws the offers" {
  var desk = Desk(farm_with_amounts())
  expect desk.press("o{edit_wheat_after_peas}\r").contains("Wheat earns its own margin after Peas.")
  expect desk.app.proposal is none and desk.app.farm.rules.amounts.size == 2
}

test "no amount is cut off, however many crops there are" {
  var farm = sample_farm(2027)
  add_trials(edit farm, 7)
  ids = farm.rules.crops.keys()
  for earlier in ids {
    for position, later in ids { farm.set_amount(earlier, later, position - 100_000) }
  }

  var desk = Desk(farm)
  _ = desk.press("r\t\t")
  for position in 0..ids.size {
    expect ui.highlighted_text(desk.frame()).words().has("{position - 100_000}")
    amounts = row(desk.press(right + down), "│ L Lentils").words().list()[3..10]
    expect amounts.all(text => text.to_int() is some(amount) and amount < -99_900)
  }
}

test "a removed crop's amounts go with it" {
  var desk = Desk(farm_with_amounts())
  _ = desk.press("c{down}{down}{delete}aOats" + "\r".repeat(8) + escape)
  screen = desk.press("r\t\t")
  expect row(screen, "│ O Oats") == "│ O Oats · · · │"
  expect row(screen, "│ P Peas") == "│ P Peas +45 · · │"
}
