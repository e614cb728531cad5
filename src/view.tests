import json
import ./desk { Desk, ctrl_r, delete, down, escape, left, right, up }
import ./fixtures { small_farm }
import ./sheets
import ./storage

test "a new farm says how to begin, and ? lists the keys" {
  var desk = Desk(Farm.new(2027))
  expect desk.press("").contains("Press f to add each field.")
  expect desk.press("?").contains("the busiest harvest week")
}

test "the list of keys says what changing a cell does to the offers" {
  screen = Desk(small_farm()).press("?")
  expect screen.contains("empty the cell, or turn") and screen.contains("its offer down")
  expect screen.contains("Changing a cell keeps the offers that still fit. o twice gets fresh ones")
}

// Single keys, and some runs of them that get through a whole dialog.
const key_choices: List<Text> = [
  up,
  down,
  left,
  right,
  escape,
  delete,
  ctrl_r,
  "\r",
  "\t",
  " ",
  "W",
  "C",
  "M",
  "P",
  "s",
  "a",
  "e",
  "u",
  "!",
  ">",
  "<",
  "c",
  "r",
  "f",
  "i",
  "n",
  "/",
  "+",
  "x",
  "y",
  "p",
  "?",
  "7",
  "/\r15\r\r",
  "+\r\r",
  "xy",
  "r\t\t\r-7\r",
  "fLease\r20\r",
  "caFlax\r\r\r2\r\r\r9\r2\r",
]

test "whatever is typed, the farm can be saved, printed and undone" (choices: List<u8>) {
  var desk = Desk(small_farm())
  for choice in choices.first_items(40) { _ = desk.press(key_choices[choice % key_choices.size]) }

  farm = desk.app.farm
  expect json.decode_saved<Farm>(storage.encode(farm)) == farm
  expect sheets.all_sheets(farm).count("\nHistory\n") == farm.listed_fields().size
  expect (desk.app.cursor() is none) == farm.fields.is_empty()

  _ = desk.press(escape)
  _ = desk.press(escape)
  expect desk.app.dialog is none
  _ = desk.press("u".repeat(40))
  expect desk.app.farm == small_farm()
}
