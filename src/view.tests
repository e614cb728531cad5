import json
import ./desk {
  Desk, ctrl_r, delete, down, end, escape, home, left, page_down, page_up, right, row, up,
}
import ./fixtures {
  add_lots, at, barley, creek, east, farm_with_amounts, mustard, north, peas, small_farm, south,
  two_field_farm, west, wheat,
}
import ./offers
import ./sheets
import ./storage

test "offers are shown and totaled, and change nothing until they're taken" {
  var desk = Desk(small_farm())
  screen = desk.press("o")
  expect row(screen, "North").count("?") == 6 and row(screen, "Empty") == "Empty 200 · · · · · ·"
  expect desk.app.farm == small_farm()
  expect not row(desk.press("o"), "North").contains("?")
}

test "one offer is taken, and then the rest, around what's sown and chosen" {
  var desk = Desk(small_farm())
  _ = desk.press("Bs{down}Mo")
  expect desk.press("a").contains("There's no offer for this cell.")

  _ = desk.press(down)
  offer = desk.app.offer_at(at(creek, 2027)) else panic("Creek is empty")
  expect row(desk.press("a"), "Creek").count("?") == 5
  expect desk.app.farm.planting_at(offer.cell)?.crop == offer.crop

  expect desk.press("e").contains("Took 15 offers.")
  farm = desk.app.farm
  expect offers.open_cells(farm).is_empty() and rotation.clashing_cells(farm).is_empty()
  expect farm.planting_at(at(north, 2027))?.crop == barley and farm.is_sown(at(north, 2027))
  expect farm.planting_at(at(south, 2027))?.crop == mustard
  expect desk.press("o").contains("The plan has no empty cells.")
}

test "the totals count what the offers on show do for a crop that's sown" {
  var farm = farm_with_amounts()
  farm.remove_field(east)
  farm.plant(at(west, 2028), wheat)
  farm.set_sown(at(west, 2028), true)
  var desk = Desk(farm)
  screen = desk.press("o")
  expect row(screen, "West").starts_with("West 60 Wheat ?Peas •Wheat")
  expect row(screen, "Margin").starts_with("Margin $12,000 $7,200 $14,700")
  expect desk.press("{right}y").contains("+$2,700 of that margin")
}

test "any change that isn't to a cell withdraws the offers" {
  var desk = Desk(small_farm())
  keys = each("u", ctrl_r, ">", "fLease\r20\r", "i\r7\r", "xy", "{down}/\r15\r\r", "{down}+\r\r")
  expect desk.press("WsuoW").contains("The totals count the offers.")
  expect desk.press(keys + "e").contains("Press o for offers first.")
}

test "it says how many cells it couldn't fill" {
  var farm = small_farm()
  for crop in [wheat, barley, mustard, peas] { farm.remove_crop(crop) }
  expect Desk(farm).press("o").contains("Found no crop within your rules for 12 empty cells.")
}

test "a new farm says how to begin, and ? lists the keys" {
  var desk = Desk(Farm.new(2027))
  expect desk.press("").contains("Press f to add each field.")
  expect desk.press("?").contains("the busiest harvest week")
}

test "the list of keys says what changing a cell does to the offers" {
  screen = Desk(small_farm()).press("?")
  expect screen.contains("empty the cell, or turn") and screen.contains("its offer down")
  expect screen.contains("Changing a cell keeps the offers that still fit. o twice gets fresh ones")
}

test "Page Up and Page Down move ten rows, and Home and End go to the ends of the plan" {
  var farm = two_field_farm()
  add_lots(edit farm, 25)
  var desk = Desk(farm)
  for (keys, place) in [
    (page_down, "Lot 11 in 2027"),
    (page_down, "Lot 21 in 2027"),
    (page_down, "Lot 25 in 2027"),
    (page_up, "Lot 15 in 2027"),
    (end, "Lot 15 in 2032"),
    (home, "Lot 15 in 2027"),
    (left, "Lot 15 in 2026"),
    (left, "Lot 15 in 2025"),
    (home, "Lot 15 in 2027"),
  ] {
    expect desk.press(keys).contains("\n{place} · 10 acres")
  }
}

// Single keys, and some runs of them that get through a whole dialog.
const key_choices: List<Text> = [
  up,
  down,
  left,
  right,
  escape,
  delete,
  ctrl_r,
  "\r",
  "\t",
  " ",
  "W",
  "C",
  "M",
  "P",
  "s",
  "a",
  "e",
  "u",
  "!",
  ">",
  "<",
  "c",
  "r",
  "f",
  "i",
  "n",
  "/",
  "+",
  "x",
  "y",
  "p",
  "?",
  "7",
  "/\r15\r\r",
  "+\r\r",
  "xy",
  "r\t\t\r-7\r",
  "fLease\r20\r",
  "caFlax\r\r\r2\r\r\r9\r2\r",
]

test "whatever is typed, the farm can be saved, printed and undone" (choices: List<u8>) {
  var desk = Desk(small_farm())
  for choice in choices.first_items(40) { _ = desk.press(key_choices[choice % key_choices.size]) }

  farm = desk.app.farm
  expect json.decode_saved<Farm>(storage.encode(farm)) == farm
  expect sheets.all_sheets(farm).count("\nHistory\n") == farm.listed_fields().size
  expect (desk.app.cursor() is none) == farm.fields.is_empty()

  _ = desk.press(escape)
  _ = desk.press(escape)
  expect desk.app.dialog is none
  _ = desk.press("u".repeat(40))
  expect desk.app.farm == small_farm()
}
