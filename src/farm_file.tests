// Which files are read as a farm, and which are refused.
import json
import ./crops { CropId }
import ./drawn { Changes, farm_after }
import ./farm { Farm, FieldId }
import ./fixtures { at }
import ./storage

// The first release saved this. It has the odd things that a fair file may have: a field that was
// split again in its first season, parts that no longer add up after a correction, and a joined
// field that's listed as bordering itself and its own source.
const first_release = `
  {"plan_start": 2027,
  "rules": {
    "crops": [
      [1, {"name": "Wheat", "key": "W", "family": "cereal", "wait": 0, "need": 100.00,
        "margin": 200, "harvest": {"first": 30, "last": 31}}],
      [2, {"name": "Canola", "key": "C", "family": "brassica", "wait": 3, "margin": 250}]],
    "never_follow": [[1, 2]],
    "never_beside": [[1, 2]]},
  "fields": [
    [1, {"name": "North", "acres": 100.00, "until": 2028, "sources": [], "ancestors": [],
      "seasons": [[2026, {"crop": 2, "is_sown": false}], [2027, {"crop": 1, "is_sown": true}]]}],
    [2, {"name": "Creek", "acres": 40.00, "until": 2030, "sources": [], "ancestors": [],
      "seasons": []}],
    [3, {"name": "North 1", "acres": 35.00, "since": 2028, "until": 2030, "sources": [1],
      "ancestors": [1], "seasons": []}],
    [4, {"name": "North 2", "acres": 70.00, "since": 2028, "until": 2028, "sources": [1],
      "ancestors": [1], "seasons": []}],
    [5, {"name": "North 2 1", "acres": 30.00, "since": 2028, "sources": [4], "ancestors": [4, 1],
      "seasons": []}],
    [6, {"name": "North 2 2", "acres": 40.00, "since": 2028, "sources": [4], "ancestors": [4, 1],
      "seasons": []}],
    [7, {"name": "North 1+Creek", "acres": 70.00, "since": 2030, "sources": [3, 2],
      "ancestors": [3, 2, 1], "seasons": [[2030, {"crop": 2, "is_sown": false}]]}]],
  "borders": [[3, 4], [5, 3], [6, 3], [5, 6], [7, 4], [7, 5], [7, 6], [1, 2], [1, 7], [3, 2],
    [3, 7], [4, 2], [4, 7], [5, 2], [5, 7], [6, 2], [6, 7], [7, 2], [7, 7]]}
  `

test "a farm that the first release saved still opens" {
  farm = json.decode_saved<Farm>(first_release)
  expect farm.listed_fields() == [1, 3, 5, 6, 2, 7].map(number => FieldId(number))
  expect farm.is_sown(at(FieldId(1), 2027))
  expect farm.planting_at(at(FieldId(7), 2030))?.crop == CropId(2)
  expect farm.neighbors_of(at(FieldId(7), 2030)) == [FieldId(5), FieldId(6)]
  expect farm.rules.amounts.is_empty() and farm.rules.crops.all((_, crop) => crop.max_run is none)
}

// Returns why that file is refused once each `(good, bad)` is replaced, or "" if it's accepted.
fn refusal(changes: [(Str, Str)]) -> Text {
  var file = Text(first_release)
  for (good, bad) in changes {
    expect file.count(good) == 1
    file = file.replace(good, bad)
  }

  _ = json.decode_saved<Farm>(file) catch problem { return "{problem}" }
  ""
}

test "a rule about a crop that doesn't exist is refused" {
  (rule, pair) = (each("never_follow", "never_beside"), each("[1, 3]", "[3, 1]"))
  expect refusal([("\"{rule}\": [[1, 2]", "\"{rule}\": [{pair}")])
    .ends_with("breaks a rule on \"crops\" and \"{rule}\"")
}

fn refusal_of_amount(entry: Str) -> Text {
  refusal([(`"never_follow"`, "\"amounts\": [{entry}], \"never_follow\"")])
}

test "an amount is refused if it's out of range, or for a crop that doesn't exist" {
  expect refusal_of_amount("[[1, 2], -100000], [[2, 2], 100000]") == ""
  expect refusal_of_amount(each("[[1, 3], 5]", "[[3, 1], 5]"))
    .ends_with(`breaks a rule on "crops" and "amounts"`)
  for entry in [
    "[[1, 2], 100001]",
    "[[1, 2], -100001]",
    "[[1, 2], 4.5]",
    "[[1, 2], 5], [[1, 2], 6]",
  ] {
    expect refusal_of_amount(entry).contains("amounts")
  }
}

test "a limit on years in a row is refused unless it's from 1 to 99" {
  (years, is_fair) = each((0, false), (1, true), (99, true), (100, false))
  expect refusal([(`"wait": 3`, "\"wait\": 3, \"max_run\": {years}")]).is_empty() == is_fair
}

test "two crops with one key are refused" {
  expect refusal([(`"key": "C"`, `"key": "W"`)]).ends_with(`breaks a rule on "crops"`)
}

test "an id or a season that's given twice is refused, since one of the two would be lost" {
  expect refusal([
    each(
      (`[[2026, {"crop": 2`, `[[2027, {"crop": 2`),
      (`"crops": [`, `"crops": [[1, {"name": "Rye", "key": "R", "family": "cereal"}],`),
      (`"fields": [`, `"fields": [[2, {"name": "Lease", "acres": 10}],`),
    ),
  ]) != ""
}

test "a border with a field that doesn't exist is refused" {
  expect refusal([("[7, 7]", each("[7, 8]", "[8, 7]"))])
    .ends_with(`breaks a rule on "fields" and "borders"`)
}

// Each has one fault, and is otherwise a fair list of fields.
const impossible_fields: List<List<Text>> = [
  // It's its own source, or two fields are each other's.
  [`"since": 2028, "until": 2028, "sources": [0], "ancestors": [0]`],
  [
    `"since": 2028, "until": 2028, "sources": [1], "ancestors": [0, 1]`,
    `"since": 2028, "until": 2028, "sources": [0], "ancestors": [0, 1]`,
  ],
  // It ends with nothing made from it, or begins from nothing.
  [`"until": 2028`],
  [`"since": 2028`],
  // It has the history of land that it wasn't made from.
  [`"ancestors": [1]`, `"seasons": []`],
  [`"until": 2028`, `"since": 2028, "sources": [0], "ancestors": [0, 2]`, `"seasons": []`],
  // Its land would be counted twice in some year, or not at all.
  [`"seasons": []`, `"sources": [0], "ancestors": [0]`],
  [`"seasons": []`, `"since": 2028, "sources": [0], "ancestors": [0]`],
  [`"until": 2029`, `"since": 2028, "sources": [0], "ancestors": [0]`],
  [`"until": 2027`, `"since": 2028, "sources": [0], "ancestors": [0]`],
  // It ends before it begins.
  [
    `"until": 2028`,
    `"since": 2028, "until": 2027, "sources": [0], "ancestors": [0]`,
    `"since": 2027, "sources": [1], "ancestors": [0, 1]`,
  ],
  // It's both split and joined.
  [
    `"until": 2028`,
    `"until": 2028`,
    `"since": 2028, "sources": [0], "ancestors": [0]`,
    `"since": 2028, "sources": [0, 1], "ancestors": [0, 1]`,
  ],
]

// The fields are numbered from 0.
fn file_of(fields: [Text]) -> Text {
  entries = List.filled_by(fields.size, id => {
    "[{id}, \{\"name\": \"Lot\", \"acres\": 10, {fields[id]}}]"
  })

  "\{\"plan_start\": 2027, \"fields\": [{entries.join(", ")}]}"
}

test "fields that no splits or joins could have made are refused" {
  _ = json.decode_saved<Farm>(
    file_of(impossible_fields[each(0..impossible_fields.size)])
  ) catch problem {
    expect "{problem}".ends_with(`breaks a rule on "fields"`)
    return
  }

  panic("it was accepted")
}

test "any farm that the program can make is read back as it was" (changes: Changes) {
  farm = farm_after(changes)
  read_back = json.decode_saved<Farm>(storage.encode(farm))
  expect read_back == farm and read_back.listed_fields() == farm.listed_fields()
  expect read_back.rules.crops.keys() == farm.rules.crops.keys()
}
