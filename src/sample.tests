import json
import server/scenarios { read_file, run_command }
import ./desk { Desk, row }
import ./fixtures { small_farm }
import ./machine { open, press, quit, saved_farm, with_farm_file }

test "the sample's margins count the crops before" {
  screen = Desk(sample_farm(2027)).press("")
  expect row(screen, "Margin").starts_with("Margin $172,100 $117,300 $0")
  expect not screen.contains("a rule")
}

// The sample, as it was saved before there were amounts and limits, less each `"is_sown": false`.
const older_sample = `
  {"plan_start": 2027, "rules": {"crops": [[1, {"name": "Wheat", "key": "W", "family": "cereal",
  "wait": 0, "need": 440.0, "margin": 210, "harvest": {"first": 29, "last": 32}}], [2,
  {"name": "Barley", "key": "B", "family": "cereal", "wait": 0, "need": 100.0, "margin": 150,
  "harvest": {"first": 28, "last": 29}}], [3, {"name": "Canola", "key": "C",
  "family": "brassica", "wait": 3, "need": 150.0, "margin": 240, "harvest": {"first": 32,
  "last": 34}}], [4, {"name": "Mustard", "key": "M", "family": "brassica", "wait": 3,
  "margin": 170, "harvest": {"first": 33, "last": 34}}], [5, {"name": "Peas", "key": "P",
  "family": "legume", "wait": 3, "need": 150.0, "margin": 120, "harvest": {"first": 30,
  "last": 31}}], [6, {"name": "Lentils", "key": "L", "family": "legume", "wait": 3,
  "margin": 160, "harvest": {"first": 32, "last": 33}}], [7, {"name": "Fallow", "key": "F",
  "family": "fallow", "wait": 1, "margin": -40}]], "never_follow": [[2, 1], [2, 2], [5, 3], [6,
  3], [3, 6]], "never_beside": [[3, 4], [5, 6]]}, "fields": [[1, {"name": "Home",
  "acres": 160.0, "sources": [], "ancestors": [], "seasons": [[2024, {"crop": 1}], [2025,
  {"crop": 5}], [2026, {"crop": 1}], [2027, {"crop": 3, "is_sown": true}]]}], [2,
  {"name": "Windmill", "acres": 140.0, "sources": [], "ancestors": [], "seasons": [[2024,
  {"crop": 3}], [2025, {"crop": 1}], [2026, {"crop": 5}], [2027, {"crop": 1,
  "is_sown": true}]]}], [3, {"name": "Creek", "acres": 100.0, "sources": [], "ancestors": [],
  "seasons": [[2024, {"crop": 1}], [2025, {"crop": 3}], [2026, {"crop": 1}]]}], [4,
  {"name": "Long Strip", "acres": 60.0, "sources": [], "ancestors": [], "seasons": [[2024,
  {"crop": 6}], [2025, {"crop": 1}], [2026, {"crop": 3}]]}], [5, {"name": "Hilltop",
  "acres": 140.0, "sources": [], "ancestors": [], "seasons": [[2024, {"crop": 1}], [2025,
  {"crop": 7}], [2026, {"crop": 1}]]}], [6, {"name": "School", "acres": 100.0, "sources": [],
  "ancestors": [], "seasons": [[2024, {"crop": 5}], [2025, {"crop": 1}], [2026, {"crop": 2}]]}],
  [7, {"name": "Railroad", "acres": 160.0, "sources": [], "ancestors": [], "seasons": [[2024,
  {"crop": 2}], [2025, {"crop": 1}], [2026, {"crop": 7}], [2027, {"crop": 1,
  "is_sown": true}]]}], [8, {"name": "Grandpa's", "acres": 140.0, "sources": [],
  "ancestors": [], "seasons": [[2024, {"crop": 1}], [2025, {"crop": 4}], [2026,
  {"crop": 1}]]}]], "borders": [[1, 2], [1, 3], [2, 4], [3, 4], [3, 5], [5, 6], [6, 7], [7, 8]]}
  `

test "a sample that was saved before has the shading and the margins that it had" {
  screen = Desk(json.decode_saved<Farm>(older_sample)).press("")
  expect row(screen, "Margin").starts_with("Margin $153,200 $101,400 $0")
  expect row(screen, "Railroad")
    == "Railroad 160 Fallow •Wheat WBCMPLF WBCMPLF WBCMPLF WBCMPLF WBCMPLF"
}

test "the sample never replaces a real farm" with scenarios {
  with_farm_file(small_farm(), () => {
    expect run_command("farm.json --sample", has_terminal: true).exit_code == 1
    expect saved_farm() == small_farm()
  })
}

test "the example in README.md runs as shown" with scenarios {
  with_farm_file(small_farm(), () => {
    table = """
      Field      acres  2026     2027     2028     2029     2030     2031     2032
      Home         160  Wheat   •Canola   WB░░░░F  WB░░PLF  WB░░PLF  WBCMPLF  WBCMPLF
      Windmill     140  Peas    •Wheat    WBCM░░F  WBCM░░F  WBCMPLF  WBCMPLF  WBCMPLF
      """
    offered = """
      Home         160  Wheat   •Canola  ?Wheat   ?Peas    ?Wheat   ?Canola  ?Wheat
      Windmill     140  Peas    •Wheat   ?Canola  ?Wheat   ?Wheat   ?Peas    ?Wheat
      """
    sheet = """
      Home, 160 acres
      ===============
      Next to Windmill and Creek.

      History
        2024  Wheat
        2025  Peas
        2026  Wheat

      Plan
        2027  Canola, sown · margin $38,400 · harvest in weeks 32–34
        2028  Wheat, planned · margin $37,600 (+$4,000 after Canola) · harvest in weeks 29–32
        2029  Peas, planned · margin $19,200 · harvest in weeks 30–31
      """

    program = open("trial.json --sample")
    press(program, "", table)
    press(program, "o", offered)
    press(program, "e", "Took 45 offers.")
    press(program, "p", "Home, 160 acres")
    press(program, "w", "Wrote field-sheets.txt")
    quit(program)

    printed = run_command("trial.json --print").stdout
    expect printed.starts_with(sheet) and read_file("field-sheets.txt") == printed
  })
}
