// The questions about a crop, and how their answers are read.
import unicode
import ./crops { Crop, CropId, CropKey, Family, Harvest, Rulebook, RunYears, WaitYears }
import ./form { Mistake, Question }
import ./units { Acres, NeededAcres, Week }

// With no `id`, they're for a new crop.
pub fn questions(rules: Rulebook, id: CropId?) -> List<Question> {
  families = Set.of(rules.crops.map((_, crop) => crop.family)).keys()
  var all: List<Question> = [
    Question { label: "Name" },
    Question { label: "Key", example: "a capital or a digit, or blank for its initial" },
    Question {
      label: "Family",
      example: if families.is_empty() {
        "such as cereal"
      } else {
        "blank for its own, or type: {families.join(", ")}"
      },
    },
    Question { label: "Years to stay away", example: "after any of its family, or blank for 0" },
    Question { label: "Acres needed a year", example: "blank if any amount will do" },
    Question { label: "Margin, $ an acre", example: "blank for 0" },
    Question { label: "Harvest weeks", example: "such as 30-32, or blank for no harvest" },
    Question { label: "Most years in a row", example: "of this crop alone, or blank for no limit" },
  ]

  if id is some(existing) {
    for position, answer in answers_for(rules.crops[existing]) { all[position].answer = answer }
  }

  all
}

fn answers_for(crop: Crop) -> List<Text> {
  need = if crop.need is some(acres) { acres.text().without_trailing_zeros() } else { "" }
  weeks = if crop.harvest is some(harvest) { "{harvest.first}-{harvest.last}" } else { "" }
  run = if crop.max_run is some(years) { "{years}" } else { "" }
  [crop.name, "{crop.key}", crop.family, "{crop.wait}", need, "{crop.margin}", weeks, run]
}

pub fn crop_from(answers: [Text], rules: Rulebook, id: CropId?) -> Crop {
  [_, key, family, wait, need, _, weeks, run] = answers else panic("there are eight questions")
  others = rules.crops.filter_map((other, crop) => if id == other { none } else { some(crop) })
  name = form.name_from(answers, 0, others.map(crop => crop.name))

  chosen_key = key_from(if key.is_empty() { unicode.first_graphemes(name, 1) } else { key })
    else fail Mistake { question: 1, message: "A key is one capital letter or digit." }
  if others.first_where(crop => crop.key == chosen_key) is some(holder) {
    fail Mistake { question: 1, message: "{holder.name} has the key {chosen_key}. Choose another." }
  }

  Crop {
    key: chosen_key,
    // A crop with no family is in one of its own.
    family: Family.of(unicode.name_key(if family.is_empty() { name } else { family }))
      else fail Mistake { question: 2, message: "Use plain letters for the family." },
    wait: wait_from(wait)
      else fail Mistake { question: 3, message: "Give a whole number of years, from 0 to 99." },
    need: if need.is_empty() {
      none
    } else {
      some(need_from(need) else fail Mistake {
        question: 4,
        message: "Give the acres as a number such as 1200 or 80.5, up to a million.",
      })
    },
    margin: form.dollars_from(answers, 5),
    harvest: if weeks.is_empty() {
      none
    } else {
      some(harvest_from(weeks) else fail Mistake {
        question: 6,
        message: "Give a week from 1 to 52, or two such as 30-32.",
      })
    },
    max_run: if run.is_empty() {
      none
    } else {
      some(run_from(run) else fail Mistake {
        question: 7,
        message: "Give a whole number of years, from 1 to 99, or leave it blank.",
      })
    },
    name,
  }
}

pub fn leaves_family_blank(answers: [Text]) -> Bool { answers[2].is_empty() }

fn key_from(text: Str) -> CropKey? {
  [char] = text.char_list() else return none
  CropKey.of(unicode.upper_char(char))
}

fn wait_from(text: Str) -> WaitYears? {
  if text.is_empty() { 0 } else { WaitYears.of(try text.to_int()) }
}

fn run_from(text: Str) -> RunYears? { RunYears.of(try text.to_int()) }

fn need_from(text: Str) -> NeededAcres? { NeededAcres.of(try Acres.read(text)) }

fn harvest_from(text: Str) -> Harvest? {
  (first, last) = text.cut('-')
  Harvest { first: try week_from(first), last: try week_from(last else first) }
}

fn week_from(text: Str) -> Week? { Week.of(try text.trim().to_int()) }
