// The questions about a crop, and how their answers are read.
import unicode
import ./crops { Crop, CropId, CropKey, Family, Harvest, Rulebook, RunYears, WaitYears }
import ./form { Mistake, Question }
import ./units { Acres, NeededAcres, Week }

// The form has a line for each of these, in this order.
table Line  | label: Str            | example: Str {
  crop_name | "Name"                | ""
  key       | "Key"                 | "a capital or a digit, or blank for its initial"
  family    | "Family"              | "such as cereal"
  wait      | "Years to stay away"  | "after any of its family, or blank for 0"
  need      | "Acres needed a year" | "blank if any amount will do"
  margin    | "Margin, $ an acre"   | "blank for 0"
  harvest   | "Harvest weeks"       | "such as 30-32, or blank for no harvest"
  max_run   | "Most years in a row" | "of this crop alone, or blank for no limit"
}

fn Line.position(self) -> Size { Int(self) }

fn Line.mistake(self, message: Str) -> Mistake { Mistake { question: @position(), message } }

fn Line.answer_for(self, crop: Crop) -> Text {
  match self {
    :crop_name => crop.name
    :key => "{crop.key}"
    :family => crop.family
    :wait => "{crop.wait}"
    :need => if crop.need is some(acres) { acres.text().without_trailing_zeros() } else { "" }
    :margin => "{crop.margin}"
    :harvest => if crop.harvest is some(weeks) { "{weeks.first}-{weeks.last}" } else { "" }
    :max_run => if crop.max_run is some(years) { "{years}" } else { "" }
  }
}

// With no `id`, they're for a new crop.
pub fn questions(rules: Rulebook, id: CropId?) -> List<Question> {
  families = Set.of(rules.crops.map((_, crop) => crop.family)).keys()
  Line.all.map(line => Question {
    label: line.label,
    answer: if id is some(existing) { line.answer_for(rules.crops[existing]) } else { "" },
    example: if line is :family and not families.is_empty() {
      "blank for its own, or type: {families.join(", ")}"
    } else {
      line.example
    },
  })
}

// Returns none if the line was left blank.
fn typed(answers: [Text], line: Line) -> Str? {
  answer = answers[line.position()][..]
  if answer.is_empty() { none } else { answer }
}

pub fn leaves_family_blank(answers: [Text]) -> Bool { typed(answers, :family) is none }

pub fn crop_from(answers: [Text], rules: Rulebook, id: CropId?) -> Crop {
  others = rules.crops.filter_map((other, crop) => if id == other { none } else { some(crop) })
  name = form.name_from(answers, Line.crop_name.position(), others.map(crop => crop.name))

  key = key_from(typed(answers, :key) else unicode.first_graphemes(name, 1))
    else fail Line.key.mistake("A key is one capital letter or digit.")
  if others.first_where(crop => crop.key == key) is some(holder) {
    fail Line.key.mistake("{holder.name} has the key {key}. Choose another.")
  }

  // A crop with no family is in one of its own.
  family = Family.of(unicode.name_key(typed(answers, :family) else name))
    else fail Line.family.mistake("Use plain letters for the family.")

  var crop = Crop { name, key, family }
  if typed(answers, :wait) is some(text) {
    crop.wait =
      wait_from(text) else fail Line.wait.mistake("Give a whole number of years, from 0 to 99.")
  }

  if typed(answers, :need) is some(text) {
    crop.need = some(
      need_from(text) else fail Line.need.mistake(
        "Give the acres as a number such as 1200 or 80.5, up to a million."
      )
    )
  }

  crop.margin = form.dollars_from(answers, Line.margin.position())
  if typed(answers, :harvest) is some(text) {
    crop.harvest = some(
      harvest_from(text)
        else fail Line.harvest.mistake("Give a week from 1 to 52, or two such as 30-32.")
    )
  }

  if typed(answers, :max_run) is some(text) {
    crop.max_run = some(
      run_from(text) else fail Line.max_run.mistake(
        "Give a whole number of years, from 1 to 99, or leave it blank."
      )
    )
  }

  crop
}

fn key_from(text: Str) -> CropKey? {
  [char] = text.char_list() else return none
  CropKey.of(unicode.upper_char(char))
}

fn wait_from(text: Str) -> WaitYears? { WaitYears.of(try text.to_int()) }

fn run_from(text: Str) -> RunYears? { RunYears.of(try text.to_int()) }

fn need_from(text: Str) -> NeededAcres? { NeededAcres.of(try Acres.read(text)) }

fn harvest_from(text: Str) -> Harvest? {
  (first, last) = text.cut('-')
  Harvest { first: try week_from(first), last: try week_from(last else first) }
}

fn week_from(text: Str) -> Week? { Week.of(try text.trim().to_int()) }
