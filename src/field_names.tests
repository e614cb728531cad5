// How the fields' names read when there isn't room for them.
import unicode
import ./desk { Desk, down, right, row }
import ./farm { Farm }
import ./fixtures { at }
import ./sample { sample_farm }
import ./units { FieldAcres, acres_text }

fn farm_of(names: [Str]) -> Farm {
  var farm = Farm.new(2027)
  for name in names { _ = farm.add_field(name, 2000) }
  farm
}

// The name and the acres in each field's row, on a screen that's 80 columns wide.
fn labels(edit desk: Desk) -> List<Text> {
  rows = desk.press("").lines()[2..2 + desk.app.farm.listed_fields().size].map(line => Text(line))
  rows.map(line => unicode.truncate(line, 17, "").words().list().join(" "))
}

test "names that begin alike show the words that tell them apart" {
  var desk = Desk(farm_of([
    "Anderson north quarter",
    "Anderson south quarter",
    "Anderson home section east",
    "Anderson home section west",
    "Section 14 NE",
    "Section 14 NW",
  ]))

  shown = labels(edit desk)
  for position, word in ["north", "south", "east", "west", "NE", "NW"] {
    expect shown[position].contains(word)
      and shown[position].contains("…")
      and shown[position].ends_with(" 2,000")
  }

  expect row(desk.press(""), "Field ") == "Field acres 2026 2027 2028 2029 2030 2031 2032"
}

test "the parts of a split can be told apart by the names that are proposed for them" {
  var desk = Desk(sample_farm(2027))
  _ = desk.press("{down}{down}{down}{right}/\r20\r\r")
  [whole, first, second] = labels(edit desk)[3..6] else panic("that's three rows")
  expect whole == "Long Strip 60"
  expect first.starts_with("↳ ") and first.ends_with("1 20")
  expect second.starts_with("↳ ") and second.ends_with("2 40")
}

test "long names can be told apart in the lists of neighbors and of fields to join" {
  farm = farm_of([
    "Home",
    "The old Anderson place by the river, east",
    "The old Anderson place by the river, west",
  ])
  screen = Desk(farm).press(each("n", "+"))
  rows = screen.lines().filter(line => line.starts_with("│") and line.contains("2,000 acres"))
  expect rows[0].contains("east") and rows[1].contains("west")
}

test "a cut that can't be another field's keeps just the start of the name" {
  var desk = Desk(farm_of(["Anderson north quarter", "Anderson north quarter", "Railroad east"]))
  expect labels(edit desk) == ["Anderson … 2,000", "Anderson … 2,000", "Railroad … 2,000"]
}

test "a name keeps two pieces if it takes both to tell it apart" {
  var farm = farm_of(["Anderson north quarter", "Anderson south quarter"])
  for id, field in copy farm.fields {
    _ = farm.split(at(id, 2028), "{field.name} 1", 1000, "{field.name} 2")
  }

  var desk = Desk(farm)
  expect labels(edit desk)[..3] == ["…north…ter 2,000", "↳ …north…1 1,000", "↳ …north…2 1,000"]
}

test "a name is cut inside a word if whole words don't fit" {
  var desk = Desk(farm_of(["TheAndersonNorthQuarter", "theandersonSouthQuarter"]))
  expect labels(edit desk) == ["…rsonNort… 2,000", "…rsonSout… 2,000"]
}

test "a name that no cut tells apart gets its row's number, unless another name ends in that" {
  var desk = Desk(farm_of(["Lot #3", "Lot 11111111111", "Lot 111111111111"]))
  expect labels(edit desk) == ["Lot #3 2,000", "Lot 111…#2 2,000", "Lot 111…#6 2,000"]
}

test "a row's number is never cut, however little room the acres leave" {
  var farm = farm_of([])
  for _ in 1..=120 { _ = farm.add_field("Lot", 10) }
  whole = farm.add_field("Anderson 111", 999_999.99)
  (first, _) = farm.split(at(whole, 2028), "Anderson 1111", 500_000.01, "Anderson 11111")
  var desk = Desk(farm)
  desk.app.go_to(at(first, 2028))
  expect desk.press("").contains("\n↳#122 500,000.01\n↳#123 499,999.98\n")
}

test "a name that's typed with the mark doesn't read like the part that has it" {
  var farm = farm_of(["↳ East", "Home"])
  _ = farm.split(at(farm.listed_fields()[1], 2028), "East", 1000, "West")
  var desk = Desk(farm)
  expect labels(edit desk) == ["↳ East#1 2,000", "Home 2,000", "↳ East 1,000", "↳ West 1,000"]
}

// There are few, so that names often begin or end alike. Some look like what the table adds.
const words: List<Text> = [
  "Anderson",
  "north",
  "NORTH",
  "south",
  "quarter",
  "Section14NE",
  "Section14NW",
  "北の畑",
  "1",
  "11",
  "#1",
  "#2",
  "…",
  "↳",
]

// The wider the number, the less room there is for the name.
const sizes: List<FieldAcres> = [60, 2000, 1234.5, 999_999.99]

type Word = Int where 0 <= it < words.size
type Words = List<Word> where 1 <= it.size <= 5
type SizePick = Int where 0 <= it < sizes.size
data Lot { words: Words, size: SizePick, is_split: Bool }
type Lots = List<Lot> where 1 <= it.size <= 8
type Width = Int where 80 <= it <= 160

// Returns whether `shown` could be that name, where each "…" may stand for anything.
fn reads_as(shown: Str, name: Str) -> Bool {
  (start, some(rest)) = shown.cut_text("…") else return shown == name
  after = name.strip_prefix(start) else return false
  any at in 0..=after.size {
    after.slice(at, after.size) is some(end) and reads_as(rest, end)
  }
}

test "no two fields with different names read the same, and each row keeps the rest" (
  start: Words,
  lots: Lots,
  width: Width,
) {
  var farm = Farm.new(2027)
  for number, lot in lots {
    // Every other name has the same start.
    picks = if number % 2 == 0 { start + lot.words } else { lot.words }
    name = picks.map(word => words[word]).join(" ")
    id = farm.add_field(name, sizes[lot.size])
    if lot.is_split { _ = farm.split(at(id, 2028), "{name} 1", 20, "{name} 2") }
  }

  lines = Desk(farm, (width, 40)).press("").lines().map(line => Text(line))
  acres_end = (lines[1].find_bytes("acres") else panic("there's a heading")) + 5
  fields = farm.listed_fields().map(id => farm.fields[id])
  var seen = Map<Text, Text>()
  for position, field in fields {
    label = unicode.truncate(lines[2 + position], acres_end, "")
    acres = " {acres_text(field.acres)}"
    title = (label.strip_suffix(acres) else panic("no acres in {label}")).trim_end()
    expect seen.get_or_insert(title, field.name) == field.name

    mark = if field.sources.is_empty() { "" } else { "↳" }
    shown = (title.strip_prefix(mark) else panic("no ↳ in {label}")).trim_start()
    room = acres_end - acres.size - 2 * mark.char_count()
    if unicode.display_width(field.name) > room {
      expect fields.all(other => other.name == field.name or not reads_as(shown, other.name))
      expect reads_as(shown, field.name) or shown.cut_last('#').1?.to_int() is not none
    } else if not field.name.starts_with("↳ ") {
      expect shown == field.name
    }
  }
}
