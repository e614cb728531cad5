// How the fields' names read when there isn't room for them.
import unicode
import ./desk { Desk, down, right, row }
import ./farm { Farm }
import ./sample { sample_farm }

fn farm_of(names: [Str]) -> Farm {
  var farm = Farm.new(2027)
  for name in names { _ = farm.add_field(name, 2000) }
  farm
}

// The name and the acres in each field's row, on a screen that's 80 columns wide.
fn labels(edit desk: Desk) -> List<Text> {
  rows = desk.press("").lines()[2..2 + desk.app.farm.listed_fields().size].map(line => Text(line))
  rows.map(line => unicode.truncate(line, 17, "").words().list().join(" "))
}

test "names that begin alike show the words that tell them apart" {
  var desk = Desk(farm_of([
    "Anderson north quarter",
    "Anderson south quarter",
    "Anderson home section east",
    "Anderson home section west",
    "Section 14 NE",
    "Section 14 NW",
  ]))

  shown = labels(edit desk)
  for position, word in ["north", "south", "east", "west", "NE", "NW"] {
    expect shown[position].contains(word)
      and shown[position].contains("…")
      and shown[position].ends_with(" 2,000")
  }

  expect row(desk.press(""), "Field ") == "Field acres 2026 2027 2028 2029 2030 2031 2032"
}

test "the parts of a split can be told apart by the names that are proposed for them" {
  var desk = Desk(sample_farm(2027))
  _ = desk.press("{down}{down}{down}{right}/\r20\r\r")
  [whole, first, second] = labels(edit desk)[3..6] else panic("that's three rows")
  expect whole == "Long Strip 60"
  expect first.starts_with("↳ ") and first.ends_with("1 20")
  expect second.starts_with("↳ ") and second.ends_with("2 40")
}

test "long names can be told apart in the lists of neighbors and of fields to join" {
  farm = farm_of([
    "Home",
    "The old Anderson place by the river, east",
    "The old Anderson place by the river, west",
  ])
  screen = Desk(farm).press(each("n", "+"))
  rows = screen.lines().filter(line => line.starts_with("│") and line.contains("2,000 acres"))
  expect rows[0].contains("east") and rows[1].contains("west")
}
