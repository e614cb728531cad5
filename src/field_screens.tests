import ./desk { Desk, down, erase, escape, left, right, row, up }
import ./fixtures { add_lots, creek, east, north, small_farm, two_field_farm }

test "a farm is entered from nothing" {
  var desk = Desk(Farm.new(2027))
  _ = desk.press("caOats\r\r\r2\r\r\r\r\r{escape}")
  screen = desk.press("fHome\r80.5\r{left}O")
  expect row(screen, "Home") == "Home 80.5 Oats ░ ░ O O O O"
}

test "a field needs a name of its own, and some acres" {
  var desk = Desk(small_farm())
  expect desk.press("fnorth\r10\r").contains("The name north is taken.")
  expect desk.press(" 40\r{erase}" + each("", "0", "-3", "1,5", "1000001") + "\r")
    .contains("Give the acres")
  expect desk.app.farm == small_farm()
}

test "a field's name is still taken when it's due to be split" {
  var desk = Desk(small_farm())
  expect desk.press("{right}/\r25\r\rfNorth\r10\r").contains("The name North is taken.")
}

type Name = north | south | east

type Naming = add(Name) | rename(Name) | split(Name, Name) | join(Name) | remove | next | previous
type Namings = List<Naming> where it.size <= 12

test "no two fields that are farmed in one season have one name" (namings: Namings) {
  var desk = Desk(small_farm())
  _ = desk.press("{right}/\r25\r\r")
  for naming in namings {
    _ = desk.press(match naming {
      :add(name) => "f{name.name}\r10\r"
      :rename(name) => "i{erase}{name.name}\r\r"
      :split(first, rest) => "/{erase}{first.name}\r1\r{erase}{rest.name}\r"
      :join(name) => "+\r{erase}{name.name}\r"
      :remove => "xy"
      :next => down
      :previous => up
    })

    _ = desk.press(escape)
    for year in 2027..=2028 {
      names = desk.app.farm.fields.filter_map((_, field) => {
        if field.exists_in(year) { some(field.name.lower_ascii()) } else { none }
      })

      expect Set.of(names).size == names.size
    }
  }
}

test "a part may have the old field's name, and a field may keep a name that another has" {
  var farm = small_farm()
  farm.correct_field(creek, "South", 40)
  var desk = Desk(farm)
  _ = desk.press("{right}/{erase}North\r25\r\r")
  expect row(desk.press(""), "↳ North ").starts_with("↳ North 25")
  _ = desk.press("{down}{down}{down}i\r{erase}45\r")
  expect desk.app.farm.fields[creek].acres == 45
}

test "a field is corrected" {
  expect row(Desk(small_farm()).press("i 40\r{erase}40\r"), "North").starts_with("North 40 40 ·")
}

test "both parts of a split are shaded by the old field's crop" {
  var desk = Desk(small_farm())
  expect desk.press("C{right}/\r100\r\r").contains("has to be smaller")
  screen = desk.press("{erase}25\r\r")
  expect row(screen, "↳ North 1") == "↳ North 1 25 WB░░░ WB░░P WB░MP WBCMP WBCMP"
  expect row(screen, "↳ North 2") == "↳ North 2 75 WB░░░ WB░░P WB░MP WBCMP WBCMP"
  expect desk.press(left).contains("Split from North in 2028.")
}

test "a joined field is shaded by the crops of both, until the join is taken back" {
  var desk = Desk(small_farm())
  screen = desk.press("C{down}{down}P{right}+\r\r")
  expect row(screen, "↳ Creek+") == "↳ Creek+Nor… 140 WB░░░ WB░░░ WB░MP WBCMP WBCMP"
  expect desk.press("x").contains("The land goes back to Creek and North")
  _ = desk.press("y")
  expect desk.app.farm.listed_fields() == small_farm().listed_fields()
}

test "a joined field isn't said to be next to its own land before the join" {
  screen = Desk(small_farm()).press("{right}+\r\r{left}")
  expect row(screen, "North+South in") == "North+South in 2027 · 160 acres"
}

test "a join that would erase a sown crop is refused" {
  var desk = Desk(small_farm())
  expect desk.press("Ws+\r\r").contains("They're sown differently")
    and desk.app.farm.fields.size == 3
}

// The rows of the list of fields that's open, without the frame or the scroll bar.
fn listed(screen: Str) -> List<Text> {
  screen.lines()
    .filter(line => line.starts_with("│") and line.contains(" acres"))
    .map(line => Text(line.replace("│", "").replace("┃", "").words().list().join(" ")))
}

test "the lists of fields show 12 rows, and the one for a join has the neighbors first" {
  var farm = two_field_farm()
  add_lots(edit farm, 25)
  farm.add_border(east, FieldId(20))
  var desk = Desk(farm)
  partners = listed(desk.press("+"))
  expect partners[..2] == ["Lot 20 10 acres, next door", "West 60 acres"]
  expect partners[2..] == List.filled_by(10, offset => "Lot {3 + offset} 10 acres")

  _ = desk.press(escape)
  expect listed(desk.press("n{down.repeat(30)} ")) == List.filled_by(12, offset => {
    mark = if 14 + offset is 20 | 25 { "[x]" } else { "[ ]" }
    "{mark} Lot {14 + offset} 10 acres"
  })

  expect row(desk.press("\r"), "East in") == "East in 2027 · 100 acres · next to Lot 20 and Lot 25"
  expect desk.app.dialog is none
}

test "a field is removed only after a yes, and the last one has nothing to join" {
  var desk = Desk(two_field_farm())
  expect desk.press("x").contains("Remove East?")
  expect not desk.press("n").contains("Remove East?")
  expect desk.app.dialog is none and desk.app.farm == two_field_farm()

  screen = desk.press("xy+")
  expect screen.contains("Join West") and screen.contains("There's no other field to join.")
  only_west = copy desk.app.farm
  expect desk.press("\r") == screen and desk.app.farm == only_west
}
