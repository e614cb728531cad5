// The dialog for the rules about pairs of crops, with grids for following, neighbors and amounts.
import bytes { Bytes, encode_to, try_decode }
import unicode
import extra/term_ui as ui
import extra/tui { Frame, Run, Style }
import ./app { App }
import ./crops { CropId, Rulebook }
import ./form { Question }
import ./parts
import ./styles

const label_width = 18

// An amount's cell has room for -100000, and a space.
table Topic | title: Str                     | corner: Str                                 | cell_width: Int {
  following | "What may follow what"         | "this ↓ then →"                             | 3
  neighbors | "Which crops may be neighbors" | "this ↓ next to →"                          | 3
  amounts   | "Dollars an acre that a crop gains or loses after another" | "this ↓ then →" | 8
}

type Position { topic: Topic = :following, row: Size = 0, column: Size = 0 }
Position is Bytes

fn sentence(rules: Rulebook, topic: Topic, row: CropId, column: CropId) -> Text {
  (first, second) = (rules.crops[row], rules.crops[column])
  match topic {
    :following => {
      may = if rules.may_follow(row, column) { "may" } else { "may not" }
      if first.family == second.family and second.wait > 0 {
        "{second.name} {may} follow {first.name}, and its waiting period rules that out in any case."
      } else {
        "{second.name} {may} follow {first.name}."
      }
    }
    :neighbors => {
      may = if rules.may_be_neighbors(row, column) { "may" } else { "may not" }
      "{first.name} {may} be next to {second.name}."
    }
    :amounts => {
      amount = rules.amount(row, column)
      if amount == 0 {
        return "{second.name} earns its own margin after {first.name}."
      }

      verb = if amount > 0 { "gains" } else { "loses" }
      "{second.name} {verb} ${amount.abs().with_commas()} an acre after {first.name}."
    }
  }
}

// The farm has to have a crop. With a `start`, it opens at that pair's amount.
pub fn show(edit app: App, start: (CropId, CropId)?) {
  ids = app.farm.rules.crops.keys()
  initial = if start is some((earlier, later))
      and ids.find(earlier) is some(y)
      and ids.find(later) is some(x) {
    Position { topic: :amounts, row: y, column: x }
  } else {
    Position {}
  }

  ui.dialog("rules", "Rules", width: parts.dialog_width, gap: 1, () => {
    ui.with_state("grid", "", initial, try_decode<Position>, encode_to<Position>, (edit at) => {
      (row, column) = (ids[at.row], ids[at.column])
      ui.label(at.topic.title, style: styles.heading)
      ui.canvas(height: :fixed(parts.visible_rows(ids.size) + 1), (edit frame) => {
        draw(edit frame, app.farm.rules, at)
      })

      ui.label(sentence(app.farm.rules, at.topic, row, column))
      action = if at.topic is :amounts { "Enter edit" } else { "Space allow or forbid" }
      parts.hint("{action}  Tab the next grid  Esc close")

      if ui.is_pressed(if at.topic is :amounts { :enter } else { :char(' ') }) {
        change_cell(edit app, at.topic, row, column)
      }

      if ui.is_pressed(:tab) { at.topic = Topic.all[(Int(at.topic) + 1) % Topic.all.size] }
      if ui.is_pressed(:up) { at.row = max(at.row - 1, 0) }
      if ui.is_pressed(:down) { at.row = min(at.row + 1, ids.size - 1) }
      if ui.is_pressed(:left) { at.column = max(at.column - 1, 0) }
      if ui.is_pressed(:right) { at.column = min(at.column + 1, ids.size - 1) }
      if ui.is_pressed(:escape) { app.dialog = none }
    })
  })
}

fn change_cell(edit app: App, topic: Topic, row: CropId, column: CropId) {
  match topic {
    :following => _ = app.change((edit farm) => {
      farm.set_may_follow(row, column, not farm.rules.may_follow(row, column))
    })
    :neighbors => _ = app.change((edit farm) => {
      farm.set_may_be_neighbors(row, column, not farm.rules.may_be_neighbors(row, column))
    })
    :amounts => app.dialog = :edit_amount(row, column)
  }
}

pub fn edit_amount(edit app: App, earlier: CropId, later: CropId) {
  had = app.farm.rules.amount(earlier, later)
  title = "{app.farm.rules.crops[later].name} after {app.farm.rules.crops[earlier].name}"
  question = Question {
    label: "Amount, $ an acre",
    answer: if had == 0 { "" } else { "{had}" },
    example: "such as 45, or -40 for a loss, or blank for 0",
  }

  is_finished = form.ask(title, [question], answers => {
    amount = form.dollars_from(answers, 0)
    _ = app.change((edit farm) => farm.set_amount(earlier, later, amount))
  })

  if is_finished { app.dialog = :rules((earlier, later)) }
}

fn entry(rules: Rulebook, topic: Topic, row: CropId, column: CropId) -> Run {
  match topic {
    :following => rule_entry(rules.may_follow(row, column))
    :neighbors => rule_entry(rules.may_be_neighbors(row, column))
    :amounts => match rules.amount(row, column) {
      0 => Run { text: "·" }
      amount if amount > 0 => Run { text: "+{amount}", style: styles.good }
      amount => Run { text: "{amount}", style: styles.caution }
    }
  }
}

fn rule_entry(is_allowed: Bool) -> Run {
  if is_allowed { Run { text: "·" } } else { Run { text: "✗", style: styles.alarm } }
}

fn draw(edit frame: Frame, rules: Rulebook, at: Position) {
  ids = rules.crops.keys()
  cell_width = at.topic.cell_width
  rows = (frame.rows - 1).clamp(1, ids.size)
  columns = ((frame.columns - label_width) / cell_width).clamp(1, ids.size)
  top = styles.scroll_start(at.row, rows, ids.size)
  left = styles.scroll_start(at.column, columns, ids.size)

  frame.put(0, 0, at.topic.corner, styles.muted)
  for x, column in ids[left..left + columns] {
    frame.put(
      label_width + (x + 1) * cell_width - 2,
      0,
      "{rules.crops[column].key}",
      styles.of_crop(rules, column),
    )
  }

  for y, row in ids[top..top + rows] {
    crop = rules.crops[row]
    frame.put(
      0,
      y + 1,
      unicode.fit("{crop.key} {crop.name}", label_width),
      styles.of_crop(rules, row),
    )
    for x, column in ids[left..left + columns] {
      run = entry(rules, at.topic, row, column)
      text = unicode.pad_start("{run.text} ", cell_width)
      style = Style { ..run.style, reverse: (top + y, left + x) == (at.row, at.column) }
      frame.put(label_width + x * cell_width, y + 1, text, style)
    }
  }
}
