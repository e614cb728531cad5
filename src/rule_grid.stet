// The dialog for the rules about pairs of crops: a grid for following, and one for neighbors.
import bytes { Bytes, encode_to, try_decode }
import unicode
import extra/term_ui as ui
import extra/tui { Frame, Style }
import ./app { App }
import ./crops { CropId, Rulebook }
import ./parts
import ./styles

const label_width = 18
const cell_width = 3
const max_rows = 12

table Topic | title: Str                     | corner: Str {
  following | "What may follow what"         | "this ↓ then →"
  neighbors | "Which crops may be neighbors" | "this ↓ next to →"
}

type Position { topic: Topic = :following, row: Size = 0, column: Size = 0 }
Position is Bytes

fn is_allowed(rules: Rulebook, topic: Topic, row: CropId, column: CropId) -> Bool {
  match topic {
    :following => rules.may_follow(row, column)
    :neighbors => rules.may_be_neighbors(row, column)
  }
}

fn sentence(rules: Rulebook, topic: Topic, row: CropId, column: CropId) -> Text {
  (first, second) = (rules.crops[row], rules.crops[column])
  may = if is_allowed(rules, topic, row, column) { "may" } else { "may not" }
  match topic {
    :following if first.family == second.family and second.wait > 0 => {
      "{second.name} {may} follow {first.name}, and its waiting period rules that out in any case."
    }
    :following => "{second.name} {may} follow {first.name}."
    :neighbors => "{first.name} {may} be next to {second.name}."
  }
}

// The farm has to have a crop.
pub fn show(edit app: App) {
  ids = app.farm.rules.crops.keys()
  ui.dialog("rules", "Rules", width: parts.dialog_width, gap: 1, () => {
    ui.with_state("grid", "", Position {}, try_decode<Position>, encode_to<Position>, (edit at) => {
      (row, column) = (ids[at.row], ids[at.column])
      ui.label(at.topic.title, style: styles.heading)
      ui.canvas(height: :fixed(min(ids.size, max_rows) + 1), (edit frame) => {
        draw(edit frame, app.farm.rules, at)
      })

      ui.label(sentence(app.farm.rules, at.topic, row, column))
      parts.hint("Space allow or forbid  Tab the other grid  Esc close")

      if ui.is_pressed(:char(' ')) { toggle(edit app, at.topic, row, column) }
      if ui.is_pressed(:tab) {
        at.topic = if at.topic is :following { :neighbors } else { :following }
      }

      if ui.is_pressed(:up) { at.row = max(at.row - 1, 0) }
      if ui.is_pressed(:down) { at.row = min(at.row + 1, ids.size - 1) }
      if ui.is_pressed(:left) { at.column = max(at.column - 1, 0) }
      if ui.is_pressed(:right) { at.column = min(at.column + 1, ids.size - 1) }
      if ui.is_pressed(:escape) { app.dialog = none }
    })
  })
}

fn toggle(edit app: App, topic: Topic, row: CropId, column: CropId) {
  allow = not is_allowed(app.farm.rules, topic, row, column)
  _ = app.change((edit farm) => match topic {
    :following => farm.set_may_follow(row, column, allow)
    :neighbors => farm.set_may_be_neighbors(row, column, allow)
  })
}

fn draw(edit frame: Frame, rules: Rulebook, at: Position) {
  ids = rules.crops.keys()
  rows = (frame.rows - 1).clamp(1, ids.size)
  columns = ((frame.columns - label_width) / cell_width).clamp(1, ids.size)
  top = styles.scroll_start(at.row, rows, ids.size)
  left = styles.scroll_start(at.column, columns, ids.size)

  frame.put(0, 0, at.topic.corner, styles.muted)
  for x, column in ids[left..left + columns] {
    frame.put(
      label_width + x * cell_width + 1,
      0,
      "{rules.crops[column].key}",
      styles.of_crop(rules, column),
    )
  }

  for y, row in ids[top..top + rows] {
    crop = rules.crops[row]
    frame.put(
      0,
      y + 1,
      unicode.fit("{crop.key} {crop.name}", label_width),
      styles.of_crop(rules, row),
    )
    for x, column in ids[left..left + columns] {
      (mark, style) = if is_allowed(rules, at.topic, row, column) {
        (" · ", styles.plain)
      } else {
        (" ✗ ", styles.alarm)
      }

      is_selected = (top + y, left + x) == (at.row, at.column)
      frame.put(label_width + x * cell_width, y + 1, mark, Style { ..style, reverse: is_selected })
    }
  }
}
