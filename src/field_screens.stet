// The dialogs for adding, correcting, splitting, joining and removing fields.
import unicode
import extra/term_ui as ui
import ./app { App }
import ./farm { Cell, Farm, FieldId }
import ./field_names { FieldNames }
import ./form { Mistake, Question }
import ./parts
import ./units { Acres, FieldAcres, acres_text }
import ./wording

const max_rows = 12
const name_width = 30

// The names of the fields, apart from those that `changing` were made from or into, which are never
// farmed at the same time.
fn names_in_use(farm: Farm, changing: [FieldId]) -> List<Text> {
  farm.fields.filter_map((id, field) => {
    if changing.any(other => farm.is_same_land(id, other)) { none } else { some(field.name) }
  })
}

fn acres_from(answers: [Text], question: Size) -> FieldAcres {
  if Acres.read(answers[question]) is some(number) and FieldAcres.of(number) is some(acres) {
    return acres
  }

  fail Mistake {
    question,
    message: "Give the acres as a number such as 160 or 80.5, above 0 and up to a million.",
  }
}

fn acres_answer(acres: Acres) -> Text { acres.text().without_trailing_zeros() }

pub fn add_field(edit app: App) {
  questions = [Question { label: "Name" }, Question { label: "Acres" }]
  is_finished = form.ask("New field", questions, answers => {
    name = form.name_from(answers, 0, names_in_use(app.farm, []))
    app.add_field(name, acres_from(answers, 1))
  })

  if is_finished { app.dialog = none }
}

pub fn edit_field(edit app: App, id: FieldId) {
  field = app.farm.fields[id]
  questions = [
    Question { label: "Name", answer: field.name },
    Question { label: "Acres", answer: acres_answer(field.acres) },
  ]

  is_finished = form.ask("Correct this field, in all of its years", questions, answers => {
    // A farm's file may have two fields with one name, and that mustn't stop a change of acres.
    taken = names_in_use(app.farm, [id]).filter(other => other != field.name)
    name = form.name_from(answers, 0, taken)
    app.correct_field(id, name, acres_from(answers, 1))
  })

  if is_finished { app.dialog = none }
}

fn field_label(farm: Farm, names: FieldNames, id: FieldId) -> Text {
  name = unicode.pad_end(names.fit(id, name_width), name_width)
  "{name} {acres_text(farm.fields[id].acres).pad_start(9)} acres"
}

pub fn neighbors(edit app: App, cell: Cell) {
  listed = app.farm.listed_fields()
  names = FieldNames(app.farm, listed)
  others = listed.filter(id => id != cell.field and app.farm.fields[id].exists_in(cell.year))
  title = "Next to {app.farm.fields[cell.field].name} in {cell.year}"
  ui.dialog(
    "neighbors",
    title,
    width: parts.dialog_width,
    gap: 1,
    () => parts.with_position(0, (edit selected) => {
      selected = ui.list(
        "fields",
        others.size,
        selected,
        height: :fixed(min(others.size, max_rows)),
        row => {
          mark = if app.farm.are_neighbors(cell.field, others[row]) { "[x]" } else { "[ ]" }
          ui.label("{mark} {field_label(app.farm, names, others[row])}")
        },
      )

      parts.hint("Space tick or untick  Esc close")
      if others.get(selected) is some(other) and ui.is_pressed(:char(' ')) {
        app.toggle_border(cell.field, other)
      }

      if ui.is_pressed(:escape) or ui.is_pressed(:enter) { app.dialog = none }
    }),
  )
}

pub fn split(edit app: App, cell: Cell) {
  whole = app.farm.fields[cell.field]
  questions = [
    Question { label: "First part's name", answer: "{whole.name} 1" },
    Question { label: "First part's acres", example: "less than {acres_answer(whole.acres)}" },
    Question { label: "The rest's name", answer: "{whole.name} 2" },
  ]

  is_finished = form.ask("Split {whole.name} from {cell.year} on", questions, answers => {
    taken = names_in_use(app.farm, [cell.field])
    first_name = form.name_from(answers, 0, taken)
    acres = acres_from(answers, 1)
    if acres >= whole.acres {
      fail Mistake { question: 1, message: farm.Refusal.part_too_large.message }
    }

    app.split(cell, first_name, acres, form.name_from(answers, 2, taken + [first_name]))
  })

  if is_finished { app.dialog = none }
}

// Neighbors are listed first.
pub fn pick_partner(edit app: App, cell: Cell) {
  listed = app.farm.listed_fields()
  names = FieldNames(app.farm, listed)
  others = listed
    .filter(id => id != cell.field and app.farm.is_last_shape(Cell { field: id, year: cell.year }))
    .sorted_by(id => not app.farm.are_neighbors(cell.field, id))

  title = "Join {app.farm.fields[cell.field].name} from {cell.year} on, to"
  ui.dialog(
    "partner",
    title,
    width: parts.dialog_width,
    gap: 1,
    () => parts.with_position(0, (edit selected) => {
      selected = ui.list(
        "fields",
        others.size,
        selected,
        height: :fixed(min(others.size, max_rows)),
        row => {
          beside = if app.farm.are_neighbors(cell.field, others[row]) { ", next door" } else { "" }
          ui.label("{field_label(app.farm, names, others[row])}{beside}")
        },
      )

      parts.hint(
        if others.is_empty() {
          "There's no other field to join.  Esc close"
        } else {
          "Enter choose  Esc cancel"
        }
      )
      if others.get(selected) is some(other) and ui.is_pressed(:enter) {
        app.dialog = :join(cell, other)
      }

      if ui.is_pressed(:escape) { app.dialog = none }
    }),
  )
}

pub fn join(edit app: App, cell: Cell, other: FieldId) {
  pair = [cell.field, other]
  questions = [
    Question {
      label: "The joined field's name",
      answer: pair.map(id => app.farm.fields[id].name).join("+"),
    },
  ]
  title = "Join {wording.field_names(app.farm, pair)} from {cell.year} on"
  is_finished = form.ask(title, questions, answers => {
    app.join(cell, other, form.name_from(answers, 0, names_in_use(app.farm, pair)))
  })

  if is_finished { app.dialog = none }
}

pub fn remove(edit app: App, id: FieldId) {
  field = app.farm.fields[id]
  (question, effect) = if field.since is some(year) {
    (
      "Take back the {if field.sources.size == 1 { "split" } else { "join" }} of {year}?",
      "The land goes back to {wording.field_names(app.farm, field.sources)}, with nothing planned from {year} on.",
    )
  } else {
    ("Remove {field.name}?", Text("Its history and its plan go with it."))
  }

  if parts.confirm(edit app, question, [effect], "go ahead") {
    _ = app.change((edit farm) => farm.remove_field(id))
  }
}
