// The dialogs for adding, correcting, splitting, joining and removing fields.
import unicode
import extra/term_ui as ui
import ./app { App }
import ./farm { Cell, Farm, FieldId }
import ./field_names { FieldNames }
import ./form { Mistake, Question }
import ./parts
import ./units { Acres, FieldAcres, acres_text }
import ./wording

const name_width = 30

// The names of the fields, apart from those that `changing` were made from or into, which are never
// farmed at the same time.
fn names_in_use(farm: Farm, changing: [FieldId]) -> List<Text> {
  farm.fields.filter_map((id, field) => {
    if changing.any(other => farm.is_same_land(id, other)) { none } else { some(field.name) }
  })
}

fn acres_from(answers: [Text], question: Size) -> FieldAcres {
  if Acres.read(answers[question]) is some(number) and FieldAcres.of(number) is some(acres) {
    return acres
  }

  fail Mistake {
    question,
    message: "Give the acres as a number such as 160 or 80.5, above 0 and up to a million.",
  }
}

fn acres_answer(acres: Acres) -> Text { acres.text().without_trailing_zeros() }

pub fn add_field(edit app: App) {
  questions = [Question { label: "Name" }, Question { label: "Acres" }]
  is_finished = form.ask("New field", questions, answers => {
    name = form.name_from(answers, 0, names_in_use(app.farm, []))
    app.add_field(name, acres_from(answers, 1))
  })

  if is_finished { app.dialog = none }
}

pub fn edit_field(edit app: App, id: FieldId) {
  field = app.farm.fields[id]
  questions = [
    Question { label: "Name", answer: field.name },
    Question { label: "Acres", answer: acres_answer(field.acres) },
  ]

  is_finished = form.ask("Correct this field, in all of its years", questions, answers => {
    // A farm's file may have two fields with one name, and that mustn't stop a change of acres.
    taken = names_in_use(app.farm, [id]).filter(other => other != field.name)
    name = form.name_from(answers, 0, taken)
    app.correct_field(id, name, acres_from(answers, 1))
  })

  if is_finished { app.dialog = none }
}

// Lists those fields, and returns the one that's selected. `word` makes a row from a field's name
// and acres.
fn field_list(
  farm: Farm,
  names: FieldNames,
  ids: [FieldId],
  edit selected: Size,
  word: fn(FieldId, Str) -> Text,
) -> FieldId? {
  height = ui.Length.fixed(parts.visible_rows(ids.size))
  selected = ui.list("fields", ids.size, selected, height: height, row => {
    id = ids[row]
    name = unicode.pad_end(names.fit(id, name_width), name_width)
    ui.label(word(id, "{name} {acres_text(farm.fields[id].acres).pad_start(9)} acres"))
  })

  ids.get(selected)
}

pub fn neighbors(edit app: App, cell: Cell) {
  listed = app.farm.listed_fields()
  names = FieldNames(app.farm, listed)
  others = listed.filter(id => id != cell.field and app.farm.fields[id].exists_in(cell.year))
  title = "Next to {app.farm.fields[cell.field].name} in {cell.year}"
  parts.list_dialog("neighbors", title, 0, (edit selected) => {
    chosen = field_list(app.farm, names, others, edit selected, (id, label) => {
      "{if app.farm.are_neighbors(cell.field, id) { "[x]" } else { "[ ]" }} {label}"
    })

    parts.hint("Space tick or untick  Esc close")
    if chosen is some(other) and ui.is_pressed(:char(' ')) { app.toggle_border(cell.field, other) }
    if ui.is_pressed(:escape) or ui.is_pressed(:enter) { app.dialog = none }
  })
}

pub fn split(edit app: App, cell: Cell) {
  whole = app.farm.fields[cell.field]
  questions = [
    Question { label: "First part's name", answer: "{whole.name} 1" },
    Question { label: "First part's acres", example: "less than {acres_answer(whole.acres)}" },
    Question { label: "The rest's name", answer: "{whole.name} 2" },
  ]

  is_finished = form.ask("Split {whole.name} from {cell.year} on", questions, answers => {
    taken = names_in_use(app.farm, [cell.field])
    first_name = form.name_from(answers, 0, taken)
    acres = acres_from(answers, 1)
    if acres >= whole.acres {
      fail Mistake { question: 1, message: farm.Refusal.part_too_large.message }
    }

    app.split(cell, first_name, acres, form.name_from(answers, 2, taken + [first_name]))
  })

  if is_finished { app.dialog = none }
}

// Neighbors are listed first.
pub fn pick_partner(edit app: App, cell: Cell) {
  listed = app.farm.listed_fields()
  names = FieldNames(app.farm, listed)
  others = listed
    .filter(id => id != cell.field and app.farm.is_last_shape(Cell { field: id, year: cell.year }))
    .sorted_by(id => not app.farm.are_neighbors(cell.field, id))

  title = "Join {app.farm.fields[cell.field].name} from {cell.year} on, to"
  parts.list_dialog("partner", title, 0, (edit selected) => {
    chosen = field_list(app.farm, names, others, edit selected, (id, label) => {
      "{label}{if app.farm.are_neighbors(cell.field, id) { ", next door" } else { "" }}"
    })

    parts.hint(
      if others.is_empty() {
        "There's no other field to join.  Esc close"
      } else {
        "Enter choose  Esc cancel"
      }
    )
    if chosen is some(other) and ui.is_pressed(:enter) { app.dialog = :join(cell, other) }
    if ui.is_pressed(:escape) { app.dialog = none }
  })
}

pub fn join(edit app: App, cell: Cell, other: FieldId) {
  pair = [cell.field, other]
  questions = [
    Question {
      label: "The joined field's name",
      answer: pair.map(id => app.farm.fields[id].name).join("+"),
    },
  ]
  title = "Join {wording.field_names(app.farm, pair)} from {cell.year} on"
  is_finished = form.ask(title, questions, answers => {
    app.join(cell, other, form.name_from(answers, 0, names_in_use(app.farm, pair)))
  })

  if is_finished { app.dialog = none }
}

pub fn remove(edit app: App, id: FieldId) {
  field = app.farm.fields[id]
  (question, effect) = if field.since is some(year) {
    (
      "Take back the {if field.sources.size == 1 { "split" } else { "join" }} of {year}?",
      "The land goes back to {wording.field_names(app.farm, field.sources)}, with nothing planned from {year} on.",
    )
  } else {
    ("Remove {field.name}?", Text("Its history and its plan go with it."))
  }

  if parts.confirm(edit app, question, [effect], "go ahead") {
    _ = app.change((edit farm) => farm.remove_field(id))
  }
}
