// A dialog of questions, each answered with a line of text.
import bytes { Bytes, encode_to, try_decode }
import unicode
import extra/term_ui as ui
import unicode/wrapping
import ./parts
import ./styles
import ./units { Margin }

const label_width = 24
const answer_width = 52  // What's left inside the dialog.

pub data Question { label: Text, answer: Text = "", example: Text = "" }

// `question` is the position of the answer that has to be changed.
pub data Mistake { question: Size, message: Text }

type Draft { answers: List<Text>, problem: Text = "" }
Draft is Bytes

// Calls `submit` with the trimmed answers. Returns true once that succeeds, or the user cancels.
pub fn ask(title: Str, questions: [Question], submit: fn([Text]) fails Mistake) -> Bool {
  var is_finished = false
  initial = Draft { answers: questions.map(question => question.answer) }
  ui.dialog("form", title, width: parts.dialog_width, gap: 1, () => {
    ui.with_state("form", title, initial, try_decode<Draft>, encode_to<Draft>, (edit draft) => {
      if inputs(questions, edit draft.answers) {
        is_finished = true
        submit(draft.answers.map(answer => Text(unicode.trim(answer)))) catch mistake {
          is_finished = false
          draft.problem = mistake.message
          ui.focus(questions[mistake.question].label)
        }
      }

      if not draft.problem.is_empty() { ui.text(draft.problem, style: styles.alarm) }
      parts.hint("Enter next line, and at the last, save  ↑↓ move  Esc cancel")
      if ui.is_pressed(:escape) { is_finished = true }
    })
  })

  is_finished
}

// Returns true when Enter is pressed in the last one.
fn inputs(questions: [Question], edit answers: List<Text>) -> Bool {
  var is_submitted = false
  ui.column(
    () => for position, question in questions {
      example = wrapping.at_spaces(
        question.example,
        F64(answer_width),
        word => F64(unicode.display_width(word)),
      )
      ui.row(() => {
        style = if ui.has_focus(question.label) { styles.heading } else { styles.plain }
        ui.label(question.label, style: style, width: :fixed(label_width))
        if ui.text_input(
          question.label,
          edit answers[position],
          placeholder: example.first() else "",
        ) {
          if questions.get(position + 1) is some(next) {
            ui.focus(next.label)
          } else {
            is_submitted = true
          }
        }
      })

      // An input would cut a long example short, with no sign that there's more.
      if example.size > 1 and answers[position].is_empty() {
        ui.label(" ".repeat(label_width) + example[1..].join(" "), style: styles.muted)
      }
    }
  )

  is_submitted
}

// Checks a name, which mustn't be blank or the same as one of the `taken` ones.
pub fn name_from(answers: [Text], question: Size, taken: [Text]) -> Text {
  name = answers[question]
  if name.is_empty() { fail Mistake { question, message: "It needs a name." } }
  if name.chars.any(char => char.is_unsafe_to_print()) {
    fail Mistake { question, message: "That name has a character that can't be printed." }
  }

  if taken.any(other => unicode.name_key(other) == unicode.name_key(name)) {
    fail Mistake { question, message: "The name {name} is taken." }
  }

  name
}

// Reads whole dollars an acre. A blank is 0.
pub fn dollars_from(answers: [Text], question: Size) -> Margin {
  text = answers[question]
  if text.is_empty() { return 0 }
  if text.trim_prefix("$").to_int() is some(number) and Margin.of(number) is some(dollars) {
    return dollars
  }

  fail Mistake { question, message: "Give whole dollars, from -100000 to 100000." }
}
