// The questions that stand between this user and a version of the farm that someone else saved.
import bytes { Bytes, encode_to, try_decode }
import unicode
import extra/term_ui as ui
import ./app { App }
import ./farm { Farm }
import ./parts

type Answer { text: Text = "" }
Answer is Bytes

// This appears by itself, while the user may be typing something else. So no single key answers it
// or closes it.
pub fn choose_version(edit app: App, theirs: Farm) {
  ui.dialog("their save", "Someone else saved first", width: parts.dialog_width, gap: 1, () => {
    ui.with_state("answer", "", Answer {}, try_decode<Answer>, encode_to<Answer>, (edit answer) => {
      ui.text(
        "Their version of the farm doesn't have your latest changes, and yours doesn't have theirs. Which do you want to keep?"
      )
      if ui.text_input("version", edit answer.text, placeholder: "theirs or mine") {
        word = unicode.name_key(replace(edit answer.text, ""))
        if word == "theirs" { app.keep_theirs(theirs) }
        if word == "mine" { app.keep_ours(theirs) }
      }

      parts.hint("Type theirs or mine, and press Enter")
    })
  })
}

pub fn confirm_undo(edit app: App) {
  effect = Text("That puts your own version back over theirs, and their changes are lost.")
  if parts.confirm(edit app, "Undo what someone else saved?", [effect], "go ahead") {
    app.undo_their_save()
  }
}
