// Whether the farm needs saving, and what happens when someone else has saved it.
part of app

const ours_is_back = "Your version replaces theirs. Ctrl-R brings theirs back."

// After a failed save there's no telling what the file holds, even if the change is undone.
pub fn App.needs_saving(self) -> Bool { @saved != @farm or @save_problem is not none }

pub fn App.mark_saved(edit self) { @saved = @farm }

// Their save has been found in place of a request. It asks if there's a change of ours to lose.
pub fn App.meet_their_save(edit self, take theirs: Farm) {
  if @needs_saving() {
    @dialog = :saved_elsewhere(Frozen.of(theirs))
  } else {
    @bring_in_and_tell(
      theirs,
      "Someone else has saved. This is their version, and u can put yours back.",
    )
  }
}

pub fn App.keep_theirs(edit self, take theirs: Farm) {
  @bring_in_and_tell(theirs, "This is their version. u asks before it replaces that with yours.")
}

// Their version is brought in and then undone. So it counts as seen, which lets the next save
// replace it, and it's the step that redo brings back. The farm on the screen ends as it began, so
// there's no new size to warn of.
pub fn App.keep_ours(edit self, theirs: Farm) {
  @bring_in(theirs)
  _ = @step_back()
  @tell(ours_is_back)
}

fn App.bring_in_and_tell(edit self, take theirs: Farm, news: Str) {
  @bring_in(theirs)
  @tell_and_warn(news, size_warnings.earliest_year_out(@farm))
}

// Carries on with the farm as somebody else saved it.
fn App.bring_in(edit self, take theirs: Farm) {
  @saved = theirs
  theirs.catch_up(@this_year)
  @replace_farm(theirs, is_their_save: true)
  @dialog = none
}
