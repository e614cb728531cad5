// Changing the farm, a step at a time, and undoing and redoing those steps.
part of app

// `farm` is the one on the other side of the step, which may be where someone else's save came in.
type Step { farm: Frozen<Farm>, is_their_save: Bool }

// Makes a change as one step of undo, or else says why it was refused. Returns whether it was made.
pub fn App.change(edit self, apply: fn(edit Farm) fails Refusal) -> Bool {
  claim result or identical(@proposal, old @proposal)

  var draft = copy @farm
  apply(edit draft) catch refusal {
    @warn(refusal.message)
    return false
  }

  if size_warnings.year_newly_out(@farm, draft) is some(warning) { @warn(warning) }
  if draft != @farm { @replace_farm(draft) }
  true
}

fn App.replace_farm(edit self, take farm: Farm, is_their_save: Bool = false) {
  claim identical(@farm, old farm)

  before = @swap_farm(farm)
  @undo_steps.push(Step { farm: before, is_their_save })
  @redo_steps.clear()
}

// It asks first if that would take away what someone else saved.
pub fn App.undo(edit self) {
  step = @undo_steps.last() else return @warn("There's nothing to undo.")
  if step.is_their_save {
    @dialog = :undo_their_save
  } else {
    @undo_and_tell("Undone. Ctrl-R redoes it.")
  }
}

pub fn App.undo_their_save(edit self) { @undo_and_tell(ours_is_back) }

fn App.undo_and_tell(edit self, news: Str) {
  later = @step_back()
  @tell_and_warn(news, size_warnings.any_year_out_if_resized(later, @farm))
}

// Returns the farm that it has stepped back from.
fn App.step_back(edit self) -> Frozen<Farm> {
  step = @undo_steps.pop() else panic("there's a step to undo")
  later = @swap_farm(step.farm)
  @redo_steps.push(Step { ..step, farm: later })
  later
}

pub fn App.redo(edit self) {
  step = @redo_steps.pop() else return @warn("There's nothing to redo.")
  earlier = @swap_farm(step.farm)
  @undo_steps.push(Step { ..step, farm: earlier })
  warning = if step.is_their_save {
    size_warnings.earliest_year_out(@farm)
  } else {
    size_warnings.any_year_out_if_resized(earlier, @farm)
  }

  if warning is some(text) { @warn(text) }
}

// Puts another farm in this one's place, and keeps the cursor inside its table.
fn App.swap_farm(edit self, take farm: Farm) -> Frozen<Farm> {
  row = @farm.listed_fields().find_where(id => @field == id) else 0
  before = replace(edit @farm, farm)
  @proposal = none
  fields = @farm.listed_fields()
  if not fields.any(id => @field == id) { @field = fields.get(row) else fields.last() }
  @year = min(@year, @farm.last_year())
  Frozen.of(before)
}
