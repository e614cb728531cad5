// The state of the interface, which knows nothing about the screen. The parts in app/ have what the
// user can do to it.
import ./crops { CropId }
import ./farm { Cell, Farm, FieldId, PlanStart, Refusal }
import ./offers { Offer, adds_just, adds_no_clash, adds_no_long_run, can_take, keeps_choices }
import ./rotation
import ./search
import ./size_warnings
import ./totals
import ./units { Acres, FieldAcres, Year }
import ./wording

part app/cursor, app/undo, app/saves, app/planting, app/offers_on_show, app/fields

const no_crops = "There are no crops yet. Press c to add one."

pub type Dialog =
  | pick_crop(Cell)
  | overrule(Cell, CropId)
  | crop_list(CropId?)
  | edit_crop(CropId?)
  | rules((CropId, CropId)?)  // With a pair, it opens at that amount.
  | edit_amount(CropId, CropId)
  | add_field
  | edit_field(FieldId)
  | neighbors(Cell)
  | split(Cell)
  | pick_partner(Cell)
  | join(Cell, FieldId)
  | remove_field(FieldId)
  | field_sheet(FieldId)
  | year_summary
  | help
  | saved_elsewhere(Frozen<Farm>)  // It has their version.
  | undo_their_save

// These would mislead if someone else has saved, so main looks at the file before it does one.
pub type Request = show_sheet | write_sheets | quit

// A line that's shown until the next key.
pub type Notice = news(Text) | warning(Text)

pub type App {
  pub readonly farm: Farm,
  // What the file held when it was last read or written, or else a version that the user has been
  // asked about. A save replaces nothing else.
  pub readonly saved: Farm?,
  pub readonly field: FieldId?,  // The cursor's row. It's none only if there are no fields.
  pub readonly year: Year,       // The cursor's column.
  // A change to one cell leaves the offers that still fit. Any other change withdraws them all.
  pub readonly proposal: Proposal? = none,
  pub dialog: Dialog? = none,
  pub notice: Notice? = none,
  pub save_problem: Text? = none,  // Why the last save failed, until one succeeds.
  pub request: Request? = none,    // What the user has just asked for.
  this_year: PlanStart,
  undo_steps: List<Step> = [],
  redo_steps: List<Step> = [],
}
  claim if @proposal is some(shown) { not shown.offers.is_empty() }
  // What's totaled is just what has been entered and the offers that are on show.
  claim if @proposal is some(shown) { adds_just(@farm, shown.offers, shown.outcome) }
  // No offer on show breaks a rule, with what has been entered or with the other offers.
  claim if @proposal is some(shown) {
    adds_no_clash(@farm, shown.outcome) and adds_no_long_run(@farm, shown.outcome)
  }

pub fn App.new(take farm: Farm, this_year: PlanStart, take saved: Farm? = none) -> App {
  // A farm with two sizes never opens without a warning, and no other farm opens with one.
  claim (result.notice is some(:warning(_))) == any year: Year { (old farm).changes_size_in(year) }

  farm.catch_up(this_year)
  notice: Notice? = size_warnings.earliest_year_out(farm).map(warning => :warning(warning))
  App { field: farm.listed_fields().first(), year: farm.plan_start, notice, this_year, farm, saved }
}

pub fn App.tell(edit self, message: Str) { @notice = :news(message) }

pub fn App.warn(edit self, message: Str) { @notice = :warning(message) }

fn App.tell_and_warn(edit self, news: Str, warning: Text?) {
  if warning is some(text) { @warn("{news}\n{text}") } else { @tell(news) }
}

pub fn App.open_sheet(edit self) {
  if @field is some(id) { @dialog = :field_sheet(id) }
}

pub fn App.open_rules(edit self) {
  if @farm.rules.crops.is_empty() { return @warn(no_crops) }
  @dialog = :rules(none)
}

// Moves the plan's first year on or back. The years that are over stay history.
pub fn App.move_plan(edit self, years: Int) {
  start = PlanStart.of(@farm.plan_start + years) else return @warn("There's no such year.")
  if start < @this_year { return @warn("{start} is over, so it stays history.") }
  _ = @change((edit farm) => farm.move_plan(start))
  @tell("The plan now begins in {start}. The seasons before that count as sown.")
}
