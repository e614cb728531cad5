// The state of the interface, and what the user can do to it. It knows nothing about the screen.
import ./crops { CropId }
import ./farm { Cell, Farm, FieldId, PlanStart, Refusal }
import ./offers { Offer, adds_just, adds_no_clash, adds_no_long_run, can_take, keeps_choices }
import ./rotation
import ./search
import ./size_warnings
import ./totals
import ./units { Acres, FieldAcres, Year }
import ./wording

const no_crops = "There are no crops yet. Press c to add one."
const ours_is_back = "Your version replaces theirs. Ctrl-R brings theirs back."

pub type Dialog =
  | pick_crop(Cell)
  | overrule(Cell, CropId)
  | crop_list(CropId?)
  | edit_crop(CropId?)
  | rules((CropId, CropId)?)  // With a pair, it opens at that amount.
  | edit_amount(CropId, CropId)
  | add_field
  | edit_field(FieldId)
  | neighbors(Cell)
  | split(Cell)
  | pick_partner(Cell)
  | join(Cell, FieldId)
  | remove_field(FieldId)
  | field_sheet(FieldId)
  | year_summary
  | help
  | saved_elsewhere(Frozen<Farm>)  // It has their version.
  | undo_their_save

// These would mislead if someone else has saved, so main looks at the file before it does one.
pub type Request = show_sheet | write_sheets | quit

// A line that's shown until the next key.
pub type Notice = news(Text) | warning(Text)

// The offers that are on show, and the farm as it would be with all of them taken.
pub data Proposal { offers: List<Offer>, outcome: Frozen<Farm> }

// `farm` is the one on the other side of the step, which may be where someone else's save came in.
type Step { farm: Frozen<Farm>, is_their_save: Bool }

pub type App {
  pub readonly farm: Farm,
  // What the file held when it was last read or written, or else a version that the user has been
  // asked about. A save replaces nothing else.
  pub readonly saved: Farm?,
  pub readonly field: FieldId?,  // The cursor's row. It's none only if there are no fields.
  pub readonly year: Year,       // The cursor's column.
  // A change to one cell leaves the offers that still fit. Any other change withdraws them all.
  pub readonly proposal: Proposal? = none,
  pub dialog: Dialog? = none,
  pub notice: Notice? = none,
  pub save_problem: Text? = none,  // Why the last save failed, until one succeeds.
  pub request: Request? = none,    // What the user has just asked for.
  this_year: PlanStart,
  undo_steps: List<Step> = [],
  redo_steps: List<Step> = [],
}
  claim if @proposal is some(shown) { not shown.offers.is_empty() }
  // What's totaled is just what has been entered and the offers that are on show.
  claim if @proposal is some(shown) { adds_just(@farm, shown.offers, shown.outcome) }
  // No offer on show breaks a rule, with what has been entered or with the other offers.
  claim if @proposal is some(shown) {
    adds_no_clash(@farm, shown.outcome) and adds_no_long_run(@farm, shown.outcome)
  }

pub fn App.new(take farm: Farm, this_year: PlanStart, take saved: Farm? = none) -> App {
  // A farm with two sizes never opens without a warning, and no other farm opens with one.
  claim (result.notice is some(:warning(_))) == any year: Year { (old farm).changes_size_in(year) }

  farm.catch_up(this_year)
  notice: Notice? = size_warnings.earliest_year_out(farm).map(warning => :warning(warning))
  App { field: farm.listed_fields().first(), year: farm.plan_start, notice, this_year, farm, saved }
}

// After a failed save there's no telling what the file holds, even if the change is undone.
pub fn App.needs_saving(self) -> Bool { @saved != @farm or @save_problem is not none }

pub fn App.mark_saved(edit self) { @saved = @farm }

pub fn App.cursor(self) -> Cell? { Cell { field: try @field, year: @year } }

// The cursor stops at the table's edges.
pub fn App.move_cursor(edit self, rows: Int, years: Int) {
  @year = (@year + years).clamp(1, @farm.last_year())
  fields = @farm.listed_fields()
  row = fields.find_where(id => @field == id) else return
  @field = fields[(row + rows).clamp(0, fields.size - 1)]
}

pub fn App.tell(edit self, message: Str) { @notice = :news(message) }

pub fn App.warn(edit self, message: Str) { @notice = :warning(message) }

fn App.tell_and_warn(edit self, news: Str, warning: Text?) {
  if warning is some(text) { @warn("{news}\n{text}") } else { @tell(news) }
}

// Makes a change as one step of undo, or else says why it was refused. Returns whether it was made.
pub fn App.change(edit self, apply: fn(edit Farm) fails Refusal) -> Bool {
  claim result or identical(@proposal, old @proposal)

  var draft = copy @farm
  apply(edit draft) catch refusal {
    @warn(refusal.message)
    return false
  }

  if size_warnings.year_newly_out(@farm, draft) is some(warning) { @warn(warning) }
  if draft != @farm { @replace_farm(draft) }
  true
}

// Carries on with the farm as somebody else saved it.
fn App.bring_in(edit self, take theirs: Farm, news: Str) {
  @saved = theirs
  theirs.catch_up(@this_year)
  @replace_farm(theirs, is_their_save: true)
  @dialog = none
  @tell_and_warn(news, size_warnings.earliest_year_out(@farm))
}

// Their save has been found in place of a request. It asks if there's a change of ours to lose.
pub fn App.meet_their_save(edit self, take theirs: Farm) {
  if @needs_saving() {
    @dialog = :saved_elsewhere(Frozen.of(theirs))
  } else {
    @bring_in(theirs, "Someone else has saved. This is their version, and u can put yours back.")
  }
}

pub fn App.keep_theirs(edit self, take theirs: Farm) {
  @bring_in(theirs, "This is their version. u asks before it replaces that with yours.")
}

pub fn App.keep_ours(edit self, theirs: Farm) {
  @keep_theirs(theirs)
  _ = @step_back()  // The farm on the screen is as it was, so there's nothing new to warn of.
  @tell(ours_is_back)
}

fn App.replace_farm(edit self, take farm: Farm, is_their_save: Bool = false) {
  claim identical(@farm, old farm)

  before = @swap_farm(farm)
  @undo_steps.push(Step { farm: before, is_their_save })
  @redo_steps.clear()
}

// It asks first if that would take away what someone else saved.
pub fn App.undo(edit self) {
  step = @undo_steps.last() else return @warn("There's nothing to undo.")
  if step.is_their_save {
    @dialog = :undo_their_save
  } else {
    warning = @step_back()
    @tell_and_warn("Undone. Ctrl-R redoes it.", warning)
  }
}

pub fn App.undo_their_save(edit self) {
  warning = @step_back()
  @tell_and_warn(ours_is_back, warning)
}

// Returns the step's warning, if it has one.
fn App.step_back(edit self) -> Text? {
  step = @undo_steps.pop() else panic("there's a step to undo")
  later = @swap_farm(step.farm)
  @redo_steps.push(Step { ..step, farm: later })
  size_warnings.any_year_out_if_resized(later, @farm)
}

pub fn App.redo(edit self) {
  step = @redo_steps.pop() else return @warn("There's nothing to redo.")
  earlier = @swap_farm(step.farm)
  @undo_steps.push(Step { ..step, farm: earlier })
  warning = if step.is_their_save {
    size_warnings.earliest_year_out(@farm)
  } else {
    size_warnings.any_year_out_if_resized(earlier, @farm)
  }

  if warning is some(text) { @warn(text) }
}

// Puts another farm in this one's place, and keeps the cursor inside its table.
fn App.swap_farm(edit self, take farm: Farm) -> Frozen<Farm> {
  row = @farm.listed_fields().find_where(id => @field == id) else 0
  before = replace(edit @farm, farm)
  @proposal = none
  fields = @farm.listed_fields()
  if not fields.any(id => @field == id) { @field = fields.get(row) else fields.last() }
  @year = min(@year, @farm.last_year())
  Frozen.of(before)
}

// No offer is new or has another crop. One that has gone was for that cell, or can't be put back.
spec fn App.only_loses_offers(self, before: App, cell: Cell) -> Bool {
  (every offer in @shown_offers() { before.shown_offers().has(offer) })
    and every offer in before.shown_offers() {
      @shown_offers().has(offer) or offer.cell == cell or not can_take(@totaled_farm(), offer)
    }
}

// Plants a crop, but asks first if that would break a rule. History is fact, so it's just recorded.
pub fn App.choose(edit self, cell: Cell, crop: CropId) {
  claim @only_loses_offers(old self, cell)

  @dialog = none
  if @farm.has_cell(cell)
      and not @farm.is_sown(cell)
      and @farm.planting_at(cell)?.crop != crop
      and not rotation.objections(@farm, cell, crop).is_empty() {
    @dialog = :overrule(cell, crop)
  } else {
    @plant(cell, crop)
  }
}

// With no crop it empties the cell. If that had only an offer, the offer goes and the farm is as it
// was, so there's nothing to save or undo.
pub fn App.plant(edit self, cell: Cell, crop: CropId?) {
  claim @only_loses_offers(old self, cell)

  @change_cell(cell, (edit farm) => farm.plant(cell, crop))
}

// The other cells keep their offers, except those that would now break a rule.
fn App.change_cell(edit self, cell: Cell, apply: fn(edit Farm) fails Refusal) {
  claim @only_loses_offers(old self, cell)

  others = @shown_offers().filter(offer => offer.cell != cell)
  if not @change(apply) { return }
  @proposal = none
  if others.is_empty() { return }

  var outcome = copy @farm
  kept = offers.take_fitting(edit outcome, others)
  lost = others.size - kept.size
  if lost > 0 {
    @warn("Withdrew {lost.with_noun("offer", "offers")} that would now break a rule.")
  }

  if not kept.is_empty() {
    @proposal = Proposal { offers: kept, outcome: Frozen.of(outcome) }
  }
}

// Returns the crop's total for the cell's year, as it will be once the crop is planted there. The
// cell has to be one that can be planted.
pub fn App.total_with(self, cell: Cell, crop: CropId) -> Acres {
  var outcome = copy @farm
  outcome.plant(cell, crop) catch _ { panic("the cell can be planted") }

  // The offers all fit each other, so these stay or go whatever becomes of the rest.
  counted = @shown_offers().filter(offer => offer.cell.year == cell.year and offer.crop == crop)
  _ = offers.take_fitting(edit outcome, counted)
  totals.acreage(outcome, cell.year).of_crop(crop)
}

pub fn App.open_picker(edit self, cell: Cell) {
  if @farm.rules.crops.is_empty() { return @warn(no_crops) }
  @farm.check_changeable(cell) catch refusal { return @warn(refusal.message) }
  @dialog = :pick_crop(cell)
}

pub fn App.open_sheet(edit self) {
  if @field is some(id) { @dialog = :field_sheet(id) }
}

pub fn App.open_rules(edit self) {
  if @farm.rules.crops.is_empty() { return @warn(no_crops) }
  @dialog = :rules(none)
}

pub fn App.toggle_sown(edit self, cell: Cell) {
  claim @only_loses_offers(old self, cell)

  @change_cell(cell, (edit farm) => farm.set_sown(cell, not farm.is_sown(cell)))
}

pub fn App.go_to(edit self, cell: Cell) { (@field, @year) = (cell.field, cell.year) }

pub fn App.go_to_next_clash(edit self, from: Cell) {
  next = rotation.next_clash(@farm, from) else return @tell("The plan breaks none of your rules.")
  @go_to(next)
}

// Moves the plan's first year on or back. The years that are over stay history.
pub fn App.move_plan(edit self, years: Int) {
  start = PlanStart.of(@farm.plan_start + years) else return @warn("There's no such year.")
  if start < @this_year { return @warn("{start} is over, so it stays history.") }
  _ = @change((edit farm) => farm.move_plan(start))
  @tell("The plan now begins in {start}. The seasons before that count as sown.")
}

pub fn App.shown_offers(self) -> [Offer] {
  if @proposal is some(proposal) { proposal.offers } else { [] }
}

pub fn App.offer_at(self, cell: Cell) -> Offer? {
  claim every offer: Offer {
    (result == offer) == (@shown_offers().has(offer) and offer.cell == cell)
  }

  proposal = try @proposal
  proposal.offers.first_where(offer => offer.cell == cell)
}

// The totals count the offers that are on show.
pub fn App.totaled_farm(self) -> read Farm {
  claim adds_just(@farm, @shown_offers(), result)

  if @proposal is some(proposal) { proposal.outcome } else { @farm }
}

pub fn App.toggle_offers(edit self) {
  claim identical(@farm, old @farm)

  if @proposal.take() is not none { return }

  found = search.find_offers(@farm)
  outcome = with_offers(@farm, found)
  left = offers.open_cells(outcome).size
  if left > 0 {
    @warn("Found no crop within your rules for {left.with_noun("empty cell", "empty cells")}.")
  } else if found.is_empty() {
    @tell("The plan has no empty cells. Clear some to get offers for them.")
  }

  if not found.is_empty() {
    @proposal = Proposal { offers: found, outcome: Frozen.of(outcome) }
  }
}

pub fn App.take_offer(edit self, cell: Cell) {
  claim keeps_choices(old @farm, @farm) and adds_no_clash(old @farm, @farm)
  claim adds_no_long_run(old @farm, @farm)
  claim @farm.differs_only_in_seasons(old @farm)

  offer = @offer_at(cell) else return @warn("There's no offer for this cell.")
  var rest = @proposal.take() else panic("an offer is part of a proposal")
  rest.offers.retain(other => other != offer)
  @replace_farm(with_offers(@farm, [offer]))
  proof offers.the_rest_add_no_long_run(old @farm, @farm, rest.outcome)
  if not rest.offers.is_empty() { @proposal = rest }
}

pub fn App.take_every_offer(edit self) {
  claim keeps_choices(old @farm, @farm) and adds_no_clash(old @farm, @farm)
  claim adds_no_long_run(old @farm, @farm)
  claim @farm.differs_only_in_seasons(old @farm)

  proposal = @proposal.take() else return @warn("Press o for offers first.")
  @replace_farm(with_offers(@farm, proposal.offers))
  @tell("Took {proposal.offers.size.with_noun("offer", "offers")}. u undoes that.")
}

fn with_offers(take farm: Farm, taken: [Offer]) -> Farm {
  claim keeps_choices(old farm, result) and adds_no_clash(old farm, result)
  claim adds_no_long_run(old farm, result)
  claim adds_just(old farm, taken, result)

  offers.take_offers(edit farm, taken) catch _ { panic("the search's offers all fit together") }
  farm
}

pub fn App.add_field(edit self, name: Str, acres: FieldAcres) {
  var field = @field
  _ = @change((edit farm) => field = farm.add_field(name, acres))
  @field = field
  @tell("Added {name}. Press n to tick its neighbors, and go left to enter its history.")
}

pub fn App.correct_field(edit self, id: FieldId, name: Str, acres: FieldAcres) {
  _ = @change((edit farm) => farm.correct_field(id, name, acres))
}

pub fn App.open_neighbors(edit self, cell: Cell) {
  if not @farm.has_cell(cell) { return @warn(Refusal.no_such_season.message) }
  @dialog = :neighbors(cell)
}

pub fn App.toggle_border(edit self, a: FieldId, b: FieldId) {
  if @farm.are_neighbors(a, b) {
    _ = @change((edit farm) => farm.remove_border(a, b))
    return
  }

  _ = @change((edit farm) => farm.add_border(a, b))
  old_fields = @farm.reached_through_join(a, b)
  if not old_fields.is_empty() {
    names = wording.field_names(@farm, old_fields)
    @tell("{names} got it too. You can untick any old field that doesn't touch.")
  }
}

// Opens a dialog that splits or joins the cell's field, unless it can't be.
pub fn App.open_reshaping(edit self, cell: Cell, dialog: Dialog) {
  @farm.check_last_shape(cell) catch refusal { return @warn(refusal.message) }
  @dialog = dialog
}

pub fn App.split(edit self, cell: Cell, first_name: Str, acres: FieldAcres, second_name: Str) {
  var part = cell.field
  if @change((edit farm) => part = farm.split(cell, first_name, acres, second_name).0) {
    @field = part
    @tell("Both parts have the old field's neighbors. Press n to untick any that don't touch.")
  }
}

pub fn App.join(edit self, cell: Cell, other: FieldId, name: Str) {
  var joined = cell.field
  if @change((edit farm) => joined = farm.join(cell, other, name)) {
    @field = joined
    @tell("Joined. Any season in which the two plans differed is now empty.")
  }
}
