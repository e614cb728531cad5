// Adding, correcting, splitting and joining fields, and ticking their neighbors.
part of app

pub fn App.add_field(edit self, name: Str, acres: FieldAcres) {
  var field = @field
  _ = @change((edit farm) => field = farm.add_field(name, acres))
  @field = field
  @tell("Added {name}. Press n to tick its neighbors, and go left to enter its history.")
}

pub fn App.correct_field(edit self, id: FieldId, name: Str, acres: FieldAcres) {
  _ = @change((edit farm) => farm.correct_field(id, name, acres))
}

pub fn App.open_neighbors(edit self, cell: Cell) {
  if not @farm.has_cell(cell) { return @warn(Refusal.no_such_season.message) }
  @dialog = :neighbors(cell)
}

pub fn App.toggle_border(edit self, a: FieldId, b: FieldId) {
  if @farm.are_neighbors(a, b) {
    _ = @change((edit farm) => farm.remove_border(a, b))
    return
  }

  _ = @change((edit farm) => farm.add_border(a, b))
  also_ticked = @farm.reached_through_join(a, b)
  if not also_ticked.is_empty() {
    names = wording.field_names(@farm, also_ticked)
    @tell("{names} got it too. You can untick any old field that doesn't touch.")
  }
}

// Opens a dialog that splits or joins the cell's field, unless it can't be.
pub fn App.open_reshaping(edit self, cell: Cell, dialog: Dialog) {
  @farm.check_last_shape(cell) catch refusal { return @warn(refusal.message) }
  @dialog = dialog
}

pub fn App.split(edit self, cell: Cell, first_name: Str, acres: FieldAcres, second_name: Str) {
  var part = cell.field
  if @change((edit farm) => part = farm.split(cell, first_name, acres, second_name).0) {
    @field = part
    @tell("Both parts have the old field's neighbors. Press n to untick any that don't touch.")
  }
}

pub fn App.join(edit self, cell: Cell, other: FieldId, name: Str) {
  var joined = cell.field
  if @change((edit farm) => joined = farm.join(cell, other, name)) {
    @field = joined
    @tell("Joined. Any season in which the two plans differed is now empty.")
  }
}
