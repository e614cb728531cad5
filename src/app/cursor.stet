// The cursor, which is on one cell of the table.
part of app

pub fn App.cursor(self) -> Cell? { Cell { field: try @field, year: @year } }

// The cursor stops at the table's edges.
pub fn App.move_cursor(edit self, rows: Int, years: Int) {
  @year = (@year + years).clamp(1, @farm.last_year())
  fields = @farm.listed_fields()
  row = fields.find_where(id => @field == id) else return
  @field = fields[(row + rows).clamp(0, fields.size - 1)]
}

pub fn App.go_to(edit self, cell: Cell) { (@field, @year) = (cell.field, cell.year) }

pub fn App.go_to_next_rule_breaking_cell(edit self, from: Cell) {
  next = rotation.next_rule_breaking_cell(@farm, from)
    else return @tell("The plan breaks none of your rules.")
  @go_to(next)
}
