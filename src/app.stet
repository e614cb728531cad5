// The state of the interface, and what the user can do to it. It knows nothing about the screen.
import ./farm { Cell, Farm, FieldId }
import ./units { Year }

pub type App {
  pub readonly farm: Farm,
  pub readonly field: FieldId?,  // The cursor's row. It's none only if there are no fields.
  pub readonly year: Year,       // The cursor's column.
}

pub fn App.new(take farm: Farm) -> App {
  App { field: farm.listed_fields().first(), year: farm.plan_start, farm }
}

pub fn App.cursor(self) -> Cell? { Cell { field: try @field, year: @year } }

// The cursor stops at the table's edges.
pub fn App.move_cursor(edit self, rows: Int, years: Int) {
  @year = (@year + years).clamp(1, @farm.last_year())
  fields = @farm.listed_fields()
  row = fields.find_where(id => @field == id) else return
  @field = fields[(row + rows).clamp(0, fields.size - 1)]
}
