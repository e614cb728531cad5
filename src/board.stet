// Draws the table of fields and seasons, with each year's totals below it.
import unicode
import extra/tui { Frame, Run, Style }
import ./app { App }
import ./crops { CropId }
import ./farm { Cell, Farm, FieldId }
import ./field_names { FieldNames, heir_mark }
import ./margins
import ./rotation { Influence }
import ./runs
import ./styles
import ./totals { Acreage }
import ./units { Acres, Dollars, Year, acres_text, dollars_text }
import ./wording

// The years' heading, the rule above the totals, and the three totals that are always shown.
const fixed_rows = 5

// `cell_width` includes a column for the cell's mark.
type Columns { label_width: Int, cell_width: Int, years: List<Year> }

// Shows the whole plan if it fits, and as much history as there's room for.
fn Columns.new(app: App, width: Int) -> Columns {
  label_width = (width / 5).clamp(17, 28)
  cell_width = ((width - label_width) / 9).clamp(9, 14)
  count = max((width - label_width) / cell_width, 1)
  preferred = min(app.farm.plan_end() - count + 1, app.farm.plan_start)
  first = max(preferred.clamp(app.year - count + 1, app.year), 1)
  Columns {
    label_width,
    cell_width,
    years: List.filled_by(count, offset => first + offset).filter_map(year => Year.of(year)),
  }
}

fn Columns.x(self, column: Int) -> Int { @label_width + column * @cell_width }

// A name at the left and a number at the right.
fn Columns.label(self, name: Str, number: Str) -> Text {
  "{unicode.fit(name, @name_width(number))} {number}"
}

fn Columns.name_width(self, number: Str) -> Int { max(@label_width - number.size - 2, 0) }

pub fn draw(edit frame: Frame, app: App) {
  columns = Columns(app, frame.columns)
  fields = app.farm.listed_fields()

  // The crops' rows take what the fields leave. Those with a need, and a row for the others, may
  // take up to half of the room in any case.
  crops = app.farm.rules.crops
  wanted = crops.count((_, crop) => crop.need is not none) + 1
  room = max(frame.rows - fixed_rows, 1)
  crop_rows = min(crops.size, max(room - fields.size, min(wanted, room / 2)))
  field_rows = min(fields.size, room - crop_rows)
  selected = fields.find_where(id => app.field == id) else 0
  top = styles.scroll_start(selected, field_rows, fields.size)

  position = if field_rows < fields.size { "{selected + 1}/{fields.size}" } else { "" }
  title = "Field {position}"
  heading = if title.size <= columns.name_width("acres") { title } else { position }
  frame.put(0, 0, columns.label(heading, "acres"), styles.muted)
  for column, year in columns.years {
    style = if app.farm.is_in_plan(year) { styles.heading } else { styles.muted }
    frame.put(columns.x(column) + 1, 0, "{year}", Style { ..style, underline: year == app.year })
  }

  names = FieldNames(app.farm, fields)
  for row, id in fields[top..top + field_rows] {
    label = field_label(app.farm, names, columns, id)
    frame.put(0, row + 1, label, Style { bold: app.field == id })
    draw_seasons(edit frame, app, columns, id, row + 1)
  }

  draw_totals(edit frame, app.totaled_farm(), columns, field_rows + 1, crop_rows)
}

fn field_label(farm: Farm, names: FieldNames, columns: Columns, id: FieldId) -> Text {
  field = farm.fields[id]
  acres = acres_text(field.acres)
  width = columns.name_width(acres)
  var name = names.fit(id, if field.sources.is_empty() { width } else { width - 2 })
  if not field.sources.is_empty() {
    // A long row number may need the space after the mark.
    name = "{heir_mark}{if unicode.display_width(name) <= width - 2 { " " } else { "" }}{name}"
  }

  "{unicode.pad_end(name, width)} {acres}"
}

fn draw_seasons(edit frame: Frame, app: App, columns: Columns, id: FieldId, y: Int) {
  for column, year in columns.years {
    cell = Cell { field: id, year }
    var runs = cell_runs(app, cell, columns.cell_width)
    if app.cursor() == cell {
      frame.put(columns.x(column), y, " ".repeat(columns.cell_width), Style { reverse: true })
      for edit run in runs { run.style = Style { reverse: true } }
    }

    frame.put_row(columns.x(column), y, runs)
  }
}

fn cell_runs(app: App, cell: Cell, width: Int) -> List<Run> {
  farm = app.farm
  field = farm.fields[cell.field]
  if field.until == cell.year { return [Run { text: " ↓", style: styles.muted }] }
  if not field.exists_in(cell.year) { return [] }

  if farm.planting_at(cell) is some(planting) {
    usual = styles.of_crop(farm.rules, planting.crop)
    (mark, style) = if cell.year < farm.plan_start {
      (" ", Style { ..usual, dim: true })
    } else if not rotation.objections(farm, cell, planting.crop).is_empty() {
      (styles.broken_rule_mark, styles.alarm)
    } else {
      (if planting.is_sown { styles.sown_mark } else { " " }, Style { ..usual, bold: true })
    }

    name = wording.short_name(farm.rules, planting.crop, width - 1)
    return [Run { text: "{mark}{name}", style }]
  }

  if app.offer_at(cell) is some(offer) {
    name = wording.short_name(farm.rules, offer.crop, width - 1)
    style = Style { ..styles.of_crop(farm.rules, offer.crop), italic: true }
    return [Run { text: "{styles.offer_mark}{name}", style }]
  }

  if cell.year < farm.plan_start { return [Run { text: " ·", style: styles.muted }] }
  choices(app, cell, width)
}

// An empty cell has a place for each crop, with its key if it's allowed and a shade if it isn't.
// What the crop under the cursor has ruled out is in red.
fn choices(app: App, cell: Cell, width: Int) -> List<Run> {
  crops = app.farm.rules.crops
  ruled_out = rotation.ruled_out(app.farm, cell)
  if crops.size >= width {
    shade = if ruled_out.is_empty() { "" } else { styles.shade_mark.repeat(2) }
    return [Run { text: " {crops.size - ruled_out.size} ok {shade}", style: styles.muted }]
  }

  var runs: List<Run> = [Run { text: " " }]
  for id, crop in crops {
    runs.push(
      if not ruled_out.has(id) {
        Run { text: "{crop.key}", style: styles.muted }
      } else if is_ruled_out_by_cursor(app, cell, id) {
        Run { text: styles.shade_mark, style: styles.alarm }
      } else {
        Run { text: styles.shade_mark, style: styles.muted }
      }
    )
  }

  runs
}

fn is_ruled_out_by_cursor(app: App, cell: Cell, crop: CropId) -> Bool {
  cursor = app.cursor() else return false
  chosen = app.farm.planting_at(cursor) else return false
  relation = rotation.relation(app.farm, cell, cursor) else return false
  other = Influence { cell: cursor, crop: chosen.crop, relation }
  rotation.broken_rule(app.farm.rules, cell, crop, other) is not none
    or (relation is :same_land and runs.is_in_long_run(app.farm, cell, crop, cursor))
}

fn draw_totals(edit frame: Frame, farm: Farm, columns: Columns, top: Int, crop_rows: Int) {
  // If the crops don't all fit, those with a need come first, and the last row has the rest.
  crops = farm.rules.crops
  ids = crops.keys().sorted_by(id => crops[id].need is none)
  shown = ids.first_items(if ids.size > crop_rows { max(crop_rows - 1, 0) } else { ids.size })
  has_others = shown.size < crop_rows

  frame.put(0, top, "─".repeat(frame.columns), styles.muted)
  frame.put(0, top, "{columns.label("Acres", "need")} ", styles.muted)
  for row, id in shown {
    need = if crops[id].need is some(acres) { acres_text(acres) } else { "" }
    label = columns.label(wording.short_name(farm.rules, id, columns.name_width(need)), need)
    frame.put(0, top + 1 + row, label, styles.of_crop(farm.rules, id))
  }

  if has_others { frame.put(0, top + crop_rows, "Other crops", styles.plain) }
  for row, title in ["Empty", "Margin", "Busiest week"] {
    frame.put(0, top + 1 + crop_rows + row, title, styles.plain)
  }

  width = columns.cell_width - 1
  for column, year in columns.years {
    total = totals.acreage(farm, year)
    var cells = shown.map(id => {
      acres_run(
        total.of_crop(id),
        if year < farm.plan_start { none } else { crops[id].need },
        width,
      )
    })

    if has_others {
      cells.push(acres_run(ids[shown.size..].sum(id => total.of_crop(id)), none, width))
    }

    cells += [
      acres_run(total.empty, none, width),
      margin_run(farm, year, width),
      busiest_run(farm, total, width),
    ]
    for row, cell in cells {
      style = Style { ..cell.style, dim: cell.style.dim or year < farm.plan_start }
      frame.put(columns.x(column) + 1, top + 1 + row, cell.text, style)
    }
  }
}

fn acres_run(acres: Acres, need: Acres?, width: Int) -> Run {
  if acres == 0 and need is none { return Run { text: "·", style: styles.muted } }
  (mark, style) = match need.map(wanted => totals.standing(acres, wanted)) {
    none => ("", styles.plain)
    some(:short) => (" ▼", styles.caution)
    some(:close) => ("", styles.good)
    some(:over) => (" ▲", styles.caution)
  }

  Run {
    text: round_to_fit(
      acres.units,
      width,
      (figure, letter) => "{figure.with_commas()}{letter}{mark}",
    ),
    style,
  }
}

fn margin_run(farm: Farm, year: Year, width: Int) -> Run {
  margin = margins.year_earnings(farm, year).margin()
  Run {
    text: round_to_fit(margin.units, width, (figure, letter) => {
      "{dollars_text(Dollars(figure))}{letter}"
    }),
  }
}

fn busiest_run(farm: Farm, total: Acreage, width: Int) -> Run {
  busiest = total.busiest_weeks(farm).first() else return Run { text: "·", style: styles.muted }
  Run {
    text: round_to_fit(
      busiest.acres.units,
      width,
      (figure, letter) => "w{busiest.week} {figure}{letter}",
    ),
  }
}

// Words an amount as a whole number, or if that's too wide, in thousands, or millions, and so on.
fn round_to_fit(hundredths: Int, width: Int, word: fn(Int, Str) -> Text) -> Text {
  for power, letter in ["", "k", "M", "B", "T", "Q"] {
    // Each try starts from the exact amount, so that nothing is rounded twice.
    figure =
      hundredths.mul_div(1, 100 * 1000.pow(power), :half_even) else panic("dividing can't overflow")
    text = word(figure, letter)
    if unicode.display_width(text) <= width { return text }
  }

  panic("no amount has more than two digits of quadrillions, and a cell has room for those")
}
