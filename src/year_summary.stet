// One year in full: acreage against need, margin, and a chart of the harvest weeks.
import time
import unicode
import zone
import ./farm { Farm }
import ./margins
import ./totals { Acreage }
import ./units { Acres, Week, Year, acres_text, dollars_text, gain_text }
import ./wording

const name_width = 16
const bar_width = 36

pub fn lines(farm: Farm, year: Year) -> List<Text> {
  total = totals.acreage(farm, year)
  acreage_lines(farm, total, year)
    + ["", "Acres to harvest each week"]
    + harvest_lines(farm, total, year)
}

fn row(name: Str, acres: Str, margin: Str, need: Str) -> Text {
  "{unicode.fit(name, name_width)}{acres.pad_start(11)}{margin.pad_start(14)}   {need}".trim_end()
}

fn acreage_lines(farm: Farm, total: Acreage, year: Year) -> List<Text> {
  var rows: List<Text> = [row("Crop", "Acres", "Margin", "Need")]
  for id, crop in farm.rules.crops {
    acres = total.of_crop(id)
    need = if crop.need is some(needed) { comparison(acres, needed) } else { "" }
    name = wording.short_name(farm.rules, id, name_width)
    margin = margins.year_earnings(farm, year, only: id).margin()
    rows.push(row(name, acres_text(acres), dollars_text(margin), need))
  }

  if total.empty > 0 { rows.push(row("Empty", acres_text(total.empty), "", "")) }
  earned = margins.year_earnings(farm, year)
  rows.push(row("Whole farm", acres_text(total.whole()), dollars_text(earned.margin()), ""))
  if earned.added != 0 {
    rows.push("{gain_text(earned.added)} of that margin comes from the crops before.")
  }

  rows
}

fn comparison(acres: Acres, need: Acres) -> Text {
  verdict: Text = match totals.standing(acres, need) {
    :short => "{acres_text(need - acres)} short"
    :close => "close"
    :over => "{acres_text(acres - need)} over"
  }

  "{acres_text(need)}: {verdict}"
}

fn harvest_lines(farm: Farm, total: Acreage, year: Year) -> List<Text> {
  busiest = total.busiest_weeks(farm).first() else return ["Nothing to harvest."]
  total.harvest_weeks(farm).map(each => {
    bar = "█".repeat((each.acres.units * bar_width).ceil_div(busiest.acres.units))
    amount = each.acres.to_int(:half_even).with_commas()
    note = if each.acres == busiest.acres { ", busiest" } else { "" }
    "Week {"{each.week}".pad_start(2)}  {monday_of(year, each.week).pad_end(6)}  {bar} {amount}{note}"
  })
}

// Weeks are numbered as in ISO 8601, so week 1 is the one that has January 4.
fn monday_of(year: Year, week: Week) -> Text {
  january_4 = time.Date.of(year, 1, 4) else panic("every year has one")
  day = january_4.plus_days(7 * (week - 1)) else panic("52 weeks fit in a year")
  zone.format("%b %-d", day.monday().start_of_day())
}
