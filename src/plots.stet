// The search's picture of what comes before and after each cell on its land, for runs and amounts.
// It keeps each run's length up to date, so that trying a crop looks only at the adjoining plots.
import ./farm { Cell, Farm, Side }
import ./margins
import ./runs
import ./units { Margin }

// Another plot, and the hundredths of an acre that it shares with this one.
type Link { plot: Size, area: Int }

// Crops are numbered by their position in the rulebook. Both arrays are indexed by Side.
type Plot {
  crop: Size? = none,
  links: [List<Link>; 2] = [[], []],
  // On each side, the seasons in a row that have its crop. It's kept only for a crop with a limit.
  runs: [Int; 2] = [0, 0],
}

pub type Plots {
  plots: List<Plot>,
  limits: List<Int?>,
  amounts: List<List<Margin>>,  // By the earlier crop, then the later.
}

// The first plots are the `open` cells. The rest are those that are planted, in the plan or in the
// season at either end of it.
pub fn Plots.new(farm: Farm, open: [Cell]) -> Plots {
  var cells = Set.of(open)
  for field, details in farm.fields {
    for year, _ in details.seasons {
      if farm.plan_start - 1 <= year <= farm.plan_end() + 1 { cells.add(Cell { field, year }) }
    }
  }

  crops = farm.rules.crops
  var plots = cells.map(cell => {
    crop = farm.planting_at(cell)?.crop else return Plot {}
    Plot {
      crop: crops.position(crop),
      runs: [
        runs.years_in_a_row(farm, cell, crop, :before),
        runs.years_in_a_row(farm, cell, crop, :after),
      ],
    }
  })

  for later, cell in cells.keys() {
    for (before, area) in margins.areas_before(farm, cell) {
      earlier = cells.position(before) else continue
      plots[later].links[Int(Side.before)].push(Link { plot: earlier, area })
      plots[earlier].links[Int(Side.after)].push(Link { plot: later, area })
    }
  }

  Plots {
    plots,
    limits: crops.map((_, crop) => crop.max_run.map(years => Int(years))),
    amounts: crops.map((earlier, _) => crops.map((later, _) => farm.rules.amount(earlier, later))),
  }
}

// Returns the cents that the crop gains in this plot from the season before, and adds to the next.
pub fn Plots.added(self, at: Size, crop: Size) -> Int {
  var cents = 0
  for link in @plots[at].links[Int(Side.before)] {
    if @plots[link.plot].crop is some(earlier) { cents += link.area * @amounts[earlier][crop] }
  }

  for link in @plots[at].links[Int(Side.after)] {
    if @plots[link.plot].crop is some(later) { cents += link.area * @amounts[crop][later] }
  }

  cents
}

fn Plots.years_in_a_row(self, at: Size, crop: Size, side: Side) -> Int {
  var years = 0
  for link in @plots[at].links[Int(side)] {
    next = @plots[link.plot]
    if next.crop == crop { years = max(years, 1 + next.runs[Int(side)]) }
  }

  years
}

// Returns how many stretches of one year more than its limit the crop would complete in this plot.
pub fn Plots.overruns(self, at: Size, crop: Size) -> Int {
  limit = @limits[crop] else return 0
  (before, after) = (@years_in_a_row(at, crop, :before), @years_in_a_row(at, crop, :after))
  max(min(before, limit) + 1 + min(after, limit) - limit, 0)
}

pub fn Plots.set(edit self, at: Size, crop: Size?) {
  had = replace(edit @plots[at].crop, crop)
  for side in Side.all {
    if had is some(was) and @limits[was] is not none { @pass_on(at, was, side) }
    if crop is some(now) and @limits[now] is not none {
      @plots[at].runs[Int(side)] = @years_in_a_row(at, now, side)
      @pass_on(at, now, side)
    }
  }
}

// Counts again for the plots with that crop that have this one on that side, and so on.
fn Plots.pass_on(edit self, at: Size, crop: Size, side: Side) {
  onward = Int(side.opposite())
  for index in 0..@plots[at].links[onward].size {
    next = @plots[at].links[onward][index].plot
    if @plots[next].crop != crop { continue }
    years = @years_in_a_row(next, crop, side)
    if replace(edit @plots[next].runs[Int(side)], years) != years { @pass_on(next, crop, side) }
  }
}
