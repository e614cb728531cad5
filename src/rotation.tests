import ./fixtures {
  at, barley, canola, creek, limit, mustard, north, peas, small_farm, small_farm_crops, south,
  wheat,
}
import ./units { Acres, FieldAcres, Year }

test "a waiting period counts the whole family, and the years before the plan" {
  var farm = small_farm()
  farm.plant(at(creek, 2026), mustard)
  expect ruled_out(farm, at(creek, 2027)) == [canola, mustard]
  expect ruled_out(farm, at(creek, 2028)) == [canola, mustard]
  expect ruled_out(farm, at(creek, 2029)) == [canola]
  expect ruled_out(farm, at(creek, 2030)).is_empty()
  expect objections(farm, at(creek, 2029), canola)
    == [:clash(Clash { rule: :waiting_period, cell: at(creek, 2026), crop: mustard })]
}

test "a crop with no waiting period may follow itself, and still holds off its family" {
  var farm = small_farm()
  farm.plant(at(creek, 2027), wheat)
  expect ruled_out(farm, at(creek, 2028)) == [barley]
}

test "a later choice rules out earlier ones too" {
  var farm = small_farm()
  farm.plant(at(creek, 2030), peas)
  expect ruled_out(farm, at(creek, 2029)) == [canola, peas]
  expect objections(farm, at(creek, 2029), canola)
    == [:clash(Clash { rule: :succession, cell: at(creek, 2030), crop: peas })]
  expect ruled_out(farm, at(creek, 2028)) == [peas]
}

test "neighbors count only in the same year" {
  var farm = small_farm()
  farm.plant(at(north, 2027), canola)
  expect ruled_out(farm, at(south, 2027)) == [mustard]
  expect ruled_out(farm, at(south, 2028)).is_empty() and ruled_out(farm, at(creek, 2027)).is_empty()
}

test "what a cell holds doesn't object to itself" {
  var farm = small_farm()
  farm.plant(at(north, 2027), canola)
  expect ruled_out(farm, at(north, 2027)).is_empty()
}

test "the parts of a split share their past, but not their future" {
  var farm = small_farm()
  farm.plant(at(creek, 2026), canola)
  (east, west) = farm.split(at(creek, 2027), "East", 10, "West")
  expect ruled_out(farm, at(west, 2027)) == [canola, mustard, peas]

  farm.plant(at(east, 2027), wheat)
  expect ruled_out(farm, at(east, 2028)) == [barley, canola, mustard]
  expect ruled_out(farm, at(west, 2028)) == [canola, mustard]
}

test "a joined field has the restrictions of both, even if it's split again that year" {
  var farm = small_farm()
  farm.plant(at(north, 2026), peas)
  farm.plant(at(creek, 2025), canola)
  joined = farm.join(at(north, 2027), creek, "Big")
  expect ruled_out(farm, at(joined, 2027)) == [canola, mustard, peas]

  (east, _) = farm.split(at(joined, 2027), "East", 10, "West")
  expect ruled_out(farm, at(east, 2027)) == [canola, mustard, peas]
}

test "history that's entered after a split reaches the parts" {
  var farm = small_farm()
  (east, _) = farm.split(at(creek, 2027), "East", 10, "West")
  farm.plant(at(creek, 2025), peas)
  expect ruled_out(farm, at(east, 2027)) == [peas]
}

// The model knows nothing of ancestors or borders. It has a row of ten-acre strips, and remembers
// what each strip grows. A field is a list of strips.
type Ground { strips: Map<FieldId, List<Int>>, grown: Map<(Int, Int), Int> = Map() }

type Choice = Int where 0 <= it <= 4
type Season = Year where 2024 <= it <= 2030
type Step = plant(Choice, Season, Choice) | split(Choice, Season) | join(Choice, Choice, Season)

// The small farm's crops, numbered from 1: wheat, barley, canola, mustard and peas.
const model_families = ["", "cereal", "cereal", "brassica", "brassica", "legume"]
const model_waits = [0, 0, 1, 3, 2, 2]

// With wheat in that year, the strip would have it three years running.
fn Ground.has_three_wheats(self, strip: Int, year: Int) -> Bool {
  [(-2, -1), (-1, 1), (1, 2)].any(((a, b)) => {
    @grown.get((strip, year + a)) == 1 and @grown.get((strip, year + b)) == 1
  })
}

fn Ground.forbids(self, cell: Cell, crop: Int) -> Bool {
  ours = @strips[cell.field]
  if crop == 1 and ours.any(strip => @has_three_wheats(strip, cell.year)) { return true }
  @grown.any(((strip, year), other) => {
    (first, second) = if year < cell.year { (other, crop) } else { (crop, other) }
    gap = (year - cell.year).abs()
    if gap == 0 {
      not ours.has(strip)
        and (ours.has(strip - 1) or ours.has(strip + 1))
        and (min(crop, other), max(crop, other)) == (3, 4)
    } else {
      ours.has(strip)
        and ((model_families[first] == model_families[second] and gap <= model_waits[second])
          or (gap == 1 and (first, second) == (3, 5)))
    }
  })
}

fn field_in(farm: Farm, year: Year, choice: Choice) -> FieldId {
  ids = farm.fields.keys().filter(id => farm.has_cell(at(id, year)))
  ids[choice % ids.size]
}

fn take_step(edit farm: Farm, edit ground: Ground, step: Step) {
  match step {
    :plant(choice, year, crop) => {
      field = field_in(farm, year, choice)
      farm.plant(at(field, year), small_farm_crops[crop])
      for strip in ground.strips[field] { ground.grown[(strip, year)] = crop + 1 }
    }
    :split(choice, year) => {
      field = field_in(farm, year, choice)
      strips = ground.strips[field]
      half = strips.size / 2
      acres = FieldAcres.of(Acres.units(half * 1000)) else return
      (first, second) = farm.split(at(field, year), "First", acres, "Second")
      ground.strips[first] = copy strips[..half]
      ground.strips[second] = copy strips[half..]
    }
    :join(choice, other_choice, year) => {
      (a, b) = (field_in(farm, year, choice), field_in(farm, year, other_choice))
      joined = farm.join(at(a, year), b, "Joined")
      strips = ground.strips[a] + ground.strips[b]
      for later in year..=2030 {
        crops = strips.map(strip => ground.grown.get((strip, later)))
        if crops.all(crop => crop == crops[0]) { continue }
        for strip in strips { ground.grown.swap_remove((strip, later)) }
      }

      ground.strips[joined] = strips
    }
  }
}

test "whatever the ground itself forbids is shaded" (steps: List<Step>, wheat_first: Bool) {
  var farm = small_farm(), has_split = false
  limit(edit farm, wheat, 2)
  var ground = Ground {
    strips: Map.of_pairs([
      (north, List.filled_by(10, i => i)),
      (south, List.filled_by(6, i => 10 + i)),
      (creek, List.filled_by(4, i => 20 + i)),
    ]),
  }

  if wheat_first {
    for year in [2025, 2027, 2028, 2030] { take_step(edit farm, edit ground, :plant(1, year, 0)) }
  }

  for step in steps {
    take_step(edit farm, edit ground, step) catch _ { continue }
    if step is :split(_, _) { has_split = true }
  }

  for field, _ in farm.fields {
    for year in 2024..=2032 {
      cell = at(field, year)
      if not farm.has_cell(cell) { continue }
      shaded = ruled_out(farm, cell)
      for crop in 1..=5 {
        // The program has no map, so after a split it may shade more than the ground does.
        if ground.forbids(cell, crop) or not has_split {
          expect shaded.has(small_farm_crops[crop - 1]) == ground.forbids(cell, crop)
        }
      }
    }
  }
}
