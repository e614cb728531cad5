import ./crops { Crop }
import ./drawn { Change, Pick, Wheatland }
import ./fixtures { at, barley, east, farm_with_amounts, limit, peas, small_farm, west, wheat }
import ./margins
import ./runs
import ./sample { sample_farm }
import ./units { Acres, Dollars, FieldAcres, NeededAcres }

fn with_offers_taken(take farm: Farm, effort: Size) -> Farm {
  offers.take_offers(edit farm, find_offers(farm, effort))
  farm
}

// Returns the crops and years whose acreage isn't close to the need.
fn misses(farm: Farm) -> List<(Text, Int, Acres)> {
  var found = List<(Text, Int, Acres)>()
  for year in farm.plan_start..=farm.plan_end() {
    total = totals.acreage(farm, year)
    for id, crop in farm.rules.crops {
      need = crop.need else continue
      if totals.standing(total.of_crop(id), need) is not :close {
        found.push((crop.name, year, total.of_crop(id)))
      }
    }
  }

  found
}

// An exhaustive search showed that such a plan exists.
test "the sample farm gets a full plan that's close to its needs, with a good margin" {
  farm = with_offers_taken(sample_farm(2027), steps_for_each_cell)
  for year in 2027..=2032 { expect totals.acreage(farm, year).empty == 0 }
  expect misses(farm) == [] and rotation.rule_breaking_cells(farm).is_empty()

  // The best that's known is $1,139,300.
  expect plan_margin(farm) >= 1_125_000
}

test "it finds the one kind of rotation that meets every need" {
  var farm = Farm.new(2027)
  for (key, family) in [('W', "cereal"), ('C', "brassica"), ('P', "legume"), ('S', "aster")] {
    _ = farm.add_crop(Crop { name: family, key, family, wait: 3, need: 50 })
  }

  for name in ["A", "B", "C", "D"] { _ = farm.add_field(name, 50) }
  farm.plant(at(farm.fields.key_at(0), 2032), farm.rules.crops.key_at(0))
  expect misses(with_offers_taken(farm, 2000)).is_empty()
}

test "with no needs, it offers the best margin that the rules allow" {
  var farm = Farm.new(2027)
  poor = farm.add_crop(Crop { name: "Oats", key: 'O', family: "cereal", margin: 50 })
  rich = farm.add_crop(Crop { name: "Beets", key: 'B', family: "beet", wait: 2, margin: 900 })
  field = farm.add_field("Only", 10)
  farm.plant(at(field, 2026), rich)
  expect find_offers(farm, 2000).map(offer => offer.crop) == [poor, poor, rich, poor, poor, rich]
}

test "a farm with no crops or no fields gets no offers" {
  var no_crops = Farm.new(2027), no_fields = Farm.new(2027)
  _ = no_crops.add_field("Only", 10)
  _ = no_fields.add_crop(Crop { name: "Oats", key: 'O', family: "cereal" })
  expect find_offers(no_crops).is_empty() and find_offers(no_fields).is_empty()
}

// So a drawn change may be in any season from 2024 to 2033, which is beyond each end of the plan.
type Delay = Int where -1 <= it <= 3

test "every offer can be taken, and a cell is left empty only if nothing fits" (
  changes: List<(Change, Delay)>,
) {
  var farm = small_farm()
  for (change, delay) in changes { drawn.apply(edit farm, change, delay) }

  filled = with_offers_taken(farm, 20)
  for field, _ in filled.fields {
    for year in filled.plan_start..=filled.plan_end() {
      if offers.is_open(filled, at(field, year)) {
        expect rotation.ruled_out(filled, at(field, year)).size == 5
      }
    }
  }
}

// Through the season after the plan, which the last offers can add to.
fn plan_margin(farm: Farm) -> Dollars {
  List.filled_by(7, year => margins.year_earnings(farm, farm.plan_start + year).margin()).sum()
}

// An earlier search offered a fallow where mustard fitted.
test "no offer for the sample could simply be changed for a better margin, with the needs still met" {
  offered = find_offers(sample_farm(2027))
  var farm = sample_farm(2027)
  offers.take_offers(edit farm, offered)
  for offer in offered {
    for id, _ in farm.rules.crops {
      var other = copy farm
      other.plant(offer.cell, id)
      if plan_margin(other) > plan_margin(farm) and misses(other).is_empty() {
        expect rotation.ruled_out(farm, offer.cell).has(id)
      }
    }
  }
}

test "an offer counts what it does to a crop that was entered, after the needs and the limit" {
  var farm = farm_with_amounts()
  farm.plant(at(west, 2028), wheat)
  farm.set_sown(at(west, 2028), true)
  offered = find_offers(farm, 500)
  expect offered.has(Offer { cell: at(west, 2027), crop: peas })

  farm.replace_crop(wheat, Crop { ..farm.rules.crops[wheat], need: 60 })
  expect find_offers(farm, 500).has(Offer { cell: at(west, 2027), crop: wheat })
  limit(edit farm, wheat, 2)
  expect find_offers(farm, 500).has(Offer { cell: at(west, 2027), crop: peas })
}

test "within a tenth of a need margin decides, and beyond it no margin is enough" {
  (acres, gets_more) = each((FieldAcres(10), true), (FieldAcres(10.01), false))
  var farm = Farm.new(2027)
  margin = each(1, 100_000)
  rich = farm.add_crop(Crop { name: "Beets", key: 'B', family: "beet", need: 100, margin })
  _ = farm.add_crop(Crop { name: "Oats", key: 'O', family: "cereal" })
  _ = farm.add_field("Large", 100)
  _ = farm.add_field("Small", acres)
  filled = with_offers_taken(farm, 200)
  for year in 2027..=2032 {
    expect totals.acreage(filled, year).of_crop(rich) == if gets_more { 110 } else { 100 }
  }
}

// Returns the best margin of any full plan that keeps the rules and meets the needs.
fn best_margin(farm: Farm, open: [Cell]) -> Dollars? {
  cell = open.first() else return if misses(farm).is_empty() { plan_margin(farm) } else { none }
  ruled_out = rotation.ruled_out(farm, cell)
  farm.rules.crops.keys()
    .filter(crop => not ruled_out.has(crop))
    .filter_map(crop => {
      var tried = copy farm
      tried.plant(cell, crop) catch _ { panic("the cell is open") }
      best_margin(tried, open[1..])
    })
    .max()
}

test "for a few cells around a split and a join, the offers are the best plan that there is" {
  var rng = random.new(u64(each(0..30))), farm = farm_with_amounts()
  (top, bottom) = farm.split(at(east, 2028), "Top", 35, "Bottom")
  joined = farm.join(at(top, 2029), west, "Big")
  ids = farm.rules.crops.keys()
  for earlier in ids {
    for later in ids { farm.set_amount(earlier, later, rng.below(400) - 200) }
    limit(edit farm, earlier, 1 + rng.below(4))
  }

  for field in [joined, bottom] {
    for year in 2030..=2033 { farm.plant(at(field, year), ids[rng.below(3)]) }
  }

  best = best_margin(farm, offers.open_cells(farm)) else panic("these farms can be filled")
  expect plan_margin(with_offers_taken(farm, 500)) == best
}

// Each of the crops stays away until the others have had their turn.
fn farm_with_a_cycle(needs: [NeededAcres]) -> Farm {
  var farm = Farm.new(2027)
  for position, need in needs {
    key = "ABCDE".char_list()[position]
    _ = farm.add_crop(Crop {
      name: "{key}",
      key,
      family: "family {position}",
      wait: needs.size - 1,
      need,
    })
  }

  farm
}

test "two fields at the same point of a strict rotation are both filled" {
  var farm = farm_with_a_cycle([100, 100, 100])
  for name in ["A", "B"] {
    field = farm.add_field(name, 100)
    farm.plant(at(field, 2026), CropId(1))
  }

  expect offers.open_cells(with_offers_taken(farm, steps_for_each_cell)) == []
}

type WholeAcres = Int where 1 <= it <= 1280
type Season = units.Year where 2024 <= it <= 2033

// `start` is where the field is in the cycle, and `entered` is a season that the family has filled.
data Lot { acres: WholeAcres, start: Pick, entered: Season, neighbor: Pick }

type Lots = List<Lot> where it.size <= 5
type Needs = List<WholeAcres> where 3 <= it.size <= 5

// The farm is built around a full plan, in which every field follows the cycle.
test "where a small farm has a full plan, the offers fill it" (needs: Needs, lots: Lots) {
  var farm = farm_with_a_cycle(needs.map(need => NeededAcres(need)))
  for crop in farm.rules.crops.keys() { farm.set_may_be_neighbors(crop, crop, false) }
  ids = lots.map(lot => farm.add_field("Lot", FieldAcres(lot.acres)))
  for position, lot in lots {
    farm.plant(at(ids[position], lot.entered), CropId((lot.start + lot.entered) % needs.size + 1))
    neighbor = lot.neighbor % lots.size
    if (lot.start - lots[neighbor].start) % needs.size != 0 {
      farm.add_border(ids[position], ids[neighbor])
    }
  }

  expect offers.open_cells(with_offers_taken(farm, 200)).is_empty()
}

test "no offer is part of a run that's too long" (start: Wheatland) {
  offered = find_offers(start.farm(), 20)
  var farm = start.farm()
  offers.take_offers(edit farm, offered)
  for offer in offered { expect runs.long_run(farm, offer.cell, offer.crop) is none }
}

test "offers are changed to end a run, where that fills the plan" {
  // Barley stays away two years, and only barley can come before the wheat of 2033 to 2035.
  var farm = Farm.new(2027)
  farm.replace_crop(wheat, Crop {
    name: "Wheat",
    key: 'W',
    family: "wheat",
    margin: 200,
    max_run: 3,
  })

  farm.replace_crop(barley, Crop { name: "Barley", key: 'B', family: "barley", wait: 2 })
  field = farm.add_field("Only", 10)
  for year in [2026, 2033, 2034, 2035] { farm.plant(at(field, year), wheat) }

  // With no effort there's no annealing, so it's the repair that has to find this.
  offered = find_offers(farm, each(0, 200)).map(offer => offer.crop)
  expect offered.size == 6 and offered[5] == barley and offered.count(crop => crop == barley) == 2
}
