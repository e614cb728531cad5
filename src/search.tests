import ./crops { Crop }
import ./drawn { Wheatland }
import ./fixtures { at, canola, creek, mustard, north, peas, small_farm, south, wheat }
import ./runs
import ./sample { sample_farm }
import ./units { FieldAcres, NeededAcres }

fn with_offers_taken(take farm: Farm, effort: Size) -> Farm {
  offers.take_offers(edit farm, find_offers(farm, effort))
  farm
}

// Returns the crops and years whose acreage isn't close to the need.
fn misses(farm: Farm) -> List<(Text, Int, Acres)> {
  var found = List<(Text, Int, Acres)>()
  for year in farm.plan_start..=farm.plan_end() {
    total = totals.acreage(farm, year)
    for id, crop in farm.rules.crops {
      need = crop.need else continue
      if totals.standing(total.of_crop(id), need) is not :close {
        found.push((crop.name, year, total.of_crop(id)))
      }
    }
  }

  found
}

// An exhaustive search showed that such a plan exists.
test "the sample farm gets a full plan that's close to its needs" {
  farm = with_offers_taken(sample_farm(2027), steps_for_each_cell)
  for year in 2027..=2032 { expect totals.acreage(farm, year).empty == 0 }
  expect misses(farm) == []
}

test "it finds the one kind of rotation that meets every need" {
  var farm = Farm.new(2027)
  for (key, family) in [('W', "cereal"), ('C', "brassica"), ('P', "legume"), ('S', "aster")] {
    _ = farm.add_crop(Crop { name: family, key, family, wait: 3, need: 50 })
  }

  for name in ["A", "B", "C", "D"] { _ = farm.add_field(name, 50) }
  farm.plant(at(north, 2032), wheat)
  expect misses(with_offers_taken(farm, 2000)).is_empty()
}

test "with no needs, it offers the best margin that the rules allow" {
  var farm = Farm.new(2027)
  poor = farm.add_crop(Crop { name: "Oats", key: 'O', family: "cereal", margin: 50 })
  rich = farm.add_crop(Crop { name: "Beets", key: 'B', family: "beet", wait: 2, margin: 900 })
  field = farm.add_field("Only", 10)
  farm.plant(at(field, 2026), rich)
  expect find_offers(farm, 2000).map(offer => offer.crop) == [poor, poor, rich, poor, poor, rich]
}

test "a farm with no crops or no fields gets no offers" {
  var no_crops = Farm.new(2027), no_fields = Farm.new(2027)
  _ = no_crops.add_field("Only", 10)
  _ = no_fields.add_crop(Crop { name: "Oats", key: 'O', family: "cereal" })
  expect find_offers(no_crops).is_empty() and find_offers(no_fields).is_empty()
}

type Choice = Int where 0 <= it <= 4
type Season = units.Year where 2024 <= it <= 2033

type Step =
  | plant(Choice, Season, Choice)
  | ban_following(Choice, Choice)
  | ban_neighbors(Choice, Choice)
  | split(Choice, Season)
  | join(Choice, Choice, Season)

test "every offer can be taken, and a cell is left empty only if nothing fits" (steps: List<Step>) {
  var farm = small_farm()
  for step in steps {
    ids = farm.fields.keys().last_items(5).map(id => id)
    {
      match step {
        :plant(field, year, crop) => farm.plant(at(ids[field % ids.size], year), CropId(crop + 1))
        :ban_following(a, b) => farm.set_may_follow(CropId(a + 1), CropId(b + 1), false)
        :ban_neighbors(a, b) => farm.set_may_be_neighbors(CropId(a + 1), CropId(b + 1), false)
        :split(field, year) => _ = farm.split(at(ids[field % ids.size], year), "A", 15, "B")
        :join(a, b, year) => _ = farm.join(at(ids[a % ids.size], year), ids[b % ids.size], "C")
      }
    } catch _ {
      continue
    }
  }

  filled = with_offers_taken(farm, 20)
  for field, _ in filled.fields {
    for year in 2027..=2032 {
      if offers.is_open(filled, at(field, year)) {
        expect rotation.ruled_out(filled, at(field, year)).size == 5
      }
    }
  }
}

// An earlier search offered a fallow where mustard fitted.
test "among the crops with no need, no offer could simply be changed for a better margin" {
  offered = find_offers(sample_farm(2027))
  var farm = sample_farm(2027)
  offers.take_offers(edit farm, offered)
  for offer in offered {
    crop = farm.rules.crops[offer.crop]
    for id, other in farm.rules.crops {
      if crop.need is none and other.need is none and other.margin > crop.margin {
        expect rotation.ruled_out(farm, offer.cell).has(id)
      }
    }
  }
}

// Each of the crops stays away until the others have had their turn.
fn farm_with_a_cycle(needs: [NeededAcres]) -> Farm {
  var farm = Farm.new(2027)
  for position, need in needs {
    key = "ABCDE".char_list()[position]
    _ = farm.add_crop(Crop {
      name: "{key}",
      key,
      family: "family {position}",
      wait: needs.size - 1,
      need,
    })
  }

  farm
}

test "two fields at the same point of a strict rotation are both filled" {
  var farm = farm_with_a_cycle([100, 100, 100])
  for name in ["A", "B"] {
    field = farm.add_field(name, 100)
    farm.plant(at(field, 2026), CropId(1))
  }

  expect offers.open_cells(with_offers_taken(farm, steps_for_each_cell)) == []
}

type WholeAcres = Int where 1 <= it <= 1280

// `start` is where the field is in the cycle, and `entered` is a season that the family has filled.
data Lot { acres: WholeAcres, start: Choice, entered: Season, neighbor: Choice }

type Lots = List<Lot> where it.size <= 5
type Needs = List<WholeAcres> where 3 <= it.size <= 5

// The farm is built around a full plan, in which every field follows the cycle.
test "where a small farm has a full plan, the offers fill it" (needs: Needs, lots: Lots) {
  var farm = farm_with_a_cycle(needs.map(need => NeededAcres(need)))
  for crop in farm.rules.crops.keys() { farm.set_may_be_neighbors(crop, crop, false) }
  ids = lots.map(lot => farm.add_field("Lot", FieldAcres(lot.acres)))
  for position, lot in lots {
    farm.plant(at(ids[position], lot.entered), CropId((lot.start + lot.entered) % needs.size + 1))
    neighbor = lot.neighbor % lots.size
    if (lot.start - lots[neighbor].start) % needs.size != 0 {
      farm.add_border(ids[position], ids[neighbor])
    }
  }

  expect offers.open_cells(with_offers_taken(farm, 200)).is_empty()
}

test "no offer is part of a run that's too long" (start: Wheatland) {
  offered = find_offers(start.farm(), 20)
  var farm = start.farm()
  offers.take_offers(edit farm, offered)
  for offer in offered { expect runs.long_run(farm, offer.cell, offer.crop) is none }
}

test "offers are changed to end a run, where that fills the plan" {
  // Barley stays away two years, and only barley can come before the wheat of 2033 to 2035.
  var farm = Farm.new(2027)
  _ = farm.add_crop(Crop { name: "Wheat", key: 'W', family: "wheat", margin: 200, max_run: 3 })
  barley = farm.add_crop(Crop { name: "Barley", key: 'B', family: "barley", wait: 2 })
  field = farm.add_field("Only", 10)
  for year in [2026, 2033, 2034, 2035] { farm.plant(at(field, year), wheat) }

  // With no effort there's no annealing, so it's the repair that has to find this.
  offered = find_offers(farm, each(0, 200)).map(offer => offer.crop)
  expect offered.size == 6 and offered[5] == barley and offered.count(crop => crop == barley) == 2
}
