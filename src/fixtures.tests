// The farms that the tests start from. A crop has the same id on each farm that grows it.
import ./crops { Crop, CropId, Harvest, RunYears, WaitYears }
import ./farm { Cell, Farm, FieldId }
import ./margins
import ./units { Dollars, FieldAcres, Year }

pub const wheat = CropId(1)
pub const peas = CropId(2)
pub const fallow = CropId(3)
pub const barley = CropId(4)
pub const canola = CropId(5)
pub const mustard = CropId(6)

pub fn at(field: FieldId, year: Year) -> Cell { Cell { field, year } }

pub fn limit(edit farm: Farm, crop: CropId, years: RunYears?) {
  farm.replace_crop(crop, Crop { ..farm.rules.crops[crop], max_run: years })
}

// Adds empty fields of 10 acres, each named for its row, until the farm has that many rows.
pub fn add_lots(edit farm: Farm, last_row: Int) {
  for row in farm.fields.size + 1..=last_row { _ = farm.add_field("Lot {row}", 10) }
}

// Adds up to nine crops with no waiting period or margin, from "Trial 1" with the key 1 on.
pub fn add_trials(edit farm: Farm, count: Size) {
  for key in "123456789".char_list()[..count] {
    _ = farm.add_crop(Crop { name: "Trial {key}", key, family: "trial" })
  }
}

// In the plan's first year.
pub fn wheat_margin(farm: Farm, field: FieldId) -> Dollars {
  margins.earnings(farm, at(field, 2027), wheat).margin()
}

pub fn year_margin(farm: Farm, year: Year) -> Dollars { margins.year_earnings(farm, year).margin() }

// The small farm

// In the order that the table shows them.
pub const small_farm_crops = [wheat, barley, canola, mustard, peas]

pub const north = FieldId(1)
pub const south = FieldId(2)
pub const creek = FieldId(3)

// North borders South, and Creek is by itself. Nothing is planted, and the plan begins in 2027.
pub fn small_farm() -> Farm {
  var farm = Farm.new(2027)
  for position, crop in [
    Crop {
      name: "Wheat",
      key: 'W',
      family: "cereal",
      need: 100,
      margin: 200,
      harvest: Harvest { first: 30, last: 31 },
    },
    Crop {
      name: "Barley",
      key: 'B',
      family: "cereal",
      wait: 1,
      margin: 100,
      harvest: Harvest { first: 31, last: 31 },
    },
    Crop { name: "Canola", key: 'C', family: "brassica", wait: 3, need: 40, margin: 250 },
    Crop { name: "Mustard", key: 'M', family: "brassica", wait: 2, margin: 150 },
    Crop { name: "Peas", key: 'P', family: "legume", wait: 2, need: 60, margin: -10 },
  ] {
    farm.replace_crop(small_farm_crops[position], crop)
  }

  farm.set_may_follow(canola, peas, false)
  farm.set_may_be_neighbors(canola, mustard, false)

  _ = farm.add_field("North", 100)
  _ = farm.add_field("South", 60)
  _ = farm.add_field("Creek", 40)
  farm.add_border(north, south)
  farm
}

// The farms of two fields

pub const east = FieldId(1)
pub const west = FieldId(2)

// East has 100 acres and had peas in 2026, and West has 60 and had wheat. Wheat gains $45 after
// peas, and the plan begins in 2027.
fn east_and_west(peas_wait: WaitYears) -> Farm {
  var farm = Farm.new(2027)
  for (id, crop) in [
    (wheat, Crop { name: "Wheat", key: 'W', family: "wheat", margin: 200 }),
    (peas, Crop { name: "Peas", key: 'P', family: "legume", wait: peas_wait, margin: 120 }),
    (fallow, Crop { name: "Fallow", key: 'F', family: "fallow", margin: -40 }),
  ] {
    farm.replace_crop(id, crop)
  }

  farm.set_amount(peas, wheat, 45)
  for (name, acres, crop) in [("East", 100, peas), ("West", 60, wheat)] {
    field = farm.add_field(name, FieldAcres(acres))
    farm.plant(at(field, 2026), crop) catch _ { panic("a new field is empty") }
  }

  farm
}

// Its only rule is that peas stay away 3 years. So every cell is offered wheat.
pub fn two_field_farm() -> Farm { east_and_west(peas_wait: 3) }

// It has no rules to keep, and wheat has an amount after each crop.
pub fn farm_with_amounts() -> Farm {
  var farm = east_and_west(peas_wait: 0)
  farm.set_amount(fallow, wheat, 60)
  farm.set_amount(wheat, wheat, -40)
  farm
}
