// A small farm for the tests to start from.
import ./crops { Crop, CropId, Harvest }
import ./farm { Cell, Farm, FieldId }
import ./units { Year }

pub const wheat = CropId(1)
pub const barley = CropId(2)
pub const canola = CropId(3)
pub const mustard = CropId(4)
pub const peas = CropId(5)

pub const north = FieldId(1)
pub const south = FieldId(2)
pub const creek = FieldId(3)

// North borders South, and Creek is by itself. Nothing is planted, and the plan begins in 2027.
pub fn small_farm() -> Farm {
  var farm = Farm.new(2027)
  for crop in [
    Crop {
      name: "Wheat",
      key: 'W',
      family: "cereal",
      need: 100,
      margin: 200,
      harvest: Harvest { first: 30, last: 31 },
    },
    Crop {
      name: "Barley",
      key: 'B',
      family: "cereal",
      wait: 1,
      margin: 100,
      harvest: Harvest { first: 31, last: 31 },
    },
    Crop { name: "Canola", key: 'C', family: "brassica", wait: 3, need: 40, margin: 250 },
    Crop { name: "Mustard", key: 'M', family: "brassica", wait: 2, margin: 150 },
    Crop { name: "Peas", key: 'P', family: "legume", wait: 2, need: 60, margin: -10 },
  ] {
    _ = farm.add_crop(crop)
  }

  farm.set_may_follow(canola, peas, false)
  farm.set_may_be_neighbors(canola, mustard, false)

  _ = farm.add_field("North", 100)
  _ = farm.add_field("South", 60)
  _ = farm.add_field("Creek", 40)
  farm.add_border(north, south)
  farm
}

pub fn at(field: FieldId, year: Year) -> Cell { Cell { field, year } }
