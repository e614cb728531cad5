// A farm of two fields, for the tests of amounts, of years in a row and of the offers on show.
import ./crops { Crop, CropId, RunYears }
import ./farm { Farm, FieldId }
import ./fixtures { at }
import ./units { FieldAcres }

pub const wheat = CropId(1)
pub const peas = CropId(2)
pub const fallow = CropId(3)

pub const east = FieldId(1)
pub const west = FieldId(2)

// East had peas in 2026, and West had wheat. The plan begins in 2027, and has no rules to keep.
pub fn east_and_west() -> Farm {
  var farm = Farm.new(2027)
  _ = farm.add_crop(Crop { name: "Wheat", key: 'W', family: "wheat", margin: 200 })
  _ = farm.add_crop(Crop { name: "Peas", key: 'P', family: "peas", margin: 120 })
  _ = farm.add_crop(Crop { name: "Fallow", key: 'F', family: "fallow", margin: -40 })
  farm.set_amount(peas, wheat, 45)
  farm.set_amount(fallow, wheat, 60)
  farm.set_amount(wheat, wheat, -40)

  for (name, acres, crop) in [("East", 100, peas), ("West", 60, wheat)] {
    field = farm.add_field(name, FieldAcres(acres))
    farm.plant(at(field, 2026), crop) catch _ { panic("a new field is empty") }
  }

  farm
}

// The same, but peas are legumes that stay away 3 years, and only wheat after peas has an amount.
// So every cell is offered wheat.
pub fn wheat_country() -> Farm {
  var farm = east_and_west()
  farm.replace_crop(peas, Crop { ..farm.rules.crops[peas], family: "legume", wait: 3 })
  farm.set_amount(fallow, wheat, 0)
  farm.set_amount(wheat, wheat, 0)
  farm
}

pub fn limit(edit farm: Farm, crop: CropId, years: RunYears?) {
  farm.replace_crop(crop, Crop { ..farm.rules.crops[crop], max_run: years })
}
