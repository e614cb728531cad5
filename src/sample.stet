// A made-up wheat farm, for trying the program.
import ./crops { Crop, CropId, Harvest }
import ./farm { Cell, Farm, FieldId, PlanStart }
import ./units { FieldAcres, Margin }

const sample_crops = [
  Crop {
    name: "Wheat",
    key: 'W',
    family: "cereal",
    need: 440,
    margin: 210,
    harvest: Harvest { first: 29, last: 32 },
    max_run: 2,
  },
  Crop {
    name: "Barley",
    key: 'B',
    family: "cereal",
    need: 100,
    margin: 150,
    harvest: Harvest { first: 28, last: 29 },
  },
  Crop {
    name: "Canola",
    key: 'C',
    family: "brassica",
    wait: 3,
    need: 150,
    margin: 240,
    harvest: Harvest { first: 32, last: 34 },
  },
  Crop {
    name: "Mustard",
    key: 'M',
    family: "brassica",
    wait: 3,
    margin: 170,
    harvest: Harvest { first: 33, last: 34 },
  },
  Crop {
    name: "Peas",
    key: 'P',
    family: "legume",
    wait: 3,
    need: 150,
    margin: 120,
    harvest: Harvest { first: 30, last: 31 },
  },
  Crop {
    name: "Lentils",
    key: 'L',
    family: "legume",
    wait: 3,
    margin: 160,
    harvest: Harvest { first: 32, last: 33 },
  },
  Crop { name: "Fallow", key: 'F', family: "fallow", wait: 1, margin: -40 },
]

// Each is the earlier crop's key, the later one's, and what that gains on an acre.
const sample_amounts: List<(Char, Char, Margin)> = [
  ('P', 'W', 45),
  ('L', 'W', 35),
  ('C', 'W', 25),
  ('M', 'W', 20),
  ('F', 'W', 60),
  ('W', 'W', -40),
  ('W', 'B', -20),
]

// Each has its crops' keys, from three years before the plan. One that's in the plan is sown.
const sample_fields: List<(Text, FieldAcres, Text)> = [
  ("Home", 160, "WPWC"),
  ("Windmill", 140, "CWPW"),
  ("Creek", 100, "WCW"),
  ("Long Strip", 60, "LWC"),
  ("Hilltop", 140, "WFW"),
  ("School", 100, "PWB"),
  ("Railroad", 160, "BWFW"),
  ("Grandpa's", 140, "WMW"),
]

// By the fields' positions above, counting from 1.
const sample_borders = [(1, 2), (1, 3), (2, 4), (3, 4), (3, 5), (5, 6), (6, 7), (7, 8)]

fn crop_id(farm: Farm, key: Char) -> CropId {
  farm.rules.with_key(key) else panic("the sample uses its own crops")
}

pub fn sample_farm(plan_start: PlanStart) -> Farm {
  var farm = Farm.new(plan_start)
  for crop in sample_crops { _ = farm.add_crop(crop) }
  for (earlier, later) in [('B', 'W'), ('B', 'B'), ('P', 'C'), ('L', 'C'), ('C', 'L')] {
    farm.set_may_follow(crop_id(farm, earlier), crop_id(farm, later), false)
  }

  for (a, b) in [('C', 'M'), ('P', 'L')] {
    farm.set_may_be_neighbors(crop_id(farm, a), crop_id(farm, b), false)
  }

  for (earlier, later, amount) in sample_amounts {
    farm.set_amount(crop_id(farm, earlier), crop_id(farm, later), amount)
  }

  for (name, acres, keys) in sample_fields {
    field = farm.add_field(name, acres)
    for offset, key in keys.char_list() {
      cell = Cell { field, year: plan_start - 3 + offset }
      {
        farm.plant(cell, crop_id(farm, key))
        if farm.is_in_plan(cell.year) { farm.set_sown(cell, true) }
      } catch _ {
        panic("a new field is empty")
      }
    }
  }

  for (a, b) in sample_borders { farm.add_border(FieldId(a), FieldId(b)) }
  farm
}
