// Farms for generated tests, each made by a run of the changes that a family can make.
import ./crops { Crop, CropId, Harvest }
import ./farm { Farm, FieldId }
import ./fixtures { at, small_farm, small_farm_crops }
import ./units { Acres, FieldAcres, Week, Year }

// There are few of each, so that two changes often meet.
pub type Pick = Int where 0 <= it <= 4
pub type Season = Year where 2025 <= it <= 2030
pub type Hundredths = Int where 1 <= it <= 9999
pub type Rate = Int where -999 <= it <= 999
pub type Limit = Int where 1 <= it <= 4

pub type Change =
  | plant(Pick, Season, Pick)
  | plant_everywhere(Season, Pick)
  | sow(Pick, Season)
  | split(Pick, Season, Hundredths)
  | join(Pick, Pick, Season)
  | remove(Pick)
  | tick(Pick, Pick)
  | untick(Pick, Pick)
  | add_field(Hundredths)
  | correct(Pick, Hundredths)
  | edit_crop(Pick, Pick, Rate, Week, Week)
  | ban_following(Pick, Pick)
  | ban_neighbors(Pick, Pick)
  | set_amount(Pick, Pick, Rate)
  | set_limit(Pick, Limit?)
  | move_on

pub type Changes = List<Change> where it.size <= 30

fn crop(pick: Pick) -> CropId { small_farm_crops[pick] }

fn acres(amount: Hundredths) -> FieldAcres { FieldAcres(Acres.units(amount)) }

// Counts back from the newest field.
pub fn field(farm: Farm, pick: Pick) -> FieldId {
  ids = farm.fields.keys().reversed()
  ids[pick % ids.size]
}

// A change that's refused is skipped, and so is one that would leave no fields. `delay` moves
// the change's season on by that many years.
pub fn apply(edit farm: Farm, change: Change, delay: Int = 0) {
  {
    match change {
      :plant(pick, year, kind) => farm.plant(at(field(farm, pick), year + delay), crop(kind))
      :plant_everywhere(year, kind) => for id in farm.fields.keys() {
        farm.plant(at(id, year + delay), crop(kind)) catch _ { continue }
      }
      :sow(pick, year) => farm.set_sown(at(field(farm, pick), year + delay), true)
      :split(pick, year, amount) =>
        _ = farm.split(at(field(farm, pick), year + delay), "A", acres(amount), "B")
      :join(a, b, year) => _ = farm.join(at(field(farm, a), year + delay), field(farm, b), "C")
      :remove(pick) => if farm.fields.size > 1 { farm.remove_field(field(farm, pick)) }
      :tick(a, b) => farm.add_border(field(farm, a), field(farm, b))
      :untick(a, b) => farm.remove_border(field(farm, a), field(farm, b))
      :add_field(amount) => _ = farm.add_field("Lease", acres(amount))
      :correct(pick, amount) => farm.correct_field(field(farm, pick), "D", acres(amount))
      :edit_crop(kind, wait, margin, first, last) => {
        was = farm.rules.crops[crop(kind)]
        farm.replace_crop(crop(kind), Crop {
          ..was,
          wait,
          margin,
          harvest: Harvest { first, last },
        })
      }
      :ban_following(a, b) => farm.set_may_follow(crop(a), crop(b), false)
      :ban_neighbors(a, b) => farm.set_may_be_neighbors(crop(a), crop(b), false)
      :set_amount(a, b, amount) => farm.set_amount(crop(a), crop(b), amount)
      :set_limit(kind, max_run) =>
        farm.replace_crop(crop(kind), Crop { ..farm.rules.crops[crop(kind)], max_run })
      :move_on => farm.move_plan(2028)
    }
  } catch _ {}
}

pub fn farm_after(changes: [Change]) -> Farm {
  var farm = small_farm()
  for change in changes { apply(edit farm, change) }
  farm
}

// The small farm, with a crop in each field from 2025 to 2030 and an amount for each pair of crops.
pub data Planted { crops: [Pick; 18], amounts: [Rate; 25] }

pub fn Planted.farm(self) -> Farm {
  var farm = small_farm()
  for index, amount in @amounts { farm.set_amount(crop(index / 5), crop(index % 5), amount) }
  for index, kind in @crops { apply(edit farm, :plant(index / 6, 2025 + index % 6, kind)) }
  farm
}

type Reshaping = split(Pick, Season) | join(Pick, Pick, Season)
type Reshapings = List<Reshaping> where it.size <= 8

// A farm with long runs. Wheat and barley have limits and no other rules, and after the splits and
// joins, `crops` is dealt out to the cells from 2024 to 2034.
pub data Wheatland { limits: [Limit; 2], reshapings: Reshapings, crops: [Pick; 37] }

pub fn Wheatland.farm(self) -> Farm {
  var farm = small_farm()
  for kind, max_run in @limits {
    farm.replace_crop(crop(kind), Crop { ..farm.rules.crops[crop(kind)], wait: 0, max_run })
  }

  for reshaping in @reshapings {
    apply(edit farm, match reshaping {
      :split(pick, year) => :split(pick, year, 1500)
      :join(a, b, year) => :join(a, b, year)
    })
  }

  for row, id in farm.fields.keys() {
    for year in 2024..=2034 {
      kind: CropId? = match @crops[(11 * row + year) % @crops.size] {
        0 | 1 => none
        2 => crop(1)
        else => crop(0)
      }

      farm.plant(at(id, year), kind) catch _ { continue }
    }
  }

  farm
}
