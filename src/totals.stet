// What one year's choices add up to: acreage and harvest work. Its margin is in margins.stet.
import ./crops { CropId, Harvest }
import ./farm { Farm, Field }
import ./units { Acres, Week, Year, weeks_in_year }

// A crop that isn't grown has no entry in `by_crop`.
pub data Acreage { by_crop: Map<CropId, Acres> = Map(), empty: Acres = 0 }

pub data HarvestWeek { week: Week, acres: Acres }

// How a crop's acreage compares with what the farm needs.
pub type Standing = short | close | over

// In hundredths of an acre.
spec fn area_growing(fields: [Field], year: Year, crop: CropId) -> Int {
  fields.sum(field => if field.seasons.get(year)?.crop == crop { field.acres.units } else { 0 })
}

pub fn Acreage.of_crop(self, crop: CropId) -> Acres { @by_crop.get(crop) else 0 }

pub fn Acreage.whole(self) -> Acres { @by_crop.values().sum() + @empty }

pub fn acreage(farm: Farm, year: Year) -> Acreage {
  // Every acre is counted once, under the crop that's on it.
  claim result.by_crop.values().sum(acres => acres.units) + result.empty.units == farm.size_in(year)
  claim every crop: CropId {
    result.of_crop(crop).units == area_growing(farm.fields.values(), year, crop)
  }

  spec fields = farm.fields.values()
  var total = Acreage {}
  for at in 0..farm.fields.size {
    invariant total.by_crop.values().sum(acres => acres.units) + total.empty.units
      == fields[..at].sum(field => if field.exists_in(year) { field.acres.units } else { 0 })
    invariant every crop: CropId {
      total.of_crop(crop).units == area_growing(fields[..at], year, crop)
    }

    field = farm.fields.value_at(at)
    if field.seasons.get(year) is some(planting) {
      total.by_crop.get_or_insert(planting.crop, 0) += field.acres
    } else if field.exists_in(year) {
      total.empty += field.acres
    }
  }

  total
}

pub fn farm_size(farm: Farm, year: Year) -> Acres {
  claim result.units == farm.size_in(year)

  acreage(farm, year).whole()
}

// Returns the earliest year in which the farm isn't the size that it was the year before.
pub fn first_change_of_size(farm: Farm) -> Year? {
  claim if result is some(first) { farm.changes_size_in(first) }
  claim every year: Year {
    if farm.changes_size_in(year) { result is some(first) and first <= year }
  }

  years = reshaping_years(farm)
  years.keys().filter(year => year > 1 and farm_size(farm, year) != farm_size(farm, year - 1)).min()
}

// Returns whether the two farms have different sizes in any year.
pub fn differ_in_size(a: Farm, b: Farm) -> Bool {
  claim result == any year: Year { a.size_in(year) != b.size_in(year) }

  var years = reshaping_years(a).union(reshaping_years(b))
  years.add(1)
  if years.any(year => farm_size(a, year) != farm_size(b, year)) { return true }
  prove every year: Year { a.size_in(year) == b.size_in(year) } by { sizes_stay_equal(a, b, year) }
  false
}

proof fn sizes_stay_equal(a: Farm, b: Farm, last: Year) {
  require every year: Year {
    if year == 1 or a.changes_size_in(year) or b.changes_size_in(year) {
      a.size_in(year) == b.size_in(year)
    }
  }

  decreases last

  claim a.size_in(last) == b.size_in(last)

  if last > 1 { sizes_stay_equal(a, b, last - 1) }
}

// Returns the years in which a field begins or ends.
fn reshaping_years(farm: Farm) -> Set<Year> {
  claim every year: Year {
    if farm.changes_size_in(year) { result.has(year) }
  }

  var years = Set<Year>()
  for _, field in farm.fields {
    if field.since is some(year) { years.add(year) }
    if field.until is some(year) { years.add(year) }
  }

  years
}

// Close is within a tenth of the need.
pub fn standing(acres: Acres, need: Acres) -> Standing {
  claim if need >= 0 {
    (result is :close) == ((acres.units - need.units).abs() * 10 <= need.units)
  }

  claim if need >= 0 and result is not :close { (result is :short) == (acres < need) }

  if acres * 10 < need * 9 { :short } else if acres * 10 > need * 11 { :over } else { :close }
}

// A crop's even share of a week's harvest, in hundredths of an acre, rounded down or up.
spec fn share_of(farm: Farm, id: CropId, acres: Acres, week: Int, rounds_up: Bool) -> Int {
  harvest = farm.rules.crops.get(id)?.harvest else return 0
  if not harvest.covers(week) { return 0 }
  if rounds_up {
    acres.units.ceil_div(harvest.length())
  } else {
    acres.units.floor_div(harvest.length())
  }
}

type CropAcres = MapEntry<CropId, Acres>

// `acres` is the sum of the crops' shares of that week, each to within a hundredth of an acre.
spec fn is_work_of(farm: Farm, crops: [CropAcres], week: Int, acres: Acres) -> Bool {
  crops.sum(crop => share_of(farm, crop.key, crop.value, week, false)) <= acres.units
    and acres.units <= crops.sum(crop => share_of(farm, crop.key, crop.value, week, true))
}

// In hundredths of an acre.
spec fn area_harvested(farm: Farm, crops: [CropAcres]) -> Int {
  crops.sum(crop => if farm.rules.crops.get(crop.key)?.harvest is none {
    0
  } else {
    crop.value.units
  })
}

// Returns all the year's weeks, in order. A crop's acres are spread evenly over its weeks.
fn Acreage.every_week(self, farm: Farm) -> List<HarvestWeek> {
  claim result.size == 52
  claim result.sum(each => each.acres.units) == area_harvested(farm, @by_crop.entry_list())
  claim every i in 0..52 {
    result[i].week == i + 1 and is_work_of(farm, @by_crop.entry_list(), i + 1, result[i].acres)
  }

  spec crops = @by_crop.entry_list()
  var all = List.filled_by(weeks_in_year, index => HarvestWeek { week: index + 1, acres: 0 })
  for at in 0..@by_crop.size {
    invariant all.size == 52
    invariant all.sum(each => each.acres.units) == area_harvested(farm, crops[..at])
    invariant every i in 0..52 {
      all[i].week == i + 1 and is_work_of(farm, crops[..at], i + 1, all[i].acres)
    }

    harvest = farm.rules.crops[@by_crop.key_at(at)].harvest else continue
    spread(edit all, harvest, @by_crop.value_at(at))
  }

  all
}

fn spread(edit all: List<HarvestWeek>, harvest: Harvest, acres: Acres) {
  require all.size == weeks_in_year

  claim all.size == 52
  claim all.sum(each => each.acres.units) == (old all).sum(each => each.acres.units) + acres.units
  claim every i in 0..52 {
    added = all[i].acres.units - (old all)[i].acres.units
    all[i].week == (old all)[i].week
      and if harvest.covers(i + 1) {
        acres.units.floor_div(harvest.length()) <= added <= acres.units.ceil_div(harvest.length())
      } else {
        added == 0
      }
  }

  weeks = harvest.weeks()
  shares = acres.split_by_weights(weeks.map(_ => 1)) else panic("a harvest has at least a week")
  prove weeks.map(_ => 1).sum() == weeks.size
  prove every share in shares {
    acres.units.floor_div(harvest.length()) <= share.units <= acres.units.ceil_div(harvest.length())
  }

  for index, week in weeks {
    invariant all.size == 52
    invariant all.sum(each => each.acres.units)
      == (old all).sum(each => each.acres.units) + shares[..index].sum(share => share.units)
    invariant every i in 0..52 {
      added = all[i].acres.units - (old all)[i].acres.units
      all[i].week == (old all)[i].week
        and if weeks[..index].has(i + 1) {
          acres.units.floor_div(harvest.length()) <= added <= acres.units.ceil_div(harvest.length())
        } else {
          added == 0
        }
    }

    all[week - 1].acres += shares[index]
  }
}

// Returns the weeks that have a harvest, in order.
pub fn Acreage.harvest_weeks(self, farm: Farm) -> List<HarvestWeek> {
  claim every each: HarvestWeek {
    result.has(each) == (each.acres > 0 and @every_week(farm).has(each))
  }

  @every_week(farm).filter(each => each.acres > 0)
}

// Returns the weeks that have a harvest, from the busiest down. A tie goes to the earlier week.
pub fn Acreage.busiest_weeks(self, farm: Farm) -> List<HarvestWeek> {
  claim is_permutation(result, @harvest_weeks(farm))
  claim every each in result { each.acres <= result[0].acres }

  @harvest_weeks(farm).sorted_by(each => -each.acres.units)
}
