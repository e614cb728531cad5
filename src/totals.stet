// What one year's choices add up to: acreage, expected margin and harvest work.
import ./crops { Crop, CropId }
import ./farm { Farm, Field }
import ./units { Acres, Week, Year, weeks_in_year }

pub type Dollars = Decimal(2)

// A crop that isn't grown has no entry in `by_crop`.
pub data Acreage { by_crop: Map<CropId, Acres> = Map(), empty: Acres = 0 }

pub data HarvestWeek { week: Week, acres: Acres }

// How a crop's acreage compares with what the farm needs.
pub type Standing = short | close | over

// In hundredths of an acre.
spec fn area_growing(fields: [Field], year: Year, crop: CropId) -> Int {
  fields.sum(field => if field.seasons.get(year)?.crop == crop { field.acres.units } else { 0 })
}

pub fn Acreage.of_crop(self, crop: CropId) -> Acres { @by_crop.get(crop) else 0 }

pub fn Acreage.whole(self) -> Acres { @by_crop.values().sum() + @empty }

pub fn acreage(farm: Farm, year: Year) -> Acreage {
  // Every acre is counted once, under the crop that's on it.
  claim result.by_crop.values().sum(acres => acres.units) + result.empty.units == farm.size_in(year)
  claim every crop: CropId {
    result.of_crop(crop).units == area_growing(farm.fields.values(), year, crop)
  }

  spec fields = farm.fields.values()
  var total = Acreage {}
  for at in 0..farm.fields.size {
    invariant total.by_crop.values().sum(acres => acres.units) + total.empty.units
      == fields[..at].sum(field => if field.exists_in(year) { field.acres.units } else { 0 })
    invariant every crop: CropId {
      total.of_crop(crop).units == area_growing(fields[..at], year, crop)
    }

    field = farm.fields.value_at(at)
    if field.seasons.get(year) is some(planting) {
      total.by_crop.get_or_insert(planting.crop, 0) += field.acres
    } else if field.exists_in(year) {
      total.empty += field.acres
    }
  }

  total
}

// Close is within a tenth of the need.
pub fn standing(acres: Acres, need: Acres) -> Standing {
  if acres * 10 < need * 9 { :short } else if acres * 10 > need * 11 { :over } else { :close }
}

pub fn margin_of(crop: Crop, acres: Acres) -> Dollars { Dollars.units(acres.units * crop.margin) }

pub fn Acreage.margin(self, farm: Farm) -> Dollars {
  @by_crop.map((id, acres) => margin_of(farm.rules.crops[id], acres)).sum()
}

// Returns the weeks that have a harvest, in order. A crop's acres are spread evenly over its weeks.
pub fn Acreage.harvest_weeks(self, farm: Farm) -> List<HarvestWeek> {
  var all = List.filled_by(weeks_in_year, index => HarvestWeek { week: index + 1, acres: 0 })
  for id, acres in @by_crop {
    harvest = farm.rules.crops[id].harvest else continue
    weeks = harvest.weeks()
    shares = acres.split_by_weights(weeks.map(_ => 1)) else panic("a harvest has at least a week")
    for index, week in weeks { all[week - 1].acres += shares[index] }
  }

  all.filter(each => each.acres > 0)
}

// Returns the weeks that have a harvest, from the busiest down. A tie goes to the earlier week.
pub fn Acreage.busiest_weeks(self, farm: Farm) -> List<HarvestWeek> {
  @harvest_weeks(farm).sorted_by(each => -each.acres.units)
}

// Rounds to whole dollars.
pub fn dollars_text(amount: Dollars) -> Text {
  whole = amount.to_int(:half_even)
  "{if whole < 0 { "-" } else { "" }}${whole.abs().with_commas()}"
}
