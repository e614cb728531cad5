// What a crop earns: its own margin, and the amount for whatever was on its land the season before.
import big { Integer, Nat }
import ./crops { CropId }
import ./farm { Cell, Farm, FieldId }
import ./units { Dollars, Year }

// `added` is the part that comes from the crops before.
pub data Earnings { own: Dollars = 0, added: Dollars = 0 }

// Each of those cells had `part / whole` of a field's land. The numbers grow with each join in a
// season, and a margin is rounded only once, so they have no limit.
type Shares { parts: List<(Cell, Nat)>, whole: Nat }

pub fn Earnings.margin(self) -> Dollars {
  claim result.units == @own.units + @added.units

  @own + @added
}

// Returns how the cell's land was divided in the season before. The fields that it's shared among
// may be new in that season too.
fn land_before(farm: Farm, cell: Cell) -> Shares {
  var whole = Nat.from_u64(1)
  year = Year.of(cell.year - 1) else return Shares { parts: [], whole }
  var parts = Map.of_pairs([(cell.field, whole)])
  for id in new_shapes(farm, cell) {
    part = parts.swap_remove(id) else continue  // It's between two joins.
    sources = farm.shared_among(farm.fields[id])
    total = area_of(farm, sources)

    // The whole is cut finer, until this part can be dealt out by the hundredth of an acre.
    common = part.gcd(total)
    finer = quotient(total, common)
    whole = whole.mul(finer)
    for _, edit other in parts { other = other.mul(finer) }

    for source in sources {
      edit theirs = parts.get_or_insert(source, Nat.zero())
      theirs = theirs.add(quotient(part, common).mul(area_of(farm, [source])))
    }
  }

  Shares { parts: parts.map((field, part) => (Cell { field, year }, part)), whole }
}

// Returns each of those shares to the nearest hundredth of an acre, which is enough for the search.
pub fn areas_before(farm: Farm, cell: Cell) -> List<(Cell, Int)> {
  land = land_before(farm, cell)
  area = farm.fields[cell.field].acres.units
  land.parts.map(((earlier, part)) => (earlier, land.over_whole(part.to_integer().mul_int(area))))
}

fn Shares.over_whole(self, weighted: Integer) -> Int {
  rounded =
    weighted.div_rounded(@whole.to_integer(), :half_even) else panic("a field has some acres")
  rounded.to_int() else panic("a field's acres and its margin are limited")
}

// Returns the fields of the cell's land that begin in its season, each before its sources.
fn new_shapes(farm: Farm, cell: Cell) -> List<FieldId> {
  if farm.fields[cell.field].since != cell.year { return [] }
  older = farm.fields[cell.field].ancestors.keys().filter(id => farm.fields[id].since == cell.year)
  [cell.field] + older.sorted_by(id => -farm.fields[id].ancestors.size)
}

// In hundredths of an acre.
fn area_of(farm: Farm, ids: [FieldId]) -> Nat {
  Nat.from_u64(u64(ids.sum(id => farm.fields[id].acres.units)))
}

fn quotient(number: Nat, divisor: Nat) -> Nat {
  number.div_rem(divisor)?.quotient else panic("a field has some acres")
}

// In cents: the field's acres, times the amount for what it had in the season before.
spec fn added_on_own_land(farm: Farm, cell: Cell, crop: CropId) -> Int {
  field = farm.fields.get(cell.field) else return 0
  if cell.year == 1 { return 0 }
  before = field.seasons.get(cell.year - 1) else return 0
  field.acres.units * (farm.rules.amounts.get((before.crop, crop)) else 0)
}

fn amount_after(farm: Farm, earlier: Cell, crop: CropId) -> Int {
  if farm.planting_at(earlier) is some(before) { farm.rules.amount(before.crop, crop) } else { 0 }
}

// Returns what the crop would earn in that cell, whatever the cell holds now.
pub fn earnings(farm: Farm, cell: Cell, crop: CropId) -> Earnings {
  require farm.fields.has(cell.field), farm.rules.crops.has(crop)

  claim result.own.units == farm.fields[cell.field].acres.units * farm.rules.crops[crop].margin
  claim if farm.fields[cell.field].since != cell.year {
    result.added.units == added_on_own_land(farm, cell, crop)
  }

  field = farm.fields[cell.field]
  own = Dollars.units(field.acres.units * farm.rules.crops[crop].margin)
  year = Year.of(cell.year - 1) else return Earnings { own }
  added = if field.since == cell.year {
    first_season_margin(farm, cell, crop) - own
  } else {
    Dollars.units(field.acres.units * amount_after(farm, Cell { ..cell, year }, crop))
  }

  Earnings { own, added }
}

fn first_season_margin(farm: Farm, cell: Cell, crop: CropId) -> Dollars {
  land = land_before(farm, cell)
  var weighted = Integer.from_int(0)
  for (earlier, part) in land.parts {
    an_acre = farm.rules.crops[crop].margin + amount_after(farm, earlier, crop)
    weighted = weighted.add(part.to_integer().mul_int(an_acre))
  }

  Dollars.units(land.over_whole(weighted.mul_int(farm.fields[cell.field].acres.units)))
}

// Returns the crops on the cell's land in the season before that have an amount for this one.
pub fn crops_that_add(farm: Farm, cell: Cell, crop: CropId) -> List<CropId> {
  land = land_before(farm, cell).parts.map(each => each.0).sorted_by(earlier => earlier.field)
  before = Set.of(land.filter_map(earlier => farm.planting_at(earlier)?.crop))
  before.keys().filter(earlier => farm.rules.amount(earlier, crop) != 0)
}

// Returns how much more the next season earns with the crop in this cell than with nothing there.
// The cell has to be one that can be planted.
pub fn added_to_next_season(take farm: Farm, cell: Cell, crop: CropId) -> Dollars {
  next = Year.of(cell.year + 1) else return 0
  {
    farm.plant(cell, none)
    without = year_earnings(farm, next).margin()
    farm.plant(cell, crop)
    year_earnings(farm, next).margin() - without
  } catch _ {
    panic("the cell can be planted")
  }
}

// What the field earns in that year, or with a crop, what it earns if that's the one that it has.
fn field_earnings(farm: Farm, id: FieldId, year: Year, only: CropId?) -> Earnings {
  claim if farm.fields.get(id)?.seasons.get(year) is some(grown)
      and (only else grown.crop) == grown.crop {
    result == earnings(farm, Cell { field: id, year }, grown.crop)
  } else {
    result.own == 0 and result.added == 0
  }

  cell = Cell { field: id, year }
  planting = farm.planting_at(cell) else return Earnings {}
  if only is none or only == planting.crop {
    earnings(farm, cell, planting.crop)
  } else {
    Earnings {}
  }
}

// Returns what all the fields earn in that year, or with a crop, just those that have it.
pub fn year_earnings(farm: Farm, year: Year, only: CropId? = none) -> Earnings {
  // Each field is counted once.
  spec ids = farm.fields.keys()
  claim result.own.units == ids.sum(id => field_earnings(farm, id, year, only).own.units)
  claim result.added.units == ids.sum(id => field_earnings(farm, id, year, only).added.units)

  earned = farm.fields.keys().map(id => field_earnings(farm, id, year, only))
  Earnings { own: earned.sum(each => each.own), added: earned.sum(each => each.added) }
}
