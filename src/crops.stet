// The family's crops, and their rules about pairs of them.
import json { Json }
import unicode
import ./units { Margin, NeededAcres, Week, weeks_in_year }

pub type CropId = distinct Int

// The key that plants a crop. Small letters are kept for commands.
pub type CropKey = Char where unicode.is_upper(it) or it.is_digit()

// Families are compared exactly, so they're stored in a form that has no capitals or stray spaces.
pub type Family = Text where it == unicode.name_key(it), "must be in small letters"

pub type WaitYears = Int where 0 <= it <= 99

pub type RunYears = Int where 1 <= it <= 99

// Both weeks are included. If `last` is the lower, the harvest runs over the new year.
pub data Harvest { first: Week, last: Week }

pub data Crop {
  name: Text,
  key: CropKey,
  family: Family,
  // How many seasons the land has to be clear of the whole family before this crop is grown.
  wait: WaitYears = 0,
  // How much the farm needs each year, or none if any amount will do.
  need: NeededAcres? = none,
  margin: Margin = 0,
  harvest: Harvest? = none,
  // The most years in a row that this crop may be on any land, or none if there's no limit.
  max_run: RunYears? = none,
}

pub type Rulebook {
  pub readonly crops: Map<CropId, Crop> = Map(),
  // Each pair is (earlier, later).
  pub readonly never_follow: Set<(CropId, CropId)> = Set(),
  // A pair counts in either order.
  pub readonly never_beside: Set<(CropId, CropId)> = Set(),
  // What the later crop of (earlier, later) gains or loses on an acre. A pair that's missing has 0.
  pub readonly amounts: Map<(CropId, CropId), Margin> = Map(),
}
  // Otherwise a new crop that was given the id would get the rule.
  claim every pair in @never_follow { @crops.has(pair.0) and @crops.has(pair.1) }
  claim every pair in @never_beside { @crops.has(pair.0) and @crops.has(pair.1) }
  claim every pair, _ in @amounts { @crops.has(pair.0) and @crops.has(pair.1) }
  // A key plants one crop.
  // allow(slow-guard): a farm has a few dozen crops at most.
  claim every id, crop in @crops {
    every other_id, other in @crops { id == other_id or crop.key != other.key }
  }

pub Rulebook is Json

pub spec fn Harvest.covers(self, week: Int) -> Bool {
  if @first <= @last { @first <= week <= @last } else { @first <= week <= 52 or 1 <= week <= @last }
}

pub spec fn Harvest.length(self) -> Int {
  if @first <= @last { @last - @first + 1 } else { 52 - @first + 1 + @last }
}

pub fn Harvest.weeks(self) -> List<Week> {
  claim result.size == @length() and result.all_distinct(week => week)
  claim every week: Week { result.has(week) == @covers(week) }

  var weeks: List<Week> = [@first], week = @first
  while week != @last {
    invariant @covers(week)
      and weeks.size == Harvest { first: @first, last: week }.length()
      and weeks.all_distinct(each => each)
    invariant every each: Week {
      weeks.has(each) == Harvest { first: @first, last: week }.covers(each)
    }

    week = week % weeks_in_year + 1
    weeks.push(week)
  }

  weeks
}

pub fn Rulebook.new() -> Rulebook { Rulebook {} }

pub fn Rulebook.with_key(self, key: Char) -> CropId? {
  for id, crop in @crops {
    if crop.key == key { return id }
  }

  none
}

pub fn Rulebook.unused_id(self) -> CropId {
  claim not @crops.has(result)

  var number = 1
  while @crops.has(CropId(number)) { number += 1 }
  CropId(number)
}

// Adds a crop, or replaces the one that has this id.
pub fn Rulebook.put(edit self, id: CropId, take crop: Crop) {
  require @crops.all((other_id, other) => other_id == id or other.key != crop.key)

  @crops[id] = crop
}

// Its rules and amounts go too, since a later crop may be given its id.
pub fn Rulebook.remove(edit self, id: CropId) {
  claim not @crops.has(id)
  claim every other: CropId { other == id or @crops.get(other) == (old @crops).get(other) }
  claim every pair: (CropId, CropId) {
    if pair.0 != id and pair.1 != id {
      @never_follow.has(pair) == (old @never_follow).has(pair)
        and @never_beside.has(pair) == (old @never_beside).has(pair)
        and @amounts.get(pair) == (old @amounts).get(pair)
    }
  }

  @crops.retain((other, _) => other != id)
  @never_follow.retain(pair => pair.0 != id and pair.1 != id)
  @never_beside.retain(pair => pair.0 != id and pair.1 != id)
  @amounts.retain((pair, _) => pair.0 != id and pair.1 != id)
}

pub fn Rulebook.may_follow(self, earlier: CropId, later: CropId) -> Bool {
  not @never_follow.has((earlier, later))
}

pub fn Rulebook.may_be_neighbors(self, a: CropId, b: CropId) -> Bool {
  not @never_beside.has((a, b)) and not @never_beside.has((b, a))
}

pub fn Rulebook.set_may_follow(edit self, earlier: CropId, later: CropId, is_allowed: Bool) {
  require @crops.has(earlier), @crops.has(later)

  claim @may_follow(earlier, later) == is_allowed
  claim identical(self, Rulebook { ..old self, never_follow: @never_follow })
  claim every pair: (CropId, CropId) {
    pair == (earlier, later) or @never_follow.has(pair) == (old @never_follow).has(pair)
  }

  if is_allowed {
    @never_follow.swap_remove((earlier, later))
  } else {
    @never_follow.add((earlier, later))
  }
}

pub fn Rulebook.set_may_be_neighbors(edit self, a: CropId, b: CropId, is_allowed: Bool) {
  require @crops.has(a), @crops.has(b)

  claim @may_be_neighbors(a, b) == is_allowed and @may_be_neighbors(b, a) == is_allowed
  claim identical(self, Rulebook { ..old self, never_beside: @never_beside })
  claim every pair: (CropId, CropId) {
    pair == (a, b) or pair == (b, a) or @never_beside.has(pair) == (old @never_beside).has(pair)
  }

  if is_allowed {
    @never_beside.swap_remove((a, b))
    @never_beside.swap_remove((b, a))
  } else {
    @never_beside.add((a, b))
  }
}

pub fn Rulebook.amount(self, earlier: CropId, later: CropId) -> Margin {
  @amounts.get((earlier, later)) else 0
}

pub fn Rulebook.set_amount(edit self, earlier: CropId, later: CropId, amount: Margin) {
  require @crops.has(earlier), @crops.has(later)

  claim @amount(earlier, later) == amount
  claim identical(self, Rulebook { ..old self, amounts: @amounts })
  claim every pair: (CropId, CropId) {
    pair == (earlier, later) or @amounts.get(pair) == (old @amounts).get(pair)
  }

  if amount == 0 {
    @amounts.swap_remove((earlier, later))
  } else {
    @amounts[(earlier, later)] = amount
  }
}
