// Books beans onto drying beds for the days ahead. Days are counted from today, which is day 0.
import ./beans { Weight }
import ./units { Grams }

// Beans from one tank. They have no lot yet if they're still to be picked.
pub data Batch { tank_id: Int, lot_id: Int?, days_to_dry: Size }

// Part of a batch on one bed, from its first day through its last.
pub data Stay { batch: Batch, first_day: Int, last_day: Int, grams: Weight }

pub type Bed {
  pub readonly id: Int,
  pub readonly capacity: Grams,
  // The first day on which the lot that's there now is gone.
  pub readonly clear_day: Int,
  // The first day that can be booked, which is after its stays too.
  pub readonly free_day: Int,
  pub readonly stays: List<Stay>,
}
  claim @clear_day <= @free_day
  // Nothing is booked on top of what's there now, or on top of another stay.
  claim every stay in @stays { @clear_day <= stay.first_day <= stay.last_day < @free_day }
  claim every i in 1..@stays.size { @stays[i - 1].last_day < @stays[i].first_day }
  // Each stay lasts until its beans are dry.
  claim every stay in @stays { stay.last_day == stay.first_day + stay.batch.days_to_dry }
  // On no day is the bed booked for more than it holds.
  claim every day: Int { load(@stays, day) <= @capacity }

spec fn load(stays: [Stay], day: Int) -> Int {
  stays.sum(stay => if stay.first_day <= day <= stay.last_day { stay.grams } else { 0 })
}

// The grams that are booked to arrive on this day.
pub spec fn arriving(beds: [Bed], day: Int) -> Int { beds.sum(bed => arriving_on(bed, day)) }

spec fn arriving_on(bed: Bed, day: Int) -> Int {
  bed.stays.sum(stay => if stay.first_day == day { stay.grams } else { 0 })
}

// The grams that are booked to have left this tank for a bed by the end of this day.
pub spec fn taken_from(beds: [Bed], tank_id: Int, day: Int) -> Int {
  beds.sum(bed => taken_onto(bed, tank_id, day))
}

spec fn taken_onto(bed: Bed, tank_id: Int, day: Int) -> Int {
  bed.stays.sum(stay => if stay.batch.tank_id == tank_id and stay.first_day <= day {
    stay.grams
  } else {
    0
  })
}

// Whether these are the same beds, whatever has been booked on them.
pub spec fn same_beds(a: [Bed], b: [Bed]) -> Bool {
  a.size == b.size and every i in 0..a.size {
    a[i].id == b[i].id and a[i].capacity == b[i].capacity and a[i].clear_day == b[i].clear_day
  }
}

pub fn Bed.new(id: Int, capacity: Grams, clear_day: Int) -> Bed {
  Bed { id, capacity, clear_day, free_day: clear_day, stays: [] }
}

fn Bed.room_on(self, day: Int) -> Weight {
  if @free_day <= day { @capacity } else { 0 }
}

fn Bed.book(edit self, batch: Batch, day: Int, grams: Weight) {
  proved require @free_day <= day and grams <= @capacity
  claim @free_day > day and @capacity == old @capacity
  claim every other: Int {
    arriving_on(self, other) == arriving_on(old self, other) + if other == day { grams } else { 0 }
  }

  claim every tank_id: Int, other: Int {
    taken_onto(self, tank_id, other)
      == taken_onto(old self, tank_id, other)
        + if tank_id == batch.tank_id and other >= day { grams } else { 0 }
  }

  last_day = day + batch.days_to_dry
  @stays.push(Stay { batch, first_day: day, last_day, grams })
  @free_day = last_day + 1
}

pub spec fn free_room(beds: [Bed], day: Int) -> Int {
  beds.sum(bed => if bed.free_day <= day { bed.capacity } else { 0 })
}

pub fn room(beds: [Bed], day: Int) -> Weight {
  claim result == free_room(beds, day)

  beds.sum(bed => bed.room_on(day))
}

// Chooses the smallest free bed that holds all of the grams, or else the largest free one.
fn best_bed(beds: [Bed], day: Int, grams: Int) -> Size? {
  proved require grams > 0
  claim if result is some(at) { at < beds.size and beds[at].free_day <= day }
  claim if result is none { free_room(beds, day) == 0 }

  at = try beds.find_min_by(bed => {
    space = bed.room_on(day)
    if space >= grams { (0, space) } else { (1, 0 - space) }
  })

  if beds[at].free_day <= day { at } else { none }
}

// Books as many of the grams as there's room for on this day, and returns how many that is.
pub fn lay(edit beds: List<Bed>, batch: Batch, day: Int, grams: Weight) -> Weight {
  claim result == min(grams, free_room(old beds, day))
  claim same_beds(beds, old beds)
  claim every other: Int {
    arriving(beds, other) == arriving(old beds, other) + if other == day { result } else { 0 }
  }

  claim every tank_id: Int, other: Int {
    taken_from(beds, tank_id, other)
      == taken_from(old beds, tank_id, other)
        + if tank_id == batch.tank_id and other >= day { result } else { 0 }
  }

  var left = grams
  while left > 0 {
    invariant if left > 0 {
      free_room(beds, day) == free_room(old beds, day) - (grams - left)
    }

    at = best_bed(beds, day, left) else break
    share = min(left, beds[at].capacity)
    beds[at].book(batch, day, share)
    left -= share
  }

  grams - left
}

// The capacities of the beds that are free on this day, smallest first.
pub fn free_capacities(beds: [Bed], day: Int) -> List<Int> {
  beds.map(bed => Int(bed.room_on(day))).filter(space => space > 0).sorted()
}

// Whether `lay` would find room for each of these weights in turn. It makes the same choices, but
// only from `free_capacities`, so that it's cheap enough to search with.
pub fn all_fit(take free: List<Int>, weights: [Int]) -> Bool {
  left_after(free, weights) is not none
}

// The capacities that are still free once these weights are laid, or none if they don't all fit.
fn left_after(take free: List<Int>, weights: [Int]) -> List<Int>? {
  for grams in weights {
    var left = grams
    while left > 0 {
      if free.is_empty() { return none }
      left -= take_best(edit free, left)
    }
  }

  free
}

// On any one day, what `lay` can fit still fits with more beds, or with fewer or lighter batches.
// But a bed that's cleared today can go to today's beans when tomorrow's were counting on it. So
// this returns the fewest of the `cleared` beds, which are latest first, that have to be kept until
// tomorrow for both days' weights to fit. If they fitted before some clearing, they do once the
// beds that were cleared since are kept. If they never did, it returns no beds.
pub fn to_keep(beds: [Bed], cleared: [Int], for_today: [Int], for_tomorrow: [Int]) -> List<Int> {
  var free = free_capacities(beds, 0)
  var later = free_capacities(beds.filter(bed => bed.free_day == 1), 1)
  var kept = List<Int>()
  empty = cleared.filter_map(id => beds.first_where(bed => bed.id == id and bed.free_day <= 0))
  while left_after(copy free, for_today) is some(left) {
    if all_fit((left + copy later).sorted(), for_tomorrow) { return kept }
    bed = empty.get(kept.size) else break
    later.push(take_best(edit free, bed.capacity))
    kept.push(bed.id)
  }

  []
}

// Has nothing more booked onto the chosen beds before this day.
pub fn keep_until(edit beds: List<Bed>, day: Int, is_chosen: fn(Bed) -> Bool) {
  claim same_beds(beds, old beds)
  claim every other: Int { arriving(beds, other) == arriving(old beds, other) }
  claim every tank_id: Int, other: Int {
    taken_from(beds, tank_id, other) == taken_from(old beds, tank_id, other)
  }

  for edit bed in beds {
    if is_chosen(bed) { bed.free_day = max(bed.free_day, day) }
  }
}

// Removes and returns the capacity of the bed that `lay` would choose next for these grams.
pub fn take_best(edit free: List<Int>, grams: Int) -> Int {
  require not free.is_empty()

  free.remove(min(free.partition_point(capacity => capacity < grams), free.size - 1))
}
