// Projects the days ahead. Coffee that's already picked gets beds first, and each day's picking
// limit is what can follow it: into a tank that night, and onto beds the next day, as far as
// the crew can pick it. Today is day 0.
part projection_terms

import json { Json }
import time { Date }
import ./beans { Weight }
import ./beds as booking { Batch, Bed, arriving, same_beds, taken_from }
import ./learning { Learned, WashedPerKg }
import ./ledger { Stored }
import ./lot { Lot }
import ./places { Place }

const tomorrow = 1
const day_after_tomorrow = 2

pub const days_ahead = 14
pub const no_crew: List<Weight?> = List.filled(days_ahead, none)

// Grams of fruit that may still be picked into a tank.
pub data TankLimit is Json { tank_id: Int, grams: Weight }

// Grams of washed beans that are in a tank for want of a bed.
pub data Waiting { batch: Batch, grams: Weight }

pub data Projection {
  // One for each day. They can all be picked, since each allows for those before it.
  limits: List<List<TankLimit>>,
  beds: List<Bed>,
  // What has no bed on the day that it needs one, and what still has none when the projection ends.
  late: List<Waiting>,
  unplaced: List<Waiting>,
}

// ## The two orders of tanks
// In both, the largest tank goes first, and of two that are equal, the first added. They differ
// only if a tank's size was changed while it held a lot.

// The order in which limits are listed, and cut to fit the crew. A new size counts at once.
data Rank is Ordered { minus_capacity: Int, tank_id: Int }

fn rank_of(tank: Place) -> Rank {
  Rank { minus_capacity: 0 - tank.capacity_grams, tank_id: tank.id.value }
}

// The order in which one day's picking gets beds, so that a small tank doesn't take the only one.
// A lot's turn mustn't depend on its weight, or on a size that its tank is given later, or fruit
// that was picked within the limit could be booked differently, and not fit.
data Turn is Ordered { minus_capacity: Int, tank_id: Int }

fn turn_of(held: Lot) -> Turn {
  Turn { minus_capacity: 0 - held.tank_capacity_at_picking, tank_id: tank_of(held) }
}

// The turn that a lot would get if it were begun in this tank now.
fn turn_of_empty(tank: Place) -> Turn {
  Turn { minus_capacity: 0 - tank.capacity_grams, tank_id: tank.id.value }
}

fn tank_of(held: Lot) -> Int { held.place_id else panic("it was found by its tank") }

// ## The days ahead

// `lots` are those that are in a tank or on a bed. `crew_left` has an item for each day to
// project, which is the most fruit that the crew can still pick then, if it has a ceiling.
// `cleared` are the ids of the places that were cleared today, latest first, with none twice.
pub fn project(
  all_places: [Place],
  lots: [Stored],
  learned: Learned,
  today: Date,
  crew_left: [Weight?] = no_crew,
  cleared: [Int] = [],
) -> Projection {
  spec per_kg = learned.heaviest_per_kg
  claim are_beds_of(result.beds, all_places, lots, learned, today)
  claim result.limits.size == crew_left.size
  claim fit_the_crew(result.limits, crew_left)
  claim fit_the_tanks(result.limits, all_places, lots, today)
  claim have_beds(result.limits, result.beds, per_kg)
  claim wait_for_tanks_to_empty(result.limits, result.beds, lots, per_kg, today)
  claim leave_tanks_empty(result.limits, result.beds, all_places, lots, per_kg, today)

  tanks = all_places.filter(place => place.kind == :tank).sorted_by(rank_of)
  prove every tank_id: Int {
    places_with(tank_id, tanks) <= places_with(tank_id, all_places)
  }

  var beds = beds_today(all_places, lots, learned, today)
  spec unbooked = beds
  var waiting = lay_overnight_beans(edit beds, tanks, lots, learned, today, cleared)
  var late = copy waiting, limits = List<List<TankLimit>>()
  for day in 0..crew_left.size {
    invariant limits.size == day
    invariant same_beds(beds, unbooked)
    invariant fit_the_crew(limits, crew_left)
    invariant fit_the_tanks(limits, all_places, lots, today)
    invariant have_beds(limits, beds, per_kg)
    invariant wait_for_tanks_to_empty(limits, beds, lots, per_kg, today)
    invariant leave_tanks_empty(limits, beds, all_places, lots, per_kg, today)

    // All that has gone into a tank is on beds by now, is waiting, or was only picked today.
    invariant every tank_id: Int, later: Int {
      if later >= day and has_place(tanks, tank_id) {
        put_in_mg(tank_id, limits, lots, per_kg, today)
          <= 1000 * (taken_from(beds, tank_id, later) + waiting_in(waiting, tank_id))
            + if day == 0 { washed_today_mg(tank_id, lots, today) } else { 0 }
      }
    }

    invariant if day == 0 {
      every held in waiting { not has_todays(held.batch.tank_id, lots, today) }
    }

    var open = open_tanks(tanks, waiting, lots, day, learned, today)
    lay_waiting(edit beds, edit waiting, day + 1)
    if crew_left[day] is some(most) {
      cut_to(most, edit open, beds, day + 1, learned.heaviest_per_kg)
    }

    prove every tank_id: Int {
      if room_left_in(open, tank_id) > 0 { waiting_in(waiting, tank_id) == 0 }
    }

    filled = fill_tanks(edit beds, open, day + 1, learned.heaviest_per_kg)
    limits.push(filled.limits)
    late.extend(filled.left_over)
    waiting.extend(filled.left_over)

    // A tank that has a limit has nothing waiting, so all that went into it is on beds.
    prove every tank_id: Int {
      if allowed_in(limits[day], tank_id) > 0 and places_with(tank_id, all_places) <= 1 {
        has_place(tanks, tank_id) and waiting_in(waiting, tank_id) == 0
      }
    }

    prove every tank_id: Int, later: Int {
      if later > day and has_place(tanks, tank_id) {
        put_in_mg(tank_id, limits, lots, per_kg, today)
          <= 1000 * (taken_from(beds, tank_id, later) + waiting_in(waiting, tank_id))
      }
    }

    prove every tank_id: Int {
      if allowed_in(limits[day], tank_id) > 0 and places_with(tank_id, all_places) <= 1 {
        put_in_mg(tank_id, limits[..day + 1], lots, per_kg, today)
          <= 1000 * taken_from(beds, tank_id, day + 1)
      }
    }
  }

  Projection { limits, beds, late, unplaced: waiting }
}

// The day on which the last of a lot should be dry, or none if some of it has no bed in sight.
pub fn Projection.dry_day(self, stored: Stored) -> Int? {
  if @beds.first_where(bed => stored.lot.place_id == some(bed.id)) is some(bed) {
    return bed.clear_day - 1
  }

  lot_id = some(stored.id.value)
  if @unplaced.any(held => held.batch.lot_id == lot_id) { return none }
  @beds.filter_map(bed => bed.stays.last_where(stay => stay.batch.lot_id == lot_id)?.last_day).max()
}

// ## The beds as they are now

fn beds_today(all_places: [Place], lots: [Stored], learned: Learned, today: Date) -> List<Bed> {
  claim are_beds_of(result, all_places, lots, learned, today)

  all_places.filter(place => place.kind == :bed).map(bed => {
    clear_day = if lot_in(bed, lots) is some(present) {
      dry_day_on_bed(present.lot, learned, today) + 1
    } else {
      0
    }

    Bed(bed.id.value, bed.capacity_grams, clear_day)
  })
}

fn lot_in(place: Place, lots: [Stored]) -> Stored? {
  lots.first_where(stored => stored.lot.place_id == some(place.id.value))
}

// The last day that a drying lot needs its bed.
fn dry_day_on_bed(drying: Lot, learned: Learned, today: Date) -> Int {
  claim is_gone_by(result + 1, drying, learned, today)

  read_on = drying.read_on else panic("a drying lot has been read")
  laid_on = drying.laid_on else panic("a drying lot has been laid")
  days_left = learned.days_to_dry(drying.beans().moisture)
  due = max(time.days_between(today, read_on), time.days_between(today, laid_on)) + days_left
  if due >= 0 { return due }

  // It's overdue. Unless a reading says that it's dry, tomorrow's beans can't count on its bed.
  if days_left == 0 { 0 } else { 1 }
}

// ## Coffee that's already picked

// The tanks' lots, in the order in which they get beds: oldest first, and then in turn.
fn lots_in_tanks(tanks: [Place], lots: [Stored]) -> List<Stored> {
  tanks
    .filter_map(tank => lot_in(tank, lots))
    .sorted_by(stored => (stored.lot.picked_on, turn_of(stored.lot)))
}

// Lays the beans that have been in their tanks overnight, and returns those that have to wait.
// Today's need their beds tomorrow, even if they've been washed already, since a bed that's free
// today may be the one that another tank was allowed.
fn lay_overnight_beans(
  edit beds: List<Bed>,
  tanks: [Place],
  lots: [Stored],
  learned: Learned,
  today: Date,
  cleared: [Int],
) -> List<Waiting> {
  claim same_beds(beds, old beds)
  claim every tank_id: Int, later: Int {
    if later >= 0 and has_place(tanks, tank_id) {
      overnight_mg(tank_id, lots, learned.heaviest_per_kg, today)
        <= 1000 * (taken_from(beds, tank_id, later) + waiting_in(result, tank_id))
    }
  }

  claim every held in result { not has_todays(held.batch.tank_id, lots, today) }

  in_tanks = lots_in_tanks(tanks, lots)
  overnight = in_tanks.filter(stored => stored.lot.picked_on != today)
  todays = in_tanks.filter(stored => stored.lot.picked_on == today)
  var waiting = overnight.map(stored => beans_in_tank(stored, learned))

  prove every i in 0..overnight.size {
    overnight_mg(waiting[i].batch.tank_id, lots, learned.heaviest_per_kg, today)
      <= 1000 * waiting[i].grams
  }

  prove every tank in tanks {
    overnight_mg(tank.id.value, lots, learned.heaviest_per_kg, today)
      <= 1000 * waiting_in(waiting, tank.id.value)
  }

  keep_cleared_beds(
    edit beds,
    cleared,
    waiting,
    todays.map(stored => beans_in_tank(stored, learned)),
  )
  are_some_wet = waiting.any(held => held.batch.days_to_dry > 0)
  lay_waiting(edit beds, edit waiting, 0)
  if are_some_wet { keep_filled_beds(edit beds) }
  waiting
}

// A bed that was cleared today is left empty, if today's fruit was counting on it for tomorrow.
fn keep_cleared_beds(
  edit beds: List<Bed>,
  cleared: [Int],
  overnight: [Waiting],
  todays: [Waiting],
) {
  kept = booking.to_keep(beds, cleared, weights_of(overnight), weights_of(todays))
  booking.keep_until(edit beds, tomorrow, bed => kept.has(bed.id))
}

fn weights_of(waiting: [Waiting]) -> List<Int> { waiting.map(held => Int(held.grams)) }

// Beans that are dry already would leave their bed by tomorrow. But if they were discarded, wet
// ones might take it, so tomorrow's can't count on any bed that's filled today.
fn keep_filled_beds(edit beds: List<Bed>) {
  booking.keep_until(edit beds, day_after_tomorrow, bed => not bed.stays.is_empty())
}

fn beans_in_tank(stored: Stored, learned: Learned) -> Waiting {
  held = stored.lot
  tank_id = tank_of(held)
  days_to_dry = learned.days_to_dry(held.moisture else learned.washed_moisture)
  grams = if held.stage == :fruit {
    (held.grams * learned.heaviest_per_kg).ceil_div(1000)
  } else {
    held.grams
  }

  Waiting { batch: Batch { tank_id, lot_id: stored.id.value, days_to_dry }, grams }
}

fn lay_waiting(edit beds: List<Bed>, edit waiting: List<Waiting>, day: Int) {
  claim same_beds(beds, old beds)
  claim every other: Int { arriving(beds, other) >= arriving(old beds, other) }
  claim every tank_id: Int, other: Int {
    taken_from(beds, tank_id, other) >= taken_from(old beds, tank_id, other)
  }

  claim every tank_id: Int, later: Int {
    if later >= day {
      taken_from(beds, tank_id, later) + waiting_in(waiting, tank_id)
        == taken_from(old beds, tank_id, later) + waiting_in(old waiting, tank_id)
    }
  }

  claim every tank_id: Int {
    waiting_in(waiting, tank_id) <= waiting_in(old waiting, tank_id)
  }

  claim every held in waiting { (old waiting).any(before => before.batch == held.batch) }

  for edit held in waiting {
    held.grams -= booking.lay(edit beds, held.batch, day, held.grams)
  }

  waiting.retain(held => held.grams > 0)
}

// ## One day's picking

// A tank that's free for some day's picking. `room` is the grams of fruit that it can still take,
// and `beans_mg` is the beans from what it has of that day's already.
data OpenTank { batch: Batch, turn: Turn, room: Weight, beans_mg: Weight }

fn open_tanks(
  tanks: [Place],
  waiting: [Waiting],
  lots: [Stored],
  day: Int,
  learned: Learned,
  today: Date,
) -> List<OpenTank> {
  proved require every tank in tanks { tank.kind == :tank }
  claim every tank_id: Int { open_with(tank_id, result) <= places_with(tank_id, tanks) }
  claim every tank_id: Int {
    room_left_in(result, tank_id)
      <= room_in(tank_id, tanks, if day == 0 { begun_in(tank_id, lots, today) } else { 0 })
  }

  claim every tank_id: Int {
    if room_left_in(result, tank_id) > 0 {
      has_place(tanks, tank_id)
        and waiting_in(waiting, tank_id) == 0
        and (day != 0 or washed_today_mg(tank_id, lots, today) == 0)
    }
  }

  claim every tank_id: Int {
    if day == 0
        and has_place(tanks, tank_id)
        and waiting.all(held => held.batch.tank_id != tank_id) {
      beans_mg_in(result, tank_id) >= todays_mg(tank_id, lots, learned.heaviest_per_kg, today)
    }
  }

  tanks
    .filter(tank => waiting.all(held => held.batch.tank_id != tank.id.value))
    .map(tank => open_tank(tank, lots, day, learned, today))
}

fn open_tank(tank: Place, lots: [Stored], day: Int, learned: Learned, today: Date) -> OpenTank {
  spec tank_id = tank.id.value
  claim result.batch.tank_id == tank_id
  claim result.room
    <= max(tank.capacity_grams - if day == 0 { begun_in(tank_id, lots, today) } else { 0 }, 0)
  claim if day == 0 {
    result.beans_mg == todays_mg(tank_id, lots, learned.heaviest_per_kg, today)
  }

  claim if day == 0 and washed_today_mg(tank_id, lots, today) > 0 { result.room == 0 }

  if day == 0 and lot_in(tank, lots) is some(begun) and begun.lot.picked_on == today {
    (batch, turn) = (beans_in_tank(begun, learned).batch, turn_of(begun.lot))
    grams = begun.lot.grams
    if begun.lot.stage == :fruit {
      room = max(tank.capacity_grams - grams, 0)
      return OpenTank { batch, turn, room, beans_mg: grams * learned.heaviest_per_kg }
    }

    // No fruit can join beans that have been washed.
    return OpenTank { batch, turn, room: 0, beans_mg: grams * 1000 }
  }

  days_to_dry = learned.days_to_dry(learned.washed_moisture)
  batch = Batch { tank_id: tank.id.value, lot_id: none, days_to_dry }
  OpenTank { batch, turn: turn_of_empty(tank), room: tank.capacity_grams, beans_mg: 0 }
}

// The grams of beans that need beds, if this much more fruit is added.
fn OpenTank.beans_with(self, extra: Weight, per_kg: WashedPerKg) -> Weight {
  (@beans_mg + extra * per_kg).ceil_div(1000)
}

// Leaves each tank room for just the part of its limit that a crew of `most` grams can pick. Those
// that hold today's fruit keep theirs first, and otherwise they go by rank. The tanks keep their
// turns for beds, so smaller limits leave each of them beds at least as large, and `fill_tanks`
// then gives each all of its room.
fn cut_to(
  most: Weight,
  edit tanks: List<OpenTank>,
  beds: [Bed],
  bed_day: Int,
  per_kg: WashedPerKg,
) {
  claim all_room(tanks) <= most
  claim every tank_id: Int {
    room_left_in(tanks, tank_id) <= room_left_in(old tanks, tank_id)
      and beans_mg_in(tanks, tank_id) == beans_mg_in(old tanks, tank_id)
      and open_with(tank_id, tanks) == open_with(tank_id, old tanks)
  }

  var trial = copy beds
  uncut = fill_tanks(edit trial, tanks, bed_day, per_kg).limits
  for edit tank in tanks {
    limit = uncut.first_where(limit => limit.tank_id == tank.batch.tank_id)
    tank.room = min(tank.room, limit?.grams else 0)
  }

  var for_begun = min(most, tanks.sum(tank => if tank.beans_mg > 0 { tank.room } else { 0 }))
  var for_empty = most - for_begun
  for at, edit tank in tanks {
    invariant for_begun >= 0 and for_empty >= 0
    invariant all_room(tanks[..at]) + for_begun + for_empty == most

    if tank.beans_mg > 0 {
      tank.room = min(tank.room, for_begun)
      for_begun -= tank.room
    } else {
      tank.room = min(tank.room, for_empty)
      for_empty -= tank.room
    }
  }
}

// One day's limits, and what gets no bed of the coffee that's already picked.
data Filled { limits: List<TankLimit>, left_over: List<Waiting> }

// Decides how much more each tank may take, and books all of its beans onto the beds for `bed_day`.
// The tanks come in order of rank, and so do their limits.
fn fill_tanks(
  edit beds: List<Bed>,
  tanks: [OpenTank],
  bed_day: Int,
  per_kg: WashedPerKg,
) -> Filled {
  claim same_beds(beds, old beds)
  claim total(result.limits) <= all_room(tanks)
  claim total(result.limits) * per_kg
    <= 1000 * (arriving(beds, bed_day) - arriving(old beds, bed_day))
  claim every other: Int { arriving(beds, other) >= arriving(old beds, other) }
  claim every tank_id: Int {
    allowed_in(result.limits, tank_id) <= room_left_in(tanks, tank_id)
  }

  claim every tank_id: Int, other: Int {
    taken_from(beds, tank_id, other) >= taken_from(old beds, tank_id, other)
  }

  claim every tank_id: Int, later: Int {
    if later >= bed_day {
      beans_mg_in(tanks, tank_id) + allowed_in(result.limits, tank_id) * per_kg
        <= 1000 * (
          taken_from(beds, tank_id, later) - taken_from(old beds, tank_id, later)
            + waiting_in(result.left_over, tank_id)
        )
    }
  }

  claim every tank_id: Int {
    if allowed_in(result.limits, tank_id) > 0 and open_with(tank_id, tanks) <= 1 {
      waiting_in(result.left_over, tank_id) == 0
    }
  }

  // A limit depends on the beds that are left for it, so they're worked out in turn.
  in_turn = tanks.sorted_by(tank => tank.turn)
  var limits = List<TankLimit>(), left_over = List<Waiting>()
  for at, tank in in_turn {
    invariant total(limits) <= all_room(in_turn[..at])
    invariant total(limits) * per_kg
      <= 1000 * (arriving(beds, bed_day) - arriving(old beds, bed_day))

    invariant every tank_id: Int {
      allowed_in(limits, tank_id) <= room_left_in(in_turn[..at], tank_id)
    }

    invariant every tank_id: Int, later: Int {
      if later >= bed_day {
        beans_mg_in(in_turn[..at], tank_id) + allowed_in(limits, tank_id) * per_kg
          <= 1000 * (
            taken_from(beds, tank_id, later) - taken_from(old beds, tank_id, later)
              + waiting_in(left_over, tank_id)
          )
      }
    }

    invariant every tank_id: Int {
      (if allowed_in(limits, tank_id) > 0 { 1 } else { 0 })
          + (if waiting_in(left_over, tank_id) > 0 { 1 } else { 0 })
        <= open_with(tank_id, in_turn[..at])
    }

    extra = most_extra(beds, tank, in_turn[at + 1..], bed_day, per_kg)
    grams = tank.beans_with(extra, per_kg)
    laid = booking.lay(edit beds, tank.batch, bed_day, grams)
    if extra > 0 {
      limits.push(TankLimit { tank_id: tank.batch.tank_id, grams: extra })
    }

    if laid < grams {
      left_over.push(Waiting { batch: tank.batch, grams: grams - laid })
    }
  }

  // A lot keeps its turn when its tank is resized, but the plan lists limits by the new sizes.
  by_rank = limits.sorted_by(
    limit => tanks.find_where(tank => tank.batch.tank_id == limit.tank_id)
      else panic("each limit is for one of the tanks")
  )
  Filled { limits: by_rank, left_over }
}

// The most fruit that can be added to this tank, and still leave beds for what the later ones hold.
fn most_extra(
  beds: [Bed],
  tank: OpenTank,
  later: [OpenTank],
  bed_day: Int,
  per_kg: WashedPerKg,
) -> Weight {
  claim result <= tank.room
  claim if result > 0 {
    tank.beans_mg + result * per_kg <= 1000 * booking.free_room(beds, bed_day)
  }

  var low = 0, high = min(tank.room, (booking.room(beds, bed_day) * 1000 - tank.beans_mg) / per_kg)
  promised = later.map(other => Int(other.beans_with(0, per_kg))).filter(grams => grams > 0)
  if promised.is_empty() { return max(high, 0) }

  free = booking.free_capacities(beds, bed_day)
  while low < high {
    middle = (low + high + 1) / 2
    weights: List<Int> = [tank.beans_with(middle, per_kg)] + copy promised
    if booking.all_fit(copy free, weights) { low = middle } else { high = middle - 1 }
  }

  low
}
