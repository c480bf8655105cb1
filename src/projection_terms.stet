// The terms that the projection's claims use. They share only `days_to_dry` with its code.
part of projection

// ## What `project` claims of the limits
// `days` has each day's limits, from today on.

// A day's limit never asks the crew for more than it has left to pick.
spec fn fit_the_crew(days: [List<TankLimit>], crew_left: [Weight?]) -> Bool {
  days.size <= crew_left.size and every day, limits in days {
    if crew_left[day] is some(most) { total(limits) <= most }
  }
}

// A tank's limit fits it, along with any fruit that it has from that day.
spec fn fit_the_tanks(
  days: [List<TankLimit>],
  all_places: [Place],
  lots: [Stored],
  today: Date,
) -> Bool {
  every day, limits in days {
    every tank_id: Int {
      allowed_in(limits, tank_id)
        <= room_in(tank_id, all_places, if day == 0 { begun_in(tank_id, lots, today) } else { 0 })
    }
  }
}

// The beans from each day's limit are booked onto beds for the next day.
spec fn have_beds(days: [List<TankLimit>], beds: [Bed], per_kg: Int) -> Bool {
  every day, limits in days { total(limits) * per_kg <= 1000 * arriving(beds, day + 1) }
}

// A tank has a limit only on a day by which all that went into it earlier has been laid on beds.
spec fn wait_for_tanks_to_empty(
  days: [List<TankLimit>],
  beds: [Bed],
  lots: [Stored],
  per_kg: Int,
  today: Date,
) -> Bool {
  every day, limits in days {
    every tank_id: Int {
      if allowed_in(limits, tank_id) > 0 {
        put_in_mg(tank_id, days[..day], lots, per_kg, today)
          <= 1000 * taken_from(beds, tank_id, day)
      }
    }
  }
}

// If it has a limit, then by the next day that has been laid too, with all else that it had. So
// the limit can't be counted against beds that coffee which is already picked will need.
spec fn leave_tanks_empty(
  days: [List<TankLimit>],
  beds: [Bed],
  all_places: [Place],
  lots: [Stored],
  per_kg: Int,
  today: Date,
) -> Bool {
  every day, limits in days {
    every tank_id: Int {
      if allowed_in(limits, tank_id) > 0 and places_with(tank_id, all_places) <= 1 {
        put_in_mg(tank_id, days[..day + 1], lots, per_kg, today)
          <= 1000 * taken_from(beds, tank_id, day + 1)
      }
    }
  }
}

// ## Terms for those claims

pub spec fn total(limits: [TankLimit]) -> Int { limits.sum(limit => limit.grams) }

// The database allows a place only one lot.
spec fn lot_at(place_id: Int, lots: [Stored]) -> Lot? {
  lots.first_where(stored => stored.lot.place_id == some(place_id))?.lot
}

// Whether a bed that has this lot can be clear on this day. That's never today, and only once the
// lot has had all of its drying time, both since it was laid and since it was last read.
spec fn is_gone_by(day: Int, drying: Lot, learned: Learned, today: Date) -> Bool {
  day >= 1
    and drying.moisture is some(moisture)
    and drying.read_on is some(read_on)
    and drying.laid_on is some(laid_on)
    and day > time.days_between(today, read_on) + learned.days_to_dry(moisture)
    and day > time.days_between(today, laid_on) + learned.days_to_dry(moisture)
}

// Whether these are the farm's beds, each with its capacity, and clear once its lot has gone.
spec fn are_beds_of(
  beds: [Bed],
  all_places: [Place],
  lots: [Stored],
  learned: Learned,
  today: Date,
) -> Bool {
  real = all_places.filter(place => place.kind == :bed)
  beds.size == real.size and every i, bed in beds {
    bed.id == real[i].id.value
      and bed.capacity == real[i].capacity_grams
      and match lot_at(bed.id, lots) {
        some(present) => is_gone_by(bed.clear_day, present, learned, today)
        none => bed.clear_day == 0
      }
  }
}

// The database gives each place its own id, so this is at most 1.
spec fn places_with(id: Int, all_places: [Place]) -> Int {
  all_places.sum(place => if place.id.value == id { 1 } else { 0 })
}

spec fn allowed_in(limits: [TankLimit], tank_id: Int) -> Int {
  limits.sum(limit => if limit.tank_id == tank_id { limit.grams } else { 0 })
}

// The fruit that has been picked into a tank today.
spec fn begun_in(tank_id: Int, lots: [Stored], today: Date) -> Int {
  present = lot_at(tank_id, lots) else return 0
  if present.stage == :fruit and present.picked_on == today { present.grams } else { 0 }
}

// What a tank holds beside this fruit. It's nothing if the farm has no such tank.
spec fn room_in(tank_id: Int, all_places: [Place], begun: Int) -> Int {
  all_places.sum(place => if place.kind == :tank and place.id.value == tank_id {
    max(place.capacity_grams - begun, 0)
  } else {
    0
  })
}

// The beans in a tank from before today, in milligrams.
spec fn overnight_mg(tank_id: Int, lots: [Stored], per_kg: Int, today: Date) -> Int {
  present = lot_at(tank_id, lots) else return 0
  if present.picked_on == today { return 0 }
  if present.stage == :fruit { present.grams * per_kg } else { present.grams * 1000 }
}

// The beans in a tank that were picked today, and are washed already.
spec fn washed_today_mg(tank_id: Int, lots: [Stored], today: Date) -> Int {
  present = lot_at(tank_id, lots) else return 0
  if present.stage != :fruit and present.picked_on == today { present.grams * 1000 } else { 0 }
}

// All the beans that go into a tank before some day, given the limits of the days before it.
spec fn put_in_mg(
  tank_id: Int,
  earlier: [List<TankLimit>],
  lots: [Stored],
  per_kg: Int,
  today: Date,
) -> Int {
  begun = if earlier.size > 0 { begun_in(tank_id, lots, today) } else { 0 }
  overnight_mg(tank_id, lots, per_kg, today)
    + washed_today_mg(tank_id, lots, today)
    + (begun + earlier.sum(limits => allowed_in(limits, tank_id))) * per_kg
}

// ## Terms for the helpers' claims

spec fn waiting_in(waiting: [Waiting], tank_id: Int) -> Int {
  waiting.sum(held => if held.batch.tank_id == tank_id { held.grams } else { 0 })
}

spec fn has_todays(tank_id: Int, lots: [Stored], today: Date) -> Bool {
  lot_at(tank_id, lots) is some(present) and present.picked_on == today
}

spec fn todays_mg(tank_id: Int, lots: [Stored], per_kg: Int, today: Date) -> Int {
  begun_in(tank_id, lots, today) * per_kg + washed_today_mg(tank_id, lots, today)
}

spec fn beans_mg_in(tanks: [OpenTank], tank_id: Int) -> Int {
  tanks.sum(tank => if tank.batch.tank_id == tank_id { tank.beans_mg } else { 0 })
}

spec fn room_left_in(tanks: [OpenTank], tank_id: Int) -> Int {
  tanks.sum(tank => if tank.batch.tank_id == tank_id { tank.room } else { 0 })
}

spec fn all_room(tanks: [OpenTank]) -> Int { tanks.sum(tank => tank.room) }

spec fn open_with(id: Int, tanks: [OpenTank]) -> Int {
  tanks.sum(tank => if tank.batch.tank_id == id { 1 } else { 0 })
}

spec fn has_place(all_places: [Place], id: Int) -> Bool {
  all_places.any(place => place.id.value == id)
}
