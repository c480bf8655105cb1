// A lot of coffee, and what may be done with it. Nothing here reads the database or the clock.
import error
import json { Json }
import sql { Row }
import time { Date }
import unicode
import ./beans { Beans, Weight, could_have }
import ./places { Place }
import ./units { Grams, Moisture, Percent, Points }

pub type Stage = fruit | washed | drying | dry | merged | discarded
pub Stage is Json
pub Stage is Row

pub data Lot {
  variety: Text,
  picked_on: Date,
  stage: Stage,
  place_id: Int?,  // its tank or bed, until it's dry
  grams: Weight,
  // What its tank could hold when its first fruit went in, which sets its turn for beds.
  tank_capacity_at_picking: Weight = 0,
  // These are set once it's washed. beans.stet says what they mean.
  moisture: Moisture? = none,
  washed_grams: Weight = 0,
  sure_solids_mg: Weight = 0,
  most_solids_mg: Weight = 0,
  // The day of its latest reading.
  read_on: Date? = none,
  // How far its driest and wettest beans were from `moisture` on that day. Only a merge leaves a
  // lot uneven, and it evens out overnight.
  drier_by: Points = 0,
  wetter_by: Points = 0,
  // When it was first laid on a bed, and how wet it was then.
  laid_on: Date? = none,
  laid_moisture: Moisture? = none,
  // This is known once it's weighed dry.
  missing_grams: Weight = 0,
}

// A renamed field keeps the name that it was first saved with, in a lot's row and in its readings.
pub Lot is Row { tank_capacity_at_picking as "tank_grams" }
pub Lot is Json { tank_capacity_at_picking as "tank_grams" }

pub fn Lot.beans(self) -> Beans {
  moisture = @moisture else panic("a lot that has been washed has a moisture")
  Beans {
    grams: @grams,
    moisture,
    washed_grams: @washed_grams,
    sure_solids_mg: @sure_solids_mg,
    most_solids_mg: @most_solids_mg,
  }
}

fn Lot.with_beans(self, new: Beans) -> Lot {
  Lot {
    ..self,
    grams: new.grams,
    moisture: new.moisture,
    washed_grams: new.washed_grams,
    sure_solids_mg: new.sure_solids_mg,
    most_solids_mg: new.most_solids_mg,
  }
}

// The moistures of its driest and wettest beans, in units. A reading moves both, so they may be
// outside a Moisture's range.
pub fn Lot.ends(self) -> (Int, Int) {
  mean = @beans().moisture.units
  (mean - @drier_by.units, mean + @wetter_by.units)
}

// This is negative if the beans have got wetter since they were washed.
pub fn Lot.water_lost_grams(self) -> Int { @washed_grams - @grams - @missing_grams }

fn check_holds(place: Place, kind: places.Kind, grams: Int) {
  if place.kind != kind {
    fail error.conflict("That has to be a {kind}.", code: "wrong_place")
  }

  if grams > place.capacity_grams {
    fail error.conflict(
      "That would be {grams} g, and it holds {place.capacity_grams} g.",
      code: "over_capacity",
    )
  }
}

// Returns the lot that a tank holds once this fruit is in it. `present` is what it held before.
pub fn pick(present: Lot?, variety: Str, grams: Grams, tank: Place, today: Date) -> Lot {
  claim if succeeds {
    result.grams == (present?.grams else 0) + grams and result.grams <= tank.capacity_grams
  }

  claim if succeeds {
    tank.kind == :tank and result.place_id == some(tank.id.value)
  }

  claim if succeeds and present is some(before) {
    before.stage == :fruit and before.variety == result.variety
  }

  // The lot has this fruit's variety, so no other variety is in the tank.
  claim if succeeds { result.variety == unicode.name_key(variety) }

  // Fruit that belongs there and fits is never refused.
  claim if tank.kind == :tank and (present?.grams else 0) + grams <= tank.capacity_grams {
    succeeds == match present {
      some(before) => before.stage == :fruit
        and before.picked_on == today
        and before.variety == unicode.name_key(variety)
      none => true
    }
  }

  // Varieties are kept in one spelling, so that "Castillo " matches "castillo".
  key = unicode.name_key(variety)
  if present is some(lot) and not (lot.is_fruit_of(today) and lot.variety == key) {
    fail error.conflict(
      "Fruit can only join the same day's fruit of the same variety.",
      code: "place_in_use",
    )
  }

  total = (present?.grams else 0) + grams
  check_holds(tank, :tank, total)
  Lot {
    variety: key,
    picked_on: today,
    stage: :fruit,
    place_id: tank.id.value,
    grams: total,
    tank_capacity_at_picking: present?.tank_capacity_at_picking else tank.capacity_grams,
  }
}

fn Lot.is_fruit_of(self, day: Date) -> Bool { @stage == :fruit and @picked_on == day }

pub fn Lot.check_stage(self, allowed: [Stage]) {
  if not allowed.has(@stage) {
    fail error.conflict("That can't be done to a lot whose stage is {@stage}.", code: "wrong_stage")
  }
}

// The beans stay in the tank until they're moved.
pub fn Lot.wash(self, grams: Grams, moisture: Moisture, meter_error: Points, today: Date) -> Lot {
  claim succeeds == (@stage == :fruit and grams <= @grams)
  claim if succeeds { result.beans() == Beans.washed(grams, moisture, meter_error) }
  claim if succeeds { result.variety == @variety and result.place_id == @place_id }

  @check_stage([:fruit])
  if grams > @grams {
    fail error.conflict("That's more than the fruit weighed.", code: "too_heavy")
  }

  Lot { ..@with_beans(Beans.washed(grams, moisture, meter_error)), stage: :washed, read_on: today }
}

// `bed` has to be empty.
pub fn Lot.move_to(self, bed: Place, today: Date) -> Lot {
  claim succeeds
    == (@stage is (:washed | :drying) and bed.kind == :bed and @grams <= bed.capacity_grams)
  claim if succeeds {
    result.grams == @grams and result.grams <= bed.capacity_grams
  }

  claim if succeeds {
    result.place_id == some(bed.id.value) and result.moisture == @moisture
  }

  claim if succeeds {
    result.sure_solids_mg == @sure_solids_mg and result.washed_grams == @washed_grams
  }

  claim if succeeds { result.most_solids_mg == @most_solids_mg }

  // A move can't make a lot seem alike to one that it isn't.
  claim if succeeds { result.variety == @variety and result.read_on == @read_on }
  claim if succeeds { result.ends() == @ends() }

  @check_stage([:washed, :drying])
  check_holds(bed, :bed, @grams)
  Lot {
    ..self,
    stage: :drying,
    place_id: bed.id.value,
    laid_on: @laid_on else today,
    laid_moisture: @laid_moisture else @moisture,
  }
}

pub fn Lot.with_reading(self, moisture: Moisture, today: Date) -> Lot {
  claim succeeds == (@stage is (:washed | :drying))
  claim if succeeds { result.beans() == @beans().at_moisture(moisture) }
  claim if succeeds {
    result.read_on == some(today) and result.place_id == @place_id and result.variety == @variety
  }

  // A reading only accounts for water.
  claim if succeeds {
    result.sure_solids_mg == @sure_solids_mg and result.missing_grams == @missing_grams
  }

  // On the same day it moves both ends as far as it moves the mean. On another, it's for all the
  // beans.
  claim if succeeds and @read_on == some(today) {
    change = moisture.units - @beans().moisture.units
    result.ends().0 == @ends().0 + change and result.ends().1 == @ends().1 + change
  }

  claim if succeeds and @read_on != some(today) {
    result.ends().0 == moisture.units and result.ends().1 == moisture.units
  }

  @check_stage([:washed, :drying])
  read = Lot { ..@with_beans(@beans().at_moisture(moisture)), read_on: today }
  if @read_on == some(today) { read } else { Lot { ..read, drier_by: 0, wetter_by: 0 } }
}

// Returns the part that's weighed off onto `bed`, and the rest. The bed has to be empty, and the
// lot's moisture has to have just been read, or the water that it has lost since would be counted
// as beans in the rest.
pub fn Lot.split(self, grams: Grams, bed: Place, meter_error: Points, today: Date) -> (Lot, Lot) {
  claim succeeds
    == (@stage is (:washed | :drying)
      and grams < @grams
      and bed.kind == :bed
      and grams <= bed.capacity_grams)
  claim if succeeds {
    result.0.grams == grams and result.0.grams + result.1.grams == @grams
  }

  claim if succeeds {
    result.0.washed_grams + result.1.washed_grams == @washed_grams
  }

  claim if succeeds {
    result.0.variety == @variety and result.1.variety == @variety
  }

  claim if succeeds { result.0.grams <= bed.capacity_grams }
  claim if succeeds {
    result.0.place_id == some(bed.id.value) and result.1.place_id == @place_id
  }

  claim if succeeds {
    (result.0.beans(), result.1.beans()) == @beans().split(grams, meter_error)
  }

  // Either side may have got the driest beans, or the wettest.
  claim if succeeds { result.0.ends() == @ends() and result.1.ends() == @ends() }
  claim if succeeds {
    result.0.read_on == @read_on and result.1.read_on == @read_on
  }

  @check_stage([:washed, :drying])
  if grams >= @grams {
    fail error.conflict("The whole lot weighs {@grams} g at that moisture.", code: "too_heavy")
  }

  (part, rest) = @beans().split(grams, meter_error)
  (@with_beans(part).move_to(bed, today), @with_beans(rest))
}

pub table Mismatch       | reason: Literal {
  same_lot               | "A lot can't be combined with itself."
  wrong_stage            | "Only washed or drying beans can be combined, and only into a lot on a bed."
  different_variety      | "Their varieties differ."
  needs_reading          | "Both need a moisture reading from today."
  moisture_too_different | "Their moisture differs by more than the farm's tolerance."
  over_capacity          | "The bed doesn't hold both."
}

pub fn Mismatch.error(self) -> error.Error { error.conflict("{@reason}", code: "{self}") }

// Says why this lot can't be added to `other`, whose bed holds `capacity_grams`, or none if it can.
pub fn Lot.mismatch(
  self,
  other: Lot,
  capacity_grams: Int,
  tolerance: Points,
  today: Date,
) -> Mismatch? {
  claim (result is none) == can_merge(self, other, capacity_grams, tolerance, today)

  if @stage is not (:washed | :drying) or other.stage != :drying { return :wrong_stage }
  if @place_id == other.place_id { return :same_lot }
  if @variety != other.variety { return :different_variety }
  if @read_on != some(today) or other.read_on != some(today) { return :needs_reading }
  if @moisture_gap(other) > tolerance { return :moisture_too_different }
  if @grams + other.grams > capacity_grams { return :over_capacity }
  none
}

fn Lot.ends_with(self, other: Lot) -> (Int, Int) {
  (own, others) = (@ends(), other.ends())
  (min(own.0, others.0), max(own.1, others.1))
}

// From the driest beans in the two lots to the wettest.
pub fn Lot.moisture_gap(self, other: Lot) -> Percent {
  (driest, wettest) = @ends_with(other)
  Percent.units(wettest - driest)
}

// Whether none of the beans in `a` are more than the tolerance wetter than any in `b`.
spec fn is_no_wetter(a: Lot, b: Lot, tolerance: Points) -> Bool {
  a.moisture is some(first)
    and b.moisture is some(second)
    and first.units + a.wetter_by.units <= second.units - b.drier_by.units + tolerance.units
}

pub spec fn are_alike(a: Lot, b: Lot, tolerance: Points) -> Bool {
  a.variety == b.variety
    and is_no_wetter(a, b, tolerance)
    and is_no_wetter(b, a, tolerance)
    and is_no_wetter(a, a, tolerance)
    and is_no_wetter(b, b, tolerance)
}

pub spec fn can_merge(
  lot: Lot,
  into: Lot,
  capacity_grams: Int,
  tolerance: Points,
  today: Date,
) -> Bool {
  are_alike(lot, into, tolerance)
    and lot.stage is (:washed | :drying)
    and into.stage == :drying
    and lot.place_id != into.place_id
    and lot.read_on == some(today)
    and into.read_on == some(today)
    and lot.grams + into.grams <= capacity_grams
}

// Returns what's left of this lot, which is only its record, and `other` with its beans added.
pub fn Lot.merge_into(
  self,
  other: Lot,
  capacity_grams: Int,
  tolerance: Points,
  today: Date,
) -> (Lot, Lot) {
  claim succeeds == can_merge(self, other, capacity_grams, tolerance, today)
  claim if succeeds {
    result.0.grams == 0 and result.1.grams == @grams + other.grams
  }

  claim if succeeds {
    result.0.washed_grams == 0 and result.1.washed_grams == @washed_grams + other.washed_grams
  }

  claim if succeeds {
    result.1.sure_solids_mg == @sure_solids_mg + other.sure_solids_mg
  }

  claim if succeeds { result.1.beans() == other.beans().mixed_with(@beans()) }
  claim if succeeds {
    result.0.place_id is none
      and result.1.place_id == other.place_id
      and result.1.variety == other.variety
  }

  // The lot remembers the driest and the wettest beans of the two, which are within the tolerance.
  claim if succeeds {
    result.1.ends().0 == min(@ends().0, other.ends().0)
      and result.1.ends().1 == max(@ends().1, other.ends().1)
      and result.1.ends().1 - result.1.ends().0 <= tolerance.units
      and result.1.read_on == some(today)
  }

  if @mismatch(other, capacity_grams, tolerance, today) is some(mismatch) {
    if mismatch != :moisture_too_different { fail mismatch.error() }
    fail error.conflict(
      "{mismatch.reason} The driest and wettest beans are {@moisture_gap(other)} points apart.",
      code: "{mismatch}",
    )
  }

  emptied = Lot {
    variety: @variety,
    picked_on: @picked_on,
    stage: :merged,
    place_id: none,
    grams: 0,
    tank_capacity_at_picking: 0,
    most_solids_mg: 0,
    drier_by: 0,
    wetter_by: 0,
  }

  mixed = other.beans().mixed_with(@beans())
  (driest, wettest) = @ends_with(other)
  (
    emptied,
    Lot {
      ..other.with_beans(mixed),
      drier_by: Percent.units(mixed.moisture.units - driest),
      wetter_by: Percent.units(wettest - mixed.moisture.units),
      picked_on: if @picked_on < other.picked_on { @picked_on } else { other.picked_on },
    },
  )
}

// The mean of a first merge can't hide its beans from a second.
pub proof fn a_second_merge_stays_within_the_tolerance(
  first: Lot,
  second: Lot,
  third: Lot,
  capacity_grams: Int,
  tolerance: Points,
  today: Date,
) {
  claim if first.merge_into(second, capacity_grams, tolerance, today) returns pair
      and third.merge_into(pair.1, capacity_grams, tolerance, today) returns _ {
    are_alike(first, third, tolerance) and are_alike(second, third, tolerance)
  }

  claim if first.merge_into(second, capacity_grams, tolerance, today) returns pair
      and pair.1.merge_into(third, capacity_grams, tolerance, today) returns _ {
    are_alike(first, third, tolerance) and are_alike(second, third, tolerance)
  }
}

// Takes the lot off its bed. Its moisture has to have just been read.
pub fn Lot.weigh_dry(self, grams: Grams, meter_error: Points) -> Lot {
  claim if succeeds {
    result.grams == grams
      and result.missing_grams == @beans().missing_grams(grams, @beans().moisture, meter_error)
  }

  // A true weight is never refused.
  claim every solids_mg: Int {
    if @stage == :drying
        and solids_mg <= @most_solids_mg
        and could_have(solids_mg, grams, @beans().moisture, meter_error) {
      succeeds
    }
  }

  // One that's over the wet weight is accepted only if the meter's error explains it.
  claim if succeeds and grams > max(@washed_grams, @grams) {
    grams * (1000 - @beans().moisture.units - meter_error.units) <= @most_solids_mg
  }

  @check_stage([:drying])
  expected = @beans()
  if grams > max(@washed_grams, @grams) and grams > expected.most_grams(meter_error) {
    fail error.conflict("That's more than the beans weighed when they were wet.", code: "too_heavy")
  }

  missing_grams = expected.missing_grams(grams, expected.moisture, meter_error)
  Lot { ..self, stage: :dry, place_id: none, grams, missing_grams }
}

// Writes off a lot that has spoiled, or was recorded wrongly.
pub fn Lot.discard(self) -> Lot {
  @check_stage([:fruit, :washed, :drying, :dry])
  Lot { ..self, stage: :discarded, place_id: none }
}
