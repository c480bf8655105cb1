// A moisture reading, with all else that its result depends on, so that it can be worked out again.
import json { Json }
import time { Date }
import ./beans { could_have, is_weight_of }
import ./lot { Lot }
import ./places { Place }
import ./units { Grams, Moisture, Points }

// What the reading came with. Each lot of a split has the part's weight, and the part's bed.
pub type Occasion =
  | alone
  | wash(Grams)
  | split_part(Grams, Place)
  | split_rest(Grams, Place)
  | dry_weighing(Grams)

pub data Reading { before: Lot, occasion: Occasion, meter_error: Points, day: Date }
pub Reading is Json { is_saved = true }

// Returns a split's reading as the part keeps it, and as the rest does.
pub fn of_split(
  before: Lot,
  grams: Grams,
  bed: Place,
  meter_error: Points,
  day: Date,
) -> (Reading, Reading) {
  of_part = Reading { before, occasion: :split_part(grams, bed), meter_error, day }
  (of_part, Reading { ..of_part, occasion: :split_rest(grams, bed) })
}

// Returns what the lot becomes if this is the moisture.
pub fn Reading.outcome(self, moisture: Moisture) -> Lot {
  match @occasion {
    :alone => @as_read(moisture)
    :wash(grams) => @before.wash(grams, moisture, @meter_error, @day)
    :split_part(grams, bed) => @as_read(moisture).split(grams, bed, @meter_error, @day).0
    :split_rest(grams, bed) => @as_read(moisture).split(grams, bed, @meter_error, @day).1
    :dry_weighing(grams) => @as_read(moisture).weigh_dry(grams, @meter_error)
  }
}

// Returns a washed lot once it has been read, and before it's split or weighed.
fn Reading.as_read(self, moisture: Moisture) -> Lot { @before.with_reading(moisture, @day) }

// What the lot should have weighed at this moisture, if the reading came with its dry weighing.
pub fn Reading.expected_grams(self, moisture: Moisture) -> Int? {
  if @occasion is :dry_weighing(_) { @as_read(moisture).grams } else { none }
}

// Returns what the lot would be now, had this been the moisture. `current` has to be an outcome of
// this reading that has only been moved since. It stays where it is, even if it turns out to be too
// heavy for that bed, as it would after any other reading.
pub fn Reading.mend(self, current: Lot, moisture: Moisture) -> Lot {
  claim succeeds == (@outcome(moisture) succeeds)
  claim if succeeds { result.variety == @before.variety }

  // Whatever a slip did to the weights, none of it is left.
  claim if succeeds {
    result.beans() == @outcome(moisture).beans()
      and result.missing_grams == @outcome(moisture).missing_grams
  }

  // Nor has it changed which lots this one may be merged with.
  claim if succeeds {
    result.ends() == @outcome(moisture).ends() and result.read_on == @outcome(moisture).read_on
  }

  // If this moisture is the truth, the lot isn't held to solids that it never had, and beans that
  // kept theirs have nothing missing.
  spec mg_per_gram = 1000 - moisture.units
  claim if succeeds {
    match @occasion {
      :alone => result.sure_solids_mg == @before.sure_solids_mg
      :wash(grams) | :split_part(grams, _) => result.sure_solids_mg <= grams * mg_per_gram
      :split_rest(grams, _) =>
        result.sure_solids_mg <= max(@before.sure_solids_mg - grams * mg_per_gram, 0)
      :dry_weighing(grams) =>
        grams * mg_per_gram < @before.sure_solids_mg or result.missing_grams == 0
    }
  }

  // A reading from before the migration `add_tank_grams` doesn't have the lot's turn.
  redone = Lot { ..@outcome(moisture), tank_capacity_at_picking: current.tank_capacity_at_picking }
  if current.stage != :drying { return redone }
  Lot {
    ..redone,
    stage: :drying,
    place_id: current.place_id,
    laid_on: current.laid_on,
    laid_moisture: redone.laid_moisture else moisture,
  }
}

// A mended slip leaves the lot as if it had never been made, even if the lot was moved in between.
pub proof fn a_mend_undoes_a_slip(taken: Reading, slip: Moisture, right: Moisture) {
  require taken.outcome(slip) succeeds and taken.outcome(right) succeeds
  require taken.before.stage != :drying or taken.before.laid_moisture is not none

  claim taken.mend(taken.outcome(slip), right) == taken.outcome(right)
  claim every bed: Place, day: Date {
    if taken.outcome(slip).move_to(bed, day) succeeds
        and taken.outcome(right).move_to(bed, day) succeeds {
      taken.mend(taken.outcome(slip).move_to(bed, day), right)
        == taken.outcome(right).move_to(bed, day)
    }
  }
}

// Whether these two lots are all of `whole`, as it weighs at this moisture.
spec fn add_up_to(part: Lot, rest: Lot, whole: Lot, moisture: Moisture) -> Bool {
  whole.moisture is some(earlier)
    and is_weight_of(part.grams + rest.grams, whole.grams * (1000 - earlier.units), moisture)
    and part.washed_grams + rest.washed_grams == whole.washed_grams
    and part.moisture == some(moisture)
    and rest.moisture == some(moisture)
}

// A split's two lots are worked out one at a time, and so are their mends. They still add up to the
// whole, and neither is accepted without the other.
pub proof fn a_split_adds_up(
  whole: Lot,
  grams: Grams,
  bed: Place,
  meter_error: Points,
  day: Date,
  moisture: Moisture,
) {
  require whole.moisture is not none and whole.grams >= 1  // It has been washed.

  readings = of_split(whole, grams, bed, meter_error, day)
  (part, rest) = (readings.0, readings.1)
  claim not (part.outcome(moisture) succeeds and rest.outcome(moisture) fails _)
  claim not (rest.outcome(moisture) succeeds and part.outcome(moisture) fails _)
  claim if part.outcome(moisture) returns taken and rest.outcome(moisture) returns left {
    taken.grams == grams and add_up_to(taken, left, whole, moisture)
  }

  // This holds whatever slips, moves and earlier mends have made of the two lots.
  claim every part_now: Lot, rest_now: Lot {
    if part.mend(part_now, moisture) returns taken and rest.mend(rest_now, moisture) returns left {
      taken.grams == grams and add_up_to(taken, left, whole, moisture)
    }
  }
}

// Whatever a reading comes with, a lot is never held to more solids than it really has, and if it
// has kept them then nothing is missing. The lot really has `had_mg` before the reading, and what's
// put on the scale really has `weighed_mg`.
pub proof fn lost_water_is_not_missing(
  taken: Reading,
  moisture: Moisture,
  had_mg: Int,
  weighed_mg: Int,
) {
  require taken.before.sure_solids_mg <= had_mg
  require match taken.occasion {
    :alone => true
    :wash(grams) | :split_part(grams, _) | :split_rest(grams, _) | :dry_weighing(grams) =>
      could_have(weighed_mg, grams, moisture, taken.meter_error)
  }

  claim if taken.outcome(moisture) returns after {
    match taken.occasion {
      :alone => after.sure_solids_mg <= had_mg
      :wash(_) | :split_part(_, _) => after.sure_solids_mg <= weighed_mg
      :split_rest(_, _) => after.sure_solids_mg <= max(had_mg - weighed_mg, 0)
      :dry_weighing(_) => weighed_mg < had_mg or after.missing_grams == 0
    }
  }
}

// Whatever a reading comes with, a lot is never allowed less solids than it really has, so its true
// dry weight is accepted. `had_mg` and `weighed_mg` are as above.
pub proof fn a_true_dry_weight_is_accepted(
  taken: Reading,
  moisture: Moisture,
  had_mg: Int,
  weighed_mg: Int,
) {
  require taken.occasion is :wash(_) or weighed_mg <= had_mg <= taken.before.most_solids_mg
  require match taken.occasion {
    :alone => true
    :wash(grams) | :split_part(grams, _) | :split_rest(grams, _) | :dry_weighing(grams) =>
      could_have(weighed_mg, grams, moisture, taken.meter_error)
  }

  claim if taken.outcome(moisture) returns after {
    match taken.occasion {
      :alone | :dry_weighing(_) => had_mg <= after.most_solids_mg
      :wash(_) | :split_part(_, _) => weighed_mg <= after.most_solids_mg
      :split_rest(_, _) => had_mg - weighed_mg <= after.most_solids_mg
    }
  }

  claim if taken.occasion is :dry_weighing(_) and taken.before.stage == :drying {
    not (taken.outcome(moisture) fails _)
  }
}
