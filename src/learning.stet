// What a farm's recent lots say about how much its coffee shrinks, and how fast it dries. Most
// figures are medians, so that one theft, typo or rainy week doesn't set them.
// past_lots.stet chooses the lots.
import sql { Row }
import ./units { Moisture, Percent, TargetMoisture }

// One lot's weight before and after it was washed.
pub data Washing is Row { fruit_grams: Int, grams: Int, moisture: Moisture }
  where 1 <= grams <= fruit_grams

// What a dry lot should have weighed at its moisture, and what it did.
pub data Outturn is Row { expected_grams: Int, grams: Int } where expected_grams >= 1 and grams >= 1

// One lot's time on the beds. A lot that went only a little of the way says too little.
pub const least_start: Moisture = 30
pub const most_end: Moisture = 15

pub data Drying is Row { days: Int, start: Moisture, end: Moisture }
  where days >= 1 and start >= least_start and end <= most_end

pub type WashedPerKg = Int where 1 <= it <= 1000

pub data Learned {
  target: TargetMoisture,
  // Grams of washed beans from a kilogram of fruit. Beds are planned for the heaviest.
  washed_per_kg: WashedPerKg,
  heaviest_per_kg: WashedPerKg,
  washed_moisture: Moisture,
  // Grams of dry beans that reach the scale, for each kilogram that should.
  kept_per_kg: Int,
  // One for the target, and for each higher one up to the usual.
  paces: List<Pace>,
}

// The typical lot, for drying to one target.
pub data Pace { target: TargetMoisture, typical: Drying }

// A farm with no history starts from these figures for washed arabica.
const usual_washed_per_kg = 400
const usual_heaviest_per_kg = 450
const usual_washed_moisture: Moisture = 53
const usual_target: TargetMoisture = 11
const usual_drying = Drying { days: 10, start: 53, end: 11 }

// One light washing mustn't raise the picking limit, so the usual heaviest counts until there are
// this many.
const washings_to_trust = 3

// Nor may a hot spell, and one theft mustn't lower the forecast. Until this many dry lots count
// towards each, drying is never faster than usual, and all coffee is expected to reach the scale.
const dry_lots_to_trust = 3

pub fn learn(
  washings: [Washing],
  outturns: [Outturn],
  dryings: [Drying],
  target: TargetMoisture,
) -> Learned {
  yields = washings.map(washing => (washing.grams * 1000).ceil_div(washing.fruit_grams))
  floor = if yields.size < washings_to_trust { usual_heaviest_per_kg } else { 1 }
  kept = outturns.map(outturn => units.nearest(outturn.grams * 1000, outturn.expected_grams))
  moistures = washings.map(washing => washing.moisture.units)
  Learned {
    target,
    washed_per_kg: median(yields) else usual_washed_per_kg,
    heaviest_per_kg: max(yields.max() else floor, floor),
    washed_moisture: Percent.units(median(moistures) else usual_washed_moisture.units),
    kept_per_kg: if kept.size < dry_lots_to_trust { 1000 } else { median(kept) else never },
    paces: paces(dryings, target),
  }
}

// A lot that went under the target is taken to have spent all of its days on getting there, so it
// looks faster the lower that is. A target under the usual one therefore has the higher ones' paces
// too, or beans that are wetter than that lot was could be given less time to get drier.
fn paces(dryings: [Drying], target: TargetMoisture) -> List<Pace> {
  List.filled_by(max(usual_target.units - target.units, 0) + 1, tenths => {
    higher = Percent.units(target.units + tenths)
    Pace { target: higher, typical: typical_drying(dryings, higher) }
  })
}

fn typical_drying(dryings: [Drying], target: TargetMoisture) -> Drying {
  // Of two in the middle, this takes the slower.
  by_pace = dryings.sorted_by(drying => F64(drying.days) / F64(drying.progress(target)))
  shown = by_pace.get(by_pace.size / 2) else return usual_drying
  is_faster =
    shown.days * usual_drying.progress(target) < usual_drying.days * shown.progress(target)
  if is_faster and dryings.size < dry_lots_to_trust { usual_drying } else { shown }
}

fn median(values: [Int]) -> Int? {
  if values.is_empty() { return none }
  sorted = values.sorted()
  (sorted[(sorted.size - 1) / 2] + sorted[sorted.size / 2]) / 2
}

// Beans dry fast at first and slowly at the end: each day takes the same share of their moisture
// above this level. So time goes with the logarithm of that excess.
const resting_moisture: Percent = 8

// How much drying lies between this moisture and the target, on a scale that's even in time. It's a
// whole number, so that a lot just like the typical one takes exactly as many days.
fn drying_left(moisture: Moisture, target: TargetMoisture) -> Int {
  if moisture <= target { return 0 }
  excess = F64((moisture - resting_moisture).units) / F64((target - resting_moisture).units)
  (excess.ln() * 1000).round().to_int() else panic("the logarithm of a small number is small")
}

// How far a lot went in its days. That's measured down to the usual target at least, or a higher
// one would make the same lot seem slower.
fn Drying.progress(self, target: TargetMoisture) -> Int {
  lowest = min(target, usual_target)
  drying_left(@start, lowest) - drying_left(@end, lowest)
}

fn Pace.days_to_dry(self, moisture: Moisture) -> Size {
  (drying_left(moisture, @target) * @typical.days).ceil_div(@typical.progress(@target))
}

pub fn Learned.days_to_dry(self, moisture: Moisture) -> Size {
  @paces.map(pace => pace.days_to_dry(moisture)).max() else panic("its target has a pace")
}

// What these beans should weigh at the target moisture.
pub fn Learned.dry_grams_of_beans(self, grams: Int, moisture: Moisture) -> Int {
  solids_mg = grams * (1000 - moisture.units)
  solids_mg.mul_div(@kept_per_kg, (1000 - @target.units) * 1000, :floor)
    else panic("a lot's weight fits in an Int")
}

pub fn Learned.dry_grams_of_fruit(self, grams: Int) -> Int {
  @dry_grams_of_beans(grams * @washed_per_kg / 1000, @washed_moisture)
}

// Whatever a farm's first two dry lots weighed, every other lot's forecast is as it was.
pub proof fn two_lots_never_change_a_forecast(
  washings: [Washing],
  outturns: [Outturn],
  dryings: [Drying],
  target: TargetMoisture,
  grams: Int,
  moisture: Moisture,
) {
  require outturns.size <= 2
  claim if learn(washings, outturns, dryings, target) returns learned
      and learn(washings, [], [], target) returns usual {
    learned.dry_grams_of_beans(grams, moisture) == usual.dry_grams_of_beans(grams, moisture)
      and learned.dry_grams_of_fruit(grams) == usual.dry_grams_of_fruit(grams)
  }
}

// Whatever a farm's first two dry lots were like, no beans are expected to dry sooner for them.
pub proof fn two_lots_never_hurry_a_bed(
  washings: [Washing],
  outturns: [Outturn],
  dryings: [Drying],
  target: TargetMoisture,
  moisture: Moisture,
) {
  require dryings.size <= 2
  claim if learn(washings, outturns, dryings, target) returns learned
      and learn(washings, [], [], target) returns usual
      and learned.days_to_dry(moisture) returns days
      and usual.days_to_dry(moisture) returns usual_days {
    days >= usual_days
  }

  if learn(washings, outturns, dryings, target) returns learned
      and learn(washings, [], [], target) returns usual {
    prove every i in 0..usual.paces.size {
      if learned.paces[i].days_to_dry(moisture) returns more
          and usual.paces[i].days_to_dry(moisture) returns fewer {
        more >= fewer
      }
    } by {
      prove usual.paces[i].typical == usual_drying
      a_slower_pace_takes_no_fewer_days(learned.paces[i], usual.paces[i], moisture)
    }
  }
}

// That holds although days are rounded up.
proof fn a_slower_pace_takes_no_fewer_days(slow: Pace, fast: Pace, moisture: Moisture) {
  require slow.target == fast.target
  claim if slow.days_to_dry(moisture) returns more
      and fast.days_to_dry(moisture) returns fewer
      and slow.typical.days * fast.typical.progress(slow.target)
        >= fast.typical.days * slow.typical.progress(slow.target) {
    more >= fewer
  }

  if slow.days_to_dry(moisture) returns more
      and fast.days_to_dry(moisture) returns fewer
      and slow.typical.progress(slow.target) returns slow_progress
      and fast.typical.progress(slow.target) returns fast_progress
      and drying_left(moisture, slow.target) returns left {
    (slow_days, fast_days) = (slow.typical.days, fast.typical.days)
    prove left * slow_days <= more * slow_progress
    prove (fewer - 1) * fast_progress < left * fast_days
    prove if left >= 0 and slow_days * fast_progress >= fast_days * slow_progress {
      left * fast_days <= more * fast_progress
    }
  }
}
