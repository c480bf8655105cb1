import time { Date }
import server/row_ids { Id }
import ./access { Places }
import ./beans { Weight }
import ./crew { Crew }
import ./learning { Drying, WashedPerKg }
import ./projection
import ./units { Grams }

const monday = Date { year: 2027, month: 3, day: 1 }

fn usual() -> Learned { learning.learn([], [], [], 11) }

fn drying_in(days: Int) -> Learned {
  learning.learn([], [], List.filled(3, Drying { days, start: 53, end: 11 }), 11)
}

fn farm_of(tanks: [Grams], bed_sizes: [Grams]) -> List<Place> {
  all = tanks.map(grams => (places.Kind.tank, grams))
    + bed_sizes.map(grams => (places.Kind.bed, grams))
  List.filled_by(all.size, id => {
    Place { id: Id<Places>(id), kind: all[id].0, name: "{id}", capacity_grams: all[id].1 }
  })
}

// Asks the real projection.
fn is_planned_in_full(grams: Grams, farm: [Place], learned: Learned, days_off: [Weekday]) -> Bool {
  figures = Crew { grams_per_day: grams, days_off, dates: [] }.left_to_pick(monday, 0, 56)
  limits = projection.project(farm, [], learned, monday, figures).limits
  limits.map(day => some(Weight(day.sum(limit => limit.grams)))) == figures
}

type TankGrams = Int where 1 <= it <= 40_000
type BedGrams = Int where 1 <= it <= 20_000
type DryingDays = Int where 1 <= it <= 60

test "eight weeks' plan gives the steady amount in full, and not a kilogram more" (
  tanks: [TankGrams; 3],
  bed_sizes: List<BedGrams>,
  heaviest_per_kg: WashedPerKg,
  days: DryingDays,
  days_off: List<Weekday>,
) {
  farm = farm_of(tanks.map(grams => Grams(grams)), bed_sizes.map(grams => Grams(grams)))
  learned = Learned { ..drying_in(each(days, days % 6 + 1)), heaviest_per_kg }
  steady = grams_per_day(farm, learned, days_off)
  if Set.of(days_off).size == 7 {
    expect steady == 0
    return
  }

  expect steady % 1000 == 0 and not is_planned_in_full(steady + 1000, farm, learned, days_off)
  expect (steady > 0) == is_planned_in_full(1000, farm, learned, days_off)
  if steady > 0 { expect is_planned_in_full(steady, farm, learned, days_off) }
}

test "the steady amount is from nothing to 100 tonnes" {
  expect grams_per_day([], usual(), []) == 0
  roomy = List<Grams>.filled(11, 100_000_000)
  for (tanks, expected) in [(999, 0), (1000, 1000), (99_999_999, 99_999_000)] {
    expect grams_per_day(farm_of([tanks], roomy), usual(), []) == expected
  }

  expect grams_per_day(farm_of(roomy, roomy + roomy), usual(), []) == 100_000_000
}

test "beans that are washed dry need their bed for a day, and the slowest for all eight weeks" {
  farm = farm_of([9000], [450])
  expect grams_per_day(farm, Learned { ..usual(), washed_moisture: 11 }, []) == 1000

  slow = drying_in(100)
  expect grams_per_day(farm_of([9000], List.filled(56, 450)), slow, []) == 1000
  expect grams_per_day(farm_of([9000], List.filled(55, 450)), slow, []) == 0
}
