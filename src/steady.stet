// What a farm could pick on every working day, week after week.
import ./beds
import ./crew { Weekday }
import ./learning { Learned }
import ./places { Place }

const days_to_plan = 8 * 7
const most_kilograms = 100_000

// Whole kilograms that a crew could pick in full, where a kilogram more would be too much.
pub fn grams_per_day(all_places: [Place], learned: Learned, days_off: [Weekday]) -> Int {
  claim result % 1000 == 0 and 0 <= result <= 100_000_000
  claim if Weekday.all.all(day => days_off.has(day)) { result == 0 }
  claim if not keeps_up(1000, all_places, learned, days_off) { result == 0 }
  claim if result > 0 { keeps_up(result, all_places, learned, days_off) }
  claim if result < 100_000_000 and Weekday.all.any(day => not days_off.has(day)) {
    not keeps_up(result + 1000, all_places, learned, days_off)
  }

  if Weekday.all.all(day => days_off.has(day))
      or not keeps_up(1000, all_places, learned, days_off) {
    return 0
  }

  var enough = 1, too_many = most_kilograms + 1
  while too_many - enough > 1 {
    middle = (enough + too_many) / 2
    if keeps_up(middle * 1000, all_places, learned, days_off) {
      enough = middle
    } else {
      too_many = middle
    }
  }

  enough * 1000
}

// Whether the plan of an empty farm would give this crew every working day in full, from a Monday.
// It makes the projection's choices, but only from the capacities, so that it's cheap enough to
// search with. steady.tests checks that they agree.
fn keeps_up(crew_grams: Int, all_places: [Place], learned: Learned, days_off: [Weekday]) -> Bool {
  per_kg = learned.heaviest_per_kg
  days_in_use = learned.days_to_dry(learned.washed_moisture) + 1
  tanks = capacities(all_places, :tank)
  var free = capacities(all_places, :bed)
  var filled = List.filled(days_to_plan, List<Int>())  // the beds that each day's fruit went to
  for day in 0..days_to_plan {
    if day >= days_in_use {
      free.extend(filled[day - days_in_use])
      free.sort()
    }

    var left = if days_off.has(Weekday.all[day % 7]) { 0 } else { crew_grams }
    for capacity in reverse tanks {
      fruit = min(min(left, capacity), free.sum() * 1000 / per_kg)
      left -= fruit
      var beans = (fruit * per_kg).ceil_div(1000)
      while beans > 0 {
        bed = beds.take_best(edit free, beans)
        filled[day].push(bed)
        beans -= bed
      }
    }

    if left > 0 { return false }
  }

  true
}

// Smallest first.
fn capacities(all_places: [Place], kind: places.Kind) -> List<Int> {
  all_places.filter(place => place.kind == kind).map(place => Int(place.capacity_grams)).sorted()
}
