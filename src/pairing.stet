// Finds drying lots that could share a bed, and so free one.
import json { Json }
import time { Date }
import ./ledger { Stored }
import ./lot { can_merge }
import ./places { Place }
import ./units { Percent, Points }

pub data Suggestion is Json {
  lot_id: Int,
  into_lot_id: Int,
  moisture_gap: Percent,
  grams: Int,  // of the two together
  frees_bed_id: Int,
}

data OnBed { stored: read Stored, bed: read Place }

spec fn is_on(stored: Stored, bed: Place) -> Bool {
  bed.kind == :bed and stored.lot.place_id == some(bed.id.value)
}

// Whether this names two of the lots that `merge_into` accepts, and says what that would come to.
spec fn can_follow(
  advice: Suggestion,
  all_places: [Place],
  lots: [Stored],
  tolerance: Points,
  today: Date,
) -> Bool {
  any source in lots {
    source.id.value == advice.lot_id
      and source.lot.place_id == some(advice.frees_bed_id)
      and any target in lots {
        target.id.value == advice.into_lot_id
          and advice.grams == source.lot.grams + target.lot.grams
          and any bed in all_places {
            is_on(target, bed)
              and can_merge(source.lot, target.lot, bed.capacity_grams, tolerance, today)
          }
      }
  }
}

spec fn Suggestion.names(self, id: Int) -> Bool { @lot_id == id or @into_lot_id == id }

// No lot is in two suggestions, so they can all be followed. The largest beds are freed first, each
// by adding its lot to the one that's nearest in moisture.
pub fn suggest(
  all_places: [Place],
  lots: [Stored],
  tolerance: Points,
  today: Date,
) -> List<Suggestion> {
  claim every advice in result { can_follow(advice, all_places, lots, tolerance, today) }
  claim every id: Int { result.count(advice => advice.names(id)) <= 1 }

  var on_beds = List<OnBed>()
  for stored in lots {
    invariant every each in on_beds {
      lots.has(each.stored) and all_places.has(each.bed) and is_on(each.stored, each.bed)
    }

    bed = all_places.first_where(place => stored.lot.place_id == some(place.id.value)) else continue
    if bed.kind == :bed { on_beds.push(OnBed { stored, bed }) }
  }

  on_beds.sort_by(each => 0 - each.bed.capacity_grams)

  var suggestions = List<Suggestion>(), paired = Set<Int>()
  for source in on_beds {
    invariant every advice in suggestions { can_follow(advice, all_places, lots, tolerance, today) }
    invariant every id: Int {
      suggestions.count(advice => advice.names(id)) <= if paired.has(id) { 1 } else { 0 }
    }

    if paired.has(source.stored.id.value) { continue }

    moved = source.stored.lot
    partners = on_beds.filter(
      other => not paired.has(other.stored.id.value)
        and moved.mismatch(other.stored.lot, other.bed.capacity_grams, tolerance, today) is none
    )
    target = partners.min_by(
      other => (moved.moisture_gap(other.stored.lot).units, other.bed.capacity_grams)
    ) else continue

    paired.extend([source.stored.id.value, target.stored.id.value])
    suggestions.push(Suggestion {
      lot_id: source.stored.id.value,
      into_lot_id: target.stored.id.value,
      moisture_gap: moved.moisture_gap(target.stored.lot),
      grams: moved.grams + target.stored.lot.grams,
      frees_bed_id: source.bed.id.value,
    })
  }

  suggestions
}
