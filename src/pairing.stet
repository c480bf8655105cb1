// Finds drying lots that could share a bed, and so free one.
import json { Json }
import time { Date }
import ./ledger { Stored }
import ./places { Place }
import ./units { Percent, Points }

pub data Suggestion is Json {
  lot_id: Int,
  into_lot_id: Int,
  moisture_gap: Percent,
  grams: Int,  // of the two together
  frees_bed_id: Int,
}

data OnBed { stored: read Stored, bed: read Place }

// No lot is in two suggestions, so they can all be followed. The largest beds are freed first, each
// by adding its lot to the one that's nearest in moisture.
pub fn suggest(
  all_places: [Place],
  lots: [Stored],
  tolerance: Points,
  today: Date,
) -> List<Suggestion> {
  var on_beds = List<OnBed>()
  for stored in lots {
    bed = all_places.first_where(place => stored.lot.place_id == some(place.id.value)) else continue
    if bed.kind == :bed { on_beds.push(OnBed { stored, bed }) }
  }

  on_beds.sort_by(each => 0 - each.bed.capacity_grams)

  var suggestions = List<Suggestion>(), paired = Set<Int>()
  for source in on_beds {
    if paired.has(source.stored.id.value) { continue }

    moved = source.stored.lot
    partners = on_beds.filter(
      other => not paired.has(other.stored.id.value)
        and moved.mismatch(other.stored.lot, other.bed.capacity_grams, tolerance, today) is none
    )
    target = partners.min_by(
      other => (moved.moisture_gap(other.stored.lot).units, other.bed.capacity_grams)
    ) else continue

    paired.extend([source.stored.id.value, target.stored.id.value])
    suggestions.push(Suggestion {
      lot_id: source.stored.id.value,
      into_lot_id: target.stored.id.value,
      moisture_gap: moved.moisture_gap(target.stored.lot),
      grams: moved.grams + target.stored.lot.grams,
      frees_bed_id: source.bed.id.value,
    })
  }

  suggestions
}
