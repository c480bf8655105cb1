import server/row_ids { Id }
import ./access { Lots, Places }
import ./lot { Lot }

const today = Date { year: 2027, month: 3, day: 2 }
const yesterday = Date { year: 2027, month: 3, day: 1 }

// There are few of each, so that lots are often alike, often tie, and often just fit.
type Load = Int where 1 <= it <= 4
type Tenths = Int where 0 <= it <= 4
type Oddity = in_tank | other_variety | read_yesterday
data Sample { grams: Load, spare_grams: Load?, tenths: Tenths, oddity: Oddity? }

// A lot's id is its position, and its place's is 100 more.
fn Sample.place(self, id: Int) -> Place {
  kind: places.Kind = if @oddity == some(:in_tank) { :tank } else { :bed }
  Place {
    id: Id<Places>(100 + id),
    kind,
    name: "{id}",
    capacity_grams: @grams + (@spare_grams else 0),
  }
}

fn Sample.stored(self, id: Int) -> Stored {
  Stored {
    id: Id<Lots>(id),
    lot: Lot {
      variety: if @oddity == some(:other_variety) { "geisha" } else { "castillo" },
      picked_on: yesterday,
      stage: if @oddity == some(:in_tank) { :washed } else { :drying },
      place_id: 100 + id,
      grams: @grams,
      moisture: Percent.units(200 + @tenths),
      read_on: if @oddity == some(:read_yesterday) { yesterday } else { today },
    },
  }
}

test "suggestions can all be followed in either order, and leave no two lots that could be paired" (
  samples: List<Sample>,
  allowed: Tenths,
  is_backward: Bool,
) {
  tolerance: Points = Percent.units(allowed)
  beds = List.filled_by(samples.size, id => samples[id].place(id))
  stored = List.filled_by(samples.size, id => samples[id].stored(id))
  var suggestions = suggest(beds, stored, tolerance, today)
  if is_backward { suggestions.reverse() }

  var lots = stored.map(each => each.lot)
  for advice in suggestions {
    (from, into) = (advice.lot_id, advice.into_lot_id)
    expect advice.frees_bed_id == 100 + from and beds[from].kind == :bed
    expect advice.moisture_gap.units == (samples[from].tenths - samples[into].tenths).abs()
    (emptied, mixed) =
      lots[from].merge_into(lots[into], beds[into].capacity_grams, tolerance, today)
    expect mixed.grams == advice.grams
    lots[from] = emptied
    lots[into] = mixed
  }

  unpaired = stored.map(each => each.id.value).filter(id => {
    beds[id].kind == :bed
      and suggestions.all(advice => advice.lot_id != id and advice.into_lot_id != id)
  })

  for from in unpaired {
    for into in unpaired {
      expect lots[from].merge_into(lots[into], beds[into].capacity_grams, tolerance, today) fails _
    }
  }
}
