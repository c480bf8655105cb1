const batch = Batch { tank_id: 1, lot_id: none, days_to_dry: 3 }

fn booked(beds: [Bed]) -> List<Int> { beds.map(bed => bed.stays.sum(stay => Int(stay.grams))) }

test "a batch fills the largest beds, and ends on the smallest that holds the rest" {
  var beds: List<Bed> = [Bed(1, 50, 0), Bed(2, 100, 0), Bed(3, 30, 0), Bed(4, 500, 1)]
  expect lay(edit beds, batch, 0, 120) == 120
  expect booked(beds) == [0, 100, 20, 0]
}

test "a bed takes another batch only on the day after its last is dry" {
  var beds: List<Bed> = [Bed(1, 100, 0)]
  expect lay(edit beds, batch, 0, 10) == 10
  expect lay(edit beds, batch, 3, 10) == 0
  expect lay(edit beds, batch, 4, 500) == 100
}

type Small = Int where 1 <= it <= 20

test "all_fit agrees with lay" (sizes: List<(Small, Bool)>, wanted: List<Small>) {
  var beds = sizes.map(((capacity, is_busy)) => Bed(0, capacity, if is_busy { 1 } else { 0 }))
  weights = wanted.map(grams => Int(grams))
  expected = all_fit(free_capacities(beds, 0), weights)
  var laid = 0
  for grams in weights { laid += lay(edit beds, batch, 0, grams) }
  expect expected == (laid == weights.sum())
}
