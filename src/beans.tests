test "drying from 53% to 11% takes 100 kg to 52.809 kg" {
  expect Beans.washed(100_000, 53, 1).at_moisture(11).grams == 52_809
}

test "a shortfall is missing coffee only beyond what the meter could explain" {
  exact = Beans.washed(100_000, 53, 0)
  expect exact.missing_grams(52_808, 11, 0) == 0
  expect exact.missing_grams(50_000, 11, 0) == 2_808
  expect exact.missing_grams(60_000, 11, 0) == 0

  // At 54% and then 10%, 100 kg would come to 51.111 kg.
  rough = Beans.washed(100_000, 53, 1)
  expect rough.missing_grams(51_111, 11, 1) == 0
  expect rough.missing_grams(50_000, 11, 1) == 1_111
}

test "a mix has the mean moisture, by weight" {
  expect Beans.washed(30_000, 20, 1).mixed_with(Beans.washed(10_000, 21.2, 1)).moisture == 20.3
}

test "one gram never dries away" { expect Beans.washed(1, 80, 0).at_moisture(0).grams == 1 }

type Skew = Int where -10 <= it <= 10
type TrueMoisture = Int where 100 <= it <= 600

// This follows real beans, whose true moisture the books only learn through a meter that's up to a
// point out.
test "beans that are washed, dried, split and dried again have nothing missing" (
  moistures: [TrueMoisture; 4],
  skews: [Skew; 4],
  tenths_taken: u8,
) {
  readings = List.filled_by(4, i => Percent.units(moistures[i] + skews[i]))
  solids_mg = 100_000 * (1000 - moistures[0])
  at_split = Beans.washed(100_000, readings[0], 1).at_moisture(readings[1])
  taken = solids_mg / (1000 - moistures[1]) * (Int(tenths_taken) % 9 + 1) / 10
  (part, rest) = at_split.split(taken, 1)

  part_mg = taken * (1000 - moistures[1])
  expect part.missing_grams(part_mg.ceil_div(1000 - moistures[2]), readings[2], 1) == 0
  rest_grams = (solids_mg - part_mg).ceil_div(1000 - moistures[3])
  expect rest.missing_grams(rest_grams, readings[3], 1) == 0
}
