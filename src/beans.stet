// The weight of washed coffee, as water and solids. Drying changes only the water, so coffee is
// missing only if solids are.
//
// A moisture's units are parts per thousand, so grams times units are exact milligrams.
import ./units { Grams, Moisture, Percent, Points }

pub type Weight = Int where it >= 0

pub data Beans {
  // What they weigh now. Between weighings, that's worked out from the moisture.
  grams: Int,
  moisture: Moisture,
  // Their share of what was weighed after washing.
  washed_grams: Weight,
  // The least and the most solids that they can have, given what was weighed and how wrong the
  // meter can be.
  sure_solids_mg: Weight,
  most_solids_mg: Weight,
} where grams >= 1

// Whether beans of this weight could really have these solids, if a meter gave this reading.
pub spec fn could_have(solids_mg: Int, grams: Int, reading: Moisture, meter_error: Points) -> Bool {
  water_mg = grams * 1000 - solids_mg
  grams * (reading.units - meter_error.units)
    <= water_mg
    <= grams * (reading.units + meter_error.units)
}

// Whether this is the weight of these solids at this moisture, to the nearest gram but at least
// one.
pub spec fn is_weight_of(grams: Int, solids_mg: Int, moisture: Moisture) -> Bool {
  mg_per_gram = 1000 - moisture.units
  grams >= 1
    and 2 * solids_mg < (2 * grams + 1) * mg_per_gram
    and (grams == 1 or (2 * grams - 1) * mg_per_gram <= 2 * solids_mg)
}

// The solids that they have if their weight and their reading are exact.
pub spec fn Beans.solids_mg(self) -> Int { @grams * (1000 - @moisture.units) }

fn solids_per_gram(moisture: Moisture) -> Int { 1000 - moisture.units }

pub fn Beans.washed(grams: Grams, moisture: Moisture, meter_error: Points) -> Beans {
  claim result.grams == grams and result.washed_grams == grams and result.moisture == moisture
  claim could_have(result.sure_solids_mg, grams, moisture, meter_error)
  claim could_have(result.most_solids_mg, grams, moisture, meter_error)
  claim every solids_mg: Int {
    if could_have(solids_mg, grams, moisture, meter_error) {
      result.sure_solids_mg <= solids_mg <= result.most_solids_mg
    }
  }

  sure_solids_mg = grams * (solids_per_gram(moisture) - meter_error.units)
  most_solids_mg = grams * (solids_per_gram(moisture) + meter_error.units)
  Beans { grams, moisture, washed_grams: grams, sure_solids_mg, most_solids_mg }
}

// Returns the same beans, once they've lost or gained enough water to have this moisture.
pub fn Beans.at_moisture(self, moisture: Moisture) -> Beans {
  claim result.moisture == moisture and result.most_solids_mg == @most_solids_mg
  claim result.sure_solids_mg == @sure_solids_mg and result.washed_grams == @washed_grams
  claim is_weight_of(result.grams, @solids_mg(), moisture)

  // Drying never adds weight, and rain never takes any away.
  claim if moisture <= @moisture { result.grams <= @grams }
  claim if moisture >= @moisture { result.grams >= @grams }

  // A remnant of a gram or two mustn't round away to nothing.
  grams = max(units.nearest(@grams * solids_per_gram(@moisture), solids_per_gram(moisture)), 1)
  Beans { ..self, grams, moisture }
}

// Returns the part that was weighed off, and the rest. Their moisture has to have just been read.
pub fn Beans.split(self, grams: Grams, meter_error: Points) -> (Beans, Beans) {
  require grams < @grams
  claim result.0.grams == grams and result.0.grams + result.1.grams == @grams
  claim result.0.washed_grams + result.1.washed_grams == @washed_grams
  claim result.0.moisture == @moisture and result.1.moisture == @moisture

  // However the solids were really shared, neither side is held to more than it got.
  claim every whole_mg: Int, part_mg: Int {
    if @sure_solids_mg <= whole_mg
        and part_mg <= whole_mg
        and could_have(part_mg, grams, @moisture, meter_error) {
      result.0.sure_solids_mg <= part_mg and result.1.sure_solids_mg <= whole_mg - part_mg
    }
  }

  // Nor has either side more than it's allowed.
  claim every whole_mg: Int, part_mg: Int {
    if whole_mg <= @most_solids_mg and could_have(part_mg, grams, @moisture, meter_error) {
      part_mg <= result.0.most_solids_mg and whole_mg - part_mg <= result.1.most_solids_mg
    }
  }

  // A split gives up no more than the meter's error in the part, so it can't hide a real loss or
  // let a wrong weight through.
  spec doubt_mg = 2 * grams * meter_error.units
  claim could_have(result.0.sure_solids_mg, grams, @moisture, meter_error)
  claim could_have(result.0.most_solids_mg, grams, @moisture, meter_error)
  claim result.0.sure_solids_mg + result.1.sure_solids_mg >= @sure_solids_mg - doubt_mg
  claim result.1.most_solids_mg == 0
    or result.0.most_solids_mg + result.1.most_solids_mg <= @most_solids_mg + doubt_mg

  washed_grams = @washed_grams.mul_div(grams, @grams, :floor) else never
  part = Beans { ..Beans.washed(grams, @moisture, meter_error), washed_grams }
  rest = Beans {
    grams: @grams - grams,
    moisture: @moisture,
    washed_grams: @washed_grams - washed_grams,
    sure_solids_mg: max(@sure_solids_mg - part.most_solids_mg, 0),
    most_solids_mg: max(@most_solids_mg - part.sure_solids_mg, 0),
  }

  (part, rest)
}

pub fn Beans.mixed_with(self, other: Beans) -> Beans {
  claim result.grams == @grams + other.grams
  claim result.washed_grams == @washed_grams + other.washed_grams
  claim result.sure_solids_mg == @sure_solids_mg + other.sure_solids_mg
  claim result.most_solids_mg == @most_solids_mg + other.most_solids_mg
  claim min(@moisture.units, other.moisture.units)
    <= result.moisture.units
    <= max(@moisture.units, other.moisture.units)

  // The mix has their solids, as nearly as a moisture in tenths of a point can say.
  claim -result.grams <= 2 * (result.solids_mg() - @solids_mg() - other.solids_mg()) <= result.grams

  grams = @grams + other.grams
  water_mg = @grams * @moisture.units + other.grams * other.moisture.units
  Beans {
    grams,
    moisture: Percent.units(units.nearest(water_mg, grams)),
    washed_grams: @washed_grams + other.washed_grams,
    sure_solids_mg: @sure_solids_mg + other.sure_solids_mg,
    most_solids_mg: @most_solids_mg + other.most_solids_mg,
  }
}

// The most that a scale can show for these beans, if their moisture has just been read. What's left
// after a split has all of the meter's error in the whole lot, so that can be far above `grams`.
pub fn Beans.most_grams(self, meter_error: Points) -> Weight {
  @most_solids_mg / (solids_per_gram(@moisture) - meter_error.units)
}

// Returns how much coffee is missing if these beans are weighed and read like this. That's only the
// shortfall that neither water nor the meter's error can explain.
pub fn Beans.missing_grams(self, grams: Grams, moisture: Moisture, meter_error: Points) -> Weight {
  // Beans that have kept their solids have nothing missing, however much water has gone.
  claim every solids_mg: Int {
    if @sure_solids_mg <= solids_mg and could_have(solids_mg, grams, moisture, meter_error) {
      result == 0
    }
  }

  // A real shortfall is reported, to the gram.
  spec most_mg_per_gram = 1000 - moisture.units + meter_error.units
  claim (grams + result + 1) * most_mg_per_gram > @sure_solids_mg
  claim result == 0 or (grams + result) * most_mg_per_gram <= @sure_solids_mg

  least_grams = @sure_solids_mg / (solids_per_gram(moisture) + meter_error.units)
  max(least_grams - grams, 0)
}
