// Follows real beans through the routes. The scale is right, but the service only learns their
// moisture from a meter that's as wrong as the farm allows, and from workers who slip and mend.
// Nothing here calls the service's own arithmetic.
import json
import keys
import server/scenarios { Reply }
import server/test_db
import ./scenes { TestFarm, add_farm, add_outlying_lots, skip_days, with_server }
import ./units { Percent }

with scenarios
with Keys, keys.KeyChecks = scenes.test_keys()

// Moistures and errors are in parts per thousand.
table Wetness | units: Int {
  washed      | 530
  damp        | 357
  skin_dry    | 201
  dry         | 110
  rained_on   | 600
}

table Meter | units: Int {
  usual     | 10
  fine      | 1
  rough     | 40
}

type Skew = low | high | fair

type Work =
  | split
  | split_off_most
  | merge
  | follow_suggestions
  | wash
  | read
  | move
  | weigh_dry
  | spill
  | change_meter(Meter)
  | next_day

// `wetness` is what the lot has come to by the time that the work is done.
data Step { work: Work, lot: u8, other: u8, wetness: Wetness, skew: Skew, slip: Wetness? }

// `spilled_mg` are solids that are really gone. `offsets` are how far from its mean the lots that
// were merged into it today were read.
data RealLot { id: Int, grams: Int, solids_mg: Int, spilled_mg: Int = 0, offsets: List<Int> = [0] }

// A farm, and the truth about its beans. `lots` are those that are in a tank or on a bed.
type RealFarm {
  farm: TestFarm,
  meter: Meter = :usual,
  largest_error: Int = Meter.usual.units,
  has_spilled: Bool = false,
  lots: List<RealLot> = [],
  washed_grams: Int,
}

// The farm learns from the first of these beans to be dry, and merges nearly any.
fn RealFarm.new() -> RealFarm {
  farm = add_farm("loma")
  add_outlying_lots([farm])
  farm.set("moisture_tolerance", 10)
  RealFarm { farm, washed_grams: 200_000 }
}

test "real beans lose only water, however they're split, merged, read and mended" (
  steps: [Step; 10],
) {
  set_time_limit(10m)
  with_server(() => {
    var real_farm = RealFarm.new()
    for step in steps {
      while real_farm.lots.size < 2 { real_farm.wash(step) }
      real_farm.work(step)
      real_farm.check_books()
      real_farm.check_forecast()
    }

    // A high reading makes the dry beans seem to have the least solids.
    for at in reverse 0..real_farm.lots.size {
      real_farm.weigh_dry(at, Step { ..steps[0], wetness: :dry, skew: :high })
      real_farm.check_forecast()
    }

    real_farm.check_books()
  })
}

test "real beans that a rough meter has spread too far are merged the next day" {
  with_server(() => {
    var real_farm = RealFarm.new()
    step = Step { work: :merge, lot: 0, other: 0, wetness: :damp, skew: :high, slip: none }
    for _ in 0..3 { real_farm.wash(step) }
    real_farm.work(Step { ..step, work: :change_meter(:rough) })
    for _ in 0..2 { real_farm.work(step) }
    real_farm.check_books()
    expect real_farm.farm.lot(real_farm.lots[0].id).text_at("read_on") == "2027-05-01"
  })
}

// All of the meter's error in a lot falls on what's left after a split. Few drawn series get there.
test "remnants are weighed dry, alone or merged, whichever way the meter was out" {
  set_time_limit(10m)
  (at_wash, at_split) = (each(Skew.low, Skew.high), each(Skew.low, Skew.high))
  is_merged = each(false, true)
  with_server(() => {
    var real_farm = RealFarm.new()
    step = Step { work: :split, lot: 0, other: 0, wetness: :skin_dry, skew: at_split, slip: none }
    for _ in 0..2 { real_farm.wash(Step { ..step, skew: at_wash }) }
    for at in 0..2 { real_farm.split(at, step, 96) }
    if is_merged { real_farm.merge(1, 0, step) }

    // The remnants are first.
    while not real_farm.lots.is_empty() {
      real_farm.weigh_dry(0, Step { ..step, wetness: :dry })
      real_farm.check_books()
      real_farm.check_forecast()
    }
  })
}

type Upgrade = before_split | before_merge | after_drying
type Partner = nobody | remnant | small_part

test "no remnant misleads the forecast, whenever the migration add_most_solids came" {
  set_time_limit(10m)
  (upgrade, partner) = (each(Upgrade.all), each(Partner.all))
  (at_wash, at_split) = each((Skew.low, Skew.high), (Skew.high, Skew.low))
  with_server(() => {
    var real_farm = RealFarm.new()
    step = Step { work: :split, lot: 0, other: 0, wetness: :skin_dry, skew: at_split, slip: none }
    for _ in 0..2 { real_farm.wash(Step { ..step, skew: at_wash }) }
    if upgrade == :before_split { scenes.forget_most_solids() }
    real_farm.split(0, step, 96)
    if upgrade == :before_merge { scenes.forget_most_solids() }
    real_farm.split(1, step, if partner == :remnant { 96 } else { 12 })
    match partner {
      :nobody => {}
      :remnant => real_farm.merge(1, 0, step)
      :small_part => real_farm.merge(0, 3, step)
    }

    // With no most solids, a dry weight is refused if it's over the wet weight, as README.md says.
    at = if partner == :small_part { 2 } else { 0 }
    wet_grams = real_farm.farm.lot(real_farm.lots[at].id).int_at("washed_grams")
    if upgrade != :after_drying and real_farm.lots[at].solids_mg / 890 >= wet_grams { return }

    real_farm.weigh_dry(at, Step { ..step, wetness: :dry })
    if upgrade == :after_drying { scenes.forget_most_solids() }
    real_farm.check_forecast()
  })
}

fn RealFarm.work(edit self, step: Step) {
  at = Int(step.lot) % @lots.size
  match step.work {
    :wash => @wash(step)
    :read => @read(at, step)
    :move => @move(at)
    :split => @split(at, step, 10 * (1 + (4 + Int(step.other)) % 9))
    :split_off_most => @split(at, step, 95 + Int(step.other) % 5)
    :merge => @merge(at, (at + 1 + Int(step.other) % (@lots.size - 1)) % @lots.size, step)
    :follow_suggestions => @follow_suggestions(step)
    :weigh_dry => @weigh_dry(at, step)
    :spill => {
      spilled = @lots[at].take_off(@lots[at].grams / 8)
      @lots[at].spilled_mg += spilled.solids_mg
      @has_spilled = true
    }
    :change_meter(meter) => {
      @meter = meter
      @largest_error = max(@largest_error, meter.units)
      @farm.set("meter_error", Percent.units(meter.units))
    }
    :next_day => @wait_overnight()
  }
}

fn RealFarm.wait_overnight(edit self) {
  skip_days(1)
  for edit real in @lots { real.offsets = [0] }
}

// No lot is held to more solids than it has or allowed less, and no washed gram has come or gone.
fn RealFarm.check_books(self) {
  for real in @lots {
    [row] = test_db.rows("select id, sure_solids_mg, most_solids_mg from lot")
        .filter(row => number(row[0]) == real.id)
      else panic("each lot has a row")
    expect number(row[1]) <= real.solids_mg + real.spilled_mg
    expect number(row[2]) >= real.solids_mg
  }

  expect number(test_db.rows("select sum(washed_grams) from lot")[0][0]) == @washed_grams
}

// A farm that has lost no coffee is told to expect each lot's solids. It may have learned some of
// the meter's error, but at most 16% for each point: five times a washing's 2.2%, and a dry
// reading's.
fn RealFarm.check_forecast(self) {
  if @has_spilled { return }

  forecast = @farm.get("forecast")
  for at in 0..forecast.int_at("lots.size") {
    expected = grams_at(@farm.lot(forecast.int_at("lots.{at}.lot_id")), 11)
    gap = (forecast.int_at("lots.{at}.dry_grams") - expected).abs()
    expect gap <= 1 + expected * 16 * @largest_error / 1000
  }
}

fn number(value: Text?) -> Int { value?.to_int() else panic("that's a number") }

// ## The beans

fn RealLot.come_to(edit self, wetness: Wetness) {
  @grams = @solids_mg.ceil_div(1000 - wetness.units)
}

fn RealLot.take_off(edit self, grams: Int) -> RealLot {
  part = RealLot { id: 0, grams, solids_mg: @solids_mg * grams / @grams }
  @grams -= grams
  @solids_mg -= part.solids_mg
  part
}

fn Meter.read(self, beans: RealLot, skew: Skew) -> Percent {
  water_mg = beans.grams * 1000 - beans.solids_mg
  Percent.units(match skew {
    :low => water_mg.ceil_div(beans.grams) - @units
    :high => water_mg / beans.grams + @units
    :fair => water_mg / beans.grams
  })
}

// ## The work

// What the service should take a lot to weigh once it's read: the same solids, to the nearest gram.
fn grams_at(shown: Reply, moisture: Percent) -> Int {
  earlier = json.decode<Percent>(shown.json_at("moisture"))
  solids_mg = shown.int_at("grams") * (1000 - earlier.units)
  max((2 * solids_mg / (1000 - moisture.units) + 1) / 2, 1)
}

// Sends the step's slip if it has one, and then mends it. Returns the reply that wasn't a mend.
fn RealFarm.enter(
  self,
  id: Int,
  step: Step,
  moisture: Percent,
  send: fn(Percent) -> Reply,
) -> Reply {
  if step.slip is some(slip) {
    slipped = send(Percent.units(slip.units))
    if slipped.status() != 409 {
      expect @farm.mend(id, moisture).status() == 200
      return slipped
    }
  }

  reply = send(moisture)
  expect reply.status() is 200 | 201
  reply
}

fn RealFarm.wash(edit self, step: Step) {
  id = @farm.pick(@farm.add_place("tank", 500_000), 250_000).int_at("id")
  grams = 100_000 - 391 * Int(step.other)
  real = RealLot { id, grams, solids_mg: grams * 470 }
  _ = @enter(id, step, @meter.read(real, step.skew), sent => @farm.wash(id, grams, sent))
  @lots.push(real)
  @washed_grams += grams
}

fn RealFarm.move(self, at: Int) {
  expect @farm.move(@lots[at].id, @farm.new_bed()).status() == 200
}

fn RealFarm.read(edit self, at: Int, step: Step) {
  @lots[at].come_to(step.wetness)
  (id, moisture) = (@lots[at].id, @meter.read(@lots[at], step.skew))
  expected = grams_at(@farm.lot(id), moisture)
  _ = @enter(id, step, moisture, sent => @farm.read(id, sent))
  expect @farm.lot(id).int_at("grams") == expected
}

fn RealFarm.split(edit self, at: Int, step: Step, percent: Int) {
  @lots[at].come_to(step.wetness)
  var rest = @lots[at]
  if rest.grams < 10 { return }

  part = rest.take_off(rest.grams * percent / 100)
  (bed, moisture) = (@farm.new_bed(), @meter.read(part, step.skew))
  whole = grams_at(@farm.lot(rest.id), moisture)
  if part.grams >= whole {
    // The meter's error has made a remnant look lighter than the part.
    expect @farm.split(rest.id, part.grams, bed, moisture).text_at("code") == "too_heavy"
    return
  }

  id = @enter(rest.id, step, moisture, sent => @farm.split(rest.id, part.grams, bed, sent))
    .int_at("part.id")
  expect @farm.lot(id).int_at("grams") == part.grams
  expect @farm.lot(rest.id).int_at("grams") == whole - part.grams
  @lots[at] = rest
  @lots.push(RealLot { ..part, id, offsets: rest.offsets })
}

fn RealFarm.merge(edit self, at: Int, into: Int, step: Step) {
  @move(into)
  @read(at, step)
  @read(into, Step { ..step, skew: Skew.all[Int(step.other) % 3] })
  if @are_too_different([@lots[at], @lots[into]]) {
    expect @farm.merge(@lots[at].id, @lots[into].id).text_at("code") == "moisture_too_different"
    @wait_overnight()
    return @merge(at, into, step)
  }

  _ = @combine(at, into)
}

fn RealFarm.shown_units(self, id: Int) -> Int {
  json.decode<Percent>(@farm.lot(id).json_at("moisture")).units
}

fn RealFarm.moistures_in(self, lots: [RealLot]) -> List<Int> {
  lots.flat_map(real => {
    mean = @shown_units(real.id)
    real.offsets.map(offset => mean + offset)
  })
}

// Over several merges in a day, a rough meter's errors can add up to more than the ten points.
fn RealFarm.are_too_different(self, lots: [RealLot]) -> Bool {
  moistures = @moistures_in(lots).sorted()
  moistures[moistures.size - 1] - moistures[0] > 100
}

// Every lot is on a bed and alike, so at most one is left without a partner.
fn RealFarm.follow_suggestions(edit self, step: Step) {
  for at in 0..@lots.size {
    @move(at)
    @read(at, Step { ..step, skew: Skew.all[(at + Int(step.other)) % 3] })
  }

  if @are_too_different(@lots) {
    @wait_overnight()
    return @follow_suggestions(step)
  }

  suggested = @farm.get("suggestions")
  expect suggested.int_at("items.size") == @lots.size / 2
  for i in 0..suggested.int_at("items.size") {
    grams = @combine(
      @find(suggested.int_at("items.{i}.lot_id")),
      @find(suggested.int_at("items.{i}.into_lot_id")),
    )
    expect grams == suggested.int_at("items.{i}.grams")
  }
}

fn RealFarm.find(self, id: Int) -> Int {
  @lots.find_where(real => real.id == id) else panic("a suggested lot is still on its bed")
}

// Returns what the service says that they weigh together.
fn RealFarm.combine(edit self, at: Int, into: Int) -> Int {
  (source, target) = (@lots[at], @lots[into])
  total = @farm.lot(source.id).int_at("grams") + @farm.lot(target.id).int_at("grams")
  moistures = @moistures_in([source, target])
  expect @farm.merge(source.id, target.id).int_at("grams") == total
  expect @farm.lot(source.id).int_at("grams") == 0

  mean = @shown_units(target.id)
  @lots[into].offsets = moistures.map(moisture => moisture - mean)
  @lots[into].grams += source.grams
  @lots[into].solids_mg += source.solids_mg
  @lots[into].spilled_mg += source.spilled_mg
  @lots.remove(at)
  total
}

fn RealFarm.weigh_dry(edit self, at: Int, step: Step) {
  @move(at)
  @lots[at].come_to(step.wetness)
  (real, moisture) = (@lots[at], @meter.read(@lots[at], step.skew))
  before = @farm.lot(real.id)

  // A true weight is never refused.
  _ = @enter(real.id, step, moisture, sent => @farm.weigh_dry(real.id, real.grams, sent))
  dry = @farm.lot(real.id)
  missing = dry.int_at("missing_grams")

  // Nothing is missing but what was spilled, and all else that has gone is water.
  expect missing * real.solids_mg <= real.spilled_mg * real.grams
  expect dry.int_at("grams") == real.grams
  expect dry.int_at("water_lost_grams") == before.int_at("washed_grams") - real.grams - missing
  @lots.remove(at)
}
