import random
import server/row_ids { Id }
import ./access { Lots, Places }
import ./units { Grams, Moisture }

const today = Date { year: 2027, month: 3, day: 1 }

// Beds are planned for 450 g of beans from each kilogram of fruit, and ten days of drying.
fn usual() -> Learned { learning.learn([], [], [], 11) }

fn on_day(day: Int) -> Date { today.plus_days(day) else panic("that's a date") }

fn place(id: Int, kind: places.Kind, capacity_grams: Grams) -> Place {
  Place { id: Id<Places>(id), kind, name: "{id}", capacity_grams }
}

// A lot has its place's id.
fn fruit(tank_id: Int, grams: Weight, day: Int = 0) -> Stored {
  Stored {
    id: Id<Lots>(tank_id),
    lot: Lot {
      variety: "castillo",
      picked_on: on_day(day),
      stage: :fruit,
      place_id: tank_id,
      grams,
    },
  }
}

fn drying(bed_id: Int, moisture: Moisture, read_day: Int = 0) -> Stored {
  picked = fruit(bed_id, 1, -30)
  Stored {
    ..picked,
    lot: Lot {
      ..picked.lot,
      stage: :drying,
      moisture,
      read_on: on_day(read_day),
      laid_on: on_day(-29),
    },
  }
}

fn Projection.daily(self) -> List<Int> {
  @limits.map(limits => limits.sum(limit => Int(limit.grams)))
}

test "with no tank or no bed, nothing can be picked" {
  expect project([], [], usual(), today).daily().sum() == 0
  expect project([place(1, each(:tank, :bed), 1000)], [], usual(), today).daily().sum() == 0
}

test "the tank limits the first day, the beds the second, and then they have to clear" {
  farm = [place(1, :tank, 1000), place(2, :bed, 450), place(3, :bed, 90)]
  expect project(farm, [], usual(), today).daily()
    == [1000, 200, 0, 0, 0, 0, 0, 0, 0, 0, 0, 1000, 200, 0]
}

test "a bed counts for the fruit that's picked on the day that its lot is dry" {
  farm = [place(1, :tank, 1000), place(2, :bed, 450)]
  expect first_picking(farm, drying(2, 20)) == 6
  expect first_picking(farm, drying(2, 20, -2)) == 4
  expect first_picking(farm, drying(2, 11, -2)) == 0

  // This should have been dry days ago, but no reading says so.
  expect first_picking(farm, drying(2, 20, -9)) == 1
}

fn first_picking(farm: [Place], present: Stored) -> Int? {
  project(farm, [present], usual(), today).daily().find_where(grams => grams > 0)
}

test "today's fruit comes off the limit, and keeps its bed" {
  farm = [place(1, :tank, 2000), place(2, :tank, 1000), place(3, :bed, 450)]
  expect project(farm, [fruit(2, 300)], usual(), today).limits[0]
    == [TankLimit { tank_id: 2, grams: 700 }]
}

test "coffee that has no bed keeps its tank, and gets the next bed before new fruit does" {
  farm = [place(1, :tank, 1000), place(2, :tank, 1000), place(3, :bed, 450), place(4, :bed, 450)]
  lots = [fruit(1, 1000, -1), drying(3, 20), drying(4, 53)]
  projected = project(farm, lots, usual(), today)
  expect projected.late.map(held => held.grams) == [450] and projected.unplaced.is_empty()
  expect projected.dry_day(lots[0]) == 17
  expect projected.daily().find_where(grams => grams > 0) == 10
}

test "a lot has no dry day while some of it has no bed" {
  lots = [fruit(1, 1000)]
  expect project([place(1, :tank, 1000), place(2, :bed, 100)], lots, usual(), today)
      .dry_day(lots[0])
    is none
}

type Capacity = Int where 1 <= it <= 60
data SampleFarm { tanks: [Capacity; 3], beds: List<(Capacity, Moisture?)> }

fn SampleFarm.places(self) -> List<Place> {
  List.filled_by(3, i => place(i, :tank, @tanks[i]))
    + List.filled_by(@beds.size, i => place(10 + i, :bed, @beds[i].0))
}

fn SampleFarm.lots(self, picked: [Int]) -> List<Stored> {
  var lots = List<Stored>()
  for i, (_, moisture) in @beds {
    if moisture is some(read) { lots.push(drying(10 + i, read)) }
  }

  for i, grams in picked {
    if grams == 0 { continue }
    var stored = fruit(i, grams)
    stored.lot.tank_capacity_at_picking = @tanks[i]
    lots.push(stored)
  }

  lots
}

// Workers bring in part of the limit, ask again, and so on.
test "fruit that's picked within the limit always has a bed" (
  farm: SampleFarm,
  rounds: [[u8; 3]; 3],
) {
  var picked = [0, 0, 0]
  for shares in rounds {
    for limit in project(farm.places(), farm.lots(picked), usual(), today).limits[0] {
      picked[limit.tank_id] += limit.grams * (Int(shares[limit.tank_id]) % 4) / 3
      expect picked[limit.tank_id] <= farm.tanks[limit.tank_id]
    }

    expect project(farm.places(), farm.lots(picked), usual(), today).late.is_empty()
  }
}

// Some beds clear only tomorrow if their lots are dry, which few drawn moistures are.
test "fruit that's picked within the limit has a bed tomorrow, whenever it's washed" (
  tanks: [Capacity; 3],
  beds: List<(Capacity, Bool)>,
  shares: [u8; 3],
  washings: [(u8, Moisture)?; 3],
) {
  farm = SampleFarm {
    tanks,
    beds: beds.map(((capacity, is_used)) => (capacity, if is_used { some(11) } else { none })),
  }

  var picked = [0, 0, 0]
  for limit in project(farm.places(), farm.lots(picked), usual(), today).limits[0] {
    picked[limit.tank_id] = limit.grams - limit.grams * (Int(shares[limit.tank_id]) % 4) / 3
  }

  var lots = farm.lots(picked)
  for edit stored in lots {
    if stored.lot.stage == :fruit and washings[stored.id.value] is some((lighter, moisture)) {
      grams = max((stored.lot.grams * 45 + 99) / 100 - Int(lighter) % 4, 1)
      stored.lot = stored.lot.wash(grams, moisture, 1, today)
    }
  }

  expect project(farm.places(), lots, usual(), today).late.is_empty()

  // By the morning, the dry lots have been taken off.
  lots.retain(stored => stored.lot.stage != :drying)
  expect project(farm.places(), lots, usual(), on_day(1)).late.is_empty()
}

test "every gram that's picked or allowed is booked once, or waits" (
  farm: SampleFarm,
  loads: [u8; 3],
) {
  picked = List.filled_by(3, i => Int(loads[i]) % (farm.tanks[i] + 1))
  projected = project(farm.places(), farm.lots(picked), usual(), today)
  var expected = 0
  for day, limits in projected.limits {
    for tank_id in 0..3 {
      allowed = limits.sum(limit => if limit.tank_id == tank_id { Int(limit.grams) } else { 0 })
      grams = allowed + if day == 0 { picked[tank_id] } else { 0 }
      expect grams <= farm.tanks[tank_id]
      expected += (grams * 45 + 99) / 100
    }
  }

  booked = projected.beds.sum(bed => bed.stays.sum(stay => Int(stay.grams)))
  expect booked + projected.unplaced.sum(held => Int(held.grams)) == expected
}

// ## A crew

type Figure = Int where 0 <= it <= 100

// A tank's lot may be from today or yesterday, washed or not, and more than the beds hold.
data BusyFarm {
  farm: SampleFarm,
  loads: [u8; 3],
  are_overnight: [Bool; 3],
  washings: [Moisture?; 3],
}

fn BusyFarm.lots(self) -> List<Stored> {
  var lots = @farm.lots(List.filled_by(3, i => Int(@loads[i]) % (@farm.tanks[i] + 1)))
  for edit stored in lots {
    if stored.lot.stage != :fruit { continue }
    if @are_overnight[stored.id.value] { stored.lot.picked_on = on_day(-1) }
    if @washings[stored.id.value] is some(moisture) {
      stored.lot = stored.lot.wash(stored.lot.grams.ceil_div(2), moisture, 1, today)
    }
  }

  lots
}

fn BusyFarm.project_for(self, figures: [Figure?]) -> Projection {
  crew_left: List<Weight?> = figures.map(figure => figure.map(grams => Weight(grams)))
  project(@farm.places(), @lots(), usual(), today, crew_left)
}

fn by_tank(limits: [TankLimit]) -> List<Int> {
  List.filled_by(3, id => limits.sum(limit => if limit.tank_id == id { limit.grams } else { 0 }))
}

test "tanks keep their limits in order: today's fruit, then the largest, then the first added" (
  busy: BusyFarm,
  figures: [Figure?; 14],
) {
  projected = busy.project_for(figures)
  begun = busy.lots().filter(stored => stored.lot.picked_on == today).map(stored => stored.id.value)
  for day, figure in figures {
    var without = copy figures[..=day]
    without[day] = none
    var expected = by_tank(busy.project_for(without).limits[day])
    if figure is some(most) {
      var left = Int(most)
      for id in [0, 1, 2].sorted_by(
        id => (day > 0 or not begun.has(id), -busy.farm.tanks[id], id)
      ) {
        expected[id] = min(expected[id], left)
        left -= expected[id]
      }
    }

    expect by_tank(projected.limits[day]) == expected
  }
}

test "a tank that holds today's fruit keeps its limit, but doesn't gain a larger tank's bed" {
  farm = [place(1, :tank, 2000), place(2, :tank, 1000), place(3, :bed, 450), place(4, :bed, 90)]
  expect project(farm, [fruit(2, 100)], usual(), today, [500]).limits[0]
    == [TankLimit { tank_id: 1, grams: 400 }, TankLimit { tank_id: 2, grams: 100 }]
}

// The days on which some of this lot goes onto a bed.
fn Projection.laying_days(self, stored: Stored) -> Set<Int> {
  stays =
    @beds.flat_map(bed => bed.stays).filter(stay => stay.batch.lot_id == some(stored.id.value))
  Set.of(stays.map(stay => stay.first_day))
}

test "no crew makes coffee that's already picked wait longer" (
  busy: BusyFarm,
  figures: [Figure?; 14],
) {
  with_crew = busy.project_for(figures)
  without = project(busy.farm.places(), busy.lots(), usual(), today)
  expect with_crew.late == without.late and with_crew.unplaced == without.unplaced
  for stored in busy.lots() {
    expect with_crew.laying_days(stored) == without.laying_days(stored)
    expect with_crew.dry_day(stored) == without.dry_day(stored)
  }
}

test "a crew that picks within the limit never passes its figure, and always has a bed" (
  farm: SampleFarm,
  figure: Figure,
  rounds: [[u8; 3]; 3],
) {
  var picked = [0, 0, 0]
  for shares in rounds {
    left = figure - picked.sum()
    for limit in project(farm.places(), farm.lots(picked), usual(), today, [left]).limits[0] {
      picked[limit.tank_id] += limit.grams * (Int(shares[limit.tank_id]) % 4) / 3
    }

    expect picked.sum() <= figure
    expect project(farm.places(), farm.lots(picked), usual(), today, [0]).late.is_empty()
  }
}

// ## Picked coffee keeps its beds

// Each bed is empty, or has a lot that's dry today or tomorrow.
type Use = empty | due_today | due_tomorrow

// A farm that does as its plan says. Its beans dry in two days, so its beds soon come round again.
type PlanFollower {
  farm: List<Place>,
  lots: List<Stored> = [],
  day: Int = 0,
  cleared: List<Int> = [],
}

fn PlanFollower.new(tanks: [Int], beds: [(Int, Use)]) -> PlanFollower {
  var follower = PlanFollower {
    farm: List.filled_by(tanks.size, i => place(i, :tank, tanks[i]))
      + List.filled_by(beds.size, i => place(100 + i, :bed, beds[i].0)),
  }

  for i, (_, use) in beds {
    if use != :empty {
      follower.lots.push(drying(100 + i, 53, if use == :due_today { -2 } else { -1 }))
    }
  }

  follower
}

fn PlanFollower.plan(self) -> Projection {
  pace = learning.Drying { days: 2, start: 53, end: 11 }
  learned = learning.learn([], [], [pace, pace, pace], 11)
  project(@farm, @lots, learned, on_day(@day), [none], @cleared)
}

fn PlanFollower.find(self, place_id: Int) -> Int? {
  @lots.find_where(stored => stored.id.value == place_id)
}

fn PlanFollower.pick(edit self, tank_id: Int, grams: Int) {
  at = @find(tank_id)
  present = at.map(found => @lots.remove(found).lot)
  picked = lot.pick(present, "castillo", grams, @farm[tank_id], on_day(@day))
  @lots.push(Stored { id: Id<Lots>(tank_id), lot: picked })
}

// Picks this many quarters of each tank's limit, once its overnight beans have been laid.
fn PlanFollower.pick_limits(edit self, quarters: fn() -> Int) {
  for limit in @plan().limits[0] {
    grams = limit.grams * quarters() / 4
    if grams == 0 { continue }
    for (bed_id, stay) in @layings() {
      if stay.batch.tank_id == limit.tank_id { @lay(bed_id, stay) }
    }

    @pick(limit.tank_id, grams)
  }
}

fn PlanFollower.wash(edit self, at: Int, lighter_by: Int, moisture: Moisture) {
  held = @lots[at].lot
  if held.stage != :fruit { return }
  grams = max((held.grams * 45).ceil_div(100) - lighter_by, 1)
  @lots[at].lot = held.wash(grams, moisture, 1, on_day(@day))
}

// The beds that the plan fills today, and what it puts on each.
fn PlanFollower.layings(self) -> List<(Int, booking.Stay)> {
  @plan().beds.filter_map(bed => {
    stay = try bed.stays.first_where(stay => stay.first_day == 0)
    (bed.id, stay)
  })
}

fn PlanFollower.lay(edit self, bed_id: Int, stay: booking.Stay) {
  at = @find(stay.batch.tank_id) else panic("a stay's beans are in their tank")
  @wash(at, 0, 53)
  var laid = drying(bed_id, @lots[at].lot.beans().moisture, @day)
  laid.lot.grams = stay.grams
  @lots[at].lot.grams -= stay.grams
  if @lots[at].lot.grams == 0 { @lots.remove(at) }
  @lots.push(laid)
}

// Takes a lot out of its tank or off its bed, as a dry weighing or a discard does.
fn PlanFollower.clear(edit self, place_id: Int) {
  @lots.remove(@find(place_id) else return)
  @cleared.retain(id => id != place_id)
  @cleared.insert(0, place_id)
}

// Does the rest of the day's work as the plan says.
fn PlanFollower.end_day(edit self) {
  for (bed_id, stay) in @layings() { @lay(bed_id, stay) }
  for bed in @plan().beds {
    if bed.clear_day == 1 { @clear(bed.id) }
  }

  @day += 1
  @cleared.clear()
}

test "discarding beans that were dry in their tank leaves today's fruit its bed" {
  var follower = PlanFollower.new([400, 300, 500], [(180, :empty), (50, :empty), (50, :empty)])
  follower.pick(0, 400)
  follower.pick(1, 220)
  follower.wash(0, 0, 11)
  follower.day += 1
  follower.pick_limits(() => 4)
  expect follower.plan().late.is_empty()

  follower.clear(0)
  expect follower.plan().late.is_empty()
}

type Work = pick | wash | lay | clear | resize | end_day

// The plan is tight only after a full limit and on uneven beds, which few drawn lists would give.
test "following the plan, clearing a place or resizing a tank never leaves coffee short of beds" (
  seed: u64,
) {
  var rng = random.new(seed)
  tanks = List.filled_by(2 + rng.below(4), _ => 1 + rng.below(400))
  beds = List.filled_by(2 + rng.below(20), _ => {
    (1 + rng.below(if rng.below(3) == 0 { 200 } else { 50 }), Use.all[rng.below(3)])
  })

  var follower = PlanFollower.new(tanks, beds)
  for _ in 0..60 {
    match Work.all[rng.below(Work.all.size)] {
      :pick => follower.pick_limits(() => min(rng.below(8), 4))
      :wash => if not follower.lots.is_empty() {
        follower.wash(
          rng.below(follower.lots.size),
          rng.below(20),
          if rng.below(2) == 0 { 53 } else { 11 },
        )
      }
      :lay => if rng.choice(follower.layings()) is some((bed_id, stay)) {
        follower.lay(bed_id, stay)
      }
      :clear => for _ in 0..3 {
        follower.clear(follower.farm[rng.below(follower.farm.size)].id.value)
        expect follower.plan().late.is_empty()
      }
      :resize => {
        at = rng.below(tanks.size)
        held = follower.find(at).map(found => follower.lots[found].lot.grams) else 0
        follower.farm[at].capacity_grams = max(1 + rng.below(400), held)
      }
      :end_day => {
        follower.pick_limits(() => min(rng.below(8), 4))
        follower.end_day()
      }
    }

    expect follower.plan().late.is_empty()
  }
}
