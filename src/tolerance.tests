// The tolerance covers all the beans in a lot, and not just its mean moisture.
import json
import keys
import tasks
import server/scenarios
import ./scenes { TestFarm, add_farm, refused, roomy_bed_grams, run_sql, skip_days, with_server }
import ./units { Percent }

with scenarios
with Keys, keys.KeyChecks = scenes.test_keys()

// Lays 20 kg on a bed of its own for each moisture, and reads it. Returns the lots' ids.
fn lots_read_at(farm: TestFarm, moistures: [Percent], bed_grams: Int = 100_000) -> List<Int> {
  tank = farm.add_place("tank", 2_000_000)
  moistures.map(moisture => {
    id = farm.lay(tank, farm.add_place("bed", bed_grams), 20_000)
    expect farm.read(id, moisture).status() == 200
    id
  })
}

// Returns a new farm, and three of its lots: one that has beans at 11% and 12%, one at 12.5%, and
// one at 11.5%.
fn after_one_merge() -> (TestFarm, Int, Int, Int) {
  farm = add_farm("loma")
  ids = lots_read_at(farm, [11, 12, 12.5, 11.5])
  expect ids.map(id => farm.lot(id).int_at("grams")) == [10_562, 10_682, 10_743, 10_621]
  mixed = farm.merge(ids[0], ids[1])
  expect mixed.int_at("grams") == 21_244 and mixed.json_at("moisture") == "11.5"
  (farm, ids[1], ids[2], ids[3])
}

// Expects a merge to be refused, to say how far apart the beans are, and to change nothing.
fn expect_too_different(farm: TestFarm, id: Int, into: Int, gap: Percent) {
  reply = refused(() => farm.merge(id, into))
  expect reply.text_at("code") == "moisture_too_different"
  expect reply.text_at("error").contains(" {gap} points apart")
}

test "a second merge is held to the driest and wettest beans of the first" {
  with_server(() => {
    (farm, mixed, wetter, between) = after_one_merge()
    expect_too_different(farm, wetter, mixed, 1.5)
    expect_too_different(farm, mixed, wetter, 1.5)

    merged = farm.merge(between, mixed)
    expect merged.int_at("grams") == 31_865 and merged.json_at("moisture") == "11.5"
  })
}

test "a suggestion's gap is from the driest beans to the wettest" {
  with_server(() => {
    (farm, mixed, wetter, between) = after_one_merge()
    _ = farm.discard(between)
    expect farm.get("suggestions").int_at("items.size") == 0

    farm.set("moisture_tolerance", 1.5)
    suggested = farm.get("suggestions")
    expect suggested.int_at("items.size") == 1
    expect suggested.int_at("items.0.lot_id") == mixed
    expect suggested.int_at("items.0.into_lot_id") == wetter
    expect suggested.json_at("items.0.moisture_gap") == "1.5"
    expect suggested.int_at("items.0.grams") == 31_987
  })
}

test "another reading that day moves both ends, and a mend moves them back" {
  is_mended = each(false, true)
  with_server(() => {
    (farm, mixed, wetter, _) = after_one_merge()
    _ = farm.read(mixed, 11.5)
    expect_too_different(farm, wetter, mixed, 1.5)

    _ = farm.read(mixed, 12)
    if is_mended {
      expect farm.mend(mixed, 11.5).status() == 200
      expect_too_different(farm, wetter, mixed, 1.5)
    } else {
      expect farm.merge(wetter, mixed).int_at("grams") == 32_108
    }
  })
}

test "a slip at either end of the meter's range leaves the lot's own as it was" {
  slip: Percent = each(0, 80)
  with_server(() => {
    (farm, mixed, wetter, _) = after_one_merge()
    _ = farm.read(mixed, slip)
    expect_too_different(farm, wetter, mixed, if slip == 0 { 13 } else { 68 })
    _ = farm.read(mixed, 11.5)
    expect_too_different(farm, wetter, mixed, 1.5)
  })
}

test "both lots of a split keep the driest and wettest beans" {
  with_server(() => {
    (farm, mixed, wetter, _) = after_one_merge()
    part = farm.split(mixed, 5_000, farm.add_place("bed", 100_000), 11.5).int_at("part.id")
    for id in [part, mixed] {
      expect_too_different(farm, wetter, id, 1.5)
      expect_too_different(farm, id, wetter, 1.5)
    }
  })
}

test "beans even out overnight" {
  with_server(() => {
    (farm, mixed, wetter, _) = after_one_merge()
    skip_days(1)
    _ = farm.read(mixed, 11.5)
    _ = farm.read(wetter, 12.5)
    merged = farm.merge(wetter, mixed)
    expect merged.int_at("grams") == 31_987 and merged.json_at("moisture") == "11.8"
  })
}

test "when a drier and a wetter lot are merged into a third at once, only one joins it" {
  with_server(() => {
    farm = add_farm("loma")
    ids = lots_read_at(farm, [11, 12.5, 12])
    expect tasks.map_index(2, i => farm.merge(ids[i], ids[2]).status()).sorted() == [200, 409]
  })
}

test "a lot that was merged and read before its ends were kept counts as even" {
  with_server(() => {
    (farm, mixed, wetter, _) = after_one_merge()
    _ = farm.read(mixed, 20)
    run_sql("update lot set drier_by = default, wetter_by = default")
    run_sql("update event set reading = reading #- '\{before,drier_by}'")
    run_sql("update event set reading = reading #- '\{before,wetter_by}'")

    expect farm.mend(mixed, 11.5).status() == 200
    expect farm.merge(wetter, mixed).int_at("grams") == 31_987
  })
}

// ## Any series of work

// These are in tenths of a point. There are few, so that lots are often just at the tolerance.
type Level = Int where 0 <= it <= 4
fn tenths(level: Level) -> Int { 110 + 5 * level }

// A reading, and the slip that's entered first and then mended.
data Entry { level: Level, slip: Level? }

type Work = nothing | read(Entry) | split(Entry) | move | next_day | change_tolerance(Level)

// Each step's work is followed by a merge, which shows what the work left of the lot's range.
data Step { work: Work, other: u8, is_merged_away: Bool }

// `beans` has a moisture for each lot that has gone into this one since it was last even.
data Pile { id: Int, beans: List<Int>, is_read_today: Bool = true }

type Yard { farm: TestFarm, piles: List<Pile>, tolerance: Int = 10 }

test "lots are merged, and suggested, just when all of their beans are within the tolerance" (
  levels: [Level; 8],
  steps: [Step; 6],
) {
  set_time_limit(10m)
  with_server(() => {
    farm = add_farm("loma")
    ids = lots_read_at(farm, levels.map(level => Percent.units(tenths(level))), roomy_bed_grams)
    piles = List.filled_by(ids.size, i => Pile { id: ids[i], beans: [tenths(levels[i])] })
    var yard = Yard { farm, piles }

    // The work is done to a lot that has just been merged, if there is one.
    var latest = ids[0]
    for step in steps {
      yard.work(latest, step.work)
      latest = yard.merge_either_way(latest, step)
    }

    for id in yard.piles.map(pile => pile.id) { yard.read_if_stale(id) }
    while yard.follow_suggestions() {}
  })
}

fn Yard.work(edit self, id: Int, work: Work) {
  farm = copy @farm
  match work {
    :nothing => {}
    :read(entry) => @enter(id, entry, sent => expect farm.read(id, sent).status() == 200)
    :split(entry) => {
      (bed, grams) = (farm.new_bed(), farm.lot(id).int_at("grams") / 3)
      var part = 0
      @enter(id, entry, sent => part = farm.split(id, grams, bed, sent).int_at("part.id"))
      @piles.push(Pile { ..@piles[@find(id)], id: part })
    }
    :move => expect farm.move(id, farm.new_bed()).status() == 200
    :next_day => {
      skip_days(1)
      for edit pile in @piles { pile.is_read_today = false }
    }
    :change_tolerance(level) => {
      @tolerance = 5 * level
      farm.set("moisture_tolerance", Percent.units(@tolerance))
    }
  }
}

fn Yard.find(self, id: Int) -> Int {
  @piles.find_where(pile => pile.id == id) else panic("that lot is still on its bed")
}

fn Yard.shown_tenths(self, id: Int) -> Int {
  json.decode<Percent>(@farm.lot(id).json_at("moisture")).units
}

fn Yard.enter(edit self, id: Int, entry: Entry, send: fn(Percent)) {
  (shown, right) = (@shown_tenths(id), tenths(entry.level))
  send(Percent.units(tenths(entry.slip else entry.level)))
  if entry.slip is not none { expect @farm.mend(id, Percent.units(right)).status() == 200 }

  edit pile = @piles[@find(id)]
  pile.beans = if pile.is_read_today {
    pile.beans.map(each => each + right - shown)
  } else {
    [right]
  }

  pile.is_read_today = true
}

fn Yard.read_if_stale(edit self, id: Int) {
  if @piles[@find(id)].is_read_today { return }
  shown = @shown_tenths(id)
  expect @farm.read(id, Percent.units(shown)).status() == 200
  @piles[@find(id)] = Pile { id, beans: [shown] }
}

fn Yard.gap(self, first: Int, second: Int) -> Int {
  beans = (@piles[@find(first)].beans + @piles[@find(second)].beans).sorted()
  beans[beans.size - 1] - beans[0]
}

// Tries this lot with another, and returns the lot that has its beans afterward.
fn Yard.merge_either_way(edit self, id: Int, step: Step) -> Int {
  others = @piles.map(pile => pile.id).filter(other => other != id)
  other = others[Int(step.other) % others.size]
  @read_if_stale(id)
  @read_if_stale(other)
  if @gap(id, other) > @tolerance {
    expect_too_different(@farm, id, other, Percent.units(@gap(id, other)))
    return id
  }

  if step.is_merged_away { @merge(id, other) } else { @merge(other, id) }
}

fn Yard.merge(edit self, id: Int, into: Int) -> Int {
  expect @farm.merge(id, into).status() == 200
  source = @piles.remove(@find(id))
  @piles[@find(into)].beans += source.beans
  into
}

// Returns whether there were any. Each has to be with the nearest lot that's still without a
// partner.
fn Yard.follow_suggestions(edit self) -> Bool {
  suggested = @farm.get("suggestions")
  var unpaired = @piles.map(pile => pile.id)
  for i in 0..suggested.int_at("items.size") {
    (id, into) = (suggested.int_at("items.{i}.lot_id"), suggested.int_at("items.{i}.into_lot_id"))
    gap = @gap(id, into)
    expect gap <= @tolerance
    expect suggested.json_at("items.{i}.moisture_gap") == "{Percent.units(gap)}"
    unpaired.retain(other => other != id and other != into)
    expect unpaired.all(other => @gap(id, other) >= gap)
    _ = @merge(id, into)
  }

  for i, id in unpaired {
    expect unpaired[..i].all(other => @gap(id, other) > @tolerance)
  }

  suggested.int_at("items.size") > 0
}
