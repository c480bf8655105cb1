// Two farms do the same work. One enters each moisture rightly, and the other slips and mends it
// later. After each step, nothing but their histories may tell them apart.
import keys
import server/scenarios { Reply }
import ./scenes { TestFarm, add_farm, add_outlying_lots, skip_days, with_server }
import ./units { Percent }

with scenarios
with Keys, keys.KeyChecks = scenes.test_keys()

// These lie on both sides of each limit on what a farm learns from.
table Wetness | percent: Percent {
  washed      | 53
  damp        | 35
  skin_dry    | 20.7
  dry         | 11
  parched     | 0
  soaked      | 80
}

// A lot that's merged with one like this is left uneven, which shows in the suggestions.
fn Wetness.nearby(self) -> Percent {
  if self == :soaked { 79.6 } else { @percent + 0.4 }
}

type Work = wash | read | split | weigh_dry

type Meanwhile =
  | move
  | move_part
  | next_day
  | change_meter
  | mend_wrongly(Wetness)
  | merge_others
  | discard_other

type Afterward = merge_away | take_in | discard
type Delay = List<Meanwhile> where it.size <= 4

data Step {
  work: Work,
  lot: u8,
  right: Wetness,
  slip: Wetness,
  delay: Delay,
  is_mended_from_part: Bool,
  afterward: Afterward?,
}

// `lots` are those that are in a tank or on a bed.
type Twin { farm: TestFarm, lots: List<Int> = [] }

test "a farm that mends its slips ends up like one that made none" (steps: [Step; 6]) {
  set_time_limit(10m)
  with_server(() => {
    var careful = Twin { farm: add_farm("loma") }, hasty = Twin { farm: add_farm("vega") }
    add_outlying_lots([careful.farm, hasty.farm])
    for number, step in steps {
      (id, slipped) = hasty.enter(step, step.slip)
      (_, expected) = careful.enter(step, step.right)
      if slipped.status() == 409 {
        // A slip that's refused leaves nothing to mend.
        expect hasty.enter(step, step.right).1.status() == expected.status()
      } else if expected.status() == 409 {
        before = hasty.shown()
        expect hasty.farm.mend(id, step.right.percent).body == expected.body
        expect hasty.shown() == before
        return  // Only one farm has done this step.
      } else {
        (ids, careful_ids) = (lots_in(slipped), lots_in(expected))
        chosen = if step.is_mended_from_part { ids.1 } else { ids.0 }
        for meanwhile in step.delay {
          match meanwhile {
            :move => expect hasty.move(ids.0) == careful.move(careful_ids.0)
            :move_part => expect hasty.move(ids.1) == careful.move(careful_ids.1)
            :next_day => skip_days(1)
            :change_meter => for farm in [hasty.farm, careful.farm] {
              farm.set("meter_error", Percent(number * 2))
            }
            :mend_wrongly(wetness) => _ = hasty.farm.mend(chosen, wetness.percent)
            :merge_others =>
              expect hasty.merge_others(ids, step) == careful.merge_others(careful_ids, step)
            :discard_other => {
              hasty.discard(hasty.other_than([ids.0, ids.1], step))
              careful.discard(careful.other_than([careful_ids.0, careful_ids.1], step))
            }
          }
        }

        expect hasty.farm.mend(chosen, step.right.percent).status() == 200

        if step.afterward is some(afterward) {
          careful_chosen = if step.is_mended_from_part { careful_ids.1 } else { careful_ids.0 }
          code = hasty.finish(chosen, afterward, step)
          expect careful.finish(careful_chosen, afterward, step) == code

          // Only one farm tries to mend again, so any trace of that would show.
          if code is none { hasty.fail_to_mend([ids.0, ids.1], step.slip) }
        }
      }

      expect hasty.shown() == careful.shown()
    }
  })
}

// Does the step's work with this moisture. Returns the lot that it was done to, and the reply.
fn Twin.enter(edit self, step: Step, wetness: Wetness) -> (Int, Reply) {
  work: Work = if @lots.is_empty() { :wash } else { step.work }
  if work == :wash {
    @lots.push(@farm.pick(@farm.add_place("tank", 500_000), 250_000).int_at("id"))
  }

  at = if work == :wash { @lots.size - 1 } else { Int(step.lot) % @lots.size }
  id = @lots[at]
  half = if work == :wash { 0 } else { @farm.lot(id).int_at("washed_grams") / 2 + 1 }
  reply = match work {
    :wash => @farm.wash(id, 100_000, wetness.percent)
    :read => @farm.read(id, wetness.percent)
    :split => {
      bed = @farm.new_bed()
      parts = @farm.split(id, half, bed, wetness.percent)
      if parts.status() == 409 { _ = @farm.farmer.delete("{@farm.path}/places/{bed}") }
      parts
    }
    :weigh_dry => {
      if @farm.lot(id).text_at("stage") == "washed" { _ = @move(id) }
      @farm.weigh_dry(id, half, wetness.percent)
    }
  }

  if reply.status() == 201 { @lots.push(reply.int_at("part.id")) }
  if reply.status() == 200 and work == :weigh_dry { @lots.remove(at) }
  (id, reply)
}

// Merges or discards this lot. Returns the code if that's refused, as when its reading is too old.
fn Twin.finish(edit self, id: Int, afterward: Afterward, step: Step) -> Text? {
  if afterward == :discard {
    @discard(id)
    return none
  }

  other = @other_than([id], step)
  expect @farm.read(other, step.right.nearby()).status() == 200
  if afterward == :merge_away { @merge(id, other) } else { @merge(other, id) }
}

// Once a reading's lot is merged or discarded, neither it nor the other lot of its split is mended.
fn Twin.fail_to_mend(self, ids: [Int], wetness: Wetness) {
  for id in ids {
    expected = if @lots.has(id) { "too_late" } else { "wrong_stage" }
    expect @farm.mend(id, wetness.percent).text_at("code") == expected
  }
}

fn Twin.merge_others(edit self, busy: (Int, Int), step: Step) -> Text? {
  first = @other_than([busy.0, busy.1], step)
  second = @other_than([busy.0, busy.1, first], step)
  expect @farm.read(first, step.right.percent).status() == 200
  expect @farm.read(second, step.right.nearby()).status() == 200
  @merge(first, second)
}

fn Twin.merge(edit self, id: Int, into: Int) -> Text? {
  _ = @move(into)
  reply = @farm.merge(id, into)
  if reply.status() != 200 { return reply.text_at("code") }
  @lots.retain(kept => kept != id)
  none
}

fn Twin.discard(edit self, id: Int) {
  expect @farm.discard(id).status() == 200
  @lots.retain(kept => kept != id)
}

// Returns one of the other lots. If there's none, it washes one.
fn Twin.other_than(edit self, busy: [Int], step: Step) -> Int {
  others = @lots.filter(id => not busy.has(id))
  if others.is_empty() { return @enter(Step { ..step, work: :wash }, :washed).0 }
  others[Int(step.lot) % others.size]
}

fn Twin.move(self, id: Int) -> Int { @farm.move(id, @farm.new_bed()).status() }

// Returns the rest and the part of a split, or else the one lot twice.
fn lots_in(reply: Reply) -> (Int, Int) {
  if reply.status() == 201 { return (reply.int_at("rest.id"), reply.int_at("part.id")) }
  (reply.int_at("id"), reply.int_at("id"))
}

// All that the farm is told about its coffee, with the ids left out.
fn Twin.shown(self) -> List<Text> {
  ["lots", "learned", "plan", "forecast", "suggestions"].map(page => {
    reply = @farm.get("{page}")
    expect reply.status() == 200
    reply.body.split_text(`id":`).map(piece => "{piece[piece.skip(0, digits)..]}").join(`id":`)
  })
}

const digits = ascii_set("0123456789")
