// A lot of coffee, and what may be done with it. Nothing here reads the database or the clock.
import error
import json { Json }
import sql { Row }
import time { Date }
import unicode
import ./beans { Weight }
import ./places { Place }
import ./units { Grams }

pub type Stage = fruit | washed | drying | dry | merged | discarded
pub Stage is Json
pub Stage is Row

pub data Lot is Row {
  variety: Text,
  picked_on: Date,
  stage: Stage,
  place_id: Int?,  // its tank or bed, until it's dry
  grams: Weight,
}

fn check_holds(place: Place, kind: places.Kind, grams: Int) {
  if place.kind != kind {
    fail error.conflict("That has to be a {kind}.", code: "wrong_place")
  }

  if grams > place.capacity_grams {
    fail error.conflict(
      "That would be {grams} g, and it holds {place.capacity_grams} g.",
      code: "over_capacity",
    )
  }
}

// Returns the lot that a tank holds once this fruit is in it. `present` is what it held before.
pub fn pick(present: Lot?, variety: Str, grams: Grams, tank: Place, today: Date) -> Lot {
  claim if succeeds {
    result.grams == (present?.grams else 0) + grams and result.grams <= tank.capacity_grams
  }

  claim if succeeds and present is some(before) {
    before.stage == :fruit and before.variety == result.variety
  }

  // Varieties are kept in one spelling, so that "Castillo " matches "castillo".
  key = unicode.name_key(variety)
  if present is some(lot) and not (lot.is_fruit_of(today) and lot.variety == key) {
    fail error.conflict(
      "Fruit can only join the same day's fruit of the same variety.",
      code: "place_in_use",
    )
  }

  total = (present?.grams else 0) + grams
  check_holds(tank, :tank, total)
  Lot { variety: key, picked_on: today, stage: :fruit, place_id: tank.id.value, grams: total }
}

pub fn Lot.is_fruit_of(self, day: Date) -> Bool { @stage == :fruit and @picked_on == day }

fn Lot.check_stage(self, allowed: [Stage]) {
  if not allowed.has(@stage) {
    fail error.conflict("That can't be done to a lot whose stage is {@stage}.", code: "wrong_stage")
  }
}

// Writes off a lot that has spoiled, or was recorded wrongly.
pub fn Lot.discard(self) -> Lot {
  @check_stage([:fruit, :washed, :drying, :dry])
  Lot { ..self, stage: :discarded, place_id: none }
}
