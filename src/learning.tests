fn washing(per_kg: Int) -> Washing { Washing { fruit_grams: 1000, grams: per_kg, moisture: 50 } }
fn drying(days: Int) -> Drying { Drying { days, start: 53, end: 11 } }

test "a new farm gets the usual figures" {
  learned = learn([], [], [], 11)
  expect learned.dry_grams_of_fruit(1_000_000) == 211_235
  expect learned.days_to_dry(53) == 10 and learned.days_to_dry(11) == 0
}

test "the last few points take the longest" {
  learned = learn([], [], [], 11)
  expect learned.days_to_dry(20) == 6 and learned.days_to_dry(11.1) == 1
}

test "one odd lot doesn't set the figures, but beds are planned for the heaviest" {
  outturns = [980, 500, 990].map(grams => Outturn { expected_grams: 1000, grams })
  learned = learn([380, 900, 390].map(washing), outturns, [7, 40, 6].map(drying), 11)
  expect learned.washed_per_kg == 390 and learned.heaviest_per_kg == 900
  expect learned.washed_moisture == 50 and learned.days_to_dry(53) == 7
  expect learned.dry_grams_of_beans(89_000, 50) == 49_000
}

test "light washings raise the limit only once there are three" {
  expect learn([100, 100].map(washing), [], [], 11).heaviest_per_kg == 450
  expect learn([100, 100, 100].map(washing), [], [], 11).heaviest_per_kg == 100
}

test "wetter beans never dry sooner" (a: Moisture, b: Moisture, target: TargetMoisture, days: u16) {
  lot = Drying { days: Int(days) + 1, start: least_start, end: most_end }
  learned = learn([], [], List.filled(each(1, 3), lot), target)
  if a <= b { expect learned.days_to_dry(a) <= learned.days_to_dry(b) }
  expect (learned.days_to_dry(a) == 0) == (a <= target)
}

type Days = Int where 1 <= it <= 30
type Start = Moisture where it >= least_start
type End = Moisture where it <= most_end

// The days from `moisture` to the target at this lot's pace, which is all that three like it show.
fn days_at_pace_of(lot: Drying, moisture: Moisture, target: TargetMoisture) -> Int {
  learn([], [], [lot, lot, lot], target).days_to_dry(moisture)
}

test "drying takes the longest of the usual pace and two lots', and the median of more" (
  lots: [(Days, Start, End); 5],
  moisture: Moisture,
  target: TargetMoisture,
) {
  dryings = dryings_of(lots)
  for count in 0..=dryings.size {
    // A target under 11% also gets as long as any higher one would.
    times = targets.filter(other => target <= other <= max(target, 11)).map(other => {
      usual = Pace { target: other, typical: drying(10) }.days_to_dry(moisture)
      shown = dryings[..count]
        .map(typical => Pace { target: other, typical }.days_to_dry(moisture))
        .sorted()
      if count < 3 { max(shown.last() else usual, usual) } else { shown[count / 2] }
    })

    expect learn([], [], dryings[..count], target).days_to_dry(moisture) == times.max()
  }
}

// ## The target

const targets: List<TargetMoisture> = List.filled_by(51, tenths => Percent.units(90 + tenths))

fn dryings_of(lots: [(Days, Start, End)]) -> List<Drying> {
  lots.map(((days, start, end)) => Drying { days, start, end })
}

test "a higher target never gives the same beans longer" (
  lots: [(Days, Start, End); 5],
  moisture: Moisture,
) {
  dryings = dryings_of(lots[..each(0..=5)])
  days = targets.map(target => learn([], [], dryings, target).days_to_dry(moisture))
  expect days.reversed().is_sorted()
}

test "a lot that went under the target counts as reaching it, unless a higher one would take longer" {
  some_targets: List<TargetMoisture> = [9, 10, 11, 12]
  times = some_targets.map(target => {
    (
      days_at_pace_of(Drying { days: 10, start: 53, end: 10 }, 53, target),
      days_at_pace_of(Drying { days: 10, start: 30, end: 9 }, 53, target),
    )
  })

  // By its own pace alone, the second would give a target of 9 only 13 days.
  expect times == [(13, 14), (10, 14), (10, 14), (9, 13)]
}

fn excess(moisture: Percent) -> F64 { F64(moisture.units - 80) }

// Follows beans a day at a time. Each day leaves the same share of their moisture above 8% as it
// did of this lot's, down to 11%. `slack` makes them that much wetter and slower.
fn days_on_curve(lot: Drying, moisture: Moisture, target: TargetMoisture, slack: F64) -> Int {
  share = (excess(max(lot.end, 11)) / excess(lot.start)).pow((1.0 - slack) / F64(lot.days))
  var left = excess(moisture) * (1.0 + slack), days = 0
  while left > excess(target) {
    left *= share
    days += 1
  }

  days
}

test "beans follow one curve whatever the target, and are dry when they reach it" (
  drawn: (Days, Start, End),
  moisture: Moisture,
) {
  lot = each(usual_drying, dryings_of([drawn])[0])
  for target in targets {
    // A target under 11% has its own pace for a lot that went under 11% too.
    if target < 11 and lot.end < 11 { continue }

    // The service works in thousandths, so it may be a day out where the beans only just get there.
    expect days_on_curve(lot, moisture, target, -0.001)
      <= days_at_pace_of(lot, moisture, target)
      <= days_on_curve(lot, moisture, target, 0.001)
  }
}
