# Notes

## Open questions
- A target of 11 or less is to give the times that it always has, and a higher target is never to give
  a longer one. Those clash if a farm's lots were dried to under 11%, and the beans are wetter than
  those were when laid. After lots that went from 30% to 9% in ten days, beans at 53% would get 13 days
  for a target of 9, but 14 for a target of 11. Rule 18 wins there, so the lower target gets 14 days
  too, and a target of 11 is left alone. Should the higher target's time be shortened instead?

## Rules that must always hold
1. Lots are combined only if their variety matches and their moisture is within the farm's tolerance.
   No series of merges in one day puts together beans that are further apart than that.
2. Splits and merges preserve weight to the gram.
3. Lost water is never reported as missing coffee.
4. The picking limit never overloads a tank or a bed in the projection.
5. No tank or bed is given two lots, or more than it holds, even when workers record at once.
6. Nobody sees or changes another farm's records, and only a farmer changes how the farm is set up.
7. A mended slip leaves everything as if it had never been made.
8. A true dry weight is never refused.
9. A meter's error in a small remnant isn't learned as the farm's shrinkage.
10. A farm's first two dry lots never make a bed clear sooner than the usual pace, or change another
    lot's forecast weight.
11. A day's limit never asks the crew for more than it has left to pick that day.
12. A farm that has set no crew is limited only by its tanks and beds.
13. No crew setting changes the forecast, or makes coffee that's already picked wait longer.
14. Changing a place never moves a lot, or changes its weight, moisture or history.
15. Only a farmer changes a place, and only on their own farm.
16. While the learned figures are the same, clearing a bed or changing a tank's size never leaves
    coffee short of beds when none was.
17. A request that asks to discard only part of a lot discards nothing.
18. A higher target moisture never gives the same beans a longer drying time.

## Other rules
- A tank or a bed holds one lot, which is why combining lots makes room.
- The washed weight needs a reading, since water can't be told from coffee without one. A farm that
  guesses should raise its `meter_error` to cover the guess.
- The projection allows a day's picking one night in its tank, even if it's washed that day. The tank
  then has no more limit that day, unless the beans are moved out.
- Records are entered as the work is done. None can be backdated, and only a reading can be mended.
- Fruit joins a tank's lot only if it's the same variety and the same day's. It can't change tanks.
- Varieties match whatever their case or outer spaces, and are shown in lower case. Accents count.
- Fruit over the picking limit is still recorded, since it has been picked. Fruit that the tank
  doesn't hold is refused.
- A reading is never refused for making a lot heavier than its bed holds, as after rain.
  Water lost is negative if the beans are wetter than when they were washed.
- Washed beans can't outweigh their fruit. Dry beans can't outweigh their wet weight, unless the
  meter's error explains it, which is allowed for only in lots washed since `add_most_solids` ran.
- What's left after a split has all of the meter's error in the whole lot. So a small remnant may weigh
  much more or less than the books say, and its water lost may be negative.
- Missing coffee is known only at the dry weighing, and is only what the meter's error can't explain.
  The rest of a shortfall counts as water. Each split widens that allowance, as it rests on a reading.
- A mend uses the `meter_error` that the farm had when the reading was entered.
- A mend of a split adds a `mended` line to both lots' histories, and each names the other lot.
- A wrong weight is put right by discarding the lot, which also stops the farm learning from it, and
  recording it again. If it has been merged, discard the lot that it joined, and the farm forgets every
  washing in that. The database refuses a weight that's edited by hand, or a line that's deleted.
- If the tolerance is lowered to less than the range of a lot's own beans, that lot can't be merged
  again until it's read on a later day.
- A merged lot stays on record with 0 g. The lot that it joined keeps the earlier picking day.
- A tank or a bed can be removed only when it's empty.
- A place can be made as small as its lot's latest weight, which for washed beans in a tank is theirs
  and not their fruit's. One whose lot already outweighs it, as after rain, can still be renamed or
  made larger by any amount.
- A changed place keeps its turn wherever the first added goes first.
- A smaller bed is accepted even if coffee that's already picked then has to wait for beds.
- A farmer can't remove themselves. The operator can add a farmer to any farm.
- Learned figures are medians of the latest 20 lots. A new farm starts from 400 g of washed beans for
  each kilogram of fruit, at 53%.
- What a farm's first two dry lots show of drying time is the slower of their paces. Each part of a
  split counts as a lot.
- Beds are planned for the heaviest of those washings. Until there are three, that's at least 450 g
  for each kilogram.
- How much reaches the scale is learned only from lots whose solids were known to within three times
  `meter_error`, or three points if that's more. That leaves out most remnants of under half a lot.
  A lot with beans from before `add_most_solids` is judged as if its meter had always been the same.
- Drying time is learned only from lots that were laid at 30% or more, and weighed on a later day at
  15% or less. Drying is taken to slow down as the beans near 8%. A lot that went under both the
  target and 11% is taken to have spent all of its days on reaching the lower of those.
- A bed is in use through the day that its lot is dry. An overdue lot is expected off its bed today
  if its last reading says that it's dry, and otherwise tomorrow. It's overdue only by the pace that
  the farm uses, even where a new farm's is slower than the usual one.
- Coffee that's already picked gets beds first, oldest first, and keeps its tank until it has them.
- A bed that was cleared today is kept for tomorrow, if that's what gets all picked coffee a bed. The
  latest to be cleared are kept first, until it all fits. The plan still shows them as clear today.
- While wet coffee from before today is in a tank, no bed that's to be filled today is counted on for
  tomorrow, even if the beans for it are dry already.
- Each day's limit assumes that the earlier days' were picked in full. Each tank gets beds of its own,
  so it may hold any variety. The limit is safe, but a cleverer packing might allow more.
- In the plan, the stays of a lot that's being picked today include the rest of its tank's limit.
- In the forecast, a lot has no `dry_on` if some of it gets no bed within the plan's two weeks.
- Suggestions only pair lots on beds that were both read today, and no lot is in two of them.
- Today's fruit still counts against the crew if the lot that it was merged into is discarded. If
  it's then recorded again, both count, and the farmer can give that date its own figure.
- A crew's date that's in the past, over 366 days ahead or not a date gets 400 from `DELETE` too.
- The crew's order of tanks says only which limits are cut. The plan still lists tanks, and gives them
  beds, largest first. No tank gets more than it would that day with no figure.
- A lot's turn for beds goes by the size that its tank had when its first fruit went in. A new size
  counts at once for what the tank holds, and for the order in which limits are listed and cut.
