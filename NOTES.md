# Notes

## Rules that must always hold
**Lots**

1. Lots are combined only if their variety matches and their moisture is within the farm's tolerance.
   No series of merges in one day puts together beans that are further apart than that.
2. Splits and merges preserve weight to the gram.
3. Lost water is never reported as missing coffee, and a true dry weight is never refused.
4. A mended slip leaves everything as if it had never been made.
5. A request that asks to discard only part of a lot discards nothing.

**Farms and places**

6. Nobody sees or changes another farm's records, and only a farmer changes how the farm is set up,
   including its tanks and beds.
7. No tank or bed is given two lots, or more than it holds, even when workers record at once.
8. Changing a place never moves a lot, or changes its weight, moisture or history.

**Learning**

9. A meter's error in a small remnant isn't learned as the farm's shrinkage.
10. A farm's first two dry lots never make a bed clear sooner than the usual pace, or change another
    lot's forecast weight.
11. A higher target moisture never gives the same beans a longer drying time.

**The plan**

12. The picking limit never overloads a tank or a bed in the projection.
13. While the learned figures are the same, clearing a bed or changing a tank's size never leaves
    coffee short of beds when none was.
14. A day's limit never asks the crew for more than it has left to pick that day. A farm that has set
    no crew is limited only by its tanks and beds.
15. No crew setting changes the forecast, or makes coffee that's already picked wait longer.

## Other rules
### Picking and washing
- Varieties match whatever their case or outer spaces, and are shown in lower case. Accents count.
- Fruit can't change tanks, and washed beans can't outweigh their fruit.
- The washed weight needs a reading, since water can't be told from coffee without one. A farm that
  guesses should raise its `meter_error` to cover the guess.

### Water and missing coffee
- A reading is never refused for making a lot heavier than its bed holds, as after rain.
  Water lost is negative if the beans are wetter than when they were washed.
- What's left after a split has all of the meter's error in the whole lot. So a small remnant may weigh
  much more or less than the books say, and its water lost may be negative.
- Missing coffee is known only at the dry weighing, and is only what the meter's error can't explain.
  The rest of a shortfall counts as water.

### Merges and suggestions
- A merged lot stays on record with 0 g. The lot that it joined keeps the earlier picking day.
- If the tolerance is lowered to less than the range of a lot's own beans, that lot can't be merged
  again until it's read on a later day.
- Suggestions only pair lots that are both on beds.

### Putting mistakes right
- A mend of a split adds a `mended` line to both lots' histories, and each names the other lot.
- A weight can't be mended, so a wrong one at any stage means discarding the lot and recording it
  again. That also stops the farm learning from it. If it has been merged, discard the lot that it
  joined, and the farm forgets every washing in that.

### People and places
- A farmer can't remove themselves. The operator can add a farmer to any farm, at any time.
- A tank or a bed can be removed only when it's empty.
- A place can be made as small as its lot's latest weight, which for washed beans in a tank is theirs
  and not their fruit's. One whose lot already outweighs it, as after rain, can still be renamed or
  made larger by any amount.

### Learning
- Learned figures are medians of the latest 20 lots. A new farm starts from 400 g of washed beans for
  each kilogram of fruit, at 53%.
- Beds are planned for the heaviest of the latest 20 washings. Until there are three, that's at least
  450 g for each kilogram.
- How much reaches the scale is learned only from lots whose solids were known to within three times
  `meter_error`, or three points if that's more. That leaves out most remnants of under half a lot.
  A lot with beans from before the migration `add_most_solids` is judged as if its meter had always
  been the same.
- Drying time is learned only from lots that were laid at 30% or more, and weighed on a later day at
  15% or less. What a farm's first two show is the slower of their paces.
- Drying is taken to slow down as the beans near 8%. A lot that went under both the target and 11% is
  taken to have spent all of its days on reaching the lower of those.
- Where that would give a lower target less time than a higher one, the lower target gets the longer
  time. After lots that went from 30% to 9% in ten days, beans at 53% get 14 days for a target of 9 or
  11, and 13 for a target of 12.

### Picking limits
- The projection allows a day's picking one night in its tank, even if it's washed that day. The tank
  then has no more limit that day, unless the beans are moved out.
- Each day's limit assumes that the earlier days' were picked in full. Each tank gets beds of its own,
  so it may hold any variety. The limit is safe, but a cleverer packing might allow more.
- Tanks have two orders. In both, the largest goes first, and of two that are equal, the first added.
  Limits are listed, and cut for the crew, by the sizes that the tanks have now. Beds are given out by
  the size that a tank had when its lot's first fruit went in, or by its present size if it's empty.

### Beds in the plan
- Coffee that's already picked gets beds first, oldest first, and keeps its tank until it has them.
- A bed is in use through the day that its lot is dry. An overdue lot is expected off its bed today
  if its last reading says that it's dry, and otherwise tomorrow. It's overdue only by the pace that
  the farm uses, even where a new farm's is slower than the usual one.
- Beds that were cleared today are kept for tomorrow only if that's what gets all picked coffee a bed.
  The latest to be cleared are kept first, until it all fits. The plan still shows them as clear today.
- While wet coffee from before today is in a tank, no bed that's to be filled today is counted on for
  tomorrow, even if the beans for it are dry already.
- The stays of a lot that's being picked today include the rest of its tank's limit.
- In the forecast, a lot has no `dry_on` if some of it gets no bed within the plan's two weeks.

### The crew
- A crew's figure never gives a tank a higher limit than it would have that day with no figure.
- Today's fruit still counts against the crew if the lot that it was merged into is discarded. If
  it's then recorded again, both count, and the farmer can give that date its own figure.
- A crew's date that's in the past, over 366 days ahead or not a date gets 400, from `PUT` or `DELETE`.
