# Notes

## Open questions
The spec is a short brief. These are the guesses that the owner is likeliest to want changed.
- Can two lots share a bed? Here they can't: a tank or a bed holds one lot, which is why combining
  lots makes room.
- Can the farm measure the moisture of beans that were just washed? Here it has to give a reading
  with the washed weight, since water can't be told from coffee without one. A farm that guesses
  should raise its `meter_error` to cover the guess.
- Does fruit ever stay in a tank for more than a night on purpose? The projection allows one night.
- Are records entered as the work is done? Here they are: none can be backdated or edited.

## Rules that must always hold
1. Lots are combined only if their variety matches and their moisture is within the farm's tolerance.
2. Splits and merges preserve weight to the gram.
3. Lost water is never reported as missing coffee.
4. The picking limit never overloads a bed in the projection.
5. No tank or bed is given two lots, or more than it holds, even when workers record at once.
6. Nobody sees or changes another farm's records, and only a farmer changes how the farm is set up.
