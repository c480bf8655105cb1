# Reviews

## 2027-01-07, of 5a990fd
I ran the server on Postgres, and made days pass by moving the saved dates back. I tried:
- Odd names, numbers, dates and cursors, a stranger, a removed worker, and repeated requests.
- A restart in the middle of 2,000 pickings that were then all sent again. Each counted once.
- About 27,000 random steps with extreme weights, moistures and settings, some from eight callers at
  once on one farm. None got a 500, and no stay was over its bed's size.
- Forty random farms that followed the plan for up to 30 days. One ran short of beds, as in gap 7.
- A farm of 10,000 lots, a third of them discarded. Its plan took 0.3 to 0.9 s.

Each case below is on a new farm with the first settings. Today is day 0.

### Bugs
**1. Making a tank larger takes a bed from coffee that was picked within the limit.**
- Input: tanks A of 400,000 g and B of 350,000 g, and beds of 180,000, 80,000 and 80,000 g. Today's
  limit is 400,000 g for A and 350,000 g for B. Pick both. Nothing is short of beds, and both lots are
  dry on day 11. Then `PATCH` B to 450,000 g.
- Right answer: nothing short of beds, and both lots still dry on day 11. No bed or lot has changed, and
  the plan had just shown that they fit. README.md says that fruit picked within the limit still has a
  bed when the plan is asked for again, and NOTES.md only lets a *smaller* size make coffee wait.
- What it did: `short_of_beds` has 20,000 g of A's lot, which waits in its tank until day 12, and the
  forecast moves that lot to day 22. The next day's plan says the same, so workers who follow it leave
  wet beans in a tank for eleven days. On another farm, making the larger tank smaller did the same,
  though its lot still fitted.

**2. A target moisture above 11% doesn't shorten the drying time.** This is minor, and errs on the slow side.
- Input: set `target_moisture` to 14, and lay a lot at 53%.
- Right answer: dry before day 10. README.md's usual pace is ten days from 53% to 11%, and with a target
  of 11 the service itself gives a lot at 14% three more days. Its own curve gives eight days.
- What it did: dry on day 10, and `drying_days` is 10 for a target of 11, 12 or 14. It's still 10 once
  three lots have gone from 53% to 11% in ten days. So beds are booked for too long. With a tank of
  500,000 g and ten beds of 120,000 g, the steady amount is 0, though eight days would leave a bed for
  every day's picking.

### Gaps for the owner to decide
These follow README.md and NOTES.md, but could hurt a farm.

1. **A slip at the wash can't be mended after a plain reading.** Wash 100,000 g at 5.3% for 53%, and then
   read it at 53% without `mends`. The lot becomes 201,489 g, and its true dry weight of 52,809 g shows
   51,302 g missing. A mend now gets 200, but replaces only the second reading. Should a reading that
   doubles a lot's weight be questioned?
2. **One washing sets a new farm's drying time.** After that slip, `drying_days` is 0. With a tank of
   500,000 g and twelve beds of 120,000 g, the plan allows a full tank on all 14 days where it allowed
   nine, and the steady amount goes from 266,000 to 500,000. Should the washed moisture wait for three lots?
3. **One picking can count as three dry lots.** Lay 200,000 g on three beds of 70,000 g, and weigh all
   three dry on day 4. `drying_days` is then 4. The plan often spreads a tank like that, so rule 10 may
   not protect a farm from one hot spell.
4. **Discarding a remnant forgets the whole picking.** With a crew of 250,000, pick 250,000 g, wash it at
   100,000 g, split 99,000 g onto a bed, and discard the last kilogram. `picked_grams` goes from 250,000 to
   0, and the crew is asked for another 250,000 g.
5. **A suggestion can make picked coffee wait.** A bed of 200,000 g has 52,809 g at 11%, and one of
   60,000 g has 26,674 g at 11.9%. Pick today's limit of 444,444 g, and follow the suggestion to merge onto
   the large bed. That bed now clears a day later, and 140,000 g is short of beds.
6. **Splits can hide a loss.** 100,000 g at 53% that's weighed dry at 45,000 g has 6,111 g missing. If half
   was first split off and merged back five times, it has 555 g missing.
7. **The limit has no margin.** A washing of 400 g a kilogram, where the heaviest of the last 20 was 399,
   left 274 g short of beds. A lot that stays a day past its date left all of the next 120,000 g waiting.
8. **Any dry weight up to the wet weight is accepted.** 92,800 g typed for 52,800 g, of 100,000 g washed at
   53%, gets 200 and no warning, though the lot never had that much coffee.
9. **The steady amount is 0 on a farm with few beds.** Ten beds and no days off give 0, although the plan
   allows 2,500,000 g in every eleven days. The reply doesn't say why.
