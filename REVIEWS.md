# Reviews

## 2027-01-07, of 5a990fd
I ran the server on Postgres, and made days pass by moving the saved dates back. I tried:
- Odd names, numbers, dates and cursors, a stranger, a removed worker, and repeated requests.
- A restart in the middle of 2,000 pickings that were then all sent again. Each counted once.
- About 27,000 random steps with extreme weights, moistures and settings, some from eight callers at
  once on one farm. None got a 500, and no stay was over its bed's size.
- Forty random farms that followed the plan for up to 30 days. One ran short of beds, as in gap 7.
- A farm of 10,000 lots, a third of them discarded. Its plan took 0.3 to 0.9 s.

Each case below is on a new farm with the first settings. Today is day 0.

### Bugs
**1. Making a tank larger takes a bed from coffee that was picked within the limit.**
- Input: tanks A of 400,000 g and B of 350,000 g, and beds of 180,000, 80,000 and 80,000 g. Today's
  limit is 400,000 g for A and 350,000 g for B. Pick both. Nothing is short of beds, and both lots are
  dry on day 11. Then `PATCH` B to 450,000 g.
- Right answer: nothing short of beds, and both lots still dry on day 11. No bed or lot has changed, and
  the plan had just shown that they fit. README.md says that fruit picked within the limit still has a
  bed when the plan is asked for again, and NOTES.md only lets a *smaller* size make coffee wait.
- What it did: `short_of_beds` has 20,000 g of A's lot, which waits in its tank until day 12, and the
  forecast moves that lot to day 22. The next day's plan says the same, so workers who follow it leave
  wet beans in a tank for eleven days. On another farm, making the larger tank smaller did the same,
  though its lot still fitted.

**2. A target moisture above 11% doesn't shorten the drying time.** This is minor, and errs on the slow side.
- Input: set `target_moisture` to 14, and lay a lot at 53%.
- Right answer: dry before day 10. README.md's usual pace is ten days from 53% to 11%, and with a target
  of 11 the service itself gives a lot at 14% three more days. Its own curve gives eight days.
- What it did: dry on day 10, and `drying_days` is 10 for a target of 11, 12 or 14. It's still 10 once
  three lots have gone from 53% to 11% in ten days. So beds are booked for too long. With a tank of
  500,000 g and ten beds of 120,000 g, the steady amount is 0, though eight days would leave a bed for
  every day's picking.

### Gaps for the owner to decide
These follow README.md and NOTES.md, but could hurt a farm.

1. **A slip at the wash can't be mended after a plain reading.** Wash 100,000 g at 5.3% for 53%, and then
   read it at 53% without `mends`. The lot becomes 201,489 g, and its true dry weight of 52,809 g shows
   51,302 g missing. A mend now gets 200, but replaces only the second reading. Should a reading that
   doubles a lot's weight be questioned?
2. **One washing sets a new farm's drying time.** After that slip, `drying_days` is 0. With a tank of
   500,000 g and twelve beds of 120,000 g, the plan allows a full tank on all 14 days where it allowed
   nine, and the steady amount goes from 266,000 to 500,000. Should the washed moisture wait for three lots?
3. **One picking can count as three dry lots.** Lay 200,000 g on three beds of 70,000 g, and weigh all
   three dry on day 4. `drying_days` is then 4. The plan often spreads a tank like that, so rule 10 may
   not protect a farm from one hot spell.
4. **Discarding a remnant forgets the whole picking.** With a crew of 250,000, pick 250,000 g, wash it at
   100,000 g, split 99,000 g onto a bed, and discard the last kilogram. `picked_grams` goes from 250,000 to
   0, and the crew is asked for another 250,000 g.
5. **A suggestion can make picked coffee wait.** A bed of 200,000 g has 52,809 g at 11%, and one of
   60,000 g has 26,674 g at 11.9%. Pick today's limit of 444,444 g, and follow the suggestion to merge onto
   the large bed. That bed now clears a day later, and 140,000 g is short of beds.
6. **Splits can hide a loss.** 100,000 g at 53% that's weighed dry at 45,000 g has 6,111 g missing. If half
   was first split off and merged back five times, it has 555 g missing.
7. **The limit has no margin.** A washing of 400 g a kilogram, where the heaviest of the last 20 was 399,
   left 274 g short of beds. A lot that stays a day past its date left all of the next 120,000 g waiting.
8. **Any dry weight up to the wet weight is accepted.** 92,800 g typed for 52,800 g, of 100,000 g washed at
   53%, gets 200 and no warning, though the lot never had that much coffee.
9. **The steady amount is 0 on a farm with few beds.** Ten beds and no days off give 0, although the plan
   allows 2,500,000 g in every eleven days. The reply doesn't say why.

## 2027-01-07, of 59e4137
This looked where the review above didn't. The code is the same, so that review's bugs and gaps still
stand, and the numbers here go on from its own. Days passed in the same way. I tried:
- 120 random farms that followed the plan for 26 days. Around each of about 11,700 harmless steps (a
  picking within the limit, washing, laying, a dry weighing, a discard, a new tank or bed, a larger bed,
  a crew setting), I checked that no picked coffee had to wait longer. Only dry weighings failed that.
- Upgrading databases that 4f42e6d and 05a6acb had filled, and then mending, splitting and drying their lots.
- Two copies of the server on one database, with eight workers racing, and two farmers removing each other.
- Cutting the database's connections 15 times during 3,000 pickings that were retried. Each counted once,
  and every plan that was read meanwhile added up.
- One `Idempotency-Key` used for another person, lot or body, and after a refusal.
- 19:00 and midnight in Colombia, on the tests' clock, for merges, mends, pickings and the crew's dates.
- 200,000 lots on 100 farms, loaded by SQL, with 50,000 on one. No reply took over 0.7 s.
- The steady amount of about 5,400 random farms, in a copy of its trial and not on the server. Each could
  be kept up for 400 days, and no smaller crew that I tried failed.

Each case below is on a new farm with the first settings.

### Bugs
**3. Weighing a lot dry on its forecast day takes a bed from coffee that was picked within the limit.**
- Input: tanks A of 400,000 g and B of 250,000 g, and beds 1 to 4 of 180,000, 180,000, 50,000 and 50,000 g.
  Every picking is within its tank's limit, and every washing is at 53%.
  - Day 0: pick 400,000 g into A, wash it at 180,000 g, and lay it on bed 1. It's forecast dry on day 10.
  - Day 9: pick 400,000 g into A, and 220,000 g into B.
  - Day 10: wash those at 180,000 g and 99,000 g, and lay A's on bed 2. Pick today's limit, 400,000 g into A.
    The plan has B's beans on beds 3 and 4 today, A's on bed 1 tomorrow, and nothing short of beds.
  - Then weigh bed 1's lot dry, at 95,056 g and 11%.
- Right answer: nothing short of beds, and today's fruit still dry on day 21. The lot came off just when
  the plan expected, no learned figure changed, and the earlier plan can still be followed in full.
  README.md says that fruit picked within the limit still has a bed when the plan is asked for again, and
  its only exception is a change to a tank's size.
- What it did: the plan puts B's 99,000 g on bed 1, and `short_of_beds` has 80,000 g of today's fruit, which
  the forecast moves to day 31. Workers who follow it leave wet beans in a tank from day 11 to day 21.
  Discarding bed 1's lot does the same. Unlike bug 1, this needs no change to the farm, only an ordinary
  day's work.

**4. After an upgrade, a meter's error in an older lot's remnant is learned as shrinkage.** This affects
only a database that had washed lots before the migration `add_most_solids`.
- Input: on 05a6acb, lay three lots of 100,000 g at a true 53%, and upgrade. Split 98,000 g off each, with the
  meter reading 54%. Ten days later, weigh each part dry at its true 51,753 g and 11%, and each remnant at
  its true 1,056 g. Then lay another 100,000 g at 53%.
- Right answer: a forecast near its true 52,808 g, since nothing was lost and the meter was within its
  error. The same steps with no upgrade give 53,970 g. NOTES.md's rule 9 has no exception for older lots,
  and README.md promises to be within 16%.
- What it did: it forecast 39,923 g, which is 24% low, and `dry_grams_per_kg_fruit` was 159 where it had been
  211. It's the same if the splits and dry weighings came before the upgrade.

### Gaps for the owner to decide
10. **A larger tank can halve the steady amount.** Two tanks of 400,000 g and 22 beds of 180,000 g give
    800,000. Change one tank to 410,000 g, and it's 410,000. A crew of 800,000 that had all 14 days in full
    then has three days of nothing and one of half. The plan always fills the larger tank, though its last
    10 kg of fruit takes a second bed.
11. **Coffee that's recorded late teaches false figures.** A farm that starts in mid-harvest has to enter
    the lots on its beds as washed today, and so does one that discards a lot and records it again. Enter
    three, each of 250,000 g of fruit and now at 15%, and weigh them dry three days later. With their first
    weights and then a reading, `drying_days` is 3. With their present weights, it's 4, and beds are planned for
    222 g a kilogram. Either way, a tank of 500,000 g and twelve beds of 120,000 g get a full tank on all 14
    days, where they got nine. README.md doesn't say how to start with coffee on the beds.
12. **Putting a dry weight right costs the crew its day.** 5,280 g typed for 52,800 g shows 45,831 g missing,
    even once it's discarded. Recording it again needs an empty tank and bed, and its 250,000 g of fruit
    counts as today's. So the limit for a crew of 250,000 goes to 0, though nobody has picked.
13. **Two slips end a good lot, with no way back.** `/dry` accepts a lot that was laid today, at 53%, which
    frees its bed and takes it out of the forecast. `/discard` with `{"grams": 5000}` gets 200 and writes off
    all 100,000 g, where the other routes that I tried refuse a field that they don't know.
14. **Any worker can mend away a loss, however old.** A lot that was weighed dry at 46,000 g and 11% had
    5,111 g missing. Ninety days later, another worker mended the reading to 0%, and it had none. Only that
    lot's history shows the mend, and no line there says what had been missing.
