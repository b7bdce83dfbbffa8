# Reviews

## 2027-01-07, at b8d99d4
**No bug found.** There are six things for the owner to decide, below.

### What was tried
- About 6,400 random cities of up to 150 places, each with fixed vehicles, a closure and two plans, on
  1 and 3 threads. About 1,100 used the ends of every range. A separate checker worked out the totals,
  delays, quickest times, balance and exact gap from the saved tables. None was wrong, and none
  panicked. With ordinary values, only badly jammed cities failed to settle, and they said so.
- Odd numbers in `fixed`, odd names, repeated headers, line endings, empty and cut-off files, pipes,
  links, a full disk, and the saved tables given back as input.
- The bridge study's city with ties, roads of 0 and 1,000,000 minutes, 500 jammed busways, a billion
  trips, and a shuffled and quoted trips file. A city of 279,000 roads, a chain of 500,000, a star, a
  clique, 100,000 parallel roads and 20,000 plans.

### For the owner to decide
1. **Should the report say which changes are too small to trust?** Each scenario stops somewhere
   else within the tolerance, and the difference is listed as the scenario's effect. Take the city of
   test/make_bridge_study.awk, and a plan that only adds a dead end, which no trip can use:

       plan,action,road,from,to,minutes,capacity
       Spur,add,Spur,J100,Nowhere,1,1000

   Nothing should change. Both scenarios are settled, yet the report lists 15,809 changed road
   directions, led by Street 14784 from 250 vehicles to 154, and 5,145 changed journeys. Closing
   Avenue 10613, which carries nothing, takes that street to 139. With `--tolerance 1e-6` the spur's
   largest change is still 21 vehicles, and the run takes 31 s in place of 2. No rule is broken, but
   neither the report nor README.md warns of it, and a planner could take it for a real effect.
2. **Should a scenario warn when it leaves out fixed vehicles?** This is the open question in
   NOTES.md. Take 1,000 trips from A to B, and these roads:

       road,from,to,minutes,capacity,fixed
       Bridge,A,B,3,1500,600
       Bypass,A,B,8,1000,

   `--close Bridge` gives 9.2 minutes. If the buses took the bypass too, it would be 15.9. A plan
   that closes Bridge and adds the same road under a new name looks like a gain, from 3.6 minutes to
   3.1, only because the buses are gone. The report doesn't say that any were left out.
3. **Is it acceptable that one trip on a jammed busway makes a run take minutes?** README.md says that
   a very bad jam is slow, but it takes only one trip. Take test/make_city.awk with `side=400`,
   `districts=3000` and `trips=4000000`, a blank `fixed` column, and `--tolerance 0.001`. It takes
   17 s. Add the road `Busway,5:5,Isle,3,1,300` and the trip `D1,Isle,1`, and it settles in 339 s. With
   such a busway that no trip needs, it takes 26 s.
4. **Should a second `--plans` be refused?** `--plans a.csv --plans b.csv` works out only b.csv's plans
   and exits with 0, even if a.csv doesn't exist. `--close` can be repeated, so a planner may expect
   both files to count.
5. **Should "hours driven" be marked when trips are cut off?** In the example town,
   `--close "Old Bridge,North Bridge,South Bridge"` takes it from 1307.8 to 145.8, which looks like a
   gain. NOTES.md gives this rule, and the unreachable count is beside it, but README.md doesn't.
6. **Should an output's folder be checked before the work?** `--volumes missing/x.csv` works out every
   scenario, and then exits with 3 and prints no report, so a long run has to be repeated.

## 2027-01-07, second review, at 77eadec
**One bug, of speed.** No wrong answer was found. There are four more things for the owner to decide.

### Bug: trips from places that no road touches take minutes
A planner could give a whole region's trips, by address or small census area, with just the city's
roads. NOTES.md allows places that no road touches. To see it, in an empty folder:

    awk -f PROJECT/test/make_bridge_study.awk
    awk 'BEGIN { for (i = 0; i < 100000; i++) print "X" i ",D" (i % 1200) ",1" }' >> trips.csv
    PROJECT/tmp/main roads.csv trips.csv

**The right answer** is the same traffic and 100,000 unreachable trips, in a few seconds. No road leaves
those places, so there's no route to look for, and SPEC.md says that rounds must be quick. The run takes
2 s without those rows, and 6 s with their `from` and `to` swapped.

**The program** gives that answer, in the same 66 rounds, after 236 s on four cores, for one scenario.
It takes 6 s with 10,000 such places and 30 s with 35,000, so a few stray names do no harm. Even the
example town's 14 roads take 19 s, with one trip to Market from each of 100,000 such places.

### What was tried
- The report, which the first review's checker didn't read. A separate checker worked out every row
  and its order, and both tables, for 1,087 cities of up to 3,000 places, on 2 and 4 threads. They were
  grids, cubes, dense hubs, islands, trees and one-way networks, with origins and trip counts around 64,
  a closure and a plan, and round limits from 1 to 200. All were right.
- About 127,000 scenarios in towns of 2 to 40 places, at tolerances from 0.5 to 1e-13. None panicked.
  At the default tolerance, all those with ordinary times and capacities of 500 or more settled.
- Spreadsheet habits: thousands separators, blank rows, ditto marks, and names that differ only by the
  ' that's put before a formula. Huge and missing values of options.
- One output under two names, hard links, three runs saving one file at once, and signals while saving.
- The threads that `--threads` really starts, and a run under valgrind, which has no AVX-512 and gave
  the same bytes.
- The bridge study's city with 2 to 40 districts, every trip twice, 100 plans, and 3 to 10 bridges shut.

### For the owner to decide
1. **Should the report point out a likely slip in a place's name?** In example/roads.csv, let Old Bridge
   end at `station`, or at `Station` and a no-break space, which can't be seen. That's a new place, as
   NOTES.md's rule on names has it, so the bridge is a dead end. `--close "Old Bridge"` then says "from
   13.7 to 13.7 minutes" in place of 10.6 to 13.7, and exits with 0. No trip is unreachable, and nothing
   says that the closed bridge was empty, so the closure looks harmless.
2. **Should the average leave out trips within a district?** NOTES.md says that they take no time, and
   README.md doesn't mention them. Add `Market,Market,3000` to example/trips.csv, and closing Old Bridge
   takes the average from 7.5 to 9.8 minutes, in place of 10.6 to 13.7, with the same traffic.
3. **Is a minute acceptable for a large closure?** In the bridge study, closing Bridge 4 takes 2 s.
   Closing Bridges 0 to 2 takes 11 s, and 0 to 4 takes 42 s and 690 rounds. Closing 0 to 5 runs out of
   rounds after 68 s, and says so. With `--tolerance 0.001` that one settles in 12 s.
4. **Should the two tables be replaced together?** Press Ctrl-C while the journeys are being saved, and
   the volumes are the new run's while the journeys are the last run's. Each file is whole, as NOTES.md
   promises, and nothing in them says that they don't belong together.
