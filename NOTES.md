# Notes

## Open questions
None.

## Rules that must always hold
1. Every trip is either routed, all the way from its origin to its destination, or reported as
   unreachable. A trip is only called unreachable if no open route exists.
2. A closed direction carries nothing, not even fixed vehicles, and closing a whole road closes both
   of its directions.
3. The flows and the verdicts are identical at any thread count.
4. If a scenario is called settled, the gap that's worked out exactly from its saved tables is below
   the planner's tolerance, however bad its worst jam is.
5. Shifting traffic between routes never makes or loses a vehicle, or any fraction of one.
6. A reported journey time is that of the quickest open route, at the reported delays.
7. No two scenarios of a run have the same name.
8. A plan is worked out on the roads just as it leaves them. Every trip is routed on those roads, or
   has no route there.
9. Adding, removing or reordering plans changes no digit of any other scenario's results.
10. A road's time is the delay curve's value for all of its vehicles, fixed or not.
11. Fixed vehicles never move to another road, and are never counted as trips.
12. A scenario never leaves out fixed vehicles without saying so.
13. Every plan that the planner gives is reported, or the run is refused and saves nothing.

## Other rules
- Every road follows the delay curve of the US Bureau of Public Roads, with its usual constants of
  0.15 and 4.
- A trip to or from a place that no road touches is reported as unreachable, and isn't refused. One
  from such a place to itself is routed.
- A new version may settle on other volumes within the tolerance, unless its ticket says otherwise.
- Tests are enough to show that the fast router swaps no destinations. It needs no proof or check.
- The 60 minutes that a road can count for in the gap are for each vehicle on each road, and not for
  a whole trip. Nothing else is capped: not routes, road times, journey times or hours driven.
- Rows for the same two districts are added up, and a row with no trips is ignored.
- A trip from a district to itself is routed, takes no time and uses no road. It counts in the
  average, as 0 minutes.
- Routes may pass through districts, and turning costs nothing.
- Names are trimmed of spaces, tabs and line breaks, and their case matters. Columns may be in any
  order and case, and an unknown one is refused.
- A `--close` scenario is named by the roads that it closes, each once, in the order given. So
  `--close A,A` has the name of `--close A`, and `--close B,A` may stand beside `--close A,B`. The
  whole name is in every row of the saved tables, however long it is.
- A plans file with a header and no rows adds no scenario. Of several bad rows, the first is named.
- A plan can't close or change a road that it adds, or reuse the name of a road that it closes.
- Both directions of a road from a place to itself have the same `from` and `to`, so a plan's row
  that gives them touches both.
- A `change` to the values that a road already has is accepted, and is listed as a change.
- A plan's margin counts the places and directions of the roads file, closed or not, the places that
  only trips name, and those that the plan adds.
- Each scenario starts with just the fixed vehicles on its open roads, so its result doesn't depend
  on the others.
- `fixed` is read like a count of trips, so `300.0` is 300. Fixed vehicles don't count toward the
  billion trips.
- A plan that closes a road and adds another in its place leaves out the old road's fixed vehicles.
- A scenario that doesn't settle is still reported and saved, and is marked in both. Besides the case
  in README.md, it's "out of precision" if the shift that would help is under 2^-32 of a loading,
  which can happen in an ordinary city at a tolerance of 1e-8, and at a coarser one beside a bad jam.
- A scenario whose gap is below the tolerance, and whose margin reaches it, is "out of precision"
  even in the last round that's allowed. No tolerance between 0 and 1 is refused for being too fine.
- If one scenario's result fails its check, the whole run stops, and no scenario is reported or saved.
- The average that compares two scenarios only covers trips that can be made in both. "Hours driven"
  covers each scenario's own routed trips, so it can fall when trips are cut off.
- The report rounds volumes to whole vehicles and rounds the gap down. It leaves out a road whose
  rounded volume is unchanged, and a journey that changes by under 0.05 minutes. So a new road that
  stays empty is only in "Changed and new roads". Every list breaks ties in the saved tables' order.
- If a plan routes some trips, but none that all open routes, the report says "No trip can be made in
  both." in place of the average.
- An output file is replaced all at once, and can't be an input or the other output. A run that's
  refused saves nothing. If one output is a link to the other's new file, only the volumes are
  saved, and it exits with 3. Sending the report to an output's file, as in `--volumes x > x`, loses
  the report, which is an accepted limit.
- The two tables are replaced one after the other, so a run that's stopped while saving can leave new
  volumes beside old journeys.
- An output that ends with a slash is refused like a folder. One that's a link to a new file is judged
  by the folder that the link is in, so if it leads into a missing one, the save fails with 3.
- A saved number is the shortest decimal that reads back as the program's 64-bit float. Under 2e-308
  minutes those digits are too few to work out the gap from, unless they're read as floats.
- A name that a spreadsheet would run as a formula is saved with a ' before it.
