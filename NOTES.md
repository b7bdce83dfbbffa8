# Notes

## Rules that must always hold
1. Every trip is either routed, all the way from its origin to its destination, or reported as
   unreachable. Both are judged on the roads just as the scenario's closure or plan leaves them, and
   a trip is only called unreachable if it has no open route there.
2. A closed direction carries nothing, not even fixed vehicles, and closing a whole road closes both
   of its directions.
3. The flows and the verdicts are identical at any thread count.
4. If a scenario is called settled, the gap that's worked out exactly from its saved tables is below
   the planner's tolerance, however bad its worst jam is.
5. Shifting traffic between routes never makes or loses a vehicle, or any fraction of one.
6. A road's time is the delay curve's value for all of its vehicles, fixed or not, and a reported
   journey time is that of the quickest open route at the reported road times.
7. Fixed vehicles never move to another road, are never counted as trips, and are never left out of
   a scenario unless it says so.
8. No two scenarios of a run have the same name.
9. Adding, removing or reordering plans changes no digit of any other scenario's results.
10. Every plan that the planner gives is reported, or the run is refused and saves nothing.

## Other rules
### Input
- Columns may be in any order and case, and an unknown one is refused.
- Rows for the same two districts are added up, and a row with no trips is ignored.
- `fixed` is read like a count of trips, so `300.0` is 300. Fixed vehicles don't count toward the
  billion trips.

### Routes
- Routes may pass through districts, and turning costs nothing.
- A trip from a place to itself is routed, takes no time and uses no road, even if no road touches
  that place.
- Any other trip to or from a place that no road touches is unreachable, and isn't refused.

### Closures and plans
- A `--close` scenario is named by the roads that it closes, each once, in the order given. So
  `--close A,A` has the name of `--close A`, and `--close B,A` may stand beside `--close A,B`.
- A plans file with a header and no rows adds no scenario. Of several bad rows, the first is named.
- Both directions of a road from a place to itself have the same `from` and `to`, so a plan's row
  that gives them touches both.
- A `change` to the values that a road already has is accepted, and is listed as a change.

### Settling
- Each scenario starts with just the fixed vehicles on its open roads.
- The gap's limit of 60 minutes is for each road, and not for a whole trip. It doesn't apply to
  routes, road times, journey times or hours driven.
- A plan's margin counts the places and directions of the roads file, closed or not, the places that
  only trips name, and those that the plan adds.
- A scenario that its margin stops is "out of precision" even in the last round that's allowed. So is
  one where the shift that would help is under 2^-32 of a loading, which can happen in an ordinary
  city at a tolerance of 1e-8, and at a coarser one beside a bad jam.
- A new version may settle on other volumes within the tolerance, unless its ticket says otherwise.

### The report
- The average that compares two scenarios only covers trips that can be made in both. If a plan
  routes some trips, but none that all open routes, "No trip can be made in both." takes its place.
- The report rounds volumes to whole vehicles and rounds the gap down. It leaves out a road whose
  rounded volume is unchanged, and a journey that changes by under 0.05 minutes. So a new road that
  stays empty is only in "Changed and new roads". Every list breaks ties in the saved tables' order.

### The saved tables
- Each output is a file of its own, and is replaced all at once, the volumes first. One that's an
  input or the other output, or that ends with a slash, is refused. This has four limits:
  - A run that's stopped while saving can leave new volumes beside old journeys.
  - If one output is a link to the other's new file, only the volumes are saved, and it exits with 3.
  - A link to a new file is judged by the folder that the link is in, so if it leads into a missing
    one, the save fails with 3.
  - Sending the report to an output's file, as in `--volumes x > x`, loses the report.
- A saved number is the shortest decimal that reads back as the program's 64-bit float. Under 2e-308
  minutes those digits are too few to work out the gap from, unless they're read as floats.
- A name that a spreadsheet would run as a formula is saved with a ' before it.
