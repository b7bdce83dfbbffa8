# rush-hour

Spreads a city's trips over its congested roads, and shows where the traffic goes when roads close,
change or are added.

    stet build -o tmp/rush-hour
    tmp/rush-hour example/roads.csv example/trips.csv --close "Old Bridge" --close "Old Bridge,Causeway"

It settles the traffic with every road open, and again for each `--close` and each plan. The report
begins with a line for each scenario. Then it lists the busiest roads, the roads and journeys that
each scenario changes most, and the journeys that are cut off.

    scenario                       traffic  rounds                 gap  routed  unreachable  hours driven
    all open                       settled       5          0.00000209   7,410            0        1307.8
    ...
    Roads that change most, in vehicles
    road           from       to         before   after  change
    Old Bridge     Market     Station     1,866  closed  -1,866

The *gap* is the room for improvement: the time that would be saved if every driver had the quickest
route at the current delays, as a share of the driving time. In that driving time, no road counts
for more than 60 minutes a vehicle, so one hopeless jam can't hide the rest of the city's gap. A gap
above 1 is given as 1.

The *margin* is the most that rounding could hide in the gap. It's 2⁻⁵² × (places + 4 × road
directions + 64), times the ratio of the full driving time to the time that's counted. That's about
5e-11 in a city of 28,000 roads where none in use takes over an hour. A scenario is settled once its
gap plus its margin is below the tolerance. If the gap is below the tolerance but the margin alone
reaches it, the scenario stops as `NOT SETTLED: out of precision`. The gap that's shown doesn't
include the margin, and a scenario with no driving time has neither.

| Option | Meaning |
|-|-|
| `--close NAMES` | Adds a scenario that closes these roads. It's a CSV row, so quote a name that has a comma. Two scenarios with the same name are refused. |
| `--plans FILE` | Adds a scenario for each plan in this file, after those of `--close`. See [Plans](#plans). |
| `--tolerance N` | The traffic is settled once the gap plus its margin is below this. The default is 0.0001. |
| `--max-rounds N` | Gives up on a scenario after this many rounds. The default is 1000. |
| `--rows N` | How many rows each list shows. The default is 10. |
| `--volumes FILE`, `--journeys FILE` | Save every road and every journey of every scenario as CSV, unrounded. |
| `--threads N` | Uses at most this many threads. The default is one for each core. |

A second `--plans`, `--volumes` or `--journeys` is refused, even with the same file. If an option
that takes a number is repeated, the last one wins.

It exits with 0 if every scenario settled, 1 if one didn't, 2 for bad input, and 3 if output was lost.
If a result fails one of the checks below, which would be a bug, it reports nothing and exits with
101. An output that's a folder, or whose folder doesn't exist or isn't one, is bad input, and is
refused before any traffic is worked out.

## Small changes may be noise
Each scenario stops somewhere else within the tolerance, and the report lists that difference along
with the scenario's real effect. No rule can tell the two apart. So if a closure's or a plan's gap,
or all open's, is shown as anything but `0`, this line follows that scenario's average:

    Small changes may be noise, which shrinks with the gap.

The noise can be large on a single street. In the bridge study's city (test/make_bridge_study.awk),
the plan `Spur,add,Spur,J100,Nowhere,1,1000` adds only a two-way spur, which no trip can use. Both
scenarios settle, and all of these changes are noise:

| `--tolerance` | Road directions that change | Largest change, in vehicles | Journeys that change | Time |
|-|-:|-|-:|-:|
| 0.0001, the default | 15,809 | 96, as Street 14784 goes from 250 to 154 | 5,145 | 1 s |
| 0.00001 | 9,590 | 38 | 0 | 3 s |
| 0.000001 | 4,582 | 21 | 0 | 20 s |

To check a change, run the study again with a finer tolerance, such as `--tolerance 0.000001`, and
raise `--max-rounds` if it runs out. Find the same road or journey by `--rows`, or in the saved
tables. A real change stays about the same size, while noise shrinks or moves to other roads.

## Input
The roads and trips files are CSV with a header. A place is any name, and a district is a place that
has trips.

    road,from,to,minutes,capacity,one_way        from,to,trips
    Old Bridge,Market,Station,3,1500,            Westfield,Station,1100
    Forest Way,University,Eastwood,7,1000,yes    Island,Market,150

- Each road has its own name, and runs both ways unless `one_way` is `yes`. That column is optional.
- `minutes` is its time when it's empty, from 0 to 1,000,000. `capacity` is for each direction, in
  vehicles over the same period as the trips, and is at least 1.
- With traffic, a road takes minutes × (1 + 0.15 × (vehicles / capacity)⁴).
- Trips are whole numbers, and can add up to a billion.

### Buses and lorries
Vehicles on set routes take up room, but don't look for a quicker way. Give them in the roads file's
optional `fixed` column, as the number on each direction of the road. It's a whole number from 0 to
1,000,000, and a blank is 0.

    road,from,to,minutes,capacity,fixed
    Old Bridge,Market,Station,3,1500,300

- A road's vehicles are its trips plus its fixed ones. That total sets its delay, and is what the
  report's lists of roads show and rank. With 1,200 trips, Old Bridge has 1,500 vehicles and takes
  3.45 minutes.
- Fixed vehicles aren't trips. The routed and unreachable counts, hours driven, the average, the gap
  and its margin cover only the trips, at the delays that all the vehicles cause.
- They never move. If a scenario closes their direction, they're left out of it, and aren't diverted,
  so the roads nearby may look too quick. That scenario's first list is then "Fixed vehicles left
  out", with each such direction and its number, most first.
- A plan's `change` keeps a road's fixed vehicles, and a road that it adds has none.
- In the saved volumes, `vehicles` is the total. If the roads file has the `fixed` column, even all
  blank, that table gains a last column, `trip_vehicles`, with the trips' part.

## Plans
A plan can shut one direction, take away a lane or add a temporary bridge. These two are in
example/plans.csv:

    plan,action,road,from,to,minutes,capacity,one_way
    One lane,change,Old Bridge,,,4,700,
    Works,close,Old Bridge,Market,Station,,,
    Works,add,Pontoon,Market,Station,6,500,yes

The file is read like the others, with the same ranges, and only its first three columns are
required. All the rows with one plan's name make one scenario, which is compared with "all open".
Plans come in the order that they first appear.

- `close` closes a road of the roads file.
- `change` sets such a road's `minutes`, `capacity` or both. A blank keeps the old value.
- With `from` and `to`, those two touch only that direction. With neither, they touch the whole road.
- `add` builds a road, given as in the roads file but with no `fixed`. It may reach new places, or
  ones that only trips name. It exists only in its plan.

A row is refused, by its line, if it has an unknown action, road or direction, lacks a cell that its
action needs, or fills one that it doesn't use. So is one that adds a name which the roads file or
its plan has, or touches a direction that its plan already touched. A plan can't have another
scenario's name.

    tmp/rush-hour example/roads.csv example/trips.csv --plans example/plans.csv --rows 3

    ...
    == Works ==

    The average trip that can still be made goes from 10.6 to 11.6 minutes.
    Small changes may be noise, which shrinks with the gap.

    Changed and new roads
    road     from    to       vehicles  of capacity  minutes
    Pontoon  Market  Station       706         141%      9.6

    Roads that change most, in vehicles
    road          from       to       before   after  change
    Old Bridge    Market     Station   1,866  closed  -1,866
    North Bridge  Northgate  Docks     1,434   2,294    +860
    Pontoon       Market     Station     new     706    +706
    and 9 more
    ...

"Changed and new roads" has each direction that the plan changes or adds, even an empty one. A plan
that routes trips which "all open" can't also lists "Journeys that become possible". In the saved
volumes, a plan's new roads follow those of the roads file. Its journeys are in the usual order.

## How it works
Each round, threads grow a route tree from every origin and load its trips onto integer totals of
their own, which are then merged (src/routing.stet). Frank-Wolfe shifts a share of the traffic onto
that loading (src/assignment.stet), and evens out the earlier loadings (src/rebalance.stet). The
traffic is kept as integer shares of the loadings, so nothing is lost to rounding (src/mix.stet).
Fixed vehicles are kept apart from it, in each road's delay curve (src/delay.stet).

The scenarios are settled side by side, and cores that run out of scenarios help with the rest. A plan
is kept as its differences from the roads file (src/plans.stet), and is worked out on a city of its
own, which shares the lists that the plan leaves alone (src/scenario.stet).

Most rounds run on a contraction hierarchy (src/fast_routing.stet). They leave out the shortcuts that
a detour beats (src/shortcuts.stet), and grow 64 neighboring origins' trees at a time, in vectors
(src/forest.stet). The final gap and the journey times come from an exact search of the roads
themselves (src/timetable.stet, src/gap.stet). Dijkstra trees decide whenever rounding could
change the verdict or the gap that's shown, and do every round in a network that's too tangled for a
hierarchy. An origin that no open road leaves needs no search (src/dead_ends.stet), so a region's
trips can be given with one city's roads. In the bridge study, 100,000 trips from as many places
with no road add about a second to a scenario, and so do as many trips to such places.

src/plain/ has the slower, simpler code that this replaced. Only the tests use it. The two break ties
and add floats in the same order, since the least difference in one round leads to other volumes.

These times are from four shared 2 GHz cores with AVX-512, whose speed varied by half. The first city
is from test/make_bridge_study.awk, with both tables saved, and the others from test/make_city.awk.

| Places | Roads | Districts | Trips | Scenarios | Tolerance | Rounds | Time | Memory |
|-:|-:|-:|-:|-:|-:|-:|-:|-:|
| 16,000 | 28,000 | 1,200 | 700,000 | 4 | 0.0001 | 66 to 109 | 2.5 to 4 s | 135 MB |
| 15,000 | 26,000 | 1,000 | 1.2 million | 1 | 0.0001 | 85 | 2 s | 56 MB |
| 163,000 | 279,000 | 3,000 | 4 million | 1 | 0.001 | 33 | 17 to 20 s | 395 MB |

Each scenario that's being settled has memory of its own, so fewer threads need less. With
`--threads 1`, the first study takes 10 s and 65 MB. A plan takes as long as a closure there, and up
to 4 MB more while it's being settled.

An island with 2,000 trips and a 20-minute ferry of capacity 100 hardly slows that study. A far worse
jam makes the fast router's times too coarse, so Dijkstra trees do more of the rounds. With a capacity
of 10 it takes eight times as long, and with 1 each scenario takes a minute to run out of precision.
Fixed vehicles can jam a road that no trip takes. If they make one take over 1,000,000 minutes, Dijkstra
trees find the first routes, and the fast router gets capped times, so the study stays quick.

## What's proved
The proofs are about working out the traffic. Reading the files and the options is only tested, and
so are writing the report and the tables and choosing the exit code, unless a line below says more.
No proof says that a run finishes, that it doesn't panic, or that its traffic settles.

Every scenario's result, on the roads as its closure or plan leaves them (src/assignment.stet):
- A journey is unreachable exactly when it has no route on open roads. Otherwise its time is that of
  the quickest such route at the reported delays, with the roads' times added in order, as floats.
- An open road's total is its trips plus its own fixed vehicles, and its time is the delay curve's
  value at that total.
- A closed direction carries nothing, fixed or not.
- A scenario is called settled exactly when its gap plus its margin is below the tolerance. The gap
  and the margin themselves are checked at run time. That the margin covers all the rounding, so that
  the exact gap is below the tolerance too, is only tested.
- It's never called out of rounds before the last round, or when its gap is below the tolerance and
  its margin isn't. That it doesn't give up as out of precision too soon is only tested.
- Its result is the one that it has alone, whatever other scenarios are in the run.

Closures and plans:
- `--close` closes both directions of its roads, and no others. Finding those roads by their names is
  only tested.
- A plan's `close` or `change` row touches just the directions that it names, and never one that an
  earlier row of its plan touched. No row affects another plan.
- A change keeps the values that it leaves blank, and the fixed vehicles. A new road has none.
- The scenarios of a run have different names, and a name is only refused as a repeat if it is one.

Those proofs take a plan's rows one at a time. Which rows are accepted, that every one of them ends up
in its plan, and where a new road runs and with what minutes and capacity, are only tested.

Routing and shifting the trips:
- Dijkstra trees put each journey's trips exactly once on a quickest route from its origin to its
  destination, and give the same answer with any number of threads.
- The fast router is handed each journey exactly once, with any number of threads, unless no open
  road leaves its origin. What it does with them is tested, and checked at run time.
- Merging the threads' totals gives their exact sum.
- Shifting traffic between routes never makes or loses a vehicle, or any fraction of one.

The fast router does most of the rounds. So it's not proved that the final volumes carry every routed
trip, which is checked on every run, or that they're identical at any thread count, which is tested.

Counting and reporting:
- Adding up rows for the same two districts loses no trip.
- The summary counts each trip once: as unreachable if its journey is, and otherwise as routed.
- The summary's words for an ending begin with NOT SETTLED exactly when that ending isn't "settled".
- A run that exits with 2 has worked out no traffic, and hasn't begun to save either table. Which
  runs exit with 2 is only tested.

## What's checked at run time
The volumes mostly come from the fast router, so every result is checked before anything is printed
or saved (src/audit.stet). These two checks count only the trips' part of each volume, and it's proved
that no result skips them:
- No volume is negative, and at every place the vehicles balance exactly with the trips that are
  reported as routed. The check is proved to accept just such results.
- The reported volumes, delays and journey times give the reported gap, to within the margin, and
  give that margin too. The check's own arithmetic is only tested, and it shares the margin's formula
  and the 60-minute limit with the code that it checks.

Lost trips upset the balance, unless they form a circuit, such as both halves of a round trip. Those
are caught if they'd take more time than the gap allows. A smaller such loss could pass both checks,
as could two trips that swapped destinations, and for the fast router only tests look for those.

Each round checks that the arcs' keys add up to less than `no_route`, which keeps any quickest
route's below it. Each batch in src/forest.stet checks that its choices fit in 16 bits and its trip
counts in 30. Indexes and overflow are checked where they aren't proved.

## What's only tested
On generated cities of up to 328 places and six batches of origins, against a slow search that shares
no code with the routers:
- The fast router puts each journey on a route from its own origin to its own destination, which is
  the quickest to within its rounding.
- Results pass the checks above, and also a second version of those checks.
- The fast router's loadings, and whole results, are identical with any number of workers.
  test/large_city.sh also compares the built program's output on 1, 2 and 7 threads, with closures
  and plans, and checks the balance and the gap from the saved tables.
- Ordinary small cities settle. Nothing guarantees that every city does.

Traffic that's called settled has a gap below the tolerance, when that's worked out in exact
arithmetic from the numbers that are saved. This is tested on generated cities, with and without a
jammed ferry, at tolerances down to 1e-24. test/island_study.sh adds such a ferry to the bridge
study's city, and checks that the mainland settles as it does without one.

Both measures of the gap are compared with one in exact arithmetic, on generated cities and on a
route of 3,000 roads whose time is rounded the same way at each. The reported gap is also tested on
cities whose times are as short as a float can be.

Against the code in src/plain/, on generated cities and the example town:
- The routes, rounds, volumes, times and the gap that's shown are the same, and so are the saved
  tables. test/bridge_study.sh checks a whole study against checksums of that code's output.
- The quick reader for ordinary trips files is compared with the CSV reader in the same way.

Generated plans are compared with editing a list of directions by hand (src/plain/plans.tests): the
same rows are refused, and the same roads are left. Adding, removing or reordering them changes
nothing in another scenario's report or saved rows. test/plan_study.sh checks that in the bridge
study's city, a plan gives the very numbers that editing the roads file does.

Generated cities with fixed vehicles are checked against the slow search, the exact gap and
src/plain/ too. That the first routes allow for them, and that hours driven leave them out, are tested
by examples. test/fixed_study.sh puts them on the bridge study's main roads, and checks the totals,
the times, the balance and the gap from the saved tables.

The report on generated cities has the warning of noise exactly where its summary's gaps call for
one, and a dead end never seems to change anything without it. Under generated closures and plans,
every fixed vehicle is either still on its road or in the list of those left out.

On generated command lines, every plans file is reported and every output is saved, or else the run
is refused and saves nothing. On a sound disk, every generated output path is either saved to, or
refused by name with nothing saved or made.

test/region_study.sh checks that trips from places with no road take about as long as trips to them,
with the fast router and with Dijkstra trees.

Reading the files, finding a road by its name, and writing the report are otherwise tested by
examples.
