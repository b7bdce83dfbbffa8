# rush-hour

This command shows a transport planner where the traffic goes if a bridge closes. You give it a
city's roads and the trips that people make. It spreads the trips over the congested roads until few
drivers could find a quicker way. Then it does the same with roads closed, changed or added, and
reports the differences.

## Running a bridge study
You need two CSV files, each with a header. The roads file gives each road's name, the two places
that it joins, the minutes that it takes when it's empty, and its capacity in vehicles. A road runs
both ways unless `one_way` is `yes`. This is how example/roads.csv begins:

    road,from,to,minutes,capacity,one_way
    North Bridge,Northgate,Docks,4,2400,
    Old Bridge,Market,Station,3,1500,
    South Bridge,Mill,University,6,1800,

The trips file says how many trips go from one place to another. A place is any name, and a district
is a place that has trips. This is how example/trips.csv begins:

    from,to,trips
    Westfield,Station,1100
    Westfield,Docks,800
    Westfield,University,600

Run these commands in the project's folder. They build the program, and study the example town
without Old Bridge, and then without both Old Bridge and the Causeway.

    stet build -o tmp/rush-hour
    tmp/rush-hour example/roads.csv example/trips.csv --rows 3 \
      --close "Old Bridge" --close "Old Bridge,Causeway"

This is the whole report:

    scenario                       traffic  rounds                 gap  routed  unreachable  hours driven
    all open                       settled       5          0.00000209   7,410            0        1307.8
    without Old Bridge             settled       3   0.000000000000158   7,410            0        1697.3
    without Old Bridge + Causeway  settled       3  0.0000000000000799   7,200          210        1648.3

    == all open ==

    Busiest roads
    road         from       to       vehicles  of capacity  minutes
    Old Bridge   Market     Station     1,866         124%      4.1
    Old Bridge   Station    Market      1,600         107%      3.6
    High Street  Westfield  Market      1,800          90%      6.6
    and 18 more

    == without Old Bridge ==

    The average trip that can still be made goes from 10.6 to 13.7 minutes.
    Small changes may be noise, which shrinks with the gap.

    Roads that change most, in vehicles
    road          from       to       before   after  change
    Old Bridge    Market     Station   1,866  closed  -1,866
    Old Bridge    Station    Market    1,600  closed  -1,600
    North Bridge  Northgate  Docks     1,434   2,864  +1,430
    and 15 more

    Journeys that change most, in minutes
    from        to       trips  before  after  change
    Eastwood    Market   1,200    10.0   18.2    +8.3
    Westfield   Station  1,100    10.7   18.0    +7.4
    University  Market     250     7.6   11.0    +3.4
    and 11 more

    == without Old Bridge + Causeway ==

    The average trip that can still be made goes from 10.6 to 13.7 minutes.
    Small changes may be noise, which shrinks with the gap.

    Roads that change most, in vehicles
    road          from       to       before   after  change
    Old Bridge    Market     Station   1,866  closed  -1,866
    Old Bridge    Station    Market    1,600  closed  -1,600
    North Bridge  Northgate  Docks     1,434   2,864  +1,430
    and 17 more

    Journeys that change most, in minutes
    from        to       trips  before  after  change
    Eastwood    Market   1,200    10.0   18.0    +8.0
    Westfield   Station  1,100    10.7   18.0    +7.4
    University  Market     250     7.6   11.0    +3.4
    and 10 more

    Unreachable journeys
    from     to      trips
    Island   Market    150
    Station  Island     60

## Reading the report
A *scenario* is one state of the roads. The first is always "all open", and each `--close` or plan
adds another. The report begins with a line for each of them.
- `traffic` is `settled` if drivers could gain very little by changing their routes. Otherwise it's
  `NOT SETTLED`, with [the reason](#when-traffic-is-settled).
- `rounds` is how many times the program looked for quicker routes.
- `gap` is the share of the driving time that quicker routes could still save. It has to be below the
  *tolerance*, which is 0.0001 unless you choose another.
- `routed` counts the trips that have a route, and `unreachable` counts those that have none.
- `hours driven` is the time that all the routed trips take together.

Each scenario then has a section. The one for all open lists the roads that are busiest for their
capacity. The others are compared with all open: they give the average trip's time, and the roads
and journeys that change most. A *journey* is all the trips from one district to another, and any
that are cut off are listed last. Each direction of a road has a row of its own.

### Three things that can mislead
**Hours driven can fall when trips are cut off,** because an unreachable trip drives nowhere. In the
example, closing the Causeway as well as Old Bridge takes it from 1697.3 to 1648.3. That's no gain,
since the Island's 210 trips can no longer be made. Always read it beside the unreachable count.

**A trip within a district counts in the average, as 0 minutes.** If you add `Market,Market,3000` to
the example's trips, the traffic stays the same. But closing Old Bridge then takes the average from
7.5 to 9.8 minutes, in place of 10.6 to 13.7.

**Names must match exactly, so a slip in one makes a new place, with no warning.** Only the spaces,
tabs and line breaks around a name are ignored. Its case matters, and so does a no-break space, which
can't be seen. If Old Bridge ends at `station` in place of `Station`, it leads nowhere, and closing
it looks harmless: the average goes from 13.7 to 13.7 minutes, and no trip is unreachable.

### Small changes may be noise
Each scenario stops somewhere else within the tolerance, and the report lists that difference along
with the scenario's real effect. No rule can tell the two apart. So if a closure's or a plan's gap,
or all open's, is shown as anything but `0`, a warning of noise follows that scenario's average.

The noise can be large on a single street. test/make_bridge_study.awk writes a *test city* of 28,000
roads. There, the plan `Spur,add,Spur,J100,Nowhere,1,1000` adds only a two-way spur, which no trip
can use. Both scenarios settle, and all of these changes are noise:

| `--tolerance` | Road directions that change | Largest change, in vehicles | Journeys that change | Time |
|-|-:|-|-:|-:|
| 0.0001, the default | 15,809 | 96, as Street 14784 goes from 250 to 154 | 5,145 | 1 s |
| 0.00001 | 9,590 | 38 | 0 | 3 s |
| 0.000001 | 4,582 | 21 | 0 | 20 s |

To check a change, run the study again with a finer tolerance, such as `--tolerance 0.000001`, and
raise `--max-rounds` if it runs out. Find the same road or journey by `--rows`, or in the saved
tables. A real change stays about the same size, while noise shrinks or moves to other roads.

## The values in the files
- Each road needs a name of its own. The `one_way` column is optional.
- `minutes` is its time when it's empty, from 0 to 1,000,000. `capacity` is for each direction, in
  vehicles over the same period as the trips, and is at least 1.
- With traffic, a road takes minutes × (1 + 0.15 × (vehicles / capacity)⁴).
- Trips are whole numbers, and can add up to a billion.

### Buses and lorries
Vehicles on set routes take up room, but don't look for a quicker way. Give them in the roads file's
optional `fixed` column, as the number on each direction of the road. It's a whole number from 0 to
1,000,000, and a blank is 0.

    road,from,to,minutes,capacity,fixed
    Old Bridge,Market,Station,3,1500,300

- A road's vehicles are its trips plus its fixed ones. That total sets its delay, and is what the
  report's lists of roads show and rank. With 1,200 trips, Old Bridge has 1,500 vehicles and takes
  3.45 minutes.
- Fixed vehicles aren't trips. The routed and unreachable counts, hours driven, the average, the gap
  and its margin cover only the trips, at the delays that all the vehicles cause.
- They never move. If a scenario closes their direction, they're left out of it, and aren't diverted,
  so the roads nearby may look too quick. That scenario's first list is then "Fixed vehicles left
  out", with each such direction and its number, most first.
- A plan's `change` keeps a road's fixed vehicles, and a road that it adds has none.
- In the saved volumes, `vehicles` is the total. If the roads file has the `fixed` column, even all
  blank, that table gains a last column, `trip_vehicles`, with the trips' part.

## Plans
A plan can shut one direction, take away a lane or add a temporary bridge. These two are in
example/plans.csv:

    plan,action,road,from,to,minutes,capacity,one_way
    One lane,change,Old Bridge,,,4,700,
    Works,close,Old Bridge,Market,Station,,,
    Works,add,Pontoon,Market,Station,6,500,yes

The file is read like the others, with the same ranges, and only its first three columns are
required. All the rows with one plan's name make one scenario, which is compared with "all open".
Plans come in the order that they first appear.

- `close` closes a road of the roads file.
- `change` sets such a road's `minutes`, `capacity` or both. A blank keeps the old value.
- With `from` and `to`, those two touch only that direction. With neither, they touch the whole road.
- `add` builds a road, given as in the roads file but with no `fixed`. It may reach new places, or
  ones that only trips name. It exists only in its plan.

A row is refused, by its line, if it has an unknown action, road or direction, lacks a cell that its
action needs, or fills one that it doesn't use. So is one that adds a name which the roads file or
its plan has, or touches a direction that its plan already touched. A plan can't have another
scenario's name.

This command studies the two plans above:

    tmp/rush-hour example/roads.csv example/trips.csv --plans example/plans.csv --rows 3

Its report ends with this section:

    == Works ==

    The average trip that can still be made goes from 10.6 to 11.6 minutes.
    Small changes may be noise, which shrinks with the gap.

    Changed and new roads
    road     from    to       vehicles  of capacity  minutes
    Pontoon  Market  Station       706         141%      9.6

    Roads that change most, in vehicles
    road          from       to       before   after  change
    Old Bridge    Market     Station   1,866  closed  -1,866
    North Bridge  Northgate  Docks     1,434   2,294    +860
    Pontoon       Market     Station     new     706    +706
    and 9 more

    Journeys that change most, in minutes
    from       to          trips  before  after  change
    Westfield  Station     1,100    10.7   15.8    +5.1
    Market     University    300     8.1   11.2    +3.1
    Westfield  Docks         800    11.1   11.7    +0.6
    and 7 more

"Changed and new roads" has each direction that the plan changes or adds, even an empty one. A plan
that routes trips which "all open" can't also lists "Journeys that become possible". In the saved
volumes, a plan's new roads follow those of the roads file. Its journeys are in the usual order.

## Options and exit codes
| Option | Meaning |
|-|-|
| `--close NAMES` | Adds a scenario that closes these roads. It's a CSV row, so quote a name that has a comma. Two scenarios with the same name are refused. |
| `--plans FILE` | Adds a scenario for each plan in this file, after those of `--close`. See [Plans](#plans). |
| `--tolerance N` | The traffic is settled once the gap plus its margin is below this. It can be any number above 0 and below 1, and the default is 0.0001. |
| `--max-rounds N` | Gives up on a scenario after this many rounds. The default is 1000. |
| `--rows N` | How many rows each list shows. The default is 10. |
| `--volumes FILE`, `--journeys FILE` | Save every road and every journey of every scenario as CSV, unrounded. Each row has its scenario's whole name, and says whether it settled. |
| `--threads N` | Uses at most this many threads. The default is one for each core. |

A second `--plans`, `--volumes` or `--journeys` is refused, even with the same file. If an option
that takes a number is repeated, the last one wins.

The program exits with 0 if every scenario settled, 1 if one didn't, 2 for bad input, and 3 if output
was lost. An output that's a folder, or whose folder doesn't exist or isn't one, is bad input, and is
refused before any traffic is worked out. If any scenario's result fails one of
[the checks below](#whats-checked-at-run-time), which would be a bug, the program reports and saves
nothing, and exits with 101.

## When traffic is settled
The *gap* is the room for improvement: the time that would be saved if every driver had the quickest
route at the current delays, as a share of the driving time. In that driving time, no road counts
for more than 60 minutes a vehicle, so one hopeless jam can't hide the rest of the city's gap. A gap
above 1 is given as 1.

The *margin* is the most that rounding could hide in the gap. It's 2⁻⁵² × (places + 4 × road
directions + 64), times the ratio of the full driving time to the time that's counted. That's about
5e-11 in a city of 28,000 roads where none in use takes over an hour. The gap that's shown doesn't
include the margin, and a scenario with no driving time has neither.

A scenario is settled once its gap plus its margin is below the tolerance. If the gap is below the
tolerance but the margin alone reaches it, the scenario stops as `NOT SETTLED: out of precision`. If
it uses up `--max-rounds` first, it stops as `NOT SETTLED: out of rounds`. Either way, it's still
reported and saved.

## Speed and memory
These times are from four shared 2 GHz cores with AVX-512, whose speed varied by half. The first row
is a study of the test city with both tables saved, and the other cities are from test/make_city.awk.

| Places | Roads | Districts | Trips | Scenarios | Tolerance | Rounds | Time | Memory |
|-:|-:|-:|-:|-:|-:|-:|-:|-:|
| 16,000 | 28,000 | 1,200 | 700,000 | 4 | 0.0001 | 66 to 109 | 2.5 to 4 s | 135 MB |
| 15,000 | 26,000 | 1,000 | 1.2 million | 1 | 0.0001 | 85 | 2 s | 56 MB |
| 163,000 | 279,000 | 3,000 | 4 million | 1 | 0.001 | 33 | 17 to 20 s | 395 MB |

Each scenario that's being settled has memory of its own, so fewer threads need less. With
`--threads 1`, the first study takes 10 s and 65 MB. A plan takes as long as a closure there, and up
to 4 MB more while it's being settled.

An island with 2,000 trips and a 20-minute ferry of capacity 100 hardly slows that study, but a far
worse jam does. With a capacity of 10 it takes eight times as long, and with 1 each scenario takes a
minute to run out of precision. If fixed vehicles make a road take over 1,000,000 minutes and no trip
takes it, the study stays quick. But one trip that needs such a road is enough to slow a study. With
the road `Busway,5:5,Isle,3,1,300`, whose last cell is `fixed`, and the trip `D1,Isle,1`, the largest
city above takes over five minutes.

A large closure takes many more rounds, and can take a minute. The test city needs 690 rounds without
Bridges 0 to 4. Without Bridges 0 to 5 it runs out of rounds, but settles with `--tolerance 0.001`.

You can give a whole region's trips with one city's roads. In the test city, 100,000 trips from as
many places with no road add about a second to a scenario, and so do as many trips to such places.

## How it works
Each round, threads grow a route tree from every origin and load its trips onto integer totals of
their own, which are then merged (src/routing.stet). Frank-Wolfe shifts a share of the traffic onto
that loading (src/assignment.stet), and evens out the earlier loadings (src/rebalance.stet). The
traffic is kept as integer shares of the loadings, so nothing is lost to rounding (src/mix.stet).
Fixed vehicles are kept apart from it, in each road's delay curve (src/delay.stet).

The scenarios are settled side by side, and cores that run out of scenarios help with the rest. A plan
is kept as its differences from the roads file (src/plans.stet), and is worked out on a city of its
own, which shares the lists that the plan leaves alone (src/scenario.stet).

A round has up to three steps, and ends as soon as one shifts the traffic or gives a verdict.
1. The *fast router* does most rounds, on a contraction hierarchy (src/fast_routing.stet). It leaves
   out the shortcuts that a detour beats (src/shortcuts.stet), and grows 64 neighboring origins'
   trees at a time, in vectors (src/forest.stet). Its times are rounded, so it gives no verdict.
2. An *exact search* of the roads themselves gives the final gap and the journey times
   (src/timetable.stet, src/gap.stet).
3. *Dijkstra trees* decide whenever rounding could change the verdict or the gap that's shown
   (src/route_tree.stet). They do every round in a network that's too tangled for a hierarchy, and
   more of the rounds when a very bad jam makes the fast router's times too coarse.

If fixed vehicles alone make a road take over 1,000,000 minutes, Dijkstra trees find the first routes,
and the fast router gets capped times (src/fast_rounds.stet). An origin that no open road leaves
needs no search (src/dead_ends.stet).

src/plain/ has the slower, simpler code that the program had before it was tuned. Only the tests use
it. The two break ties and add floats in the same order, since the least difference in one round
leads to other volumes.

## What's proved
The proofs are about working out the traffic. Reading the files and the options is only tested, and
so are writing the report and the tables and choosing the exit code, unless a line below says more.
No proof says that a run finishes, that it doesn't panic, or that its traffic settles.

These are proved of every scenario's result, on the roads as its closure or plan leaves them
(src/assignment.stet):
- A journey is unreachable exactly when it has no route on open roads. Otherwise its time is that of
  the quickest such route at the reported delays, with the roads' times added in order, as floats.
- An open road's total is its trips plus its own fixed vehicles, and its time is the delay curve's
  value at that total.
- A closed direction carries nothing, fixed or not.
- A scenario is called settled exactly when its gap plus its margin is below the tolerance. The gap
  and the margin themselves are checked at run time. That the margin covers all the rounding, so that
  the exact gap is below the tolerance too, is only tested.
- It's never called out of rounds before the last round, or when its gap is below the tolerance and
  its margin isn't. That it doesn't give up as out of precision too soon is only tested.
- Its result is the one that it has alone, whatever other scenarios are in the run.

These are proved of closures and plans:
- `--close` closes both directions of its roads, and no others. Finding those roads by their names is
  only tested.
- A plan's `close` or `change` row touches just the directions that it names, and never one that an
  earlier row of its plan touched. No row affects another plan.
- A change keeps the values that it leaves blank, and the fixed vehicles. A new road has none.
- The scenarios of a run have different names, and a name is only refused as a repeat if it is one.

Those proofs take a plan's rows one at a time. Which rows are accepted, that every one of them ends up
in its plan, and where a new road runs and with what minutes and capacity, are only tested.

These are proved of routing and shifting the trips:
- Dijkstra trees put each journey's trips exactly once on a quickest route from its origin to its
  destination, and give the same answer with any number of threads.
- The fast router is handed each journey exactly once, with any number of threads, unless no open
  road leaves its origin. What it does with them is tested, and checked at run time.
- Merging the threads' totals gives their exact sum.
- Shifting traffic between routes never makes or loses a vehicle, or any fraction of one.

The fast router does most of the rounds. So it's not proved that the final volumes carry every routed
trip, which is checked on every run, or that they're identical at any thread count, which is tested.

These are proved of counting and reporting:
- Adding up rows for the same two districts loses no trip.
- The summary counts each trip once: as unreachable if its journey is, and otherwise as routed.
- The summary's words for an ending begin with NOT SETTLED exactly when that ending isn't "settled".
- A run that exits with 2 has worked out no traffic, and hasn't begun to save either table. Which
  runs exit with 2 is only tested.

## What's checked at run time
The volumes mostly come from the fast router, so every result is checked before anything is printed
or saved (src/audit.stet). These two checks count only the trips' part of each volume, and it's proved
that no result skips them:
- No volume is negative, and at every place the vehicles balance exactly with the trips that are
  reported as routed. The check is proved to accept just such results.
- The reported volumes, delays and journey times give the reported gap, to within the margin, and
  give that margin too. The check's own arithmetic is only tested, and it shares the margin's formula
  and the 60-minute limit with the code that it checks.

Lost trips upset the balance, unless they form a circuit, such as both halves of a round trip. Those
are caught if they'd take more time than the gap allows. A smaller such loss could pass both checks,
as could two trips that swapped destinations, and for the fast router only tests look for those.

Each round checks that the arcs' keys add up to less than `no_route`, which keeps any quickest
route's below it. Each batch in src/forest.stet checks that its choices fit in 16 bits and its trip
counts in 30. Indexes and overflow are checked where they aren't proved.

## What's only tested
A test tries some inputs, where a proof covers them all. Many of these tests generate their cities,
with up to 328 places and six batches of origins. `stet prove --thorough` checks the proofs, and
`stet test --thorough --scripts` runs the tests and the scripts in test/.

**The fast router finds the right routes.** On generated cities, it puts each journey on a route from
its own origin to its own destination, which is the quickest to within its rounding. A slow search
that shares no code with the routers is the judge. Whole results, with and without fixed vehicles,
agree with that search, and pass both the checks above and a second version of those checks.

**The number of threads changes nothing.** On generated cities, the fast router's loadings and whole
results are identical with any number of workers. test/large_city.sh compares the built program's
output on 1, 2 and 7 threads, with closures and plans, and checks the balance and the gap from the
saved tables.

**Settled traffic really has a gap below the tolerance.** The tests work that gap out in exact
arithmetic from the numbers that are saved. They use generated cities, some with a jammed ferry or
fixed vehicles, and their finest tolerance is 1e-24. Both of the program's measures of the gap are
compared with an exact one, on generated cities and on a route of 3,000 roads whose time is rounded
the same way at each. The reported gap is also tested on cities whose times are as short as a float
can be.

**Ordinary small cities settle.** Nothing guarantees that every city does. test/island_study.sh adds
a jammed ferry to the test city, and checks that the mainland settles as it does without one.

**Tuning changed no answer.** The program and the code in src/plain/ give the same routes, rounds,
volumes, times and shown gap, on generated cities, with and without fixed vehicles, and on the example
town. They save the same tables too, and test/bridge_study.sh checks a whole study against checksums
of that code's output. The quick reader for ordinary trips files is compared with the CSV reader.

**A plan does what editing the roads would.** Generated plans are compared with editing a list of
directions by hand (src/plain/plans.tests): the same rows are refused, and the same roads are left.
Adding, removing or reordering them changes nothing in another scenario's report or saved rows.
test/plan_study.sh checks that in the test city, a plan gives the very numbers that editing the roads
file does.

**Fixed vehicles are accounted for.** Under generated closures and plans, every fixed vehicle is
either still on its road or in the list of those left out. Examples show that the first routes allow
for them, and that hours driven leave them out. test/fixed_study.sh puts them on the test city's main
roads, and checks the totals, the times, the balance and the gap from the saved tables.

**The report warns of noise.** On generated cities, it has the warning exactly where its summary's
gaps call for one, and a spur that no trip can use never seems to change anything without it.

**No file that you name is ignored.** On generated command lines, every plans file is reported and
every output is saved, or else the run is refused and saves nothing. On a sound disk, every generated
output path is either saved to, or refused by name with nothing saved or made.

**A region's trips stay quick.** test/region_study.sh checks that trips from places with no road take
about as long as trips to them, with the fast router and with Dijkstra trees.

Reading the files, finding a road by its name, and writing the report are otherwise tested by
examples. test/run.sh checks that the first report on this page is what the program prints.
