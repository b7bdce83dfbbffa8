# rush-hour

Spreads a city's trips over its congested roads, and shows where the traffic goes when roads close.

    stet build -o tmp/rush-hour
    tmp/rush-hour example/roads.csv example/trips.csv --close "Old Bridge" --close "Old Bridge,Causeway"

It settles the traffic with every road open, and again for each `--close`. The report begins with a
line for each scenario. Then it lists the busiest roads, the roads and journeys that each closure
changes most, and the journeys that are cut off.

    scenario                       traffic  rounds                 gap  routed  unreachable  hours driven
    all open                       settled       5          0.00000209   7,410            0        1307.8
    ...
    Roads that change most, in vehicles
    road           from       to         before   after  change
    Old Bridge     Market     Station     1,866  closed  -1,866

The *gap* is the room for improvement: the share of all driving time that would be saved if every
driver had the quickest route at the current delays.

| Option | Meaning |
|-|-|
| `--close NAMES` | Adds a scenario that closes these roads. It's a CSV row, so quote a name that has a comma. |
| `--tolerance N` | The traffic is settled once the gap is below this. The default is 0.0001. |
| `--max-rounds N` | Gives up on a scenario after this many rounds. The default is 1000. |
| `--rows N` | How many rows each list shows. The default is 10. |
| `--volumes FILE`, `--journeys FILE` | Save every road and every journey of every scenario as CSV, unrounded. |
| `--threads N` | Uses at most this many threads. The default is one for each core. |

It exits with 0 if every scenario settled, 1 if one didn't, 2 for bad input, and 3 if output was lost.

## Input
Both files are CSV with a header. A place is any name, and a district is a place that has trips.

    road,from,to,minutes,capacity,one_way        from,to,trips
    Old Bridge,Market,Station,3,1500,            Westfield,Station,1100
    Forest Way,University,Eastwood,7,1000,yes    Island,Market,150

- Each road has its own name, and runs both ways unless `one_way` is `yes`. That column is optional.
- `minutes` is its time when it's empty, from 0 to 1,000,000. `capacity` is for each direction, in
  vehicles over the same period as the trips, and is at least 1.
- With traffic, a road takes minutes × (1 + 0.15 × (vehicles / capacity)⁴).
- Trips are whole numbers, and can add up to a billion.

## How it works
Each round, threads grow a route tree from every origin and load its trips onto integer totals of
their own, which are then merged (src/routing.stet). Frank-Wolfe shifts a share of the traffic onto
that loading (src/assignment.stet), and evens out the earlier loadings (src/rebalance.stet). The
traffic is kept as integer shares of the loadings, so nothing is lost to rounding (src/mix.stet).

The scenarios are settled side by side, and cores that run out of scenarios help with the rest.

Most rounds run on a contraction hierarchy (src/fast_routing.stet). They leave out the shortcuts that
a detour beats (src/shortcuts.stet), and grow 64 neighboring origins' trees at a time, in vectors
(src/forest.stet). The final gap and the journey times come from an exact search of the roads
themselves (src/timetable.stet, src/gap.stet). Plain Dijkstra trees decide whenever rounding could
change the verdict or the gap that's shown, and do every round in a network that's too tangled for a
hierarchy.

src/plain/ has the slower, simpler code that this replaced. Only the tests use it. The two break ties
and add floats in the same order, since the least difference in one round leads to other volumes.

These times are from four shared 2 GHz cores with AVX-512, whose speed varied by half. The first city
is from test/make_bridge_study.awk, with both tables saved, and the others from test/make_city.awk.

| Places | Roads | Districts | Trips | Scenarios | Tolerance | Rounds | Time | Memory |
|-:|-:|-:|-:|-:|-:|-:|-:|-:|
| 16,000 | 28,000 | 1,200 | 700,000 | 4 | 0.0001 | 66 to 109 | 2.5 to 4 s | 135 MB |
| 15,000 | 26,000 | 1,000 | 1.2 million | 1 | 0.0001 | 85 | 2 s | 56 MB |
| 163,000 | 279,000 | 3,000 | 4 million | 1 | 0.001 | 33 | 17 to 20 s | 395 MB |

Each scenario that's being settled has memory of its own, so fewer threads need less. With
`--threads 1`, the first study takes 10 s and 65 MB.

## What's proved
- A scenario gives no traffic to a closed road, in either direction. Finding a road by its name, and
  printing the result, are only tested.
- A scenario is called settled exactly when its gap is below the tolerance. That the gap is measured
  correctly, and on the reported flows, is only tested.
- Merging the threads' totals gives their exact sum.
- However traffic is shifted, the loadings' shares are never negative and add up to the whole, and
  each road's volume is exactly what those shares put on it. Storing a loading in 16 bits loses
  no trip.
- The summary's routed and unreachable trips add up to all the trips that were read. Which of the two
  a trip belongs to is only tested.

## What's only tested
On generated cities, against a slow search that shares no code with the routers:
- A journey is unreachable only if it has no open route, and otherwise has the quickest time.
- Vehicles balance exactly at every junction, and the gap agrees with one worked out afresh.
- The results are identical with any number of workers. test/large_city.sh also compares the built
  program's output on 1, 2 and 7 threads, and checks the balance and the gap from the saved tables.
- Ordinary cities settle. Nothing guarantees that every city does.

Against the code in src/plain/, on generated cities and the example town:
- The routes, rounds, volumes, times and the gap that's shown are the same, and so are the saved
  tables. test/bridge_study.sh checks a whole study against checksums of that code's output.
- The quick reader for ordinary trips files is compared with the CSV reader in the same way.

Reading the files and the report are otherwise tested by examples. Indexes and overflow are checked at
run time where they aren't proved. The trip counts in src/forest.stet are checked once for each batch.
