# rush-hour

Spreads a city's trips over its congested roads, and shows where the traffic goes when roads close.

    stet build -o tmp/rush-hour
    tmp/rush-hour example/roads.csv example/trips.csv --close "Old Bridge" --close "Old Bridge,Causeway"

It settles the traffic with every road open, and again for each `--close`. The report begins with a
line for each scenario. Then it lists the busiest roads, the roads and journeys that each closure
changes most, and the journeys that are cut off.

    scenario                       traffic  rounds                 gap  routed  unreachable  hours driven
    all open                       settled       5          0.00000209   7,410            0        1307.8
    ...
    Roads that change most, in vehicles
    road           from       to         before   after  change
    Old Bridge     Market     Station     1,866  closed  -1,866

The *gap* is the room for improvement: the share of all driving time that would be saved if every
driver had the quickest route at the current delays.

| Option | Meaning |
|-|-|
| `--close NAMES` | Adds a scenario that closes these roads. It's a CSV row, so quote a name that has a comma. |
| `--tolerance N` | The traffic is settled once the gap is below this. The default is 0.0001. |
| `--max-rounds N` | Gives up on a scenario after this many rounds. The default is 1000. |
| `--rows N` | How many rows each list shows. The default is 10. |
| `--volumes FILE`, `--journeys FILE` | Save every road and every journey of every scenario as CSV, unrounded. |
| `--threads N` | Uses at most this many threads. The default is one for each core. |

It exits with 0 if every scenario settled, 1 if one didn't, 2 for bad input, and 3 if output was lost.

## Input
Both files are CSV with a header. A place is any name, and a district is a place that has trips.

    road,from,to,minutes,capacity,one_way        from,to,trips
    Old Bridge,Market,Station,3,1500,            Westfield,Station,1100
    Forest Way,University,Eastwood,7,1000,yes    Island,Market,150

- Each road has its own name, and runs both ways unless `one_way` is `yes`. That column is optional.
- `minutes` is its time when it's empty, from 0 to 1,000,000. `capacity` is for each direction, in
  vehicles over the same period as the trips, and is at least 1.
- With traffic, a road takes minutes × (1 + 0.15 × (vehicles / capacity)⁴).
- Trips are whole numbers, and can add up to a billion.

## How it works
Each round, threads grow a route tree from every origin and load its trips onto integer totals of
their own, which are then merged (src/routing.stet). Frank-Wolfe shifts a share of the traffic onto
that loading (src/assignment.stet), and evens out the earlier loadings (src/rebalance.stet). The
traffic is kept as integer shares of the loadings, so nothing is lost to rounding (src/mix.stet).

Most rounds grow eight trees at a time on a contraction hierarchy (src/fast_routing.stet). The final
gap and the journey times always come from plain Dijkstra trees, as does every round in a network
that's too tangled for a hierarchy.

These are cities from test/make_city.awk, on four shared 2 GHz cores whose speed varied.

| Places | Roads | Districts | Trips | Tolerance | Rounds | Time | Memory |
|-:|-:|-:|-:|-:|-:|-:|-:|
| 15,000 | 26,000 | 1,000 | 1.2 million | 0.0001 | 85 | 7 to 9 s | 60 MB |
| 163,000 | 279,000 | 3,000 | 4 million | 0.001 | 33 | 150 s | 560 MB |

## What's proved
- A scenario gives no traffic to a closed road, in either direction. Finding a road by its name, and
  printing the result, are only tested.
- A scenario is called settled exactly when its gap is below the tolerance. That the gap is measured
  correctly, and on the reported flows, is only tested.
- Merging the threads' totals gives their exact sum.
- However traffic is shifted, the loadings' shares are never negative and add up to the whole, and
  each road's volume is exactly what those shares put on it.
- The summary's routed and unreachable trips add up to all the trips that were read. Which of the two
  a trip belongs to is only tested.

## What's only tested
On generated cities, against a slow search that shares no code with the routers:
- A journey is unreachable only if it has no open route, and otherwise has the quickest time.
- Vehicles balance exactly at every junction, and the gap agrees with one worked out afresh.
- The results are identical with any number of workers. test/large_city.sh also compares the built
  program's output on 1, 2 and 7 threads, and checks the balance and the gap from the saved tables.
- Ordinary cities settle. Nothing guarantees that every city does.

Reading the files, the report and the saved tables are tested by examples. Indexes and overflow are
checked at run time where they aren't proved, apart from the two vector sums in src/forest.stet, which
a comment there argues can't overflow.
