#!/bin/sh
# A region's trips with one city's roads. Trips from places that no road touches take about as long
# as the same trips to those places.
set -eu
here=$(dirname "$0")
. "$here/timing.sh"

# Runs the program on trips.csv plus 100,000 such trips, first to the places and then from them. It
# takes the number of districts, and then any options.
compare() {
  awk -v n="$1" 'BEGIN { for (i = 0; i < 100000; i++) print "X" i ",D" (i % n) ",1" }' > rows
  shift
  cat trips.csv rows > from.csv
  awk -F, '{ print $2 "," $1 "," $3 }' rows | cat trips.csv - > to.csv
  timed to_places "$PROGRAM" roads.csv to.csv --volumes to_volumes "$@" > to_report
  timed from_places "$PROGRAM" roads.csv from.csv --volumes volumes --journeys journeys "$@" > report
  takes_at_most from_places 3 to_places 1
  test "$(grep -c '^all open,yes,X[0-9]*,D[0-9]*,unreachable,1,$' journeys)" = 100000
}

awk -f "$here/make_bridge_study.awk"
compare 1200
grep -Eq '^all open +settled +66 +0.0000994 +700,278 +100,000 +150529.8$' report
cmp to_volumes volumes

# Each search has to pass over them, in every kind of scenario. A busway that's blocked by its fixed
# vehicles has Dijkstra trees find the first routes, before the fast router and the exact search.
awk -v side=30 -v districts=50 -v trips=30000 -f "$here/make_bridge_study.awk"
awk 'NR == 1 { print $0 ",fixed"; print "Busway,J1,Depot,3,1,,300"; next } { print $0 "," }' roads.csv > with_bus
mv with_bus roads.csv
printf 'plan,action,road,from,to,minutes,capacity\nTrack,add,Track,X7,J1,6,100\n' > plans.csv
compare 50 --close "Bridge 4" --plans plans.csv
grep -q '^Track,yes,X7,D7,routed,1,' journeys

# These roads are too tangled for a hierarchy, so Dijkstra trees do every round.
awk 'BEGIN {
  print "road,from,to,minutes,capacity"
  for (i = 0; i < 16000; i++) {
    seed = ((i ? seed : 2027) * 48271) % 2147483647
    print "R" i ",D" (i % 4000) ",D" (seed % 4000) "," (1 + seed % 7) ",100"
  }
}' > roads.csv
printf 'from,to,trips\nD0,D1,300\nD2,D3,300\n' > trips.csv
compare 2 --tolerance 0.01
cmp to_volumes volumes
