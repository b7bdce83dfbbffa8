#!/bin/sh
# Adds an island to the bridge study's city. Its 2,000 trips jam the one ferry, and use no other road.
set -eu
here=$(dirname "$0")
. "$here/timing.sh"

awk -f "$here/make_bridge_study.awk"
timed alone "$PROGRAM" roads.csv trips.csv --volumes alone > report

echo "Ferry,Island,J100,20,100," >> roads.csv
echo "Island,J100,2000" >> trips.csv
timed with_island "$PROGRAM" roads.csv trips.csv --volumes with_island > report
grep -Eq '^all open +settled .* 702,278 +0 ' report

# The mainland settles as it does without the island. The tolerance leaves some play, so a few of
# its 51,000 volumes may differ by over 100 vehicles.
awk -F, '
  { gsub(/"/, "") }
  FILENAME == "alone" { was[FNR] = $7; next }
  FNR in was && ($7 - was[FNR]) ^ 2 > 100 ^ 2 { moved++ }
  END { if (moved > 5) { print moved " mainland volumes changed"; exit 1 } }
' alone with_island

# The fast router still does the work. One round of Dijkstra trees, as a verdict may need, takes
# nearly as much time as all the others.
takes_at_most with_island 4 alone
