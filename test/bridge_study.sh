#!/bin/sh
# Runs the study that the program was tuned for. The checksums are of what it wrote before it was
# tuned, which is what the code in src/plain/ computes. They leave out the warnings of noise.
set -eu
awk -f "$(dirname "$0")/make_bridge_study.awk"
"$PROGRAM" roads.csv trips.csv --close "Bridge 4" --close "Bridge 2" --close "Bridge 5,Bridge 6" \
  --volumes volumes --journeys journeys > printed

warning="Small changes may be noise, which shrinks with the gap."
test "$(grep -cFx "$warning" printed)" = 3
grep -vFx "$warning" printed > report

cksum roads.csv trips.csv report volumes journeys > found
diff - found << END
2149613691 1019192 roads.csv
2996860744 5145352 trips.csv
2826889705 4898 report
4149195611 16274972 volumes
3970103837 106436846 journeys
END
