# Writes roads.csv and trips.csv for a made-up city on a river. The same numbers give the same city.
#
#   awk -v side=120 -v districts=1000 -v trips=2000000 -f make_city.awk
#
# The junctions form a square grid, with some streets missing and an avenue every eighth block. Only
# the avenues cross the river, by "Bridge 0" and so on. Near districts exchange more trips.

function random() { seed = (seed * 48271) % 2147483647; return seed / 2147483647 }

function road(name, from, to, is_avenue) {
  if (!is_avenue && random() < 0.15) return
  minutes = is_avenue ? 0.25 + 0.15 * random() : 0.4 + 0.6 * random()
  printf "%s,%s,%s,%.3f,%d\n", name, from, to, minutes, (is_avenue ? 4000 : 900) > "roads.csv"
}

function attraction(a, b) { return 1 / (5 + (x[a] - x[b]) ^ 2 / side + (y[a] - y[b]) ^ 2 / side) ^ 2 }

BEGIN {
  seed = 2027
  print "road,from,to,minutes,capacity" > "roads.csv"
  for (row = 0; row < side; row++) for (column = 0; column < side; column++) {
    here = column ":" row
    if (column + 1 < side) road("E" here, here, (column + 1) ":" row, row % 8 == 4)
    if (row + 1 == side) continue
    below = column ":" (row + 1)
    if (row != int(side / 2)) road("S" here, here, below, column % 8 == 4)
    else if (column % 8 == 4) road("Bridge " int(column / 8), here, below, 1)
  }

  for (a = 0; a < districts; a++) {
    x[a] = int(side * random())
    y[a] = int(side * random())
    printf "Gate %d,D%d,%d:%d,0.5,9000\n", a, a, x[a], y[a] > "roads.csv"
  }

  for (a = 0; a < districts; a++) for (b = 0; b < districts; b++) if (a != b) total += attraction(a, b)
  print "from,to,trips" > "trips.csv"
  for (a = 0; a < districts; a++) for (b = 0; b < districts; b++) {
    count = a == b ? 0 : int(trips * attraction(a, b) / total + random())
    if (count > 0) printf "D%d,D%d,%d\n", a, b, count > "trips.csv"
  }
}
