# Writes roads.csv and trips.csv for the bridge study, which the program was tuned for. Its city has
# about 16,000 places, 28,000 roads, 1,200 districts and 700,000 trips in 420,000 rows. Any of these
# numbers can be changed, as in
#
#   awk -v side=60 -v districts=300 -v trips=100000 -v seed=7 -f make_bridge_study.awk
#
# The streets form an uneven grid, with an arterial every twelfth block. Each motorway has a
# carriageway each way, and ramps to every sixth block. A river has "Bridge 0" to "Bridge 9".

function random() { seed = (seed * 48271) % 2147483647; return seed / 2147483647 }

function road(name, from, to, minutes, capacity, is_one_way) {
  printf "%s,%s,%s,%.3f,%d,%s\n", name, from, to, minutes, capacity, (is_one_way ? "yes" : "") > "roads.csv"
}

function junction(column, row) { return "J" (row * side + column) }

# A street runs along `line`, which is a row or a column. One-way streets alternate in direction.
function street(from, to, line, km) {
  km *= 0.8 + 0.4 * random()
  if (line % 12 == 6) road("Avenue " (++count), from, to, km * 60 / 50, 3600, 0)
  else if (random() < 0.195) return
  else if (line % 12 == 2) road("Street " (++count), from, to, km * 60 / 35, 1000, 1)
  else if (line % 12 == 3) road("Street " (++count), to, from, km * 60 / 35, 1000, 1)
  else road("Street " (++count), from, to, km * 60 / 30, 500 + 100 * int(4 * random()), 0)
}

# A motorway that runs north to south ends at each bank of the river.
function motorway(name, line, runs_east,    at, way, here, last, below) {
  for (way = 0; way < 2; way++) for (at = 0; at < side; at += 3) {
    here = name "-" way "-" at
    last = name "-" way "-" (at - 3)
    if (at > 0 && (runs_east || at <= river || at - 3 > river)) {
      road("Motorway " here, way ? here : last, way ? last : here, 0.3 + 0.1 * random(), 6000, 1)
    }

    if (at % 6 != 0) continue
    below = runs_east ? junction(at, line) : junction(line, at)
    road("On " here, below, here, 0.3 + 0.2 * random(), 2400, 1)
    road("Off " here, here, below, 0.3 + 0.2 * random(), 2400, 1)
  }
}

function attraction(a, b) {
  return homes[a] * jobs[b] * exp(-5.9 * sqrt((x[a] - x[b]) ^ 2 + (y[a] - y[b]) ^ 2) / side)
}

BEGIN {
  if (!side) side = 120
  if (!districts) districts = 1200
  if (!trips) trips = 700000
  if (!seed) seed = 2027
  river = int(side * 0.45)
  for (at = 0; at < side; at++) { width[at] = 0.12 + 0.16 * random(); height[at] = 0.12 + 0.16 * random() }

  print "road,from,to,minutes,capacity,one_way" > "roads.csv"
  for (row = 0; row < side; row++) for (column = 0; column < side; column++) {
    here = junction(column, row)
    if (column + 1 < side) street(here, junction(column + 1, row), row, width[column])
    if (row + 1 < side && row != river) street(here, junction(column, row + 1), column, height[row])
  }

  for (at = 0; at < 10; at++) {
    column = int((at + 0.5) * side / 10)
    road("Bridge " at, junction(column, river), junction(column, river + 1), 0.8, 4400, 0)
  }

  motorway("M1", int(side * 0.15), 1)
  motorway("M2", int(side * 0.55), 1)
  motorway("M3", int(side * 0.85), 1)
  motorway("M4", int(side * 0.25), 0)
  motorway("M5", int(side * 0.75), 0)

  # A district joins the corners of one block.
  for (a = 0; a < districts; a++) {
    x[a] = int((side - 1) * random())
    do y[a] = int((side - 1) * random()); while (y[a] == river)
    homes[a] = 0.4 + 1.2 * random()
    jobs[a] = 0.2 + 2.5 * random() ^ 3
    first = int(4 * random())
    for (gate = 2 + int(3 * random()); gate > 0; gate--) {
      corner = (first + gate) % 4
      road("Gate " a "-" gate, "D" a, junction(x[a] + corner % 2, y[a] + int(corner / 2)), 0.3 + 0.4 * random(), 5000, 0)
    }
  }

  for (a = 0; a < districts; a++) for (b = 0; b < districts; b++) if (a != b) total += attraction(a, b)
  print "from,to,trips" > "trips.csv"
  for (a = 0; a < districts; a++) for (b = 0; b < districts; b++) {
    count = a == b ? 0 : int(trips * attraction(a, b) / total + random())
    if (count > 0) printf "D%d,D%d,%d\n", a, b, count > "trips.csv"
  }
}
