import random
import ./assignment { Assignment, Verdict }
import ./city { Journey, Link, Minutes, Place }
import ./plain/export as plain
import ./scenario { Scenario }

const scraps: List<Text> = [
  "a",
  "Z",
  "7",
  "0",
  "é",
  " ",
  "\t",
  "\n",
  "\r",
  ",",
  ";",
  "\"",
  "'",
  "=",
  "@",
  "+",
  "-",
  ".",
  "%",
  "ID",
  "\u{feff}",
  "1e5",
  "true",
]

const minutes: List<Minutes?> = [
  none,
  0.0,
  5e-324,
  9.99e-7,
  1e-6,
  0.1,
  12.0,
  123456.789012345,
  1e20,
  9.999999999999999e20,
  1e21,
  1.5e41,
]

fn any_name(edit rng: random.Rng) -> Text {
  if rng.below(2) == 0 { return "n{rng.below(100)}" }
  List.filled_by(1 + rng.below(4), _ => scraps[rng.below(scraps.size)]).join("")
}

// It's for a city of eight places and eight roads.
fn any_scenario(edit rng: random.Rng) -> Scenario {
  new_places = List.filled_by(rng.below(3), _ => any_name(edit rng))
  new_roads = List.filled_by(rng.below(3), _ => any_name(edit rng))
  new_links = List.filled_by(new_roads.size, at => {
    (from, to) = (Place(rng.below(8 + new_places.size)), Place(7 + new_places.size))
    Link { road: 8 + at, from, to, free_minutes: 1.0, capacity: 1.0 }
  })

  Scenario { name: any_name(edit rng), new_places, new_roads, new_links }
}

fn expect_same_tables(seed: Int, rows: Int, has_fixed_column: Bool) {
  var rng = random.new(seed)
  city = City(
    places: List.filled_by(8, _ => any_name(edit rng)),
    roads: List.filled_by(8, _ => any_name(edit rng)),
    links: List.filled_by(min(rows, 50), _ => {
      (from, to) = (Place(rng.below(8)), Place(rng.below(8)))
      fixed = if has_fixed_column { rng.below(10.pow(rng.below(7))) } else { 0 }
      Link { road: rng.below(8), from, to, free_minutes: 1.0, capacity: 1.0, fixed }
    }),
    journeys: List.filled_by(rows, at => {
      Journey {
        from: Place(at / 3 % 8),
        to: Place(rng.below(8)),
        trips: i32(10.pow(rng.below(10))),
      }
    }),
    has_fixed_column,
  )

  outcomes = List.filled_by(3, _ => {
    scenario = any_scenario(edit rng)
    links = scenario.applied_to(city).links
    assignment = Assignment {
      verdict: Verdict {
        ending: if rng.below(2) == 0 { :settled } else { :out_of_precision },
        rounds: 1,
        gap: 0.0,
        margin: 0.0,
      },
      volumes: links.map(_ => rng.below(1 << rng.below(62))),
      link_minutes: links.map(_ => minutes[rng.below(minutes.size)]),
      journey_minutes: city.journeys.map(_ => minutes[rng.below(minutes.size)]),
    }

    Outcome { scenario, assignment }
  })

  var found = List<u8>(), expected = List<u8>()
  write_volumes(city, outcomes, piece => found.extend(piece))
  write_journeys(city, outcomes, piece => found.extend(piece))
  plain.write_volumes(city, outcomes, piece => expected.extend(piece))
  plain.write_journeys(city, outcomes, piece => expected.extend(piece))
  expect found.utf8_lossy() == expected.utf8_lossy()
}

test "the tables are the plain writer's, whatever the names and numbers" (seed: u32, rows: u8) {
  expect_same_tables(seed, rows % 32, has_fixed_column: each(false, true))
}

test "no row is lost between pieces or batches" {
  expect_same_tables(1, rows_per_piece * (pieces_per_batch + 1) + 1, has_fixed_column: false)
}
