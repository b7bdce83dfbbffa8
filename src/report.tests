import ./assignment { Goal }
import ./input
import ./scenario { Scenario }

test "a ranking is the start of the sorted scores" (scores: List<u8?>, rows: u8) {
  limit = 1 + Int(rows % 5)
  ranking = rank(scores.size, limit, at => scores[at].map(score => F64(score % 4)))
  scored = List.filled_by(scores.size, at => at).filter(at => scores[at] is not none)
  expect ranking.top == scored.sorted_by(at => -Int((scores[at] else 0) % 4)).first_items(limit)
  expect ranking.top.size + ranking.left_out == scored.size
}

// The bridge takes 11.5 minutes at its capacity, and the ford 23. The ferry is the island's only
// road.
test "the report compares volumes and times, and lists who is cut off" {
  city = input.read_city(
    "road,from,to,minutes,capacity\nbridge,a,b,10,1000\nford,a,b,20,1000\nferry,b,isle,60,100\n",
    "from,to,trips\na,b,1000\nisle,b,100\n",
  )

  goal = Goal { tolerance: 0.001, max_rounds: 9 }
  outcomes = [Scenario.all_open(), Scenario.closing(city, "bridge,ferry")].map(scenario => {
    scenario.work_out(city, goal, 1)
  })

  expect write(city, outcomes, 2) == """
    scenario                traffic  rounds  gap  routed  unreachable  hours driven
    all open                settled       1    0   1,100            0         306.7
    without bridge + ferry  settled       1    0   1,000          100         383.3

    == all open ==

    Busiest roads
    road    from  to  vehicles  of capacity  minutes
    bridge  a     b      1,000         100%     11.5
    ferry   isle  b        100         100%     69.0

    == without bridge + ferry ==

    The average trip that can still be made goes from 11.5 to 23.0 minutes.

    Roads that change most, in vehicles
    road    from  to  before   after  change
    bridge  a     b    1,000  closed  -1,000
    ford    a     b        0   1,000  +1,000
    and 1 more

    Journeys that change most, in minutes
    from  to  trips  before  after  change
    a     b   1,000    11.5   23.0   +11.5

    Unreachable journeys
    from  to  trips
    isle  b     100

    """
}
