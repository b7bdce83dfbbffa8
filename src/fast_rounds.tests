import ./assignment { Goal, assign }
import ./samples { random_city, slow_search, with_fixed }

type Rounds = Int where 1 <= it <= 30

test "capping the times changes no journey's quickest time" (seed: u32, rounds: Rounds) {
  city = with_fixed(random_city(seed, :extreme), seed, :extreme)
  found = assign(city, [], Goal { tolerance: 1e-5, max_rounds: rounds }, 1)
  minutes = capped(found.link_minutes.map(time => F64(time else panic("it's open"))), found.volumes)
  for at, journey in city.journeys {
    expect slow_search(city, [], minutes, journey.from)[journey.to] == found.journey_minutes[at]
  }
}
