// A city: its places, the roads between them, and the trips that people want to make.

// Traffic is counted exactly, in fractions of a trip, and this many trips leave room for that in
// 64 bits.
pub const max_trips = 1_000_000_000

pub type Trips = i32 where 0 <= it <= max_trips

// The buses and lorries that keep to one direction of a road, however slow. They aren't trips.
pub type Fixed = Int where 0 <= it <= 1_000_000, "must be from 0 to 1000000"

// How long a road or a journey takes. With a range, an optional one needs no more room.
pub type Minutes = F64 where 0.0 <= it <= F64.max_value()

// A junction or a district, as a position in `City.places`.
pub type Place = u32

// One direction of a road.
pub data Link {
  road: Int,  // a position in `City.roads`
  from: Place,
  to: Place,
  free_minutes: F64,  // the time that it takes when it's empty
  capacity: F64,
  fixed: Fixed = 0,
}

// All the trips from one district to another.
pub data Journey { from: Place, to: Place, trips: Trips }

pub spec fn have_one_origin(journeys: [Journey]) -> Bool {
  journeys.size >= 1 and every journey in journeys { journey.from == journeys[0].from }
}

// The lists are frozen so that a plan's city can share those that it leaves alone.
pub data City {
  places: Frozen<List<Text>>,
  roads: Frozen<List<Text>>,
  links: Frozen<List<Link>>,
  journeys: Frozen<List<Journey>>,  // sorted by origin and then destination, with no pair twice
  has_fixed_column: Bool,           // whether the roads file has it, even all blank
}

pub fn City.new(
  take places: List<Text>,
  take roads: List<Text>,
  take links: List<Link>,
  take journeys: List<Journey>,
  has_fixed_column: Bool = false,
) -> City {
  City {
    places: Frozen.of(places),
    roads: Frozen.of(roads),
    links: Frozen.of(links),
    journeys: Frozen.of(journeys),
    has_fixed_column,
  }
}

// Returns the positions in `links` of every direction of these roads.
pub fn City.links_of(self, roads: [Int]) -> List<Int> {
  claim every at, link in @links { result.has(at) == roads.has(link.road) }

  var found = List<Int>()
  for at, link in @links {
    if roads.has(link.road) { found.push(at) }
  }

  found
}
