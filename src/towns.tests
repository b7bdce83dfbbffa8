// A city as the rows of its two files, for other modules' tests.
import ./city { City }
import ./input

// The roads file's optional columns.
pub type Column = one_way | fixed

// A road's row has its name, from, to, minutes and capacity, and then a cell for each of `columns`.
// A row of trips has from, to and their number.
pub data Town { roads: List<Text> = [], trips: List<Text> = [], columns: List<Column> = [] }

// Makes all the roads one-way, so that road n is link n.
pub fn one_way_town(
  roads: [Text],
  take trips: List<Text>,
  take columns: List<Column> = [],
) -> Town {
  columns.push(:one_way)
  Town { roads: roads.map(row => "{row},yes"), trips, columns }
}

pub fn Town.roads_file(self) -> Text {
  optional = @columns.map(column => ",{column.name}").join("")
  file_of("road,from,to,minutes,capacity{optional}", @roads)
}

pub fn Town.trips_file(self) -> Text { file_of("from,to,trips", @trips) }

pub fn Town.city(self) -> City {
  input.read_city(@roads_file(), @trips_file()) catch e { panic("the town is valid: {e.message}") }
}

fn file_of(header: Str, rows: [Text]) -> Text { "{header}\n" + rows.map(row => "{row}\n").join("") }
