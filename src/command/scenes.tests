// The tests in this folder run the real main on a simulated machine. This file has what they share.
import server/scenarios { CommandResult, write_file }
import ../main
import ../towns { Town }

// Plays the scene on a machine that has these two files, which are called roads and trips.
pub fn with_files(roads: Str, trips: Str, scene: fn()) {
  scenarios.run(main.main, autostart: false, files: [("roads", roads), ("trips", trips)], scene)
}

pub fn with_town(town: Town, scene: fn()) {
  with_files(town.roads_file(), town.trips_file(), scene)
}

// The two bridges are equally long, so they share the traffic by their capacities, 3 to 1.
pub const bridge_town = Town {
  roads: ["wide,west,east,10,300", "narrow,west,east,10,100", "pier,east,island,2,100"],
  trips: ["west,east,400", "island,east,100"],
}

pub const mill_town = Town {
  columns: [:one_way],
  roads: ["Bridge,West,East,4,1000,", "Ring,West,East,12,2000,", "Lane,East,Mill,3,500,yes"],
  trips: ["West,East,1000", "East,West,600", "East,Mill,200"],
}

pub const plan_header = "plan,action,road,from,to,minutes,capacity,one_way\n"

pub fn write_plans(rows: [Str]) { write_file("plans", plan_header + rows.join("\n")) }

// Returns the words of the first line that starts with `start`, with one space between them.
pub fn line_of(output: Str, start: Str) -> Text {
  line = output.lines().first_where(line => line.starts_with(start)) else return "no such line"
  line.words().list().join(" ")
}

pub fn refusal(message: Str) -> CommandResult {
  CommandResult { exit_code: 2, stderr: "rush-hour: {message}\n" }
}
