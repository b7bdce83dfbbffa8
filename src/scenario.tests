import ./input

const town = City { places: [], roads: ["Old Bridge", "A1, north"], links: [], journeys: [] }

test "a closure names one road or several" {
  expect Scenario.closing(town, "Old Bridge")
    == Scenario { name: "without Old Bridge", closed: [0] }
  expect Scenario.closing(town, `"A1, north", Old Bridge,Old Bridge`)
    == Scenario { name: "without A1, north + Old Bridge", closed: [1, 0] }
}

test "a closure that would close nothing is refused" {
  expect Scenario.closing(town, "Old Bridge,New Bridge") fails :unknown_road("New Bridge")
  expect Scenario.closing(town, each("", "\"Old", "Old Bridge\nOld Bridge")) fails :not_a_list(_)
}

// A spreadsheet saves such a name if Alt+Enter was pressed at its end.
test "a road can be closed though a line break follows its name in the file" {
  city =
    input.read_city("road,from,to,minutes,capacity\n\"Old Bridge\n\",a,b,1,9\n", "from,to,trips\n")

  expect Scenario.closing(city, each("Old Bridge", "\"Old Bridge\n\"")).closed == [0]
}
