import ./towns { Town }

// The bridge has links 0 and 1, and the A1 has link 2.
fn town() -> City {
  Town { columns: [:one_way], roads: ["Old Bridge,a,b,1,9,", "\"A1, north\",b,c,1,9,yes"] }.city()
}

test "a closure names one road or several" {
  expect Scenario.closing(town(), "Old Bridge")
    == Scenario { name: "without Old Bridge", closed: [0, 1] }
  expect Scenario.closing(town(), `"A1, north", Old Bridge,Old Bridge`)
    == Scenario { name: "without A1, north + Old Bridge", closed: [0, 1, 2] }
}

test "a closure that would close nothing is refused" {
  expect Scenario.closing(town(), "Old Bridge,New Bridge") fails :unknown_road("New Bridge")
  expect Scenario.closing(town(), each("", "\"Old", "Old Bridge\nOld Bridge")) fails :not_a_list(_)
}

// A spreadsheet saves such a name if Alt+Enter was pressed at its end.
test "a road can be closed though a line break follows its name in the file" {
  city = Town { roads: ["\"Old Bridge\n\",a,b,1,9"] }.city()
  expect Scenario.closing(city, each("Old Bridge", "\"Old Bridge\n\"")).closed == [0, 1]
}

table Blank       | text: Str {
  space           | " "
  tab             | "\t"
  line_feed       | "\n"
  carriage_return | "\r"
  form_feed       | "\u{c}"
}

data Padding { before: List<Blank>, after: List<Blank> }

// Returns a quoted cell.
fn Padding.around(self, name: Str) -> Text {
  (before, after) = (@before.map(blank => blank.text), @after.map(blank => blank.text))
  "\"{before.join("")}{name}{after.join("")}\""
}

test "a name means the same in both files and in a closure, whatever blanks are around it" (
  pads: [Padding; 6],
) {
  city = Town {
    roads: ["{pads[0].around("Old Bridge")},{pads[1].around("a")},{pads[2].around("b")},1,9"],
    trips: ["{pads[3].around("b")},{pads[4].around("a")},5"],
  }.city()

  expect city == Town { roads: ["Old Bridge,a,b,1,9"], trips: ["b,a,5"] }.city()
  expect Scenario.closing(city, pads[5].around("Old Bridge")).closed == [0, 1]
}
