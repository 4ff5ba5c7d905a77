// Turns the text of the planner's four files into a Region.

import printf
import unicode
import ./beds { Counts }
import ./cells { Mistake, Row }
import ./names { Name, heading_key }
import ./region { Household, Region, Road, Scenario, Shelter }
import ./sheet { Sheet }

pub type File = roads | shelters | households | scenarios
pub data BadInput { file: File, mistake: Mistake }

// Without `with_limits`, the shelters' `max_extra_beds` is ignored like any unknown column.
pub fn read(
  roads: Str,
  shelters: Str,
  households: Str,
  scenarios: Str,
  with_limits: Bool = false,
) -> Region {
  var places = Names {}, road_names = Names {}
  all_roads = in_file(:roads, () => read_roads(roads, edit places, edit road_names))
  Region {
    places: places.spellings,
    roads: all_roads,
    shelters: in_file(:shelters, () => read_shelters(shelters, places, with_limits)),
    households: in_file(:households, () => read_households(households, places)),
    scenarios: in_file(:scenarios, () => read_scenarios(scenarios, road_names)),
  }
}

fn in_file<T>(file: File, parse: fn() -> T fails Mistake) -> T {
  parse() catch mistake { fail BadInput { file, mistake } }
}

// Numbers names in the order that they first appear. They're matched by key, so that "Mill" and
// "mill" don't become two places with no road between them.
type Names { numbers: Map<Text, Int> = Map(), spellings: List<Text> = [] }

fn Names.find(self, name: Name) -> Int? { try @numbers.get(name.key) }

fn Names.find_or_add(edit self, name: Name) -> Int {
  if @find(name) is some(number) { return number }
  @numbers[name.key] = @spellings.size
  @spellings.push(name.text)
  @spellings.size - 1
}

// Reads a name that no earlier row has.
fn Names.read_new(edit self, row: Row, column: Str) -> Text {
  name = row.name(column)
  if @find(name) is not none { fail row.mistake("{column} \"{name.text}\" is listed twice") }
  _ = @find_or_add(name)
  name.text
}

fn read_roads(text: Str, edit places: Names, edit names: Names) -> List<Road> {
  Sheet(text, ["road", "from", "to", "km"]).rows().map(row => Road {
    name: names.read_new(row, "road"),
    from: places.find_or_add(row.name("from")),
    to: places.find_or_add(row.name("to")),
    meters: row.meters("km"),
  })
}

// A place that's on no road is refused, since a typo would otherwise look like being cut off.
fn read_place(row: Row, places: Names) -> Int {
  name = row.name("place")
  places.find(name) else fail row.mistake("no road starts or ends at \"{name.text}\"")
}

fn rows_with_counts(text: Str, name_column: Str, optional: [Str] = []) -> List<Row> {
  columns = [name_column, "place", "standard", "accessible", "powered", "both", "pets"]
  Sheet(text, columns, optional).rows()
}

fn read_counts(row: Row) -> Counts {
  Counts {
    standard: row.count("standard"),
    accessible: row.count("accessible"),
    powered: row.count("powered"),
    both: row.count("both"),
    pets: row.count("pets"),
  }
}

const limit_column = "max_extra_beds"

fn read_shelters(text: Str, places: Names, with_limits: Bool) -> List<Shelter> {
  var names = Names {}
  optional: List<Str> = if with_limits { [limit_column] } else { [] }
  rows_with_counts(text, "shelter", optional).map(row => Shelter {
    name: names.read_new(row, "shelter"),
    place: read_place(row, places),
    capacity: read_counts(row),
    max_extra_beds: if row.has(limit_column) { u32(row.count(limit_column)) } else { none },
  })
}

fn read_households(text: Str, places: Names) -> List<Household> {
  var names = Names {}
  rows_with_counts(text, "household").map(row => {
    name = names.read_new(row, "household")
    people = read_counts(row)
    if people.total() == 0 { fail row.mistake("household \"{name}\" has no people") }
    Household { name, place: read_place(row, places), people }
  })
}

// Each row closes one road. A row with no road declares a scenario and closes nothing.
fn read_scenarios(text: Str, road_names: Names) -> List<Scenario> {
  var sheet = Sheet(text, ["scenario", "closed_road"])
  refuse_more_road_headings(sheet)
  unheaded = include_unheaded_columns(edit sheet)

  var names = Names {}, scenarios = List<Scenario>()
  for row in sheet.rows() {
    refuse_unheaded_cells(row, unheaded)
    name = row.name("scenario")
    number = names.find_or_add(name)
    if number == scenarios.size {
      scenarios.push(Scenario { name: name.text, closed_roads: Set() })
    }

    road_name = row.optional_name("closed_road") else continue
    road = road_names.find(road_name) else fail row.mistake("there's no road \"{road_name.text}\"")
    scenarios[number].closed_roads.add(road)
  }

  if scenarios.is_empty() {
    fail Mistake { line: 1, message: "no scenario follows the header" }
  }

  scenarios
}

// No closed road may go unread, or households would be sent along it. So the rest of this file
// refuses whatever else in the scenarios file could be one: a heading such as "closed_road_2", or
// a cell with no heading.

fn refuse_more_road_headings(sheet: Sheet) {
  wanted = heading_key("closed_road")
  for heading in sheet.headings {
    key = heading_key(heading)
    if key != wanted and key.starts_with(wanted) {
      typed = printf.replace_control_chars(unicode.trim(heading))
      message = "\"{typed}\" wouldn't be read; each closed road needs its own row"
      fail Mistake { line: sheet.header_line, message }
    }
  }
}

// The first column doesn't count, since some programs number the rows there.
fn include_unheaded_columns(edit sheet: Sheet) -> List<Text> {
  var columns = List<Text>()
  for at in 1..sheet.headings.size {
    if Name.of(sheet.headings[at]) is none { columns.push(sheet.include(at)) }
  }

  columns
}

fn refuse_unheaded_cells(row: Row, unheaded: [Text]) {
  for column in unheaded {
    if row.optional_name(column) is some(cell) {
      fail row.mistake("\"{cell.text}\" has no heading; give each closed road a row of its own")
    }
  }
}
