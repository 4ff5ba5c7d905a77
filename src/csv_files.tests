// Makes the text of the planner's four files, for the tests of reading them and of the command.

import ./beds { Counts }
import ./region { Region }

pub data Files { roads: Text, shelters: Text, households: Text, scenarios: Text }

pub const limit_heading = ",max_extra_beds"

// Files that have these lines below the usual headers. `more_headings` is for the shelters file.
pub fn from_lines(
  roads: Str = "Quay,Dock,Hill,1.5",
  shelters: Str = "",
  households: Str = "",
  scenarios: Str = "calm,",
  more_headings: Str = "",
) -> Files {
  columns = "place,standard,accessible,powered,both,pets"
  Files {
    roads: "road,from,to,km\n{roads}",
    shelters: "shelter,{columns}{more_headings}\n{shelters}",
    households: "household,{columns}\n{households}",
    scenarios: "scenario,closed_road\n{scenarios}",
  }
}

// The same, given a space between one row and the next.
pub fn from_words(
  roads: Str,
  shelters: Str,
  households: Str,
  scenarios: Str,
  more_headings: Str = "",
) -> Files {
  lines = [roads, shelters, households, scenarios].map(rows => rows.words().list().join("\n"))
  from_lines(lines[0], lines[1], lines[2], lines[3], more_headings)
}

pub fn from_region(region: Region) -> Files {
  places = region.places
  roads = region.roads.map(road => {
    "{road.name},{places[road.from]},{places[road.to]},{F64(road.meters) / 1000.0}"
  })

  shelters = region.shelters.map(shelter => {
    limit = if shelter.max_extra_beds is some(beds) { ",{beds}" } else { "" }
    row_of(shelter.name, places[shelter.place], shelter.capacity) + limit
  })

  households = region.households.map(household => {
    row_of(household.name, places[household.place], household.people)
  })

  var closures = List<Text>()
  for scenario in region.scenarios {
    closures.push("{scenario.name},")
    for road in scenario.closed_roads { closures.push("{scenario.name},{region.roads[road].name}") }
  }

  has_limits = region.shelters.any(shelter => shelter.max_extra_beds is not none)
  from_lines(
    roads: roads.join("\n"),
    shelters: shelters.join("\n"),
    households: households.join("\n"),
    scenarios: closures.join("\n"),
    more_headings: if has_limits { limit_heading } else { "" },
  )
}

fn row_of(name: Str, place: Str, counts: Counts) -> Text {
  Counts { standard, accessible, powered, both, pets } = counts
  "{name},{place},{standard},{accessible},{powered},{both},{pets}"
}
