// Small districts and regions for the tests of several modules.

import ./beds { Counts }
import ./packing { Packing, Party, Problem }
import ./region { Household, Region, Road, Scenario, Shelter }

// Reads a letter for each bed or person: s is standard, a accessible, p powered and b both. A d is
// a dog, or a space for one.
pub fn counts(letters: Str) -> Counts {
  Counts {
    standard: letters.count("s"),
    accessible: letters.count("a"),
    powered: letters.count("p"),
    both: letters.count("b"),
    pets: letters.count("d"),
  }
}

// Everyone lives in one place, and the shelters are in order of their distance from it.
pub fn problem_for(shelters: [Counts], households: [Counts]) -> Problem {
  numbers = List.filled_by(shelters.size, shelter => shelter)
  Problem {
    parties: households.map(people => Party { people, home: 0 }),
    capacities: shelters,
    meters: [numbers],
    neighbors: numbers.map(shelter => numbers.filter(other => other != shelter)),
  }
}

// The same, given a word for each shelter and each household.
pub fn problem(shelters: Str, households: Str) -> Problem {
  problem_for(
    shelters.words().map(word => counts(word)),
    households.words().map(word => counts(word)),
  )
}

// A digit for each household's shelter, or a dash if it has none.
pub fn picture(shelter_of: [Int?]) -> Text {
  shelter_of.map(shelter => if shelter is some(number) { "{number}" } else { "-" }).join("")
}

// Puts each household in the shelter that a picture shows.
pub fn as_pictured(take district: Problem, where_to: Str) -> Packing {
  var packing = Packing(district)
  for party, mark in where_to.bytes {
    if mark.to_digit(10) is some(shelter) { packing.place(party, Int(shelter)) }
  }

  packing
}

// The same, given a word for each shelter and each household.
pub fn packed(shelters: Str, households: Str, where_to: Str) -> Packing {
  as_pictured(problem(shelters, households), where_to)
}

// A road runs from the dock through the mill to the hill, and the flood closes its first stretch.
// Ash is placed, Bell is turned away for want of a pet space, and Cole is cut off by the flood.
pub fn valley() -> Region {
  Region {
    places: ["Dock", "Mill", "Hill"],
    roads: [
      Road { name: "Quay", from: 0, to: 1, meters: 500 },
      Road { name: "Steps", from: 1, to: 2, meters: 1250 },
    ],
    shelters: [
      Shelter { name: "Pier", place: 1, capacity: counts("s") },
      Shelter { name: "Hall", place: 2, capacity: counts("sabb") },
    ],
    households: [
      Household { name: "Ash", place: 1, people: counts("ssp") },
      Household { name: "Bell", place: 2, people: counts("ad") },
      Household { name: "Cole", place: 0, people: counts("s") },
    ],
    scenarios: [
      Scenario { name: "flood", closed_roads: Set.of([0]) },
      Scenario { name: "calm", closed_roads: Set() },
    ],
  }
}

// The valley, with everyone on the hill. There's a word for each shelter and each household, and a
// dash is a shelter with nothing.
pub fn village(shelters: Str, households: Str, limit: u32? = none) -> Region {
  Region {
    ..valley(),
    shelters: shelters.words().map(name => {
      Shelter { name, place: 2, capacity: counts(name), max_extra_beds: limit }
    }),
    households: households.words().map(name => Household { name, place: 2, people: counts(name) }),
  }
}
