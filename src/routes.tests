import ./beds { Counts }
import ./region { Household, Road, Shelter }

// The hall is on the hill. The dock has a short way there through the mill, and a long direct one.
fn triangle() -> Region {
  Region {
    places: ["Dock", "Mill", "Hill"],
    roads: [
      Road { name: "Quay", from: 0, to: 1, meters: 100 },
      Road { name: "Steps", from: 2, to: 1, meters: 200 },
      Road { name: "Bypass", from: 0, to: 2, meters: 900 },
    ],
    shelters: [Shelter { name: "Hall", place: 2, capacity: Counts {} }],
    households: [
      Household { name: "Ash", place: 0, people: Counts { standard: 1 } },
      Household { name: "Bell", place: 2, people: Counts { standard: 1 } },
    ],
    scenarios: [],
  }
}

fn closing(roads: [Int]) -> RoadMap {
  RoadMap(triangle(), Scenario { name: "test", closed_roads: Set.of(roads) })
}

test "the route is the shortest, and may run against a road's listed direction" {
  expect closing([]).route(0, 0) == Route { places: [0, 1, 2], roads: [0, 1], meters: 300 }
  expect closing([]).meters(0, 0) == 300
}

test "a closure forces a detour" {
  expect closing([0]).route(0, 0) == Route { places: [0, 2], roads: [2], meters: 900 }
  expect closing([0]).districts == [District { shelters: [0], households: [0, 1] }]
}

test "closures split the region, and a shelter next door needs no road" {
  roads = closing([1, 2])
  expect roads.districts
    == [District { households: [0] }, District { shelters: [0], households: [1] }]
  expect roads.route(2, 0) == Route { places: [2], roads: [], meters: 0 }
}
