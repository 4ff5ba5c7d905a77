// Who can reach which shelter in one scenario, and by what route.

import graph
import ./region { Region, Scenario }

// `roads[i]` leads from `places[i]` to `places[i + 1]`. The first place is the household's home.
pub data Route { places: List<Int>, roads: List<Int>, meters: Int }

// A part of the region that's joined by open roads. Roads run both ways, so each of its households
// can reach each of its shelters and no others, and districts can be planned one at a time.
pub data District { shelters: List<Int> = [], households: List<Int> = [] }

pub spec fn has_no_repeats(numbers: [Int]) -> Bool {
  every later in 0..numbers.size {
    every earlier in 0..later { numbers[earlier] != numbers[later] }
  }
}

// No shelter or household is listed twice, in one district or in two.
pub spec fn are_apart(districts: [District]) -> Bool {
  every at, district in districts {
    has_no_repeats(district.shelters)
      and has_no_repeats(district.households)
      and every earlier in 0..at {
        every shelter in district.shelters { not districts[earlier].shelters.has(shelter) }
          and every household in district.households {
            not districts[earlier].households.has(household)
          }
      }
  }
}

pub type RoadMap {
  pub readonly districts: List<District>,  // Only those where somebody lives.
  open_roads: List<Int>,                   // The road for each edge of the graph.
  from_shelters: List<graph.ShortestPaths>,
}
  claim are_apart(@districts)

pub fn RoadMap.new(region: Region, scenario: Scenario) -> RoadMap {
  var open_roads = List<Int>()
  for road in 0..region.roads.size {
    if not scenario.closed_roads.has(road) { open_roads.push(road) }
  }

  ends = open_roads.map(road => (region.roads[road].from, region.roads[road].to))
  lengths = open_roads.map(road => region.roads[road].meters)
  network = graph.Network.undirected(region.places.size, ends) else panic("roads end at places")

  // allow(slow-guard): it checks a list of one start.
  from_shelters = region.shelters.map(shelter => network.shortest_paths([shelter.place], lengths))
  RoadMap {
    districts: find_districts(region, network.graph.connected_components()),
    open_roads,
    from_shelters,
  }
}

// Each is below `done`, and is at a place with this label.
spec fn are_labeled(numbers: [Int], done: Int, places: [Int], labels: [u32], label: u32) -> Bool {
  has_no_repeats(numbers) and every number in numbers {
    0 <= number < min(done, places.size)
      and 0 <= places[number] < labels.size
      and labels[places[number]] == label
  }
}

fn find_districts(region: Region, components: graph.Components) -> List<District> {
  claim are_apart(result)

  spec homes = region.households.map(household => household.place)
  spec sites = region.shelters.map(shelter => shelter.place)
  var by_label = Map<u32, District>()
  for number, household in region.households {
    invariant every label, district in by_label {
      district.shelters.is_empty()
        and are_labeled(district.households, number, homes, components.labels, label)
    }

    by_label.get_or_insert(components.labels[household.place], District {}).households.push(number)
  }

  for number, shelter in region.shelters {
    invariant every label, district in by_label {
      are_labeled(district.households, homes.size, homes, components.labels, label)
        and are_labeled(district.shelters, number, sites, components.labels, label)
    }

    if edit by_label.get(components.labels[shelter.place]) is some(district) {
      district.shelters.push(number)
    }
  }

  by_label.values()
}

// The length of the shortest route. The place has to be in the shelter's district.
pub fn RoadMap.meters(self, place: Int, shelter: Int) -> Int {
  @from_shelters[shelter].cost(place) else panic("a district is connected")
}

// The shortest route. The place has to be in the shelter's district.
pub fn RoadMap.route(self, place: Int, shelter: Int) -> Route {
  outward = @from_shelters[shelter].path(place) else panic("a district is connected")
  Route {
    places: outward.nodes.reversed().map(node => Int(node)),
    roads: outward.edges.reversed().map(edge => @open_roads[edge]),
    meters: outward.cost,
  }
}
