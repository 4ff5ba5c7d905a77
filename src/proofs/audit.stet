part of audit

// Why places with different labels have no open route between them.

spec fn has_joined(joined: graph.UnionFind, roads: [Road], scenario: Scenario) -> Bool {
  every number, road in roads {
    (any closed in scenario.closed_roads { closed == number })
      or joined.smallest_in_set(road.from) == joined.smallest_in_set(road.to)
  }
}

proof fn a_route_stays_in_one_set(
  joined: graph.UnionFind,
  region: Region,
  scenario: Scenario,
  route: Route,
  from: Int,
  to: Int,
) {
  require has_joined(joined, region.roads, scenario), rules.leads(region, scenario, route, from, to)
  claim joined.smallest_in_set(from) == joined.smallest_in_set(to)

  prove every step in 0..route.places.size {
    joined.smallest_in_set(route.places[step]) == joined.smallest_in_set(from)
  }
}

proof fn reach_stays_in_one_set(
  joined: graph.UnionFind,
  region: Region,
  scenario: Scenario,
  place: Int,
  at: Int,
) {
  require has_joined(joined, region.roads, scenario), 0 <= at < region.shelters.size

  spec goal = region.shelters[at].place
  claim if rules.can_reach(region, scenario, place, at) {
    joined.smallest_in_set(place) == joined.smallest_in_set(goal)
  }

  prove every route: Route {
    if rules.leads(region, scenario, route, place, goal) {
      joined.smallest_in_set(place) == joined.smallest_in_set(goal)
    }
  } by {
    a_route_stays_in_one_set(joined, region, scenario, route, place, goal)
  }
}
