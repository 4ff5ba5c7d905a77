import random
import ./audit
import ./fixtures { counts, valley }
import ./model
import ./region { Household, Road, Shelter }

test "a plan has beds, routes, reasons and what's left" {
  region = valley()
  plan = make(region, region.scenarios[0])
  expect plan.outcomes[0] == :placed(Stay {
    shelter: 1,
    bedding: Bedding { exact: counts("s"), standard_in_accessible: 1, powered_in_both: 1 },
    route: Route { places: [1, 2], roads: [1], meters: 1250 },
  })

  no_pets = Lack { resource: :pet_space, needed: 1, left: 0, capacity: 0 }
  no_ramp = Lack { resource: :accessible, needed: 1, left: 0, capacity: 0 }
  expect plan.outcomes[1] == :turned_away(Frozen.of([
    Refusal { shelter: 0, lacks: [no_ramp, no_pets] },
    Refusal { shelter: 1, lacks: [no_pets] },
  ]))

  expect plan.outcomes[2] == :cut_off
  expect plan.left == [counts("s"), counts("b")]
}

test "each scenario has its own roads and starts with empty shelters" {
  region = valley()
  plan = make(region, region.scenarios[1])
  expect plan.outcomes[2] is :placed(Stay { shelter: 0, .. })
  expect plan.left == [counts(""), counts("b")]
}

test "a doubt names the household by its place in the whole file" {
  var region = valley()
  region.shelters = List.filled(20, Shelter { name: "Hall", place: 2, capacity: counts("aaaaa") })
  region.households = region.households[2..]
    + List.filled(41, Household { name: "Pair", place: 2, people: counts("aa") })
  expect make(region, region.scenarios[0]).doubts == [41]
}

// Roads may be loops, run side by side or have no length, and a third of them are closed.
fn random_region(seed: u64, max_shelters: Int, max_beds: Int, max_households: Int) -> Region {
  var rng = random.new(seed)
  places = List.filled_by(1 + rng.below(6), place => "{place}")
  roads = List.filled_by(rng.below(14), road => Road {
    name: "{road}",
    from: rng.below(places.size),
    to: rng.below(places.size),
    meters: u32(rng.below(5)),
  })

  shelters = List.filled_by(rng.below(max_shelters + 1), shelter => Shelter {
    name: "{shelter}",
    place: rng.below(places.size),
    capacity: model.draw(edit rng, max_beds, max_beds / 2),
  })

  households = List.filled_by(rng.below(max_households + 1), household => Household {
    name: "{household}",
    place: rng.below(places.size),
    people: model.draw(edit rng, 4, 2),
  })

  closed_roads = Set.of(List.filled_by(roads.size / 3, _ => rng.below(roads.size)))
  Region {
    places,
    roads,
    shelters,
    households,
    scenarios: [Scenario { name: "any", closed_roads }],
  }
}

// The least distance from one place to each other, found by trying every road over and over.
fn distances(region: Region, from: Int) -> List<Int?> {
  var best: List<Int?> = region.places.map(_ => none)
  best[from] = 0
  for _ in region.places {
    for number, road in region.roads {
      if region.scenarios[0].closed_roads.has(number) { continue }
      for (start, end) in [(road.from, road.to), (road.to, road.from)] {
        via = (best[start] else continue) + road.meters
        best[end] = min(best[end] else via, via)
      }
    }
  }

  best
}

test "any small region's plan keeps the rules, and takes the shortest routes" (seed: u64) {
  region = random_region(seed, 4, 8, 10)
  plan = make(region, region.scenarios[0])
  audit.check(region, region.scenarios[0], plan)
  for number, household in region.households {
    from_home = distances(region, household.place)
    outcome = plan.outcomes[number]
    expect (outcome is :cut_off) == region.shelters.all(shelter => from_home[shelter.place] is none)
    if outcome is :placed(stay) {
      expect from_home[region.shelters[stay.shelter].place] == stay.route.meters
    }
  }
}
