// Random regions and districts for the tests of several modules.

import random
import ./beds { Counts }
import ./fixtures
import ./model
import ./packing { Packing, Terms }
import ./region { Household, Region, Road, Scenario, Shelter }

// Roads may be loops, run side by side or have no length, and a third of them are closed.
fn scatter(
  edit rng: random.Rng,
  capacities: [Counts],
  families: [Counts],
  min_roads: Int,
) -> Region {
  places = List.filled_by(1 + rng.below(6), place => "P{place}")
  roads = List.filled_by(rng.between(min_roads, 13), road => Road {
    name: "R{road}",
    from: rng.below(places.size),
    to: rng.below(places.size),
    meters: u32(rng.below(5)),
  })

  shelters = List.filled_by(capacities.size, shelter => Shelter {
    name: "S{shelter}",
    place: rng.below(places.size),
    capacity: capacities[shelter],
  })

  households = List.filled_by(families.size, household => Household {
    name: "H{household}",
    place: rng.below(places.size),
    people: families[household],
  })

  closed_roads = Set.of(List.filled_by(roads.size / 3, _ => rng.below(roads.size)))
  Region {
    places,
    roads,
    shelters,
    households,
    scenarios: [Scenario { name: "any", closed_roads }],
  }
}

pub fn small_region(seed: u64) -> Region {
  var rng = random.new(seed)
  capacities = List.filled_by(rng.between(0, 4), _ => model.draw(edit rng, 8, 4))
  families = List.filled_by(rng.between(0, 10), _ => model.draw(edit rng, 4, 2))
  scatter(edit rng, capacities, families, min_roads: 0)
}

// There are about as many beds as people, which is where searches give up.
pub fn crowded_region(seed: u64) -> Region {
  var rng = random.new(seed)
  families = List.filled_by(rng.between(10, 40), _ => model.draw(edit rng, 6, 2))
  var capacities = List.filled(rng.between(3, 9), Counts {})
  for people in families {
    edit capacity = capacities[rng.below(capacities.size)]
    capacity = capacity.plus(if rng.below(8) == 0 { model.draw(edit rng, 6, 2) } else { people })
  }

  scatter(edit rng, capacities, families, min_roads: 10)
}

// Many households are alike, and the shelters are about big enough for them.
pub fn uniform_region(seed: u64) -> Region {
  var rng = random.new(seed)
  kinds = List.filled_by(rng.between(1, 5), _ => model.draw(edit rng, 3, 1))
  families = List.filled_by(rng.between(4, 14), _ => kinds[rng.below(kinds.size)])
  var capacities = List.filled(rng.between(3, 8), Counts {})
  for people in families {
    edit capacity = capacities[rng.below(capacities.size)]
    capacity = capacity.plus(if rng.below(3) == 0 { model.draw(edit rng, 4, 1) } else { people })
  }

  scatter(edit rng, capacities, families, min_roads: 6)
}

// A small region with three scenarios, in which every place is on a road, as the files require.
pub fn region_for_files(seed: u64) -> Region {
  var region = small_region(seed)
  for edit road in region.roads { road.meters *= 505 }
  region.roads = List.filled_by(region.places.size, at => Road {
    name: "L{at}",
    from: at,
    to: at,
    meters: 0,
  }) + region.roads

  all_roads = Set.of(List.filled_by(region.roads.size, road => Int(road)))
  region.scenarios.push(Scenario { name: "calm", closed_roads: Set() })
  region.scenarios.push(Scenario { name: "ice", closed_roads: all_roads })
  region
}

// Adds two more scenarios, and in half of the regions a limit on each shelter's extra beds.
pub fn for_supplies(take region: Region, seed: u64) -> Region {
  var rng = random.new(~seed)
  for name in ["flood", "storm"] {
    closed = List.filled_by(region.roads.size, road => Int(road)).filter(_ => rng.below(2) == 0)
    region.scenarios.push(Scenario { name, closed_roads: Set.of(closed) })
  }

  if rng.below(2) == 0 {
    for edit shelter in region.shelters { shelter.max_extra_beds = u32(rng.below(5)) }
  }

  region
}

// A small district with several homes, where each household has tried a shelter at random.
pub fn small_packing(edit rng: random.Rng, terms: Terms) -> Packing {
  shelters = List.filled_by(rng.between(2, 4), _ => model.draw(edit rng, 7, 3))
  households = List.filled_by(rng.between(3, 9), _ => model.draw(edit rng, 3, 1))
  var problem = fixtures.problem_for(shelters, households)
  problem.meters = List.filled_by(3, _ => shelters.map(_ => rng.below(5)))
  for edit party in problem.parties { party.home = rng.below(3) }

  var packed = Packing(problem)
  for party, people in households {
    shelter = rng.below(shelters.size)
    if terms.fits(people, packed.room[shelter]) { packed.place(party, shelter) }
  }

  packed
}
