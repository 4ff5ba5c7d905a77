// Makes the plan for one scenario: each household's shelter, beds and route, or why it has none.

import ./allocate
import ./beds { Bedding, Counts }
import ./lacks { Lack }
import ./occupancy
import ./packing { Party, Problem }
import ./region { Region, Scenario }
import ./routes { District, RoadMap, Route }

pub data Stay { shelter: Int, bedding: Bedding, route: Route }
pub data Refusal { shelter: Int, lacks: List<Lack> }

pub type Outcome =
  | placed(Stay)
  | cut_off
  // One for each reachable shelter. Like households share them.
  | turned_away(Frozen<List<Refusal>>)

pub data Plan {
  outcomes: List<Outcome>,  // For each household.
  left: List<Counts>,       // For each shelter.
  doubts: List<Int> = [],   // The unplaced households that a longer search might have placed.
}

// Only tests pass `patience`, which is for `allocate.solve`.
pub fn make(
  region: Region,
  scenario: Scenario,
  patience: Int = allocate.max_fruitless_searches,
) -> Plan {
  roads = RoadMap(region, scenario)
  var plan = Plan {
    outcomes: region.households.map(_ => Outcome.cut_off),
    left: region.shelters.map(shelter => shelter.capacity),
  }

  for district in roads.districts {
    if not district.shelters.is_empty() { plan.add_district(region, roads, district, patience) }
  }

  plan
}

fn problem_of(region: Region, roads: RoadMap, district: District) -> Problem {
  var homes = Map<Int, Int>(), meters = List<List<Int>>(), parties = List<Party>()
  for number in district.households {
    household = region.households[number]
    if not homes.has(household.place) {
      homes[household.place] = meters.size
      meters.push(district.shelters.map(shelter => roads.meters(household.place, shelter)))
    }

    home = homes.get(household.place) else panic("it was just added")
    parties.push(Party { people: household.people, home })
  }

  capacities = district.shelters.map(shelter => region.shelters[shelter].capacity)
  neighbors = List.filled_by(capacities.size, at => neighbors_of(region, roads, district, at))
  Problem { parties, capacities, meters, neighbors }
}

fn neighbors_of(region: Region, roads: RoadMap, district: District, at: Int) -> List<Int> {
  place = region.shelters[district.shelters[at]].place
  List
    .filled_by(district.shelters.size, other => other)
    .filter(other => other != at)
    .sorted_by(other => roads.meters(place, district.shelters[other]))
}

fn Plan.add_district(edit self, region: Region, roads: RoadMap, district: District, patience: Int) {
  allocation = allocate.solve(problem_of(region, roads, district), patience)
  for party in allocation.doubts { @doubts.push(district.households[party]) }

  var guests = district.shelters.map(_ => List<Int>()), unplaced = List<Int>()
  for party, shelter in allocation.shelter_of {
    household = district.households[party]
    if shelter is some(at) { guests[at].push(household) } else { unplaced.push(household) }
  }

  var lent = List<Counts>()
  for at, shelter in district.shelters { lent.push(@add_stays(region, roads, shelter, guests[at])) }

  // The reasons come last, so that they're true of the final plan.
  var reasons = Map<Counts, Frozen<List<Refusal>>>()
  for household in unplaced {
    people = region.households[household].people
    refusals = reasons.get_or_insert_by(people, () => {
      Frozen.of(List.filled_by(district.shelters.size, at => {
        shelter = district.shelters[at]
        capacity = region.shelters[shelter].capacity
        Refusal { shelter, lacks: lacks.find(people, capacity, @left[shelter], lent[at]) }
      }))
    })

    @outcomes[household] = :turned_away(refusals)
  }
}

// Gives a shelter's guests their beds and routes. Returns the special beds that it lent to people
// who need none.
fn Plan.add_stays(
  edit self,
  region: Region,
  roads: RoadMap,
  shelter: Int,
  guests: [Int],
) -> Counts {
  // Households with needs were placed first, so they get the first pick of the standard beds too.
  in_order = guests.sorted_by(guest => not region.households[guest].people.has_needs())
  people = in_order.map(guest => region.households[guest].people)
  filled = occupancy.share_out(people, region.shelters[shelter].capacity)
  for at, guest in in_order {
    route = roads.route(region.households[guest].place, shelter)
    @outcomes[guest] = :placed(Stay { shelter, bedding: filled.beddings[at], route })
  }

  @left[shelter] = filled.left
  filled.lent()
}
