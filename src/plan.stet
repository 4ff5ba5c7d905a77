// Makes the plan for one scenario: each household's shelter, beds and route, or why it has none.

part proofs/plan

import ./allocate
import ./beds { Bedding, Counts, Resource }
import ./lacks { Lack }
import ./occupancy
import ./packing { Party, Problem }
import ./region { Region, Scenario }
import ./routes { District, RoadMap, Route }
import ./rules

pub data Stay { shelter: Int, bedding: Bedding, route: Route }
pub data Refusal { shelter: Int, lacks: List<Lack> }

pub type Outcome =
  | placed(Stay)
  | cut_off
  // One for each reachable shelter. Like households share them.
  | turned_away(Frozen<List<Refusal>>)

pub data Plan {
  outcomes: List<Outcome>,  // For each household.
  left: List<Counts>,       // For each shelter.
  doubts: List<Int> = [],   // The unplaced households that a longer search might have placed.
  slow_searches: Int = 0,
}

pub fn Plan.leaves_anyone_out(self) -> Bool { @outcomes.any(outcome => outcome is not :placed(_)) }

// Only tests pass `patience`, which is for `allocate.solve`.
pub fn make(
  region: Region,
  scenario: Scenario,
  patience: Int = allocate.max_fruitless_searches,
) -> Plan {
  claim rules.everyone_has_a_bed(region, result), rules.beds_add_up(region, result)

  roads = RoadMap(region, scenario)
  var plan = Plan {
    outcomes: region.households.map(_ => Outcome.cut_off),
    left: region.shelters.map(shelter => shelter.capacity),
  }

  for done, district in roads.districts {
    invariant every later in done..roads.districts.size {
      plan.has_placed_none(roads.districts[later].households)
        and plan.has_filled_none(region, roads.districts[later].shelters)
    }

    if not district.shelters.is_empty() { plan.add_district(region, roads, district, patience) }
  }

  plan
}

fn problem_of(region: Region, roads: RoadMap, district: District) -> Problem {
  claim are_parties_of(result.parties, region, district.households)
  claim result.capacities.size == district.shelters.size
    and every at, shelter in district.shelters {
      0 <= shelter < region.shelters.size
        and result.capacities[at] == region.shelters[shelter].capacity
    }

  var homes = Map<Int, Int>(), meters = List<List<Int>>(), parties = List<Party>()
  for number in district.households {
    household = region.households[number]
    if not homes.has(household.place) {
      homes[household.place] = meters.size
      meters.push(district.shelters.map(shelter => roads.meters(household.place, shelter)))
    }

    home = homes.get(household.place) else panic("it was just added")
    parties.push(Party { people: household.people, home })
  }

  capacities = district.shelters.map(shelter => region.shelters[shelter].capacity)
  neighbors = List.filled_by(capacities.size, at => neighbors_of(region, roads, district, at))
  Problem { parties, capacities, meters, neighbors }
}

fn neighbors_of(region: Region, roads: RoadMap, district: District, at: Int) -> List<Int> {
  place = region.shelters[district.shelters[at]].place
  List
    .filled_by(district.shelters.size, other => other)
    .filter(other => other != at)
    .sorted_by(other => roads.meters(place, district.shelters[other]))
}

fn Plan.add_district(edit self, region: Region, roads: RoadMap, district: District, patience: Int) {
  proved require routes.has_no_repeats(district.households),
    routes.has_no_repeats(district.shelters)
  proved require @is_sound(region),
    @has_placed_none(district.households),
    @has_filled_none(region, district.shelters)
  claim @is_sound(region), @changes_only(old self, district.households, district.shelters)

  problem = problem_of(region, roads, district)
  spec solved = problem
  allocation = allocate.solve(problem, patience)
  for party in allocation.doubts { @doubts.push(district.households[party]) }
  @slow_searches += allocation.slow_searches

  (guests, unplaced) = guest_lists(district, allocation.shelter_of)
  prove every at, shelter in district.shelters { can_take(region, shelter, guests[at]) } by {
    prove every resource: Resource {
      demand(region, guests[at], resource) == solved.load(allocation.shelter_of, at, resource)
    } by {
      demand_is_load(region, district.households, solved, allocation.shelter_of, at, resource)
    }
  }

  lent = @fill_shelters(region, roads, district, guests)

  // The reasons come last, so that they're true of the final plan.
  @add_reasons(region, district, unplaced, lent)
}

// Returns each shelter's households, and those that have none.
fn guest_lists(district: District, shelter_of: [Int?]) -> (List<List<Int>>, List<Int>) {
  proved require routes.has_no_repeats(district.households)
  claim are_guest_lists(result.0, district)
  claim every at, list in result.0 {
    list == sent_to(at, shelter_of.size, district.households, shelter_of)
  }

  claim every number in result.1 {
    district.households.has(number) and every list in result.0 { not list.has(number) }
  }

  var guests = district.shelters.map(_ => List<Int>()), unplaced = List<Int>()
  for party, shelter in shelter_of {
    invariant every at, list in guests {
      list == sent_to(at, party, district.households, shelter_of)
    }

    invariant are_sent(unplaced, none, party, district.households, shelter_of)
    invariant every at, list in guests {
      are_sent(list, at, party, district.households, shelter_of)
    }

    household = district.households[party]
    if shelter is some(at) { guests[at].push(household) } else { unplaced.push(household) }
  }

  (guests, unplaced)
}

// Returns what each shelter lent.
fn Plan.fill_shelters(
  edit self,
  region: Region,
  roads: RoadMap,
  district: District,
  guests: [List<Int>],
) -> List<Counts> {
  proved require are_guest_lists(guests, district), routes.has_no_repeats(district.shelters)
  proved require every at, shelter in district.shelters { can_take(region, shelter, guests[at]) }
  proved require @is_sound(region),
    @has_placed_none(district.households),
    @has_filled_none(region, district.shelters)
  claim @is_sound(region), @changes_only(old self, guests.flat_map(list => list), district.shelters)

  var lent = List<Counts>()
  for at, shelter in district.shelters {
    invariant @is_sound(region)
      and @changes_only(old self, guests.flat_map(list => list), district.shelters[..at])

    lent.push(@add_stays(region, roads, shelter, guests[at]))
  }

  lent
}

fn Plan.add_reasons(
  edit self,
  region: Region,
  district: District,
  unplaced: [Int],
  lent: [Counts],
) {
  proved require @is_sound(region), @has_placed_none(unplaced)
  claim @is_sound(region), @changes_only(old self, unplaced, [])

  var reasons = Map<Counts, Frozen<List<Refusal>>>()
  for household in unplaced {
    invariant @is_sound(region)
      and @has_placed_none(unplaced)
      and @changes_only(old self, unplaced, [])

    people = region.households[household].people
    refusals = reasons.get_or_insert_by(people, () => {
      Frozen.of(List.filled_by(district.shelters.size, at => {
        shelter = district.shelters[at]
        capacity = region.shelters[shelter].capacity
        Refusal { shelter, lacks: lacks.find(people, capacity, @left[shelter], lent[at]) }
      }))
    })

    @outcomes[household] = :turned_away(refusals)
  }
}

// Gives a shelter's guests their beds and routes. Returns the special beds that it lent to people
// who need none.
fn Plan.add_stays(
  edit self,
  region: Region,
  roads: RoadMap,
  shelter: Int,
  guests: [Int],
) -> Counts {
  proved require routes.has_no_repeats(guests), can_take(region, shelter, guests)
  proved require @is_sound(region), @has_placed_none(guests), @has_filled_none(region, [shelter])
  claim @is_sound(region), @changes_only(old self, guests, [shelter])

  // Households with needs were placed first, so they get the first pick of the standard beds too.
  in_order = guests.sorted_by(guest => not region.households[guest].people.has_needs())
  people = in_order.map(guest => region.households[guest].people)
  filled = occupancy.share_out(people, region.shelters[shelter].capacity)
  for at, guest in in_order {
    invariant rules.everyone_has_a_bed(region, self) and @changes_only(old self, in_order[..at], [])
    invariant every other in 0..region.shelters.size {
      every resource: Resource {
        rules.total(@outcomes, other, :occupied, resource)
          == rules.total(old @outcomes, other, :occupied, resource)
            + if other == shelter { rules.occupied(filled.beddings[..at], resource) } else { 0 }
      }
    }

    route = roads.route(region.households[guest].place, shelter)
    @add_stay(guest, Stay { shelter, bedding: filled.beddings[at], route })
  }

  @left[shelter] = filled.left
  filled.lent()
}

fn Plan.add_stay(edit self, guest: Int, take stay: Stay) {
  proved require 0 <= guest < @outcomes.size, @outcomes[guest] is not :placed(_)
  claim every shelter: Int {
    every resource: Resource {
      rules.total(@outcomes, shelter, :occupied, resource)
        == rules.total(old @outcomes, shelter, :occupied, resource)
          + if shelter == old stay.shelter {
            rules.measured(old stay.bedding, :occupied, resource)
          } else {
            0
          }
    }
  }

  @outcomes[guest] = :placed(stay)
}
