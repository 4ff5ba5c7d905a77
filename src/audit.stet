// Checks a finished plan against the rules in NOTES.md. It works from the region and the plan
// alone, and calls nothing of the search's, so that a slip there can't hide itself here.

import graph
import ./beds { Bedding, Counts }
import ./plan { Plan, Refusal, Stay }
import ./region { Household, Region, Scenario }

pub type Fault =
  | wrong_beds
  | wrong_route
  | wrong_capacity
  | wrong_reason
  | room_overlooked
  | special_bed_withheld
  | needless_loan

pub fn check(region: Region, scenario: Scenario, plan: Plan) {
  reachable = Reachable(region, scenario)
  var room = region.shelters.map(shelter => shelter.capacity), left = copy room
  var lent = region.shelters.map(_ => Counts {})
  for number, household in region.households {
    :placed(stay) = plan.outcomes[number] else continue
    if not stay.bedding.is_real() or stay.bedding.people() != household.people {
      fail Fault.wrong_beds
    }

    if not is_open_route(region, scenario, household, stay) { fail Fault.wrong_route }
    room[stay.shelter] = room[stay.shelter].minus(household.people)
    left[stay.shelter] = left[stay.shelter].minus(stay.bedding.beds())
    lent[stay.shelter] = lent[stay.shelter].plus(loans(stay.bedding))
  }

  if left != plan.left or not left.all(counts => counts.is_real()) { fail Fault.wrong_capacity }

  for number, household in region.households {
    if plan.outcomes[number] is not :turned_away(_) { continue }
    if reachable.from(household.place).any(at => room[at].can_hold(household.people)) {
      fail Fault.room_overlooked
    }
  }

  check_special_beds(region, plan, reachable)

  // The reasons come last, since a household that should have a place can't have a true one.
  for number, household in region.households {
    shelters = reachable.from(household.place)
    match plan.outcomes[number] {
      :placed(_) => {}
      :cut_off => if not shelters.is_empty() { fail Fault.wrong_reason }
      :turned_away(refusals) => {
        if shelters.is_empty()
            or refusals.map(refusal => refusal.shelter) != shelters
            or not refusals.all(refusal => is_true(refusal, household.people, region, plan, lent)) {
          fail Fault.wrong_reason
        }
      }
    }
  }
}

// Places that are joined by open roads have the same label.
type Reachable { labels: List<Size>, shelters_by_label: List<List<Int>> }

fn Reachable.new(region: Region, scenario: Scenario) -> Reachable {
  var joined = graph.UnionFind.new()
  for number, road in region.roads {
    if not scenario.closed_roads.has(number) { _ = joined.union(road.from, road.to) }
  }

  labels = joined.labels(region.places.size)
  var shelters_by_label = region.places.map(_ => List<Int>())
  for number, shelter in region.shelters { shelters_by_label[labels[shelter.place]].push(number) }
  Reachable { labels, shelters_by_label }
}

fn Reachable.from(self, place: Int) -> [Int] { @shelters_by_label[@labels[place]] }

fn is_open_route(region: Region, scenario: Scenario, household: Household, stay: Stay) -> Bool {
  route = stay.route
  if route.places.size != route.roads.size + 1 { return false }
  for step, number in route.roads {
    road = region.roads[number]
    ends = (route.places[step], route.places[step + 1])
    if scenario.closed_roads.has(number) { return false }
    if ends != (road.from, road.to) and ends != (road.to, road.from) { return false }
  }

  route.places[0] == household.place
    and route.places[route.roads.size] == region.shelters[stay.shelter].place
    and route.meters == route.roads.sum(number => Int(region.roads[number].meters))
}

// What handing back a household's borrowed beds would add to what's left. Its members would still
// need a bed each.
fn loans(bedding: Bedding) -> Counts {
  special = Counts {
    accessible: bedding.standard_in_accessible,
    powered: bedding.standard_in_powered,
    both: bedding.standard_in_both,
  }

  Counts { ..special, standard: -special.total() }
}

fn is_true(refusal: Refusal, people: Counts, region: Region, plan: Plan, lent: [Counts]) -> Bool {
  not refusal.lacks.is_empty() and refusal.lacks.all(lack => {
    lack.needed == people.amount(lack.resource)
      and lack.left == plan.left[refusal.shelter].amount(lack.resource)
      and lack.capacity == region.shelters[refusal.shelter].capacity.amount(lack.resource)
      and lack.needed > lack.left + lent[refusal.shelter].amount(lack.resource)
  })
}

// Rule 4. Households with no needs have to give way, so here they don't count as taking up room.
fn check_special_beds(region: Region, plan: Plan, reachable: Reachable) {
  var room = region.shelters.map(shelter => shelter.capacity)
  var guests = region.shelters.map(_ => Set<Counts>())
  var waiting = Set<(Int, Counts)>(), labels_with_waiting = Set<Int>()
  for number, household in region.households {
    if not household.people.has_needs() { continue }
    match plan.outcomes[number] {
      :placed(stay) => {
        room[stay.shelter] = room[stay.shelter].minus(household.people)
        guests[stay.shelter].add(household.people)
      }
      :turned_away(_) => {
        waiting.add((reachable.labels[household.place], household.people))
        labels_with_waiting.add(reachable.labels[household.place])
      }
      :cut_off => {}
    }
  }

  for number, shelter in region.shelters {
    others = reachable.from(shelter.place).filter(other => other != number)
    guests[number].retain(guest => others.any(other => room[other].can_hold(guest)))
  }

  for (label, people) in waiting {
    for at in reachable.shelters_by_label[label] {
      if has_right_to_a_place(people, room[at], guests[at]) { fail Fault.special_bed_withheld }
    }
  }

  for number, household in region.households {
    :placed(stay) = plan.outcomes[number] else continue
    if stay.bedding.exact == household.people { continue }
    if not labels_with_waiting.has(reachable.labels[household.place]) { continue }
    others = reachable.from(household.place).filter(other => other != stay.shelter)
    if others.any(other => plan.left[other].minus(household.people).is_real()) {
      fail Fault.needless_loan
    }
  }
}

// `movable` is the shelter's households that another shelter has room for.
fn has_right_to_a_place(people: Counts, room: Counts, movable: Set<Counts>) -> Bool {
  without_borrowers = Counts { ..room, standard: 0 }
  room.can_hold(people)
    or movable.any(guest => room.plus(guest).can_hold(people))
    or (people.standard == 0 and without_borrowers.can_hold(people))
}
