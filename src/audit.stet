// Checks a finished plan against the rules in NOTES.md. It works from the region and the plan
// alone, and calls nothing of the search's, so that a slip there can't hide itself here.

part proofs/audit

import graph
import ./beds { Bedding, Counts, Resource }
import ./plan { Outcome, Plan, Refusal, Stay }
import ./region { Household, Region, Road, Scenario }
import ./routes { Route }
import ./rules

pub type Fault =
  | wrong_households
  | wrong_beds
  | wrong_route
  | wrong_capacity
  | wrong_reason
  | room_overlooked
  | special_bed_withheld
  | needless_loan
  | wrong_note
  | supplies_overlooked

pub fn check(region: Region, scenario: Scenario, plan: Plan) {
  claim if succeeds { rules.are_kept(region, scenario, plan) }

  check_stays(region, scenario, plan)
  ledger = Ledger(region, plan)
  if ledger.left != plan.left or not plan.left.all(counts => counts.is_real()) {
    fail Fault.wrong_capacity
  }

  reachable = Reachable(region, scenario)
  check_room(region, scenario, plan, reachable, ledger.room)
  check_special_beds(region, scenario, plan, reachable, ledger.room_for_needs)
  check_doubts(plan)

  // The reasons come last, since a household that should have a place can't have a true one.
  for number, household in region.households {
    if not is_explained(
      region,
      scenario,
      plan,
      household,
      plan.outcomes[number],
      reachable,
      ledger.lent,
    ) {
      fail Fault.wrong_reason
    }
  }
}

// Rule 11. `supplied` is a region that has had `list` added.
pub fn check_supplies(supplied: Region, list: [Counts], scenario: Scenario, plan: Plan) {
  require list.size == supplied.shelters.size
  claim if succeeds { rules.only_limits_turn_away(supplied, list, scenario, plan) }

  ledger = Ledger(supplied, plan)
  reachable = Reachable(supplied, scenario)
  for number, household in supplied.households {
    if plan.outcomes[number] is not :turned_away(_) { continue }
    if not reachable.from(household.place)
        .all(at => is_past_limit(supplied, list, plan, ledger, household.people, at)) {
      fail Fault.supplies_overlooked
    }
  }
}

fn is_past_limit(
  supplied: Region,
  list: [Counts],
  plan: Plan,
  ledger: Ledger,
  people: Counts,
  at: Int,
) -> Bool {
  proved require ledger.adds_up(supplied, plan.outcomes)
  claim if result {
    rules.is_past_limit(people, supplied.shelters[at], list[at], plan.outcomes, at)
  }

  limit = supplied.shelters[at].max_extra_beds else return false
  room = if people.has_needs() { ledger.room_for_needs[at] } else { ledger.room[at] }
  not Counts { ..room, both: room.both + limit - list[at].total(), pets: people.pets }.can_hold(
    people
  )
}

fn check_stays(region: Region, scenario: Scenario, plan: Plan) {
  claim if succeeds {
    rules.everyone_has_a_bed(region, plan) and rules.routes_are_open(region, scenario, plan)
  }

  if plan.outcomes.size != region.households.size { fail Fault.wrong_households }
  for number, household in region.households {
    :placed(stay) = plan.outcomes[number] else continue
    if not stay.bedding.is_real() or stay.bedding.people() != household.people {
      fail Fault.wrong_beds
    }

    if not is_open_route(region, scenario, household, stay) { fail Fault.wrong_route }
  }
}

fn check_doubts(plan: Plan) {
  claim if succeeds { rules.doubts_were_turned_away(plan) }

  var seen = Set<Int>()
  for number in plan.doubts {
    if plan.outcomes.get(number) is not some(:turned_away(_)) or not seen.add(number) {
      fail Fault.wrong_note
    }
  }
}

// What the plan's stays add up to, for each shelter.
type Ledger {
  left: List<Counts>,            // Its empty beds.
  room: List<Counts>,            // Its beds minus its people.
  room_for_needs: List<Counts>,  // The same, if the households without needs left.
  lent: List<Counts>,            // The sum of its guests' `loans`.
}

spec fn Ledger.adds_up(self, region: Region, outcomes: [Outcome]) -> Bool {
  rules.is_capacity_minus(@left, :occupied, region, outcomes)
    and rules.is_capacity_minus(@room, :needed, region, outcomes)
    and rules.is_capacity_minus(@room_for_needs, :needed_with_needs, region, outcomes)
    and are_loans(@lent, outcomes)
}

spec fn are_loans(lent: [Counts], outcomes: [Outcome]) -> Bool {
  every at, counts in lent {
    every resource: Resource {
      counts.units(resource) == rules.total(outcomes, at, :lent, resource)
    }
  }
}

fn Ledger.new(region: Region, plan: Plan) -> Ledger {
  claim result.adds_up(region, plan.outcomes)

  empty = region.shelters.map(shelter => shelter.capacity)
  var ledger = Ledger {
    left: empty,
    room: empty,
    room_for_needs: empty,
    lent: empty.map(_ => Counts {}),
  }

  for done, outcome in plan.outcomes {
    invariant ledger.adds_up(region, plan.outcomes[..done])

    :placed(Stay { shelter, bedding, .. }) = outcome else continue
    people = bedding.people()
    ledger.left[shelter] = ledger.left[shelter].minus(bedding.beds())
    ledger.room[shelter] = ledger.room[shelter].minus(people)
    ledger.lent[shelter] = ledger.lent[shelter].plus(loans(bedding))
    if people.has_needs() {
      ledger.room_for_needs[shelter] = ledger.room_for_needs[shelter].minus(people)
    }
  }

  ledger
}

fn check_room(
  region: Region,
  scenario: Scenario,
  plan: Plan,
  reachable: Reachable,
  room: [Counts],
) {
  proved require reachable.misses_none(region, scenario)
  proved require rules.is_capacity_minus(room, :needed, region, plan.outcomes)
  claim if succeeds { rules.no_room_is_overlooked(region, scenario, plan) }

  for number, household in region.households {
    if plan.outcomes[number] is not :turned_away(_) { continue }
    if reachable.from(household.place).any(at => room[at].can_hold(household.people)) {
      fail Fault.room_overlooked
    }
  }
}

fn is_explained(
  region: Region,
  scenario: Scenario,
  plan: Plan,
  household: Household,
  outcome: Outcome,
  reachable: Reachable,
  lent: [Counts],
) -> Bool {
  proved require reachable.misses_none(region, scenario), are_loans(lent, plan.outcomes)
  claim if result {
    rules.is_explained(region, scenario, plan, household, outcome)
  }

  shelters = reachable.from(household.place)
  match outcome {
    :placed(_) => true
    :cut_off => shelters.is_empty()
    :turned_away(refusals) => not shelters.is_empty()
      and refusals.map(refusal => refusal.shelter) == shelters
      and refusals.all(refusal => is_true(refusal, household.people, region, plan, lent))
  }
}

// Places that are joined by open roads have the same label.
type Reachable { labels: List<Size>, shelters_by_label: List<List<Int>> }

spec fn Reachable.misses_none(self, region: Region, scenario: Scenario) -> Bool {
  every place, label in @labels {
    every at in 0..region.shelters.size {
      if rules.can_reach(region, scenario, place, at) {
        label < @shelters_by_label.size and @shelters_by_label[label].has(at)
      }
    }
  }
}

fn Reachable.new(region: Region, scenario: Scenario) -> Reachable {
  claim result.misses_none(region, scenario)

  var joined = graph.UnionFind.new()
  for number, road in region.roads {
    if not scenario.closed_roads.has(number) { _ = joined.union(road.from, road.to) }
  }

  prove every place in 0..region.places.size {
    every at, shelter in region.shelters {
      if rules.can_reach(region, scenario, place, at) {
        joined.smallest_in_set(place) == joined.smallest_in_set(shelter.place)
      }
    }
  } by {
    reach_stays_in_one_set(joined, region, scenario, place, at)
  }

  labels = joined.labels(region.places.size)
  var shelters_by_label = region.places.map(_ => List<Int>())
  for number, shelter in region.shelters { shelters_by_label[labels[shelter.place]].push(number) }
  Reachable { labels, shelters_by_label }
}

fn Reachable.from(self, place: Int) -> [Int] { @shelters_by_label[@labels[place]] }

fn is_open_route(region: Region, scenario: Scenario, household: Household, stay: Stay) -> Bool {
  claim if result {
    0 <= stay.shelter < region.shelters.size
      and rules.leads(
        region,
        scenario,
        stay.route,
        household.place,
        region.shelters[stay.shelter].place,
      )
      and stay.route.meters == rules.length(region, stay.route.roads)
  }

  route = stay.route
  if route.places.size != route.roads.size + 1 { return false }
  for step, number in route.roads {
    road = region.roads[number]
    ends = (route.places[step], route.places[step + 1])
    if scenario.closed_roads.has(number) { return false }
    if ends != (road.from, road.to) and ends != (road.to, road.from) { return false }
  }

  route.places[0] == household.place
    and route.places[route.roads.size] == region.shelters[stay.shelter].place
    and route.meters == route.roads.sum(number => Int(region.roads[number].meters))
}

// What handing back a household's borrowed beds would add to what's left. Its members would still
// need a bed each.
fn loans(bedding: Bedding) -> Counts {
  special = Counts {
    accessible: bedding.standard_in_accessible,
    powered: bedding.standard_in_powered,
    both: bedding.standard_in_both,
  }

  Counts { ..special, standard: -special.total() }
}

fn is_true(refusal: Refusal, people: Counts, region: Region, plan: Plan, lent: [Counts]) -> Bool {
  claim if result and are_loans(lent, plan.outcomes) {
    rules.is_true(refusal, people, region, plan)
  }

  not refusal.lacks.is_empty() and refusal.lacks.all(lack => {
    lack.needed == people.amount(lack.resource)
      and lack.left == plan.left[refusal.shelter].amount(lack.resource)
      and lack.capacity == region.shelters[refusal.shelter].capacity.amount(lack.resource)
      and lack.needed > lack.left + lent[refusal.shelter].amount(lack.resource)
  })
}

// Rule 4. Households with no needs have to give way, so here they don't count as taking up room.
fn check_special_beds(
  region: Region,
  scenario: Scenario,
  plan: Plan,
  reachable: Reachable,
  room: [Counts],
) {
  proved require reachable.misses_none(region, scenario)
  proved require rules.is_capacity_minus(room, :needed_with_needs, region, plan.outcomes)
  claim if succeeds { rules.no_special_bed_is_withheld(region, scenario, plan) }

  waiting = find_waiting(region, plan, reachable)
  movable = find_movable(region, plan, reachable, room)
  for (label, people) in waiting {
    if reachable.shelters_by_label[label].any(
      at => has_right_to_a_place(people, room[at], movable[at])
    ) {
      fail Fault.special_bed_withheld
    }
  }

  check_loans(region, plan, reachable, Set.of(waiting.map(((label, _)) => label)))
}

// The label and the people of each household with needs that's turned away.
fn find_waiting(region: Region, plan: Plan, reachable: Reachable) -> Set<(Int, Counts)> {
  claim every number, household in region.households {
    if household.people.units(:special) > 0 and plan.outcomes.get(number) is some(:turned_away(_)) {
      reachable.labels.get(household.place) is some(label) and result.has((label, household.people))
    }
  }

  var waiting = Set<(Int, Counts)>()
  for number, household in region.households {
    if household.people.has_needs() and plan.outcomes[number] is :turned_away(_) {
      waiting.add((reachable.labels[household.place], household.people))
    }
  }

  waiting
}

// Each shelter's households with needs that another shelter has room for.
fn find_movable(
  region: Region,
  plan: Plan,
  reachable: Reachable,
  room: [Counts],
) -> List<Set<Counts>> {
  var guests = region.shelters.map(_ => Set<Counts>())
  for number, household in region.households {
    if household.people.has_needs() and plan.outcomes[number] is :placed(stay) {
      guests[stay.shelter].add(household.people)
    }
  }

  for number, shelter in region.shelters {
    others = reachable.from(shelter.place).filter(other => other != number)
    guests[number].retain(guest => others.any(other => room[other].can_hold(guest)))
  }

  guests
}

fn check_loans(region: Region, plan: Plan, reachable: Reachable, labels_with_waiting: Set<Int>) {
  for number, household in region.households {
    :placed(stay) = plan.outcomes[number] else continue
    if stay.bedding.exact == household.people { continue }
    if not labels_with_waiting.has(reachable.labels[household.place]) { continue }
    others = reachable.from(household.place).filter(other => other != stay.shelter)
    if others.any(other => plan.left[other].minus(household.people).is_real()) {
      fail Fault.needless_loan
    }
  }
}

// `movable` is the shelter's households that another shelter has room for.
fn has_right_to_a_place(people: Counts, room: Counts, movable: Set<Counts>) -> Bool {
  without_borrowers = Counts { ..room, standard: 0 }
  room.can_hold(people)
    or movable.any(guest => room.plus(guest).can_hold(people))
    or (people.standard == 0 and without_borrowers.can_hold(people))
}
