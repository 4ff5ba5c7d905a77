// NOTES.md's rules for a whole plan and for a list of supplies. None of this runs.
//
// The audit is proved to enforce those in `are_kept`, and rule 11. Rules 12 to 14 need no audit,
// since they're proved of the code in `supplies` that makes the list.

import ./beds { Bedding, Counts, Resource }
import ./plan { Outcome, Plan, Refusal }
import ./region { Household, Region, Scenario, Shelter }
import ./routes { Route }

pub spec fn are_kept(region: Region, scenario: Scenario, plan: Plan) -> Bool {
  everyone_has_a_bed(region, plan)
    and beds_add_up(region, plan)
    and routes_are_open(region, scenario, plan)
    and no_special_bed_is_withheld(region, scenario, plan)
    and no_room_is_overlooked(region, scenario, plan)
    and reasons_are_true(region, scenario, plan)
    and doubts_were_turned_away(plan)
}

// Rule 1. Each household has one outcome. If that's a shelter, each member has a suitable bed there
// and each pet a space.
pub spec fn everyone_has_a_bed(region: Region, plan: Plan) -> Bool {
  plan.outcomes.size == region.households.size and every number, outcome in plan.outcomes {
    if outcome is :placed(stay) {
      0 <= stay.shelter < region.shelters.size
        and houses(stay.bedding, region.households[number].people)
    }
  }
}

pub spec fn houses(b: Bedding, people: Counts) -> Bool {
  b.is_real()
    and people.standard
      == b.exact.standard + b.standard_in_accessible + b.standard_in_powered + b.standard_in_both
    and people.accessible == b.exact.accessible + b.accessible_in_both
    and people.powered == b.exact.powered + b.powered_in_both
    and people.both == b.exact.both
    and people.pets == b.exact.pets
}

// Rule 2. What's occupied and what's left make up each shelter's capacity.
pub spec fn beds_add_up(region: Region, plan: Plan) -> Bool {
  is_capacity_minus(plan.left, :occupied, region, plan.outcomes)
    and every left in plan.left { left.is_real() }
}

// Rule 3. A route leads from home to the shelter, and is as long as it says.
pub spec fn routes_are_open(region: Region, scenario: Scenario, plan: Plan) -> Bool {
  everyone_has_a_bed(region, plan) and every number, outcome in plan.outcomes {
    if outcome is :placed(stay) {
      leads(
        region,
        scenario,
        stay.route,
        region.households[number].place,
        region.shelters[stay.shelter].place,
      ) and stay.route.meters == length(region, stay.route.roads)
    }
  }
}

// Rule 4, without moves. A household with needs that's turned away wouldn't fit if all those
// without needs left. If all its members have needs, nor would it if every lent bed were handed
// back.
pub spec fn no_special_bed_is_withheld(region: Region, scenario: Scenario, plan: Plan) -> Bool {
  every number, household in region.households {
    every at, shelter in region.shelters {
      if household.people.units(:special) > 0
          and is_refused_by(region, scenario, plan, number, at) {
        any resource in Resource.all {
          total(plan.outcomes, at, :needed_with_needs, resource) + household.people.units(resource)
              > shelter.capacity.units(resource)
            and (resource != :any_bed or household.people.standard != 0)
        }
      }
    }
  }
}

// Rule 5. However a shelter's guests swapped beds, it couldn't take a household that it turned
// away.
pub spec fn no_room_is_overlooked(region: Region, scenario: Scenario, plan: Plan) -> Bool {
  every number, household in region.households {
    every at, shelter in region.shelters {
      if is_refused_by(region, scenario, plan, number, at) {
        any resource in Resource.all {
          total(plan.outcomes, at, :needed, resource) + household.people.units(resource)
            > shelter.capacity.units(resource)
        }
      }
    }
  }
}

pub spec fn is_refused_by(
  region: Region,
  scenario: Scenario,
  plan: Plan,
  household: Int,
  shelter: Int,
) -> Bool {
  0 <= household < min(region.households.size, plan.outcomes.size)
    and plan.outcomes[household] is :turned_away(_)
    and can_reach(region, scenario, region.households[household].place, shelter)
}

// Rule 6. Each shelter that an unplaced household can reach gives a reason, so one that's cut off
// can reach none. Each reason is true.
pub spec fn reasons_are_true(region: Region, scenario: Scenario, plan: Plan) -> Bool {
  plan.outcomes.size == region.households.size and every number, household in region.households {
    is_explained(region, scenario, plan, household, plan.outcomes[number])
  }
}

pub spec fn is_explained(
  region: Region,
  scenario: Scenario,
  plan: Plan,
  household: Household,
  outcome: Outcome,
) -> Bool {
  match outcome {
    :placed(_) => true
    :cut_off => every at in 0..region.shelters.size {
      not can_reach(region, scenario, household.place, at)
    }
    :turned_away(refusals) => refusals.size > 0
      and every refusal in refusals { is_true(refusal, household.people, region, plan) }
      and every at in 0..region.shelters.size {
        if can_reach(region, scenario, household.place, at) {
          any refusal in refusals { refusal.shelter == at }
        }
      }
  }
}

// It names something, and its numbers are the plan's. More of each thing is needed than is left,
// even with the lent beds.
pub spec fn is_true(refusal: Refusal, people: Counts, region: Region, plan: Plan) -> Bool {
  0 <= refusal.shelter < min(region.shelters.size, plan.left.size)
    and refusal.lacks.size > 0
    and every lack in refusal.lacks {
      lack.needed == people.units(lack.resource)
        and lack.left == plan.left[refusal.shelter].units(lack.resource)
        and lack.capacity == region.shelters[refusal.shelter].capacity.units(lack.resource)
        and lack.needed > lack.left + total(plan.outcomes, refusal.shelter, :lent, lack.resource)
    }
}

// Rule 9. Each household that the note is about was turned away, and is counted once.
pub spec fn doubts_were_turned_away(plan: Plan) -> Bool {
  routes.has_no_repeats(plan.doubts)
    and every number in plan.doubts { plan.outcomes.get(number) is some(:turned_away(_)) }
}

// Rule 11, of a plan for a region that has had `list` added.
pub spec fn only_limits_turn_away(
  supplied: Region,
  list: [Counts],
  scenario: Scenario,
  plan: Plan,
) -> Bool {
  list.size == supplied.shelters.size and every number, household in supplied.households {
    every at, shelter in supplied.shelters {
      if is_refused_by(supplied, scenario, plan, number, at) {
        is_past_limit(household.people, shelter, list[at], plan.outcomes, at)
      }
    }
  }
}

// The shelter couldn't take these people too, even with any pet spaces and with the best beds in
// all the space that it has left. If they have needs, that's so even if all those without left.
pub spec fn is_past_limit(
  people: Counts,
  shelter: Shelter,
  added: Counts,
  outcomes: [Outcome],
  at: Int,
) -> Bool {
  limit = shelter.max_extra_beds else return false
  rivals: Measure = if people.units(:special) > 0 { :needed_with_needs } else { :needed }
  any resource in Resource.all {
    resource != :pet_space
      and total(outcomes, at, rivals, resource) + people.units(resource)
        > shelter.capacity.units(resource) + limit - added.units(:any_bed)
  }
}

// Rule 12. Nor does the list take anything away.
pub spec fn keeps_limits(region: Region, list: [Counts]) -> Bool {
  list.size == region.shelters.size and every at, extra in list {
    extra.is_real()
      and if region.shelters[at].max_extra_beds is some(limit) { extra.units(:any_bed) <= limit }
  }
}

// Rule 13.
pub spec fn is_in_packs(region: Region, list: [Counts], pack: Int) -> Bool {
  pack > 0 and list.size == region.shelters.size and every at, extra in list {
    extra.standard % pack == 0
      or (region.shelters[at].max_extra_beds is some(limit) and extra.units(:any_bed) == limit)
  }
}

// Rule 14. No shelter gets less of anything from `list` than from `other`.
pub spec fn gives_no_less(list: [Counts], other: [Counts]) -> Bool {
  list.size == other.size and every at, extra in list {
    extra.standard >= other[at].standard
      and extra.accessible >= other[at].accessible
      and extra.powered >= other[at].powered
      and extra.both >= other[at].both
      and extra.pets >= other[at].pets
  }
}

// Whether any route at all leads from a place to a shelter.
pub spec fn can_reach(region: Region, scenario: Scenario, place: Int, shelter: Int) -> Bool {
  opaque
  0 <= shelter < region.shelters.size and any route: Route {
    leads(region, scenario, route, place, region.shelters[shelter].place)
  }
}

pub spec fn leads(region: Region, scenario: Scenario, route: Route, from: Int, to: Int) -> Bool {
  route.places.size == route.roads.size + 1
    and route.places[0] == from
    and route.places[route.roads.size] == to
    and every step, road in route.roads {
      joins(region, scenario, road, route.places[step], route.places[step + 1])
    }
}

pub spec fn joins(region: Region, scenario: Scenario, number: Int, a: Int, b: Int) -> Bool {
  if not (0 <= number < region.roads.size) or scenario.closed_roads.has(number) { return false }
  road = region.roads[number]
  (road.from == a and road.to == b) or (road.from == b and road.to == a)
}

pub spec fn length(region: Region, roads: [Int]) -> Int {
  roads.sum(road => if 0 <= road < region.roads.size { Int(region.roads[road].meters) } else { 0 })
}

// What to add up over a shelter's guests.
pub type Measure =
  | occupied           // Their beds and pet spaces.
  | needed             // Their people and pets.
  | needed_with_needs  // The same, for just the households with needs.
  | lent               // The special beds of their members without needs.

pub spec fn total(outcomes: [Outcome], shelter: Int, measure: Measure, resource: Resource) -> Int {
  outcomes.sum(outcome => {
    if outcome is :placed(stay) and stay.shelter == shelter {
      measured(stay.bedding, measure, resource)
    } else {
      0
    }
  })
}

pub spec fn occupied(beddings: [Bedding], resource: Resource) -> Int {
  beddings.sum(bedding => measured(bedding, :occupied, resource))
}

pub spec fn measured(b: Bedding, measure: Measure, resource: Resource) -> Int {
  borrowers = b.standard_in_accessible + b.standard_in_powered + b.standard_in_both
  upgraded = b.accessible_in_both + b.powered_in_both

  // Of the people in better beds than they need: those who need the resource, those who have it and
  // need nothing, and those who have it and need something else.
  (also_needed, lent, spare) = match resource {
    :both => (0, b.standard_in_both, upgraded)
    :accessible =>
      (b.accessible_in_both, b.standard_in_accessible + b.standard_in_both, b.powered_in_both)
    :powered =>
      (b.powered_in_both, b.standard_in_powered + b.standard_in_both, b.accessible_in_both)
    :special => (upgraded, borrowers, 0)
    :any_bed => (upgraded + borrowers, 0, 0)
    :pet_space => (0, 0, 0)
  }

  needed = b.exact.units(resource) + also_needed
  match measure {
    :occupied => needed + lent + spare
    :needed => needed
    :needed_with_needs => if b.exact.units(:special) + upgraded > 0 { needed } else { 0 }
    :lent => lent
  }
}

pub spec fn is_capacity_minus(
  rest: [Counts],
  measure: Measure,
  region: Region,
  outcomes: [Outcome],
) -> Bool {
  rest.size == region.shelters.size and every at, shelter in region.shelters {
    every resource: Resource {
      rest[at].units(resource) + total(outcomes, at, measure, resource)
        == shelter.capacity.units(resource)
    }
  }
}
