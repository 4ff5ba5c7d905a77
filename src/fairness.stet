// When a party may be turned away, and how far it may be sent, in the terms that `allocate`'s
// claims use. None of this runs.

import ./beds { Counts, Resource }
import ./packing { Problem }

// Each shelter is short of something for them, however its guests swap beds.
pub spec fn fits_nowhere(problem: Problem, shelter_of: [Int?], people: Counts) -> Bool {
  every shelter, capacity in problem.capacities {
    any resource in Resource.all {
      problem.load(shelter_of, shelter, resource) + people.units(resource)
        > capacity.units(resource)
    }
  }
}

// They fit nowhere. If they all have needs, that's so even if people without needs gave up their
// special beds, and so each shelter lacks more than just a bed of any kind.
pub spec fn has_no_claim(problem: Problem, shelter_of: [Int?], people: Counts) -> Bool {
  every shelter, capacity in problem.capacities {
    any resource in Resource.all {
      problem.load(shelter_of, shelter, resource) + people.units(resource)
          > capacity.units(resource)
        and (resource != :any_bed or people.standard > 0)
    }
  }
}

pub spec fn is_with_needs(problem: Problem, party: Int) -> Bool {
  0 <= party < problem.parties.size and problem.parties[party].people.units(:special) > 0
}

// Who would be where if every party without needs left.
pub spec fn needs_only(problem: Problem, shelter_of: [Int?]) -> [Int?] {
  opaque

  claim result.size == shelter_of.size
  claim every party, place in result {
    place == if is_with_needs(problem, party) { shelter_of[party] } else { none }
  }

  if shelter_of.is_empty() { return [] }
  last = shelter_of.size - 1
  needs_only(problem, shelter_of[..last])
    + [if is_with_needs(problem, last) { shelter_of[last] } else { none }]
}

pub proof fn leaving_frees_room(problem: Problem, shelter_of: [Int?], people: Counts) {
  claim if has_no_claim(problem, needs_only(problem, shelter_of), people) {
    fits_nowhere(problem, shelter_of, people)
  }

  spec fewer = needs_only(problem, shelter_of)
  prove every shelter in 0..problem.capacities.size {
    every resource: Resource {
      problem.load(fewer, shelter, resource) <= problem.load(shelter_of, shelter, resource)
    }
  }
}

// Two placed parties are alike, and would travel less in all if they swapped shelters.
pub spec fn should_swap(problem: Problem, shelter_of: [Int?], a: Int, b: Int) -> Bool {
  0 <= a < min(problem.parties.size, shelter_of.size)
    and 0 <= b < min(problem.parties.size, shelter_of.size)
    and problem.parties[a].people == problem.parties[b].people
    and shelter_of[a] is some(at_a)
    and shelter_of[b] is some(at_b)
    and trip(problem, a, at_b) + trip(problem, b, at_a)
      < trip(problem, a, at_a) + trip(problem, b, at_b)
}

pub spec fn trip(problem: Problem, party: Int, shelter: Int) -> Int {
  traveler = problem.parties.get(party) else return 0
  problem.meters.get(traveler.home)?.get(shelter) else 0
}
