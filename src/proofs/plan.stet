part of plan

// The terms and lemmas that carry `allocate`'s claims about a district over to the whole plan.

// Rules 1 and 2, which also hold of a plan that's half made.
spec fn Plan.is_sound(self, region: Region) -> Bool {
  rules.everyone_has_a_bed(region, self) and rules.beds_add_up(region, self)
}

spec fn Plan.has_placed_none(self, households: [Int]) -> Bool {
  every number, outcome in @outcomes { outcome is not :placed(_) or not households.has(number) }
}

spec fn Plan.has_filled_none(self, region: Region, shelters: [Int]) -> Bool {
  @left.size == region.shelters.size and every number, left in @left {
    left == region.shelters[number].capacity or not shelters.has(number)
  }
}

spec fn Plan.changes_only(self, before: Plan, households: [Int], shelters: [Int]) -> Bool {
  @outcomes.size == before.outcomes.size
    and @left.size == before.left.size
    and every number, outcome in @outcomes {
      households.has(number) or identical(outcome, before.outcomes[number])
    }
    and every number, left in @left { shelters.has(number) or left == before.left[number] }
}

// Each is one of the first `done` households, which the allocation sends to `place`.
spec fn are_sent(
  numbers: [Int],
  place: Int?,
  done: Int,
  households: [Int],
  shelter_of: [Int?],
) -> Bool {
  routes.has_no_repeats(numbers) and every number in numbers {
    any party in 0..min(done, min(households.size, shelter_of.size)) {
      households[party] == number and shelter_of[party] == place
    }
  }
}

// Each of the district's shelters has a list, and no household is listed twice.
spec fn are_guest_lists(guests: [List<Int>], district: District) -> Bool {
  guests.size == district.shelters.size and every at, list in guests {
    routes.has_no_repeats(list) and every guest in list {
      district.households.has(guest) and every earlier in 0..at { not guests[earlier].has(guest) }
    }
  }
}

// Those of the first `done` households that the allocation sends to a shelter, in order.
spec fn sent_to(shelter: Int, done: Int, households: [Int], shelter_of: [Int?]) -> [Int] {
  if not (0 < done <= min(households.size, shelter_of.size)) { return [] }
  earlier = sent_to(shelter, done - 1, households, shelter_of)
  if shelter_of[done - 1] == shelter { earlier + [households[done - 1]] } else { earlier }
}

spec fn demand(region: Region, guests: [Int], resource: Resource) -> Int {
  guests.sum(guest => {
    if 0 <= guest < region.households.size {
      region.households[guest].people.units(resource)
    } else {
      0
    }
  })
}

spec fn can_take(region: Region, shelter: Int, guests: [Int]) -> Bool {
  0 <= shelter < region.shelters.size and every resource: Resource {
    demand(region, guests, resource) <= region.shelters[shelter].capacity.units(resource)
  }
}

spec fn are_parties_of(parties: [Party], region: Region, households: [Int]) -> Bool {
  parties.size == households.size and every party, number in households {
    0 <= number < region.households.size
      and parties[party].people == region.households[number].people
  }
}

proof fn demand_is_load(
  region: Region,
  households: [Int],
  problem: Problem,
  shelter_of: [Int?],
  shelter: Int,
  resource: Resource,
) {
  require are_parties_of(problem.parties, region, households), shelter_of.size == households.size
  claim demand(region, sent_to(shelter, shelter_of.size, households, shelter_of), resource)
    == problem.load(shelter_of, shelter, resource)

  prove every done in 0..=households.size {
    demand(region, sent_to(shelter, done, households, shelter_of), resource)
      == range_list(0, done).sum(party => problem.share(shelter_of, party, shelter, resource))
  }
}
