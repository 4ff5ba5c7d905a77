// Says what a shelter lacks for a household that it can't take.

import ./beds { Counts, Resource }

// The household needs more of a resource than the shelter has left. `capacity` is how much the
// shelter has when it's empty.
pub data Lack { resource: Resource, needed: Int, left: Int, capacity: Int }

// `lent` is the special beds that are held by people who need none. Those people would swap with
// someone who did, so such beds aren't blamed.
pub fn find(people: Counts, capacity: Counts, left: Counts, lent: Counts) -> List<Lack> {
  require lent.is_real()
  claim every lack in result {
    lack.needed == people.amount(lack.resource)
      and lack.left == left.amount(lack.resource)
      and lack.capacity == capacity.amount(lack.resource)
      and lack.needed > lack.left
  }

  // There's a reason exactly when the household wouldn't fit, even with those swaps.
  claim result.is_empty() == after_swaps(left, lent).can_hold(people)

  short = people.minus(after_swaps(left, lent))
  var found = List<Lack>()
  for resource in Resource.all {
    if short.amount(resource) > explained(short, resource) {
      found.push(Lack {
        resource,
        needed: people.amount(resource),
        left: left.amount(resource),
        capacity: capacity.amount(resource),
      })
    }
  }

  found
}

// What would be left if the borrowers gave their beds back. They'd still need a bed each.
fn after_swaps(left: Counts, lent: Counts) -> Counts {
  Counts {
    standard: left.standard - lent.special(),
    accessible: left.accessible + lent.accessible,
    powered: left.powered + lent.powered,
    both: left.both + lent.both,
    pets: left.pets,
  }
}

// How much of a shortfall follows from that of narrower resources. Being short of one powered bed
// can also mean being short of one bed, and that isn't worth saying twice.
fn explained(short: Counts, resource: Resource) -> Int {
  both = max(short.amount(:both), 0)
  either = max(short.amount(:accessible), both) + max(short.amount(:powered), both) - both
  match resource {
    :both | :pet_space => 0
    :accessible | :powered => both
    :special => either
    :any_bed => max(short.amount(:special), either)
  }
}
