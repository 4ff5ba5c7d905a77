// Shares out one shelter's beds among the households that were sent there.

import ./beds { Bedding, Counts, Resource }
import ./rules

// `beddings` has an item for each household.
pub data Occupancy { beddings: List<Bedding>, left: Counts }

// The special beds that are held by people who need none.
pub fn Occupancy.lent(self) -> Counts {
  Counts {
    accessible: @beddings.sum(bedding => bedding.standard_in_accessible),
    powered: @beddings.sum(bedding => bedding.standard_in_powered),
    both: @beddings.sum(bedding => bedding.standard_in_both),
  }
}

// Every bed and pet space is either left over or taken by one person or pet.
spec fn adds_up(taken: [Bedding], left: Counts, capacity: Counts) -> Bool {
  capacity.standard == left.standard + taken.sum(b => b.exact.standard)
    and capacity.accessible
      == left.accessible + taken.sum(b => b.exact.accessible + b.standard_in_accessible)
    and capacity.powered == left.powered + taken.sum(b => b.exact.powered + b.standard_in_powered)
    and capacity.both
      == left.both + taken.sum(
        b => b.exact.both + b.accessible_in_both + b.powered_in_both + b.standard_in_both
      )
    and capacity.pets == left.pets + taken.sum(b => b.exact.pets)
}

// Earlier households get the beds that are just what they need, and later ones get any that are
// lent.
pub fn share_out(guests: [Counts], capacity: Counts) -> Occupancy {
  proved require every resource: Resource {
    guests.sum(people => people.units(resource)) <= capacity.units(resource)
  }

  claim result.beddings.size == guests.size
  claim every i, bedding in result.beddings { bedding.is_real() and bedding.people() == guests[i] }
  claim result.left.is_real() and adds_up(result.beddings, result.left, capacity)
  claim every resource: Resource {
    result.left.units(resource) + rules.occupied(result.beddings, resource)
      == capacity.units(resource)
  }

  var everyone = Counts {}
  for people in guests { everyone = everyone.plus(people) }

  // The beds are chosen for everyone at once, so that one household's spill can't take a bed that
  // a later household needs.
  var pool = beds.make_beds(everyone, capacity)
  var beddings = List<Bedding>(), left = capacity
  for people in guests {
    invariant pool.is_real() and beds.has_beds_for(left, pool)
    invariant every resource: Resource {
      left.units(resource) + rules.occupied(beddings, resource) == capacity.units(resource)
    }

    bedding = draw(edit pool, people)
    left = left.minus(bedding.beds())
    beddings.push(bedding)
  }

  Occupancy { beddings, left }
}

// Takes one household's beds out of those that were made for everyone.
fn draw(edit pool: Bedding, people: Counts) -> Bedding {
  require pool.is_real(), people.is_real(), pool.people().minus(people).is_real()
  claim result.is_real() and result.people() == people
  claim pool.is_real() and pool.beds().plus(result.beds()) == (old pool).beds()

  exact = Counts {
    ..people,
    standard: min(people.standard, pool.exact.standard),
    accessible: min(people.accessible, pool.exact.accessible),
    powered: min(people.powered, pool.exact.powered),
  }

  waiting = people.minus(exact)
  standard_in_accessible = min(waiting.standard, pool.standard_in_accessible)
  standard_in_powered = min(waiting.standard - standard_in_accessible, pool.standard_in_powered)
  standard_in_both = waiting.standard - standard_in_accessible - standard_in_powered

  pool.exact = pool.exact.minus(exact)
  pool.accessible_in_both -= waiting.accessible
  pool.powered_in_both -= waiting.powered
  pool.standard_in_accessible -= standard_in_accessible
  pool.standard_in_powered -= standard_in_powered
  pool.standard_in_both -= standard_in_both
  Bedding {
    exact,
    accessible_in_both: waiting.accessible,
    powered_in_both: waiting.powered,
    standard_in_accessible,
    standard_in_powered,
    standard_in_both,
  }
}
