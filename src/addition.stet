// The smallest addition of beds and pet spaces that lets one shelter hold one more household.

import ./beds { Counts, Resource }

// Lower is smaller: the fewest beds in all, then the fewest of each kind, the best kind first.
pub type Bulk = (Int, Int, Int, Int, Int)

pub fn bulk(extra: Counts) -> Bulk {
  (extra.total(), extra.both, extra.powered, extra.accessible, extra.pets)
}

// The same order for claims, in which a sum can't overflow.
spec fn is_no_larger(a: Counts, b: Counts) -> Bool {
  (a.units(:any_bed), a.both, a.powered, a.accessible, a.pets)
    <= (b.units(:any_bed), b.both, b.powered, b.accessible, b.pets)
}

spec fn makes_room(extra: Counts, room: Counts, people: Counts) -> Bool {
  extra.is_real() and every resource: Resource {
    people.units(resource) <= room.units(resource) + extra.units(resource)
  }
}

// `room` is the shelter's beds minus its people, so its beds may be dealt out afresh, or lent.
pub fn smallest(room: Counts, people: Counts) -> Counts {
  claim makes_room(result, room, people)
  claim every other: Counts {
    if makes_room(other, room, people) { is_no_larger(result, other) }
  }

  // The best beds come first, since they also count toward what the plainer ones make up.
  short = people.minus(room)
  both = max(short.both, 0)
  powered = max(short.amount(:powered) - both, 0)
  accessible = max(max(short.amount(:accessible), short.special() - powered) - both, 0)
  standard = max(short.total() - both - powered - accessible, 0)
  Counts { standard, accessible, powered, both, pets: max(short.pets, 0) }
}
