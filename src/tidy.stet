// Improves where households are, without changing who has a place.

import ./beds { Counts }
import ./packing { Packing, Terms }

// Moves households to nearer shelters that have room. But while someone with needs is unplaced,
// freeing special beds comes before short trips. Returns whether anyone moved.
pub fn improve(edit packing: Packing, queue: [Int], terms: Terms) -> Bool {
  proved require packing.overfills_none()
  claim packing.follows(old packing, [], terms)
  claim result or identical(packing, old packing)

  is_scarce = packing.has_unplaced_needs()
  var has_moved = false

  // This ends because each move lowers the total waste, or keeps it and shortens a trip.
  loop {
    var is_stable = true
    for party in queue {
      invariant packing.follows(old packing, [], terms)
      invariant has_moved or not is_stable or identical(packing, old packing)

      shelter = better_shelter(packing, party, terms, is_scarce) else continue
      packing.remove(party)
      packing.place(party, shelter)
      is_stable = false
    }

    if is_stable { return has_moved }
    has_moved = true
  }
}

fn better_shelter(packing: Packing, party: Int, terms: Terms, is_scarce: Bool) -> Int? {
  claim if result is some(better) {
    0 <= better < packing.room.size
      and packing.shelter_of[party] != better
      and terms.frees(packing.people(party))
      and packing.room[better].covers(packing.people(party))
  }

  current = try packing.shelter_of[party]
  people = packing.people(party)
  if not terms.may_move(people) { return none }

  waste_here = if is_scarce { added_waste(people, packing.room[current].plus(people)) } else { 0 }
  var best: Int? = none, best_cost = (waste_here, packing.meters(party, current))
  for shelter, meters in packing.trips(party) {
    // Waste is never below 0, so most shelters are ruled out by their distance alone.
    if (0, meters) >= best_cost { continue }

    room = packing.room[shelter]
    if shelter == current or not terms.fits(people, room) { continue }
    cost = (if is_scarce { added_waste(people, room) } else { 0 }, meters)
    if cost < best_cost { (best, best_cost) = (shelter, cost) }
  }

  best
}

fn added_waste(people: Counts, room: Counts) -> Int { waste(room.minus(people)) - waste(room) }

// Given a shelter's beds minus its people, counts the features of its beds that go to someone who
// doesn't need them.
fn waste(room: Counts) -> Int {
  spilled = max(-room.standard, 0)
  spilled_into_both = max(spilled - max(room.accessible, 0) - max(room.powered, 0), 0)
  spilled + spilled_into_both + max(-room.accessible, 0) + max(-room.powered, 0)
}

// That agrees with the beds that are really given out.
pub proof fn waste_is_counted_rightly(people: Counts, capacity: Counts) {
  require people.is_real(), capacity.is_real(), capacity.can_hold(people)
  claim waste(capacity.minus(people)) == unneeded_features(beds.make_beds(people, capacity))
}

spec fn unneeded_features(b: beds.Bedding) -> Int {
  b.accessible_in_both
    + b.powered_in_both
    + b.standard_in_accessible
    + b.standard_in_powered
    + 2 * b.standard_in_both
}
