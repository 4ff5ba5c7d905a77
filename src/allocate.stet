// Decides which of a district's households go to which shelter.

import ./beds { Counts }
import ./packing { Packing, Problem }

// Returns the shelter of each party that has one.
pub fn solve(take problem: Problem) -> List<Int?> {
  var packing = Packing(problem)
  for party in ranked(packing) {
    if packing.nearest_with_room(party) is some(shelter) { packing.place(party, shelter) }
  }

  packing.shelter_of
}

// Ties stay in the order of the file.
fn ranked(packing: Packing) -> List<Int> {
  List
    .filled_by(packing.shelter_of.size, party => party)
    .sorted_by(party => rank(packing.people(party)))
}

// Lower comes first: the greatest need, then the most people with needs, then the fewest without.
// Households with no needs go largest first, since small ones can fill the gaps that are left.
fn rank(people: Counts) -> (Int, Int, Int) {
  if not people.has_needs() { return (3, 0, -people.standard) }
  urgency = if people.both > 0 { 0 } else if people.powered > 0 { 1 } else { 2 }
  (urgency, -people.special(), people.standard)
}
