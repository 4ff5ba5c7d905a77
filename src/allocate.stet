// Decides which of a district's households go to which shelter.

import ./beds { Counts }
import ./packing { Packing, Problem }
import ./reshuffle

pub data Allocation {
  shelter_of: List<Int?>,  // For each party.
  doubts: List<Int>,       // The unplaced parties that a longer search might have found room for.
}

pub fn solve(take problem: Problem) -> Allocation {
  var packing = Packing(problem)
  queue = ranked(packing)
  doubts = settle(edit packing, queue.filter(party => packing.people(party).has_needs()))
    + settle(edit packing, queue.filter(party => not packing.people(party).has_needs()))
  Allocation { shelter_of: packing.shelter_of, doubts }
}

// Admits parties until a whole pass admits none, since one party's moves can open a way in for
// another whose search gave up. Returns the doubts that remain.
fn settle(edit packing: Packing, queue: [Int]) -> List<Int> {
  loop {
    pass = admit_each(edit packing, queue)
    if not pass.has_admitted { return pass.doubts }
  }
}

type Pass { has_admitted: Bool = false, doubts: List<Int> = [] }

// Offers each unplaced party a place, in turn.
fn admit_each(edit packing: Packing, queue: [Int]) -> Pass {
  var pass = Pass {}, impossible = List<Counts>(), given_up = List<Counts>()
  for party in queue {
    if packing.shelter_of[party] is not none { continue }

    // Where one household didn't fit, another that needs at least as much of everything won't.
    people = packing.people(party)
    if not packing.has_room_in_total(people) or exceeds_any(people, impossible) { continue }
    if exceeds_any(people, given_up) {
      pass.doubts.push(party)
      continue
    }

    match reshuffle.find(packing, party) {
      :found(opening) => {
        opening.apply(edit packing, party)
        pass.has_admitted = true
      }
      :impossible => impossible.push(people)
      :gave_up => {
        given_up.push(people)
        pass.doubts.push(party)
      }
    }
  }

  pass
}

fn exceeds_any(people: Counts, others: [Counts]) -> Bool {
  others.any(other => people.minus(other).is_real())
}

// Ties stay in the order of the file.
fn ranked(packing: Packing) -> List<Int> {
  List
    .filled_by(packing.shelter_of.size, party => party)
    .sorted_by(party => rank(packing.people(party)))
}

// Lower comes first: the greatest need, then the most people with needs, then the fewest without.
// Households with no needs go largest first, since small ones can fill the gaps that are left.
fn rank(people: Counts) -> (Int, Int, Int) {
  if not people.has_needs() { return (3, 0, -people.standard) }
  urgency = if people.both > 0 { 0 } else if people.powered > 0 { 1 } else { 2 }
  (urgency, -people.special(), people.standard)
}
