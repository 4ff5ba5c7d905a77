// Has households that are alike swap shelters, wherever that shortens their two trips together.
// Each takes just the room that the other leaves, so nobody else is affected.

import ./beds { Counts }
import ./fairness { should_swap, trip }
import ./packing { Packing, Terms }

// Of the parties that the terms let move, no two would gain by swapping.
pub spec fn misses_none(packing: Packing, terms: Terms) -> Bool {
  every a, party in packing.problem.parties {
    every b in 0..packing.problem.parties.size {
      not terms.frees(party.people) or not should_swap(packing.problem, packing.shelter_of, a, b)
    }
  }
}

// Swaps until no swap is worth making. Returns whether any was.
pub fn improve(edit packing: Packing, terms: Terms) -> Bool {
  proved require packing.overfills_none()
  claim packing.room == old packing.room, packing.follows(old packing, [], terms)
  claim result or (identical(packing, old packing) and misses_none(packing, terms))

  var has_swapped = false
  kinds = placed_by_kind(packing)
  for people, alike in kinds {
    invariant has_swapped or identical(packing, old packing)
    invariant has_swapped or every done, parties in kinds {
      _rest.has(done) or not terms.frees(done) or none_should_swap(old packing, parties)
    }

    if terms.may_move(people) and improve_kind(edit packing, people, alike) { has_swapped = true }
  }

  has_swapped
}

fn placed_by_kind(packing: Packing) -> Map<Counts, List<Int>> {
  claim every party, place in packing.shelter_of {
    place is none
      or (result.get(packing.problem.parties[party].people) is some(alike) and alike.has(party))
  }

  var kinds = Map<Counts, List<Int>>()
  for party, place in packing.shelter_of {
    if place is not none { kinds.get_or_insert(packing.people(party), []).push(party) }
  }

  kinds
}

spec fn none_should_swap(packing: Packing, alike: [Int]) -> Bool {
  every a in alike {
    every b in alike { not should_swap(packing.problem, packing.shelter_of, a, b) }
  }
}

// A city has too many pairs of parties to try, so this compares pairs of shelters, by the party at
// each that's keenest to go to the other.
fn improve_kind(edit packing: Packing, people: Counts, alike: [Int]) -> Bool {
  claim packing.only_swaps(old packing, people)
  claim result or (identical(packing, old packing) and none_should_swap(packing, alike))

  var savings = Savings {}, has_swapped = false

  // This ends because each swap shortens the total of the trips.
  loop {
    invariant has_swapped or (identical(packing, old packing) and savings.best.is_empty())

    savings.fill_in(packing, alike)
    crossings = savings.crossings()
    if crossings.is_empty() { return has_swapped }
    for (here, there) in crossings {
      exchange(edit packing, people, here, there)
      savings.forget(here)
      savings.forget(there)
    }

    has_swapped = true
  }
}

// For a shelter, the most that any party of one kind there would save by going to each other.
type Savings { best: Map<Int, List<Int>> = Map() }

// The party would save no more than its shelter's row says.
spec fn Savings.covers(self, packing: Packing, party: Int) -> Bool {
  packing.shelter_of.get(party) is some(some(here))
    and @best.get(here) is some(best)
    and best.size == packing.room.size
    and every there, saving in best {
      saving >= trip(packing.problem, party, here) - trip(packing.problem, party, there)
    }
}

// Adds the shelters that are missing.
fn Savings.fill_in(edit self, packing: Packing, alike: [Int]) {
  claim if (old @best).is_empty() {
    every party in alike { @covers(packing, party) }
  }

  missing = alike.filter(party => not @best.has(packing.shelter(party)))
  for at, party in missing {
    invariant every done in missing[..at] { @covers(packing, done) }

    @add(packing, party)
  }
}

fn Savings.add(edit self, packing: Packing, party: Int) {
  require packing.trips(party).size == packing.room.size
  claim @covers(packing, party)
  claim every other: Int {
    if (old self).covers(packing, other) { @covers(packing, other) }
  }

  here = packing.shelter(party)
  trips = packing.trips(party)
  edit best = @best.get_or_insert_by(here, () => List.filled(trips.size, Int.min_value()))
  keep_greatest(edit best, trips[here], trips)
}

fn keep_greatest(edit best: List<Int>, now: Int, trips: [Int]) {
  require best.size == trips.size
  claim best.size == trips.size
  claim every at, saving in best { saving == max((old best)[at], now - trips[at]) }

  for at, meters in trips { best[at] = max(best[at], now - meters) }
}

fn Savings.forget(edit self, shelter: Int) { _ = @best.swap_remove(shelter) }

// The pairs of shelters between which there's a swap worth making.
fn Savings.crossings(self) -> List<(Int, Int)> {
  claim if result.is_empty() {
    every here, from_here in @best {
      every there, from_there in @best {
        if here < there
            and from_here.get(there) is some(going)
            and from_there.get(here) is some(coming) {
          going + coming <= 0
        }
      }
    }
  }

  var pairs = List<(Int, Int)>()
  for here, from_here in @best {
    for there, from_there in @best {
      if here < there and from_here[there] + from_there[here] > 0 { pairs.push((here, there)) }
    }
  }

  pairs
}

// Makes every swap that's worth making between two shelters' parties of one kind, the best first.
fn exchange(edit packing: Packing, people: Counts, here: Int, there: Int) {
  claim packing.only_swaps(old packing, people)

  going = keenest_first(packing, people, here, there)
  coming = keenest_first(packing, people, there, here)
  for at in 0..min(going.size, coming.size) {
    if going[at].detour + coming[at].detour >= 0 { return }
    packing.swap(going[at].party, coming[at].party)
  }
}

type Candidate { party: Int, detour: Int }

// If it's a tie, the last in the file moves, as in `Packing.move_one`.
fn keenest_first(packing: Packing, people: Counts, from: Int, to: Int) -> List<Candidate> {
  claim every candidate in result {
    packing.problem.parties.get(candidate.party)?.people == people
  }

  group = packing.guests[from].get(people) else panic("a guest is in a group")
  group.keys()
    .map(party => Candidate {
      party,
      detour: packing.meters(party, to) - packing.meters(party, from),
    })
    .sorted_by(candidate => (candidate.detour, -candidate.party))
}
