// Looks for room that takes a long chain of moves, where `reshuffle` runs out of steps.
//
// The newcomer is put in a shelter even though that overfills it. Then households are picked at
// random to move or to trade places, which they mostly do only if that makes nothing worse. This
// can't show that there's no room. The seed is fixed, so the same files give the same plan.

import random
import ./beds { Counts }
import ./packing { Move, Packing, Terms }
import ./reshuffle { Opening }

const max_steps = 1_000_000

// Some bad trades have to be made, to get out of a dead end. Of those that only lengthen trips,
// it's one in this many.
const detour_odds = 8

// The same for those that leave one more person or pet without a place. A setback takes longer to
// make good where there are more shelters.
const setback_odds_per_shelter = 50

// Only tests pass `steps`.
pub fn find(packing: Packing, party: Int, terms: Terms, steps: Int = max_steps) -> Opening? {
  require terms.may_move_needs
  claim if result is some(opening) { opening.fits(packing.room, packing.people(party)) }

  var rng = random.new(1), draft = Draft(packing, party, terms)
  for _ in 0..steps {
    crowded = rng.choice(draft.overfilled) else break

    // Trades between other shelters can gather their spare beds in one place.
    from = if rng.below(2) == 0 { crowded } else { rng.below(draft.room.size) }
    to = rng.below(draft.room.size)
    leaver = rng.choice(draft.guests[from]) else continue
    partner = if rng.below(4) == 0 { none } else { rng.choice(draft.guests[to]) }
    if to == from { continue }

    odds = draft.odds(packing, leaver, partner, from, to) else continue
    if rng.below(odds) > 0 { continue }
    draft.send(leaver, from, to)
    if partner is some(other) { draft.send(other, to, from) }
  }

  if not draft.overfilled.is_empty() { return none }
  opening = draft.opening(packing, party)
  if not opening.is_safe(packing.room, packing.people(party)) {
    panic("a trade overfills a shelter")
  }

  opening
}

// Who would be where, with the newcomer in.
type Draft {
  terms: Terms,
  guests: List<List<Int>>,  // Each shelter's parties.
  room: List<Counts>,       // Each shelter's beds minus its people.
  people: List<Counts>,     // For each party.
  overfilled: List<Int> = [],
}

fn Draft.new(packing: Packing, newcomer: Int, terms: Terms) -> Draft {
  var guests = packing.room.map(_ => List<Int>())
  for party, place in packing.shelter_of {
    if place is some(shelter) { guests[shelter].push(party) }
  }

  people = packing.problem.parties.map(party => party.people)
  var draft = Draft { terms, guests, room: packing.room, people }
  shelters = List.filled_by(packing.room.size, shelter => shelter)
  nearest = shelters.min_by(at => packing.meters(newcomer, at)) else panic("there's a shelter")
  draft.arrive(newcomer, nearest)
  draft
}

// A trade is made one time in this many, or never if it's none.
fn Draft.odds(self, packing: Packing, leaver: Int, partner: Int?, from: Int, to: Int) -> Int? {
  shift = if partner is some(other) {
    @people[leaver].minus(@people[other])
  } else {
    @people[leaver]
  }

  before = @excess(@room[from]) + @excess(@room[to])
  after = @excess(@room[from].plus(shift)) + @excess(@room[to].minus(shift))
  if after < before { return 1 }
  if after == before + 1 { return setback_odds_per_shelter * @room.size }
  if after > before { return none }

  var detour = packing.meters(leaver, to) - packing.meters(leaver, from)
  if partner is some(other) {
    detour += packing.meters(other, from) - packing.meters(other, to)
  }

  if detour > 0 { detour_odds } else { 1 }
}

// Given a shelter's beds minus its people, counts the people and pets who have no place.
fn Draft.excess(self, room: Counts) -> Int {
  scarcest =
    min(min(room.amount(:accessible), room.amount(:powered)), min(room.both, room.special()))
  with_needs = max(-scarcest, 0)
  people = if @terms.may_spill {
    max(with_needs, -room.total())
  } else {
    with_needs + max(-room.standard, 0)
  }

  people + max(-room.pets, 0)
}

fn Draft.send(edit self, party: Int, from: Int, to: Int) {
  @guests[from].retain(other => other != party)
  @set_room(from, @room[from].plus(@people[party]))
  @arrive(party, to)
}

fn Draft.arrive(edit self, party: Int, shelter: Int) {
  @guests[shelter].push(party)
  @set_room(shelter, @room[shelter].minus(@people[party]))
}

fn Draft.set_room(edit self, shelter: Int, room: Counts) {
  @room[shelter] = room
  @overfilled.retain(other => other != shelter)
  if not @terms.allows(room) { @overfilled.push(shelter) }
}

// Each household moves once, straight to where it ended up.
fn Draft.opening(self, packing: Packing, newcomer: Int) -> Opening {
  var moves = List<Move>()
  for to, parties in @guests {
    for party in parties {
      if packing.shelter_of[party] is some(from) and from != to {
        moves.push(Move { people: @people[party], from, to })
      }
    }
  }

  shelter = @guests.find_where(parties => parties.has(newcomer)) else panic("nobody is dropped")
  Opening { shelter, moves }
}
