// Makes room for one more household by moving others between shelters. Nobody loses their place.
//
// The newcomer is put in a shelter even though that overfills it. Then, while a shelter is
// overfilled, one of its households has to move, and the search tries each in each other shelter.
// Given enough steps, that finds room whenever any arrangement has it. But this is bin packing, so
// the steps are limited, and a search that runs out of them says so.

import ./beds { Counts, Resource }
import ./packing { Move, Packing, Terms }

// After these moves, the newcomer fits in `shelter`.
pub data Opening { shelter: Int, moves: List<Move> }

spec fn inflow(moves: [Move], shelter: Int, resource: Resource) -> Int {
  moves.sum(move => move.inflow(shelter, resource))
}

// Each shelter has room for all who'd arrive, given those who'd leave.
pub spec fn Opening.fits(self, rooms: [Counts], newcomer: Counts) -> Bool {
  every shelter, room in rooms {
    every resource: Resource {
      inflow(@moves, shelter, resource)
          + (if shelter == @shelter { newcomer.units(resource) } else { 0 })
        <= room.units(resource)
    }
  }
}

// `fits` for a search that isn't proved.
pub fn Opening.is_safe(self, rooms: [Counts], newcomer: Counts) -> Bool {
  claim if result { @fits(rooms, newcomer) }

  var after = copy rooms
  for done, move in @moves {
    invariant after.size == rooms.size and every shelter, room in after {
      every resource: Resource {
        room.units(resource) + inflow(@moves[..done], shelter, resource)
          == rooms[shelter].units(resource)
      }
    }

    after[move.from] = after[move.from].plus(move.people)
    after[move.to] = after[move.to].minus(move.people)
  }

  after[@shelter] = after[@shelter].minus(newcomer)
  after.all(room => room.shortage() is none)
}

pub spec fn are_allowed(moves: [Move], terms: Terms) -> Bool {
  every move in moves { terms.frees(move.people) }
}

pub fn Opening.apply(self, edit packing: Packing, newcomer: Int) {
  require 0 <= newcomer < packing.problem.parties.size
  proved require @fits(packing.room, packing.people(newcomer))
  claim packing.shelter_of[newcomer] == @shelter
  claim every terms: Terms {
    if are_allowed(@moves, terms) { packing.follows(old packing, [newcomer], terms) }
  }

  for done, move in @moves {
    invariant packing.problem == old packing.problem
    invariant every party, place in packing.shelter_of {
      place == (old packing.shelter_of)[party]
        or (place is not none
          and (old packing.shelter_of)[party] is not none
          and any made in @moves { made.people == packing.problem.parties[party].people })
    }

    invariant every shelter, room in packing.room {
      every resource: Resource {
        room.units(resource) + inflow(@moves[..done], shelter, resource)
          == (old packing.room)[shelter].units(resource)
      }
    }

    packing.move_one(move)
  }

  packing.place(newcomer, @shelter)
}

pub type Verdict = found(Opening) | impossible | gave_up

// A knock-on is a move into a shelter that has no room, so that somebody there has to move too.
// `steps` is shared among the shelters that the newcomer might go to.
type Effort { moves: Int, knock_ons: Int, steps: Int }

const max_moves = 200  // This bounds the recursion.

// This has no limit on steps, so room that takes a single move is never missed.
const one_move = Effort { moves: 1, knock_ons: 0, steps: Int.max_value() }

// Small changes come first.
const efforts = [
  one_move,
  Effort { moves: max_moves, knock_ons: 0, steps: 500_000 },
  Effort { moves: 3, knock_ons: 1, steps: 2_000_000 },
  Effort { moves: max_moves, knock_ons: 2, steps: 500_000 },
  Effort { moves: max_moves, knock_ons: max_moves, steps: 2_000_000 },
]

pub fn find(packing: Packing, party: Int, terms: Terms) -> Verdict {
  find_within(packing, party, terms, efforts)
}

// A quick search, which moves one household at most.
pub fn find_quickly(packing: Packing, party: Int, terms: Terms) -> Verdict {
  find_within(packing, party, terms, [one_move])
}

fn find_within(packing: Packing, party: Int, terms: Terms, allowed: [Effort]) -> Verdict {
  claim if packing.overfills_none() and result is :found(opening) {
    opening.fits(packing.room, packing.people(party)) and are_allowed(opening.moves, terms)
  }

  claim if terms.may_spill and packing.has_room(packing.people(party)) { result is :found(_) }

  if packing.nearest_with_room(party, terms) is some(shelter) {
    return :found(Opening { shelter, moves: [] })
  }

  people = packing.people(party)
  var search = Search(packing, terms)
  candidates = List
    .filled_by(packing.room.size, shelter => shelter)
    .filter(shelter => terms.fits(people, search.firm_room[shelter]))
    .sorted_by(shelter => packing.meters(party, shelter))
  for effort in allowed {
    invariant search.room == packing.room and search.moves.is_empty()

    search.was_cut_short = false
    for shelter in candidates {
      search.steps_left = effort.steps / candidates.size
      if search.admit(people, shelter, effort) {
        return :found(Opening { shelter, moves: search.moves })
      }
    }

    if not search.was_cut_short { return :impossible }
  }

  :gave_up
}

// Households of the same size and needs are interchangeable, so only their number is tracked.
type Group { people: Counts, count: Int }

// A household moves at most once. One that has moved, or has been tried everywhere else, is firm.
type Search {
  terms: Terms,
  neighbors: [List<Int>],
  room: List<Counts>,          // Each shelter's beds minus everyone in it. It may be overfilled.
  firm_room: List<Counts>,     // The same for just the firm households, who always fit.
  movable: List<List<Group>>,  // Each shelter's other households.
  moves: List<Move> = [],
  steps_left: Int = 0,
  was_cut_short: Bool = false,
  first_room: [Counts],  // `room` as it was before anyone arrived or moved.
  // Where that had room, for each kind that's been tried.
  first_fits: Map<Counts, List<Int>> = Map(),
}
  claim are_allowed(@moves, @terms)
  claim every groups in @movable {
    every group in groups { @terms.frees(group.people) }
  }

fn Search.new(packing: Packing, terms: Terms) -> Search {
  var firm_room = packing.problem.capacities, movable = List<List<Group>>()
  for shelter, guests in packing.guests {
    var groups = List<Group>()
    for people, parties in guests {
      if terms.may_move(people) {
        groups.push(Group { people, count: parties.size })
      } else {
        firm_room[shelter] = firm_room[shelter].minus(people.times(parties.size))
      }
    }

    groups.reverse()  // The groups that came last are tried first, since they have the least need.
    movable.push(groups)
  }

  Search {
    terms,
    neighbors: packing.problem.neighbors,
    room: packing.room,
    firm_room,
    movable,
    first_room: packing.room,
  }
}

// This and the methods below return true as soon as no shelter is overfilled, with `moves` saying
// how. If they return false, they've put everything back.
fn Search.admit(edit self, people: Counts, shelter: Int, effort: Effort) -> Bool {
  proved require @moves.is_empty()
  claim result or (@room == old @room and @moves.is_empty())
  claim if result and every room in old @room { not room.is_short() } {
    Opening { shelter, moves: @moves }.fits(old @room, people)
  }

  @arrive(people, shelter)
  if @relieve(shelter, effort) { return true }
  @undo_arrival(people, shelter)
  false
}

// Only a shelter that somebody has arrived at can be overfilled.
spec fn only_arrivals_overfill(rooms: [Counts], moves: [Move], start: Int) -> Bool {
  every shelter, room in rooms {
    not room.is_short() or shelter == start or any move in moves { move.to == shelter }
  }
}

// No shelter is overfilled, and the moves since `before` account for every change in room.
spec fn Search.has_relieved(self, before: Search) -> Bool {
  @room.size == before.room.size and every shelter, room in @room {
    not room.is_short() and every resource: Resource {
      room.units(resource) + inflow(@moves, shelter, resource)
        == before.room[shelter].units(resource) + inflow(before.moves, shelter, resource)
    }
  }
}

fn Search.relieve(edit self, start: Int, effort: Effort) -> Bool {
  claim result or (@room == old @room and @moves == old @moves)
  claim if result and only_arrivals_overfill(old @room, old @moves, start) {
    @has_relieved(old self)
  }

  shelter = @find_overfilled(start) else return true
  shortage = @room[shelter].shortage()
  firm_room = @firm_room[shelter]
  var made_firm = List<(Int, Int)>()
  for at in 0..@movable[shelter].size {
    invariant @room == old @room and @moves == old @moves

    if @is_spent() { break }
    Group { people, count } = @movable[shelter][at]
    @steps_left -= 1

    // A shelter that's short of nothing is overfilled only because spilling isn't allowed.
    relief = if shortage is some(resource) { people.amount(resource) } else { people.standard }
    if count == 0 or relief == 0 { continue }

    @movable[shelter][at].count -= 1
    if @send_away(people, shelter, start, effort) { return true }

    // None of this group can leave. Keeping them here stops any arrangement being tried twice.
    made_firm.push((at, count))
    @movable[shelter][at].count = 0
    @firm_room[shelter] = @firm_room[shelter].minus(people.times(count))
    if not @terms.allows(@firm_room[shelter]) { break }
  }

  for (at, count) in made_firm { @movable[shelter][at].count = count }
  @firm_room[shelter] = firm_room
  false
}

fn Search.send_away(edit self, people: Counts, from: Int, start: Int, effort: Effort) -> Bool {
  proved require @terms.frees(people)
  proved require from == start or any move in @moves { move.to == from }
  claim result or (@room == old @room and @moves == old @moves)
  claim if result and only_arrivals_overfill(old @room, old @moves, start) {
    @has_relieved(old self)
  }

  is_last_move = @moves.size + 1 == effort.moves
  if @steps_left <= 0 or (is_last_move and not @terms.allows(@room[from].plus(people))) {
    @was_cut_short = true
    return false
  }

  // Most of a long search ends at a dead end, where the loop below would only count its steps and
  // perhaps set `was_cut_short`. That decides between giving up and finding that there's no room,
  // so the loop is only skipped once it's set.
  if @was_cut_short and @is_dead_end(people, from, effort) {
    @steps_left -= @neighbors[from].size
    return false
  }

  @room[from] = @room[from].plus(people)
  spec after_leaving = @room
  for next in 0..@neighbors[from].size {
    invariant @room == after_leaving and @moves == old @moves

    if @is_spent() { break }
    to = @neighbors[from][next]
    @steps_left -= 1
    if not @terms.fits(people, @firm_room[to]) { continue }
    knock_ons = effort.knock_ons - Int(not @terms.fits(people, @room[to]))
    if knock_ons < 0 or @moves.size == effort.moves or @steps_left <= 0 {
      @was_cut_short = true
      continue
    }

    @arrive(people, to)
    @moves.push(Move { people, from, to })
    if @relieve(start, Effort { ..effort, knock_ons }) { return true }
    _ = @moves.pop()
    @undo_arrival(people, to)
  }

  @room[from] = @room[from].minus(people)
  false
}

// Whether the steps have run out, and that has been noted.
fn Search.is_spent(self) -> Bool { @steps_left <= 0 and @was_cut_short }

// Whether the effort lets these people move to no other shelter.
fn Search.is_dead_end(edit self, people: Counts, from: Int, effort: Effort) -> Bool {
  if @moves.size == effort.moves { return true }
  if effort.knock_ons > 0 { return false }

  // A shelter only has room if it had at first, or if somebody has left it.
  first_fits = @first_fits.get_or_insert_by(people, () => {
    List
      .filled_by(@first_room.size, at => Int(at))
      .filter(at => @terms.fits(people, @first_room[at]))
  })

  not first_fits.any(to => to != from and @terms.fits(people, @room[to]))
    and not @moves.any(move => move.from != from and @terms.fits(people, @room[move.from]))
}

fn Search.find_overfilled(self, start: Int) -> Int? {
  claim if result is some(found) {
    found == start or any move in @moves { move.to == found }
  }

  claim if result is none and only_arrivals_overfill(@room, @moves, start) {
    every room in @room { not room.is_short() }
  }

  if @moves.last_where(move => not @terms.allows(@room[move.to])) is some(move) { return move.to }

  if @terms.allows(@room[start]) { none } else { start }
}

fn Search.arrive(edit self, people: Counts, shelter: Int) {
  @room[shelter] = @room[shelter].minus(people)
  @firm_room[shelter] = @firm_room[shelter].minus(people)
}

fn Search.undo_arrival(edit self, people: Counts, shelter: Int) {
  @room[shelter] = @room[shelter].plus(people)
  @firm_room[shelter] = @firm_room[shelter].plus(people)
}
