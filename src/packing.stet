// One district's households and shelters, and who is where so far. Both are numbered within the
// district.

import ./beds { Counts, Resource }

// `home` is a row of the Problem's `meters`, which neighbors share.
pub data Party { people: Counts, home: Int } where people.is_real()

pub data Problem {
  parties: List<Party>,        // In the order of the households file.
  capacities: List<Counts>,    // For each shelter.
  meters: List<List<Int>>,     // From each home to each shelter.
  neighbors: List<List<Int>>,  // For each shelter, the others, nearest first.
}

// How much of a resource the parties at a shelter need, all together.
pub spec fn Problem.load(self, shelter_of: [Int?], shelter: Int, resource: Resource) -> Int {
  opaque

  claim result >= 0
  claim shelter_of.has(shelter) or result == 0

  range_list(0, @parties.size).sum(party => @share(shelter_of, party, shelter, resource))
}

// One party's part of that.
pub spec fn Problem.share(
  self,
  shelter_of: [Int?],
  party: Int,
  shelter: Int,
  resource: Resource,
) -> Int {
  is_there = 0 <= party < min(@parties.size, shelter_of.size) and shelter_of[party] == shelter
  if is_there { @parties[party].people.units(resource) } else { 0 }
}

proof fn load_follows_a_party(problem: Problem, before: [Int?], party: Int, to: Int?) {
  require 0 <= party < before.size, before.size == problem.parties.size
  claim every shelter: Int {
    every resource: Resource {
      problem.load(before.with_item_at(party, to), shelter, resource)
        == problem.load(before, shelter, resource)
          - (if before[party] == shelter {
            problem.parties[party].people.units(resource)
          } else {
            0
          })
          + (if to == shelter { problem.parties[party].people.units(resource) } else { 0 })
    }
  } by {
    sum_differs_at(
      range_list(0, before.size),
      party,
      other => problem.share(before, other, shelter, resource),
      other => problem.share(before.with_item_at(party, to), other, shelter, resource),
    )
  }
}

// What one round of placing may do.
pub table Terms | may_spill: Bool | may_move_needs: Bool {
  no_spilling   | false           | true  // Only people with needs may have special beds.
  any_bed       | true            | true
  needs_stay    | true            | false  // Households with needs stay where they are.
}

// Whether a shelter may be left with `room`, which is its beds minus its people.
pub fn Terms.allows(self, room: Counts) -> Bool {
  room.shortage() is none and (@may_spill or room.standard >= 0)
}

pub fn Terms.fits(self, people: Counts, room: Counts) -> Bool { @allows(room.minus(people)) }
pub fn Terms.may_move(self, people: Counts) -> Bool { @may_move_needs or not people.has_needs() }

// `may_move` for claims.
pub spec fn Terms.frees(self, people: Counts) -> Bool {
  @may_move_needs or people.units(:special) <= 0
}

pub type Packing {
  pub readonly problem: Frozen<Problem>,
  pub readonly shelter_of: List<Int?>,  // For each party.
  pub readonly room: List<Counts>,      // Each shelter's beds minus its people.

  // Each shelter's parties, grouped by size and needs. A group stays listed when it's empty.
  pub readonly guests: List<Map<Counts, Set<Int>>>,
}
  claim every capacity in @problem.capacities { capacity.is_real() }
  claim @shelter_of.size == @problem.parties.size
  claim @room.size == @problem.capacities.size and @guests.size == @room.size
  claim every place in @shelter_of {
    if place is some(shelter) { 0 <= shelter < @room.size }
  }
  // `room` and `guests` never drift from `shelter_of`.
  claim every shelter, room in @room {
    every resource: Resource {
      room.units(resource) + @problem.load(@shelter_of, shelter, resource)
        == @problem.capacities[shelter].units(resource)
    }
  }
  claim every shelter, groups in @guests {
    every people, group in groups {
      every party in group {
        0 <= party < @shelter_of.size
          and @shelter_of[party] == shelter
          and @problem.parties[party].people == people
      }
    }
  }

pub fn Packing.new(take problem: Problem) -> Packing {
  require problem.capacities.all(capacity => capacity.is_real())
  claim result.problem == Frozen.of(old problem), result.overfills_none()
  claim every place in result.shelter_of { place is none }

  Packing {
    shelter_of: problem.parties.map(_ => none),
    room: problem.capacities,
    guests: problem.capacities.map(_ => Map()),
    problem: Frozen.of(problem),
  }
}

// This isn't a claim on the type, because it's false halfway through a swap.
pub spec fn Packing.overfills_none(self) -> Bool {
  every room in @room { not room.is_short() }
}

pub spec fn Packing.has_room(self, people: Counts) -> Bool {
  any room in @room { room.covers(people) }
}

// No shelter is overfilled, nobody has lost a place since `before` or moved against the terms, and
// only `newcomers` may have gained one.
pub spec fn Packing.follows(self, before: Packing, newcomers: [Int], terms: Terms) -> Bool {
  @problem == before.problem and @overfills_none() and every party, place in @shelter_of {
    if before.shelter_of[party] is none {
      place is none or newcomers.has(party)
    } else {
      place == before.shelter_of[party]
        or (place is not none and terms.frees(@problem.parties[party].people))
    }
  }
}

pub fn Packing.people(self, party: Int) -> Counts { @problem.parties[party].people }

pub fn Packing.shelter(self, guest: Int) -> Int {
  @shelter_of[guest] else panic("a guest has a shelter")
}

// The meters from a party's home to each shelter.
pub fn Packing.trips(self, party: Int) -> [Int] { @problem.meters[@problem.parties[party].home] }
pub fn Packing.meters(self, party: Int, shelter: Int) -> Int { @trips(party)[shelter] }

pub fn Packing.has_unplaced_needs(self) -> Bool {
  for party, shelter in @shelter_of {
    if shelter is none and @people(party).has_needs() { return true }
  }

  false
}

pub fn Packing.place(edit self, party: Int, shelter: Int) {
  require @shelter_of[party] is none
  claim @problem == old @problem
  claim @shelter_of == (old @shelter_of).with_item_at(party, shelter)
  claim if (old self).overfills_none() and (old @room)[shelter].covers(@people(party)) {
    @overfills_none()
  }

  people = @people(party)
  proof load_follows_a_party(@problem, @shelter_of, party, shelter)
  @shelter_of[party] = shelter
  @room[shelter] = @room[shelter].minus(people)
  @guests[shelter].get_or_insert(people, Set()).add(party)
}

pub fn Packing.remove(edit self, party: Int) {
  claim @problem == old @problem
  claim @shelter_of == (old @shelter_of).with_item_at(party, none)
  claim if (old self).overfills_none() { @overfills_none() }

  shelter = @shelter_of[party] else panic("only a guest is removed")
  people = @people(party)
  proof load_follows_a_party(@problem, @shelter_of, party, none)
  @shelter_of[party] = none
  @room[shelter] = @room[shelter].plus(people)
  edit group = @guests[shelter].get(people) else panic("a guest is in a group")
  _ = group.swap_remove(party)
}

// Rule 8. Since `before`, the same parties have a place and each shelter has the same room. Only
// parties that are made up of `people` have moved.
pub spec fn Packing.only_swaps(self, before: Packing, people: Counts) -> Bool {
  @problem == before.problem and @room == before.room and every party, place in @shelter_of {
    place == before.shelter_of[party]
      or (place is not none
        and before.shelter_of[party] is not none
        and @problem.parties[party].people == people)
  }
}

pub fn Packing.swap(edit self, a: Int, b: Int) {
  require @people(a) == @people(b)
  claim @only_swaps(old self, @people(a))

  (at_a, at_b) = (@shelter(a), @shelter(b))
  @remove(a)
  @remove(b)
  @place(a, at_b)
  @place(b, at_a)
}

pub data Move { people: Counts, from: Int, to: Int }

// How much more of a resource is needed at a shelter after the move.
pub spec fn Move.inflow(self, shelter: Int, resource: Resource) -> Int {
  (if @to == shelter { @people.units(resource) } else { 0 })
    - (if @from == shelter { @people.units(resource) } else { 0 })
}

// Of the parties at `from` that are made up of `people`, moves the one whose trip grows least,
// or the last in the file if that's a tie.
pub fn Packing.move_one(edit self, move: Move) {
  claim @problem == old @problem
  claim every party, place in @shelter_of {
    place == (old @shelter_of)[party]
      or (place == move.to
        and (old @shelter_of)[party] == move.from
        and @problem.parties[party].people == move.people)
  }

  claim every shelter, room in @room {
    every resource: Resource {
      room.units(resource) + move.inflow(shelter, resource) == (old @room)[shelter].units(resource)
    }
  }

  Move { people, from, to } = move
  group = @guests[from].get(people) else panic("a move is from a group")
  party = group.keys().min_by(party => (@meters(party, to) - @meters(party, from), -party))
    else panic("a move is from a group that isn't empty")
  @remove(party)
  @place(party, to)
}

// Whether there would be room if all the shelters were one. If not, no search can find any.
pub fn Packing.has_room_in_total(self, people: Counts, terms: Terms) -> Bool {
  claim if terms.may_spill and @overfills_none() and @has_room(people) { result }

  var total = Counts {}
  for at, room in @room {
    invariant if @overfills_none() {
      not total.is_short() and every done in @room[..at] { total.covers(done) }
    }

    total = total.plus(room)
  }

  terms.fits(people, total)
}

pub fn Packing.nearest_with_room(self, party: Int, terms: Terms) -> Int? {
  claim if result is some(nearest) {
    0 <= nearest < @room.size and @room[nearest].covers(@people(party))
  }

  claim if terms.may_spill and @has_room(@people(party)) { result is not none }

  people = @people(party)
  var best: Int? = none
  for shelter, room in @room {
    if not terms.fits(people, room) { continue }
    if best is some(other) and @meters(party, other) <= @meters(party, shelter) { continue }
    best = shelter
  }

  best
}
