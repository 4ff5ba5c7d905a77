// One district's households and shelters, and who is where so far. Both are numbered within the
// district.

import ./beds { Counts }

// `home` is a row of the Problem's `meters`, which neighbors share.
pub data Party { people: Counts, home: Int }

pub data Problem {
  parties: List<Party>,      // In the order of the households file.
  capacities: List<Counts>,  // For each shelter.
  meters: List<List<Int>>,   // From each home to each shelter.
}

pub type Packing {
  pub readonly problem: Frozen<Problem>,
  pub readonly shelter_of: List<Int?>,  // For each party.
  pub readonly room: List<Counts>,      // Each shelter's beds minus its people.
}

pub fn Packing.new(take problem: Problem) -> Packing {
  Packing {
    shelter_of: problem.parties.map(_ => none),
    room: problem.capacities,
    problem: Frozen.of(problem),
  }
}

pub fn Packing.people(self, party: Int) -> Counts { @problem.parties[party].people }

pub fn Packing.meters(self, party: Int, shelter: Int) -> Int {
  @problem.meters[@problem.parties[party].home][shelter]
}

pub fn Packing.place(edit self, party: Int, shelter: Int) {
  require @shelter_of[party] is none

  @shelter_of[party] = shelter
  @room[shelter] = @room[shelter].minus(@people(party))
}

pub fn Packing.nearest_with_room(self, party: Int) -> Int? {
  people = @people(party)
  var best: Int? = none
  for shelter, room in @room {
    if not room.can_hold(people) { continue }
    if best is some(other) and @meters(party, other) <= @meters(party, shelter) { continue }
    best = shelter
  }

  best
}
