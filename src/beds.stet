// The kinds of beds, and who can sleep in which.

// A shelter's beds and pet spaces, or a household's people and pets. A bed is counted once, under
// what it offers, and a person once, under what they need. `both` is accessible and powered.
//
// Beds minus people is a Counts too. A part of it is negative if those people have spilled into
// better beds than they need.
pub data Counts {
  standard: Int = 0,
  accessible: Int = 0,
  powered: Int = 0,
  both: Int = 0,
  pets: Int = 0,
}

pub fn Counts.plus(self, other: Counts) -> Counts {
  Counts {
    standard: @standard + other.standard,
    accessible: @accessible + other.accessible,
    powered: @powered + other.powered,
    both: @both + other.both,
    pets: @pets + other.pets,
  }
}

pub fn Counts.minus(self, other: Counts) -> Counts {
  Counts {
    standard: @standard - other.standard,
    accessible: @accessible - other.accessible,
    powered: @powered - other.powered,
    both: @both - other.both,
    pets: @pets - other.pets,
  }
}

pub fn Counts.times(self, n: Int) -> Counts {
  Counts {
    standard: @standard * n,
    accessible: @accessible * n,
    powered: @powered * n,
    both: @both * n,
    pets: @pets * n,
  }
}

// Whether no part is negative.
pub fn Counts.is_real(self) -> Bool {
  @standard >= 0 and @accessible >= 0 and @powered >= 0 and @both >= 0 and @pets >= 0
}

pub fn Counts.special(self) -> Int { @accessible + @powered + @both }
pub fn Counts.total(self) -> Int { @standard + @special() }
pub fn Counts.has_needs(self) -> Bool { @special() > 0 }

// What a shelter can run out of. These overlap, since one bed can serve several needs.
pub type Resource = both | accessible | powered | special | any_bed | pet_space

// `amount` for claims, in which it can't overflow.
pub spec fn Counts.units(self, resource: Resource) -> Int {
  match resource {
    :both => @both
    :accessible => @accessible + @both
    :powered => @powered + @both
    :special => @accessible + @powered + @both
    :any_bed => @standard + @accessible + @powered + @both
    :pet_space => @pets
  }
}

// `can_hold` for claims.
pub spec fn Counts.covers(self, people: Counts) -> Bool {
  every resource in Resource.all { people.units(resource) <= @units(resource) }
}

// Given a shelter's beds minus its people, whether there's too little of anything.
pub spec fn Counts.is_short(self) -> Bool { not @covers(Counts {}) }

// How much of a resource some beds offer, or some people need.
pub fn Counts.amount(self, resource: Resource) -> Int {
  claim result == @units(resource)

  match resource {
    :both => @both
    :accessible => @accessible + @both
    :powered => @powered + @both
    :special => @special()
    :any_bed => @total()
    :pet_space => @pets
  }
}

// Given a shelter's beds minus its people, returns a resource that there's too little of. If
// there's none, everyone can have a bed (Hall's marriage theorem), so a search needn't track single
// beds.
pub fn Counts.shortage(self) -> Resource? {
  if @amount(:both) < 0 { return :both }
  if @amount(:accessible) < 0 { return :accessible }
  if @amount(:powered) < 0 { return :powered }
  if @amount(:special) < 0 { return :special }
  if @amount(:any_bed) < 0 { return :any_bed }
  if @amount(:pet_space) < 0 { return :pet_space }
  none
}

pub fn Counts.can_hold(self, people: Counts) -> Bool {
  claim result == @covers(people)

  @minus(people).shortage() is none
}

// Which beds some people sleep in. There's no field for a bed that doesn't meet a person's needs.
pub data Bedding {
  exact: Counts = Counts {},  // The people whose bed is just what they need, and the pets.
  accessible_in_both: Int = 0,
  powered_in_both: Int = 0,
  standard_in_accessible: Int = 0,
  standard_in_powered: Int = 0,
  standard_in_both: Int = 0,
}

pub fn Bedding.is_real(self) -> Bool {
  @exact.is_real()
    and @accessible_in_both >= 0
    and @powered_in_both >= 0
    and @standard_in_accessible >= 0
    and @standard_in_powered >= 0
    and @standard_in_both >= 0
}

// The people who have a bed, and their pets.
pub fn Bedding.people(self) -> Counts {
  @exact.plus(Counts {
    standard: @standard_in_accessible + @standard_in_powered + @standard_in_both,
    accessible: @accessible_in_both,
    powered: @powered_in_both,
  })
}

// The beds and pet spaces that are taken.
pub fn Bedding.beds(self) -> Counts {
  claim result.total() == @people().total(), result.pets == @people().pets  // One person to a bed.

  @exact.plus(Counts {
    accessible: @standard_in_accessible,
    powered: @standard_in_powered,
    both: @accessible_in_both + @powered_in_both + @standard_in_both,
  })
}

pub spec fn has_beds_for(capacity: Counts, b: Bedding) -> Bool {
  b.exact.standard <= capacity.standard
    and b.exact.accessible + b.standard_in_accessible <= capacity.accessible
    and b.exact.powered + b.standard_in_powered <= capacity.powered
    and b.exact.both + b.accessible_in_both + b.powered_in_both + b.standard_in_both
      <= capacity.both
    and b.exact.pets <= capacity.pets
}

pub spec fn is_bedding_for(bedding: Bedding, people: Counts, capacity: Counts) -> Bool {
  bedding.is_real() and bedding.people() == people and has_beds_for(capacity, bedding)
}

// Gives everyone the plainest bed that's left for them.
pub fn make_beds(people: Counts, capacity: Counts) -> Bedding {
  require people.is_real(), capacity.is_real(), capacity.can_hold(people)
  claim is_bedding_for(result, people, capacity)

  // Nobody has a better bed than they need while one of their own kind is empty.
  claim result.exact.standard == people.standard or result.beds().standard == capacity.standard
  claim result.accessible_in_both == 0 or result.exact.accessible == capacity.accessible
  claim result.powered_in_both == 0 or result.exact.powered == capacity.powered

  exact = Counts {
    ..people,
    standard: min(people.standard, capacity.standard),
    accessible: min(people.accessible, capacity.accessible),
    powered: min(people.powered, capacity.powered),
  }

  waiting = people.minus(exact)
  empty = capacity.minus(exact)
  standard_in_accessible = min(waiting.standard, empty.accessible)
  standard_in_powered = min(waiting.standard - standard_in_accessible, empty.powered)
  Bedding {
    exact,
    accessible_in_both: waiting.accessible,
    powered_in_both: waiting.powered,
    standard_in_accessible,
    standard_in_powered,
    standard_in_both: waiting.standard - standard_in_accessible - standard_in_powered,
  }
}

// `make_beds` shows that `can_hold` never says yes wrongly. This shows that it never says no
// wrongly: it accepts any people who could be given beds in any way at all.
pub proof fn no_room_is_overlooked(bedding: Bedding, people: Counts, capacity: Counts) {
  claim if is_bedding_for(bedding, people, capacity) { capacity.can_hold(people) }
}
