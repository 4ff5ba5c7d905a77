// A slow model of who fits where, written from the spec's words. It tries each person in each bed
// and each household in each shelter, and calls none of the program's functions.

import random
import ./beds { Counts }
import ./region { Region, Scenario }

// What a bed offers, or what a person needs.
type Features { accessible: Bool, powered: Bool }

fn one_by_one(counts: Counts) -> List<Features> {
  List.filled(counts.both, Features { accessible: true, powered: true })
    + List.filled(counts.powered, Features { accessible: false, powered: true })
    + List.filled(counts.accessible, Features { accessible: true, powered: false })
    + List.filled(counts.standard, Features { accessible: false, powered: false })
}

fn can_sleep(people: [Features], empty_beds: [Features]) -> Bool {
  person = people.first() else return true
  if people.size > empty_beds.size { return false }
  for at, bed in empty_beds {
    if at > 0 and bed == empty_beds[at - 1] { continue }
    if (person.accessible and not bed.accessible) or (person.powered and not bed.powered) {
      continue
    }

    var rest = copy empty_beds
    _ = rest.remove(at)
    if can_sleep(people[1..], rest) { return true }
  }

  false
}

// Without `may_spill`, people with no needs have to sleep in standard beds.
pub fn can_house(shelter: Counts, households: [Counts], may_spill: Bool = true) -> Bool {
  households.sum(household => household.pets) <= shelter.pets
    and (may_spill or households.sum(household => household.standard) <= shelter.standard)
    and can_sleep(households.flat_map(household => one_by_one(household)), one_by_one(shelter))
}

pub fn can_all_fit(shelters: [Counts], households: [Counts], may_spill: Bool = true) -> Bool {
  var guests = shelters.map(_ => List<Counts>())
  can_add(shelters, edit guests, households, may_spill)
}

fn can_add(
  shelters: [Counts],
  edit guests: List<List<Counts>>,
  rest: [Counts],
  may_spill: Bool,
) -> Bool {
  household = rest.first() else return true
  for at, shelter in shelters {
    guests[at].push(household)
    if can_house(shelter, guests[at], may_spill)
        and can_add(shelters, edit guests, rest[1..], may_spill) {
      return true
    }

    _ = guests[at].pop()
  }

  false
}

// The fewest features that the beds of these households can have, where a bed that's both has two.
// They have to fit. It takes away every bed that they can do without, the best first.
pub fn features_used(shelter: Counts, households: [Counts]) -> Int {
  people = households.flat_map(household => one_by_one(household))
  all_beds = one_by_one(shelter)
  var kept = List<Features>()
  for at, bed in all_beds {
    if not can_sleep(people, kept + all_beds[at + 1..]) { kept.push(bed) }
  }

  kept.sum(bed => Int(bed.accessible) + Int(bed.powered))
}

pub fn sum(a: Counts, b: Counts) -> Counts {
  Counts {
    standard: a.standard + b.standard,
    accessible: a.accessible + b.accessible,
    powered: a.powered + b.powered,
    both: a.both + b.both,
    pets: a.pets + b.pets,
  }
}

// Tries every addition, from the smallest up, until the shelter can house the households.
pub fn smallest_addition(shelter: Counts, households: [Counts]) -> Counts {
  all_pets = households.sum(household => household.pets)
  for beds in 0..=households.sum(household => one_by_one(household).size) {
    for both in 0..=beds {
      for powered in 0..=beds - both {
        for accessible in 0..=beds - both - powered {
          for pets in 0..=all_pets {
            standard = beds - both - powered - accessible
            extra = Counts { standard, accessible, powered, both, pets }
            if can_house(sum(shelter, extra), households) { return extra }
          }
        }
      }
    }
  }

  panic("a new bed for everyone is enough")
}

pub fn needs_special_bed(household: Counts) -> Bool {
  one_by_one(household).any(person => person.accessible or person.powered)
}

// The least distance from one place to each other, found by trying every road over and over.
pub fn distances(region: Region, scenario: Scenario, from: Int) -> List<Int?> {
  var best: List<Int?> = region.places.map(_ => none)
  best[from] = 0
  for _ in region.places {
    for number, road in region.roads {
      if scenario.closed_roads.has(number) { continue }
      for (start, end) in [(road.from, road.to), (road.to, road.from)] {
        via = (best[start] else continue) + road.meters
        best[end] = min(best[end] else via, via)
      }
    }
  }

  best
}

// From 1 to `max_size` beds or people, about half of them standard, and up to `max_pets` pets.
pub fn draw(edit rng: random.Rng, max_size: Int, max_pets: Int) -> Counts {
  var counts = Counts { pets: rng.below(max_pets + 1) * rng.below(2) }
  for _ in 0..=rng.below(max_size) {
    match rng.below(8) {
      0 | 1 => counts.accessible += 1
      2 => counts.powered += 1
      3 => counts.both += 1
      else => counts.standard += 1
    }
  }

  counts
}
