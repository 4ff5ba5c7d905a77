// Compares who gets a place with a model of README.md's three rounds, which tries every arrangement
// at each household's turn and calls none of the program's functions.

import random
import ./allocate
import ./beds { Counts }
import ./fixtures { counts, problem_for }
import ./model

type Round = first | second | third

// Whether `a` has its turn before `b`, wherever they are in the file.
fn outranks(a: Counts, b: Counts, round: Round) -> Bool {
  if round == :third { return a.standard > b.standard }
  if round == :second and a.standard != b.standard { return a.standard < b.standard }
  if (a.both > 0) != (b.both > 0) { return a.both > 0 }
  if a.both == 0 and (a.powered > 0) != (b.powered > 0) { return a.powered > 0 }
  more_needs = (a.accessible + a.powered + a.both) - (b.accessible + b.powered + b.both)
  more_needs > 0 or (more_needs == 0 and a.standard < b.standard)
}

fn turns(households: [Counts], round: Round) -> List<Int> {
  var queue = List<Int>()
  for number, people in households {
    if model.needs_special_bed(people) == (round == :third) { continue }
    at = queue.find_where(other => outranks(people, households[other], round)) else queue.size
    queue.insert(at, number)
  }

  queue
}

// Says for each household whether it gets a place.
fn admissions(shelters: [Counts], households: [Counts]) -> List<Bool> {
  var is_in = households.map(_ => false), admitted = List<Counts>()
  for round in Round.all {
    for number in turns(households, round) {
      together = admitted + [households[number]]
      if not is_in[number] and model.can_all_fit(shelters, together, round != :first) {
        is_in[number] = true
        admitted = together
      }
    }
  }

  is_in
}

// NOTES.md's exception: a household whose members all have needs got in out of turn, and only
// people without needs stood in its way.
fn has_reclaimed(shelters: [Counts], households: [Counts], ranked: [Bool], actual: [Bool]) -> Bool {
  var rivals = List<Counts>(), gainers = List<Counts>()
  for number, people in households {
    if ranked[number] and model.needs_special_bed(people) {
      rivals.push(Counts { ..people, standard: 0 })
    }

    if people.standard > 0 { continue }
    if ranked[number] and not actual[number] { return false }
    if actual[number] and not ranked[number] { gainers.push(people) }
  }

  gainers.any(people => model.can_all_fit(shelters, rivals + [people]))
}

test "places go by README.md's three rounds and their ties" (seed: u64) {
  var rng = random.new(seed)
  for _ in 0..20 {
    shelters = List.filled_by(rng.between(1, 3), _ => model.draw(edit rng, 7, 3))
    households = List.filled_by(rng.between(2, 8), _ => model.draw(edit rng, 3, 1))
    allocation = allocate.solve(problem_for(shelters, households))
    actual = allocation.shelter_of.map(shelter => shelter is not none)
    ranked = admissions(shelters, households)
    if has_reclaimed(shelters, households, ranked, actual) { continue }

    for number in turns(households, :first) { expect actual[number] == ranked[number] }

    // Round 3 may have to leave households with needs where they are. The first household to lose
    // by that has to be counted in the note, and later ones may get its room.
    changed = turns(households, :third).filter(number => actual[number] != ranked[number])
    expect changed.is_empty() or allocation.doubts.has(changed[0])
  }
}

test "the exception covers a loan that's called in, and not just any change of order" {
  shelters = ["ssab", "aapdd"].map(word => counts(word))
  households = ["aa", "ad", "ad", "sp"].map(word => counts(word))
  ranked = admissions(shelters, households)
  expect has_reclaimed(shelters, households, ranked, [true, true, true, false])
  expect not has_reclaimed([counts("b")], [counts("p"), counts("a")], [true, false], [false, true])
}

test "while nobody has to be moved, each gets the nearest room at its turn" (seed: u64) {
  // With one kind of bed, nothing is lent.
  bed = counts(each("s", "a"))
  var rng = random.new(seed)
  var free = List.filled_by(rng.between(2, 9), _ => rng.between(4, 12))
  shelters = free.map(size => bed.times(size))

  // Each shelter can waste three beds at most, so there's always room.
  var sizes = List<Int>()
  while sizes.sum() < free.sum() - 3 * free.size { sizes.push(rng.between(1, 4)) }
  households = sizes.map(size => bed.times(size))
  var problem = problem_for(shelters, households)
  problem.meters = households.map(_ => shelters.map(_ => rng.below(9)))
  for number in 0..households.size { problem.parties[number].home = number }

  var first_choice = households.map(_ => 0)
  for number in turns(households, :first) + turns(households, :third) {
    nearest = List
        .filled_by(free.size, shelter => shelter)
        .filter(shelter => free[shelter] >= sizes[number])
        .min_by(shelter => problem.meters[number][shelter])
      else panic("there's always room")
    first_choice[number] = nearest
    free[nearest] -= sizes[number]
  }

  // That's where they stay, unless two that are alike would gain by swapping.
  meters = problem.meters
  everyone = List.filled_by(households.size, number => number)
  has_swap = everyone.any(a => everyone.any(b => {
    sizes[a] == sizes[b]
      and meters[a][first_choice[b]] + meters[b][first_choice[a]]
        < meters[a][first_choice[a]] + meters[b][first_choice[b]]
  }))

  chosen = allocate.solve(problem).shelter_of.map(shelter => shelter else panic("there's room"))
  expect (chosen != first_choice) == has_swap
  expect everyone.sum(a => meters[a][chosen[a]]) + Int(has_swap)
    <= everyone.sum(a => meters[a][first_choice[a]])

  // With a different number of pets each, no two are alike.
  for number, edit party in problem.parties { party.people.pets = number }
  for edit capacity in problem.capacities { capacity.pets = everyone.sum() }
  expect allocate.solve(problem).shelter_of == first_choice.map(shelter => some(shelter))
}
