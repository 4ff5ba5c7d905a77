import random
import ./fixtures { as_pictured, counts, picture, problem, problem_for }

// Each household has a home of its own, with a row of `meters`, and starts where `before` shows.
fn swapped(households: Str, meters: [List<Int>], before: Str, terms: Terms = :any_bed) -> Text {
  var district = problem("ssaad ".repeat(meters[0].size), households)
  district.meters = meters
  for home, edit party in district.parties { party.home = home }

  var packing = as_pictured(district, before)
  has_swapped = improve(edit packing, terms)
  expect has_swapped == (picture(packing.shelter_of) != before)
  picture(packing.shelter_of)
}

test "like households swap if the sum of their trips is shorter, even if one trip is longer" {
  expect swapped("s s", [[3, 4], [0, 2]], "01") == "10"
  expect swapped("s s", [[3, 4], [0, 1]], "01") == "01"
}

test "households that differ in any count don't swap, and nor does one that has no place" {
  expect swapped("s {each("ss", "sa", "sd", "a")}", [[9, 0], [0, 9]], "01") == "01"
  expect swapped("s s", [[9, 0], [0, 9]], "0-") == "0-"
}

test "of two that would gain by it, the one that gains more swaps" {
  expect swapped("s s s", [[5, 1], [5, 2], [0, 9]], "001") == "100"
  expect swapped("s s s", [[5, 2], [5, 1], [0, 9]], "001") == "010"
}

test "the terms are kept" {
  meters: List<List<Int>> = [[9, 0], [0, 9], [9, 0], [0, 9]]
  expect swapped("a a s s", meters, "0101") == "1010"
  expect swapped("a a s s", meters, "0101", :needs_stay) == "0110"
}

test "one call leaves no swap worth making, and changes nothing else" (seed: u64) {
  var rng = random.new(seed)
  kinds = ["s", "ss", "sa", "sd"].map(word => counts(word))
  shelters = List.filled(rng.between(1, 12), counts("ssssssssaadd"))
  households = List.filled_by(rng.between(0, 80), _ => kinds[rng.below(kinds.size)])
  var district = problem_for(shelters, households)
  district.meters = List.filled_by(20, _ => shelters.map(_ => rng.below(30)))
  for edit party in district.parties { party.home = rng.below(20) }

  var packing = Packing(district)
  for party, people in households {
    shelter = rng.below(shelters.size)
    if packing.room[shelter].can_hold(people) { packing.place(party, shelter) }
  }

  before = packing
  _ = improve(edit packing, :any_bed)
  expect packing.room == before.room
  for a, place in packing.shelter_of {
    expect (place is none) == (before.shelter_of[a] is none)
    for b, other_place in packing.shelter_of {
      (some(at_a), some(at_b)) = (place, other_place) else continue
      expect households[a] != households[b]
        or packing.meters(a, at_a) + packing.meters(b, at_b)
          <= packing.meters(a, at_b) + packing.meters(b, at_a)
    }
  }
}
