import random
import ./fixtures { counts, packed, picture, problem, problem_for }
import ./model

fn outcome(shelters: Str, households: Str) -> Text {
  picture(solve(problem(shelters, households)).shelter_of)
}

test "a household goes whole to the nearest shelter that suits it" {
  expect outcome("ss sss sss", "sss") == "1"
  expect outcome("ss ssd", "sd") == "1"
  expect outcome("ss ss", "sss") == "-"
  expect outcome("", "s") == "-"
}

test "the greatest need comes first, wherever it is in the file" {
  expect outcome("b", "s a p b") == "---0"
  expect outcome("b", "s a p") == "--0"
  expect outcome("b", "s a") == "-0"
  expect outcome("bs", "a bs") == "-0"
}

test "then larger households come first, and then the file's order" {
  expect outcome("aa", "a aa") == "-0"
  expect outcome("ssss", "s s sss") == "0-0"
}

test "a special bed that nobody needs is lent" { expect outcome("sab", "sss") == "0" }

test "a placed household moves so that another can be placed" {
  expect outcome("ad a", "a ad") == "10"
  expect outcome("bs p", "p as") == "10"
  expect outcome("ssss sss", "sss ss ss") == "100"
}

test "accessible beds aren't lent while several moves would let in someone who needs one" {
  shelters = "ssssssssssssssaabbd sssapb sssssaaabbd sssssssssssssaaapbbddd sssssapbbdd"
  with_needs = "ssssaa sssb sp ssa sssa ssad b ssspb spb sssssab ssa sssap sssppdd ssb ssssssa"
  expect not outcome(shelters, "{with_needs} ss ssssssd")[..15].contains("-")
}

test "a search that gives up leaves a doubt, and one that finishes doesn't" {
  // Each shelter has an odd bed that no pair can use, but only trying everything would show that.
  crowded = solve(problem("aaaaa ".repeat(20), "aa ".repeat(42)))
  expect crowded.doubts == [40, 41] and crowded.shelter_of.count(at => at is none) == 2
  expect solve(problem("aaaaa ".repeat(3), "aa ".repeat(8))).doubts == []
}

test "the slow searches are counted, and only a household with needs gets one" {
  // The first pair that's left out gets one at each turn, and has two turns in round 1 and one in
  // round 2.
  expect solve(problem("aaaaa ".repeat(20), "aa ".repeat(42))).slow_searches == 3
  expect solve(problem("sssss ".repeat(20), "ss ".repeat(42))).slow_searches == 0
  expect solve(problem("b a", "a p")).slow_searches == 0
}

test "a household that ranks lower doesn't take room that many moves would make" {
  // All but the last household fit exactly, and only trades find room for the 17th.
  shelters = "ssssssaabdd sssaapbdd sssaap sssssssaaabbbdd ssssaapd sssssaapbdd"
  households = "b a sa ssb ssb bd ssapdd ssad sab sssp ssaa sap ssa ssbd sp ssaad sssad ssadd sssa"
  allocation = solve(problem(shelters, households))
  expect allocation.shelter_of.find_where(at => at is none) == 18 and allocation.doubts == []
}

test "a doubt lasts when a household that ranks lower takes the room" {
  // A swap would have let the third household in.
  hasty = solve(problem("aaaaaa aaaaa", "aaaaa aaa aaa aa"), patience: 0)
  expect picture(hasty.shelter_of) == "01-1" and hasty.doubts == [2]
}

test "a doubt lasts when a later round lends the beds" {
  // A swap would have let the third household in.
  hasty = solve(problem("aaaaaa aaaaa", "aaaaa aaa aaa as"), patience: 0)
  expect picture(hasty.shelter_of) == "01-1" and hasty.doubts == [2]
}

test "a search that gives up in round 2 leaves a doubt" {
  expect solve(problem("aaaa aaa", "aas as as"), patience: 0).doubts == [2]
  expect outcome("aaaa aaa", "aas as as") == "100"
}

test "a household is in doubt if those with needs had to stay put at its turn" {
  // The pair would fit if sp moved, and the single person gets the bed that's left.
  allocation = solve(problem("abd sspd", "s sb ss pd sp ad"))
  expect picture(allocation.shelter_of) == "1--01-" and allocation.doubts == [2]
}

test "members without needs don't take the beds of people who need them" {
  expect outcome("paaa", "psss a a a") == "-000"
  expect outcome("spaa", "psss as") == "-0"
  expect outcome("paaa", "psss") == "0"
}

test "those who would borrow fewer beds go first" { expect outcome("baaa", "bsss as") == "-0" }

test "among those who would borrow as many, the greater need goes first" {
  expect outcome("bb", "as ps") == "-0"
  expect outcome("bb", "as as") == "0-"
}

test "a household borrows elsewhere so that another with needs can be placed" {
  expect outcome("asd aa", "as ad") == "10"
}

test "a household with needs moves for one without" { expect outcome("asd aa", "as ssd") == "10" }

test "but not if its members would then borrow a bed that someone was turned away from" {
  // The dog needs the first shelter. Sending ps to the second would lend its accessible bed.
  expect outcome("bsd ap", "ps a a sd") == "01--"
}

test "a loan that a move brought about is called in for someone who needs the bed" {
  // Making room for the first dog sends sp to the second shelter, where it borrows the bed that
  // the second dog's owner needs.
  expect outcome("ssab aapdd", "aa ad ad sp") == "011-"
}

test "a special bed isn't lent to someone who has another to go to, while it's wanted" {
  expect outcome("a s", "s") == "0"
  expect outcome("a s", "s ad") == "1-"
}

test "round 3 can't leave a household with needs one move from a bed" {
  expect not is_fair(packed("b a", "a p s", "0-1"), [0, 1], [2])
  expect is_fair(packed("b s", "a p s", "0-1"), [0, 1], [2])
}

test "once patience has run out, one move is still found, and the rest is a doubt" {
  var packing = packed("b a aaaa aaa", "a p aaa aa aa", "0-23-"), patience = 0, log = SearchLog {}
  _ = admit_each(edit packing, [1, 4], :any_bed, edit patience, edit log)
  expect log.doubts.keys() == [4]
  expect picture(packing.shelter_of) == "1023-"
}

// The last households have homes of their own, at these distances from the shelters.
fn scattered(shelters: Str, households: Str, meters: [List<Int>]) -> Problem {
  var district = problem(shelters, households)
  for at, row in meters {
    district.parties[district.parties.size - meters.size + at].home = district.meters.size
    district.meters.push(row)
  }

  district
}

test "after a swap, a household with needs gets the nearer room before one without" {
  district = scattered("a a a", "a a s", [[8, 6, 7], [10, 0, 13], [1, 9, 0]])
  expect picture(solve(district).shelter_of) == "210"
}

test "room that the moves after a swap leave is offered to those who were turned away" {
  // The last household needs two couples to move, which a quick search doesn't find.
  mill: List<Int> = [8, 6, 7, 7]
  east: List<Int> = [10, 0, 13, 13]
  district =
    scattered("ssssdd ssssdd ssd ssd", "ssd ssd ssd ssd sdd", [mill, mill, east, east, mill])
  allocation = solve(district, patience: 0)
  expect picture(allocation.shelter_of) == "23110" and allocation.doubts == []
}

test "a swap doesn't decide which of two like households loses its place to a loan called in" {
  // The first sp is moved to where it borrows, and the second lives there.
  district = scattered("ssab aapdd sp", "aa ad ad sp sp", [[0, 9, 1], [5, 0, 1]])
  expect picture(solve(district).shelter_of) == "011-2"
}

test "households without needs still swap when those with needs have to stay put" {
  district = scattered("bsd ap ss ss", "ps a a sd ss ss", [[9, 9, 4, 3], [9, 9, 7, 0]])
  expect picture(solve(district).shelter_of) == "01--23"
}

type World { shelters: List<Counts>, households: List<Counts> }

fn small_world(seed: u64) -> World {
  var rng = random.new(seed)
  shelters = List.filled_by(1 + rng.below(3), _ => model.draw(edit rng, 7, 3))
  World { shelters, households: List.filled_by(2 + rng.below(6), _ => model.draw(edit rng, 3, 1)) }
}

fn World.solve(self) -> Allocation { solve(problem_for(@shelters, @households)) }

fn World.chosen(self, is_chosen: fn(Int) -> Bool) -> List<Counts> {
  List
    .filled_by(@households.size, party => party)
    .filter(is_chosen)
    .map(party => @households[party])
}

test "no arrangement at all has room for a household that's turned away" (seed: u64) {
  world = small_world(seed)
  Allocation { shelter_of, doubts, .. } = world.solve()
  for at, shelter in world.shelters {
    expect model.can_house(shelter, world.chosen(party => shelter_of[party] == at))
  }

  placed = world.chosen(party => shelter_of[party] is not none)
  for party, people in world.households {
    if shelter_of[party] is not none { continue }
    if model.needs_special_bed(people) {
      // That's so even if every household without needs were to leave.
      rivals = placed.filter(other => model.needs_special_bed(other))
      expect not doubts.has(party) and not model.can_all_fit(world.shelters, rivals + [people])
    } else {
      expect doubts.has(party) or not model.can_all_fit(world.shelters, placed + [people])
    }
  }
}

test "when searches give up early, everyone who'd still fit is in doubt" (seed: u64) {
  var rng = random.new(seed)
  for _ in 0..50 {
    world = small_world(rng.next())
    Allocation { shelter_of, doubts, .. } =
      solve(problem_for(world.shelters, world.households), patience: 0)
    placed = world.chosen(party => shelter_of[party] is not none)
    for party, people in world.households {
      if shelter_of[party] is not none { continue }
      rivals = placed.filter(
        other => model.needs_special_bed(other) or not model.needs_special_bed(people)
      )
      if model.can_all_fit(world.shelters, rivals + [people]) { expect doubts.has(party) }
    }
  }
}

test "households without needs make no difference to which others are placed" (seed: u64) {
  world = small_world(seed)
  with_needs = World {
    ..world,
    households: world.households.filter(h => model.needs_special_bed(h)),
  }

  together = world.solve().shelter_of
  alone = with_needs.solve().shelter_of
  expect with_needs.chosen(party => alone[party] is not none) == world.chosen(party => {
    together[party] is not none and model.needs_special_bed(world.households[party])
  })
}

// Too large for the model to search, but the shelters are made to hold exactly these households.
fn exactly_full_world(seed: u64) -> World {
  var rng = random.new(seed)
  var shelters = List.filled(rng.between(3, 9), Counts {})
  households = List.filled_by(rng.between(10, 40), _ => model.draw(edit rng, 4, 2))
  for people in households {
    edit shelter = shelters[rng.below(shelters.size)]
    shelter = shelter.plus(people)
  }

  World { shelters, households }
}

test "where there's room for everyone, each household is placed or in doubt" (seed: u64) {
  set_time_limit(120s)
  world = exactly_full_world(seed)

  // Latecomers rank last in their round, and use up any room that a search missed.
  latecomer = counts(if seed % 2 == 0 { "s" } else { "sssa" })
  Allocation { shelter_of, doubts, .. } =
    World { ..world, households: world.households + List.filled(4, latecomer) }.solve()

  for party, people in world.households {
    if model.needs_special_bed(people) or not model.needs_special_bed(latecomer) {
      expect (shelter_of[party] is none) == doubts.has(party)
    }
  }
}

test "that's so when homes are apart and households swap, even if searches give up early" (
  seed: u64,
) {
  world = exactly_full_world(seed)
  var rng = random.new(seed)
  meters = world.households.map(_ => world.shelters.map(_ => rng.below(9)))
  var district = Problem { ..problem_for(world.shelters, world.households), meters }
  for home, edit party in district.parties { party.home = home }

  Allocation { shelter_of, doubts, .. } = solve(district, patience: 0)
  for party, place in shelter_of { expect (place is none) == doubts.has(party) }
}

// Families in which one or two have needs. The shelters are made to hold them, with two beds over.
fn town_with_room(seed: u64) -> World {
  var rng = random.new(seed)
  needs = ["a", "a", "a", "a", "p", "p", "b", "aa", "ap"]
  households = List.filled_by(rng.between(20, 60), _ => Counts {
    ..counts(needs[rng.below(needs.size)]),
    standard: rng.below(7),
    pets: Int(rng.below(4) == 0),
  })

  var shelters = List.filled(rng.between(4, 10), Counts {})
  for people in households + [counts("s"), counts("a")] {
    edit shelter = shelters[rng.below(shelters.size)]
    shelter = shelter.plus(people)
  }

  World { shelters, households }
}

// No search of bounded length can promise this of every town, so the seeds are fixed.
test "in towns that have room for everyone with needs, none of them is turned away" {
  set_time_limit(120s)
  seeds = List.filled_by(100, seed => u64(seed))
  expect seeds.filter(seed => town_with_room(seed).solve().shelter_of.has(none)) == []
}
