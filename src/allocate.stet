// Decides which of a district's households go to which shelter.
//
// Households are admitted in three rounds, so that a special bed is only lent to someone who needs
// none once everyone who could use it without borrowing has had their turn:
// 1. Households with needs, whose other members have to fit in standard beds.
// 2. The remaining households with needs, whose other members may now spill into special beds.
// 3. Households with no needs.

import ./beds { Counts, Resource }
import ./fairness { fits_nowhere, has_no_claim, is_with_needs, needs_only, should_swap }
import ./packing { Packing, Problem, Terms }
import ./reshuffle
import ./swap
import ./tidy
import ./trade

pub data Allocation {
  shelter_of: List<Int?>,  // For each party.
  doubts: List<Int>,       // The unplaced parties that a longer search might have found room for.
  slow_searches: Int,
}

// After this many searches have given up, a round makes only quick ones. Otherwise a crowded
// district in which no two households are alike could take hours.
pub const max_fruitless_searches = 100

// Tests lower `patience`, so that searches give up in districts that are small enough to check.
pub fn solve(take problem: Problem, patience: Int = max_fruitless_searches) -> Allocation {
  spec district = old problem

  // Each party has one of the district's shelters or none, and no shelter is overfilled.
  claim result.shelter_of.size == district.parties.size
  claim every place in result.shelter_of {
    if place is some(shelter) { 0 <= shelter < district.capacities.size }
  }

  claim every shelter, capacity in district.capacities {
    every resource: Resource {
      district.load(result.shelter_of, shelter, resource) <= capacity.units(resource)
    }
  }

  // Rule 5: every shelter is short of something for a party that's turned away.
  claim every party, place in result.shelter_of {
    place is not none or fits_nowhere(district, result.shelter_of, district.parties[party].people)
  }

  // Rule 4: if it has needs, lent beds aren't the reason.
  claim every party, place in result.shelter_of {
    if place is none and is_with_needs(district, party) {
      has_no_claim(
        district,
        needs_only(district, result.shelter_of),
        district.parties[party].people,
      )
    }
  }

  // Rule 7: like parties don't pass each other on the road.
  claim every a in 0..district.parties.size {
    every b in 0..district.parties.size { not should_swap(district, result.shelter_of, a, b) }
  }

  var packing = Packing(problem)
  queue = ranked(packing)
  with_needs = queue.filter(party => packing.people(party).has_needs())
  without_needs = queue.filter(party => not packing.people(party).has_needs())

  // A doubt lasts until the party is placed. A later search may well find that there's no room, but
  // only because those who ranked lower have taken it.
  var log = settle(edit packing, with_needs, :no_spilling, patience)
  log.add(admit_with_spilling(edit packing, with_needs, patience))
  log.add(admit_the_rest(edit packing, with_needs, without_needs, patience))
  doubts = queue.filter(party => packing.shelter_of[party] is none and log.doubts.has(party))
  prove every party in 0..packing.shelter_of.size {
    with_needs.has(party) == is_with_needs(district, party)
  }

  prove every party, place in packing.shelter_of {
    if place is none and is_with_needs(district, party) {
      fits_nowhere(district, packing.shelter_of, district.parties[party].people)
    }
  } by {
    fairness.leaving_frees_room(district, packing.shelter_of, district.parties[party].people)
  }

  Allocation { shelter_of: packing.shelter_of, doubts, slow_searches: log.slow_searches }
}

// Every party that was in doubt at any of its turns, and how often `search` had to be slow.
type SearchLog { doubts: Set<Int> = Set(), slow_searches: Int = 0 }

fn SearchLog.add(edit self, other: SearchLog) {
  @doubts.add_all(other.doubts)
  @slow_searches += other.slow_searches
}

// Nobody outside the queue has a place.
spec fn places_only(packing: Packing, queue: [Int]) -> Bool {
  every party, place in packing.shelter_of { place is none or queue.has(party) }
}

// No shelter has room for an unplaced party of the queue.
spec fn overlooks_none(packing: Packing, queue: [Int]) -> Bool {
  every party, place in packing.shelter_of {
    if place is none and queue.has(party) {
      not packing.has_room(packing.problem.parties[party].people)
    }
  }
}

// Nor has such a party a claim on a lent bed.
spec fn withholds_none(problem: Problem, shelter_of: [Int?], queue: [Int]) -> Bool {
  shelter_of.size == problem.parties.size and every party, place in shelter_of {
    if place is none and queue.has(party) {
      has_no_claim(problem, shelter_of, problem.parties[party].people)
    }
  }
}

spec fn are_those_without_needs(problem: Problem, queue: [Int]) -> Bool {
  every party in 0..problem.parties.size { queue.has(party) == not is_with_needs(problem, party) }
}

// Round 2, in which those who would borrow the fewest beds go first.
fn admit_with_spilling(edit packing: Packing, with_needs: [Int], patience: Int) -> SearchLog {
  proved require packing.overfills_none(), places_only(packing, with_needs)
  claim packing.problem == old packing.problem, packing.overfills_none()
  claim places_only(packing, with_needs),
    withholds_none(packing.problem, packing.shelter_of, with_needs)
  claim swap.misses_none(packing, :any_bed)

  queue = with_needs.sorted_by(party => packing.people(party).standard)
  var log = SearchLog {}

  // This ends because each reclaim places one more party that has no member without needs, and such
  // a party never loses its place.
  loop {
    log.add(settle(edit packing, queue, :any_bed, patience))

    // Swaps wait for any reclaim, or they'd decide which of two like parties is turned out.
    if try_reclaim(edit packing, queue) { continue }
    shorten_trips(edit packing, queue, :any_bed)
    if not try_reclaim(edit packing, queue) { return log }
  }
}

// Returns whether there was a loan to call in.
fn try_reclaim(edit packing: Packing, queue: [Int]) -> Bool {
  proved require packing.overfills_none(), places_only(packing, queue)
  claim packing.problem == old packing.problem,
    packing.overfills_none(),
    places_only(packing, queue)
  claim result or identical(packing, old packing)
  claim if not result and overlooks_none(packing, queue) {
    withholds_none(packing.problem, packing.shelter_of, queue)
  }

  (party, shelter) = find_reclaim(packing, queue) else return false
  reclaim(edit packing, party, shelter, queue)
  true
}

// Turns out the shelter's parties, starting with the last in the queue, until `party` fits.
fn reclaim(edit packing: Packing, party: Int, shelter: Int, queue: [Int]) {
  require 0 <= party < packing.problem.parties.size, 0 <= shelter < packing.problem.capacities.size
  proved require packing.overfills_none(), places_only(packing, queue)
  proved require packing.problem.capacities[shelter].covers(packing.people(party))
  claim packing.problem == old packing.problem, packing.overfills_none()

  for at, other in reverse queue {
    invariant every guest, place in packing.shelter_of {
      place != shelter or queue[..at].has(guest)
    }

    invariant packing.problem == old packing.problem and packing.overfills_none()

    if packing.room[shelter].can_hold(packing.people(party)) { break }
    if packing.shelter_of[other] == shelter { packing.remove(other) }
  }

  packing.place(party, shelter)
}

// Finds an unplaced party in which everyone has needs, and a shelter that would hold it if people
// without needs weren't in its special beds. The moves of round 2 can bring that about.
fn find_reclaim(packing: Packing, queue: [Int]) -> (Int, Int)? {
  claim if result is some((claimant, at)) {
    queue.has(claimant)
      and 0 <= at < packing.room.size
      and packing.problem.capacities[at].covers(packing.people(claimant))
  }

  claim if result is none and overlooks_none(packing, queue) {
    withholds_none(packing.problem, packing.shelter_of, queue)
  }

  for party in queue {
    people = packing.people(party)
    if packing.shelter_of[party] is not none or people.standard > 0 { continue }
    shelter = packing.room.find_where(room => Counts { ..room, standard: 0 }.can_hold(people))
    if shelter is some(found) { return (party, found) }
  }

  none
}

// Round 3. It may move households with needs, unless that would leave the beds shared out in a way
// that's unfair to one that was turned away.
fn admit_the_rest(
  edit packing: Packing,
  with_needs: [Int],
  without_needs: [Int],
  patience: Int,
) -> SearchLog {
  proved require packing.overfills_none()
  proved require are_those_without_needs(packing.problem, without_needs)
  proved require every party, place in packing.shelter_of {
    place is none or is_with_needs(packing.problem, party)
  }

  proved require withholds_none(packing.problem, packing.shelter_of, with_needs)
  proved require swap.misses_none(packing, :any_bed)
  claim swap.misses_none(packing, :any_bed)
  claim packing.follows(old packing, without_needs, :any_bed),
    overlooks_none(packing, without_needs)
  claim withholds_none(packing.problem, needs_only(packing.problem, packing.shelter_of), with_needs)

  var trial = packing
  log = settle(edit trial, without_needs, :any_bed, patience)
  shorten_trips(edit trial, without_needs, :any_bed)
  if is_fair(trial, with_needs, without_needs) {
    packing = trial
    return log
  }

  fallback = settle(edit packing, without_needs, :needs_stay, patience)
  shorten_trips(edit packing, without_needs, :needs_stay)

  // This is fair because those with needs are just where round 2 left them.
  prove needs_only(packing.problem, packing.shelter_of) == old packing.shelter_of
  fallback
}

// Whether no unplaced party with needs has an easy way in, if those without needs give way.
fn is_fair(take packing: Packing, with_needs: [Int], without_needs: [Int]) -> Bool {
  claim if result and are_those_without_needs(old packing.problem, without_needs) {
    withholds_none(
      old packing.problem,
      needs_only(old packing.problem, old packing.shelter_of),
      with_needs,
    )
  }

  for at, party in without_needs {
    invariant packing.problem == old packing.problem
    invariant every other, place in packing.shelter_of {
      place == if without_needs[..at].has(other) { none } else { (old packing.shelter_of)[other] }
    }

    if packing.shelter_of[party] is not none { packing.remove(party) }
  }

  prove if are_those_without_needs(packing.problem, without_needs) {
    packing.shelter_of == needs_only(packing.problem, old packing.shelter_of)
  }

  var tried = Set<Counts>()
  for at, party in with_needs {
    invariant overlooks_none(packing, with_needs[..at])
    invariant every people in tried { not packing.has_room(people) }

    if packing.shelter_of[party] is not none or not tried.add(packing.people(party)) { continue }
    if reshuffle.find_quickly(packing, party, :any_bed) is :found(_) { return false }
  }

  find_reclaim(packing, with_needs) is none
}

// Admits parties and tidies until nothing changes, since any move can open a way in for a party
// whose search gave up.
fn settle(edit packing: Packing, queue: [Int], terms: Terms, take patience: Int) -> SearchLog {
  proved require packing.overfills_none()
  claim packing.follows(old packing, queue, terms)
  claim if terms.may_spill { overlooks_none(packing, queue) }

  everyone = ranked(packing)
  var log = SearchLog {}
  loop {
    has_admitted = admit_each(edit packing, queue, terms, edit patience, edit log)
    has_moved = tidy.improve(edit packing, everyone, terms)
    if not has_admitted and not has_moved { return log }
  }
}

// Ends a round with swaps, once it's settled who has a place. After a swap a party may have a
// nearer shelter with room, and its move there can let in another, so the round is settled again.
// Those who are still out have had their full search, so a quick one will do, with no new doubts.
fn shorten_trips(edit packing: Packing, queue: [Int], terms: Terms) {
  proved require packing.overfills_none()
  claim packing.follows(old packing, queue, terms), swap.misses_none(packing, terms)
  claim if terms.may_spill and overlooks_none(old packing, queue) { overlooks_none(packing, queue) }

  // This ends because a swap adds no waste and shortens the trips, and settling never undoes that
  // except to place someone or to lower the waste.
  while swap.improve(edit packing, terms) { _ = settle(edit packing, queue, terms, patience: 0) }
}

// Offers each unplaced party a place, in turn. Returns whether any got one.
fn admit_each(
  edit packing: Packing,
  queue: [Int],
  terms: Terms,
  edit patience: Int,
  edit log: SearchLog,
) -> Bool {
  proved require packing.overfills_none()
  claim packing.follows(old packing, queue, terms)
  claim if terms.may_spill and not result { overlooks_none(packing, queue) }

  var has_admitted = false, impossible = List<Counts>(), given_up = List<Counts>()
  for at, party in queue {
    invariant if terms.may_spill and not has_admitted {
      overlooks_none(packing, queue[..at])
        and every people in impossible { not packing.has_room(people) }
        and every people in given_up { not packing.has_room(people) }
    }

    if packing.shelter_of[party] is not none { continue }

    // Where one household didn't fit, another that needs at least as much of everything won't.
    people = packing.people(party)
    if not packing.has_room_in_total(people, terms) or exceeds_any(people, impossible) { continue }
    if exceeds_any(people, given_up) {
      log.doubts.add(party)
      continue
    }

    verdict = if patience > 0 {
      search(packing, party, terms, edit log)
    } else {
      reshuffle.find_quickly(packing, party, terms)
    }

    match verdict {
      :found(opening) => {
        opening.apply(edit packing, party)
        has_admitted = true
      }
      // A search that couldn't move households with needs hasn't tried everything.
      :impossible if terms.may_move_needs => impossible.push(people)
      :impossible | :gave_up => {
        if verdict is :gave_up { patience -= 1 }
        given_up.push(people)
        log.doubts.add(party)
      }
    }
  }

  has_admitted
}

// Rule 4 is at stake for a party with needs, so it gets a second kind of search, which is slow.
fn search(packing: Packing, party: Int, terms: Terms, edit log: SearchLog) -> reshuffle.Verdict {
  verdict = reshuffle.find(packing, party, terms)
  if verdict is :gave_up and packing.people(party).has_needs() {
    log.slow_searches += 1
    if trade.find(packing, party, terms) is some(opening) { return :found(opening) }
  }

  verdict
}

fn exceeds_any(people: Counts, others: [Counts]) -> Bool {
  others.any(other => people.minus(other).is_real())
}

// Ties stay in the order of the file.
fn ranked(packing: Packing) -> List<Int> {
  List
    .filled_by(packing.shelter_of.size, party => party)
    .sorted_by(party => rank(packing.people(party)))
}

// Lower comes first: the greatest need, then the most people with needs, then the fewest without.
// Households with no needs go largest first, since small ones can fill the gaps that are left.
pub fn rank(people: Counts) -> (Int, Int, Int) {
  if not people.has_needs() { return (3, 0, -people.standard) }
  urgency = if people.both > 0 { 0 } else if people.powered > 0 { 1 } else { 2 }
  (urgency, -people.special(), people.standard)
}
