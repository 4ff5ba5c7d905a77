import random
import ./drawn
import ./fixtures { packed, picture }
import ./model

// Finds room for the last household, and shows where everyone ends up.
fn after(shelters: Str, households: Str, before: Str, terms: Terms = :any_bed) -> Text {
  var packing = packed(shelters, households, before)
  newcomer = before.size - 1
  match find(packing, newcomer, terms) {
    :impossible => return "impossible"
    :gave_up => return "gave up"
    :found(opening) => { opening.apply(edit packing, newcomer) }
  }

  picture(packing.shelter_of)
}

test "nobody moves if there's room already" { expect after("s s", "s s", "0-") == "01" }

test "a household gives up a bed that it doesn't need for one that will do" {
  expect after("b a", "a p", "0-") == "10"
}

test "several households leave to make room for a large one" {
  expect after("aaa a a a", "a a a aaa", "000-") == "3210"
}

test "a move can knock on, or be a swap" {
  expect after("ad adp p", "a ap ad", "01-") == "impossible"
  expect after("ad b p", "a p ad", "01-") == "120"
  expect after("aaaa aaa", "aaa aa aa", "01-") == "100"
}

test "it's impossible if there's too little in total, or it's in the wrong places" {
  expect after("ss s", "ss ss", "0-") == "impossible"
  expect after("sss sss", "ss ss ss", "01-") == "impossible"
  expect after("a sd", "ad", "-") == "impossible"
}

test "a search that runs out of steps says so" {
  packing = packed("aaaa aaa", "aaa aa aa", "01-")
  expect find_within(packing, 2, :any_bed, [Effort { moves: 9, knock_ons: 9, steps: 2 }])
    == :gave_up
  expect find_within(packing, 2, :any_bed, [Effort { moves: 1, knock_ons: 9, steps: 99 }])
    == :gave_up
  expect find_within(packing, 2, :any_bed, [Effort { moves: 9, knock_ons: 0, steps: 99 }])
    == :gave_up
}

test "the terms can forbid spilling, or moving a household with needs" {
  expect after("aas as", "as ass", "0-") == "10"
  expect after("aas as", "as ass", "0-", :no_spilling) == "impossible"
  expect after("aass as", "as ass", "0-", :no_spilling) == "10"
  expect after("as a", "a ss", "0-") == "10"
  expect after("as a", "a ss", "0-", :needs_stay) == "impossible"
}

fn parties_at(packing: Packing, shelter: Int?) -> List<Int> {
  List
    .filled_by(packing.shelter_of.size, party => party)
    .filter(party => packing.shelter_of[party] == shelter)
}

fn would_hold(packing: Packing, shelter: Int, parties: [Int], terms: Terms) -> Bool {
  people = parties.map(party => packing.people(party))
  model.can_house(packing.problem.capacities[shelter], people, terms != :no_spilling)
}

fn shelters_with_room(packing: Packing, party: Int, terms: Terms) -> List<Int> {
  List.filled_by(packing.room.size, shelter => shelter).filter(shelter => {
    packing.shelter_of[party] != shelter
      and would_hold(packing, shelter, parties_at(packing, shelter) + [party], terms)
  })
}

fn shelters_one_move_away(packing: Packing, party: Int, terms: Terms) -> List<Int> {
  List.filled_by(packing.room.size, shelter => shelter).filter(shelter => {
    guests = parties_at(packing, shelter)
    guests.any(mover => {
      not shelters_with_room(packing, mover, terms).is_empty()
        and would_hold(packing, shelter, guests.filter(guest => guest != mover) + [party], terms)
    })
  })
}

fn trip(packing: Packing, party: Int, shelter: Int) -> Int {
  packing.problem.meters[packing.problem.parties[party].home][shelter]
}

fn for_each_newcomer(seed: u64, check: fn(Packing, Int, Terms)) {
  var rng = random.new(seed)
  for _ in 0..50 {
    terms = if rng.below(2) == 0 { Terms.any_bed } else { :no_spilling }
    packing = drawn.small_packing(edit rng, terms)
    for newcomer in parties_at(packing, none) { check(packing, newcomer, terms) }
  }
}

test "a newcomer gets the nearest room, or else the nearest that one move makes" (seed: u64) {
  for_each_newcomer(seed, (packing, newcomer, terms) => {
    free = shelters_with_room(packing, newcomer, terms)
    choices = if free.is_empty() { shelters_one_move_away(packing, newcomer, terms) } else { free }
    nearest = choices.min_by(shelter => trip(packing, newcomer, shelter)) else return
    expect find(packing, newcomer, terms) is :found(opening)
      and opening.shelter == nearest
      and opening.moves.size == Int(free.is_empty())
  })
}

test "of like households, the one whose trip grows least is moved" {
  var district = fixtures.problem("bb a", "a a p")
  mover = each(0, 1)
  district.meters = [[5, 6], [0, 3]]
  district.parties[1 - mover].home = 1
  var packing = Packing(district)
  packing.place(0, 0)
  packing.place(1, 0)
  if find(packing, 2, :any_bed) is :found(opening) { opening.apply(edit packing, 2) }
  expect picture(packing.shelter_of) == ["100", "010"][mover]
}

test "a search finds room or says that it gave up, wherever it's cut short" (seed: u64) {
  var rng = random.new(seed)
  for_each_newcomer(seed, (packing, newcomer, terms) => {
    var wanted = List<Counts>()
    for party, shelter in packing.shelter_of {
      if shelter is not none or party == newcomer { wanted.push(packing.people(party)) }
    }

    has_room = model.can_all_fit(packing.problem.capacities, wanted, terms != :no_spilling)
    full = find(packing, newcomer, terms)
    expect if has_room { full is :found(_) } else { full == :impossible }

    effort = Effort { moves: rng.between(1, 4), knock_ons: rng.below(3), steps: rng.below(40) }
    match find_within(packing, newcomer, terms, [effort]) {
      :impossible => expect not has_room
      :gave_up => {}
      :found(opening) => {
        var moved = copy packing
        opening.apply(edit moved, newcomer)
        expect parties_at(moved, none) == parties_at(packing, none).filter(at => at != newcomer)
        for at in 0..moved.room.size { expect would_hold(moved, at, parties_at(moved, at), terms) }
      }
    }
  })
}

test "after any moves, a dead end is just where no other shelter has room" (seed: u64) {
  var rng = random.new(seed)
  no_knock_ons = Effort { moves: 9, knock_ons: 0, steps: 99 }
  for_each_newcomer(seed, (packing, newcomer, terms) => {
    shelters = List.filled_by(packing.room.size, shelter => Int(shelter))
    var search = Search(packing, terms)
    search.arrive(packing.people(newcomer), rng.below(shelters.size))
    for party, place in packing.shelter_of {
      from = place else continue
      people = packing.people(party)
      has_way_out = shelters.any(to => to != from and terms.fits(people, search.room[to]))
      expect search.is_dead_end(people, from, no_knock_ons) == not has_way_out

      to = rng.below(shelters.size)
      search.room[from] = search.room[from].plus(people)
      search.arrive(people, to)
      search.moves.push(Move { people, from, to })
    }
  })
}
