import random
import ./audit
import ./beds { Resource }
import ./drawn
import ./fixtures { counts, valley, village }
import ./model
import ./region { Household, Shelter }

test "a plan has beds, routes, reasons and what's left" {
  region = valley()
  plan = make(region, region.scenarios[0])
  expect plan.outcomes[0] == :placed(Stay {
    shelter: 1,
    bedding: Bedding { exact: counts("s"), standard_in_accessible: 1, powered_in_both: 1 },
    route: Route { places: [1, 2], roads: [1], meters: 1250 },
  })

  no_pets = Lack { resource: :pet_space, needed: 1, left: 0, capacity: 0 }
  no_ramp = Lack { resource: :accessible, needed: 1, left: 0, capacity: 0 }
  expect plan.outcomes[1] == :turned_away(Frozen.of([
    Refusal { shelter: 0, lacks: [no_ramp, no_pets] },
    Refusal { shelter: 1, lacks: [no_pets] },
  ]))

  expect plan.outcomes[2] == :cut_off
  expect plan.left == [counts("s"), counts("b")]
}

test "each scenario has its own roads and starts with empty shelters" {
  region = valley()
  plan = make(region, region.scenarios[1])
  expect plan.outcomes[2] is :placed(Stay { shelter: 0, .. })
  expect plan.left == [counts(""), counts("b")]
}

test "a doubt names the household by its place in the whole file" {
  var region = valley()
  region.shelters = List.filled(20, Shelter { name: "Hall", place: 2, capacity: counts("aaaaa") })
  region.households = region.households[2..]
    + List.filled(41, Household { name: "Pair", place: 2, people: counts("aa") })
  expect make(region, region.scenarios[0]).doubts == [41]
}

fn check_plan(region: Region, patience: Int = allocate.max_fruitless_searches) {
  plan = make(region, region.scenarios[0], patience)
  audit.check(region, region.scenarios[0], plan)
  for number, household in region.households {
    from_home = model.distances(region, region.scenarios[0], household.place)
    outcome = plan.outcomes[number]
    expect (outcome is :cut_off) == region.shelters.all(shelter => from_home[shelter.place] is none)
    if outcome is :placed(stay) {
      expect from_home[region.shelters[stay.shelter].place] == stay.route.meters
    }
  }

  check_swaps(region, plan)
}

// No two placed households that are alike would travel less in all if they swapped shelters.
fn check_swaps(region: Region, plan: Plan) {
  from_shelters =
    region.shelters.map(shelter => model.distances(region, region.scenarios[0], shelter.place))
  for a, first in region.households {
    for b, second in region.households {
      (:placed(stay_a), :placed(stay_b)) = (plan.outcomes[a], plan.outcomes[b]) else continue
      if first.people != second.people { continue }
      swapped_a = from_shelters[stay_b.shelter][first.place] else continue
      swapped_b = from_shelters[stay_a.shelter][second.place] else continue
      expect stay_a.route.meters + stay_b.route.meters <= swapped_a + swapped_b
    }
  }
}

test "any small region's plan keeps the rules, and takes the shortest routes" (seed: u64) {
  check_plan(drawn.small_region(seed))
}

test "so does a crowded region's" (seed: u64) {
  set_time_limit(120s)
  check_plan(drawn.crowded_region(seed))
}

test "so does that of a region where many households are alike" (seed: u64) {
  set_time_limit(120s)
  var rng = random.new(seed)
  patience = each(0, allocate.max_fruitless_searches)
  for _ in 0..20 { check_plan(drawn.uniform_region(rng.next()), patience) }
}

test "so does a plan whose searches all give up after one move" (seed: u64) {
  check_plan(drawn.small_region(seed), patience: 0)
  check_plan(drawn.crowded_region(seed), patience: 0)
}

test "the crowded regions do reach the search's limit" {
  set_time_limit(120s)
  regions = List.filled_by(100, seed => drawn.crowded_region(u64(seed)))
  expect regions.count(region => not make(region, region.scenarios[0]).doubts.is_empty()) >= 5
}

fn guests_of(plan: Plan, shelter: Int) -> List<Int> {
  List
    .filled_by(plan.outcomes.size, number => number)
    .filter(number => plan.outcomes[number] is :placed(stay) and stay.shelter == shelter)
}

// How many more features of a shelter's beds are used if a household is there, or none if there's
// no room for it.
fn features_taken(region: Region, plan: Plan, number: Int, shelter: Int) -> Int? {
  capacity = region.shelters[shelter].capacity
  others = guests_of(plan, shelter)
    .filter(guest => guest != number)
    .map(guest => region.households[guest].people)
  together = others + [region.households[number].people]
  if not model.can_house(capacity, together) { return none }
  model.features_used(capacity, together) - model.features_used(capacity, others)
}

fn check_trips(region: Region) {
  plan = make(region, region.scenarios[0])
  for number, household in region.households {
    :placed(stay) = plan.outcomes[number] else continue
    from_home = model.distances(region, region.scenarios[0], household.place)
    var is_wanted = false
    for other, Household { place, people, .. } in region.households {
      if plan.outcomes[other] is not :placed(_) and from_home[place] is not none {
        is_wanted = is_wanted or model.needs_special_bed(people)
      }
    }

    taken_here = features_taken(region, plan, number, stay.shelter) else panic("it's there")
    for at, shelter in region.shelters {
      meters = from_home[shelter.place] else continue
      taken_there = features_taken(region, plan, number, at) else continue
      if meters < stay.route.meters { expect is_wanted and taken_here < taken_there }
      if is_wanted { expect taken_here <= taken_there }
    }
  }
}

test "nobody passes a nearer shelter with room, except to free a wanted bed" (seed: u64) {
  set_time_limit(120s)
  var rng = random.new(seed)
  for _ in 0..100 { check_trips(drawn.small_region(rng.next())) }
  for _ in 0..20 { check_trips(drawn.uniform_region(rng.next())) }
}

test "a lent bed isn't named as a lack" {
  (offered, needs) = each(("ap", "ad"), ("pb", "ppd"), ("bb", "bbd"))
  region = village(offered, "s {needs}")
  :turned_away(refusals) = make(region, region.scenarios[0]).outcomes[1] else panic("it has a dog")
  expect refusals[0].lacks.map(lack => lack.resource).filter(named => named != :any_bed)
    == [:pet_space]
}

// Plenty of the plainest thing that a planner would send to make up for a lack.
table supply(resource: Resource) -> Counts {
  :both       => Counts { both: 4 }
  :accessible => Counts { accessible: 4 }
  :powered    => Counts { powered: 4 }
  :special    => Counts { accessible: 4, powered: 4 }
  :any_bed    => Counts { standard: 4 }
  :pet_space  => Counts { pets: 4 }
}

test "a reason names all that a shelter lacks, and no special bed that a swap would free" (
  seed: u64,
) {
  region = drawn.small_region(seed)
  plan = make(region, region.scenarios[0])
  for number, outcome in plan.outcomes {
    :turned_away(refusals) = outcome else continue
    for Refusal { shelter, lacks: named } in refusals {
      together = (guests_of(plan, shelter) + [number]).map(guest => region.households[guest].people)
      capacity = region.shelters[shelter].capacity
      var supplied = capacity
      for lack in named { supplied = supplied.plus(supply(lack.resource)) }
      expect model.can_house(supplied, together) and not model.can_house(capacity, together)

      // With standard beds for all who need no more, nothing is lent.
      roomy = Counts { ..capacity, standard: 99, pets: 99 }
      expect model.can_house(roomy, together)
        == named.all(lack => lack.resource is :any_bed | :pet_space)
    }
  }
}
