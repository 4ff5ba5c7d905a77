import random
import ./audit
import ./drawn
import ./fixtures { counts, village }
import ./model
import ./plan { Plan }
import ./region { Road }

// Plans are made ahead from when the passes may hurry, so that the tests of one cover the other.
fn list_for(region: Region, pack: Pack = 1, hurry: HurryLimits = HurryLimits {}) -> List<Counts> {
  plans = PlanCache(region, (_, _) => {}, plan_ahead_after: hurry.min_slow_searches)
  find(region, plans, pack, hurry).list
}

// Hurries from the first addition, however small the region is.
const in_a_hurry = HurryLimits { min_households: 0, min_slow_searches: 0 }

fn list_of(words: Str) -> List<Counts> { words.words().map(word => counts(word)) }

test "fewer beds come before plainer ones, and plainer ones before fewer pet spaces" {
  expect list_for(village("b ss", "ssb")) == list_of("- b")
  expect list_for(village("add b", "ab")) == list_of("- a")
  expect list_for(village("sdd b", "sbdd")) == list_of("- sdd")
  expect list_for(village("s sd", "sdd")) == list_of("- d")
}

test "a household that doesn't fit the limit is passed over, and the next is served" {
  expect list_for(village("-", "sss ss", limit: 2)) == list_of("ss")
  expect list_for(village("s", "sddd", limit: 0)) == list_of("ddd")
}

test "the greatest need is served first, wherever it is in the file" {
  expect list_for(village("-", "s a p b", limit: 2)) == list_of("pb")
}

test "an empty region needs nothing" {
  expect list_for(village("", "s")) == [] and list_for(village("s", "")) == list_of("-")
}

test "only standard beds are rounded up, and whole packs or none stay as they are" {
  expect list_for(village("- -", "ssssapbd"), pack: 3) == list_of("ssssssapbd -")
  expect list_for(village("-", "sss"), pack: 3) == list_of("sss")
  expect list_for(village("s", "sad"), pack: 3) == list_of("ad")
}

test "rounding stops at the limit, which counts special beds but not pet spaces" {
  expect list_for(village("-", "ssad", limit: 6), pack: 4) == list_of("ssssad")
  expect list_for(village("-", "ssad", limit: 5), pack: 4) == list_of("ssssad")
  expect list_for(village("-", "ssad", limit: 4), pack: 4) == list_of("sssad")
  expect list_for(village("-", "ssad", limit: 3), pack: 4) == list_of("ssad")
}

test "those who lose their place to spare cots are served, in whole packs" {
  // The spare cot lets in the three, who take the beds of two who live alone.
  region = village("s b", "s s sss s", limit: 2)
  expect list_for(region) == list_of("s -")
  expect list_for(region, pack: 2) == list_of("ss ss")
}

test "what's added after rounding is rounded too" {
  // The five take the beds of both couples, and the limit lets one couple have one more cot.
  region = village("sss s", "sssss ss ss", limit: 2)
  expect list_for(region) == list_of("s -")
  expect list_for(region, pack: 2) == list_of("ss ss")
}

test "spare cots can change who is placed even where there are no limits" {
  seed: u64 = 11262096147873121982
  region = drawn.for_supplies(drawn.crowded_region(seed), seed)
  expect list_for(region, pack: 3) != model_rounded(region, list_for(region), pack: 3)
  check_supplies(region, pack: 3)
}

fn check_supplies(region: Region, pack: Pack = 1, hurry: HurryLimits = HurryLimits {}) {
  list = list_for(region, pack, hurry)
  supplied = added_to(region, list)
  for scenario in region.scenarios {
    made = plan.make(supplied, scenario)
    audit.check(supplied, scenario, made)
    audit.check_supplies(supplied, list, scenario, made)
  }
}

test "with its list added, any region's plans pass the audit" (seed: u64) {
  set_time_limit(120s)
  region = each(drawn.small_region(seed), drawn.uniform_region(seed), drawn.crowded_region(seed))
  check_supplies(drawn.for_supplies(region, seed))
}

test "a list in packs passes the audit too, and gives no shelter less" (seed: u64) {
  set_time_limit(120s)
  region = drawn.for_supplies(each(drawn.small_region(seed), drawn.crowded_region(seed)), seed)
  pack = Pack(2 + seed % 5)
  check_supplies(region, pack)
  singly = list_for(region)
  for at, extra in list_for(region, pack) { expect extra.minus(singly[at]).is_real() }
}

test "in a hurry, there's a spare for every 15 of a kind, but no spare bed under a limit" {
  households = "sad ".repeat(29) + "spb ".repeat(14)
  needed = Counts { standard: 43, accessible: 29, powered: 14, both: 14, pets: 29 }
  expect list_for(village("-", households)) == [needed]
  expect list_for(village("-", households), hurry: in_a_hurry) == [needed.plus(counts("ssad"))]
  expect list_for(village("-", households, limit: 999), hurry: in_a_hurry)
    == [needed.plus(counts("d"))]
}

test "spares are counted across the shelters" {
  list = [10, 0, 10, 40].map(pets => Counts { pets })
  expect with_spares(list, village("- - - -", "")).map(extra => extra.pets) == [10, 0, 11, 43]
}

test "only a large region hurries, and only after many slow searches" {
  expect list_for(village("-", "s ".repeat(1000)))[0].standard == 1000
  expect list_for(village("-", "s ".repeat(999)), hurry: HurryLimits {
    min_slow_searches: 0,
  })[0].standard == 999

  expect list_for(village("-", "s ".repeat(1000)), hurry: HurryLimits {
    min_slow_searches: 0,
  })[0].standard == 1066
}

test "in a hurry, limited space still goes to those with needs first" {
  // The first scenario turns away more people, but only the second turns away the powered bed's
  // user.
  var region = village("- p", "a ss ss p", limit: 0)
  region.shelters[0].max_extra_beds = 3
  region.shelters[1].place = 1
  region.shelters.push(Shelter {
    name: "far",
    place: 0,
    capacity: counts("ssss"),
    max_extra_beds: 0,
  })

  region.roads = [
    Road { name: "west", from: 2, to: 0, meters: 1 },
    Road { name: "east", from: 2, to: 1, meters: 1 },
  ]

  region.scenarios = [0, 1].map(road => Scenario { name: "{road}", closed_roads: Set.of([road]) })
  expect list_for(region, hurry: in_a_hurry) == list_of("ap - -")
}

test "a hurry that starts after the rounding still serves everyone, but adds no spares" {
  // The spare cot lets in the three, who take the beds of two who live alone.
  region = village("s b", "s s sss s{"d".repeat(30)}", limit: 2)
  var draft = Draft(region, PlanCache(region, (_, _) => {}), HurryLimits {})
  _ = draft.serve_all()
  draft.hurry_limits = in_a_hurry
  draft.fill_packs(2)
  expect draft.is_hurried and draft.list == list_for(region, pack: 2)
}

test "a hurried list passes the audit, and packs give no shelter less" (seed: u64) {
  set_time_limit(120s)
  var region = drawn.for_supplies(drawn.small_region(seed), seed)

  // With more of each household, the list is long enough to have spares.
  region.households = region.households.flat_map(household => List.filled(6, household))
  pack = Pack(2 + seed % 5)
  check_supplies(region, 1, in_a_hurry)
  check_supplies(region, pack, in_a_hurry)
  singly = list_for(region, 1, in_a_hurry)
  for at, extra in list_for(region, pack, in_a_hurry) { expect extra.minus(singly[at]).is_real() }
}

test "planning ahead never changes the list" (seed: u64) {
  region = drawn.for_supplies(drawn.small_region(seed), seed)
  plans = PlanCache(region, (_, _) => {}, plan_ahead_after: 0)
  expect find(region, plans, pack: 2).list == list_for(region, pack: 2)
}

// The rest is a slow model of the list as README.md describes it, for regions too small to hurry.
// Only the plans are the program's.

fn beds_in(counts: Counts) -> Int {
  counts.standard + counts.accessible + counts.powered + counts.both
}

fn plan_with(take region: Region, list: [Counts], scenario: Int) -> Plan {
  for at, extra in list {
    region.shelters[at].capacity = model.sum(region.shelters[at].capacity, extra)
  }

  plan.make(region, region.scenarios[scenario])
}

fn turned_away_in(made: Plan) -> List<Int> {
  List
    .filled_by(made.outcomes.size, at => Int(at))
    .filter(at => made.outcomes[at] is :turned_away(_))
}

// README.md's order of round 1, or of round 3 for those without needs.
fn turn_of(people: Counts, number: Int) -> (Bool, Bool, Int, Int, Int) {
  with_needs = people.accessible + people.powered + people.both
  size = if with_needs > 0 { people.standard } else { -people.standard }
  (people.both == 0, people.both + people.powered == 0, -with_needs, size, number)
}

fn model_pass(edit list: List<Counts>, region: Region, order: [Int], for_needs: Bool) -> Bool {
  var has_added = false
  for scenario in order {
    made = plan_with(region, list, scenario)
    var guests = region.shelters.map(_ => List<Counts>())
    for number, Household { people, .. } in region.households {
      if made.outcomes[number] is :placed(stay)
          and (not for_needs or model.needs_special_bed(people)) {
        guests[stay.shelter].push(people)
      }
    }

    for number in turned_away_in(made).sorted_by(at => turn_of(region.households[at].people, at)) {
      Household { place, people, .. } = region.households[number]
      if model.needs_special_bed(people) != for_needs { continue }
      from_home = model.distances(region, region.scenarios[scenario], place)
      var choices = List<(List<Int>, Int, Counts)>()
      for at, shelter in region.shelters {
        meters = from_home[shelter.place] else continue
        extra =
          model.smallest_addition(model.sum(shelter.capacity, list[at]), guests[at] + [people])
        if shelter.max_extra_beds is some(limit) and beds_in(list[at]) + beds_in(extra) > limit {
          continue
        }

        key: List<Int> = [
          beds_in(extra),
          extra.both,
          extra.powered,
          extra.accessible,
          extra.pets,
          meters,
          at,
        ]
        choices.push((key, at, extra))
      }

      (_, best, extra) = choices.min_by(choice => choice.0) else continue
      list[best] = model.sum(list[best], extra)
      guests[best].push(people)
      has_added = has_added or extra != Counts {}
    }
  }

  has_added
}

// Adds a cot at a time, until the pack or the shelter is full.
fn model_rounded(region: Region, take list: List<Counts>, pack: Int) -> List<Counts> {
  for at, shelter in region.shelters {
    while list[at].standard % pack != 0 {
      if shelter.max_extra_beds is some(limit) and beds_in(list[at]) == limit { break }
      list[at].standard += 1
    }
  }

  list
}

fn model_list(region: Region, pack: Int = 1) -> List<Counts> {
  var list = region.shelters.map(_ => Counts {})
  people = List.filled_by(region.scenarios.size, scenario => {
    turned_away_in(plan_with(region, list, scenario))
      .sum(at => beds_in(region.households[at].people))
  })

  order = List.filled_by(people.size, at => Int(at)).sorted_by(at => (-people[at], at))
  loop {
    while model_pass(edit list, region, order, for_needs: true) {}
    if model_pass(edit list, region, order, for_needs: false) { continue }
    in_packs = model_rounded(region, list, pack)
    if in_packs == list { return list }
    list = in_packs
  }
}

test "any small region's list is the model's" (seed: u64) {
  set_time_limit(120s)
  var rng = random.new(seed)
  for _ in 0..10 {
    region = drawn.for_supplies(drawn.small_region(rng.next()), rng.next())
    expect list_for(region) == model_list(region)
  }
}

test "any small region's list in packs is the model's" (seed: u64) {
  set_time_limit(120s)
  var rng = random.new(seed)
  for pack in 2..=6 {
    region = drawn.for_supplies(drawn.small_region(rng.next()), rng.next())
    expect list_for(region, Pack(pack)) == model_list(region, pack)
  }
}
