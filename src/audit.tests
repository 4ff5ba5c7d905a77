import ./fixtures { counts, valley, village }
import ./lacks
import ./occupancy
import ./region { Shelter }
import ./routes { Route }

// Checks the plan for the valley's flood, after spoiling it.
fn check_spoiled(spoil: fn(edit Plan)) {
  region = valley()
  var made = plan.make(region, region.scenarios[0])
  spoil(edit made)
  check(region, region.scenarios[0], made)
}

fn check_spoiled_stay(spoil: fn(edit Stay)) {
  check_spoiled((edit made) => {
    if edit made.outcomes[0] is :placed(stay) { spoil(edit stay) }
  })
}

fn check_spoiled_reason(spoil: fn(edit List<Refusal>)) {
  check_spoiled((edit made) => {
    if edit made.outcomes[1] is :turned_away(refusals) { refusals.edit_value(spoil) }
  })
}

test "a sound plan passes" {
  check_spoiled((edit _made) => {})
}

test "a household that's left out, or one too many, is caught" {
  expect check_spoiled((edit made) => { _ = made.outcomes.pop() }) fails :wrong_households
  expect check_spoiled((edit made) => made.outcomes.push(:cut_off)) fails :wrong_households
}

test "a person with no bed, or the wrong one, is caught" {
  expect check_spoiled_stay((edit stay) => { stay.bedding.powered_in_both = 0 }) fails :wrong_beds
  expect check_spoiled_stay((edit stay) => {
    stay.bedding = Bedding { exact: counts("sss") }
  }) fails :wrong_beds
}

test "a route that's broken, misplaced or mismeasured is caught" {
  wrong = each(
    Route { places: [1, 2], roads: [], meters: 0 },
    Route { places: [1], roads: [], meters: 0 },
    Route { places: [2], roads: [], meters: 0 },
    Route { places: [1, 1, 2], roads: [1, 1], meters: 2500 },
    Route { places: [1, 2], roads: [1], meters: 1 },
    Route { places: [1, 0, 1, 2], roads: [0, 0, 1], meters: 2250 },  // This uses the closed road.
  )

  expect check_spoiled_stay((edit stay) => { stay.route = wrong }) fails :wrong_route
}

test "an overfilled shelter or a wrong count of what's left is caught" {
  expect check_spoiled((edit made) => { made.left[0].standard = 0 }) fails :wrong_capacity
  expect check_spoiled((edit made) => {
    if edit made.outcomes[0] is :placed(stay) { stay.bedding = Bedding { exact: counts("ssp") } }
    made.left[1] = counts("sabb").minus(counts("ssp"))
  }) fails :wrong_capacity
}

test "a false or incomplete reason is caught" {
  expect check_spoiled((edit made) => { made.outcomes[1] = :cut_off }) fails :wrong_reason
  expect check_spoiled((edit made) => {
    made.outcomes[2] = :turned_away(Frozen.of([]))
  }) fails :wrong_reason

  expect check_spoiled_reason((edit all) => { _ = all.pop() }) fails :wrong_reason
  expect check_spoiled_reason((edit all) => all[0].lacks.clear()) fails :wrong_reason
  expect check_spoiled_reason((edit all) => { all[1].lacks = all[0].lacks }) fails :wrong_reason
}

test "a note about a household that wasn't turned away, or about one twice, is caught" {
  check_spoiled((edit made) => { made.doubts = [1] })
  other = each(0, 1, 2, 3)
  expect check_spoiled((edit made) => { made.doubts = [1, other] }) fails :wrong_note
}

// Checks a plan in which everyone is at one place, and goes to the shelter that a picture shows.
fn check_picture(shelters: Str, households: Str, where_to: Str, blames_loans: Bool = false) {
  region = village(shelters, households)
  var made = Plan { outcomes: region.households.map(_ => plan.Outcome.cut_off), left: [] }
  everyone = List.filled_by(where_to.size, number => number)
  var lent = List<Counts>()
  for shelter, Shelter { capacity, .. } in region.shelters {
    guests = everyone.filter(number => where_to[number..].starts_with("{shelter}"))
    filled = occupancy.share_out(guests.map(guest => region.households[guest].people), capacity)
    route = Route { places: [region.shelters[shelter].place], roads: [], meters: 0 }
    for at, guest in guests {
      made.outcomes[guest] = :placed(Stay { shelter, bedding: filled.beddings[at], route })
    }

    made.left.push(filled.left)
    lent.push(if blames_loans { Counts {} } else { filled.lent() })
  }

  for number in everyone.filter(number => where_to[number] == '-') {
    people = region.households[number].people
    made.outcomes[number] = :turned_away(Frozen.of(List.filled_by(made.left.size, shelter => {
      capacity = region.shelters[shelter].capacity
      Refusal { shelter, lacks: lacks.find(people, capacity, made.left[shelter], lent[shelter]) }
    })))
  }

  check(region, region.scenarios[0], made)
}

test "room that was overlooked is caught, even if people would have to swap beds" {
  expect check_picture("ss", "s s", "0-") fails :room_overlooked
  expect check_picture("ap", "s a", "0-") fails :room_overlooked
}

test "a special bed that's withheld from someone who needs it is caught" {
  expect check_picture("as", "ss as", "0-") fails :special_bed_withheld
  expect check_picture("b a", "a p", "0-") fails :special_bed_withheld
  expect check_picture("pa", "ps a", "0-") fails :special_bed_withheld
  check_picture("b", "a p", "0-")
  check_picture("aa", "as as", "0-")
}

test "a needless loan is caught, if someone with needs was turned away" {
  expect check_picture("a s", "s ad", "0-") fails :needless_loan
  check_picture("a s", "s sd", "0-")
}

test "a reason that blames a lent bed is caught" {
  bed = each("a", "p", "b")
  expect check_picture("s{bed}", "ss {bed}d", "0-", blames_loans: true) fails :wrong_reason
  check_picture("s{bed}", "ss {bed}d", "0-")
}

// Checks a plan for one shelter, which has had `added` added, and a word for each household.
fn check_hall(capacity: Str, added: Str, limit: u32?, households: Str) {
  region = village(capacity + added, households, limit)
  scenario = region.scenarios[0]
  check_supplies(region, [counts(added)], scenario, plan.make(region, scenario))
}

test "a household that supplies could house is caught" {
  expect check_hall("s", "", none, "ss") fails :supplies_overlooked
  expect check_hall("s", "s", 2, "ssb") fails :supplies_overlooked
  expect check_hall("s", "", 0, "sd") fails :supplies_overlooked
  expect check_hall("ss", "", 1, "ss ssb") fails :supplies_overlooked
}

test "one that only the limit keeps out passes" {
  check_hall("s", "s", 1, "ssb")
  check_hall("sss", "", 1, "bb")
  check_hall("ss", "", 1, "ss ss")
}
