import ./fixtures { counts, valley }

test "a plan has beds, routes, reasons and what's left" {
  region = valley()
  plan = make(region, region.scenarios[0])
  expect plan.outcomes[0] == :placed(Stay {
    shelter: 1,
    bedding: Bedding { exact: counts("s"), standard_in_accessible: 1, powered_in_both: 1 },
    route: Route { places: [1, 2], roads: [1], meters: 1250 },
  })

  no_pets = Lack { resource: :pet_space, needed: 1, left: 0, capacity: 0 }
  no_ramp = Lack { resource: :accessible, needed: 1, left: 0, capacity: 0 }
  expect plan.outcomes[1] == :turned_away(Frozen.of([
    Refusal { shelter: 0, lacks: [no_ramp, no_pets] },
    Refusal { shelter: 1, lacks: [no_pets] },
  ]))

  expect plan.outcomes[2] == :cut_off
  expect plan.left == [counts("s"), counts("b")]
}

test "each scenario has its own roads and starts with empty shelters" {
  region = valley()
  plan = make(region, region.scenarios[1])
  expect plan.outcomes[2] is :placed(Stay { shelter: 0, .. })
  expect plan.left == [counts(""), counts("b")]
}
