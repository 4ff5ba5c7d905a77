test "a bed that's accessible and powered holds one person" {
  shelter = Counts { both: 1, standard: 5 }
  expect shelter.can_hold(Counts { accessible: 1 })
  expect shelter.can_hold(Counts { powered: 1 })
  expect shelter.minus(Counts { accessible: 1, powered: 1 }).shortage() == :special
}

test "an accessible bed and a powered one don't add up to one that's both" {
  expect Counts { accessible: 1, powered: 1 }.minus(Counts { both: 1 }).shortage() == :both
}

test "pets need spaces of their own" {
  expect Counts { standard: 9 }.minus(Counts { standard: 1, pets: 1 }).shortage() == :pet_space
}

test "people spill into the plainest beds first" {
  shelter = Counts { standard: 1, accessible: 2, powered: 1, both: 2 }
  expect make_beds(Counts { standard: 3, accessible: 1 }, shelter) == Bedding {
    exact: Counts { standard: 1, accessible: 1 },
    standard_in_accessible: 1,
    standard_in_powered: 1,
  }

  expect make_beds(Counts { powered: 2 }, shelter)
    == Bedding { exact: Counts { powered: 1 }, powered_in_both: 1 }
}
