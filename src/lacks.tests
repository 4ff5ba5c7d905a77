fn lacking(people: Counts, left: Counts, lent: Counts = Counts {}) -> List<Resource> {
  find(people, left.plus(lent), left, lent).map(lack => lack.resource)
}

test "a lack says what's needed, what's left and what there was" {
  expect find(Counts { standard: 3 }, Counts { standard: 9 }, Counts { standard: 2 }, Counts {})
    == [Lack { resource: :any_bed, needed: 3, left: 2, capacity: 9 }]
}

test "one missing bed is mentioned once" {
  expect lacking(Counts { both: 1 }, Counts {}) == [:both]
  expect lacking(Counts { powered: 1 }, Counts {}) == [:powered]
  expect lacking(Counts { accessible: 1, powered: 1 }, Counts {}) == [:accessible, :powered]
}

test "everything that's missing is mentioned" {
  expect lacking(Counts { standard: 1, powered: 1, pets: 1 }, Counts {})
    == [:powered, :any_bed, :pet_space]
}

test "two people can't share the one bed that suits both" {
  expect lacking(Counts { accessible: 1, powered: 1 }, Counts { both: 1, standard: 5 })
    == [:special]
}

test "a lent bed isn't blamed when the real lack is a pet space" {
  lent = Counts { accessible: 1 }
  expect lacking(Counts { accessible: 1, pets: 1 }, Counts { powered: 1 }, lent) == [:pet_space]
}
