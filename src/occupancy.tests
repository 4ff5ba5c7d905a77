test "an earlier household's spill leaves a later one the bed that it needs" {
  guests = [Counts { standard: 2, pets: 1 }, Counts { accessible: 1 }]
  expect share_out(guests, Counts { standard: 1, accessible: 1, powered: 2, pets: 3 })
    == Occupancy {
      beddings: [
        Bedding { exact: Counts { standard: 1, pets: 1 }, standard_in_powered: 1 },
        Bedding { exact: Counts { accessible: 1 } },
      ],
      left: Counts { powered: 1, pets: 2 },
    }
}

test "lent beds go to the later households" {
  guests = [Counts { standard: 1, powered: 1 }, Counts { standard: 1, powered: 1 }]
  expect share_out(guests, Counts { standard: 1, powered: 1, both: 2 }).beddings
    == [Bedding { exact: guests[0] }, Bedding { powered_in_both: 1, standard_in_both: 1 }]
}

test "an empty shelter has everything left" {
  capacity = Counts { standard: 4, both: 1, pets: 2 }
  expect share_out([], capacity) == Occupancy { beddings: [], left: capacity }
}
