// The report that --supplies prints with --pack.

import server/scenarios { run_command }
import ../csv_files { from_region, from_words, limit_heading }
import ../drawn
import ../main { expect_output, with_files }

const harbor_roads = "High,Harbor,Hill,2.0 Bridge,Harbor,East,1.0 Causeway,Harbor,Island,3.0"

test "standard beds are rounded up to a whole pack" with scenarios {
  stdout = """
    == Without supplies ==
    Households (people)  placed  turned away  cut off
      calm                1 (4)        1 (3)    0 (0)

    == Supplies ==
    To add    standard  accessible  powered  accessible+powered  pets
      School        10           0        0                   0     0
    Total           10           0        0                   0     0

    == With supplies ==
    Households (people)  placed  turned away  cut off
      calm                2 (7)        0 (0)    0 (0)

    """

  files = from_words(
    roads: harbor_roads,
    shelters: "School,Hill,4,0,0,0,0",
    households: "Abara,Harbor,4,0,0,0,0 Brandt,Harbor,3,0,0,0,0",
    scenarios: "calm,",
  )

  expect_output(files, stdout, options: "--supplies --pack 10")
}

test "a count that's whole packs already stays as it is" with scenarios {
  stdout = """
    == Without supplies ==
    Households (people)  placed  turned away  cut off
      calm                1 (4)        1 (3)    0 (0)

    == Supplies ==
    To add    standard  accessible  powered  accessible+powered  pets
      School         3           0        0                   0     0
    Total            3           0        0                   0     0

    == With supplies ==
    Households (people)  placed  turned away  cut off
      calm                2 (7)        0 (0)    0 (0)

    """

  files = from_words(
    roads: harbor_roads,
    shelters: "School,Hill,4,0,0,0,0",
    households: "Abara,Harbor,4,0,0,0,0 Brandt,Harbor,3,0,0,0,0",
    scenarios: "calm,",
  )

  expect_output(files, stdout, options: "--supplies --pack 3")
}

test "the total adds up the rounded rows" with scenarios {
  stdout = """
    == Without supplies ==
    Households (people)  placed  turned away  cut off
      flood               1 (2)       3 (11)    0 (0)

    == Supplies ==
    To add    standard  accessible  powered  accessible+powered  pets
      School        10           0        0                   0     0
      Hall           5           0        0                   0     0
    Total           15           0        0                   0     0

    == With supplies ==
    Households (people)  placed  turned away  cut off
      flood              4 (13)        0 (0)    0 (0)

    """

  files = from_words(
    roads: harbor_roads,
    shelters: "School,Hill,2,0,0,0,0 Hall,East,2,0,0,0,0 Chapel,Island,2,0,0,0,0",
    households: "Abara,Harbor,4,0,0,0,0 Brandt,Hill,4,0,0,0,0 Chen,East,3,0,0,0,0 Dufour,Island,2,0,0,0,0",
    scenarios: "flood,Bridge flood,Causeway",
  )

  expect_output(files, stdout, options: "--supplies --pack 5")
}

test "one shelter's spare cots don't reduce another's order" with scenarios {
  stdout = """
    == Without supplies ==
    Households (people)  placed  turned away  cut off
      calm                2 (8)        2 (3)    0 (0)

    == Supplies ==
    To add    standard  accessible  powered  accessible+powered  pets
      School         4           0        0                   0     0
      Hall           4           0        0                   0     0
    Total            8           0        0                   0     0

    == With supplies ==
    Households (people)  placed  turned away  cut off
      calm               4 (11)        0 (0)    0 (0)

    """

  files = from_words(
    roads: harbor_roads,
    shelters: "School,Hill,4,0,0,0,0 Hall,East,4,0,0,0,0",
    households: "Abara,Hill,4,0,0,0,0 Brandt,East,4,0,0,0,0 Chen,Hill,2,0,0,0,0 Dufour,East,1,0,0,0,0",
    scenarios: "calm,",
  )

  expect_output(files, stdout, options: "--supplies --pack 4")
}

test "special beds and pet spaces aren't rounded" with scenarios {
  stdout = """
    == Without supplies ==
    Households (people)  placed  turned away  cut off
      storm               0 (0)        2 (6)    1 (2)

    == Supplies ==
    To add    standard  accessible  powered  accessible+powered  pets
      School         6           1        0                   1     3
      Hall           0           0        1                   0     0
    Total            6           1        1                   1     3

    == With supplies ==
    Households (people)  placed  turned away  cut off
      storm               2 (6)        0 (0)    1 (2)

    == Still not placed: storm ==
      Dufour (needs 2 standard) is cut off: no open roads lead from Island to a shelter

    """

  files = from_words(
    roads: harbor_roads,
    shelters: "School,Hill,0,0,0,0,0 Hall,East,1,0,0,0,0",
    households: "Abara,Harbor,2,1,0,1,3 Chen,East,1,0,1,0,0 Dufour,Island,2,0,0,0,0",
    scenarios: "storm,Bridge storm,Causeway",
  )

  expect_output(files, stdout, options: "--supplies --pack 6")
}

test "no pack is ordered if nothing is needed" with scenarios {
  stdout = """
    == Without supplies ==
    Households (people)  placed  turned away  cut off
      calm                2 (7)        0 (0)    0 (0)

    == Supplies ==
    Nothing to add

    == With supplies ==
    Households (people)  placed  turned away  cut off
      calm                2 (7)        0 (0)    0 (0)

    """

  files = from_words(
    roads: harbor_roads,
    shelters: "School,Hill,7,0,0,0,0",
    households: "Abara,Harbor,4,0,0,0,0 Brandt,Harbor,3,0,0,0,0",
    scenarios: "calm,",
  )

  expect_output(files, stdout, options: "--supplies --pack 1000")
}

test "a pack doesn't take a shelter past its limit" with scenarios {
  stdout = """
    == Without supplies ==
    Households (people)  placed  turned away  cut off
      calm                1 (4)        1 (4)    0 (0)

    == Supplies ==
    To add    standard  accessible  powered  accessible+powered  pets
      School         6           1        0                   0     0
    Total            6           1        0                   0     0

    == With supplies ==
    Households (people)  placed  turned away  cut off
      calm                2 (8)        0 (0)    0 (0)

    """

  files = from_words(
    roads: harbor_roads,
    shelters: "School,Hill,4,0,0,0,0,7",
    households: "Abara,Harbor,4,0,0,0,0 Brandt,Harbor,3,1,0,0,0",
    scenarios: "calm,",
    more_headings: limit_heading,
  )

  expect_output(files, stdout, options: "--supplies --pack 10")
}

test "each shelter's rounding stops at its own limit" with scenarios {
  stdout = """
    == Without supplies ==
    Households (people)  placed  turned away  cut off
      flood               0 (0)       2 (47)    0 (0)

    == Supplies ==
    To add    standard  accessible  powered  accessible+powered  pets
      School        37           0        0                   0     0
      Hall          19           0        1                   0     2
    Total           56           0        1                   0     2

    == With supplies ==
    Households (people)  placed  turned away  cut off
      flood              2 (47)        0 (0)    0 (0)

    """

  files = from_words(
    roads: "Bridge,West,East,1",
    shelters: "School,West,0,0,0,0,0,37 Hall,East,0,0,0,0,0,20",
    households: "Hostel,West,34,0,0,0,0 Farm,East,12,0,1,0,2",
    scenarios: "flood,Bridge",
    more_headings: limit_heading,
  )

  expect_output(files, stdout, options: "--supplies --pack 10")
}

test "spare cots may let in a large household, which costs a smaller one its place" with scenarios {
  stdout = """
    == Without supplies ==
    Households (people)  placed  turned away  cut off
      calm                1 (2)        2 (7)    0 (0)

    == Supplies ==
    To add  standard  accessible  powered  accessible+powered  pets
      Hall         5           0        0                   0     0
    Total          5           0        0                   0     0

    == With supplies ==
    Households (people)  placed  turned away  cut off
      calm                2 (7)        1 (2)    0 (0)

    == Still not placed: calm ==
      Birch (needs 2 standard) fits no shelter that it can reach
        Hall lacks beds (2 needed, 0 of 7 left)

    """

  files = from_words(
    roads: "Lane,Home,Hill,1",
    shelters: "Hall,Hill,2,0,0,0,0,5",
    households: "Ash,Home,1,0,0,0,0 Birch,Home,2,0,0,0,0 Cole,Home,6,0,0,0,0",
    scenarios: "calm,",
    more_headings: limit_heading,
  )

  expect_output(files, stdout, options: "--supplies --pack 4")
}

test "a list that no file could hold is still printed" with scenarios {
  files = from_words(
    "Lane,Mill,East,1.0",
    "Hall,East,0,0,0,0,0",
    "Abara,Mill,4294967295,0,0,0,0",
    "open,",
  )
  with_files(files, () => {
    run = run_command("--supplies --pack 1000 r s h c")
    expect run.exit_code == 0 and run.stdout.contains("\n  Hall  4294968000 ")
  })
}

test "packs of 1 change nothing" (seed: u64) with scenarios {
  set_time_limit(120s)
  with_files(from_region(drawn.for_supplies(drawn.region_for_files(seed), seed)), () => {
    expect run_command("--supplies --pack 1 r s h c") == run_command("--supplies r s h c")
  })
}
