// Files as people write them, and the mistakes in them that are refused.

import server/scenarios { CommandResult, run_command, write_file }
import ../csv_files { Files, from_words, limit_heading }
import ../main { expect_output, expect_refusal, one_household, with_files }

// Ash lives at Home, and three roads lead from there to Hall.
fn three_roads() -> Files {
  roads = "Lane,Home,Hill,1 Ford,Home,Hill,2 Quay,Home,Hill,3"
  from_words(roads, "Hall,Hill,4,0,0,0,0", "Ash,Home,1,0,0,0,0", "calm,")
}

const joined_rows = "a quote mark may have joined rows, since this one runs over several lines"

test "a mistake in a file is reported by line, and no plan is printed" with scenarios {
  with_files(one_household(), () => {
    write_file("typo", "scenario,closed_road\ncalm,\nflood,Key\n")
    expect run_command("r s h typo")
      == CommandResult { exit_code: 1, stderr: "shelters: typo: line 3: there's no road \"Key\"\n" }
    expect run_command("c s h c").stderr.starts_with("shelters: c: line 1: there's no column")
    expect run_command("r s typo c").stderr.starts_with("shelters: typo: line 1: there's no column")
    expect run_command("r h s c").stderr.starts_with("shelters: h: line 1: there's no column")
  })
}

test "a household at a place that's on no road is refused" with scenarios {
  files = from_words(
    roads: "Lane,Home,Hill,1 Ford,Home,Hill,2",
    shelters: "Hall,Hill,4,0,0,0,0",
    households: "Ash,Home,1,0,0,0,0 Birch,Hom,1,0,0,0,0",
    scenarios: "calm,",
  )

  expect_refusal(files, `h: line 3: no road starts or ends at "Hom"`)
}

test "an empty limit is refused, but only with --supplies" with scenarios {
  files = from_words(
    roads: "Lane,Mill,East,1.0",
    shelters: "Hall,East,3,0,0,0,0,",
    households: "Abara,East,2,0,0,0,0 Chen,Mill,2,0,0,1,2",
    scenarios: "open,",
    more_headings: limit_heading,
  )

  with_files(files, () => {
    message = `"max_extra_beds" must be a whole number from 0 to 4294967295, not ""`
    expect run_command("--supplies r s h c")
      == CommandResult { exit_code: 1, stderr: "shelters: s: line 2: {message}\n" }
    expect run_command("r s h c").exit_code == 0
  })
}

test "ditto marks don't leave a closed road open" with scenarios {
  closures = """
    scenario,closed_road,why
    flood,Quay,under water
    flood,Ford,"
    flood,Lane,"
    """

  expect_refusal(Files { ..three_roads(), scenarios: closures }, "c: line 3: {joined_rows}")
}

test "ditto marks don't drop a household" with scenarios {
  households = """
    household,note,place,standard,accessible,powered,both,pets
    Ash,phoned,Home,1,0,0,0,0
    Birch,",Home,1,0,0,0,0
    Cole,",Home,2,0,0,0,0
    """

  expect_refusal(Files { ..three_roads(), households }, "h: line 3: {joined_rows}")
}

test "a second column of closed roads isn't left open" with scenarios {
  expect_refusal(
    Files { ..three_roads(), scenarios: "scenario,closed_road,closed_road_2\nflood,Lane,Ford" },
    `c: line 1: "closed_road_2" wouldn't be read; each closed road needs its own row`,
  )
}

test "a closed road with no heading isn't left open" with scenarios {
  expect_refusal(
    Files { ..three_roads(), scenarios: "scenario,closed_road,\ncalm,,\nflood,Lane,Ford\n" },
    `c: line 3: "Ford" has no heading; give each closed road a row of its own`,
  )
}

test "a limit holds when its heading is written with spaces" with scenarios {
  stdout = """
    == Without supplies ==
    Households (people)  placed  turned away  cut off
      calm                0 (0)        1 (1)    0 (0)

    == Supplies ==
    To add   standard  accessible  powered  accessible+powered  pets
      Annex         1           0        0                   0     0
    Total           1           0        0                   0     0

    == With supplies ==
    Households (people)  placed  turned away  cut off
      calm                1 (1)        0 (0)    0 (0)

    """

  files = from_words(
    roads: "Lane,Home,Hill,1 Ford,Home,Hill,2 Quay,Home,Hill,3",
    shelters: "Hall,Home,0,0,0,0,0,0 Annex,Hill,0,0,0,0,0,1",
    households: "Ash,Home,1,0,0,0,0",
    scenarios: "calm,",
    more_headings: ",Max extra beds",
  )

  expect_output(files, stdout, options: "--supplies")
}

test "addresses, commas and headings as people write them are read" with scenarios {
  stdout = """
    == flood ==
    Closed roads: Lane

    Placed
      Ash goes to Hall
        beds: 1 standard
        route: Home -[Ford]-> Hill (2 km)
      Birch goes to Hall
        beds: 2 standard
        route: Home -[Ford]-> Hill (2 km)

    Capacity left  standard  accessible  powered  accessible+powered    pets
      Hall           1 of 4      0 of 0   0 of 0              0 of 0  0 of 0

    == Summary ==
    Households (people)  placed  turned away  cut off
      flood               2 (3)        0 (0)    0 (0)

    """

  households = """
    household,address,place,standard,accessible,powered,both,pets
    Ash,"Flat 2, 1 Mill Row
    Home, North County",Home,1,0,0,0,0
    Birch,,Home,2,0,0,0,0
    """

  closures = """
    Scenario,Closed road,why
    flood,Lane,"mud, rocks, trees, water"
    """

  expect_output(Files { ..three_roads(), households, scenarios: closures }, stdout)
}

test "a spreadsheet's export is read, with its own order, padding and extra columns"
    with scenarios {
  stdout = """
    == flood ==
    Closed roads: Ford

    Placed
      Lund, J goes to Hall
        beds: 2 standard
        route: Home -[Lane]-> Hill (1.235 km)

    Not placed
      Chen (needs 1 accessible, 1 powered) fits no shelter that it can reach
        Hall lacks accessible or powered beds (2 needed, 1 of 1 left)

    Capacity left  standard  accessible  powered  accessible+powered    pets
      Hall           3 of 5      0 of 0   0 of 0              1 of 1  0 of 0

    == Summary ==
    Households (people)  placed  turned away  cut off
      flood               1 (2)        1 (2)    0 (0)

    """

  files = Files {
    roads: "\u{feff}KM,To,From,Road\r\n1.23456,Hill,Home,Lane\r\n2,Hill,Home,Ford\r\n",
    shelters: "Place,Shelter,Pets,Both,Powered,Accessible,Standard,max_extra_beds,closed_road_2\r\n"
      + "Hill,Hall,0,1,0,0,5,unknown,x\r\n",
    households: "household,place,standard,accessible,powered,both,pets,\r\n"
      + "Chen,Home,0,1,1,0,0,phoned\r\n,,,,,,,\r\n\"Lund, J\", home ,2,0,0,0,0,\r\n",
    scenarios: ",scenario,closed_road,\r\n1,flood,Ford,\r\n",
  }

  expect_output(files, stdout)
}

test "Turkish names match in capitals" with scenarios {
  stdout = """
    == Fırtına ==
    Closed roads: Lane, Ford

    Placed
      Ash goes to Hall
        beds: 1 standard
        route: Home -[Quay]-> İzmir -[Ridge]-> Kadıköy -[Pass]-> Hill (6 km)

    Capacity left  standard  accessible  powered  accessible+powered    pets
      Hall           3 of 4      0 of 0   0 of 0              0 of 0  0 of 0

    == Summary ==
    Households (people)  placed  turned away  cut off
      Fırtına             1 (1)        0 (0)    0 (0)

    """

  files = from_words(
    roads: "Lane,Home,Hill,1 Ford,Home,Hill,2 Quay,Home,İzmir,1 Ridge,İZMİR,Kadıköy,2 Pass,KADIKÖY,Hill,3",
    shelters: "Hall,Hill,4,0,0,0,0",
    households: "Ash,Home,1,0,0,0,0",
    scenarios: "Fırtına,Lane FIRTINA,Ford",
  )

  expect_output(files, stdout)
}

test "apostrophes and hyphens that look the same match, but accents don't" with scenarios {
  stdout = """
    == calm ==
    Closed roads: none

    Placed
      Ash goes to Hall
        beds: 1 standard
        route: Home -[Lane]-> St John's -[Ford]-> Mid-Town -[Quay]-> Hill (6 km)

    Capacity left  standard  accessible  powered  accessible+powered    pets
      Hall           3 of 4      0 of 0   0 of 0              0 of 0  0 of 0

    == Summary ==
    Households (people)  placed  turned away  cut off
      calm                1 (1)        0 (0)    0 (0)

    """

  roads = """
    road,from,to,km
    Lane,Home,St John's,1
    Ford,St John’s,Mid-Town,2
    Quay,Mid\u{2011}Town,Hill,3
    Ridge,Home,Pena,1
    Pass,Peña,Hill,1
    """

  expect_output(Files { ..three_roads(), roads }, stdout)
}

test "a household that only differs by its apostrophe is listed twice" with scenarios {
  households = "O'Neil,Home,1,0,0,0,0 O’Neil,Home,1,0,0,0,0"
  files = from_words("Lane,Home,Hill,1", "Hall,Hill,4,0,0,0,0", households, "calm,")
  expect_refusal(files, `h: line 3: household "O’Neil" is listed twice`)
}
