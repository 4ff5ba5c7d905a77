import server/scenarios { CommandResult, run_command, write_file }
import ./csv_files { Files, from_region, from_words, limit_heading }
import ./drawn
import ./model
import ./reader { Reader }
import ./region { Scenario }

// Runs a scene on a machine that has these files, named r, s, h and c.
fn with_files(files: Files, scene: fn()) {
  named: [(Str, [u8])] = [
    ("r", files.roads),
    ("s", files.shelters),
    ("h", files.households),
    ("c", files.scenarios),
  ]

  scenarios.run(main, autostart: false, files: named, scene)
}

fn expect_output(files: Files, stdout: Str, options: Str = "") {
  with_files(files, () => {
    expect run_command("{options} r s h c") == CommandResult { stdout }
  })
}

fn expect_refusal(files: Files, message: Str) {
  with_files(files, () => {
    expect run_command("r s h c") == CommandResult { exit_code: 1, stderr: "shelters: {message}\n" }
  })
}

// Ash has a place at Hall, unless the flood closes the road there.
fn one_household() -> Files {
  from_words("Quay,Dock,Hill,2", "Hall,Hill,3,0,0,0,1", "Ash,Dock,2,0,0,0,1", "calm, flood,Quay")
}

test "each scenario is printed, and then the summary" with scenarios {
  stdout = """
    == calm ==
    Closed roads: none

    Placed
      Ash goes to Hall
        beds: 2 standard; 1 pet
        route: Dock -[Quay]-> Hill (2 km)

    Capacity left  standard  accessible  powered  accessible+powered    pets
      Hall           1 of 3      0 of 0   0 of 0              0 of 0  0 of 1

    == flood ==
    Closed roads: Quay

    Not placed
      Ash (needs 2 standard; 1 pet) is cut off: no open roads lead from Dock to a shelter

    Capacity left  standard  accessible  powered  accessible+powered    pets
      Hall           3 of 3      0 of 0   0 of 0              0 of 0  1 of 1

    == Summary ==
    Households (people)  placed  turned away  cut off
      calm                1 (2)        0 (0)    0 (0)
      flood               0 (0)        0 (0)    1 (2)

    """

  expect_output(one_household(), stdout)
}

test "a mistake in a file is reported by line, and no plan is printed" with scenarios {
  with_files(one_household(), () => {
    write_file("typo", "scenario,closed_road\ncalm,\nflood,Key\n")
    expect run_command("r s h typo")
      == CommandResult { exit_code: 1, stderr: "shelters: typo: line 3: there's no road \"Key\"\n" }
    expect run_command("c s h c").stderr.starts_with("shelters: c: line 1: there's no column")
    expect run_command("r s typo c").stderr.starts_with("shelters: typo: line 1: there's no column")
    expect run_command("r h s c").stderr.starts_with("shelters: h: line 1: there's no column")
  })
}

test "a missing file or operand exits with 2" with scenarios {
  with_files(one_household(), () => {
    expect run_command("r s none c")
      == CommandResult { exit_code: 2, stderr: "shelters: none: no such file or folder\n" }
    expect run_command("r s h").exit_code == 2
    expect run_command("--help").stdout.contains("scenario,closed_road")
  })
}

test "any region's files print its plans and their summary" (seed: u64) with scenarios {
  region = drawn.region_for_files(seed)
  plans = region.scenarios.map(scenario => plan.make(region, scenario))
  with_files(from_region(region), () => {
    run = run_command("r s h c")
    expect run.exit_code == 0 and run.stderr == ""

    var printed = Reader(region, run.stdout)
    for at, scenario in region.scenarios { printed.expect_plan(scenario, plans[at]) }
    printed.expect_summary(plans)
    expect printed.is_done()
  })
}

test "like households don't pass each other on the road" with scenarios {
  stdout = """
    == calm ==
    Closed roads: none

    Placed
      Abara goes to School
        beds: 2 standard
        route: Mill -[WestRoad]-> West (4 km)
      Brandt goes to Hall
        beds: 2 standard
        route: already at East

    Capacity left  standard  accessible  powered  accessible+powered    pets
      School         0 of 2      0 of 0   0 of 0              0 of 0  0 of 0
      Hall           0 of 2      0 of 0   0 of 0              0 of 0  0 of 0

    == Summary ==
    Households (people)  placed  turned away  cut off
      calm                2 (4)        0 (0)    0 (0)

    """

  files = from_words(
    roads: "WestRoad,West,Mill,4.0 EastRoad,Mill,East,3.0",
    shelters: "School,West,2,0,0,0,0 Hall,East,2,0,0,0,0",
    households: "Abara,Mill,2,0,0,0,0 Brandt,East,2,0,0,0,0",
    scenarios: "calm,",
  )

  expect_output(files, stdout)
}

test "a swap goes by the roads that each scenario leaves open" with scenarios {
  stdout = """
    == calm ==
    Closed roads: none

    Placed
      Chen goes to Hall
        beds: 1 standard, 1 powered; 1 pet
        route: Mill -[EastRoad]-> East (3 km)
      Dufour goes to School
        beds: 1 standard, 1 powered; 1 pet
        route: Farm -[Ford]-> West (1.5 km)

    Capacity left  standard  accessible  powered  accessible+powered    pets
      School         0 of 1      0 of 0   0 of 1              0 of 0  0 of 1
      Hall           0 of 1      0 of 0   0 of 1              0 of 0  0 of 1

    == flood ==
    Closed roads: Ford

    Placed
      Chen goes to School
        beds: 1 standard, 1 powered; 1 pet
        route: Mill -[WestRoad]-> West (4 km)
      Dufour goes to Hall
        beds: 1 standard, 1 powered; 1 pet
        route: Farm -[FarmLane]-> East (1 km)

    Capacity left  standard  accessible  powered  accessible+powered    pets
      School         0 of 1      0 of 0   0 of 1              0 of 0  0 of 1
      Hall           0 of 1      0 of 0   0 of 1              0 of 0  0 of 1

    == Summary ==
    Households (people)  placed  turned away  cut off
      calm                2 (4)        0 (0)    0 (0)
      flood               2 (4)        0 (0)    0 (0)

    """

  files = from_words(
    roads: "WestRoad,West,Mill,4.0 EastRoad,Mill,East,3.0 FarmLane,Farm,East,1.0 Ford,Farm,West,1.5",
    shelters: "School,West,1,0,1,0,1 Hall,East,1,0,1,0,1",
    households: "Chen,Mill,1,0,1,0,1 Dufour,Farm,1,0,1,0,1",
    scenarios: "calm, flood,Ford",
  )

  expect_output(files, stdout)
}

test "after a swap, a household still goes to a nearer shelter with room" with scenarios {
  stdout = """
    == calm ==
    Closed roads: none

    Placed
      Abara goes to Church
        beds: 2 standard
        route: Mill -[NorthRoad]-> North (3.5 km)
      Brandt goes to Hall
        beds: 2 standard
        route: already at East

    Capacity left  standard  accessible  powered  accessible+powered    pets
      School         2 of 2      0 of 0   0 of 0              0 of 0  0 of 0
      Hall           0 of 2      0 of 0   0 of 0              0 of 0  0 of 0
      Church         0 of 2      0 of 0   0 of 0              0 of 0  0 of 0

    == Summary ==
    Households (people)  placed  turned away  cut off
      calm                2 (4)        0 (0)    0 (0)

    """

  files = from_words(
    roads: "WestRoad,West,Mill,4.0 EastRoad,Mill,East,3.0 NorthRoad,Mill,North,3.5 Bypass,East,West,5.0",
    shelters: "School,West,2,0,0,0,0 Hall,East,2,0,0,0,0 Church,North,2,0,0,0,0",
    households: "Abara,Mill,2,0,0,0,0 Brandt,East,2,0,0,0,0",
    scenarios: "calm,",
  )

  expect_output(files, stdout)
}

test "a swap that saves nothing isn't made, and living near a shelter wins no place"
    with scenarios {
  stdout = """
    == calm ==
    Closed roads: none

    Placed
      Abara goes to Hall
        beds: 2 standard
        route: Farm -[FarmLane]-> Mill -[EastRoad]-> East (5 km)
      Brandt goes to School
        beds: 2 standard
        route: Mill -[WestRoad]-> West (4 km)

    Not placed
      Evans (needs 2 standard) fits no shelter that it can reach
        School lacks beds (2 needed, 0 of 2 left)
        Hall lacks beds (2 needed, 0 of 2 left)

    Capacity left  standard  accessible  powered  accessible+powered    pets
      School         0 of 2      0 of 0   0 of 0              0 of 0  0 of 0
      Hall           0 of 2      0 of 0   0 of 0              0 of 0  0 of 0

    == Summary ==
    Households (people)  placed  turned away  cut off
      calm                2 (4)        1 (2)    0 (0)

    """

  files = from_words(
    roads: "WestRoad,West,Mill,4.0 EastRoad,Mill,East,3.0 FarmLane,Farm,Mill,2.0",
    shelters: "School,West,2,0,0,0,0 Hall,East,2,0,0,0,0",
    households: "Abara,Farm,2,0,0,0,0 Brandt,Mill,2,0,0,0,0 Evans,East,2,0,0,0,0",
    scenarios: "calm,",
  )

  expect_output(files, stdout)
}

test "one swap can lead to another" with scenarios {
  stdout = """
    == calm ==
    Closed roads: none

    Placed
      Abara goes to Depot
        beds: 1 standard
        route: Mill -[R4]-> D (4 km)
      Brandt goes to Hall
        beds: 1 standard
        route: already at A
      Chen goes to School
        beds: 1 standard
        route: already at B
      Dufour goes to Church
        beds: 1 standard
        route: already at C

    Capacity left  standard  accessible  powered  accessible+powered    pets
      Hall           0 of 1      0 of 0   0 of 0              0 of 0  0 of 0
      School         0 of 1      0 of 0   0 of 0              0 of 0  0 of 0
      Church         0 of 1      0 of 0   0 of 0              0 of 0  0 of 0
      Depot          0 of 1      0 of 0   0 of 0              0 of 0  0 of 0

    == Summary ==
    Households (people)  placed  turned away  cut off
      calm                4 (4)        0 (0)    0 (0)

    """

  files = from_words(
    roads: "R1,Mill,A,1.0 R2,A,B,2.0 R3,B,C,3.0 R4,Mill,D,4.0",
    shelters: "Hall,A,1,0,0,0,0 School,B,1,0,0,0,0 Church,C,1,0,0,0,0 Depot,D,1,0,0,0,0",
    households: "Abara,Mill,1,0,0,0,0 Brandt,A,1,0,0,0,0 Chen,B,1,0,0,0,0 Dufour,C,1,0,0,0,0",
    scenarios: "calm,",
  )

  expect_output(files, stdout)
}

test "the note names those that it counts, with needs first and then by the file" with scenarios {
  // In each of two towns, nine halls have three beds each, and eleven couples want them.
  var roads = "", shelters = "", households = "", placed = "", not_placed = "", left = ""
  for (town, kind) in [("N", "standard"), ("S", "accessible")] {
    (hall, couple) = if town == "N" { ("3,0", "2,0") } else { ("0,3", "0,2") }
    beds = if town == "N" { "beds" } else { "accessible beds" }
    row = if town == "N" { "1 of 3      0 of 0" } else { "0 of 0      1 of 3" }
    for n in 1..=9 {
      if n < 9 { roads.add("{town}Road{n},{town}{n},{town}{n + 1},1.0 ") }
      shelters.add("{town}Hall{n},{town}{n},{hall},0,0,0 ")
      households.add("{town}Home{n},{town}{n},{couple},0,0,0 ")
      placed.add("  {town}Home{n} goes to {town}Hall{n}\n")
      placed.add("    beds: 2 {kind}\n    route: already at {town}{n}\n")
      left.add("  {town}Hall{n}         {row}   0 of 0              0 of 0  0 of 0\n")
    }

    for n in 10..=11 {
      households.add("{town}Home{n},{town}{n - 9},{couple},0,0,0 ")
      not_placed.add("  {town}Home{n} (needs 2 {kind}) fits no shelter that it can reach\n")
      for at in 1..=9 {
        not_placed.add("    {town}Hall{at} lacks {beds} (2 needed, 1 of 3 left)\n")
      }
    }
  }

  // No search could help Vega, so the note leaves Vega out.
  households.add("Vega,S1,0,0,1,0,0")
  not_placed.add("  Vega (needs 1 powered) fits no shelter that it can reach\n")
  for at in 1..=9 {
    not_placed.add("    SHall{at} lacks powered beds (1 needed, it has none)\n")
  }

  stdout = """
    == calm ==
    Closed roads: none

    Placed
    {placed}
    Not placed
    {not_placed}
    Note: not every way of moving households between shelters was tried, so more might fit.
    That affects 4 of the unplaced households, 2 with special needs.
      SHome10 (needs 2 accessible)
      SHome11 (needs 2 accessible)
      NHome10 (needs 2 standard)
      NHome11 (needs 2 standard)

    Capacity left  standard  accessible  powered  accessible+powered    pets
    {left}
    == Summary ==
    Households (people)   placed  turned away  cut off
      calm               18 (36)        5 (9)    0 (0)

    """

  expect_output(from_words(roads, shelters, households, "calm,"), stdout)
}

test "one list serves every scenario, and those cut off stay unplaced" with scenarios {
  stdout = """
    == Without supplies ==
    Households (people)  placed  turned away  cut off
      open                2 (6)        1 (2)    0 (0)
      flood               1 (4)        2 (4)    0 (0)
      surge               2 (6)        0 (0)    1 (2)

    == Supplies ==
    To add    standard  accessible  powered  accessible+powered  pets
      School         0           0        0                   0     1
      Hall           0           0        0                   1     0
    Total            0           0        0                   1     1

    == With supplies ==
    Households (people)  placed  turned away  cut off
      open                3 (8)        0 (0)    0 (0)
      flood               3 (8)        0 (0)    0 (0)
      surge               2 (6)        0 (0)    1 (2)

    == Still not placed: surge ==
      Dufour (needs 2 standard; 1 pet) is cut off: no open roads lead from Island to a shelter

    """

  files = from_words(
    roads: "Quay,Harbor,Town,1.0 High,Town,Hill,2.0 Bridge,Town,East,1.5 Causeway,Harbor,Island,2.0",
    shelters: "School,Hill,8,1,0,1,1 Hall,East,4,1,1,0,0",
    households: "Abara,Harbor,4,0,0,0,1 Chen,East,1,0,0,1,0 Dufour,Island,2,0,0,0,1",
    scenarios: "open, flood,Bridge surge,Causeway",
  )

  expect_output(files, stdout, options: "--supplies")
}

test "those with needs are served first, and then the others" with scenarios {
  stdout = """
    == Without supplies ==
    Households (people)  placed  turned away  cut off
      flood               2 (2)        2 (2)    0 (0)

    == Supplies ==
    To add    standard  accessible  powered  accessible+powered  pets
      Clinic         0           1        0                   0     1
      Hall           1           0        0                   0     1
    Total            1           1        0                   0     2

    == With supplies ==
    Households (people)  placed  turned away  cut off
      flood               4 (4)        0 (0)    0 (0)

    """

  files = from_words(
    roads: "Bridge,West,East,1.0",
    shelters: "Clinic,West,0,0,0,1,0 Hall,East,0,1,0,0,0",
    households: "Chen,West,0,0,0,1,1 Farouk,West,0,1,0,0,0 Brandt,East,0,1,0,0,1 Lund,East,1,0,0,0,0",
    scenarios: "flood,Bridge",
  )

  expect_output(files, stdout, options: "--supplies")
}

test "the smallest addition wins, and then the nearest shelter and the file" with scenarios {
  stdout = """
    == Without supplies ==
    Households (people)  placed  turned away  cut off
      open                0 (0)        2 (5)    0 (0)

    == Supplies ==
    To add    standard  accessible  powered  accessible+powered  pets
      Barn           0           0        0                   0     1
      Chapel         2           0        0                   0     1
    Total            2           0        0                   0     2

    == With supplies ==
    Households (people)  placed  turned away  cut off
      open                2 (5)        0 (0)    0 (0)

    """

  files = from_words(
    roads: "Long,Mill,Moor,9.0 Left,Mill,West,4.0 Right,Mill,East,4.0",
    shelters: "Barn,Moor,3,0,0,0,0 Chapel,West,0,0,0,0,0 Hall,East,0,0,0,0,0",
    households: "Dufour,Mill,2,0,0,0,1 Abara,Mill,3,0,0,0,1",
    scenarios: "open,",
  )

  expect_output(files, stdout, options: "--supplies")
}

test "the scenario that turns away the most people is served first" with scenarios {
  stdout = """
    == Without supplies ==
    Households (people)  placed  turned away  cut off
      open                1 (3)        1 (1)    0 (0)
      flood               1 (1)        1 (3)    0 (0)

    == Supplies ==
    To add  standard  accessible  powered  accessible+powered  pets
      Hall         3           0        0                   0     0
    Total          3           0        0                   0     0

    == With supplies ==
    Households (people)  placed  turned away  cut off
      open                2 (4)        0 (0)    0 (0)
      flood               2 (4)        0 (0)    0 (0)

    """

  files = from_words(
    roads: "Bridge,West,East,1.0",
    shelters: "Chapel,West,3,0,0,0,0 Hall,East,0,0,0,0,0",
    households: "Lund,West,1,0,0,0,0 Abara,East,3,0,0,0,0",
    scenarios: "open, flood,Bridge",
  )

  expect_output(files, stdout, options: "--supplies")
}

test "no shelter gets more beds than its limit" with scenarios {
  stdout = """
    == Without supplies ==
    Households (people)  placed  turned away  cut off
      open                2 (3)        2 (2)    0 (0)
      flood               2 (3)        2 (2)    0 (0)

    == Supplies ==
    To add  standard  accessible  powered  accessible+powered  pets
      Hall         0           0        1                   0     0
    Total          0           0        1                   0     0

    == With supplies ==
    Households (people)  placed  turned away  cut off
      open                3 (4)        1 (1)    0 (0)
      flood               3 (4)        1 (1)    0 (0)

    == Still not placed: open ==
      Moss (needs 1 standard) fits no shelter that it can reach
        School lacks beds (1 needed, 0 of 1 left)
        Hall lacks beds (1 needed, 0 of 3 left)

    == Still not placed: flood ==
      Moss (needs 1 standard) fits no shelter that it can reach
        School lacks beds (1 needed, 0 of 1 left)

    """

  files = from_words(
    roads: "Bridge,Hill,East,1.0",
    shelters: "School,Hill,0,0,1,0,0,0 Hall,East,2,0,0,0,0,1",
    households: "Abara,East,2,0,0,0,0 Lund,Hill,1,0,0,0,0 Moss,Hill,1,0,0,0,0 Ekwueme,East,0,0,1,0,0",
    scenarios: "open, flood,Bridge",
    more_headings: limit_heading,
  )

  expect_output(files, stdout, options: "--supplies")
}

test "where space runs out, supplies may cost a household its place" with scenarios {
  stdout = """
    == Without supplies ==
    Households (people)  placed  turned away  cut off
      open                1 (2)        1 (3)    0 (0)

    == Supplies ==
    To add  standard  accessible  powered  accessible+powered  pets
      Hall         0           0        0                   1     2
    Total          0           0        0                   1     2

    == With supplies ==
    Households (people)  placed  turned away  cut off
      open                1 (3)        1 (2)    0 (0)

    == Still not placed: open ==
      Abara (needs 2 standard) fits no shelter that it can reach
        Hall lacks beds (2 needed, 1 of 4 left)

    """

  files = from_words(
    roads: "Lane,Mill,East,1.0",
    shelters: "Hall,East,3,0,0,0,0,1",
    households: "Abara,East,2,0,0,0,0 Chen,Mill,2,0,0,1,2",
    scenarios: "open,",
    more_headings: limit_heading,
  )

  expect_output(files, stdout, options: "--supplies")
}

test "supplies serve more scenarios than are planned at once, each in its own row" with scenarios {
  // Each scenario leaves one road open, and only the odd ones lead to a bed.
  var roads = "", shelters = "", closures = "", rows = ""
  for open in 1..=9 {
    roads.add(" R{open},Home,P{open},1")
    shelters.add(" S{open},P{open},{open % 2},0,0,0,0")
    for road in 1..=9 {
      if road != open { closures.add(" only{open},R{road}") }
    }

    (placed, away) = (open % 2, 1 - open % 2)
    rows.add("  only{open}               {placed} ({placed})        {away} ({away})    0 (0)\n")
  }

  with_files(from_words(roads, shelters, "Ash,Home,1,0,0,0,0", closures), () => {
    report = run_command("--supplies r s h c").stdout
    expect report.contains("cut off\n{rows}\n== Supplies ==")
    expect report.contains("Total          4 ") and not report.contains("Still not placed")
  })
}

test "there's nothing to add if nobody is turned away" with scenarios {
  stdout = """
    == Without supplies ==
    Households (people)  placed  turned away  cut off
      surge               0 (0)        0 (0)    1 (2)
      open                1 (2)        0 (0)    0 (0)

    == Supplies ==
    Nothing to add

    == With supplies ==
    Households (people)  placed  turned away  cut off
      surge               0 (0)        0 (0)    1 (2)
      open                1 (2)        0 (0)    0 (0)

    == Still not placed: surge ==
      Dufour (needs 2 standard; 1 pet) is cut off: no open roads lead from Island to a shelter

    """

  files = from_words(
    roads: "Causeway,Harbor,Island,2.0",
    shelters: "Hall,Harbor,2,0,0,0,1",
    households: "Dufour,Island,2,0,0,0,1",
    scenarios: "surge,Causeway open,",
  )

  expect_output(files, stdout, options: "--supplies")
}

test "an empty limit is refused, but only with --supplies" with scenarios {
  files = from_words(
    roads: "Lane,Mill,East,1.0",
    shelters: "Hall,East,3,0,0,0,0,",
    households: "Abara,East,2,0,0,0,0 Chen,Mill,2,0,0,1,2",
    scenarios: "open,",
    more_headings: limit_heading,
  )

  with_files(files, () => {
    message = `"max_extra_beds" must be a whole number from 0 to 4294967295, not ""`
    expect run_command("--supplies r s h c")
      == CommandResult { exit_code: 1, stderr: "shelters: s: line 2: {message}\n" }
    expect run_command("r s h c").exit_code == 0
  })
}

const harbor_roads = "High,Harbor,Hill,2.0 Bridge,Harbor,East,1.0 Causeway,Harbor,Island,3.0"

test "standard beds are rounded up to a whole pack" with scenarios {
  stdout = """
    == Without supplies ==
    Households (people)  placed  turned away  cut off
      calm                1 (4)        1 (3)    0 (0)

    == Supplies ==
    To add    standard  accessible  powered  accessible+powered  pets
      School        10           0        0                   0     0
    Total           10           0        0                   0     0

    == With supplies ==
    Households (people)  placed  turned away  cut off
      calm                2 (7)        0 (0)    0 (0)

    """

  files = from_words(
    roads: harbor_roads,
    shelters: "School,Hill,4,0,0,0,0",
    households: "Abara,Harbor,4,0,0,0,0 Brandt,Harbor,3,0,0,0,0",
    scenarios: "calm,",
  )

  expect_output(files, stdout, options: "--supplies --pack 10")
}

test "a count that's whole packs already stays as it is" with scenarios {
  stdout = """
    == Without supplies ==
    Households (people)  placed  turned away  cut off
      calm                1 (4)        1 (3)    0 (0)

    == Supplies ==
    To add    standard  accessible  powered  accessible+powered  pets
      School         3           0        0                   0     0
    Total            3           0        0                   0     0

    == With supplies ==
    Households (people)  placed  turned away  cut off
      calm                2 (7)        0 (0)    0 (0)

    """

  files = from_words(
    roads: harbor_roads,
    shelters: "School,Hill,4,0,0,0,0",
    households: "Abara,Harbor,4,0,0,0,0 Brandt,Harbor,3,0,0,0,0",
    scenarios: "calm,",
  )

  expect_output(files, stdout, options: "--supplies --pack 3")
}

test "the total adds up the rounded rows" with scenarios {
  stdout = """
    == Without supplies ==
    Households (people)  placed  turned away  cut off
      flood               1 (2)       3 (11)    0 (0)

    == Supplies ==
    To add    standard  accessible  powered  accessible+powered  pets
      School        10           0        0                   0     0
      Hall           5           0        0                   0     0
    Total           15           0        0                   0     0

    == With supplies ==
    Households (people)  placed  turned away  cut off
      flood              4 (13)        0 (0)    0 (0)

    """

  files = from_words(
    roads: harbor_roads,
    shelters: "School,Hill,2,0,0,0,0 Hall,East,2,0,0,0,0 Chapel,Island,2,0,0,0,0",
    households: "Abara,Harbor,4,0,0,0,0 Brandt,Hill,4,0,0,0,0 Chen,East,3,0,0,0,0 Dufour,Island,2,0,0,0,0",
    scenarios: "flood,Bridge flood,Causeway",
  )

  expect_output(files, stdout, options: "--supplies --pack 5")
}

test "one shelter's spare cots don't reduce another's order" with scenarios {
  stdout = """
    == Without supplies ==
    Households (people)  placed  turned away  cut off
      calm                2 (8)        2 (3)    0 (0)

    == Supplies ==
    To add    standard  accessible  powered  accessible+powered  pets
      School         4           0        0                   0     0
      Hall           4           0        0                   0     0
    Total            8           0        0                   0     0

    == With supplies ==
    Households (people)  placed  turned away  cut off
      calm               4 (11)        0 (0)    0 (0)

    """

  files = from_words(
    roads: harbor_roads,
    shelters: "School,Hill,4,0,0,0,0 Hall,East,4,0,0,0,0",
    households: "Abara,Hill,4,0,0,0,0 Brandt,East,4,0,0,0,0 Chen,Hill,2,0,0,0,0 Dufour,East,1,0,0,0,0",
    scenarios: "calm,",
  )

  expect_output(files, stdout, options: "--supplies --pack 4")
}

test "special beds and pet spaces aren't rounded" with scenarios {
  stdout = """
    == Without supplies ==
    Households (people)  placed  turned away  cut off
      storm               0 (0)        2 (6)    1 (2)

    == Supplies ==
    To add    standard  accessible  powered  accessible+powered  pets
      School         6           1        0                   1     3
      Hall           0           0        1                   0     0
    Total            6           1        1                   1     3

    == With supplies ==
    Households (people)  placed  turned away  cut off
      storm               2 (6)        0 (0)    1 (2)

    == Still not placed: storm ==
      Dufour (needs 2 standard) is cut off: no open roads lead from Island to a shelter

    """

  files = from_words(
    roads: harbor_roads,
    shelters: "School,Hill,0,0,0,0,0 Hall,East,1,0,0,0,0",
    households: "Abara,Harbor,2,1,0,1,3 Chen,East,1,0,1,0,0 Dufour,Island,2,0,0,0,0",
    scenarios: "storm,Bridge storm,Causeway",
  )

  expect_output(files, stdout, options: "--supplies --pack 6")
}

test "no pack is ordered if nothing is needed" with scenarios {
  stdout = """
    == Without supplies ==
    Households (people)  placed  turned away  cut off
      calm                2 (7)        0 (0)    0 (0)

    == Supplies ==
    Nothing to add

    == With supplies ==
    Households (people)  placed  turned away  cut off
      calm                2 (7)        0 (0)    0 (0)

    """

  files = from_words(
    roads: harbor_roads,
    shelters: "School,Hill,7,0,0,0,0",
    households: "Abara,Harbor,4,0,0,0,0 Brandt,Harbor,3,0,0,0,0",
    scenarios: "calm,",
  )

  expect_output(files, stdout, options: "--supplies --pack 1000")
}

test "a pack doesn't take a shelter past its limit" with scenarios {
  stdout = """
    == Without supplies ==
    Households (people)  placed  turned away  cut off
      calm                1 (4)        1 (4)    0 (0)

    == Supplies ==
    To add    standard  accessible  powered  accessible+powered  pets
      School         6           1        0                   0     0
    Total            6           1        0                   0     0

    == With supplies ==
    Households (people)  placed  turned away  cut off
      calm                2 (8)        0 (0)    0 (0)

    """

  files = from_words(
    roads: harbor_roads,
    shelters: "School,Hill,4,0,0,0,0,7",
    households: "Abara,Harbor,4,0,0,0,0 Brandt,Harbor,3,1,0,0,0",
    scenarios: "calm,",
    more_headings: limit_heading,
  )

  expect_output(files, stdout, options: "--supplies --pack 10")
}

test "a list that no file could hold is still printed" with scenarios {
  files = from_words(
    "Lane,Mill,East,1.0",
    "Hall,East,0,0,0,0,0",
    "Abara,Mill,4294967295,0,0,0,0",
    "open,",
  )
  with_files(files, () => {
    run = run_command("--supplies --pack 1000 r s h c")
    expect run.exit_code == 0 and run.stdout.contains("\n  Hall  4294968000 ")
  })
}

test "a pack that isn't from 1 to 1,000, or has no --supplies, exits with 2" with scenarios {
  options = each(
    "--supplies --pack 0",
    "--supplies --pack 1001",
    "--supplies --pack -1",
    "--supplies --pack 2.5",
    "--supplies --pack ten",
    "--supplies --pack=",
    "--supplies --pack",
    "--pack 10",
    "--pack 1",
  )

  with_files(one_household(), () => {
    run = run_command("r s h c {options}")
    expect run.exit_code == 2 and run.stdout == "" and run.stderr.contains("--pack")
  })
}

test "the help explains --pack" with scenarios {
  with_files(one_household(), () => { expect run_command("--help").stdout.contains("--pack N") })
}

test "packs of 1 change nothing" (seed: u64) with scenarios {
  set_time_limit(120s)
  with_files(from_region(drawn.for_supplies(drawn.region_for_files(seed), seed)), () => {
    expect run_command("--supplies --pack 1 r s h c") == run_command("--supplies r s h c")
  })
}

// Returns the text between two marks, or none if the first isn't there.
fn between(text: Str, start: Str, end: Str) -> Text? {
  (try text.cut_text(start).1).cut_text(end).0
}

fn summary_of(plans: Str) -> Text {
  plans.cut_text("== Summary ==\n").1 else panic("plans end with a summary")
}

test "adding the list to the shelters file gives what the report shows" (seed: u64) with scenarios {
  set_time_limit(120s)
  region = drawn.for_supplies(drawn.region_for_files(seed), seed)
  options = each("--supplies", "--supplies --pack 3")
  with_files(from_region(region), () => {
    before = run_command("r s h c").stdout
    run = run_command("{options} r s h c")
    table_text = between(run.stdout, "\n\n", "\n== With supplies ==") else panic("there's no list")

    var supplied = copy region, printed = Reader(region, table_text)
    for at, extra in printed.supplies() {
      edit shelter = supplied.shelters[at]
      shelter.capacity = model.sum(shelter.capacity, extra)
      if shelter.max_extra_beds is some(limit) { expect extra.total() <= limit }
    }

    expect printed.is_done()
    write_file("s", from_region(supplied).shelters)
    after = run_command("r s h c").stdout
    var stdout = "== Without supplies ==\n{summary_of(before)}\n{table_text}\n"
    stdout.add("== With supplies ==\n{summary_of(after)}")
    for Scenario { name, .. } in region.scenarios {
      one_plan = between(after, "== {name} ==", "\nCapacity left") else panic("a plan is missing")
      if one_plan.cut_text("\nNot placed\n").1 is some(entries) {
        stdout.add("\n== Still not placed: {name} ==\n{entries}")
      }
    }

    expect run == CommandResult { stdout }
  })
}

// Ash lives at Home, and three roads lead from there to Hall.
fn three_roads() -> Files {
  roads = "Lane,Home,Hill,1 Ford,Home,Hill,2 Quay,Home,Hill,3"
  from_words(roads, "Hall,Hill,4,0,0,0,0", "Ash,Home,1,0,0,0,0", "calm,")
}

const joined_rows = "a quote mark may have joined rows, since this one runs over several lines"

test "ditto marks don't leave a closed road open" with scenarios {
  closures = """
    scenario,closed_road,why
    flood,Quay,under water
    flood,Ford,"
    flood,Lane,"
    """

  expect_refusal(Files { ..three_roads(), scenarios: closures }, "c: line 3: {joined_rows}")
}

test "ditto marks don't drop a household" with scenarios {
  households = """
    household,note,place,standard,accessible,powered,both,pets
    Ash,phoned,Home,1,0,0,0,0
    Birch,",Home,1,0,0,0,0
    Cole,",Home,2,0,0,0,0
    """

  expect_refusal(Files { ..three_roads(), households }, "h: line 3: {joined_rows}")
}

test "a second column of closed roads isn't left open" with scenarios {
  expect_refusal(
    Files { ..three_roads(), scenarios: "scenario,closed_road,closed_road_2\nflood,Lane,Ford" },
    `c: line 1: "closed_road_2" wouldn't be read; each closed road needs its own row`,
  )
}

test "a limit holds when its heading is written with spaces" with scenarios {
  stdout = """
    == Without supplies ==
    Households (people)  placed  turned away  cut off
      calm                0 (0)        1 (1)    0 (0)

    == Supplies ==
    To add   standard  accessible  powered  accessible+powered  pets
      Annex         1           0        0                   0     0
    Total           1           0        0                   0     0

    == With supplies ==
    Households (people)  placed  turned away  cut off
      calm                1 (1)        0 (0)    0 (0)

    """

  files = from_words(
    roads: "Lane,Home,Hill,1 Ford,Home,Hill,2 Quay,Home,Hill,3",
    shelters: "Hall,Home,0,0,0,0,0,0 Annex,Hill,0,0,0,0,0,1",
    households: "Ash,Home,1,0,0,0,0",
    scenarios: "calm,",
    more_headings: ",Max extra beds",
  )

  expect_output(files, stdout, options: "--supplies")
}

test "addresses, commas and headings as people write them are read" with scenarios {
  stdout = """
    == flood ==
    Closed roads: Lane

    Placed
      Ash goes to Hall
        beds: 1 standard
        route: Home -[Ford]-> Hill (2 km)
      Birch goes to Hall
        beds: 2 standard
        route: Home -[Ford]-> Hill (2 km)

    Capacity left  standard  accessible  powered  accessible+powered    pets
      Hall           1 of 4      0 of 0   0 of 0              0 of 0  0 of 0

    == Summary ==
    Households (people)  placed  turned away  cut off
      flood               2 (3)        0 (0)    0 (0)

    """

  households = """
    household,address,place,standard,accessible,powered,both,pets
    Ash,"Flat 2, 1 Mill Row
    Home, North County",Home,1,0,0,0,0
    Birch,,Home,2,0,0,0,0
    """

  closures = """
    Scenario,Closed road,why
    flood,Lane,"mud, rocks, trees, water"
    """

  expect_output(Files { ..three_roads(), households, scenarios: closures }, stdout)
}

test "Turkish names match in capitals" with scenarios {
  stdout = """
    == Fırtına ==
    Closed roads: Lane, Ford

    Placed
      Ash goes to Hall
        beds: 1 standard
        route: Home -[Quay]-> İzmir -[Ridge]-> Kadıköy -[Pass]-> Hill (6 km)

    Capacity left  standard  accessible  powered  accessible+powered    pets
      Hall           3 of 4      0 of 0   0 of 0              0 of 0  0 of 0

    == Summary ==
    Households (people)  placed  turned away  cut off
      Fırtına             1 (1)        0 (0)    0 (0)

    """

  files = from_words(
    roads: "Lane,Home,Hill,1 Ford,Home,Hill,2 Quay,Home,İzmir,1 Ridge,İZMİR,Kadıköy,2 Pass,KADIKÖY,Hill,3",
    shelters: "Hall,Hill,4,0,0,0,0",
    households: "Ash,Home,1,0,0,0,0",
    scenarios: "Fırtına,Lane FIRTINA,Ford",
  )

  expect_output(files, stdout)
}

test "apostrophes and hyphens that look the same match, but accents don't" with scenarios {
  stdout = """
    == calm ==
    Closed roads: none

    Placed
      Ash goes to Hall
        beds: 1 standard
        route: Home -[Lane]-> St John's -[Ford]-> Mid-Town -[Quay]-> Hill (6 km)

    Capacity left  standard  accessible  powered  accessible+powered    pets
      Hall           3 of 4      0 of 0   0 of 0              0 of 0  0 of 0

    == Summary ==
    Households (people)  placed  turned away  cut off
      calm                1 (1)        0 (0)    0 (0)

    """

  roads = """
    road,from,to,km
    Lane,Home,St John's,1
    Ford,St John’s,Mid-Town,2
    Quay,Mid\u{2011}Town,Hill,3
    Ridge,Home,Pena,1
    Pass,Peña,Hill,1
    """

  expect_output(Files { ..three_roads(), roads }, stdout)
}

test "a household that only differs by its apostrophe is listed twice" with scenarios {
  households = "O'Neil,Home,1,0,0,0,0 O’Neil,Home,1,0,0,0,0"
  files = from_words("Lane,Home,Hill,1", "Hall,Hill,4,0,0,0,0", households, "calm,")
  expect_refusal(files, `h: line 3: household "O’Neil" is listed twice`)
}
