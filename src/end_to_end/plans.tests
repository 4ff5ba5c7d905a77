// The plans and the summary that a plain run prints.

import server/scenarios { run_command }
import ../csv_files { from_region, from_words }
import ../drawn
import ../main { expect_output, one_household, with_files }
import ../plan
import ../reader { Reader }

test "each scenario is printed, and then the summary" with scenarios {
  stdout = """
    == calm ==
    Closed roads: none

    Placed
      Ash goes to Hall
        beds: 2 standard; 1 pet
        route: Dock -[Quay]-> Hill (2 km)

    Capacity left  standard  accessible  powered  accessible+powered    pets
      Hall           1 of 3      0 of 0   0 of 0              0 of 0  0 of 1

    == flood ==
    Closed roads: Quay

    Not placed
      Ash (needs 2 standard; 1 pet) is cut off: no open roads lead from Dock to a shelter

    Capacity left  standard  accessible  powered  accessible+powered    pets
      Hall           3 of 3      0 of 0   0 of 0              0 of 0  1 of 1

    == Summary ==
    Households (people)  placed  turned away  cut off
      calm                1 (2)        0 (0)    0 (0)
      flood               0 (0)        0 (0)    1 (2)

    """

  expect_output(one_household(), stdout)
}

test "a better bed than someone needs is named with the one that it replaces" with scenarios {
  stdout = """
    == calm ==
    Closed roads: none

    Placed
      Abara goes to Hall
        beds: 1 standard, 1 powered in place of standard, 1 accessible+powered in place of standard
        route: Home -[Lane]-> Hill (1.25 km)
      Brandt goes to Hall
        beds: 1 accessible, 1 accessible+powered in place of accessible
        route: Home -[Lane]-> Hill (1.25 km)

    Capacity left  standard  accessible  powered  accessible+powered    pets
      Hall           0 of 1      0 of 1   0 of 1              0 of 2  0 of 0

    == Summary ==
    Households (people)  placed  turned away  cut off
      calm                2 (5)        0 (0)    0 (0)

    """

  files = from_words(
    roads: "Lane,Home,Hill,1.25",
    shelters: "Hall,Hill,1,1,1,2,0",
    households: "Abara,Home,3,0,0,0,0 Brandt,Home,0,2,0,0,0",
    scenarios: "calm,",
  )

  expect_output(files, stdout)
}

test "a household moves to make room, and a reason names each lack" with scenarios {
  stdout = """
    == calm ==
    Closed roads: none

    Placed
      Abara goes to Annex
        beds: 1 accessible
        route: Home -[Ford]-> East (2 km)
      Brandt goes to Hall
        beds: 1 accessible; 1 pet
        route: Home -[Lane]-> Hill (1 km)

    Not placed
      Chen (needs 1 powered; 1 pet) fits no shelter that it can reach
        Hall lacks powered beds (1 needed, it has none) and pet spaces (1 needed, 0 of 1 left)
        Annex lacks powered beds (1 needed, it has none) and pet spaces (1 needed, it has none)

    Capacity left  standard  accessible  powered  accessible+powered    pets
      Hall           0 of 0      0 of 1   0 of 0              0 of 0  0 of 1
      Annex          0 of 0      0 of 1   0 of 0              0 of 0  0 of 0

    == Summary ==
    Households (people)  placed  turned away  cut off
      calm                2 (2)        1 (1)    0 (0)

    """

  files = from_words(
    roads: "Lane,Home,Hill,1 Ford,Home,East,2",
    shelters: "Hall,Hill,0,1,0,0,1 Annex,East,0,1,0,0,0",
    households: "Abara,Home,0,1,0,0,0 Brandt,Home,0,1,0,0,1 Chen,Home,0,0,1,0,1",
    scenarios: "calm,",
  )

  expect_output(files, stdout)
}

test "the note names those that it counts, with needs first and then by the file" with scenarios {
  // In each of two towns, nine halls have three beds each, and eleven couples want them.
  var roads = "", shelters = "", households = "", placed = "", not_placed = "", left = ""
  for (town, kind) in [("N", "standard"), ("S", "accessible")] {
    (hall, couple) = if town == "N" { ("3,0", "2,0") } else { ("0,3", "0,2") }
    beds = if town == "N" { "beds" } else { "accessible beds" }
    row = if town == "N" { "1 of 3      0 of 0" } else { "0 of 0      1 of 3" }
    for n in 1..=9 {
      if n < 9 { roads.add("{town}Road{n},{town}{n},{town}{n + 1},1.0 ") }
      shelters.add("{town}Hall{n},{town}{n},{hall},0,0,0 ")
      households.add("{town}Home{n},{town}{n},{couple},0,0,0 ")
      placed.add("  {town}Home{n} goes to {town}Hall{n}\n")
      placed.add("    beds: 2 {kind}\n    route: already at {town}{n}\n")
      left.add("  {town}Hall{n}         {row}   0 of 0              0 of 0  0 of 0\n")
    }

    for n in 10..=11 {
      households.add("{town}Home{n},{town}{n - 9},{couple},0,0,0 ")
      not_placed.add("  {town}Home{n} (needs 2 {kind}) fits no shelter that it can reach\n")
      for at in 1..=9 {
        not_placed.add("    {town}Hall{at} lacks {beds} (2 needed, 1 of 3 left)\n")
      }
    }
  }

  // No search could help Vega, so the note leaves Vega out.
  households.add("Vega,S1,0,0,1,0,0")
  not_placed.add("  Vega (needs 1 powered) fits no shelter that it can reach\n")
  for at in 1..=9 {
    not_placed.add("    SHall{at} lacks powered beds (1 needed, it has none)\n")
  }

  stdout = """
    == calm ==
    Closed roads: none

    Placed
    {placed}
    Not placed
    {not_placed}
    Note: not every way of moving households between shelters was tried, so more might fit.
    That affects 4 of the unplaced households, 2 with special needs.
      SHome10 (needs 2 accessible)
      SHome11 (needs 2 accessible)
      NHome10 (needs 2 standard)
      NHome11 (needs 2 standard)

    Capacity left  standard  accessible  powered  accessible+powered    pets
    {left}
    == Summary ==
    Households (people)   placed  turned away  cut off
      calm               18 (36)        5 (9)    0 (0)

    """

  expect_output(from_words(roads, shelters, households, "calm,"), stdout)
}

test "any region's files print its plans and their summary" (seed: u64) with scenarios {
  region = drawn.region_for_files(seed)
  plans = region.scenarios.map(scenario => plan.make(region, scenario))
  with_files(from_region(region), () => {
    run = run_command("r s h c")
    expect run.exit_code == 0 and run.stderr == ""

    var printed = Reader(region, run.stdout)
    for at, scenario in region.scenarios { printed.expect_plan(scenario, plans[at]) }
    printed.expect_summary(plans)
    expect printed.is_done()
  })
}
