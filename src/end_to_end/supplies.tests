// The report that --supplies prints.

import server/scenarios { CommandResult, run_command, write_file }
import ../csv_files { from_region, from_words, limit_heading }
import ../drawn
import ../main { expect_output, with_files }
import ../model
import ../reader { Reader }
import ../region { Scenario }

// Returns the text between two marks, or none if the first isn't there.
fn between(text: Str, start: Str, end: Str) -> Text? {
  (try text.cut_text(start).1).cut_text(end).0
}

fn summary_of(plans: Str) -> Text {
  plans.cut_text("== Summary ==\n").1 else panic("plans end with a summary")
}

test "one list serves every scenario, and those cut off stay unplaced" with scenarios {
  stdout = """
    == Without supplies ==
    Households (people)  placed  turned away  cut off
      open                2 (6)        1 (2)    0 (0)
      flood               1 (4)        2 (4)    0 (0)
      surge               2 (6)        0 (0)    1 (2)

    == Supplies ==
    To add    standard  accessible  powered  accessible+powered  pets
      School         0           0        0                   0     1
      Hall           0           0        0                   1     0
    Total            0           0        0                   1     1

    == With supplies ==
    Households (people)  placed  turned away  cut off
      open                3 (8)        0 (0)    0 (0)
      flood               3 (8)        0 (0)    0 (0)
      surge               2 (6)        0 (0)    1 (2)

    == Still not placed: surge ==
      Dufour (needs 2 standard; 1 pet) is cut off: no open roads lead from Island to a shelter

    """

  files = from_words(
    roads: "Quay,Harbor,Town,1.0 High,Town,Hill,2.0 Bridge,Town,East,1.5 Causeway,Harbor,Island,2.0",
    shelters: "School,Hill,8,1,0,1,1 Hall,East,4,1,1,0,0",
    households: "Abara,Harbor,4,0,0,0,1 Chen,East,1,0,0,1,0 Dufour,Island,2,0,0,0,1",
    scenarios: "open, flood,Bridge surge,Causeway",
  )

  expect_output(files, stdout, options: "--supplies")
}

test "there's nothing to add if nobody is turned away" with scenarios {
  stdout = """
    == Without supplies ==
    Households (people)  placed  turned away  cut off
      surge               0 (0)        0 (0)    1 (2)
      open                1 (2)        0 (0)    0 (0)

    == Supplies ==
    Nothing to add

    == With supplies ==
    Households (people)  placed  turned away  cut off
      surge               0 (0)        0 (0)    1 (2)
      open                1 (2)        0 (0)    0 (0)

    == Still not placed: surge ==
      Dufour (needs 2 standard; 1 pet) is cut off: no open roads lead from Island to a shelter

    """

  files = from_words(
    roads: "Causeway,Harbor,Island,2.0",
    shelters: "Hall,Harbor,2,0,0,0,1",
    households: "Dufour,Island,2,0,0,0,1",
    scenarios: "surge,Causeway open,",
  )

  expect_output(files, stdout, options: "--supplies")
}

test "those with needs are served first, and then the others" with scenarios {
  stdout = """
    == Without supplies ==
    Households (people)  placed  turned away  cut off
      flood               2 (2)        2 (2)    0 (0)

    == Supplies ==
    To add    standard  accessible  powered  accessible+powered  pets
      Clinic         0           1        0                   0     1
      Hall           1           0        0                   0     1
    Total            1           1        0                   0     2

    == With supplies ==
    Households (people)  placed  turned away  cut off
      flood               4 (4)        0 (0)    0 (0)

    """

  files = from_words(
    roads: "Bridge,West,East,1.0",
    shelters: "Clinic,West,0,0,0,1,0 Hall,East,0,1,0,0,0",
    households: "Chen,West,0,0,0,1,1 Farouk,West,0,1,0,0,0 Brandt,East,0,1,0,0,1 Lund,East,1,0,0,0,0",
    scenarios: "flood,Bridge",
  )

  expect_output(files, stdout, options: "--supplies")
}

test "the smallest addition wins, and then the nearest shelter and the file" with scenarios {
  stdout = """
    == Without supplies ==
    Households (people)  placed  turned away  cut off
      open                0 (0)        2 (5)    0 (0)

    == Supplies ==
    To add    standard  accessible  powered  accessible+powered  pets
      Barn           0           0        0                   0     1
      Chapel         2           0        0                   0     1
    Total            2           0        0                   0     2

    == With supplies ==
    Households (people)  placed  turned away  cut off
      open                2 (5)        0 (0)    0 (0)

    """

  files = from_words(
    roads: "Long,Mill,Moor,9.0 Left,Mill,West,4.0 Right,Mill,East,4.0",
    shelters: "Barn,Moor,3,0,0,0,0 Chapel,West,0,0,0,0,0 Hall,East,0,0,0,0,0",
    households: "Dufour,Mill,2,0,0,0,1 Abara,Mill,3,0,0,0,1",
    scenarios: "open,",
  )

  expect_output(files, stdout, options: "--supplies")
}

test "the scenario that turns away the most people is served first" with scenarios {
  stdout = """
    == Without supplies ==
    Households (people)  placed  turned away  cut off
      open                1 (3)        1 (1)    0 (0)
      flood               1 (1)        1 (3)    0 (0)

    == Supplies ==
    To add  standard  accessible  powered  accessible+powered  pets
      Hall         3           0        0                   0     0
    Total          3           0        0                   0     0

    == With supplies ==
    Households (people)  placed  turned away  cut off
      open                2 (4)        0 (0)    0 (0)
      flood               2 (4)        0 (0)    0 (0)

    """

  files = from_words(
    roads: "Bridge,West,East,1.0",
    shelters: "Chapel,West,3,0,0,0,0 Hall,East,0,0,0,0,0",
    households: "Lund,West,1,0,0,0,0 Abara,East,3,0,0,0,0",
    scenarios: "open, flood,Bridge",
  )

  expect_output(files, stdout, options: "--supplies")
}

test "what's added for the worst scenario can serve all the others" with scenarios {
  stdout = """
    == Without supplies ==
    Households (people)  placed  turned away  cut off
      calm                2 (3)        0 (0)    0 (0)
      wind                1 (1)        1 (2)    0 (0)
      flood               1 (2)        1 (1)    0 (0)
      fog                 2 (3)        0 (0)    0 (0)
      ice                 0 (0)        2 (3)    0 (0)
      surge               0 (0)        0 (0)    2 (3)

    == Supplies ==
    To add  standard  accessible  powered  accessible+powered  pets
      Barn         3           0        0                   0     0
    Total          3           0        0                   0     0

    == With supplies ==
    Households (people)  placed  turned away  cut off
      calm                2 (3)        0 (0)    0 (0)
      wind                2 (3)        0 (0)    0 (0)
      flood               2 (3)        0 (0)    0 (0)
      fog                 2 (3)        0 (0)    0 (0)
      ice                 2 (3)        0 (0)    0 (0)
      surge               0 (0)        0 (0)    2 (3)

    == Still not placed: surge ==
      Ash (needs 2 standard) is cut off: no open roads lead from Home to a shelter
      Birch (needs 1 standard) is cut off: no open roads lead from Home to a shelter

    """

  files = from_words(
    roads: "Lane,Home,Hill,1 Ford,Home,East,2 Quay,Home,Dock,3",
    shelters: "School,Hill,2,0,0,0,0 Hall,East,1,0,0,0,0 Barn,Dock,0,0,0,0,0",
    households: "Ash,Home,2,0,0,0,0 Birch,Home,1,0,0,0,0",
    scenarios: "calm, wind,Lane flood,Ford fog,Quay ice,Lane ice,Ford surge,Lane surge,Ford surge,Quay",
  )

  expect_output(files, stdout, options: "--supplies")
}

test "supplies serve more scenarios than are planned at once, each in its own row" with scenarios {
  // Each scenario leaves one road open, and only the odd ones lead to a bed.
  var roads = "", shelters = "", closures = "", rows = ""
  for open in 1..=9 {
    roads.add(" R{open},Home,P{open},1")
    shelters.add(" S{open},P{open},{open % 2},0,0,0,0")
    for road in 1..=9 {
      if road != open { closures.add(" only{open},R{road}") }
    }

    (placed, away) = (open % 2, 1 - open % 2)
    rows.add("  only{open}               {placed} ({placed})        {away} ({away})    0 (0)\n")
  }

  with_files(from_words(roads, shelters, "Ash,Home,1,0,0,0,0", closures), () => {
    report = run_command("--supplies r s h c").stdout
    expect report.contains("cut off\n{rows}\n== Supplies ==")
    expect report.contains("Total          4 ") and not report.contains("Still not placed")
  })
}

test "no shelter gets more beds than its limit" with scenarios {
  stdout = """
    == Without supplies ==
    Households (people)  placed  turned away  cut off
      open                2 (3)        2 (2)    0 (0)
      flood               2 (3)        2 (2)    0 (0)

    == Supplies ==
    To add  standard  accessible  powered  accessible+powered  pets
      Hall         0           0        1                   0     0
    Total          0           0        1                   0     0

    == With supplies ==
    Households (people)  placed  turned away  cut off
      open                3 (4)        1 (1)    0 (0)
      flood               3 (4)        1 (1)    0 (0)

    == Still not placed: open ==
      Moss (needs 1 standard) fits no shelter that it can reach
        School lacks beds (1 needed, 0 of 1 left)
        Hall lacks beds (1 needed, 0 of 3 left)

    == Still not placed: flood ==
      Moss (needs 1 standard) fits no shelter that it can reach
        School lacks beds (1 needed, 0 of 1 left)

    """

  files = from_words(
    roads: "Bridge,Hill,East,1.0",
    shelters: "School,Hill,0,0,1,0,0,0 Hall,East,2,0,0,0,0,1",
    households: "Abara,East,2,0,0,0,0 Lund,Hill,1,0,0,0,0 Moss,Hill,1,0,0,0,0 Ekwueme,East,0,0,1,0,0",
    scenarios: "open, flood,Bridge",
    more_headings: limit_heading,
  )

  expect_output(files, stdout, options: "--supplies")
}

test "where space runs out, supplies may cost a household its place" with scenarios {
  stdout = """
    == Without supplies ==
    Households (people)  placed  turned away  cut off
      open                1 (2)        1 (3)    0 (0)

    == Supplies ==
    To add  standard  accessible  powered  accessible+powered  pets
      Hall         0           0        0                   1     2
    Total          0           0        0                   1     2

    == With supplies ==
    Households (people)  placed  turned away  cut off
      open                1 (3)        1 (2)    0 (0)

    == Still not placed: open ==
      Abara (needs 2 standard) fits no shelter that it can reach
        Hall lacks beds (2 needed, 1 of 4 left)

    """

  files = from_words(
    roads: "Lane,Mill,East,1.0",
    shelters: "Hall,East,3,0,0,0,0,1",
    households: "Abara,East,2,0,0,0,0 Chen,Mill,2,0,0,1,2",
    scenarios: "open,",
    more_headings: limit_heading,
  )

  expect_output(files, stdout, options: "--supplies")
}

test "adding the list to the shelters file gives what the report shows" (seed: u64) with scenarios {
  set_time_limit(120s)
  region = drawn.for_supplies(drawn.region_for_files(seed), seed)
  options = each("--supplies", "--supplies --pack 3")
  with_files(from_region(region), () => {
    before = run_command("r s h c").stdout
    run = run_command("{options} r s h c")
    table_text = between(run.stdout, "\n\n", "\n== With supplies ==") else panic("there's no list")

    var supplied = copy region, printed = Reader(region, table_text)
    for at, extra in printed.supplies() {
      edit shelter = supplied.shelters[at]
      shelter.capacity = model.sum(shelter.capacity, extra)
      if shelter.max_extra_beds is some(limit) { expect extra.total() <= limit }
    }

    expect printed.is_done()
    write_file("s", from_region(supplied).shelters)
    after = run_command("r s h c").stdout
    var stdout = "== Without supplies ==\n{summary_of(before)}\n{table_text}\n"
    stdout.add("== With supplies ==\n{summary_of(after)}")
    for Scenario { name, .. } in region.scenarios {
      one_plan = between(after, "== {name} ==", "\nCapacity left") else panic("a plan is missing")
      if one_plan.cut_text("\nNot placed\n").1 is some(entries) {
        stdout.add("\n== Still not placed: {name} ==\n{entries}")
      }
    }

    expect run == CommandResult { stdout }
  })
}
