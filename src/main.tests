import server/scenarios { CommandResult, run_command, write_file }
import ./beds { Counts }
import ./drawn
import ./reader { Reader }
import ./region { Road, Scenario }

fn with_files(scene: fn()) {
  files: [(Str, [u8])] = [
    ("r", "road,from,to,km\nQuay,Dock,Hill,2\n"),
    ("s", "shelter,place,standard,accessible,powered,both,pets\nHall,Hill,3,0,0,0,1\n"),
    ("h", "household,place,standard,accessible,powered,both,pets\nAsh,Dock,2,0,0,0,1\n"),
    ("c", "scenario,closed_road\ncalm,\nflood,Quay\n"),
  ]

  scenarios.run(main, autostart: false, files: files, scene)
}

test "each scenario is printed, and then the summary" with scenarios {
  stdout = """
    == calm ==
    Closed roads: none

    Placed
      Ash goes to Hall
        beds: 2 standard; 1 pet
        route: Dock -[Quay]-> Hill (2 km)

    Capacity left  standard  accessible  powered  accessible+powered    pets
      Hall           1 of 3      0 of 0   0 of 0              0 of 0  0 of 1

    == flood ==
    Closed roads: Quay

    Not placed
      Ash (needs 2 standard; 1 pet) is cut off: no open roads lead from Dock to a shelter

    Capacity left  standard  accessible  powered  accessible+powered    pets
      Hall           3 of 3      0 of 0   0 of 0              0 of 0  1 of 1

    == Summary ==
    Households (people)  placed  turned away  cut off
      calm                1 (2)        0 (0)    0 (0)
      flood               0 (0)        0 (0)    1 (2)

    """

  with_files(() => { expect run_command("r s h c") == CommandResult { stdout } })
}

test "a mistake in a file is reported by line, and no plan is printed" with scenarios {
  with_files(() => {
    write_file("typo", "scenario,closed_road\ncalm,\nflood,Key\n")
    expect run_command("r s h typo")
      == CommandResult { exit_code: 1, stderr: "shelters: typo: line 3: there's no road \"Key\"\n" }
    expect run_command("c s h c").stderr.starts_with("shelters: c: line 1: there's no column")
    expect run_command("r s typo c").stderr.starts_with("shelters: typo: line 1: there's no column")
    expect run_command("r h s c").stderr.starts_with("shelters: h: line 1: there's no column")
  })
}

test "a missing file or operand exits with 2" with scenarios {
  with_files(() => {
    expect run_command("r s none c")
      == CommandResult { exit_code: 2, stderr: "shelters: none: no such file or folder\n" }
    expect run_command("r s h").exit_code == 2
    expect run_command("--help").stdout.contains("scenario,closed_road")
  })
}

// A drawn region with three scenarios, in which every place is on a road, as the files require.
fn region_for_files(seed: u64) -> Region {
  var region = drawn.small_region(seed)
  for edit road in region.roads { road.meters *= 505 }
  region.roads = List.filled_by(region.places.size, at => Road {
    name: "L{at}",
    from: at,
    to: at,
    meters: 0,
  }) + region.roads

  all_roads = Set.of(List.filled_by(region.roads.size, road => Int(road)))
  region.scenarios.push(Scenario { name: "calm", closed_roads: Set() })
  region.scenarios.push(Scenario { name: "ice", closed_roads: all_roads })
  region
}

fn row_of(name: Str, place: Str, counts: Counts) -> Text {
  Counts { standard, accessible, powered, both, pets } = counts
  "{name},{place},{standard},{accessible},{powered},{both},{pets}"
}

fn write_rows(path: Str, header: Str, rows: [Text]) {
  write_file(path, "{header}\n{rows.join("\n")}")
}

fn write_region(region: Region) {
  places = region.places
  write_rows("r", "road,from,to,km", region.roads.map(road => {
    "{road.name},{places[road.from]},{places[road.to]},{F64(road.meters) / 1000.0}"
  }))

  write_rows(
    "s",
    "shelter,place,standard,accessible,powered,both,pets",
    region.shelters.map(shelter => {
      row_of(shelter.name, places[shelter.place], shelter.capacity)
    }),
  )

  write_rows(
    "h",
    "household,place,standard,accessible,powered,both,pets",
    region.households.map(household => {
      row_of(household.name, places[household.place], household.people)
    }),
  )

  var closures = List<Text>()
  for scenario in region.scenarios {
    closures.push("{scenario.name},")
    for road in scenario.closed_roads { closures.push("{scenario.name},{region.roads[road].name}") }
  }

  write_rows("c", "scenario,closed_road", closures)
}

test "any region's files print its plans and their summary" (seed: u64) with scenarios {
  region = region_for_files(seed)
  plans = region.scenarios.map(scenario => plan.make(region, scenario))
  with_files(() => {
    write_region(region)
    run = run_command("r s h c")
    expect run.exit_code == 0 and run.stderr == ""

    var printed = Reader(region, run.stdout)
    for at, scenario in region.scenarios { printed.expect_plan(scenario, plans[at]) }
    printed.expect_summary(plans)
    expect printed.is_done()
  })
}
