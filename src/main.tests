import server/scenarios { CommandResult, run_command, write_file }

fn with_files(scene: fn()) {
  files: [(Str, [u8])] = [
    ("r", "road,from,to,km\nQuay,Dock,Hill,2\n"),
    ("s", "shelter,place,standard,accessible,powered,both,pets\nHall,Hill,3,0,0,0,1\n"),
    ("h", "household,place,standard,accessible,powered,both,pets\nAsh,Dock,2,0,0,0,1\n"),
    ("c", "scenario,closed_road\ncalm,\nflood,Quay\n"),
  ]

  scenarios.run(main, autostart: false, files: files, scene)
}

test "each scenario is printed, and then the summary" with scenarios {
  stdout = """
    == calm ==
    Closed roads: none

    Placed
      Ash goes to Hall
        beds: 2 standard; 1 pet
        route: Dock -[Quay]-> Hill (2 km)

    Capacity left  standard  accessible  powered  accessible+powered    pets
      Hall           1 of 3      0 of 0   0 of 0              0 of 0  0 of 1

    == flood ==
    Closed roads: Quay

    Not placed
      Ash (needs 2 standard; 1 pet) is cut off: no open roads lead from Dock to a shelter

    Capacity left  standard  accessible  powered  accessible+powered    pets
      Hall           3 of 3      0 of 0   0 of 0              0 of 0  1 of 1

    == Summary ==
    Households (people)  placed  turned away  cut off
      calm                1 (2)        0 (0)    0 (0)
      flood               0 (0)        0 (0)    1 (2)

    """

  with_files(() => { expect run_command("r s h c") == CommandResult { stdout } })
}

test "a mistake in a file is reported by line, and no plan is printed" with scenarios {
  with_files(() => {
    write_file("typo", "scenario,closed_road\ncalm,\nflood,Key\n")
    expect run_command("r s h typo")
      == CommandResult { exit_code: 1, stderr: "shelters: typo: line 3: there's no road \"Key\"\n" }
    expect run_command("c s h c").stderr.starts_with("shelters: c: line 1: there's no column")
    expect run_command("r s typo c").stderr.starts_with("shelters: typo: line 1: there's no column")
    expect run_command("r h s c").stderr.starts_with("shelters: h: line 1: there's no column")
  })
}

test "a missing file or operand exits with 2" with scenarios {
  with_files(() => {
    expect run_command("r s none c")
      == CommandResult { exit_code: 2, stderr: "shelters: none: no such file or folder\n" }
    expect run_command("r s h").exit_code == 2
    expect run_command("--help").stdout.contains("scenario,closed_road")
  })
}
