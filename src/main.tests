// The command line's tests, and the helpers that those in end_to_end/ use to run the command.

import server/scenarios { CommandResult, run_command }
import ./csv_files { Files, from_words }

// Runs a scene on a machine that has these files, named r, s, h and c.
pub fn with_files(files: Files, scene: fn()) {
  named: [(Str, [u8])] = [
    ("r", files.roads),
    ("s", files.shelters),
    ("h", files.households),
    ("c", files.scenarios),
  ]

  scenarios.run(main, autostart: false, files: named, scene)
}

pub fn expect_output(files: Files, stdout: Str, options: Str = "") {
  with_files(files, () => {
    expect run_command("{options} r s h c") == CommandResult { stdout }
  })
}

pub fn expect_refusal(files: Files, message: Str) {
  with_files(files, () => {
    expect run_command("r s h c") == CommandResult { exit_code: 1, stderr: "shelters: {message}\n" }
  })
}

// Ash has a place at Hall, unless the flood closes the road there.
pub fn one_household() -> Files {
  from_words("Quay,Dock,Hill,2", "Hall,Hill,3,0,0,0,1", "Ash,Dock,2,0,0,0,1", "calm, flood,Quay")
}

test "a missing file or operand exits with 2" with scenarios {
  with_files(one_household(), () => {
    expect run_command("r s none c")
      == CommandResult { exit_code: 2, stderr: "shelters: none: no such file or folder\n" }
    expect run_command("r s h").exit_code == 2
    expect run_command("--help").stdout.contains("scenario,closed_road")
  })
}

test "a pack that isn't from 1 to 1,000, or has no --supplies, exits with 2" with scenarios {
  options = each(
    "--supplies --pack 0",
    "--supplies --pack 1001",
    "--supplies --pack -1",
    "--supplies --pack 2.5",
    "--supplies --pack ten",
    "--supplies --pack=",
    "--supplies --pack",
    "--pack 10",
    "--pack 1",
  )

  with_files(one_household(), () => {
    run = run_command("r s h c {options}")
    expect run.exit_code == 2 and run.stdout == "" and run.stderr.contains("--pack")
  })
}

test "the help explains --pack" with scenarios {
  with_files(one_household(), () => { expect run_command("--help").stdout.contains("--pack N") })
}
