// shelters [--supplies [--pack N]] ROADS SHELTERS HOUSEHOLDS SCENARIOS
//
// Prints a plan for each scenario, and then a table that compares them. With --supplies, it
// says what to add to the shelters instead. README.md has the formats.

import cli
import io
import system
import ./audit
import ./input
import ./plan { Plan }
import ./plan_cache { PlanCache }
import ./region { Region, Scenario }
import ./report
import ./rules
import ./supplies { Pack, Supplies }

// A plan is only printed or counted once the audit has passed it, and so it keeps the rules.
claim before report.write_plan(_, _, printed, _) { audit.check(plan: printed) returned _ }

claim before report.write_plan(area, scenario, printed, _) {
  rules.are_kept(area, scenario, printed)
}

claim before report.write_still_unplaced(area, scenario, printed, _) {
  rules.are_kept(area, scenario, printed)
}

claim before report.Summary.add(_, area, scenario, counted) {
  rules.are_kept(area, scenario, counted)
}

// The same goes for the rules about supplies.
claim before report.supplies_text(area, list) { rules.keeps_limits(area, list) }

claim before report.write_still_unplaced(_, _, printed, _) {
  audit.check_supplies(plan: printed) returned _
}

// Assigns whole households to the shelters that they can reach, in each road-closure scenario.
data Options {
  roads: cli.File,       // CSV: road,from,to,km
  shelters: cli.File,    // CSV: shelter,place,standard,accessible,powered,both,pets
  households: cli.File,  // CSV: household,place,standard,accessible,powered,both,pets
  scenarios: cli.File,   // CSV: scenario,closed_road
  supplies: Bool,        // say what beds and pet spaces to add, in place of the plans
  pack: Pack?,           // with --supplies, round each shelter's standard beds up to packs of N
}

Options is cli.Cli {
  roads as "ROADS",
  shelters as "SHELTERS",
  households as "HOUSEHOLDS",
  scenarios as "SCENARIOS",
  pack as "--pack N"
}

fn Options.name_of(self, file: input.File) -> LogLine {
  match file {
    :roads => "{@roads}"
    :shelters => "{@shelters}"
    :households => "{@households}"
    :scenarios => "{@scenarios}"
  }
}

fn read_region(options: Options) -> Region {
  input.read(
    roads: io.read_text(options.roads.path()),
    shelters: io.read_text(options.shelters.path()),
    households: io.read_text(options.households.path()),
    scenarios: io.read_text(options.scenarios.path()),
    with_limits: options.supplies,
  )
}

fn check_plan(region: Region, scenario: Scenario, made: Plan) {
  audit.check(region, scenario, made) catch fault {
    panic("a plan broke a rule, which is a bug: {fault.name}")
  }
}

fn print_plans(region: Region) {
  io.with_stdout(add => {
    var summary = report.Summary()
    for scenario in region.scenarios {
      made = plan.make(region, scenario)
      check_plan(region, scenario, made)
      report.write_plan(region, scenario, made, text => add(text))
      summary.add(region, scenario, made)
    }

    add(summary.text())
  })
}

fn print_supplies(region: Region, pack: Pack) {
  claim before report.supplies_text(area, printed) { rules.is_in_packs(area, printed, pack) }

  var before = report.Summary()
  first_plans = PlanCache(region, (scenario, made) => {
    check_plan(region, scenario, made)
    before.add(region, scenario, made)
  })

  Supplies { list, plans } = supplies.find(region, first_plans, pack)
  supplied = supplies.added_to(region, list)
  var after = report.Summary(), still_unplaced = ""
  for at, scenario in region.scenarios {
    made = plans.plan_for(supplied, at)
    check_plan(supplied, scenario, made)
    audit.check_supplies(supplied, list, scenario, made) catch fault {
      panic("the supplies broke a rule, which is a bug: {fault.name}")
    }

    after.add(supplied, scenario, made)
    report.write_still_unplaced(supplied, scenario, made, text => still_unplaced.add(text))
  }

  io.with_stdout(add => {
    add("{before.text("Without supplies")}\n")
    add("{report.supplies_text(region, list)}\n")
    add(after.text("With supplies"))
    add(still_unplaced)
  })
}

fn main() -> u8 {
  options = cli.read<Options>("shelters") catch e { return cli.report(e) }
  if options.pack is not none and not options.supplies {
    return cli.report(cli.invalid("shelters", "--pack needs --supplies"))
  }

  region = read_region(options) catch e {
    return match e {
      io.Error(cause) => io.report(2, "shelters: {system.unquoted_line(cause.unquoted())}")
      input.BadInput(bad) => {
        message = system.unquoted_line(bad.mistake.message)
        io.report(1, "shelters: {options.name_of(bad.file)}: line {bad.mistake.line}: {message}")
      }
    }
  }

  pack: Pack = options.pack else 1
  (if options.supplies { print_supplies(region, pack) } else { print_plans(region) }) catch e {
    return io.report(3, "shelters: the output is incomplete: {e}")
  }

  0
}
