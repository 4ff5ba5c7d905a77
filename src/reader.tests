// Reads printed plans back as a planner would, with none of the report's code. It refuses any line
// that it doesn't know, and a household that's missing or listed twice.

import ./beds { Bedding, Counts, Resource }
import ./lacks { Lack }
import ./model
import ./plan { Outcome, Plan, Refusal, Stay }
import ./region { Household, Region, Scenario }
import ./routes { Route }

// Returns what stands in the text for each * of the pattern.
fn gaps(text: Str, pattern: Str) -> List<Text>? {
  fixed = pattern.split('*').list()
  var rest = try text.strip_prefix(fixed[0]), found = List<Text>()
  rest = try rest.strip_suffix(fixed[fixed.size - 1])
  for between in fixed[1..fixed.size - 1] {
    (gap, after) = rest.cut_text(between)
    found.push(gap)
    rest = try after
  }

  found.push(rest)
  found
}

fn read(text: Str, pattern: Str) -> List<Text> {
  gaps(text, pattern) else panic("expected {pattern}, but got {text}")
}

fn number(text: Str) -> Int { text.to_int() else panic("{text} isn't a number") }

fn road_named(region: Region, name: Str) -> Int {
  region.roads.find_where(road => road.name == name) else panic("{name} isn't a road")
}

fn place_named(region: Region, name: Str) -> Int {
  region.places.find_where(place => place == name) else panic("{name} isn't a place")
}

fn shelter_named(region: Region, name: Str) -> Int {
  region.shelters.find_where(shelter => shelter.name == name) else panic("{name} isn't a shelter")
}

fn read_bedding(text: Str) -> Bedding {
  var bedding = Bedding {}
  for amount in text.replace("; ", ", ").split_text(", ") {
    parts = read(amount, "* *")
    count = number(parts[0])
    match parts[1] {
      "standard" => bedding.exact.standard += count
      "accessible" => bedding.exact.accessible += count
      "powered" => bedding.exact.powered += count
      "accessible+powered" => bedding.exact.both += count
      "pet" | "pets" => bedding.exact.pets += count
      "accessible+powered in place of accessible" => bedding.accessible_in_both += count
      "accessible+powered in place of powered" => bedding.powered_in_both += count
      "accessible+powered in place of standard" => bedding.standard_in_both += count
      "accessible in place of standard" => bedding.standard_in_accessible += count
      "powered in place of standard" => bedding.standard_in_powered += count
      else => panic("{amount} isn't a kind of bed")
    }
  }

  bedding
}

fn read_route(region: Region, text: Str) -> Route {
  if text.strip_prefix("already at ") is some(home) {
    return Route { places: [place_named(region, home)], roads: [], meters: 0 }
  }

  parts = read(text, "* (* km)")
  legs = parts[0].split_text(" -[").list()
  steps = legs[1..].map(leg => read(leg, "*]-> *"))
  (whole, fraction) = parts[1].cut('.')
  Route {
    places: [place_named(region, legs[0])] + steps.map(step => place_named(region, step[1])),
    roads: steps.map(step => road_named(region, step[0])),
    meters: number(whole) * 1000 + number((fraction else "").pad_end(3, '0')),
  }
}

fn read_lack(text: Str) -> Lack {
  parts = read(text.replace("it has none", "0 of 0 left"), "* (* needed, * of * left)")
  resource: Resource = match parts[0] {
    "accessible+powered beds" => :both
    "accessible beds" => :accessible
    "powered beds" => :powered
    "accessible or powered beds" => :special
    "beds" => :any_bed
    "pet spaces" => :pet_space
    else => panic("{text} isn't a lack")
  }

  Lack { resource, needed: number(parts[1]), left: number(parts[2]), capacity: number(parts[3]) }
}

// The lines that are still to be read, last first. Table cells are one space apart.
pub type Reader { region: Region, lines: List<Text> }

pub fn Reader.new(region: Region, text: Str) -> Reader {
  lines =
    text.lines().filter(line => not line.is_blank()).map(line => line.words().list().join(" "))
  Reader { region, lines: lines.reversed() }
}

pub fn Reader.is_done(self) -> Bool { @lines.is_empty() }

fn Reader.line(edit self) -> Text { @lines.pop() else panic("the text ends too soon") }

fn Reader.stay(edit self, name: Str) -> Stay {
  shelter = read(@line(), "{name} goes to *")[0]
  bedding = read_bedding(read(@line(), "beds: *")[0])
  route = read(@line(), "route: *")[0]
  Stay { shelter: shelter_named(@region, shelter), bedding, route: read_route(@region, route) }
}

fn Reader.reason(edit self, household: Household) -> Outcome {
  parts = read(@line(), "{household.name} (needs *) *")
  expect read_bedding(parts[0]) == Bedding { exact: household.people }
  home = @region.places[household.place]
  if parts[1] == "is cut off: no open roads lead from {home} to a shelter" { return :cut_off }

  expect parts[1] == "fits no shelter that it can reach"
  var refusals = List<Refusal>()
  while gaps(@lines[@lines.size - 1], "* lacks *") is some(found) {
    missing = found[1].split_text(" and ").map(text => read_lack(text))
    refusals.push(Refusal { shelter: shelter_named(@region, found[0]), lacks: missing })
    _ = @line()
  }

  :turned_away(Frozen.of(refusals))
}

// Expects the next lines to say just what the plan does.
pub fn Reader.expect_plan(edit self, scenario: Scenario, plan: Plan) {
  expect @line() == "== {scenario.name} =="
  closed = read(@line(), "Closed roads: *")[0]
  names = if closed == "none" { [] } else { closed.split_text(", ").list() }
  expect Set.of(names.map(name => road_named(@region, name))) == scenario.closed_roads

  households = copy @region.households
  if plan.outcomes.any(outcome => outcome is :placed(_)) { expect @line() == "Placed" }
  for at, outcome in plan.outcomes {
    if outcome is :placed(stay) { expect @stay(households[at].name) == stay }
  }

  if plan.outcomes.any(outcome => outcome is not :placed(_)) { expect @line() == "Not placed" }
  for at, outcome in plan.outcomes {
    if outcome is not :placed(_) { expect @reason(households[at]) == outcome }
  }

  if not plan.doubts.is_empty() {
    expect @line().starts_with("Note: not every way of moving households")
    note = read(@line(), "That affects * of the unplaced households, * with special needs.")
    expect number(note[0]) == Set.of(plan.doubts).count(at => plan.outcomes[at] is :turned_away(_))
    expect number(note[1])
      == plan.doubts.count(at => model.needs_special_bed(households[at].people))

    for has_needs in [true, false] {
      for at, Household { name, people, .. } in households {
        if not plan.doubts.has(at) or model.needs_special_bed(people) != has_needs { continue }
        expect read_bedding(read(@line(), "{name} (needs *)")[0]) == Bedding { exact: people }
      }
    }
  }

  expect @line() == "Capacity left standard accessible powered accessible+powered pets"
  for at, shelter in copy @region.shelters {
    row = read(@line(), "{shelter.name}{" * of *".repeat(5)}").map(cell => number(cell))
    expect every_other(row) == plan.left[at] and every_other(row[1..]) == shelter.capacity
  }
}

fn every_other(row: [Int]) -> Counts {
  Counts { standard: row[0], accessible: row[2], powered: row[4], both: row[6], pets: row[8] }
}

// Reads the lines of a table of supplies, and returns what each shelter gets.
pub fn Reader.supplies(edit self) -> List<Counts> {
  var list = @region.shelters.map(_ => Counts {}), total = Counts {}
  expect @line() == "== Supplies =="
  header = @line()
  if header == "Nothing to add" { return list }

  expect header == "To add standard accessible powered accessible+powered pets"
  loop {
    cells = read(@line(), "* * * * * *")
    [standard, accessible, powered, both, pets] =
      cells[1..].map(cell => number(cell)) else panic("there are five")
    extra = Counts { standard, accessible, powered, both, pets }
    expect extra != Counts {}
    if cells[0] == "Total" {
      expect extra == total
      return list
    }

    at = shelter_named(@region, cells[0])
    expect list[at..].all(later => later == Counts {})
    list[at] = extra
    total = model.sum(total, extra)
  }
}

// Expects a summary of these plans, one for each of the region's scenarios.
pub fn Reader.expect_summary(edit self, plans: [Plan]) {
  expect @line() == "== Summary =="
  expect @line() == "Households (people) placed turned away cut off"
  for scenario, plan in plans {
    var totals = List.filled(6, 0)
    for at, outcome in plan.outcomes {
      column = match outcome {
        :placed(_) => 0
        :turned_away(_) => 2
        :cut_off => 4
      }

      Counts { standard, accessible, powered, both, .. } = @region.households[at].people
      totals[column] += 1
      totals[column + 1] += standard + accessible + powered + both
    }

    row = read(@line(), "{@region.scenarios[scenario].name} * (*) * (*) * (*)")
    expect row.map(cell => number(cell)) == totals
  }
}
