// Writes plans and supplies for the planner to read.

import unicode
import ./beds { Bedding, Counts, Resource }
import ./lacks { Lack }
import ./plan { Plan, Refusal, Stay }
import ./region { Household, Region, Scenario }
import ./routes { Route }

// Passes the text to `add` a household at a time, since a large region's can be very long.
pub fn write_plan<E>(region: Region, scenario: Scenario, plan: Plan, add: fn(Str) fails E) {
  closed = scenario.closed_roads.keys().map(road => region.roads[road].name)
  add("== {scenario.name} ==\n")
  add("Closed roads: {if closed.is_empty() { "none" } else { closed.join(", ") }}\n")

  if plan.outcomes.any(outcome => outcome is :placed(_)) { add("\nPlaced\n") }
  for number, household in region.households {
    if plan.outcomes[number] is :placed(stay) { add(stay_text(region, household, stay)) }
  }

  if plan.leaves_anyone_out() { add("\nNot placed\n") }
  write_unplaced(region, plan, add)
  add("\n{left_table(region, plan)}\n")
}

// Writes nothing if everyone has a place.
pub fn write_still_unplaced<E>(
  region: Region,
  scenario: Scenario,
  plan: Plan,
  add: fn(Str) fails E,
) {
  if plan.leaves_anyone_out() { add("\n== Still not placed: {scenario.name} ==\n") }
  write_unplaced(region, plan, add)
}

fn write_unplaced<E>(region: Region, plan: Plan, add: fn(Str) fails E) {
  for number, household in region.households {
    match plan.outcomes[number] {
      :placed(_) => {}
      :cut_off => add(cut_off_text(region, household))
      :turned_away(refusals) => add(turned_away_text(region, household, refusals))
    }
  }

  if not plan.doubts.is_empty() { add(doubts_text(region, plan.doubts)) }
}

fn stay_text(region: Region, household: Household, stay: Stay) -> Text {
  "  {household.name} goes to {region.shelters[stay.shelter].name}\n"
    + "    beds: {bedding_text(stay.bedding)}\n"
    + "    route: {route_text(region, stay.route)}\n"
}

// Lists the amounts that aren't zero.
fn amounts_text(amounts: [(Int, Str)]) -> Text {
  amounts.filter(((count, _)) => count > 0).map(((count, label)) => "{count} {label}").join(", ")
}

fn counts_text(counts: Counts) -> Text {
  amounts_text([
    (counts.standard, "standard"),
    (counts.accessible, "accessible"),
    (counts.powered, "powered"),
    (counts.both, "accessible+powered"),
  ])
}

fn pets_text(pets: Int) -> Text {
  if pets == 0 { "" } else { "; {pets.with_noun("pet", "pets")}" }
}

fn bedding_text(bedding: Bedding) -> Text {
  better_than_needed = amounts_text([
    (bedding.accessible_in_both, "accessible+powered in place of accessible"),
    (bedding.powered_in_both, "accessible+powered in place of powered"),
    (bedding.standard_in_accessible, "accessible in place of standard"),
    (bedding.standard_in_powered, "powered in place of standard"),
    (bedding.standard_in_both, "accessible+powered in place of standard"),
  ])

  parts = [counts_text(bedding.exact), better_than_needed]
  parts.filter(part => not part.is_empty()).join(", ") + pets_text(bedding.exact.pets)
}

fn route_text(region: Region, route: Route) -> Text {
  var text = copy region.places[route.places[0]]
  if route.roads.is_empty() { return "already at {text}" }
  for step, road in route.roads {
    text.add(" -[{region.roads[road].name}]-> {region.places[route.places[step + 1]]}")
  }

  "{text} ({Kilometers.units(route.meters).text().without_trailing_zeros()} km)"
}

type Kilometers = Decimal(3)

fn needs_text(household: Household) -> Text {
  "{household.name} (needs {counts_text(household.people)}{pets_text(household.people.pets)})"
}

fn cut_off_text(region: Region, household: Household) -> Text {
  home = region.places[household.place]
  "  {needs_text(household)} is cut off: no open roads lead from {home} to a shelter\n"
}

fn turned_away_text(region: Region, household: Household, refusals: [Refusal]) -> Text {
  var text = "  {needs_text(household)} fits no shelter that it can reach\n"
  for refusal in refusals {
    missing = refusal.lacks.map(lack => lack_text(lack)).join(" and ")
    text.add("    {region.shelters[refusal.shelter].name} lacks {missing}\n")
  }

  text
}

fn doubts_text(region: Region, doubts: [Int]) -> Text {
  with_needs = doubts.count(household => region.households[household].people.has_needs())
  in_order = doubts.sorted_by(number => (not region.households[number].people.has_needs(), number))
  "\nNote: not every way of moving households between shelters was tried, so more might fit.\n"
    + "That affects {doubts.size} of the unplaced households, {with_needs} with special needs.\n"
    + in_order.map(number => "  {needs_text(region.households[number])}\n").join("")
}

fn lack_text(lack: Lack) -> Text {
  supply = if lack.capacity == 0 { "it has none" } else { "{lack.left} of {lack.capacity} left" }
  "{resource_text(lack.resource)} ({lack.needed} needed, {supply})"
}

table resource_text(resource: Resource) -> Str {
  :both       => "accessible+powered beds"
  :accessible => "accessible beds"
  :powered    => "powered beds"
  :special    => "accessible or powered beds"
  :any_bed    => "beds"
  :pet_space  => "pet spaces"
}

fn left_table(region: Region, plan: Plan) -> Text {
  var rows = List<List<Text>>()
  for number, shelter in region.shelters {
    left = plan.left[number]
    rows.push([
      "  {shelter.name}",
      "{left.standard} of {shelter.capacity.standard}",
      "{left.accessible} of {shelter.capacity.accessible}",
      "{left.powered} of {shelter.capacity.powered}",
      "{left.both} of {shelter.capacity.both}",
      "{left.pets} of {shelter.capacity.pets}",
    ])
  }

  counts_table("Capacity left", rows)
}

// `list` has an item for each shelter.
pub fn supplies_text(region: Region, list: [Counts]) -> Text {
  var rows = List<List<Text>>(), total = Counts {}
  for number, extra in list {
    if extra != Counts {} {
      rows.push(supplies_row("  {region.shelters[number].name}", extra))
    }

    total = total.plus(extra)
  }

  if rows.is_empty() { return "== Supplies ==\nNothing to add\n" }
  rows.push(supplies_row("Total", total))
  "== Supplies ==\n{counts_table("To add", rows)}"
}

fn supplies_row(name: Str, extra: Counts) -> List<Text> {
  Counts { standard, accessible, powered, both, pets } = extra
  [name, "{standard}", "{accessible}", "{powered}", "{both}", "{pets}"]
}

fn counts_table(title: Str, rows: [List<Text>]) -> Text {
  header: List<Text> = [title, "standard", "accessible", "powered", "accessible+powered", "pets"]
  unicode.format_table([header] + rows, [:left, :right, :right, :right, :right, :right])
}

// A table that compares the scenarios.
pub type Summary {
  rows: List<List<Text>> = [["Households (people)", "placed", "turned away", "cut off"]],
}

pub fn Summary.new() -> Summary { Summary {} }

type Tally { households: Int = 0, people: Int = 0 }

pub fn Summary.add(edit self, region: Region, scenario: Scenario, plan: Plan) {
  var placed = Tally {}, turned_away = Tally {}, cut_off = Tally {}
  for number, household in region.households {
    match plan.outcomes[number] {
      :placed(_) => placed.add(household)
      :turned_away(_) => turned_away.add(household)
      :cut_off => cut_off.add(household)
    }
  }

  @rows.push(["  {scenario.name}", placed.text(), turned_away.text(), cut_off.text()])
}

fn Tally.add(edit self, household: Household) {
  @households += 1
  @people += household.people.total()
}

fn Tally.text(self) -> Text { "{@households} ({@people})" }

pub fn Summary.text(self, title: Str = "Summary") -> Text {
  "== {title} ==\n{unicode.format_table(@rows, [:left, :right, :right, :right])}"
}
