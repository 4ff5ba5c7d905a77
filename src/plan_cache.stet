// Keeps each scenario's latest plan while the supplies are worked out. The same shelters always
// give the same plan, and making one can take seconds. What's kept, and how many plans are made at
// once, only changes the time and the memory that a list takes.

import parallel
import ./beds { Counts }
import ./plan { Plan }
import ./region { Household, Region, Scenario }

// All that a pass needs to know of a plan.
pub data Shortfall {
  turned_away: List<Int>,
  guests: List<Counts>,             // Each shelter's people and pets.
  guests_with_needs: List<Counts>,  // The same, for just the households with needs.
}

fn Shortfall.new(region: Region, made: Plan) -> Shortfall {
  var turned_away = List<Int>(), guests = region.shelters.map(_ => Counts {})
  var guests_with_needs = region.shelters.map(_ => Counts {})
  for number, Household { people, .. } in region.households {
    match made.outcomes[number] {
      :cut_off => {}
      :turned_away(_) => turned_away.push(number)
      :placed(stay) => {
        guests[stay.shelter] = guests[stay.shelter].plus(people)
        if people.has_needs() {
          guests_with_needs[stay.shelter] = guests_with_needs[stay.shelter].plus(people)
        }
      }
    }
  }

  Shortfall { turned_away, guests, guests_with_needs }
}

// Whole plans are kept for the report while they have no more households than this between them. A
// city's would take too much memory.
const max_kept_households = 250_000

type Entry {
  capacities: List<Counts>,  // The shelters as they were for the plan.
  shortfall: Shortfall,
  kept: Plan?,
  uncounted_searches: Int,  // The plan's slow searches, until a pass asks for it.
}

fn Entry.new(region: Region, take made: Plan) -> Entry {
  is_small = region.households.size * region.scenarios.size <= max_kept_households
  Entry {
    capacities: capacities_of(region),
    shortfall: Shortfall(region, made),
    uncounted_searches: made.slow_searches,
    kept: if is_small { some(made) } else { none },
  }
}

fn Entry.is_for(self, supplied: Region) -> Bool { @capacities == capacities_of(supplied) }

fn capacities_of(region: Region) -> List<Counts> {
  region.shelters.map(shelter => shelter.capacity)
}

// A city's plans each take too much memory to be made side by side.
fn plans_at_once(region: Region) -> Size {
  if region.households.size <= 25_000 { 4 } else { 1 }
}

// Plans these scenarios, several at once, and shows each plan to `inspect` in their order.
fn make_entries(region: Region, scenarios: [Int], inspect: fn(Scenario, Plan)) -> List<Entry> {
  var entries = List<Entry>()
  for batch in scenarios.chunks(plans_at_once(region)) {
    plans = parallel.map(batch, at => plan.make(region, region.scenarios[at]))
    for turn, made in take plans {
      inspect(region.scenarios[batch[turn]], made)
      entries.push(Entry(region, made))
    }
  }

  entries
}

pub type PlanCache {
  entries: List<Entry>,  // For each scenario.
  plan_ahead_after: Int,
  // This leaves out plans that no pass has asked for, so planning ahead doesn't change it.
  pub readonly slow_searches: Int = 0,
}

// Plans every scenario without supplies, and shows each plan to `inspect`. Only tests pass
// `plan_ahead_after`, which is a count of slow searches.
pub fn PlanCache.new(
  region: Region,
  inspect: fn(Scenario, Plan),
  plan_ahead_after: Int = 50,
) -> PlanCache {
  var entries = make_entries(region, List.filled_by(region.scenarios.size, at => Int(at)), inspect)

  // These plans are needed for the report, however the passes go.
  for edit entry in entries { entry.uncounted_searches = 0 }
  PlanCache { entries, plan_ahead_after }
}

// Brings the first of the scenarios that are to come up to date. Once plans have proved slow, the
// next few are planned with it, on other cores. Those are wasted if the list grows first.
pub fn PlanCache.update(edit self, supplied: Region, to_come: [Int]) {
  next = to_come[0]
  if not @entries[next].is_for(supplied) {
    count = if @slow_searches >= @plan_ahead_after { plans_at_once(supplied) } else { 1 }
    stale = to_come.first_items(count).filter(at => not @entries[at].is_for(supplied))
    entries = make_entries(supplied, stale, (_, _) => {})
    for turn, entry in take entries { @entries[stale[turn]] = entry }
  }

  @slow_searches += replace(edit @entries[next].uncounted_searches, 0)
}

// The shortfall of a scenario's latest plan.
pub fn PlanCache.shortfall(self, scenario: Int) -> read Shortfall { @entries[scenario].shortfall }

// A scenario's plan for these shelters. It's only made again if it has to be.
pub fn PlanCache.plan_for(self, supplied: Region, scenario: Int) -> Plan {
  entry = @entries[scenario]
  if entry.is_for(supplied) and entry.kept is some(made) { return made }
  plan.make(supplied, supplied.scenarios[scenario])
}
