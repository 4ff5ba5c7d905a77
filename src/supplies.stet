// Works out one list of beds and pet spaces to add, which has to serve every scenario. A list has
// an item for each shelter.

part hurry

import ./addition
import ./allocate
import ./beds { Counts }
import ./plan_cache { PlanCache, Shortfall }
import ./region { Household, Region, Scenario, Shelter }
import ./routes { RoadMap }
import ./rules

pub fn added_to(region: Region, list: [Counts]) -> Region {
  var supplied = region
  for at, extra in list {
    supplied.shelters[at].capacity = region.shelters[at].capacity.plus(extra)
  }

  supplied
}

// How many standard beds come in a pack.
pub type Pack = Int where 1 <= it <= 1000

// The finished list, and each scenario's plan with that added.
pub data Supplies { list: List<Counts>, plans: PlanCache }

// `plans` are those without supplies. Only tests pass `hurry_limits`.
pub fn find(
  region: Region,
  take plans: PlanCache,
  pack: Pack = 1,
  hurry_limits: HurryLimits = HurryLimits {},
) -> Supplies {
  claim rules.keeps_limits(region, result.list), rules.is_in_packs(region, result.list, pack)

  var draft = Draft(region, plans, hurry_limits)
  if draft.serve_all() is :too_slow { draft.finish_in_a_hurry() }
  draft.fill_packs(pack)
  Supplies { list: draft.list, plans: draft.plans }
}

// Rule 14, which compares two lists. This is only here to be proved.
pub fn packs_never_give_less(region: Region, plans: PlanCache, pack: Pack) -> ProofOnly<Bool> {
  claim result

  in_packs = find(region, plans, pack)
  singly = find(region, plans)
  proof_only(rules.gives_no_less(in_packs.list, singly.list))
}

// A list that's being worked out. It only ever grows.
type Draft {
  region: read Region,
  order: List<Int>,  // The scenarios, by how many people they turn away without supplies.
  list: List<Counts>,
  plans: PlanCache,
  hurry_limits: HurryLimits,
  is_hurried: Bool = false,
  has_served_needs: Bool = false,  // Whether a pass for those with needs has ever added nothing.
}
  claim rules.keeps_limits(@region, @list)

fn Draft.new(region: Region, take plans: PlanCache, hurry_limits: HurryLimits) -> Draft {
  order = List.filled_by(region.scenarios.size, at => Int(at)).sorted_by(at => {
    -plans.shortfall(at).turned_away.sum(number => region.households[number].people.total())
  })

  Draft { region, order, list: region.shelters.map(_ => Counts {}), plans, hurry_limits }
}

// Whom a pass serves.
type Group = with_needs | without_needs

fn Group.has(self, people: Counts) -> Bool { people.has_needs() == (self is :with_needs) }

// How a pass ended.
type Ending =
  | added
  | added_nothing
  | too_slow  // It added something, and stopped there because it's time to hurry.

// Makes passes until they add nothing, or until it's time to hurry.
fn Draft.serve_all(edit self) -> Ending {
  claim rules.gives_no_less(@list, old @list)

  // This ends because a shelter only gets more of something while it's short of something, and it
  // can't be short of what it has enough of for the whole region.
  loop {
    var ending = @pass(@order, :with_needs)
    if ending is :added_nothing {
      @has_served_needs = true
      ending = @pass(@order, :without_needs)
    }

    if ending is not :added { return ending }
  }
}

// Plans each of these scenarios with the list so far, and serves those of the group that it turns
// away.
fn Draft.pass(edit self, scenarios: [Int], group: Group) -> Ending {
  claim rules.gives_no_less(@list, old @list)

  var ending = Ending.added_nothing
  for turn, at in scenarios {
    @plans.update(added_to(@region, @list), scenarios[turn..])
    before = copy @list
    serve(edit @list, @region, @region.scenarios[at], @plans.shortfall(at), group)
    if @list == before { continue }

    // A hurry waits for an addition, since every plan is then out of date anyway.
    if @should_start_hurrying() { return :too_slow }
    ending = :added
  }

  ending
}

// `shortfall` is the scenario's, with the list so far.
fn serve(
  edit list: List<Counts>,
  region: Region,
  scenario: Scenario,
  shortfall: Shortfall,
  group: Group,
) {
  waiting =
    Set.of(shortfall.turned_away.filter(number => group.has(region.households[number].people)))
  if waiting.is_empty() { return }

  // Those without needs would give way to those with.
  var guests = if group is :with_needs {
    copy shortfall.guests_with_needs
  } else {
    copy shortfall.guests
  }

  roads = RoadMap(region, scenario)
  for district in roads.districts {
    queue = district.households.filter(number => waiting.has(number))
    for number in queue.sorted_by(number => allocate.rank(region.households[number].people)) {
      Household { place, people, .. } = region.households[number]
      offers = district.shelters.filter_map(at => {
        extra = try allowed_addition(region.shelters[at], list[at], guests[at], people)
        Offer { shelter: at, extra, meters: roads.meters(place, at) }
      })

      Offer { shelter, extra, .. } = offers.min_by(offer => offer.rank()) else continue
      list[shelter] = list[shelter].plus(extra)
      guests[shelter] = guests[shelter].plus(people)
    }
  }
}

// The smallest addition that lets a shelter hold some people too, unless that's over its limit.
fn allowed_addition(shelter: Shelter, added: Counts, guests: Counts, people: Counts) -> Counts? {
  extra = addition.smallest(shelter.capacity.plus(added).minus(guests), people)
  if shelter.max_extra_beds is some(limit) and added.total() + extra.total() > limit { return none }
  extra
}

type Offer { shelter: Int, extra: Counts, meters: Int }

// Lower comes first: the smallest, then the nearest, then by the file.
fn Offer.rank(self) -> (addition.Bulk, Int, Int) { (addition.bulk(@extra), @meters, @shelter) }

// More beds don't always house more households. Spare cots may let in one that takes the place of
// others, so anyone whom the rounded list turns away is served too (rule 11).
fn Draft.fill_packs(edit self, pack: Pack) {
  claim rules.is_in_packs(@region, @list, pack)
  claim rules.gives_no_less(@list, old @list), pack > 1 or @list == old @list

  // This ends because there's only more to round if the passes have added something.
  while round_up(edit @list, @region, pack) {
    if @serve_all() is :too_slow { @start_over_in_a_hurry() }
  }
}

// Returns whether anything was added.
fn round_up(edit list: List<Counts>, region: Region, pack: Pack) -> Bool {
  before = copy list
  for at, shelter in region.shelters { list[at] = rounded(list[at], shelter, pack) }
  list != before
}

// Fills the last pack of standard beds, as far as the shelter's limit allows.
fn rounded(extra: Counts, shelter: Shelter, pack: Pack) -> Counts {
  claim result == Counts { ..extra, standard: result.standard }
  claim result.standard < extra.standard + pack  // No pack is bought that isn't needed.

  whole_packs = extra.standard.round_up(pack)
  limit = shelter.max_extra_beds else return Counts { ..extra, standard: whole_packs }
  Counts { ..extra, standard: min(whole_packs, limit - extra.special()) }
}
