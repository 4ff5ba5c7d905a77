// Works out one list of beds and pet spaces to add, which has to serve every scenario. A list has
// an item for each shelter.

import ./addition
import ./allocate
import ./beds { Counts }
import ./plan_cache { PlanCache, Shortfall }
import ./region { Household, Region, Scenario, Shelter }
import ./routes { RoadMap }
import ./rules

pub fn added_to(region: Region, list: [Counts]) -> Region {
  var supplied = region
  for at, extra in list {
    supplied.shelters[at].capacity = region.shelters[at].capacity.plus(extra)
  }

  supplied
}

// Whom a pass serves.
type Group = with_needs | without_needs

fn Group.has(self, people: Counts) -> Bool { people.has_needs() == (self is :with_needs) }

fn nothing(region: Region) -> List<Counts> { region.shelters.map(_ => Counts {}) }

// How many standard beds come in a pack.
pub type Pack = Int where 1 <= it <= 1000

// A list that's only just big enough makes every plan slow, and now and then one misses somebody.
// Each miss adds a little, and then every scenario has to be planned again. So once a large
// region's passes have taken many slow searches, they hurry. Only tests change the limits.
pub type Pace {
  min_households: Int = 1000,   // A smaller region never hurries.
  min_slow_searches: Int = 50,  // This many take a few seconds. Most regions need none.
  is_hurried: Bool = false,
}

fn Pace.should_start_hurrying(self, region: Region, plans: PlanCache) -> Bool {
  not @is_hurried
    and plans.slow_searches >= @min_slow_searches
    and region.households.size >= @min_households
}

// `plans` are without supplies at first, and with the list at the end.
pub fn find(
  region: Region,
  edit plans: PlanCache,
  pack: Pack = 1,
  first_pace: Pace = Pace {},
) -> List<Counts> {
  claim rules.keeps_limits(region, result), rules.is_in_packs(region, result, pack)

  order = List.filled_by(region.scenarios.size, at => Int(at)).sorted_by(at => {
    -plans.shortfall(at).turned_away.sum(number => region.households[number].people.total())
  })

  var pace = first_pace
  var list = unrounded_list(edit plans, edit pace, region, order)
  fill_packs(edit list, edit plans, edit pace, region, order, pack)
  list
}

// Makes passes until they add nothing, or takes a short cut once they hurry.
fn unrounded_list(
  edit plans: PlanCache,
  edit pace: Pace,
  region: Region,
  order: [Int],
) -> List<Counts> {
  claim rules.keeps_limits(region, result)

  var list = nothing(region)

  // Where space is limited, those with needs in every scenario get it first, even in a hurry.
  var may_cut_short = region.shelters.all(shelter => shelter.max_extra_beds is none)
  while not (pace.is_hurried and may_cut_short) {
    if pass(edit list, edit plans, edit pace, region, order, :with_needs) { continue }
    if pace.is_hurried { break }
    if not pass(edit list, edit plans, edit pace, region, order, :without_needs) { return list }
    may_cut_short = true
  }

  // What houses the worst scenario, with some to spare, usually houses the others at the first try.
  // Its households with needs have had a turn already.
  for _ in 0..2 {
    _ = pass(edit list, edit plans, edit pace, region, order.first_items(1), :without_needs)
  }

  list = with_spares(list, region)
  serve_all(edit list, edit plans, edit pace, region, order)
  list
}

const items_per_spare = 15  // With 20, some counties still had to start over several times.

// Counts each kind down the list, and adds a spare wherever a fifteenth one is. A shelter with a
// limit gets no spare beds, since somebody may yet need the space for another kind.
fn with_spares(list: [Counts], region: Region) -> List<Counts> {
  proved require rules.keeps_limits(region, list)
  claim rules.keeps_limits(region, result), rules.gives_no_less(result, list)

  var padded = copy list, so_far = Counts {}
  for at, shelter in region.shelters {
    spare = spares_for(so_far.plus(list[at])).minus(spares_for(so_far))
    padded[at] = list[at].plus(
      if shelter.max_extra_beds is none { spare } else { Counts { pets: spare.pets } }
    )
    so_far = so_far.plus(list[at])
  }

  padded
}

fn spares_for(items: Counts) -> Counts {
  Counts {
    standard: items.standard / items_per_spare,
    accessible: items.accessible / items_per_spare,
    powered: items.powered / items_per_spare,
    both: items.both / items_per_spare,
    pets: items.pets / items_per_spare,
  }
}

// Rule 14, which compares two lists. This is only here to be proved.
pub fn packs_never_give_less(region: Region, plans: PlanCache, pack: Pack) -> ProofOnly<Bool> {
  claim result

  var first = copy plans, second = copy plans
  in_packs = find(region, edit first, pack)
  singly = find(region, edit second)
  proof_only(rules.gives_no_less(in_packs, singly))
}

// More beds don't always house more households. Spare cots may let in one that takes the place of
// others, so anyone whom the rounded list turns away is served too (rule 11).
fn fill_packs(
  edit list: List<Counts>,
  edit plans: PlanCache,
  edit pace: Pace,
  region: Region,
  order: [Int],
  pack: Pack,
) {
  proved require rules.keeps_limits(region, list)
  claim rules.keeps_limits(region, list), rules.is_in_packs(region, list, pack)
  claim rules.gives_no_less(list, old list), pack > 1 or list == old list

  // This ends because there's only more to round if the passes have added something.
  while round_up(edit list, region, pack) {
    serve_all(edit list, edit plans, edit pace, region, order)
  }
}

// Returns whether anything was added.
fn round_up(edit list: List<Counts>, region: Region, pack: Pack) -> Bool {
  before = copy list
  for at, shelter in region.shelters { list[at] = rounded(list[at], shelter, pack) }
  list != before
}

// Fills the last pack of standard beds, as far as the shelter's limit allows.
fn rounded(extra: Counts, shelter: Shelter, pack: Pack) -> Counts {
  claim result == Counts { ..extra, standard: result.standard }
  claim result.standard < extra.standard + pack  // No pack is bought that isn't needed.

  whole_packs = extra.standard.round_up(pack)
  limit = shelter.max_extra_beds else return Counts { ..extra, standard: whole_packs }
  Counts { ..extra, standard: min(whole_packs, limit - extra.special()) }
}

// Makes passes until they add nothing.
fn serve_all(
  edit list: List<Counts>,
  edit plans: PlanCache,
  edit pace: Pace,
  region: Region,
  order: [Int],
) {
  proved require rules.keeps_limits(region, list)
  claim rules.keeps_limits(region, list), rules.gives_no_less(list, old list)

  // This ends because a shelter only gets more of something while it's short of something, and it
  // can't be short of what it has enough of for the whole region.
  loop {
    if pass(edit list, edit plans, edit pace, region, order, :with_needs) { continue }
    if not pass(edit list, edit plans, edit pace, region, order, :without_needs) { return }
  }
}

// Returns whether anything was added.
fn pass(
  edit list: List<Counts>,
  edit plans: PlanCache,
  edit pace: Pace,
  region: Region,
  order: [Int],
  group: Group,
) -> Bool {
  proved require rules.keeps_limits(region, list)
  claim rules.keeps_limits(region, list), rules.gives_no_less(list, old list)

  before = copy list
  for turn, at in order {
    plans.update(added_to(region, list), order[turn..])
    had = copy list
    serve(edit list, region, region.scenarios[at], plans.shortfall(at), group)

    // This waits for an addition, since every plan is then out of date anyway.
    if list != had and pace.should_start_hurrying(region, plans) {
      pace.is_hurried = true
      break
    }
  }

  list != before
}

// `shortfall` is the scenario's, with the list so far.
fn serve(
  edit list: List<Counts>,
  region: Region,
  scenario: Scenario,
  shortfall: Shortfall,
  group: Group,
) {
  waiting =
    Set.of(shortfall.turned_away.filter(number => group.has(region.households[number].people)))
  if waiting.is_empty() { return }

  // Those without needs would give way to those with.
  var guests = if group is :with_needs {
    copy shortfall.guests_with_needs
  } else {
    copy shortfall.guests
  }

  roads = RoadMap(region, scenario)
  for district in roads.districts {
    queue = district.households.filter(number => waiting.has(number))
    for number in queue.sorted_by(number => allocate.rank(region.households[number].people)) {
      Household { place, people, .. } = region.households[number]
      offers = district.shelters.filter_map(at => {
        extra = try allowed_addition(region.shelters[at], list[at], guests[at], people)
        Offer { shelter: at, extra, meters: roads.meters(place, at) }
      })

      Offer { shelter, extra, .. } = offers.min_by(offer => offer.rank()) else continue
      list[shelter] = list[shelter].plus(extra)
      guests[shelter] = guests[shelter].plus(people)
    }
  }
}

// The smallest addition that lets a shelter hold some people too, unless that's over its limit.
fn allowed_addition(shelter: Shelter, added: Counts, guests: Counts, people: Counts) -> Counts? {
  extra = addition.smallest(shelter.capacity.plus(added).minus(guests), people)
  if shelter.max_extra_beds is some(limit) and added.total() + extra.total() > limit { return none }
  extra
}

type Offer { shelter: Int, extra: Counts, meters: Int }

// Lower comes first: the smallest, then the nearest, then by the file.
fn Offer.rank(self) -> (addition.Bulk, Int, Int) { (addition.bulk(@extra), @meters, @shelter) }
