part of supplies

// The short cut for a large region that's slow to plan.
//
// A list that's only just big enough makes every plan slow, and now and then one misses somebody.
// Each miss adds a little, and then every scenario has to be planned again. What houses the worst
// scenario, with some to spare, usually houses the others at the first try.

pub data HurryLimits {
  min_households: Int = 1000,   // A smaller region never hurries.
  min_slow_searches: Int = 50,  // This many take a few seconds. Most regions need none.
}

// The passes only stop for this once.
fn Draft.should_start_hurrying(self) -> Bool {
  not @is_hurried
    and @region.households.size >= @hurry_limits.min_households
    and @plans.slow_searches >= @hurry_limits.min_slow_searches
}

// A second pass serves those whom the first one's additions didn't house. More would be slow, since
// they can't be planned side by side, and the spares cover the rest.
const worst_scenario_passes = 2

// These are README.md's four steps.
fn Draft.finish_in_a_hurry(edit self) {
  @is_hurried = true

  // 1. Where space is limited, those with needs in every scenario get it first.
  has_limits = @region.shelters.any(shelter => shelter.max_extra_beds is not none)
  if has_limits and not @has_served_needs {
    while @pass(@order, :with_needs) is :added {}
  }

  // 2. The worst scenario is served alone. Its households with needs have had a turn already.
  worst = copy @order.first_items(1)
  for _ in 0..worst_scenario_passes { _ = @pass(worst, :without_needs) }

  // 3. The list gains its spares.
  @list = with_spares(@list, @region)

  // 4. The usual passes confirm it.
  _ = @serve_all()
}

// For a hurry that only starts once the list has been rounded to packs, and is too late for spares.
fn Draft.start_over_in_a_hurry(edit self) {
  claim rules.gives_no_less(@list, old @list)

  @is_hurried = true
  _ = @serve_all()
}

const items_per_spare = 15  // With 20, some counties still had to start over several times.

// Counts each kind down the list, and adds a spare wherever a fifteenth one is. A shelter with a
// limit gets no spare beds, since somebody may yet need the space for another kind.
fn with_spares(list: [Counts], region: Region) -> List<Counts> {
  proved require rules.keeps_limits(region, list)
  claim rules.keeps_limits(region, result), rules.gives_no_less(result, list)

  var padded = copy list, so_far = Counts {}
  for at, shelter in region.shelters {
    spare = spares_for(so_far.plus(list[at])).minus(spares_for(so_far))
    padded[at] = list[at].plus(
      if shelter.max_extra_beds is none { spare } else { Counts { pets: spare.pets } }
    )
    so_far = so_far.plus(list[at])
  }

  padded
}

fn spares_for(items: Counts) -> Counts {
  Counts {
    standard: items.standard / items_per_spare,
    accessible: items.accessible / items_per_spare,
    powered: items.powered / items_per_spare,
    both: items.both / items_per_spare,
    pets: items.pets / items_per_spare,
  }
}
