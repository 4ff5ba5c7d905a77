import ./drawn
import ./fixtures { counts, village }
import ./supplies

test "a plan that's kept is only used for the shelters that it was made for" (seed: u64) {
  region = drawn.for_supplies(drawn.small_region(seed), seed)
  found = supplies.find(region, PlanCache(region, (_, _) => {}), pack: 2)
  supplied = supplies.added_to(region, found.list)
  var plans = found.plans
  for at, scenario in region.scenarios {
    expect plans.entries[at].is_for(supplied)
    expect plans.plan_for(supplied, at) == plan.make(supplied, scenario)
    expect plans.plan_for(region, at) == plan.make(region, scenario)
    plans.entries[at].kept = none
    expect plans.plan_for(supplied, at) == plan.make(supplied, scenario)
  }
}

test "a plan's slow searches count once, and only when a pass asks for it" {
  set_time_limit(120s)

  // Each shelter has an odd bed that no pair can use, so a plan takes three slow searches.
  region = village("aaaaa ".repeat(20), "aa ".repeat(41))
  var plans = PlanCache(region, (_, _) => {}, plan_ahead_after: 0)
  plans.update(region, [0, 1])
  expect plans.slow_searches == 0

  supplied = supplies.added_to(region, [counts("d")])
  plans.update(supplied, [0, 1])
  expect plans.entries[1].is_for(supplied) and plans.slow_searches == 3
  for _ in 0..2 {
    plans.update(supplied, [1])
    expect plans.slow_searches == 6
  }
}
