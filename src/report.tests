import ./drawn
import ./fixtures { valley }
import ./reader { Reader }

test "a plan is written in full" {
  region = valley()
  var text = ""
  write_plan(region, region.scenarios[0], plan.make(region, region.scenarios[0]), s => text.add(s))
  expect text == """
    == flood ==
    Closed roads: Quay

    Placed
      Ash goes to Hall
        beds: 1 standard, 1 accessible+powered in place of powered, 1 accessible in place of standard
        route: Mill -[Steps]-> Hill (1.25 km)

    Not placed
      Bell (needs 1 accessible; 1 pet) fits no shelter that it can reach
        Pier lacks accessible beds (1 needed, it has none) and pet spaces (1 needed, it has none)
        Hall lacks pet spaces (1 needed, it has none)
      Cole (needs 1 standard) is cut off: no open roads lead from Dock to a shelter

    Capacity left  standard  accessible  powered  accessible+powered    pets
      Pier           1 of 1      0 of 0   0 of 0              0 of 0  0 of 0
      Hall           0 of 1      0 of 1   0 of 0              1 of 2  0 of 0


    """
}

test "the summary counts households and people" {
  region = valley()
  var summary = Summary()
  for scenario in region.scenarios { summary.add(region, scenario, plan.make(region, scenario)) }
  expect summary.text() == """
    == Summary ==
    Households (people)  placed  turned away  cut off
      flood               1 (3)        1 (1)    1 (1)
      calm                2 (4)        1 (1)    0 (0)

    """
}

test "a route lists each road and place, and a whole length keeps its zeros" {
  expect route_text(valley(), Route { places: [0, 1, 2], roads: [0, 1], meters: 10_000 })
    == "Dock -[Quay]-> Mill -[Steps]-> Hill (10 km)"
  expect route_text(valley(), Route { places: [2], roads: [], meters: 0 }) == "already at Hill"
}

test "a lack says how much is left" {
  expect lack_text(Lack { resource: :any_bed, needed: 4, left: 1, capacity: 30 })
    == "beds (4 needed, 1 of 30 left)"
  expect lack_text(Lack { resource: :powered, needed: 1, left: 0, capacity: 2 })
    == "powered beds (1 needed, 0 of 2 left)"
  expect lack_text(Lack { resource: :special, needed: 2, left: 1, capacity: 1 })
    == "accessible or powered beds (2 needed, 1 of 1 left)"
}

test "a plan says when its search gave up, and for whom" {
  region = valley()
  var text = "", doubtful = plan.make(region, region.scenarios[0])
  doubtful.doubts = [1]
  write_plan(region, region.scenarios[0], doubtful, s => text.add(s))
  expect text.contains(
    "so more might fit.\nThat affects 1 of the unplaced households, 1 with special"
  )

  expect text.contains("special needs.\n  Bell (needs 1 accessible; 1 pet)\n\nCapacity left")
}

test "any plan's text reads back as that plan" (seed: u64, scale: u16) {
  var region = each(drawn.small_region(seed), drawn.crowded_region(seed))
  for edit road in region.roads { road.meters *= scale }

  // With no patience, many plans have a note.
  made = plan.make(region, region.scenarios[0], patience: 0)
  var text = ""
  write_plan(region, region.scenarios[0], made, s => text.add(s))

  var printed = Reader(region, text)
  printed.expect_plan(region.scenarios[0], made)
  expect printed.is_done()
}

test "those still unplaced are followed by any note" {
  region = valley()
  var text = "", doubtful = plan.make(region, region.scenarios[1])
  doubtful.doubts = [1]
  write_still_unplaced(region, region.scenarios[1], doubtful, s => text.add(s))
  expect text == """

    == Still not placed: calm ==
      Bell (needs 1 accessible; 1 pet) fits no shelter that it can reach
        Pier lacks accessible beds (1 needed, it has none) and pet spaces (1 needed, it has none)
        Hall lacks pet spaces (1 needed, it has none)

    Note: not every way of moving households between shelters was tried, so more might fit.
    That affects 1 of the unplaced households, 1 with special needs.
      Bell (needs 1 accessible; 1 pet)

    """
}
