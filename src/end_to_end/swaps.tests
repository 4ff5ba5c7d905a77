// Like households swap shelters if that shortens their trips.

import server/scenarios
import ../csv_files { from_words }
import ../main { expect_output }

test "like households don't pass each other on the road" with scenarios {
  stdout = """
    == calm ==
    Closed roads: none

    Placed
      Abara goes to School
        beds: 2 standard
        route: Mill -[WestRoad]-> West (4 km)
      Brandt goes to Hall
        beds: 2 standard
        route: already at East

    Capacity left  standard  accessible  powered  accessible+powered    pets
      School         0 of 2      0 of 0   0 of 0              0 of 0  0 of 0
      Hall           0 of 2      0 of 0   0 of 0              0 of 0  0 of 0

    == Summary ==
    Households (people)  placed  turned away  cut off
      calm                2 (4)        0 (0)    0 (0)

    """

  files = from_words(
    roads: "WestRoad,West,Mill,4.0 EastRoad,Mill,East,3.0",
    shelters: "School,West,2,0,0,0,0 Hall,East,2,0,0,0,0",
    households: "Abara,Mill,2,0,0,0,0 Brandt,East,2,0,0,0,0",
    scenarios: "calm,",
  )

  expect_output(files, stdout)
}

test "a swap goes by the roads that each scenario leaves open" with scenarios {
  stdout = """
    == calm ==
    Closed roads: none

    Placed
      Chen goes to Hall
        beds: 1 standard, 1 powered; 1 pet
        route: Mill -[EastRoad]-> East (3 km)
      Dufour goes to School
        beds: 1 standard, 1 powered; 1 pet
        route: Farm -[Ford]-> West (1.5 km)

    Capacity left  standard  accessible  powered  accessible+powered    pets
      School         0 of 1      0 of 0   0 of 1              0 of 0  0 of 1
      Hall           0 of 1      0 of 0   0 of 1              0 of 0  0 of 1

    == flood ==
    Closed roads: Ford

    Placed
      Chen goes to School
        beds: 1 standard, 1 powered; 1 pet
        route: Mill -[WestRoad]-> West (4 km)
      Dufour goes to Hall
        beds: 1 standard, 1 powered; 1 pet
        route: Farm -[FarmLane]-> East (1 km)

    Capacity left  standard  accessible  powered  accessible+powered    pets
      School         0 of 1      0 of 0   0 of 1              0 of 0  0 of 1
      Hall           0 of 1      0 of 0   0 of 1              0 of 0  0 of 1

    == Summary ==
    Households (people)  placed  turned away  cut off
      calm                2 (4)        0 (0)    0 (0)
      flood               2 (4)        0 (0)    0 (0)

    """

  files = from_words(
    roads: "WestRoad,West,Mill,4.0 EastRoad,Mill,East,3.0 FarmLane,Farm,East,1.0 Ford,Farm,West,1.5",
    shelters: "School,West,1,0,1,0,1 Hall,East,1,0,1,0,1",
    households: "Chen,Mill,1,0,1,0,1 Dufour,Farm,1,0,1,0,1",
    scenarios: "calm, flood,Ford",
  )

  expect_output(files, stdout)
}

test "after a swap, a household still goes to a nearer shelter with room" with scenarios {
  stdout = """
    == calm ==
    Closed roads: none

    Placed
      Abara goes to Church
        beds: 2 standard
        route: Mill -[NorthRoad]-> North (3.5 km)
      Brandt goes to Hall
        beds: 2 standard
        route: already at East

    Capacity left  standard  accessible  powered  accessible+powered    pets
      School         2 of 2      0 of 0   0 of 0              0 of 0  0 of 0
      Hall           0 of 2      0 of 0   0 of 0              0 of 0  0 of 0
      Church         0 of 2      0 of 0   0 of 0              0 of 0  0 of 0

    == Summary ==
    Households (people)  placed  turned away  cut off
      calm                2 (4)        0 (0)    0 (0)

    """

  files = from_words(
    roads: "WestRoad,West,Mill,4.0 EastRoad,Mill,East,3.0 NorthRoad,Mill,North,3.5 Bypass,East,West,5.0",
    shelters: "School,West,2,0,0,0,0 Hall,East,2,0,0,0,0 Church,North,2,0,0,0,0",
    households: "Abara,Mill,2,0,0,0,0 Brandt,East,2,0,0,0,0",
    scenarios: "calm,",
  )

  expect_output(files, stdout)
}

test "a swap that saves nothing isn't made, and living near a shelter wins no place"
    with scenarios {
  stdout = """
    == calm ==
    Closed roads: none

    Placed
      Abara goes to Hall
        beds: 2 standard
        route: Farm -[FarmLane]-> Mill -[EastRoad]-> East (5 km)
      Brandt goes to School
        beds: 2 standard
        route: Mill -[WestRoad]-> West (4 km)

    Not placed
      Evans (needs 2 standard) fits no shelter that it can reach
        School lacks beds (2 needed, 0 of 2 left)
        Hall lacks beds (2 needed, 0 of 2 left)

    Capacity left  standard  accessible  powered  accessible+powered    pets
      School         0 of 2      0 of 0   0 of 0              0 of 0  0 of 0
      Hall           0 of 2      0 of 0   0 of 0              0 of 0  0 of 0

    == Summary ==
    Households (people)  placed  turned away  cut off
      calm                2 (4)        1 (2)    0 (0)

    """

  files = from_words(
    roads: "WestRoad,West,Mill,4.0 EastRoad,Mill,East,3.0 FarmLane,Farm,Mill,2.0",
    shelters: "School,West,2,0,0,0,0 Hall,East,2,0,0,0,0",
    households: "Abara,Farm,2,0,0,0,0 Brandt,Mill,2,0,0,0,0 Evans,East,2,0,0,0,0",
    scenarios: "calm,",
  )

  expect_output(files, stdout)
}

test "one swap can lead to another" with scenarios {
  stdout = """
    == calm ==
    Closed roads: none

    Placed
      Abara goes to Depot
        beds: 1 standard
        route: Mill -[R4]-> D (4 km)
      Brandt goes to Hall
        beds: 1 standard
        route: already at A
      Chen goes to School
        beds: 1 standard
        route: already at B
      Dufour goes to Church
        beds: 1 standard
        route: already at C

    Capacity left  standard  accessible  powered  accessible+powered    pets
      Hall           0 of 1      0 of 0   0 of 0              0 of 0  0 of 0
      School         0 of 1      0 of 0   0 of 0              0 of 0  0 of 0
      Church         0 of 1      0 of 0   0 of 0              0 of 0  0 of 0
      Depot          0 of 1      0 of 0   0 of 0              0 of 0  0 of 0

    == Summary ==
    Households (people)  placed  turned away  cut off
      calm                4 (4)        0 (0)    0 (0)

    """

  files = from_words(
    roads: "R1,Mill,A,1.0 R2,A,B,2.0 R3,B,C,3.0 R4,Mill,D,4.0",
    shelters: "Hall,A,1,0,0,0,0 School,B,1,0,0,0,0 Church,C,1,0,0,0,0 Depot,D,1,0,0,0,0",
    households: "Abara,Mill,1,0,0,0,0 Brandt,A,1,0,0,0,0 Chen,B,1,0,0,0,0 Dufour,C,1,0,0,0,0",
    scenarios: "calm,",
  )

  expect_output(files, stdout)
}
