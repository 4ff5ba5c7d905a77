== all open ==
Closed roads: none

Placed
  Abara goes to Hilltop School
    beds: 4 standard; 1 pet
    route: Harbor -[Quay Road]-> Old Town -[High Street]-> Hilltop (3.7 km)
  Brandt goes to Hilltop School
    beds: 1 standard, 1 accessible
    route: Old Town -[High Street]-> Hilltop (2.5 km)
  Chen goes to Hilltop School
    beds: 1 standard, 1 accessible+powered
    route: Eastbank -[North Bridge]-> Old Town -[High Street]-> Hilltop (3.3 km)
  Dufour goes to Hilltop School
    beds: 2 standard; 1 pet
    route: Gull Island -[Causeway]-> Harbor -[Quay Road]-> Old Town -[High Street]-> Hilltop (5.7 km)
  Ekwueme goes to Eastbank Hall
    beds: 2 standard, 1 powered
    route: already at Eastbank
  Farouk goes to Eastbank Hall
    beds: 1 accessible
    route: Harbor -[Quay Road]-> Old Town -[North Bridge]-> Eastbank (2 km)

Capacity left     standard  accessible  powered  accessible+powered    pets
  Hilltop School    0 of 8      0 of 1   0 of 0              0 of 1  0 of 2
  Eastbank Hall     2 of 4      0 of 1   0 of 1              0 of 0  0 of 0

== storm surge ==
Closed roads: Causeway

Placed
  Abara goes to Hilltop School
    beds: 4 standard; 1 pet
    route: Harbor -[Quay Road]-> Old Town -[High Street]-> Hilltop (3.7 km)
  Brandt goes to Hilltop School
    beds: 1 standard, 1 accessible
    route: Old Town -[High Street]-> Hilltop (2.5 km)
  Chen goes to Hilltop School
    beds: 1 standard, 1 accessible+powered
    route: Eastbank -[North Bridge]-> Old Town -[High Street]-> Hilltop (3.3 km)
  Ekwueme goes to Eastbank Hall
    beds: 2 standard, 1 powered
    route: already at Eastbank
  Farouk goes to Eastbank Hall
    beds: 1 accessible
    route: Harbor -[Quay Road]-> Old Town -[North Bridge]-> Eastbank (2 km)

Not placed
  Dufour (needs 2 standard; 1 pet) is cut off: no open roads lead from Gull Island to a shelter

Capacity left     standard  accessible  powered  accessible+powered    pets
  Hilltop School    2 of 8      0 of 1   0 of 0              0 of 1  1 of 2
  Eastbank Hall     2 of 4      0 of 1   0 of 1              0 of 0  0 of 0

== river flood ==
Closed roads: North Bridge, Ford Lane

Placed
  Abara goes to Hilltop School
    beds: 4 standard; 1 pet
    route: Harbor -[Quay Road]-> Old Town -[High Street]-> Hilltop (3.7 km)
  Brandt goes to Hilltop School
    beds: 1 standard, 1 accessible
    route: Old Town -[High Street]-> Hilltop (2.5 km)
  Dufour goes to Hilltop School
    beds: 2 standard; 1 pet
    route: Gull Island -[Causeway]-> Harbor -[Quay Road]-> Old Town -[High Street]-> Hilltop (5.7 km)
  Ekwueme goes to Eastbank Hall
    beds: 2 standard, 1 powered
    route: already at Eastbank
  Farouk goes to Hilltop School
    beds: 1 accessible+powered in place of accessible
    route: Harbor -[Quay Road]-> Old Town -[High Street]-> Hilltop (3.7 km)

Not placed
  Chen (needs 1 standard, 1 accessible+powered) fits no shelter that it can reach
    Eastbank Hall lacks accessible+powered beds (1 needed, it has none)

Capacity left     standard  accessible  powered  accessible+powered    pets
  Hilltop School    1 of 8      0 of 1   0 of 0              0 of 1  0 of 2
  Eastbank Hall     2 of 4      1 of 1   0 of 1              0 of 0  0 of 0

== Summary ==
Households (people)  placed  turned away  cut off
  all open           6 (14)        0 (0)    0 (0)
  storm surge        5 (12)        0 (0)    1 (2)
  river flood        5 (12)        1 (2)    0 (0)
