// What the planner's files describe. Records refer to each other by position in a Region's lists.

import ./beds { Counts }

// A road can be driven both ways. `from` and `to` are places.
pub data Road { name: Text, from: Int, to: Int, meters: u32 }

pub data Shelter {
  name: Text,
  place: Int,
  capacity: Counts,
  max_extra_beds: u32? = none,  // How many more beds it has space for, if there's a limit.
} where capacity.is_real()

pub data Household { name: Text, place: Int, people: Counts }
pub data Scenario { name: Text, closed_roads: Set<Int> }

pub data Region {
  places: List<Text>,
  roads: List<Road>,
  shelters: List<Shelter>,
  households: List<Household>,
  scenarios: List<Scenario>,
}
