import ./drawn
import ./model

test "trades find room in a small district just when there is some, and keep the terms" (
  seed: u64,
) {
  set_time_limit(120s)
  var rng = random.new(seed)
  terms = each(Terms.any_bed, Terms.no_spilling)
  var packing = drawn.small_packing(edit rng, terms)
  newcomer = packing.shelter_of.find_where(place => place is none) else return
  everyone = List
    .filled_by(packing.shelter_of.size, party => party)
    .filter(party => party == newcomer or packing.shelter_of[party] is not none)

  capacities = copy packing.problem.capacities
  opening = find(packing, newcomer, terms, steps: 30_000) else {
    people = everyone.map(party => packing.people(party))
    expect not model.can_all_fit(capacities, people, terms != :no_spilling)
    return
  }

  opening.apply(edit packing, newcomer)
  expect everyone.all(party => packing.shelter_of[party] is not none)
  for at, capacity in capacities {
    guests = everyone.filter(party => packing.shelter_of[party] == at)
    expect model.can_house(
      capacity,
      guests.map(party => packing.people(party)),
      terms != :no_spilling,
    )
  }
}
