import random
import ./fixtures { counts }
import ./model

fn added(shelter: Str, guests: Str, household: Str) -> Counts {
  smallest(counts(shelter).minus(counts(guests)), counts(household))
}

test "only what's missing is added" {
  expect added("sss", "ss", "ssd") == counts("sd")
  expect added("", "", "sapbd") == counts("sapbd")
  expect added("ssd", "s", "sd") == counts("")
}

test "spare special beds are lent before any is added" {
  expect added("apb", "", "ssss") == counts("s")
}

test "a guest in a better bed than it needs gets a plain one, and gives that up" {
  expect added("b", "a", "b") == counts("a")
  expect added("p", "s", "p") == counts("s")
}

test "where either would do, an accessible bed is added and not a powered one" {
  expect added("b", "", "ap") == counts("a")
}

test "a household of any size is worked out at once" {
  most = Int(u32.max_value())
  people = Counts { standard: most, accessible: most, powered: most, both: most, pets: most }
  expect smallest(Counts {}, people) == people
}

test "it's the first addition that works, when all are tried from the smallest up" (seed: u64) {
  var rng = random.new(seed)
  for _ in 0..20 {
    (shelter, guest) = (model.draw(edit rng, 6, 2), model.draw(edit rng, 4, 2))
    household = model.draw(edit rng, 4, 2)
    if not model.can_house(shelter, [guest]) { continue }
    expect smallest(shelter.minus(guest), household)
      == model.smallest_addition(shelter, [guest, household])
  }
}
