import ./fixtures { packed, picture }

// Finds room for the last household, and shows where everyone ends up.
fn after(shelters: Str, households: Str, before: Str, terms: Terms = :any_bed) -> Text {
  var packing = packed(shelters, households, before)
  newcomer = before.size - 1
  match find(packing, newcomer, terms) {
    :impossible => return "impossible"
    :gave_up => return "gave up"
    :found(opening) => { opening.apply(edit packing, newcomer) }
  }

  picture(packing.shelter_of)
}

test "nobody moves if there's room already" { expect after("s s", "s s", "0-") == "01" }

test "a household gives up a bed that it doesn't need for one that will do" {
  expect after("b a", "a p", "0-") == "10"
}

test "several households leave to make room for a large one" {
  expect after("aaa a a a", "a a a aaa", "000-") == "3210"
}

test "a move can knock on, or be a swap" {
  expect after("ad adp p", "a ap ad", "01-") == "impossible"
  expect after("ad b p", "a p ad", "01-") == "120"
  expect after("aaaa aaa", "aaa aa aa", "01-") == "100"
}

test "it's impossible if there's too little in total, or it's in the wrong places" {
  expect after("ss s", "ss ss", "0-") == "impossible"
  expect after("sss sss", "ss ss ss", "01-") == "impossible"
  expect after("a sd", "ad", "-") == "impossible"
}

test "a search that runs out of steps says so" {
  packing = packed("aaaa aaa", "aaa aa aa", "01-")
  expect find_within(packing, 2, :any_bed, [Effort { moves: 9, knock_ons: 9, steps: 2 }])
    == :gave_up
  expect find_within(packing, 2, :any_bed, [Effort { moves: 1, knock_ons: 9, steps: 99 }])
    == :gave_up
  expect find_within(packing, 2, :any_bed, [Effort { moves: 9, knock_ons: 0, steps: 99 }])
    == :gave_up
}

test "the terms can forbid spilling, or moving a household with needs" {
  expect after("aas as", "as ass", "0-") == "10"
  expect after("aas as", "as ass", "0-", :no_spilling) == "impossible"
  expect after("aass as", "as ass", "0-", :no_spilling) == "10"
  expect after("as a", "a ss", "0-") == "10"
  expect after("as a", "a ss", "0-", :needs_stay) == "impossible"
}
