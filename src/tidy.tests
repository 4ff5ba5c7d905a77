import ./fixtures { packed, picture }

fn tidied(shelters: Str, households: Str, before: Str, terms: Terms = :any_bed) -> Text {
  var packing = packed(shelters, households, before)
  has_moved = improve(edit packing, List.filled_by(before.size, party => party), terms)
  expect has_moved == (picture(packing.shelter_of) != before)
  picture(packing.shelter_of)
}

test "a household moves nearer when there's room, even room that another has just left" {
  expect tidied("s ss ss", "ss s", "21") == "10"
  expect tidied("s s", "s s", "01") == "01"
}

test "a short trip comes first while nobody with needs is unplaced" {
  expect tidied("b a", "a ss", "1-") == "0-"
}

test "otherwise people leave the special beds that they don't need" {
  expect tidied("b a", "a pd", "0-") == "1-"
  expect tidied("b a s", "s pd", "0-") == "2-"
  expect tidied("b a", "s pd", "0-") == "1-"
}

test "the terms are kept" {
  expect tidied("a a", "a", "1", :needs_stay) == "1"
  expect tidied("aa as", "as", "1", :no_spilling) == "1"
}
