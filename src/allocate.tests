import ./fixtures { picture, problem }

fn outcome(shelters: Str, households: Str) -> Text {
  picture(solve(problem(shelters, households)).shelter_of)
}

test "a household goes whole to the nearest shelter that suits it" {
  expect outcome("ss sss sss", "sss") == "1"
  expect outcome("ss ssd", "sd") == "1"
  expect outcome("ss ss", "sss") == "-"
  expect outcome("", "s") == "-"
}

test "the greatest need comes first, wherever it is in the file" {
  expect outcome("b", "s a p b") == "---0"
  expect outcome("b", "s a p") == "--0"
  expect outcome("b", "s a") == "-0"
  expect outcome("bs", "a bs") == "-0"
}

test "then larger households come first, and then the file's order" {
  expect outcome("aa", "a aa") == "-0"
  expect outcome("ssss", "s s sss") == "0-0"
}

test "a special bed that nobody needs is lent" { expect outcome("sab", "sss") == "0" }

test "a placed household moves so that another can be placed" {
  expect outcome("ad a", "a ad") == "10"
  expect outcome("bs p", "p as") == "10"
  expect outcome("ssss sss", "sss ss ss") == "100"
}

test "a search that gives up leaves a doubt, and one that finishes doesn't" {
  // Each shelter has an odd bed that no pair can use, but only trying everything would show that.
  crowded = solve(problem("aaaaa ".repeat(20), "aa ".repeat(42)))
  expect crowded.doubts == [40, 41] and crowded.shelter_of.count(at => at is none) == 2
  expect solve(problem("aaaaa ".repeat(3), "aa ".repeat(8))).doubts == []
}

test "members without needs don't take the beds of people who need them" {
  expect outcome("paaa", "psss a a a") == "-000"
  expect outcome("spaa", "psss as") == "-0"
  expect outcome("paaa", "psss") == "0"
}

test "those who would borrow fewer beds go first" { expect outcome("baaa", "bsss as") == "-0" }

test "a household borrows elsewhere so that another with needs can be placed" {
  expect outcome("asd aa", "as ad") == "10"
}

test "a household with needs moves for one without" { expect outcome("asd aa", "as ssd") == "10" }

test "but not if its members would then borrow a bed that someone was turned away from" {
  // The dog needs the first shelter. Sending ps to the second would lend its accessible bed.
  expect outcome("bsd ap", "ps a a sd") == "01--"
}

test "a special bed isn't lent to someone who has another to go to, while it's wanted" {
  expect outcome("a s", "s") == "0"
  expect outcome("a s", "s ad") == "1-"
}
