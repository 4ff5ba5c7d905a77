import ./fixtures { picture, problem }

fn outcome(shelters: Str, households: Str) -> Text { picture(solve(problem(shelters, households))) }

test "a household goes whole to the nearest shelter that suits it" {
  expect outcome("ss sss sss", "sss") == "1"
  expect outcome("ss ssd", "sd") == "1"
  expect outcome("ss ss", "sss") == "-"
  expect outcome("", "s") == "-"
}

test "the greatest need comes first, wherever it is in the file" {
  expect outcome("b", "s a p b") == "---0"
  expect outcome("b", "s a p") == "--0"
  expect outcome("b", "s a") == "-0"
  expect outcome("bs", "a bs") == "-0"
}

test "then larger households come first, and then the file's order" {
  expect outcome("aa", "a aa") == "-0"
  expect outcome("ssss", "s s sss") == "0-0"
}

test "a special bed that nobody needs is lent" { expect outcome("sab", "sss") == "0" }
