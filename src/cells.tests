import ./sheet { Sheet }

fn only_row(cell: Str) -> Row { Sheet("x,other\n{cell},1", ["x"]).rows()[0] }

test "a name can't be empty, or control the terminal" {
  expect only_row(" ").name("x") fails Mistake { line: 2, message: "\"x\" is empty" }
  expect only_row("a\u{1b}[2J").name("x").text == "a\u{fffd}[2J"
}

test "a count is a whole number that isn't negative" {
  expect only_row("0").count("x") == 0 and only_row("4294967295").count("x") == 4294967295
  expect only_row(each("", "-1", "1.5", "two", "4294967296")).count("x") fails Mistake { .. }
}

test "a length is rounded to meters" {
  expect only_row("1.23456").meters("x") == 1235 and only_row("0").meters("x") == 0
  expect only_row("4000000").meters("x") == 4_000_000_000
  expect only_row(each("", "-0.1", "nan", "inf", "4000001")).meters("x") fails Mistake { .. }
}
