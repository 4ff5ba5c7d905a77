import random

fn rows(text: Str, columns: [Str]) -> List<Row> { Sheet(text, columns).rows() }

test "a spreadsheet's export is read" {
  found = rows("\u{feff}Note, Name \r\nhi,\" Ash, J \"\r\n,\r\n\r\nho,Bo\r\n", ["name"])
  expect found.map(row => (row.line, row.text("name"))) == [(2, "Ash, J"), (5, "Bo")]
}

test "a broken file is refused at its line" {
  expect rows("a\n", ["a", "b"]) fails Mistake {
    line: 1,
    message: "there's no column \"b\"; the header should be a,b",
  }

  expect rows("", ["a"]) fails Mistake { line: 1, .. }
  expect rows("a,A\n", ["a"]) fails Mistake { line: 1, .. }
  expect rows("a,b\n1,2\n3\n", ["a"]) fails Mistake { line: 3, .. }
  expect rows("a,b\n1,2,3\n", ["a"]) fails Mistake { line: 2, .. }
  expect rows("a\n\"x\n", ["a"]) fails Mistake { line: 2, message: "a quote isn't closed" }
}

test "a blank line is skipped, whatever its width" {
  expect rows("a,b\n  \n,,\n1,2", ["a"]).map(row => row.line) == [4]
}

test "columns that are ignored may share a heading" {
  expect rows("note,x,note\na,b,c", ["x"])[0].text("x") == "b"
}

test "other columns make no difference, and a needed one can't be there twice" (seed: u64) {
  var rng = random.new(seed)
  others = ["note", "Note", "", " ", "xy"]
  var headings = ["x", "y"] + List.filled_by(rng.below(6), _ => others[rng.below(others.size)])
  rng.shuffle(edit headings)

  (header, cells) = (headings.join(","), headings.map(heading => "under {heading}").join(","))
  expect rows("{header}\n{cells}", ["x", "y"]).map(row => (row.text("x"), row.text("y")))
    == [("under x", "under y")]
  expect rows("{header},Y\n{cells},1", ["x", "y"]) fails Mistake { line: 1, .. }
}

test "each row that's typed in full on its own line is read, or the file is refused" (seed: u64) {
  var rng = random.new(seed)
  notes = ["", "x", "x", `"`, `"`, `""`, `"a, b"`, `"open`, `shut"`]
  for _ in 0..50 {
    width = rng.between(1, 3)
    id_at = rng.between(0, width)
    ids = List.filled_by(rng.between(2, 5), at => "row {at}")

    // The header may have a mark too. The last row has none.
    lines = (["id"] + ids).map(id => {
      var cells = List.filled_by(width, _ => notes[rng.below(notes.size)])
      if id == ids.last() { cells = List.filled(width, "") }
      cells.insert(id_at, id)
      cells.join(",")
    })

    found = rows(lines.join(if rng.below(2) == 0 { "\n" } else { "\r\n" }), ["id"]) catch _ {
      continue
    }

    expect found.map(row => row.text("id")) == ids
  }
}

test "a row over several lines is read if it has too few commas to hide another" {
  line_break = each("\n", "\r\n", "\r")
  expect rows("a,b,c\n\"1,{line_break}2\",3,4\n5,6,7", ["c"]).map(row => row.text("c"))
    == ["4", "7"]
  expect rows("a,\"b,{line_break}b\",c\n1,2,3", ["c"]).size == 1
  expect rows("a,b,c\n\"1,{line_break}2\",3,\"4,5\"", ["c"]) fails Mistake { line: 2, .. }
  expect rows("\na,\"b,{line_break}b,b\",c\n1,2,3", ["c"]) fails Mistake { line: 2, .. }
}

test "a row on one line may have any number of commas" {
  expect rows("a,b\n1,\"mud, rocks, trees\"", ["b"])[0].text("b") == "mud, rocks, trees"
}
