// Splits a CSV file into its header and rows, as people and spreadsheets write it. A file of the
// wrong shape is refused by line.

import csv
import unicode
import ./cells { Mistake, Row }
import ./names { heading_key }

// A file whose header has been read.
pub type Sheet {
  pub readonly header_line: Int,
  pub readonly headings: List<Text>,
  positions: Map<Text, Int>,  // Of the columns that are read.
  reader: csv.Reader,
}

// The header must have the `required` columns and may have `optional` ones. Any others are ignored.
pub fn Sheet.new(text: Str, required: [Str], optional: [Str] = []) -> Sheet {
  // A named reader won't do, since it refuses a repeated heading even if that column is ignored.
  var reader = csv.reader(text, ',')
  headings = if advance(edit reader) { copy reader.row } else { [] }
  refuse_if_joined(reader, headings.size)
  positions = find_columns(headings, required, optional, reader.line)
  Sheet { header_line: reader.line, headings, positions, reader }
}

// Has the column at this position read too, whatever its heading. Returns its name in the rows.
pub fn Sheet.include(edit self, at: Int) -> Text {
  column = "column {at + 1}"
  @positions[column] = at
  column
}

// Returns the rows that aren't blank.
pub fn Sheet.rows(take self) -> List<Row> {
  var found = List<Row>()
  while advance(edit @reader) {
    if @reader.row.all(cell => cell.is_blank()) { continue }
    refuse_if_joined(@reader, @headings.size)
    if @reader.row.size != @headings.size {
      fail Mistake { line: @reader.line, message: "{csv.ErrorKind.wrong_cell_count.message()}" }
    }

    var cells = Map<Text, Text>()
    for column, at in @positions { cells[column] = unicode.trim(@reader.row[at]) }
    found.push(Row(@reader.line, cells))
  }

  found
}

// Returns whether there's another row.
fn advance(edit reader: csv.Reader) -> Bool {
  reader.next() catch e { fail Mistake { line: e.line, message: "{e.kind.message()}" } }
}

// Two stray quote marks, such as ditto marks, make one cell of all that's between them. That cell
// has a line break, and the commas of the row that it swallowed.
fn refuse_if_joined(reader: csv.Reader, columns: Int) {
  has_line_break = reader.row.any(cell => cell.has('\n') or cell.has('\r'))
  if has_line_break and reader.row.sum(cell => cell.count(",")) >= columns - 1 {
    message = "a quote mark may have joined rows, since this one runs over several lines"
    fail Mistake { line: reader.line, message }
  }
}

fn find_columns(headings: [Text], required: [Str], optional: [Str], line: Int) -> Map<Text, Int> {
  keys = headings.map(heading => heading_key(heading))
  var positions = Map<Text, Int>()
  for column in required + optional {
    wanted = heading_key(column)
    if keys.count(key => key == wanted) > 1 {
      fail Mistake { line, message: "two columns are named \"{column}\"" }
    }

    if keys.find_where(key => key == wanted) is some(at) {
      positions[column] = at
    } else if required.has(column) {
      message = "there's no column \"{column}\"; the header should be {required.join(",")}"
      fail Mistake { line, message }
    }
  }

  positions
}
