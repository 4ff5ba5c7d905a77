// Reads a CSV file as people and spreadsheets write it, with mistakes reported by line.

import csv
import printf
import unicode

pub data Mistake { line: Int, message: Text }

// `text` is safe to print. Names that read alike have the same `key`, so compare only that.
pub type Name { pub readonly text: Text, pub readonly key: Text }

// Ignores case, invisible characters, and the kind of space, apostrophe or dash.
fn key_of(name: Str) -> Text {
  var visible = ""
  for c in name.chars {
    if not unicode.is_default_ignorable(c) { visible.push_char(c) }
  }

  key = unicode.name_key(unicode.words(visible).join(" "))
  if key.is_ascii() { key } else { with_plain_lookalikes(key) }
}

// Turkish pairs i with İ and ı with I, so all four are one letter. `key` is in lower case, where İ
// is an i with a dot among the marks that follow it.
fn with_plain_lookalikes(key: Str) -> Text {
  var plain = "", is_on_i = false
  for c in unicode.nfd(key).chars {
    if c is not '\u{300}'..='\u{36f}' { is_on_i = c is 'i' | 'ı' }
    match c {
      '\u{307}' if is_on_i => {}
      'ı' => plain.push('i')
      '‘' | '’' => plain.push('\'')
      '\u{2010}'..='\u{2014}' => plain.push('-')
      else => plain.push_char(c)
    }
  }

  plain
}

// A heading also ignores whether anything parts its words.
fn heading_key(heading: Str) -> Text {
  key_of(heading).replace(" ", "").replace("-", "").replace("_", "")
}

// One row's cells, trimmed, by column name.
pub type Row {
  line: Int,
  cells: Map<Text, Text>,
  pub readonly stray: Text?,  // The first cell that has text but no heading, made safe to print.
}

// Returns the rows that aren't blank. The header must have `columns` and may have `optional` ones.
// Any others are ignored, unless they begin like the column `one_per_row`.
pub fn rows(
  text: Str,
  columns: [Str],
  optional: [Str] = [],
  one_per_row: Str? = none,
) -> List<Row> {
  parse(text, columns, optional, one_per_row) catch csv.ParseError(e) {
    fail Mistake { line: e.line, message: "{e.kind.message()}" }
  }
}

fn parse(text: Str, required: [Str], optional: [Str], one_per_row: Str?) -> List<Row> {
  // A named reader won't do, since it refuses a repeated heading even if that column is ignored.
  var reader = csv.reader(text, ',')
  headings = if reader.next() { copy reader.row } else { [] }
  refuse_if_joined(reader, headings.size)
  positions = find_columns(headings, required, optional, reader.line)
  if one_per_row is some(column) { refuse_more_like(column, headings, reader.line) }
  has_heading = headings.map(heading => not key_of(heading).is_empty())

  var found = List<Row>()
  while reader.next() {
    if reader.row.all(cell => cell.is_blank()) { continue }
    refuse_if_joined(reader, headings.size)
    if reader.row.size != headings.size {
      fail Mistake { line: reader.line, message: "{csv.ErrorKind.wrong_cell_count.message()}" }
    }

    var cells = Map<Text, Text>()
    for column, at in positions { cells[column] = unicode.trim(reader.row[at]) }
    found.push(Row { line: reader.line, cells, stray: find_stray(has_heading, reader.row) })
  }

  found
}

// Two stray quote marks, such as ditto marks, make one cell of all that's between them. That cell
// has a line break, and the commas of the row that it swallowed.
fn refuse_if_joined(reader: csv.Reader, columns: Int) {
  has_line_break = reader.row.any(cell => cell.has('\n') or cell.has('\r'))
  if has_line_break and reader.row.sum(cell => cell.count(",")) >= columns - 1 {
    message = "a quote mark may have joined rows, since this one runs over several lines"
    fail Mistake { line: reader.line, message }
  }
}

fn find_columns(headings: [Text], required: [Str], optional: [Str], line: Int) -> Map<Text, Int> {
  keys = headings.map(heading => heading_key(heading))
  var positions = Map<Text, Int>()
  for column in required + optional {
    wanted = heading_key(column)
    if keys.count(key => key == wanted) > 1 {
      fail Mistake { line, message: "two columns are named \"{column}\"" }
    }

    if keys.find_where(key => key == wanted) is some(at) {
      positions[column] = at
    } else if required.has(column) {
      message = "there's no column \"{column}\"; the header should be {required.join(",")}"
      fail Mistake { line, message }
    }
  }

  positions
}

// Refuses a heading such as "closed_road_2", since its cells were meant to be read.
fn refuse_more_like(column: Str, headings: [Text], line: Int) {
  wanted = heading_key(column)
  for heading in headings {
    key = heading_key(heading)
    if key == wanted or not key.starts_with(wanted) { continue }
    typed = printf.replace_control_chars(unicode.trim(heading))
    message = "\"{typed}\" wouldn't be read; each {column.replace("_", " ")} needs its own row"
    fail Mistake { line, message }
  }
}

// The first column doesn't count, since some programs number the rows there.
fn find_stray(has_heading: [Bool], cells: [Text]) -> Text? {
  for at in 1..cells.size {
    if not has_heading[at] and not key_of(cells[at]).is_empty() {
      return printf.replace_control_chars(unicode.trim(cells[at]))
    }
  }

  none
}

pub fn Row.mistake(self, take message: Text) -> Mistake { Mistake { line: @line, message } }

// Whether an optional column was asked for and is there.
pub fn Row.has(self, column: Str) -> Bool { @cells.has(column) }

fn Row.cell(self, column: Str) -> Str {
  @cells.get(column) else panic("only listed columns are read")
}

// The cell's text, made safe to print.
fn Row.text(self, column: Str) -> Text { printf.replace_control_chars(@cell(column)) }

// This is none if the cell looks empty.
pub fn Row.optional_name(self, column: Str) -> Name? {
  key = key_of(@cell(column))
  if key.is_empty() { none } else { Name { text: @text(column), key } }
}

pub fn Row.name(self, column: Str) -> Name {
  @optional_name(column) else fail @mistake("\"{column}\" is empty")
}

// An empty cell isn't taken for 0, since it may mean that nobody asked about that need.
pub fn Row.count(self, column: Str) -> Int {
  text = @text(column)
  if text.to_int() is some(number) and u32.of(number) is not none { return number }
  fail @mistake("\"{column}\" must be a whole number from 0 to {u32.max_value()}, not \"{text}\"")
}

const max_km = 4_000_000  // The most whose meters fit in a u32, in round numbers.

// Reads a length in kilometers, to the nearest meter.
pub fn Row.meters(self, column: Str) -> u32 {
  text = @text(column)
  if text.to_float() is some(km) and 0.0 <= km <= F64(max_km) {
    return u32((km * 1000.0).round().to_int() else panic("the range was checked"))
  }

  fail @mistake("\"{column}\" must be a number from 0 to {max_km}, not \"{text}\"")
}
