// Reads the cells of one row as names, counts and lengths.

import printf
import ./names { Name }

pub data Mistake { line: Int, message: Text }

// One row's cells, trimmed, by column name.
pub type Row { pub readonly line: Int, cells: Map<Text, Text> }

pub fn Row.new(line: Int, take cells: Map<Text, Text>) -> Row { Row { line, cells } }

pub fn Row.mistake(self, take message: Text) -> Mistake { Mistake { line: @line, message } }

// Whether an optional column was asked for and is there.
pub fn Row.has(self, column: Str) -> Bool { @cells.has(column) }

fn Row.cell(self, column: Str) -> Str {
  @cells.get(column) else panic("only listed columns are read")
}

// The cell's text, made safe to print.
pub fn Row.text(self, column: Str) -> Text { printf.replace_control_chars(@cell(column)) }

// This is none if the cell looks empty.
pub fn Row.optional_name(self, column: Str) -> Name? { Name.of(@cell(column)) }

pub fn Row.name(self, column: Str) -> Name {
  @optional_name(column) else fail @mistake("\"{column}\" is empty")
}

// An empty cell isn't taken for 0, since it may mean that nobody asked about that need.
pub fn Row.count(self, column: Str) -> Int {
  text = @text(column)
  if text.to_int() is some(number) and u32.of(number) is not none { return number }
  fail @mistake("\"{column}\" must be a whole number from 0 to {u32.max_value()}, not \"{text}\"")
}

const max_km = 4_000_000  // The most whose meters fit in a u32, in round numbers.

// Reads a length in kilometers, to the nearest meter.
pub fn Row.meters(self, column: Str) -> u32 {
  text = @text(column)
  if text.to_float() is some(km) and 0.0 <= km <= F64(max_km) {
    return u32((km * 1000.0).round().to_int() else panic("the range was checked"))
  }

  fail @mistake("\"{column}\" must be a number from 0 to {max_km}, not \"{text}\"")
}
