// Reads the rows of a CSV file by column name, and says which line is wrong and why.
import csv
import time

pub data Problem { line: Int?, message: Text }

pub type Row { pub readonly line: Int, names: [Text], cells: [Text] }

pub fn text_of(bytes: [u8]) -> Str {
  if bytes.utf8() is some(text) { return text }
  var line = 1
  for piece in bytes.split('\n') {
    if piece.utf8() is none { break }
    line += 1
  }

  fail Problem { line, message: "this isn't UTF-8 text" }
}

// Columns may come in any order and any case, and others are ignored.
pub fn each_row(text: Str, columns: [Str], handle: fn(Row) fails Problem) {
  {
    // A named reader would take a blank row for the header, and refuse one of another width.
    var reader = csv.reader(text, ',')
    names = read_header(edit reader)
    for column in columns {
      if not names.has(column) {
        fail Problem { line: none, message: "there's no column named {column}" }
      }
    }

    while next_filled(edit reader) {
      if reader.row.size != names.size {
        fail csv.ParseError { line: reader.line, kind: :wrong_cell_count }
      }

      handle(Row { line: reader.line, names, cells: reader.row })
    }
  } catch csv.ParseError(e) {
    fail Problem { line: e.line, message: "{e.kind.message()}" }
  }
}

// Only columns with no name may be repeated.
fn read_header(edit reader: csv.Reader) -> List<Text> {
  if not next_filled(edit reader) { return [] }
  names = reader.row.map(name => name.trim().lower_ascii())
  var seen = Set<Text>()
  for name in names {
    if not name.is_empty() and not seen.add(name) {
      fail csv.ParseError { line: reader.line, kind: :duplicate_column }
    }
  }

  names
}

// Moves to the next row that isn't blank. A spreadsheet saves an empty row as a line of commas.
fn next_filled(edit reader: csv.Reader) -> Bool {
  while reader.next() {
    if reader.row.any(cell => not cell.is_blank()) { return true }
  }

  false
}

pub fn Row.problem(self, message: Str) -> Problem { Problem { line: @line, message } }

pub fn Row.expected(self, column: Str, wanted: Str) -> Problem {
  @problem("{column} has to be {wanted}, but is \"{@cell(column)}\"")
}

// This is empty if the file has no such column.
pub fn Row.cell(self, column: Str) -> Str {
  index = @names.find_where(name => name == column) else return ""
  @cells[index].trim()
}

pub fn Row.name(self, column: Str) -> Str {
  name = @cell(column)
  if name.is_empty() { fail @problem("{column} is blank") }
  name
}

pub fn Row.number(self, column: Str, low: F64, high: F64) -> F64 {
  @number_in(@cell(column), column, low, high)
}

// This is none for a blank cell. It looks for the column only once, which shows in a long log.
pub fn Row.optional_number(self, column: Str, low: F64, high: F64) -> F64? {
  cell = @cell(column)
  if cell.is_empty() { none } else { @number_in(cell, column, low, high) }
}

fn Row.number_in(self, cell: Str, column: Str, low: F64, high: F64) -> F64 {
  if cell.to_float() is some(number) and low <= number <= high { return number }
  fail @expected(column, "a number from {low} to {high}")
}

// Reads a number as a whole count of smaller units, such as hours as seconds.
pub fn Row.scaled(self, column: Str, low: F64, high: F64, scale: Int) -> Int {
  in_units(@number(column, low, high), scale)
}

pub fn Row.optional_scaled(self, column: Str, low: F64, high: F64, scale: Int) -> Int? {
  in_units(try @optional_number(column, low, high), scale)
}

fn in_units(number: F64, scale: Int) -> Int {
  (number * F64(scale)).round().to_int() else panic("the range fits an Int")
}

pub fn Row.date(self, column: Str) -> time.Date {
  time.Date.parse(@cell(column)) else fail @expected(column, "a date such as 2026-06-01")
}
