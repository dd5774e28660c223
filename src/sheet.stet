// Reads the rows of CSV files, and says where any mistake is.
import csv
import time
import unicode
import ./problem { Problem }
import ./punctuation { is_dash }

pub data Sheet { name: Text, text: Text }

// All the columns of one kind of file.
pub data Columns { required: List<Text>, optional: List<Text> = [] }

// Where each of the Columns is in a row, or none if the file leaves it out.
type Header = Map<Text, Size?>

pub type Row { header: read Header, cells: [Text] }

pub fn each_row(sheets: [Sheet], columns: Columns, handle: fn(Row) fails Problem) fails Problem {
  for sheet in sheets { sheet.each_row(columns, handle) }
}

pub fn Sheet.each_row(self, columns: Columns, handle: fn(Row) fails Problem) fails Problem {
  read_sheet(@text, columns, handle) catch e { fail Problem("{@name}: {e}") }
}

fn read_sheet(text: Str, columns: Columns, handle: fn(Row) fails Problem) {
  var reader = csv.reader(text, ',')
  headings: List<Text> = if next_row(edit reader) { copy reader.row } else { [] }
  header = find_columns(headings, columns)
  while next_row(edit reader) {
    if reader.row.size != headings.size {
      fail Problem("line {reader.line}: the row has a different number of cells than the header")
    }

    handle(Row { header, cells: reader.row }) catch e { fail Problem("line {reader.line}: {e}") }
  }
}

// Other headings are ignored, since a log that comes from a playout system has many.
fn find_columns(headings: [Text], columns: Columns) -> Header {
  keys = headings.map(heading => heading_key(heading))
  var header = Map<Text, Size?>()
  for column in columns.required + columns.optional {
    key = heading_key(column)
    if keys.count(other => other == key) > 1 { fail Problem("two columns are named {column}") }
    if columns.required.has(column) and not keys.has(key) {
      fail Problem("there's no column named {column}")
    }

    header[column] = keys.find(key)
  }

  header
}

// A heading means the column that has the same key.
fn heading_key(heading: Str) -> Text {
  var kept = ""
  for character in heading.chars {
    is_filler = character.is_space()
      or is_dash(character)
      or unicode.category(character) == :connector_punctuation  // These are the underscores.
      or unicode.is_default_ignorable(character)
    if not is_filler { kept.push_char(character) }
  }

  unicode.name_key(kept)
}

// Passes over blank rows, and returns false at the end.
fn next_row(edit reader: csv.Reader) -> Bool {
  while reader.next() {
    if reader.row.any(cell => not unicode.trim(cell).is_empty()) { return true }
  }

  false
}

pub fn Row.has_column(self, column: Str) -> Bool { @header[column] is not none }

// Returns none if the cell is blank, or the file has no such column.
pub fn Row.optional(self, column: Str) -> Str? {
  at = try @header[column]
  cell = unicode.trim(@cells[at])
  if cell.is_empty() { none } else { cell }
}

pub fn Row.required(self, column: Str) -> Str {
  @optional(column) else fail Problem("{column} can't be blank")
}

// Whether the cell is this word, in any case.
pub fn Row.says(self, column: Str, word: Str) -> Bool {
  @optional(column) is some(cell) and cell.equals_no_case_ascii(word)
}

pub fn Row.misfit(self, column: Str, expected: Str) -> Problem {
  Problem("{column} must be {expected}, not \"{@optional(column) else ""}\"")
}

pub fn Row.date(self, column: Str, expected: Str = "a date such as 2027-01-31") -> time.Date {
  time.Date.parse(@required(column)) else fail @misfit(column, expected)
}

pub fn Row.optional_date(self, column: Str) -> time.Date? {
  if @optional(column) is none { none } else { @date(column) }
}
