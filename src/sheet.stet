// Reads the rows of CSV files, and says where any mistake is.
import csv
import time
import unicode
import ./problem { Problem }

pub data Sheet { name: Text, text: Text }

pub type Row { reader: read csv.Reader }

// Other columns are ignored, since a log that comes from a playout system has many.
pub fn each_row(sheets: [Sheet], columns: [Str], handle: fn(Row) fails Problem) fails Problem {
  for sheet in sheets {
    read_sheet(sheet.text, columns, handle) catch e { fail Problem("{sheet.name}: {e}") }
  }
}

fn read_sheet(text: Str, columns: [Str], handle: fn(Row) fails Problem) {
  var reader = csv.named_reader(text, ',')
  reader.rename_columns(name => name.trim().lower_ascii().replace(" ", "_"))
  for column in columns {
    if not reader.names.has(column) { fail Problem("there's no column named {column}") }
  }

  while reader.next() {
    if reader.row.all(cell => cell.is_blank()) { continue }
    handle(Row { reader }) catch e { fail Problem("line {reader.line}: {e}") }
  }
}

// Returns none if the cell is blank, or the file has no such column.
pub fn Row.optional(self, column: Str) -> Str? {
  cell = unicode.trim(try @reader.get(column))
  if cell.is_empty() { none } else { cell }
}

pub fn Row.required(self, column: Str) -> Str {
  @optional(column) else fail Problem("{column} can't be blank")
}

// Whether the cell is this word, in any case.
pub fn Row.says(self, column: Str, word: Str) -> Bool {
  @optional(column) is some(cell) and cell.equals_no_case_ascii(word)
}

pub fn Row.misfit(self, column: Str, expected: Str) -> Problem {
  Problem("{column} must be {expected}, not \"{@optional(column) else ""}\"")
}

pub fn Row.date(self, column: Str, expected: Str = "a date such as 2027-01-31") -> time.Date {
  time.Date.parse(@required(column)) else fail @misfit(column, expected)
}

pub fn Row.optional_date(self, column: Str) -> time.Date? {
  if @optional(column) is none { none } else { @date(column) }
}
