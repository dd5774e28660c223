// Reads the rows of CSV files, and says where any mistake is.
import csv
import time
import unicode
import ./problem { Problem }

pub data Sheet { name: Text, text: Text }

// Columns may share a name, so long as nothing reads it.
type Column = at(Size) | repeated

pub type Row { header: read Map<Text, Column>, cells: [Text] }

pub fn each_row(sheets: [Sheet], columns: [Str], handle: fn(Row) fails Problem) fails Problem {
  for sheet in sheets { sheet.each_row(columns, handle) }
}

// Other columns are ignored, since a log that comes from a playout system has many.
pub fn Sheet.each_row(self, columns: [Str], handle: fn(Row) fails Problem) fails Problem {
  read_sheet(@text, columns, handle) catch e { fail Problem("{@name}: {e}") }
}

fn read_sheet(text: Str, columns: [Str], handle: fn(Row) fails Problem) {
  var reader = csv.reader(text, ',')
  var header = Map<Text, Column>(), width = 0
  if next_row(edit reader) {
    width = reader.row.size
    for at, cell in reader.row {
      name = unicode.trim(cell).lower_ascii().replace(" ", "_")
      header[name] = if header.has(name) { :repeated } else { :at(at) }
    }
  }

  for column in columns {
    if not header.has(column) { fail Problem("there's no column named {column}") }
  }

  while next_row(edit reader) {
    if reader.row.size != width {
      fail Problem("line {reader.line}: the row has a different number of cells than the header")
    }

    handle(Row { header, cells: reader.row }) catch e { fail Problem("line {reader.line}: {e}") }
  }
}

// Passes over blank rows, and returns false at the end.
fn next_row(edit reader: csv.Reader) -> Bool {
  while reader.next() {
    if reader.row.any(cell => not unicode.trim(cell).is_empty()) { return true }
  }

  false
}

pub fn Row.has_column(self, column: Str) -> Bool { @header.has(column) }

// Returns none if the cell is blank, or the file has no such column.
pub fn Row.optional(self, column: Str) -> Str? {
  :at(at) = try @header.get(column) else fail Problem("two columns are named {column}")
  cell = unicode.trim(@cells[at])
  if cell.is_empty() { none } else { cell }
}

pub fn Row.required(self, column: Str) -> Str {
  @optional(column) else fail Problem("{column} can't be blank")
}

// Whether the cell is this word, in any case.
pub fn Row.says(self, column: Str, word: Str) -> Bool {
  @optional(column) is some(cell) and cell.equals_no_case_ascii(word)
}

pub fn Row.misfit(self, column: Str, expected: Str) -> Problem {
  Problem("{column} must be {expected}, not \"{@optional(column) else ""}\"")
}

pub fn Row.date(self, column: Str, expected: Str = "a date such as 2027-01-31") -> time.Date {
  time.Date.parse(@required(column)) else fail @misfit(column, expected)
}

pub fn Row.optional_date(self, column: Str) -> time.Date? {
  if @optional(column) is none { none } else { @date(column) }
}
