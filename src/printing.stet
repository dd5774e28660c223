// A report's table, and the two ways that it's printed.
import csv
import unicode { Align }

// A column of numbers is lined up on the right, even if some of its cells say "unlimited".
pub type Column = text(heading: Text) | number(heading: Text)

pub data Report {
  columns: List<Column>,
  rows: List<List<Text>> = [],
  if_empty: Text,
  note: Text? = none,
}

fn Report.headings(self) -> List<Text> {
  @columns.map(column => match column {
    :text(heading) | :number(heading) => heading
  })
}

pub fn Report.for_terminal(self) -> Text {
  if @rows.is_empty() { return "{@if_empty}\n" }
  alignments = @columns.map(column => if column is :number(_) { Align.right } else { Align.left })
  unicode.format_table([@headings().map(heading => heading.upper_ascii())] + @rows, alignments)
}

pub fn Report.for_spreadsheet(self) -> Text {
  var writer = csv.Writer.for_people(',', line_ending: :lf)
  writer.write_row(@headings())
  for row in @rows { writer.write_row(row) }
  "\u{feff}{writer.take_text()}"  // Without this mark, Excel garbles accents.
}
