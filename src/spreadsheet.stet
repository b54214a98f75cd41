// The rules for reading CSV as a spreadsheet exports it, whatever its rows are about.
import csv
import ./thousands

pub type Problem =
  | missing_heading(line: Int, column: Int)
  | stray_comma(line: Int, column: Text)
  | wrapped_comma(line: Int)

pub Problem is Shown {
  fn text(self) -> Text {
    match self {
      :missing_heading(line, column) =>
        "line {line}: column {column} has no heading, but isn't blank"
      :stray_comma(line, column) =>
        "line {line}: a comma in {column} can only separate thousands, as in 12,500"
      :wrapped_comma(line) => "line {line}: a cell can't have both a line break and a comma (is there a stray quotation mark?)"
    }
  }
}

// Its text leaves out the line, which only some callers give.
pub data BadHeading { line: Int, problem: HeadingProblem }

pub type HeadingProblem = unknown(name: Text, known: Text) | missing(Text)

pub BadHeading is Shown {
  fn text(self) -> Text {
    match @problem {
      :unknown(name, known) => "unknown column \"{name}\" (the columns are {known})"
      :missing(name) => "there's no \"{name}\" column"
    }
  }
}

pub data Columns {
  optional: [Str],  // Those that a file may leave out.
  numbers: [Str],   // Those that may have thousands separators.
  // The others need their headings even in a file with no rows. Without this, a missing one is a
  // mistake in the first row.
  always_needs_headings: Bool = false,
}

// Passes each row that isn't blank to `handle`, with the line where it begins. Headings may be in
// any order or case.
pub fn each_row<Row: csv.Csv + Owned, E>(
  text: Str,
  columns: Columns,
  handle: fn(Row, Int) fails E,
) {
  lines = clear_blank_lines(text)
  check_wrapped_headings(lines)
  cleared = clear_blank_headings(lines)
  var reader = csv.named_reader(cleared, ',')
  reader.rename_columns(name => name.trim().lower_ascii())
  if heading_problem<Row>(reader.names, columns) is some(problem) {
    fail BadHeading { line: reader.line, problem }
  }

  while reader.next() {
    if reader.row.all(cell => cell.is_blank()) { continue }
    check_wrapped_cells(reader)
    check_empty_columns(reader)
    handle(decode_row<Row>(reader, columns), reader.line)
  }
}

// If unknown columns were ignored, a heading of "impassible" would send trucks across a river.
fn heading_problem<Row: csv.Csv>(headings: [Text], columns: Columns) -> HeadingProblem? {
  known = csv.column_names<Row>()
  if headings.first_where(name => not name.is_empty() and not known.has(name)) is some(name) {
    return :unknown(name, known.join(", "))
  }

  if not columns.always_needs_headings { return none }
  :missing(try known.first_where(name => not headings.has(name) and not columns.optional.has(name)))
}

fn is_blank_row(line: Str) -> Bool {
  line.split(',').all(cell => {
    cell.count("\"") is 0 | 2 and cell.bytes.all(byte => byte == '"' or byte.is_space())
  })
}

// Empties each line that has only blank cells. The reader skips an empty line, but would take
// these for the headings, or for a row of the wrong length. Every line keeps its number.
fn clear_blank_lines(text: Str) -> Text {
  var cleared = "", is_in_quotes = false
  for line in text.trim_prefix("\u{feff}").split('\n') {
    if is_in_quotes or not is_blank_row(line) { cleared.add(line) }

    cleared.add("\n")
    if line.count("\"") % 2 == 1 { is_in_quotes = not is_in_quotes }
  }

  cleared
}

// Empties each blank heading. The reader lets empty ones repeat, but would refuse two that are both
// a space. Every row keeps its line number.
fn clear_blank_headings(take text: Text) -> Text {
  var reader = csv.reader(text, ','), changes = List<csv.Change>(), line_breaks = 0
  if not reader.next() { return text }
  for column, heading in reader.row {
    if heading.is_empty() or not heading.is_blank() { continue }
    changes.push(:set(reader.row_number, column, ""))
    line_breaks += heading.count("\n")
  }

  if changes.is_empty() { return text }
  "\n".repeat(line_breaks) + csv.with_changes(text, csv.Writer.for_programs(','), changes)
}

// Two stray quotes, such as ditto marks, join their rows into one, with all that's between them in
// a single cell. A row may be short of cells, so even one comma in that cell could be a row's.
fn check_wrapped_cells(reader: csv.Reader) {
  if reader.row.any(cell => cell.has(',') and (cell.has('\n') or cell.has('\r'))) {
    fail Problem.wrapped_comma(reader.line)
  }
}

// This comes before blank headings are cleared, which may move the others to a later line.
fn check_wrapped_headings(text: Str) {
  var reader = csv.reader(text, ',')
  if reader.next() { check_wrapped_cells(reader) }
}

// Anything under a blank heading might be a barrier that lost its own.
fn check_empty_columns(reader: csv.Reader) {
  for column, name in reader.names {
    if name.is_empty() and not reader.row[column].is_blank() {
      fail Problem.missing_heading(reader.line, column + 1)
    }
  }
}

fn decode_row<Row: csv.Csv + Owned>(reader: csv.Reader, columns: Columns) -> Row {
  options = csv.RecordOptions { allow_missing: columns.optional, trim_cells: true }
  var grouped = List<Size>()
  for column, cell in reader.row {
    if cell.has(',') and columns.numbers.has(reader.names[column]) { grouped.push(column) }
  }

  if grouped.is_empty() { return reader.decode<Row>(options) }

  var cells = copy reader.row
  for column in grouped {
    cells[column] = thousands.remove_separators(cells[column])
      else fail Problem.stray_comma(reader.line, reader.names[column])
  }

  // A reader's cells can't be changed, so these are decoded as a file of one row. That gives them
  // the same limits and messages as any others.
  var plain = ""
  csv.add_exact_row(edit plain, reader.names, ',')
  csv.add_exact_row(edit plain, cells, ',')
  var rows = csv.decode<Row>(plain, ',', options) catch csv.RecordError(e) {
    fail csv.RecordError { ..e, line: reader.line }
  }

  rows.remove(0)
}
