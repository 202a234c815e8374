// Splits a stock file's text into rows of tidy cells.
import csv
import unicode
import ./headings { FixedColumn }
import ./mistakes { Mistake, Mistakes, only_mistake }

// A row may leave off its last cells, or run on past the headings.
pub data Row { line: Int, cells: List<Text> }

pub fn Row.mistake(self, message: Str) -> Mistake { Mistake { line: @line, message } }

// Blank rows are left out.
pub data Table { header: Row, rows: List<Row> }

fn is_invisible(c: Char) -> Bool { unicode.is_default_ignorable(c) or c.is_unsafe_to_print() }

// Spreadsheets keep stray spaces and line breaks, and pasted text brings characters that don't
// show. Either would make two names of one.
fn tidy(cell: Str) -> Text {
  var spaced = ""
  for c in cell.chars {
    if c.is_space() { spaced.push(' ') } else if not is_invisible(c) { spaced.push_char(c) }
  }

  spaced.words().list().join(" ")
}

// Returns the row that the reader is at, unless it's blank.
fn filled_row(reader: csv.Reader) -> Row? {
  cells = reader.row.map(cell => tidy(cell))
  if cells.any(cell => not cell.is_empty()) { Row { line: reader.line, cells } } else { none }
}

// Someone who types 5'7" by hand won't know that CSV wants the mark doubled.
const leniency = csv.Leniency { quotes: :allow_bare, allow_lone_cr: true }

fn splits_headings(text: Str, separator: csv.Separator) -> Bool {
  repaired = csv.repair(text, separator, leniency)
  var reader = csv.reader(repaired, separator)
  while reader.next() catch _ { false } {
    if filled_row(reader) is some(row) { return headings.has_fixed_columns(row.cells) }
  }

  false
}

// The headings settle it, since names can hold any of these. If they're wrong, the guess lets us
// say which column is missing.
fn separator_of(text: Str) -> csv.Separator {
  usual: List<csv.Separator> = [',', ';', '\t']
  usual.first_where(separator => splits_headings(text, separator)) else csv.guess_separator(text)
}

fn is_line_break(c: Char) -> Bool { c is '\n' | '\r' }

fn has_line_break(cell: Str) -> Bool { cell.chars.any(c => is_line_break(c)) }

// Returns the cells that this one would be, if it weren't in quotes.
fn split_cell(cell: Str, separator: csv.Separator) -> List<Text> {
  unicode.split_where(cell, c => c == Char(separator) or is_line_break(c)).map(part => tidy(part))
}

// CSV makes one cell of all that's between two stray quotes, such as ditto marks on two rows. The
// two readers below tell that from a heading or a name that just has a line break in it.
fn stray_quotes(line: Int) -> Mistakes {
  only_mistake(line, "a quote isn't closed until a later row")
}

fn advance(edit reader: csv.Reader) -> Bool {
  reader.next() catch e { fail only_mistake(e.line, "{e.kind.message()}") }
}

fn read_header(edit reader: csv.Reader, separator: csv.Separator) -> Row {
  while advance(edit reader) {
    header = filled_row(reader) else continue
    if reader.row.any(cell => has_line_break(cell))
        and headings.hide_a_row(reader.row.flat_map(cell => split_cell(cell, separator))) {
      fail stray_quotes(header.line)
    }

    return header
  }

  fail only_mistake(1, "the file is empty")
}

// A size is only accepted if its cells line up again after stray quotes, which leaves a row's worth
// in the one between them. That's at least the fixed columns and two measurements.
fn swallows_a_row(cell: Str, separator: csv.Separator) -> Bool {
  has_line_break(cell) and cell.split(separator).count() >= FixedColumn.all.size + 2
}

fn read_rows(edit reader: csv.Reader, separator: csv.Separator) -> List<Row> {
  var rows = List<Row>()
  while advance(edit reader) {
    if reader.row.any(cell => swallows_a_row(cell, separator)) { fail stray_quotes(reader.line) }
    if filled_row(reader) is some(row) { rows.push(row) }
  }

  rows
}

pub fn split(text: Str) -> Table {
  separator = separator_of(text)
  repaired = csv.repair(text, separator, leniency)
  var reader = csv.reader(repaired, separator)
  header = read_header(edit reader, separator)
  Table { header, rows: read_rows(edit reader, separator) }
}
