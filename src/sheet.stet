// Reads the layout of a spreadsheet that's saved as CSV: its header, and the rows inside its blank
// margins. It doesn't know what any column means.

import csv
import unicode
import ./spacing

pub data BadLine { line: Int, message: Text }

pub type Sheet { text: Text }

// The first row that isn't blank, with its names trimmed. A blank sheet has no columns.
pub type Header { pub readonly line: Size, pub readonly columns: List<Text> }
  claim have_distinct_columns(@columns)

// The cells that start on one line of the file, beside the names of their columns.
pub type Row { pub readonly line: Size, pub readonly columns: [Text], cells: [Text] }
  claim @cells.size == @columns.size
  claim every at, column in @columns {
    if spacing.is_blank(column) { spacing.is_blank(@cells[at]) }
  }

// It reads a row at a time, so that a file is refused for its first mistake, of whatever kind.
pub type Reader { pub readonly header: Header, lines: csv.Reader }

// The CSV reader only skips a byte order mark that comes first. If a blank row or column has been
// put before it, it would be taken for text outside the first name's quotes, so it's dropped here.
pub fn Sheet.new(text: Str) -> Sheet {
  (margin, rest) = unicode.split_prefix_where(
    text,
    character => character is ',' | '"' or spacing.is_padding(character),
  )
  Sheet { text: margin.replace("\n\u{feff}\"", "\n\"").replace(",\u{feff}\"", ",\"") + rest }
}

pub fn Sheet.reader(self) -> Reader {
  // A named reader would take a blank row for the header, and refuse one of another length.
  var lines = csv.reader(@text, ',')
  header = if skip_to_row(edit lines) { Header(lines.line, lines.row) } else { Header(1, []) }
  Reader { header, lines }
}

// Moves to the next row that isn't blank, or returns false if there's none.
pub fn Reader.next(edit self) -> Bool { skip_to_row(edit @lines) }

// Returns the row that `next` moved to.
pub fn Reader.row(self) -> Row {
  claim if succeeds { result.columns == @header.columns }

  row = Row(@lines.line, @header.columns, @lines.row)
  check_is_one_row(row)
  row
}

fn skip_to_row(edit lines: csv.Reader) -> Bool {
  while lines.next() catch e { fail malformed(e.line, e.kind) } {
    // A spreadsheet saves an empty row as commas.
    if not lines.row.all(text => spacing.is_blank(text)) { return true }
  }

  false
}

// Says that no column with a name is hidden by an earlier one of the same name.
pub spec fn have_distinct_columns(columns: [Text]) -> Bool {
  every at, column in columns { spacing.is_blank(column) or not columns[..at].has(column) }
}

fn Header.new(line: Size, cells: [Text]) -> Header {
  columns: List<Text> = cells.map(name => "{spacing.trim(name)}")
  check_columns_differ(columns, line)
  Header { line, columns }
}

fn check_columns_differ(columns: [Text], line: Size) {
  claim if succeeds { have_distinct_columns(columns) }

  var seen = Set<Text>()
  for column in columns {
    if not seen.add(column) and not spacing.is_blank(column) {
      fail malformed(line, :duplicate_column)
    }
  }
}

// A cell under a blank name may hold students who would go unfunded, so it's refused.
fn Row.new(line: Size, columns: [Text], cells: [Text]) -> Row {
  if cells.size != columns.size { fail malformed(line, :wrong_cell_count) }

  for at, text in cells {
    if spacing.is_blank(columns[at]) and not spacing.is_blank(text) {
      fail BadLine {
        line: line + cells[..at].join("").count("\n"),  // Earlier cells may have line breaks.
        message: "\"{spacing.trim(text)}\" is in column {at + 1}, but that column has no name",
      }
    }
  }

  Row { line, columns, cells }
}

// Two stray quotes make one cell of all that's between them, which may be other schools' rows.
fn check_is_one_row(row: Row) {
  if row.cells.any(cell => cell.has('\n') and cell.has(',')) {
    fail row.refusal(
      "a quoted cell has a comma and a line break, so a stray quote may have joined two rows"
    )
  }
}

pub fn Row.get(self, column: Str) -> Str? {
  claim (result is not none) == @columns.has(column)
  claim if result is some(text) {
    any at, name in @columns { name == column and text == @cells[at] }
  }

  @cells[try @columns.find_where(name => name == column)]
}

pub fn Header.refusal(self, take message: Text) -> BadLine { BadLine { line: @line, message } }

pub fn Row.refusal(self, take message: Text) -> BadLine { BadLine { line: @line, message } }

fn malformed(line: Size, kind: csv.ErrorKind) -> BadLine {
  BadLine { line, message: "{kind.message()}" }
}
