// Reads the editor's CSV files, so that each mistake can name its file and line.

import csv
import unicode

pub data Mistake { file: Text, line: Int? = none, message: Text }

pub fn Mistake.describe(self) -> Text {
  if @line is some(line) { "{@file}, line {line}: {@message}" } else { "{@file}: {@message}" }
}

pub type Row { file: Text, pub readonly line: Int, cells: Map<Text, Text> }

// Returns a cell of one of the columns that `rows` was asked for.
pub fn Row.get(self, column: Str) -> Str {
  @cells.get(column) else panic("that column wasn't read")
}

pub fn Row.filled(self, column: Str) -> Str {
  if @get(column).is_empty() { fail @mistake("{column} is empty") }
  @get(column)
}

pub fn Row.mistake(self, message: Str) -> Mistake { Mistake { file: @file, line: @line, message } }

pub fn Row.invalid(self, column: Str, expected: Str) -> Mistake {
  @mistake("{column} is \"{@get(column)}\", but has to be {expected}")
}

// Other columns are left for the editor's own notes, and rows with nothing in these are skipped.
pub fn rows(file: Str, text: Str, columns: [Str]) -> List<Row> {
  read_rows(file, text, columns) catch csv.ParseError(e) {
    fail Mistake { file, line: e.line, message: "{e.kind.message()}" }
  }
}

// A spreadsheet with Swiss settings writes semicolons. A note's heading may have either mark, so
// the separator is the one that finds more of the columns.
fn separator_of(text: Str, columns: [Str]) -> csv.Separator {
  if count_headings(text, ';', columns) > count_headings(text, ',', columns) { ';' } else { ',' }
}

// Returns -1 if the header can't be read at all, as when its quotes are for the other separator.
fn count_headings(text: Str, separator: csv.Separator, columns: [Str]) -> Int {
  var reader = csv.reader(text, separator)
  _ = reader.next() catch _ { return -1 }
  columns.count(column => reader.row.any(name => name == column))
}

// csv.named_reader would refuse two columns of notes with the same heading.
fn read_rows(file: Str, text: Str, columns: [Str]) -> List<Row> {
  var reader = csv.reader(text, separator_of(text, columns))
  header: List<Text> = if reader.next() { reader.row } else { [] }
  var positions = Map<Text, Size>()
  for column in columns {
    positions[column] = header.find_where(name => name == column)
      else fail Mistake { file, line: reader.line, message: "there's no column called {column}" }
    if header.count(name => name == column) > 1 {
      fail csv.ParseError { line: reader.line, kind: :duplicate_column }
    }
  }

  var found = List<Row>()
  while reader.next() {
    if reader.row.size != header.size {
      fail csv.ParseError { line: reader.line, kind: :wrong_cell_count }
    }

    var cells = Map<Text, Text>()
    for column, at in positions { cells[column] = tidy(reader.row[at]) }
    if cells.any((_, cell) => not cell.is_empty()) {
      found.push(Row { file, line: reader.line, cells })
    }
  }

  found
}

// Spaces and line breaks collapse as they would in a browser, so a page shows the text that was
// checked.
pub fn tidy(cell: Str) -> Text { unicode.trim(cell).words().list().join(" ") }
