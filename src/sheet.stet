// Reads the editor's CSV files, so that each mistake can name its file and line.

import csv
import unicode

pub data Mistake { file: Text, line: Int? = none, message: Text }

pub fn Mistake.describe(self) -> Text {
  if @line is some(line) { "{@file}, line {line}: {@message}" } else { "{@file}: {@message}" }
}

pub type Row { file: Text, pub readonly line: Int, cells: Map<Text, Text> }

// Returns a cell of one of the columns that `rows` was asked for.
pub fn Row.get(self, column: Str) -> Str {
  @cells.get(column) else panic("that column wasn't read")
}

pub fn Row.filled(self, column: Str) -> Str {
  if @get(column).is_empty() { fail @mistake("{column} is empty") }
  @get(column)
}

pub fn Row.mistake(self, message: Str) -> Mistake { Mistake { file: @file, line: @line, message } }

pub fn Row.invalid(self, column: Str, expected: Str) -> Mistake {
  @mistake("{column} is \"{@get(column)}\", but has to be {expected}")
}

// Other columns are left for the editor's own notes, and rows with nothing in these are skipped.
pub fn rows(file: Str, text: Str, columns: [Str]) -> List<Row> {
  read_rows(file, text, columns) catch csv.ParseError(e) {
    fail Mistake { file, line: e.line, message: "{e.kind.message()}" }
  }
}

fn read_rows(file: Str, text: Str, columns: [Str]) -> List<Row> {
  // A spreadsheet with Swiss settings writes semicolons.
  var reader = csv.named_reader(text, if text.cut('\n').0.has(';') { ';' } else { ',' })
  for column in columns {
    if not reader.names.any(name => name == column) {
      fail Mistake { file, line: 1, message: "there's no column called {column}" }
    }
  }

  var found = List<Row>()
  while reader.next() {
    var cells = Map<Text, Text>()
    for column in columns {
      cells[column] = tidy(reader.get(column) else panic("it's in the header"))
    }

    if cells.any((_, cell) => not cell.is_empty()) {
      found.push(Row { file, line: reader.line, cells })
    }
  }

  found
}

// Spaces and line breaks collapse as they would in a browser, so a page shows the text that was
// checked.
pub fn tidy(cell: Str) -> Text { unicode.trim(cell).words().list().join(" ") }
