fn names(text: Str) -> Text {
  found = rows("a.csv", text, ["id", "name"]) catch e { return e.describe() }
  found.map(row => "{row.line} {row.get("name")}").join("|")
}

test names {
  "id,name\n1,Chur\n2,\"Biel, Bienne\"\n" => "2 Chur|3 Biel, Bienne"
  "\u{feff}name;note;id\r\n St.  Moritz ;a, b;1\r\n;;\r\nScuol;;2\r\n" => "2 St. Moritz|4 Scuol"
  "id,name\n1,\"Sils\nMaria\"\n"          => "2 Sils Maria"
  "id\n1\n"                               => "a.csv, line 1: there's no column called name"
  ""                                      => "a.csv, line 1: there's no column called id"
  "\nid;note\n"                           => "a.csv, line 2: there's no column called name"
  "\"Nr\";\"Ort\"\n"                      => "a.csv, line 1: there's no column called id"
  "id,name,name\n1,Chur,Coire\n"          => "a.csv, line 1: two columns have the same name"
  "id,name\n1,Biel,Bienne\n"              => "a.csv, line 2: a row has a different number of cells than the header"
  "\"id\";\"name\"\n1;Chur\n"             => "2 Chur"
}

expect names("id,name\n1,Chur\n2\n").starts_with("a.csv, line 3: ")

test "a column of notes may have a semicolon in its name, or the name of another" {
  expect names("id,name,\"note; internal\"\n1,Chur,\n") == "2 Chur"
  expect names("id,note,name,note\n1,a,Chur,b\n") == "2 Chur"
}

table Note   | text: Str {
  empty      | ""
  plain      | "note"
  semicolons | "a; b; c; d"
  commas     | "a, b, c, d"
  quoted     | "\"a\""
  two_lines  | "a\nb"
}

// Notes with a heading and a cell, before, between and after the two columns that are read.
test "other columns and blank lines never change what's read" (
  notes: [List<(Note, Note)>; 3],
  has_semicolons: Bool,
  has_blank_line: Bool,
) {
  var writer = csv.Writer.for_programs(if has_semicolons { ';' } else { ',' })
  headings = notes.map(group => group.map(((heading, _)) => copy heading.text))
  cells = notes.map(group => group.map(((_, cell)) => copy cell.text))
  writer.write_row(headings[0] + ["id"] + headings[1] + ["name"] + headings[2])
  writer.write_row(cells[0] + ["1"] + cells[1] + ["Biel; Bienne, BE"] + cells[2])

  text = "{if has_blank_line { "\n" } else { "" }}{writer.take_text()}"
  expect rows("a.csv", text, ["id", "name"]).map(row => "{row.get("id")} {row.get("name")}")
    == ["1 Biel; Bienne, BE"]
}
