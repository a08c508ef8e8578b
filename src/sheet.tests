fn names(text: Str) -> Text {
  found = rows("a.csv", text, ["id", "name"]) catch e { return e.describe() }
  found.map(row => "{row.line} {row.get("name")}").join("|")
}

test names {
  "id,name\n1,Chur\n2,\"Biel, Bienne\"\n" => "2 Chur|3 Biel, Bienne"
  "\u{feff}name;note;id\r\n St.  Moritz ;a, b;1\r\n;;\r\nScuol;;2\r\n" => "2 St. Moritz|4 Scuol"
  "id,name\n1,\"Sils\nMaria\"\n"          => "2 Sils Maria"
  "id\n1\n"                               => "a.csv, line 1: there's no column called name"
  ""                                      => "a.csv, line 1: there's no column called id"
}

expect names("id,name\n1,Chur\n2\n").starts_with("a.csv, line 3: ")

test "a column of notes may have a semicolon in its name, or the name of another" {
  expect names("id,name,\"note; internal\"\n1,Chur,\n") == "2 Chur"
  expect names("id,note,name,note\n1,a,Chur,b\n") == "2 Chur"
}
