import ./fixtures { phrases_of }
import ./year { Year }

test "a month's dates stand under their weekdays, and each links to its own anchor" {
  year = Year { number: 2028 }
  html = months(Edition { phrases: phrases_of(:rm), year }, year.days().map(day => "d{day}"))
  february = html.text().split_text("<table>\n").list()[2].lines()
  expect february[0] == "<caption>1.–29 da favrer</caption>"
  expect february[1].starts_with("<tr><th><abbr title='glindesdi'>gl</abbr></th><th>")
  expect february[2].starts_with("<tr><td></td><td><a href='#d31'>1</a></td>")
  expect february[6..]
    == ["<tr><td><a href='#d58'>28</a></td><td><a href='#d59'>29</a></td></tr>", "</table>"]
}

fn shortened(names: Str) -> Text {
  abbreviated(names.split(',').map(name => copy name)).join(",")
}

test shortened {
  "Montag,Mittwoch"   => "Mo,Mi"
  "le lundi,le mardi" => "le l,le m"
  "éa1,éb2"           => "éa,éb"
  "day 1,day 2"       => "day 1,day 2"
}
