// The calendar at the top of a guide page: a table for each month, in which each date is a link.

import markup
import ./edition { Edition }
import ./phrases { weekday_names }

// `anchors` has, for each date of the year, the id of what it links to.
pub fn months(edition: Edition, anchors: [Text]) -> Html {
  year = edition.year
  names = weekday_names.map(phrase => edition.phrases.say(phrase))
  var headings = List<Html>(), tables = List<Html>()
  for at, short in abbreviated(names) {
    headings.push("<th><abbr title='{names[at]}'>{short}</abbr></th>")
  }

  all_days = year.days()
  for days in all_days.chunks_by(day => year.date(day).month) {
    var cells: List<Html> = List.filled(Int(year.weekday(days[0])), "<td></td>")
    for at, day in days {
      cells.push("<td><a href='#{anchors[day]}'>{at + 1}</a></td>")
    }

    var weeks = List<Html>()
    for week in cells.chunks(7) { weeks.push("<tr>{week}</tr>\n") }

    // A month's phrase may not stand alone, like the Romansh "da schaner", so it gets its dates.
    caption = edition.dates(copy days)
    tables.push("<table>\n<caption>{caption}</caption>\n<tr>{headings}</tr>\n{weeks}</table>\n")
  }

  "<div class='months'>\n{tables}</div>"
}

// Seven whole names don't fit across a phone. They keep two letters, or more if two would look
// alike.
fn abbreviated(names: [Text]) -> List<Text> {
  longest = names.map(name => name.char_count()).max() else 0
  for size in 2..longest {
    short = names.map(name => first_letters(name, size))
    if Set.of(short).size == names.size { return short }
  }

  copy names
}

fn first_letters(name: Str, count: Size) -> Text {
  name.char_list().first_items(count).map(letter => "{letter}").join("")
}
