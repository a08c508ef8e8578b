// A language's phrase table. A phrase has to use each of its placeholders exactly once, so no
// translation can drop a fact or add one of the program's.

import ./sheet { Mistake }

pub type Language = de | fr | it | rm

// Phrases of the same kind can stand in the same place, so they need different texts.
type Kind = days | month | hours | change | line | other

pub table Phrase  | kind: Kind | holes: Str {
  mon             | :days      | ""
  tue             | :days      | ""
  wed             | :days      | ""
  thu             | :days      | ""
  fri             | :days      | ""
  sat             | :days      | ""
  sun             | :days      | ""
  daily           | :days      | ""
  weekday_range   | :days      | "from to"
  jan             | :month     | ""
  feb             | :month     | ""
  mar             | :month     | ""
  apr             | :month     | ""
  may             | :month     | ""
  jun             | :month     | ""
  jul             | :month     | ""
  aug             | :month     | ""
  sep             | :month     | ""
  oct             | :month     | ""
  nov             | :month     | ""
  dec             | :month     | ""
  first_of_month  | :other     | ""
  day_of_month    | :other     | "number"
  day_range       | :other     | "from to"
  date            | :other     | "days month"
  date_range      | :other     | "from to"
  time            | :other     | "hour minute"
  closed          | :hours     | ""
  span            | :hours     | "from to"
  overnight       | :hours     | "from to"
  opens_at        | :change    | "days time"
  closes_at       | :change    | "days time"
  no_morning      | :change    | "days"
  no_afternoon    | :change    | "days"
  clause          | :line      | "days hours"
  season          | :line      | "dates clauses"
  holidays        | :line      | "dates hours"
  other_dates     | :line      | "dates hours"
  duty            | :line      | "dates hours"
  carried_over    | :line      | "date time"

  // The rest are for the pages around the schedules.
  language_name   | :other     | ""
  index_title     | :other     | "year"
  town_title      | :other     | "town year"
  all_towns       | :other     | ""
  legend          | :other     | ""
  closed_days     | :other     | ""
  no_pharmacy     | :other     | ""
  dates_heading   | :other     | ""
  nearest_heading | :other     | ""
  travel_time     | :other     | "minutes"
  other_times     | :other     | ""
  none_open       | :other     | ""
  guide_title     | :other     | "town year"
  guide_note      | :other     | ""
  on_duty         | :other     | ""
  all_shut        | :other     | ""
}

pub const weekday_names: [Phrase; 7] = [:mon, :tue, :wed, :thu, :fri, :sat, :sun]

pub const month_names: [Phrase; 12] = [
  :jan,
  :feb,
  :mar,
  :apr,
  :may,
  :jun,
  :jul,
  :aug,
  :sep,
  :oct,
  :nov,
  :dec,
]

// A hole is a placeholder, by its position in the phrase's `holes`.
pub type Piece = words(Text) | hole(Size)

pub type Phrases { pub readonly language: Language, templates: List<List<Piece>> }
  where templates.size == Phrase.all.size

pub fn Language.file(self) -> Text { "phrases/{@name}.csv" }

pub fn Phrases.parse(language: Language, text: Str) -> Phrases {
  var texts = Map<Phrase, Text>(), templates = Map<Phrase, List<Piece>>()
  for row in sheet.rows(language.file(), text, ["phrase", "text"]) {
    phrase = Phrase.from_name(row.get("phrase")) else fail row.invalid("phrase", "a phrase's name")
    if texts.has(phrase) { fail row.mistake("{phrase.name} is given twice") }

    wording = row.filled("text")
    for other, other_wording in texts {
      if phrase.kind != :other and phrase.kind == other.kind and wording == other_wording {
        fail row.mistake("a reader couldn't tell {phrase.name} from {other.name}")
      }
    }

    texts[phrase] = wording
    templates[phrase] =
      parse_template(wording, phrase) else fail row.invalid("text", expected(phrase))
  }

  var in_order = List<List<Piece>>()
  for phrase in Phrase.all {
    in_order.push(templates.get(phrase)
      else fail Mistake { file: language.file(), message: "{phrase.name} is missing" })
  }

  Phrases { language, templates: in_order }
}

fn expected(phrase: Phrase) -> Text {
  if phrase.holes.is_empty() { return "without placeholders" }
  "written with {phrase.holes.words().map(name => "\{{name}}").join(" and ")}, used once, and no other"
}

fn parse_template(text: Str, phrase: Phrase) -> List<Piece>? {
  holes = phrase.holes.words().list()
  var pieces = List<Piece>(), rest = text
  loop {
    (words, after) = rest.cut('{')
    if words.has('}') { return none }
    if not words.is_empty() { pieces.push(:words(words)) }

    (name, some(following)) = (after else break).cut('}') else return none
    pieces.push(:hole(try holes.find(name)))
    rest = following
  }

  for at in 0..holes.size {
    if pieces.count(piece => piece == :hole(at)) != 1 { return none }
  }

  pieces
}

pub fn Phrases.template(self, phrase: Phrase) -> [Piece] { @templates[Int(phrase)] }

// `values` are in the order of the phrase's `holes`.
pub fn Phrases.say(self, phrase: Phrase, values: [Str] = []) -> Text {
  var text = ""
  for piece in @template(phrase) {
    match piece {
      :words(words) => text.add(words)
      :hole(at) => text.add(values[at])
    }
  }

  text
}
