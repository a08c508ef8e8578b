// The directory's wording in one language. The phrases are the editor's, and could run together so
// that a text means something else. So each text is read back here before it's given out.

import ./directory { Directory, Pharmacy }
import ./guide { Stretch }
import ./hours { Hours }
import ./phrases { Language, Phrases }
import ./reading
import ./schedule { Schedule }
import ./sheet { Mistake }
import ./wording { Writer }
import ./year { Day, Year }

pub data Edition { phrases: Phrases, year: Year }

// `file` returns the text of the file with that name.
pub fn Edition.load<E>(language: Language, year: Year, file: fn(Str) -> Text fails E) -> Edition {
  Edition { phrases: Phrases.parse(language, file(language.file())), year }
}

fn Edition.writer(self) -> Writer { Writer { phrases: @phrases, year: @year } }

fn Edition.misread(self, text: Str) -> Mistake {
  Mistake {
    file: @phrases.language.file(),
    message: "with these phrases, this text doesn't read back as what it should say: {text}",
  }
}

fn Edition.read_back(self, lines: [Text]) -> Schedule? {
  reading.schedule(lines, @phrases, @year) catch _ { none }
}

pub fn Edition.schedule(self, schedule: Schedule) -> List<Text> {
  claim if succeeds { @read_back(result) == schedule }

  lines = @writer().schedule(schedule)
  if @read_back(lines) != schedule { fail @misread(lines.join(" / ")) }
  lines
}

pub fn Edition.dates(self, days: List<Day>) -> Text {
  claim if succeeds { reading.dates(result, @phrases, @year) == days }

  text = @writer().dates(days)
  if reading.dates(text, @phrases, @year) != days { fail @misread(text) }
  text
}

pub fn Edition.hours(self, open: Hours) -> Text {
  claim if succeeds { reading.hours(result, @phrases, @year) == open }

  text = @writer().hours(open)
  if reading.hours(text, @phrases, @year) != open { fail @misread(text) }
  text
}

// Where a pharmacy is for a reader in `town`. If it's elsewhere, the trip takes `minutes`.
pub fn Edition.place(
  self,
  pharmacy: Pharmacy,
  minutes: Int,
  town: Size,
  directory: Directory,
) -> Text {
  var place = copy directory.towns[pharmacy.town].name(@phrases.language)
  if pharmacy.town != town { place.add(" ({@phrases.say(:travel_time, ["{minutes}"])})") }
  place
}

// A stretch in words. The command prints its `text`, and a page marks up the same three parts.
pub data GuideLine {
  times: Text,
  pharmacy: read Pharmacy?,
  rest: Text,  // All that follows the pharmacy's name, or says that none is open.
}

pub fn GuideLine.text(self) -> Text { "{@times} {@pharmacy?.name else ""}{@rest}" }

pub fn Edition.stretch(self, stretch: Stretch, town: Size, directory: Directory) -> GuideLine {
  times = @hours([stretch.span])
  destination = stretch.destination
    else return GuideLine { times, pharmacy: none, rest: @phrases.say(:all_shut) }
  pharmacy = directory.pharmacies[destination.pharmacy]
  place = @place(pharmacy, destination.minutes, town, directory)
  mark = if destination.is_duty { @phrases.say(:on_duty) } else { "" }

  details: [Str; 4] = [pharmacy.address, place, pharmacy.phone, mark]
  var rest = ""
  for detail in details {
    if not detail.is_empty() { rest.add(" · {detail}") }
  }

  GuideLine { times, pharmacy, rest }
}
