import cli
import io
import system
import time { Date }
import ./directory { Directory }
import ./edition { Edition }
import ./facts { Survey }
import ./hours
import ./pages
import ./phrases { Language }
import ./publish { HoldsSource, NotOurs }
import ./reading { Unreadable }
import ./schedule
import ./sheet { Mistake }
import ./year { Year, YearNumber }

// Makes a pharmacy directory in German, French, Italian and Romansh from the CSV files in FOLDER.
type Command =
  | build(folder: cli.File, Site)  // write the town pages in all four languages
  | show(folder: cli.File, pharmacy: Text, EditionChoice)  // print one pharmacy's schedule
  // list each date's hours, from a schedule on standard input
  | expand(folder: cli.File, EditionChoice)
  | guide(folder: cli.File, town: Text, Visit)  // print where to go at each hour of a date

data Site {
  year: YearNumber,  // the year that the directory covers
  out: cli.File,     // the pages go in DIR/YEAR, in place of the last build's
}

data EditionChoice {
  year: YearNumber,    // the year that the directory covers
  language: Language,  // the edition's language
}

data Visit {
  date: Date,          // like 2027-01-14
  language: Language,  // the edition's language
} where YearNumber.of(date.year) is not none, "--date has to be in a year from 1 to 9999"

Command is cli.Cli
Site is cli.Cli { year as "--year YEAR", out as "--out DIR" }
EditionChoice is cli.Cli { year as "--year YEAR", language as "--language" }
Visit is cli.Cli { date as "--date DATE", language as "--language" }

type Failure = mistake(Text) | cant_read(Text) | cant_write(Text)

fn source_path(folder: Path, name: Str) -> Path {
  folder.inside(name) else fail Failure.cant_read("FOLDER is empty")
}

fn read_source(folder: Path, name: Str) -> Text {
  path = source_path(folder, name)
  io.read_text(path) catch e { fail Failure.cant_read("{e.unquoted()}") }
}

// All that a build is made from. `files` has the text of each file that was read for it, by name.
type Source { survey: Survey, editions: List<Edition>, files: Map<Text, Text> }

fn Source.load(folder: Path, year: Year) -> Source {
  var files = Map<Text, Text>()
  directory = Directory.load(year, name => read_and_keep(folder, name, edit files))
  editions = Language.all.map(language => {
    Edition.load(language, year, name => read_and_keep(folder, name, edit files))
  })

  Source { survey: Survey.new(directory, year), editions, files }
}

fn read_and_keep(folder: Path, name: Str, edit files: Map<Text, Text>) -> Text {
  files[name] = read_source(folder, name)
  files[name]
}

fn Source.is_current(self, folder: Path) -> Bool {
  for name, text in @files {
    if read_source(folder, name) != text { return false }
  }

  true
}

fn print_lines(lines: [Text]) {
  for line in lines { Console.print(line) }
}

fn warn(message: Str) {
  Log.line("opening-hours: warning: {system.unquoted_line(message)}")
}

// If there are none, the files are probably another year's.
fn warn_if_no_holidays(directory: Directory, year: Year) {
  if not directory.has_holidays(year) { warn("no pharmacy has a holiday in {year.number}") }
}

fn build(folder: Path, out: Path, year: Year) {
  var source = Source.load(folder, year)  // A mistake stops it before it waits or makes a folder.

  paths = source.files.keys().map(file => source_path(folder, file))
  var stranded = List<Text>()
  publish.replace(out, "{year.number}", paths, add => {
    // Until now, another build could overtake this one and publish a correction.
    if not source.is_current(folder) { source = Source.load(folder, year) }
    stranded = pages.write_site(source.survey, source.editions, add)
  }) catch io.Error(e) {
    fail Failure.cant_write("{e.unquoted()}")
  }

  warn_if_no_holidays(source.survey.directory, year)
  for town in stranded {
    warn("on some dates, no open pharmacy can be reached from {town}")
  }
}

fn show(folder: Path, id: Str, language: Language, year: Year) {
  directory = Directory.load(year, name => read_source(folder, name))
  pharmacy = directory.pharmacies.first_where(each => each.id == id)
    else fail Failure.mistake("pharmacies.csv has no id {id}")
  edition = Edition.load(language, year, name => read_source(folder, name))
  print_lines(edition.schedule(schedule.condense(pharmacy.timetable, year)))
  warn_if_no_holidays(directory, year)
}

// It reads nothing of FOLDER but the phrase table, so the minutes come from the printed lines
// alone.
fn expand(folder: Path, language: Language, year: Year) {
  edition = Edition.load(language, year, name => read_source(folder, name))
  input = io.read_stdin() catch e { fail Failure.cant_read("{e.unquoted()}") }
  text = input.utf8() else fail Failure.mistake("the schedule isn't UTF-8")
  lines = text.lines().map(line => sheet.tidy(line)).filter(line => not line.is_empty())
  calendar = reading.schedule(lines, edition.phrases, year).expand(year)

  print_lines(year.days().map(day => "{year.date(day)} {hours.format(calendar.hours_on(day))}"))
  left_over = calendar.left_over()
  if not left_over.is_empty() {
    Console.print("{(year.number + 1).zero_pad(4)}-01-01 {hours.format(left_over)}")
  }
}

fn guide(folder: Path, id: Str, language: Language, date: Date) {
  year = Year { number: date.year }
  survey = Survey.new(Directory.load(year, name => read_source(folder, name)), year)
  town = survey.directory.towns.find_where(each => each.id == id)
    else fail Failure.mistake("towns.csv has no id {id}")
  edition = Edition.load(language, year, name => read_source(folder, name))

  stretches = survey.guide(town, date.day_of_year() - 1)
  print_lines(stretches.map(stretch => edition.stretch(stretch, town, survey.directory).text()))
  warn_if_no_holidays(survey.directory, year)
}

fn run(command: Command) {
  match command {
    :build(folder, site) => build(folder.path(), site.out.path(), Year { number: site.year })
    :show(folder, id, options) =>
      show(folder.path(), id, options.language, Year { number: options.year })
    :expand(folder, options) =>
      expand(folder.path(), options.language, Year { number: options.year })
    :guide(folder, id, options) => guide(folder.path(), id, options.language, options.date)
  }
}

fn report(code: u8, message: Str) -> u8 {
  io.report(code, "opening-hours: {system.unquoted_line(message)}")
}

fn main() -> u8 {
  command = cli.read<Command>("opening-hours") catch e { return cli.report(e) }
  run(command) catch e {
    return match e {
      Mistake(mistake) => report(1, mistake.describe())
      Unreadable(problem) => report(1, problem.describe())
      Failure(:mistake(message)) => report(1, message)
      Failure(:cant_read(message)) => report(2, message)
      Failure(:cant_write(message)) => report(3, message)
      HoldsSource(found) =>
        report(3, "{found.file} lies in {found.folder}, which a build replaces or removes")
      NotOurs(found) =>
        report(3, "{found.folder} wasn't made by this program, so it won't be replaced")
    }
  }

  0
}
