// What the tests in end_to_end/ share. They run the real main on a simulated machine, with the
// editor's files in the folder "in".

import server/scenarios { CommandResult, main_host, read_file, run_command, write_file }
import ./fixtures { example, example_file }

pub const build_command = "build in --year 2027 --out site"
pub const show_command = "show in a --year 2027 --language de"
pub const guide_command = "guide in chur --date 2027-03-10 --language de"

pub const chur = "chur,GR,Chur,,Coire,Coira,Cuira"
pub const pharmacy_a = "a,chur,Apotheke A,Gasse 1,081 000 00 01"

// The rows of a small directory's files. A test gives just the files that it's about.
pub data Rows {
  towns: List<Text> = [chur],
  pharmacies: List<Text> = [pharmacy_a],
  hours: List<Text> = ["a,mon-sat,08:00-18:30,,"],
  holidays: List<Text> = ["2027-12-25,CH"],
  duty: List<Text> = [],
  travel: List<Text> = [],
}

// The phrases are the example's.
pub fn Rows.write(self, folder: Str) {
  write_csv("{folder}/towns.csv", "id,canton,name,de,fr,it,rm", @towns)
  write_csv("{folder}/pharmacies.csv", "id,town,name,address,phone", @pharmacies)
  write_csv("{folder}/hours.csv", "pharmacy,days,hours,from,to", @hours)
  write_csv("{folder}/holidays.csv", "date,place", @holidays)
  write_csv("{folder}/duty.csv", "pharmacy,hours,from,to", @duty)
  write_csv("{folder}/travel.csv", "from,to,minutes", @travel)
  for language in Language.all {
    write_file("{folder}/{language.file()}", example_file(language.file()))
  }
}

fn write_csv(path: Str, header: Str, rows: [Text]) {
  write_file(path, "{header}\n" + rows.map(row => "{row}\n").join(""))
}

pub fn with_empty_disk(scene: fn()) { scenarios.run(main, autostart: false, scene) }

pub fn with_rows(rows: Rows, scene: fn()) {
  with_empty_disk(() => {
    rows.write("in")
    scene()
  })
}

pub fn with_example(scene: fn()) {
  names = example.map(file => "in/{file.0}")
  files = List.filled_by(names.size, at => (names[at][..], example[at].1))
  scenarios.run(main, autostart: false, files: files, scene)
}

// Replaces some text in one of the editor's files, which has to have it.
pub fn edit_file(name: Str, before: Str, after: Str) {
  text = read_file("in/{name}") else panic("the editor has that file")
  expect text.contains(before)
  write_file("in/{name}", text.replace(before, after))
}

pub fn files_in(folder: Str) -> Map<Text, List<u8>> {
  main_host().edit_disk(disk => {
    Map.of_pairs(disk.files.filter_map((path, contents) => {
      (copy try path.strip_prefix(folder), copy contents)
    }))
  })
}

pub fn expect_guide(arguments: Str, stdout: Str) {
  expect run_command("guide in {arguments}") == CommandResult { stdout }
}

pub fn no_holidays_warning(year: Str) -> Text {
  "opening-hours: warning: no pharmacy has a holiday in {year}\n"
}
