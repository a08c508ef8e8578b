// Builds that overlap never undo a correction.

import io
import sim
import server/scenarios {
  CommandResult, HostProcess, main_host, read_file, run_command, start_command, wait,
}
import ../fixtures { example }
import ../main { Rows, build_command, chur, edit_file, files_in, with_example, with_rows }

// Begins a build while the output is busy. Waiting builds aren't served in order, so it's held back
// until it's given `:cont`, and others can overtake it.
fn start_waiting_build() -> HostProcess {
  main_host().run_function(() => {
    _lock = io.lock("site/") catch _ { panic("the site has been built") }
    waiting = start_command(build_command)
    wait(2s)
    waiting.signal(:stop)
    waiting
  })
}

test "a build that had to wait doesn't undo a later one's correction" with scenarios {
  with_example(() => {
    expect run_command(build_command) == CommandResult {}
    earlier = start_waiting_build()
    edit_file("duty.csv", "rein,18:30-08:00,2027-01-11", "oberalp,18:30-08:00,2027-01-11")
    expect run_command(build_command) == CommandResult {}
    earlier.signal(:cont)
    expect earlier.wait_for_exit(1m) == 0

    duty = "Notfalldienst 18:30–08:00 am Folgetag: 11.–16. Januar"
    expect read_file("site/2027/de/towns/disentis.html")?.contains(duty) == true
    expect read_file("site/2027/de/towns/ilanz.html")?.contains(duty) == false
  })
}

const uncorrected = Rows {
  towns: [chur, "juf,GR,Juf,,,,"],
  hours: ["a,mon-sat,08:00-18:30,,", "a,sun holiday,09:00-12:00,,"],
  holidays: ["2027-12-25,CH", "2027-08-01,CH"],
  travel: ["chur,juf,9"],
}

// For each of those files, some text and a replacement that shows on the pages.
fn correction_to(name: Str) -> (Str, Str) {
  match name {
    "towns.csv" => ("Chur", "Churwalden")
    "pharmacies.csv" => ("Apotheke A", "Apotheke B")
    "hours.csv" => ("08:00", "07:30")
    "holidays.csv" => ("08-01", "08-02")
    "duty.csv" => ("to\n", "to\na,18:30-08:00,2027-01-11,\n")
    "travel.csv" => ("juf,9", "juf,10")
    else => (`{hour}`, `{hour}'`)
  }
}

// The pages have to be just what a build on its own makes of the files as they are now.
fn expect_current_pages() {
  expect run_command("build in --year 2027 --out fresh") == CommandResult {}
  expect not files_in("fresh/").is_empty() and files_in("site/") == files_in("fresh/")
}

test "builds that were overtaken leave pages with each correction, in any file" with scenarios {
  set_time_limit(120s)
  with_rows(uncorrected, () => {
    expect run_command(build_command) == CommandResult {}
    outdated = files_in("site/")
    first = start_waiting_build()
    name = each(example.map(file => copy file.0))
    (before, after) = correction_to(name)
    edit_file(name, before, after)
    second = start_waiting_build()
    expect run_command(build_command) == CommandResult {}
    published = files_in("site/")
    expect published != outdated

    for waiting in [second, first] {
      waiting.signal(:cont)
      expect waiting.wait_for_exit(1m) == 0
      expect files_in("site/") == published
    }

    expect_current_pages()
  })
}

// A build makes fewer file operations than this. The test checks that.
const most_operations = 500

test "wherever a build has got to, a correction and a second build leave its pages" with scenarios {
  set_time_limit(240s)
  with_rows(uncorrected, () => {
    operation = each(1..=most_operations)
    (earlier, later) = sim.pause_at_file_operation(
      operation,
      5s,  // The second build takes far less, unless it has to wait for the first.
      () => run_command(build_command),
      _ => {
        edit_file("towns.csv", "Chur", "Churwalden")
        run_command(build_command)
      },
    )

    expect earlier == CommandResult {}
    if later is some(result) {
      expect result == CommandResult {} and operation < most_operations
      expect_current_pages()
    }
  })
}
