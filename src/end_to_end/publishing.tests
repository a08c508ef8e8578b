// A build replaces all of the last one's pages, or none of them.

import server/scenarios {
  CommandResult, check_all_or_nothing, check_concurrent, main_host, read_file, run_command,
  write_file,
}
import ../fixtures { example, example_file }
import ../main { Rows, build_command, edit_file, with_empty_disk, with_example }
import ../phrases { Language }

test "a build writes each edition, and the next one drops a town that has gone" with scenarios {
  with_example(() => {
    write_file("in/towns.csv", example_file("towns.csv") + "juf,GR,Juf,,,,\n")
    expect run_command(build_command) == CommandResult {
      stderr: "opening-hours: warning: on some dates, no open pharmacy can be reached from juf\n",
    }

    for language in Language.all {
      expect read_file("site/2027/{language.name}/towns/juf.html") is not none
      expect read_file("site/2027/{language.name}/guides/juf.html") is not none
    }

    write_file("in/towns.csv", example_file("towns.csv"))
    expect run_command(build_command) == CommandResult {}
    expect read_file("site/2027/de/towns/juf.html") is none
    expect read_file("site/2027/de/guides/juf.html") is none
    expect read_file("site/2027/rm/towns/chur.html")?.contains("Cuira: apotecas 2027") == true
  })
}

test "a phrase that misleads in the last edition stops them all" with scenarios {
  with_example(() => {
    if each(false, true) { expect run_command(build_command) == CommandResult {} }
    before = read_file("site/2027/de/towns/chur.html")

    edit_file("hours.csv", "08:00-17:00", "08:00-15:00")
    edit_file("phrases/rm.csv", "sonda", "glindesdi–venderdi")
    result = run_command(build_command)
    expect result.exit_code == 1
    expect result.stderr.starts_with("opening-hours: phrases/rm.csv: with these phrases")
    expect read_file("site/2027/de/towns/chur.html") == before
    expect read_file("site/.2027.draft/style.css") is none
  })
}

test "a folder that isn't a build, or that holds the editor's files, is left alone" with scenarios {
  with_example(() => {
    write_file("mine/2027/notes.txt", "keep")
    expect run_command("build in --year 2027 --out mine") == CommandResult {
      exit_code: 3,
      stderr: "opening-hours: mine/2027 wasn't made by this program, so it won't be replaced\n",
    }

    expect read_file("mine/2027/notes.txt") == "keep"

    expect run_command(build_command) == CommandResult {}
    for (name, contents) in example { write_file("site/2027/in/{name}", contents) }
    expect run_command("build site/2027/in --year 2027 --out site").exit_code == 3
    expect read_file("site/2027/in/towns.csv") is not none
  })
}

// Each has one town, so that faults can be tried at every step.
fn with_two_sources(scene: fn()) {
  with_empty_disk(() => {
    Rows { hours: ["a,daily,08:00-12:00,,"] }.write("old")
    Rows { hours: ["a,daily,14:00-18:00,,"] }.write("new")
    scene()
  })
}

test "whatever fails, the pages are all old or all new" with scenarios {
  set_time_limit(120s)
  with_two_sources(() => {
    if each(false, true) {
      expect run_command("build old --year 2027 --out site") == CommandResult {}
    }

    check_all_or_nothing("build new --year 2027 --out site")
  })
}

test "on a disk that can't swap folders, a build leaves just the new pages" with scenarios {
  with_two_sources(() => {
    main_host().edit_disk(disk => disk.supports_swaps = false)
    expect run_command("build old --year 2027 --out site") == CommandResult {}
    expect run_command("build new --year 2027 --out site") == CommandResult {}
    expect read_file("site/2027/de/towns/chur.html")?.contains("14:00–18:00") == true
    expect read_file("site/.2027.old/style.css") is none
    expect read_file("site/.2027.draft/style.css") is none
  })
}

test "two builds at once act as if one ran after the other" with scenarios {
  set_time_limit(120s)
  with_two_sources(() => {
    check_concurrent("build old --year 2027 --out site", "build new --year 2027 --out site")
  })
}
