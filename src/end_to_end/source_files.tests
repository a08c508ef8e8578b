// A build leaves the editor's files alone, wherever they lie and however they're linked.

import file_details
import io
import server/scenarios {
  CommandResult, main_host, read_file, remove_file, run_command, write_file,
}
import ../fixtures { example, example_file }
import ../main { Rows, build_command, files_in, with_example, with_rows }

test "the editor's files survive in a folder that a build uses for its own work" with scenarios {
  with_example(() => {
    folder = each("site/.2027.draft", "site/.2027.old")
    for (name, contents) in example { write_file("{folder}/{name}", contents) }
    result = run_command("build {folder} --year 2027 --out site")
    expect read_file("{folder}/towns.csv") == example_file("towns.csv")
    expect result.exit_code == 3
  })
}

test "a build never removes the files that it's made from, even among old pages" with scenarios {
  with_example(() => {
    pages = each("site/2027", "site/.2027.draft", "site/.2027.old")
    folder = pages + each("", "/de/in")
    write_file("{pages}/.opening-hours", "")
    for (name, contents) in example { write_file("{folder}/{name}", contents) }
    result = run_command("build {folder} --year 2027 --out site")
    for (name, _) in example { expect read_file("{folder}/{name}") == example_file(name) }
    expect result == CommandResult {
      exit_code: 3,
      stderr: "opening-hours: {folder}/towns.csv lies in {pages}, which a build replaces or removes\n",
    }
  })
}

const build_inside = "build in --year 2027 --out in/site"

fn lies_in(name: Str, replaced: Str) -> CommandResult {
  message = "in/{name} lies in in/site/{replaced}, which a build replaces or removes"
  CommandResult { exit_code: 3, stderr: "opening-hours: {message}\n" }
}

// Moves a file or a folder to `place`, and leaves a link. Both are below "in".
fn move_and_link(name: Str, place: Str) {
  main_host().run_function(() => {
    {
      folder = io.Folder.open_to_edit("in")
      folder.make_folders(place.cut_last('/').0)
      folder.rename_new(name, place)
      up = "../".repeat(name.count("/"))
      file_details.make_symlink_below(folder, name, up + place)
    } catch e {
      panic("the link can be made: {e}")
    }
  })
}

test "a rota or phrases that were moved among the pages, and linked, are kept" with scenarios {
  with_example(() => {
    (moved, name) = each(("duty.csv", "duty.csv"), ("phrases", "phrases/de.csv"))
    expect run_command(build_inside) == CommandResult {}
    move_and_link(moved, "site/2027/{moved}")
    result = run_command(build_inside)
    expect read_file("in/site/2027/{name}") == example_file(name)
    expect result == lies_in(name, "2027")
  })
}

type Route = own_link | two_links | linked_folder

// Moves one of the editor's files into this folder below "in", so that it's still found.
fn move_to(folder: Str, name: Str, route: Route) {
  match route {
    :own_link => move_and_link(name, "{folder}/file")
    :two_links => {
      move_and_link(name, "kept/file")
      move_and_link("kept/file", "{folder}/file")
    }
    :linked_folder => {
      move_and_link(name, "kept/file")
      move_and_link("kept", "{folder}/kept")
    }
  }
}

test "a build stops and changes nothing if it would remove a file that it reads" with scenarios {
  set_time_limit(120s)
  with_rows(Rows { hours: ["a,daily,08:00-18:30,,"] }, () => {
    name = each(example.map(file => copy file.0))
    replaced = each("2027", ".2027.draft", ".2027.old")
    write_file("in/site/{replaced}/.opening-hours", "")
    move_to("site/{replaced}" + each("", "/de/towns"), name, each(Route.all))

    before = files_in("")
    expect run_command(build_inside) == lies_in(name, replaced)
    expect files_in("") == before
  })
}

test "a build follows a link to any other place in FOLDER, and keeps the file" with scenarios {
  with_rows(Rows { hours: ["a,daily,08:00-18:30,,"] }, () => {
    name = each("duty.csv", "phrases/rm.csv")
    contents = read_file("in/{name}")
    folder = each("other", "2027", "site", "site/2026", "site/20270", "site/.2027.older")
    move_to(folder, name, each(Route.all))

    for _ in 0..2 { expect run_command(build_inside) == CommandResult {} }
    expect files_in("in/{folder}/")
      .any((path, kept) => path.ends_with("file") and kept.utf8() == contents)
  })
}

test "a link that leaves FOLDER is refused with exit 2, even if it leads among the pages"
    with scenarios {
  with_rows(Rows {}, () => {
    place = each("elsewhere/duty.csv", "site/2027/duty.csv")
    write_file(place, "pharmacy,hours,from,to\n")
    remove_file("in/duty.csv")
    main_host().run_function(() => {
      {
        file_details.make_symlink_below(io.Folder.open_to_edit("."), "in/duty.csv", "../{place}")
      } catch e {
        panic("the link can be made: {e}")
      }
    })

    before = files_in("")
    result = run_command(build_command)
    expect result.exit_code == 2 and result.stderr.contains("in/duty.csv: access is denied")
    expect files_in("") == before
  })
}
