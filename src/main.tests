// These tests run the real main on a simulated machine, with the example in the folder "in".
import server/scenarios { CommandResult, remove_file, run_command, write_file }
import ./fixtures { example }

fn with_example(scene: fn()) {
  names = example.map(file => "in/{file.0}")
  files = List.filled_by(names.size, at => (names[at][..], example[at].1))
  scenarios.run(main, autostart: false, files: files, scene)
}

test "show prints a schedule" with scenarios {
  with_example(() => {
    expect run_command("show in calanda --year 2027 --language rm").stdout == """
      glindesdi–gievgia 08:00–18:30
      venderdi 08:00–20:00
      sonda 08:00–17:00
      dumengia 10:00–12:00
      firads (1. da schaner, 26, 29 da mars, 6, 17 da matg, 25 da december): 10:00–12:00

      """
  })
}

test "what show prints expands to the same minutes in every language" with scenarios {
  with_example(() => {
    expansions = Language.all.map(language => {
      options = "--year 2027 --language {language.name}"
      run_command(
        "expand in {options}",
        input: run_command("show in plessur {options}").stdout,
      ).stdout
    })

    expect expansions.all(each => each == expansions[0])

    lines = expansions[0].lines()
    expect lines.size == 366
    expect lines[0] == "2027-01-01 00:00-08:00 18:30-24:00"
    expect lines[3] == "2027-01-04 00:00-08:00 13:30-18:30"
    expect lines[9] == "2027-01-10 closed"
    expect lines[364] == "2027-12-31 00:00-12:15 13:30-24:00"
    expect lines[365] == "2028-01-01 00:00-08:00"
  })
}

test "a mistake exits with 1, and a missing file or a wrong option with 2" with scenarios {
  with_example(() => {
    options = "--year 2027 --language de"
    expect run_command("show in nobody {options}")
      == CommandResult { exit_code: 1, stderr: "opening-hours: pharmacies.csv has no id nobody\n" }
    expect run_command("expand in {options}", input: "immer offen") == CommandResult {
      exit_code: 1,
      stderr: "opening-hours: this isn't a line of a schedule: immer offen\n",
    }

    write_file("in/duty.csv", "pharmacy,hours,from,to\nrein,18:30-08:00,2027-03-02,2027-03-01\n")
    expect run_command("show in rein {options}") == CommandResult {
      exit_code: 1,
      stderr: "opening-hours: duty.csv, line 2: the period ends before it begins\n",
    }

    remove_file("in/duty.csv")
    expect run_command("show in rein {options}") == CommandResult {
      exit_code: 2,
      stderr: "opening-hours: in/duty.csv: no such file or folder\n",
    }

    expect run_command("show in rein --year 2027 --language en").exit_code == 2
    expect run_command("show in rein --year 0 --language de").exit_code == 2
  })
}
