import ./fixtures { day_of, duty, hours_of, row, this_year }
import ./timetable { Timetable }

fn door_on(date: Str, timetable: Timetable) -> Door {
  without_duty = timetable.without_duty().calendar(this_year)
  through_year(timetable.calendar(this_year), without_duty)[day_of(date)]
}

test "a door shuts at its next break, and one that's shut already does so at once" {
  door = door_on("03-10", Timetable { rows: [row("daily", "08:00-12:00 12:01-24:00")] })
  minutes: [Minute; 6] = [479, 480, 719, 720, 721, 1439]
  expect minutes.map(minute => door.shuts_at(minute)) == [479, 720, 720, 720, midnight, midnight]
}

test "a door stays open through hours and duties that join up, over several days" {
  timetable = Timetable {
    rows: [row("mon-fri", "08:00-18:30")],
    duties: [duty("2027-03-10..2027-03-12", "18:30-08:00")],
  }

  expect door_on("03-10", timetable).shuts_at(9 * 60) == 3 * midnight + 8 * 60
}

test "of the next year, only what's left of the last night counts" {
  always = Timetable { rows: [row("daily", "00:00-24:00")] }
  expect door_on("01-01", always).shuts_at(0) == 365 * midnight

  from_eight = Timetable { rows: [row("daily", "08:00-08:00")] }
  expect door_on("12-31", from_eight).shuts_at(0) == midnight + 8 * 60
}

test "the night before the year is told apart into hours and duty" {
  timetable = Timetable {
    rows: [row("thu", "08:00-02:00")],
    duties: [duty("2026-12-31", "18:30-08:00")],
  }

  expect door_on("01-01", timetable)
    == Door { open: hours_of("00:00-08:00"), without_duty: hours_of("00:00-02:00"), runs_on: 0 }
}

test "the door after the year has what's left of the last night, and nothing that begins then" {
  timetable = Timetable {
    rows: [row("fri", "08:00-02:00"), row("sat", "08:00-16:00")],
    duties: [duty("2027-12-31..2028-01-01", "18:30-08:00")],
  }

  doors = through_year(timetable.calendar(this_year), timetable.without_duty().calendar(this_year))
  expect doors[365..]
    == [Door { open: hours_of("00:00-08:00"), without_duty: hours_of("00:00-02:00"), runs_on: 0 }]
}
