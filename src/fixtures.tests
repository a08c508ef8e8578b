// Shorthand that several modules' tests share.

import ./hours { Hours }

pub fn hours_of(text: Str) -> Hours { hours.parse(text) else panic("a test's hours are valid") }

// Hours that are often one change away from each other, so that generated weeks have exceptions.
pub table Sample | text: Str {
  closed         | "closed"
  whole_day      | "08:00-18:30"
  late_evening   | "08:00-20:00"
  late_start     | "09:15-18:30"
  morning        | "08:00-12:00"
  afternoon      | "13:30-18:30"
  lunch_break    | "08:00-12:00 13:30-18:30"
  around_clock   | "00:00-24:00"
  night          | "18:30-08:00"
  day_and_night  | "08:00-08:00"
}

pub fn Sample.hours(self) -> Hours { hours_of(@text) }

pub fn week_of(samples: [Sample; 7]) -> List<Hours> { samples.map(sample => sample.hours()) }
