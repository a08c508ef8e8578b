// Shorthand that several modules' tests share.

import ./hours { Hours }

pub fn hours_of(text: Str) -> Hours { hours.parse(text) else panic("a test's hours are valid") }
