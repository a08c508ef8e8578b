test parse {
  "closed"                  => []
  "8:00-12:00, 13:30–18:30" => [Span { start: 480, end: 720 }, Span { start: 810, end: 1110 }]
  "00:00-24:00"             => [Span { start: 0, end: 1440 }]
  "18:00-00:00"             => [Span { start: 1080, end: 1440 }]
  "18:30-08:00"             => [Span { start: 1110, end: 1920 }]
  "08:00-08:00"             => [Span { start: 480, end: 1920 }]
  "12:00-18:00 08:00-12:00" => [Span { start: 480, end: 1080 }]
  "08:00-20:00 18:00-10:00" => [Span { start: 480, end: 2040 }]
}

test "anything else is refused" {
  text =
    each("", "8-12", "08:00", "08:00-24:01", "24:00-02:00", "08:60-12:00", "+8:00-12:00", "8:0-9:0")
  expect parse(text) fails :malformed
}

test "a span of up to a day is written as it's read" (span: Span) {
  if span.end - span.start <= midnight { expect parse(format([span])) == [span] }
}

test overrun {
  []                                => 0
  [Span { start: 480, end: 1440 }]  => 0
  [Span { start: 1110, end: 1920 }] => 480
}
