type SmallTown = Int where 0 <= it < 5

test "a chain of journeys can beat a direct one" {
  links = [
    Link { from: 0, to: 1, minutes: 10 },
    Link { from: 1, to: 2, minutes: 15 },
    Link { from: 0, to: 2, minutes: 40 },
  ]
  expect times_from(0, 4, links) == [0, 10, 25, none]
}

test "times agree with trying every journey again and again" (
  start: SmallTown,
  journeys: List<(SmallTown, SmallTown, u32)>,
) {
  links = journeys.map(((from, to, minutes)) => Link { from, to, minutes })
  var times: List<Int?> = [none, none, none, none, none]
  times[start] = 0
  for _ in 0..5 {
    for link in links {
      after = (times[link.from] else continue) + link.minutes
      times[link.to] = min(after, times[link.to] else after)
    }
  }

  expect times_from(start, 5, links) == times
}
