type SmallTown = Int where 0 <= it < 5

test "a chain of journeys can beat a direct one" {
  links = [
    Link { from: 0, to: 1, minutes: 10 },
    Link { from: 1, to: 2, minutes: 15 },
    Link { from: 0, to: 2, minutes: 40 },
  ]
  expect Roads.new(4, links).times_from(0) == [0, 10, 25, none]
}

test "journeys of 0 minutes neither shorten a time nor reach a town that has no road" {
  links = [
    Link { from: 0, to: 1, minutes: 10 },
    Link { from: 1, to: 1, minutes: 0 },
    Link { from: 1, to: 2, minutes: 0 },
    Link { from: 2, to: 1, minutes: 0 },
    Link { from: 3, to: 4, minutes: 0 },
    Link { from: 4, to: 3, minutes: 0 },
  ]
  expect Roads.new(5, links).times_from(0) == [0, 10, 10, none, none]
}

test "times agree with trying every journey again and again" (
  start: SmallTown,
  journeys: List<(SmallTown, SmallTown, u32)>,
) {
  links = journeys.map(((from, to, minutes)) => Link { from, to, minutes })
  var times: List<Int?> = [none, none, none, none, none]
  times[start] = 0
  for _ in 0..5 {
    for link in links {
      after = (times[link.from] else continue) + link.minutes
      times[link.to] = min(after, times[link.to] else after)
    }
  }

  expect Roads.new(5, links).times_from(start) == times
}
