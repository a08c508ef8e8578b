import ./fixtures { hours_of }

test "a night counts toward both of its dates" {
  calendar = Calendar {
    carried_over: 120,
    regular: [hours_of("08:00-18:30"), [], []],
    duty: [hours_of("18:30-08:00"), [], []],
  }

  expect calendar.hours_on(0) == hours_of("00:00-02:00 08:00-24:00")
  expect calendar.hours_on(1) == hours_of("00:00-08:00")
  expect calendar.is_open_on(1) and not calendar.opens_on(1)
  expect calendar.hours_on(2).is_empty() and not calendar.is_open_on(2)
}

test "closing at midnight leaves the next date closed" {
  calendar = Calendar { carried_over: 0, regular: [hours_of("18:00-24:00"), []], duty: [[], []] }
  expect not calendar.is_open_on(1)
}
