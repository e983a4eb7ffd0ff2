import ./helpers/calendar { march }

fn from_march(day: Int, working_days: DayCount, days_off: List<Date> = []) -> Promise {
  Promise { start: march(day), working_days, zone: "UTC", days_off }
}

test "the start is day 1, and weekends don't count" {
  expect from_march(1, 1).due_date(0) == march(1)
  expect from_march(1, 5).due_date(0) == march(5)
  expect from_march(1, 6).due_date(0) == march(8)
}

test "a project that starts at a weekend or on a day off begins on the next working day" {
  expect from_march(each(6, 7), 1).due_date(0) == march(8)
  expect from_march(1, 1, days_off: [march(1)]).due_date(0) == march(2)
}

test "a delay steps over weekends and days off" {
  expect from_march(1, 5).due_date(1) == march(8)
  expect from_march(1, 5, days_off: [march(9), march(8)]).due_date(1) == march(10)
}

test "a day off that's at a weekend, or is listed twice, adds nothing" {
  expect from_march(1, 6, days_off: [march(6), march(2), march(2)]).due_date(0) == march(9)
}
