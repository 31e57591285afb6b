import time

// March 1, 2027.
const monday = 20_878

test "weekdays are the calendar's" (day: time.DayNumber) {
  expect weekday_of(day) == time.Date.from_day_number(day).weekday() and weekday_of(monday) == 1
}

test "a date's own choice outranks its weekday's either way, whichever was made first" {
  (stays_in, is_date_first) = (each(true, false), each(true, false))
  var in_port = InPort()
  if is_date_first { in_port.mark(monday + 2, stays_in) }
  expect in_port.choose(3, stays_in) and in_port.choose(3, not stays_in)
  if not is_date_first { in_port.mark(monday + 2, stays_in) }
  expect in_port.has(monday + 2) == stays_in and in_port.has(monday + 9) == not stays_in
}

test "the seventh weekday is refused, and one that's chosen already isn't" {
  var in_port = InPort()
  for weekday in 1..=6 { expect in_port.choose(weekday, true) }
  before = copy in_port
  expect not in_port.choose(7, true) and in_port.choose(6, true) and in_port == before
  expect in_port.choose(2, false) and in_port.choose(7, true)
}

test "the next sailing day can lie beyond the days that can be marked" {
  var in_port = InPort()
  expect in_port.next_sailing(monday) == monday + 1
  for weekday in 1..=6 { _ = in_port.choose(weekday, true) }
  for day in monday..monday + 14 { in_port.mark(day, true) }
  expect in_port.next_sailing(monday) == monday + 20
}
