test "weekdays agree with the calendar" (day: Day) {
  expect weekday(day) == time.Date.from_day_number(day).weekday()
}

test "a season has its first and last days, and only its own weekdays" {
  // Day 4 is a Monday.
  season = Season { first: 4, last: 11, weekdays: [true, false, true, false, false, false, true] }
  days = List.filled_by(30, at => Day(at - 10))
  expect days.filter(day => season.has(day)) == [4, 6, 10, 11]
}
