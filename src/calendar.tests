test "weekdays agree with the calendar" (day: Day) {
  expect weekday(day) == time.Date.from_day_number(day).weekday()
}

test "a season has its first and last days, and only its own weekdays" {
  // Day 4 is a Monday.
  season = Season { first: 4, last: 11, weekdays: [true, false, true, false, false, false, true] }
  days = List.filled_by(30, at => Day(at - 10))
  expect days.filter(day => season.has(day)) == [4, 6, 10, 11]
}

test "seasons overlap on any one weekday, if they last until it comes" {
  (first, length, only) = (each(0..7), each(1..9), each(0..7))
  var weekdays = [false; 7]
  weekdays[only] = true
  weekly = Season { first: earliest, last: latest, weekdays }
  daily = Season { first, last: first + length - 1, weekdays: [true; 7] }
  comes = List.filled_by(length, at => weekday(first + at)).has(only + 1)
  expect weekly.overlaps(daily) == comes and daily.overlaps(weekly) == comes
}
