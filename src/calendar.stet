// Days as numbers, so that counting nights is a subtraction.
import time

// Days since 1970-01-01, on the calendar of whichever airport it's about.
pub type Day = time.DayNumber

pub const earliest: Day = -719_528  // 0000-01-01
pub const latest: Day = 2_932_896   // 9999-12-31

pub type Weekday = Int where 1 <= it <= 7  // Monday is 1.

// 1970-01-01 was a Thursday.
pub fn weekday(day: Day) -> Weekday { (day + 3).floor_mod(7) + 1 }

pub fn year(day: Day) -> Int { time.Date.from_day_number(day).year }

// The days on which a flight runs or a fare is good: certain weekdays, from `first` to `last`.
pub data Season { first: Day, last: Day, weekdays: [Bool; 7] }

pub fn Season.has(self, day: Day) -> Bool { @first <= day <= @last and @weekdays[weekday(day) - 1] }

spec fn Season.shares(self, other: Season, day: Int) -> Bool {
  earliest <= day <= latest and @has(day) and other.has(day)
}

pub fn Season.overlaps(self, other: Season) -> Bool {
  claim result == any day: Day { @shares(other, day) }

  // Weekdays repeat, so the first week that they have in common settles it.
  start = max(@first, other.first)
  prove every later: Day {
    if @shares(other, later) { @shares(other, start + (later - start) % 7) }
  }

  for day in start..=min(start + 6, @last) {
    if @has(day) and other.has(day) { return true }
  }

  false
}
