// Limits in words: reading a line that the agent types, and writing a limit for the screen.
import time { TimeOfDay }
import ./calendar { Day }
import ./itinerary
import ./limit { Bound, End, Limit, Nights, Prefix, Side, When }
import ./trip { Way }

pub type Request = set(Limit) | let_go(Prefix)

// What a line says. `request` is none if it isn't a limit. It can have a year even so, if it would
// be a limit without that, as with `29 Feb 2100`.
pub data Reading { request: Request?, typed_year: Int? }

// A date with no year is found from `now`.
pub fn parse(line: Str, now: Moment) -> Reading {
  tidy = tidied(line)
  var typed_year: Int? = none
  request = request_in(tidy.words().list(), now, edit typed_year)
  Reading { request, typed_year }
}

fn request_in(words: [Str], now: Moment, edit typed_year: Int?) -> Request? {
  match words {
    [.., "any"] => :let_go(try prefix(words[..words.size - 1]))
    ["nights", range] => :set(:nights(try nights(range)))
    [way, end, side, ..] => :set(:bound(Bound {
      way: try Way.from_name(way),
      end: try End.from_name(end),
      side: try Side.from_name(side),
      when: try when(words[3..], now, edit typed_year),
    }))
    else => none
  }
}

// Case and extra spaces don't matter, even inside `5 - 8`.
fn tidied(line: Str) -> Text {
  var tidy = line.lower_ascii().words().list().join(" ")
  for mark in ["-", ":"] {
    tidy = tidy.replace(" {mark}", mark).replace("{mark} ", mark)
  }

  tidy
}

fn prefix(words: [Str]) -> Prefix? {
  match words {
    ["nights"] => :nights
    [way] => :bounds(try Way.from_name(way), none, none)
    [way, end] => :bounds(try Way.from_name(way), try End.from_name(end), none)
    [way, end, side] =>
      :bounds(try Way.from_name(way), try End.from_name(end), try Side.from_name(side))
    else => none
  }
}

fn number(digits: Str) -> Int? { Int.of(try digits.parse_digits(10)) }

fn year_in(digits: Str) -> Int? {
  if digits.size == 4 { number(digits) } else { none }
}

fn nights(word: Str) -> Nights? {
  (first, second) = word.cut('-')
  range = Nights { fewest: try number(first), most: try number(second else first) }
  if range.fewest <= range.most { range } else { none }
}

fn when(words: [Str], now: Moment, edit typed_year: Int?) -> When? {
  clock = time_of_day(try words.last()) else return :date(try date(words, now, edit typed_year))
  if words.size == 1 {
    :daily(clock)
  } else {
    :point(try date(words[..words.size - 1], now, edit typed_year), clock)
  }
}

fn time_of_day(word: Str) -> TimeOfDay? {
  (hour, some(minute)) = word.cut(':') else return none
  if hour.size > 2 or minute.size != 2 { return none }
  TimeOfDay.of(try number(hour), try number(minute), 0)
}

// This is the last of a line to be read, so it only sets `typed_year` if the rest makes sense.
fn date(words: [Str], now: Moment, edit typed_year: Int?) -> Day? {
  [digits, name, ..] = words else return none
  if digits.size > 2 { return none }
  day = try number(digits)
  month = 1 + try time.month_names.find_where(each => each.first_bytes(3).lower_ascii() == name)
  match words[2..] {
    [] => next_date(month, day, now)
    [year] => {
      if next_date(month, day, now) is not none { typed_year = year_in(year) }
      date_in(year, month, day)
    }
    // Of two years, the first may be a time without its colon.
    [first, second] => {
      if date_in(second, month, day) is not none { typed_year = year_in(first) }
      none
    }
    else => none
  }
}

fn date_in(year: Str, month: Int, day: Int) -> Day? {
  time.Date.of(try year_in(year), month, day)?.day_number()
}

// The first such date on or after yesterday in UTC, which is still today at some airports.
fn next_date(month: Int, day: Int, now: Moment) -> Day? {
  yesterday = time.date(now - 24h)

  // February 29 can be eight years away.
  for year in yesterday.year..=yesterday.year + 8 {
    if time.Date.of(year, month, day) is some(found) and not found.is_before(yesterday) {
      return found.day_number()
    }
  }

  none
}

pub fn in_words(rule: Limit) -> Text {
  match rule {
    :bound(bound) => {
      moment = match bound.when {
        :date(day) => itinerary.date(day)
        :point(day, clock) => "{itinerary.date(day)} {itinerary.time_of_day(clock)}"
        :daily(clock) => itinerary.time_of_day(clock)
      }

      "{bound.way.name} {bound.end.name} {bound.side.name} {moment}"
    }
    :nights(range) if range.fewest == range.most => "nights {range.most}"
    :nights(range) => "nights {range.fewest}-{range.most}"
  }
}
