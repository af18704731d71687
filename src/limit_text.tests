import ./fixtures

// How the screen shows the limit that this line sets.
fn shown_at(line: Str, now: Str) -> Text? {
  :set(rule) = try parse(line, fixtures.sale(now).now).request else panic("it lets go of limits")
  in_words(rule)
}

fn shown(line: Str) -> Text? { shown_at(line, "2027-03-01T12:00:00Z") }

test shown {
  "home lands by 22 Apr 18:00"      => "home lands by Thu 22 Apr 2027 18:00"
  "out lands from 05 Mar 2028 0:05" => "out lands from Sun 05 Mar 2028 00:05"
  " OUT  Leaves BY 6 mar 2027 "     => "out leaves by Sat 06 Mar 2027"
  "home leaves from 9:30"           => "home leaves from 09:30"
  "home leaves from 09:30"          => "home leaves from 09:30"
  "home leaves by 23 : 59"          => "home leaves by 23:59"
  "out leaves from 1 Jan 2020"      => "out leaves from Wed 01 Jan 2020"
  "nights 5-8"                      => "nights 5-8"
  "Nights  5 - 8"                   => "nights 5-8"
  "nights 7"                        => "nights 7"
  "nights 7-7"                      => "nights 7"
  "nights 0-100000"                 => "nights 0-100000"
}

test "these aren't limits" {
  line = each(
    "",
    "pqru1",
    "any",
    "home",
    "out leaves by",
    "leaves by 9:00",
    "out by leaves 9:00",
    "home lands by 30 Feb",
    "home lands by 29 Feb 2027",
    "home lands by 0 Mar",
    "home lands by 22",
    "home lands by Apr 22",
    "home lands by 22 April",
    "home lands by 22 Apr 27",
    "home lands by +2 Apr",
    "home lands by 002 Apr",
    "home lands by 18:00 22 Apr",
    "home lands by 22 Apr 2027 2027",
    "home lands by 22 Apr 18",
    "home lands by 9:00 9:00",
    "out leaves from 24:00",
    "out leaves from 9:60",
    "out leaves from 9:5",
    "out leaves from :30",
    "out leaves from 009:30",
    "out leaves from 9:30:00",
    "out leaves from 9:30 any",
    "nights",
    "nights 8-5",
    "nights -1",
    "nights 5-",
    "nights 5 8",
    "nights 1-2-3",
    "nights 7 any",
    "nights 99999999999999999999",
    "lands any",
    "home by any",
    "home any any",
    "nights ７",
  )
  expect parse(line, fixtures.sale().now).request is none
}

test "a date with no year is the first on or after yesterday in UTC" {
  (typed, now, date) = each(
    ("3 Jan", "2027-12-28T12:00:00Z", "Mon 03 Jan 2028"),
    ("27 Dec", "2027-12-28T23:59:59Z", "Mon 27 Dec 2027"),
    ("27 Dec", "2027-12-29T00:00:00Z", "Wed 27 Dec 2028"),
    ("31 Dec", "2028-01-01T00:00:00Z", "Fri 31 Dec 2027"),
    ("29 Feb", "2027-03-01T12:00:00Z", "Tue 29 Feb 2028"),
    ("29 Feb", "2096-03-02T00:00:00Z", "Fri 29 Feb 2104"),
  )
  expect shown_at("out leaves from {typed}", now) == "out leaves from {date}"
}

fn let_go(line: Str) -> Prefix? {
  :let_go(found) = try parse(line, fixtures.sale().now).request else return none
  found
}

test let_go {
  "nights ANY"          => some(:nights)
  "home any"            => some(:bounds(:home, none, none))
  "home lands any"      => some(:bounds(:home, :lands, none))
  "out leaves from any" => some(:bounds(:out, :leaves, :from))
}

fn typed_year(line: Str) -> Int? { parse(line, fixtures.sale().now).typed_year }

test typed_year {
  "home lands by 22 Apr 2028"       => 2028
  "home lands by 22 Apr 0900 9:00"  => 900
  "home lands by 29 Feb 2100"       => 2100
  "home lands by 22 Apr 2100 2028"  => 2100
  "home lands by 22 Apr"            => none
  "home lands by 30 Feb 2100"       => none
  "home lands by 29 Feb 2100 2027"  => none
  "home lands by 22 Apr 2100 24:00" => none
  "home lands at 22 Apr 2100"       => none
}
