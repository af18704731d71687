import server/scenarios
import ./coast_helpers { coast_files, launch, long_weekend, printed_weekend }
import ./fixtures { Files }
import ./keyboard_helpers { choose, press, printed_after }
import ./main
import ./search

const airport_columns = "code,city,time_zone,min_connection,max_connection\n"

fn airport_mistake(text: Str) -> Text {
  _ = airports(text) catch e { return "{e}" }
  "accepted"
}

test "airports are numbered in order of their codes" {
  loaded = airports("{airport_columns}ZRH, Zürich ,Europe/Zurich,40,300\nBOS,Boston,UTC,0,0")
  expect loaded.map(each => (Int(each.id), each.title())) == [(0, "BOS Boston"), (1, "ZRH Zürich")]
  expect loaded[1].min_connection == 40m and loaded[1].max_connection == 5h
}

test "a mistake in an airport is refused, with its line" {
  for (row, message) in [
    ("BOS,Boston,UTC,40,300", "BOS is listed twice"),
    ("den,Denver,UTC,40,300", "code must be capital letters and digits"),
    ("DEN,Den\x1b[2Jver,UTC,40,300", "city must be one line of text"),
    ("DEN,Denver,Mountain,40,300", zone_advice),
    ("DEN,Denver,America/Mountain,40,300", "unknown time zone 'America/Mountain'"),
    ("DEN,Denver,UTC,-1,300", "min_connection must be 0 to 65535"),
    ("DEN,Denver,UTC,40,39", "min_connection is above max_connection"),
    ("DEN,Denver,UTC,40", "a row has a different number of cells than the header"),
  ] {
    expect airport_mistake("{airport_columns}BOS,Boston,UTC,40,300\n{row}")
      == "airports.csv, line 3: {message}"
  }
}

const zone_advice = "time_zone must be UTC or a name with a slash, such as America/New_York"

fn boston_in(zone_name: Str) -> Text { "{airport_columns}BOS,Boston,{zone_name},40,300" }

test "a time zone such as EST, which has no summer time, is refused" {
  expect airport_mistake(boston_in(each("EST", "GMT", "CET", "Japan")))
    == "airports.csv, line 2: {zone_advice}"
  expect airport_mistake(boston_in(each("UTC", "US/Eastern", "Etc/GMT+5"))) == "accepted"
}

test "of all the known time zones, just UTC and those in an area are accepted" {
  for name in tzdata.names() {
    expected = if name == "UTC" or name.split('/').count() > 1 {
      "accepted"
    } else {
      "airports.csv, line 2: {zone_advice}"
    }

    expect "{name}: {airport_mistake(boston_in(name))}" == "{name}: {expected}"
  }
}

test airport_mistake {
  "code,city,time_zone,terminal" => "airports.csv, line 1: unknown column 'terminal'"
  "code,city,time_zone"          => "airports.csv, line 1: missing column 'min_connection'"
  ""                             => "airports.csv, line 1: missing column 'code'"
}

fn flight_mistake(row: Str) -> Text {
  _ = fixtures.flights(["K1,BOS,ORD,08:00,150,135,2027-03-01,2027-03-31", row]) catch e {
    return "{e}".trim_prefix("flights.csv, line 3: ")
  }

  "accepted"
}

test flight_mistake {
  "K2,BOS,XXX,08:00,150,,,"                     => "unknown airport XXX"
  "K2,BOS,BOS,08:00,150,,,"                     => "from and to are the same airport"
  "K2,BOS,ORD,24:00,150,,,"                     => "departs must be a time of day, such as 09:30"
  "K2,BOS,ORD,08:00:30,150,,,"                  => "departs must be on the minute"
  "K2,BOS,ORD,08:00,0,,,"                       => "minutes must be 1 to 65535"
  "K2,BOS,ORD,08:00,150,8,,"                    => "weekdays must list each day once, from 1 for Monday to 7, as in 135 or 1.3.5.."
  "K2,BOS,ORD,08:00,150,,2027-02-30,"           => "first_date must be a date, such as 2026-01-02"
  "K2,BOS,ORD,08:00,150,,2027-03-02,2027-03-01" => "first_date is after last_date"
  "K1,BOS,DEN,09:00,150,,2027-03-31,"           => "K1 already leaves BOS on one of these days"
  "K1,BOS,DEN,09:00,150,1,2027-03-02,"          => "K1 already leaves BOS on one of these days"
  "K1,BOS,DEN,09:00,150,,2027-04-01,"           => "accepted"
  "K1,BOS,DEN,09:00,150,246,,"                  => "accepted"
  "K1,ORD,DEN,12:00,150,,,"                     => "accepted"
}

test "a flight's number is checked against all of its earlier lines" {
  expect flight_mistake("K1,BOS,DEN,09:00,150,2,,\nK1,BOS,SFO,10:00,150,3,,")
    == "flights.csv, line 4: K1 already leaves BOS on one of these days"
}

test "a range of weekdays isn't taken for just its two ends" {
  message = "weekdays must list each day once, from 1 for Monday to 7, as in 135 or 1.3.5.."
  expect flight_mistake("K2,BOS,ORD,08:00,150,1-5,,") == message
  expect fare_mistake("Y,BOS,ORD,99;weekdays=1-5") == message
}

fn fare_mistake(row: Str) -> Text {
  _ = fixtures.fares([row]) catch e { return "{e}".trim_prefix("fares.csv, line 2: ") }
  "accepted"
}

test fare_mistake {
  "Y,BOS,ORD,0"                            => "accepted"
  "Y,BOS,ORD,-1"                           => "price must be 0 to 1000000000000"
  "Y,BOS,ORD,9.999"                        => "price must be a number with at most 2 decimal places"
  "Y,BOS,XXX,99"                           => "unknown airport XXX"
  "Y,BOS,SFO,99;via=ORD XXX"               => "unknown airport XXX"
  "Y,BOS,ORD,99;max_stops=3"               => "max_stops must be at most 2"
  "Y,BOS,ORD,99;min_nights=3;max_nights=2" => "min_nights is above max_nights"
  "Y,BOS,ORD,99;saturday_night=maybe"      => "saturday_night must be one of the allowed values (yes, no)"
}

// A place for each day of the week, as in 1.3.5.. or 1010100.
fn in_places(days: [Int], on: Str?, off: Str) -> Text {
  List.filled_by(7, at => if days.has(at + 1) { "{on else "{at + 1}"}" } else { "{off}" }).join("")
}

// Each run of days by its two ends, as in 1-35.
fn in_ranges(days: [Int], through: Str) -> Text {
  var cell = ""
  for day in days {
    if not days.has(day - 1) {
      cell.add("{day}")
    } else if not days.has(day + 1) {
      cell.add("{through}{day}")
    }
  }

  cell
}

fn days_read(cell: Str) -> List<Int>? {
  loaded = fixtures.fares(["Y,BOS,ORD,99;weekdays={cell}"]) catch _ { return none }
  [1, 2, 3, 4, 5, 6, 7].filter(day => loaded[0].season.weekdays[day - 1])
}

test "however weekdays are written, they're read as the days that were meant, or refused" {
  for set in 1..128 {
    days = [1, 2, 3, 4, 5, 6, 7].filter(day => (set >> (day - 1)) & 1 == 1)
    digits = days.map(day => "{day}")
    for cell in [
      digits.join(""),
      digits.reversed().join(""),
      in_places(days, none, "."),
      in_places(days, none, "-"),
    ] {
      expect (cell, days_read(cell)) == (cell, some(days))
    }

    for cell in [
      in_ranges(days, "-"),
      in_ranges(days, ".."),
      in_places(days, "1", "0"),
      in_places(days, "1", "."),
      in_places(days, "1", "-"),
    ] {
      if days_read(cell) is some(found) { expect (cell, found) == (cell, days) }
    }
  }
}

test "the largest numbers and dates make a trip like any other" {
  carrier = fixtures.airline_of(
    ["K1,HNL,AKL,23:59,65535,,0000-01-01,9999-12-31", "K2,AKL,HNL,00:00,65535,,,"],
    ["Y,HNL,AKL,1000000000000;max_nights=65535", "Y,AKL,HNL,1000000000000;last_date=9999-12-31"],
    fixtures.sale("9000-12-31T23:59:59Z", 65_535),
  )
  offers = search.offers_for(carrier.markets, [])
  expect offers.size > 65_535 and offers.all((_, whole) => whole.price() == 2_000_000_000_000)
}

type Blank = space | tab | line_feed | carriage_return | form_feed | no_break_space

table character(blank: Blank) -> Str {
  :space           => " "
  :tab             => "\t"
  :line_feed       => "\n"
  :carriage_return => "\r"
  :form_feed       => "\x0c"
  :no_break_space  => "\u{a0}"
}

test "a condition that looks blank sets none, or else is refused by name" (blanks: List<Blank>) {
  cell = blanks.first_items(4).map(blank => character(blank)).join("")
  for column in fixtures.fare_conditions {
    row = "Y,BOS,SFO,99;{column}=\"{cell}\""
    if cell.trim_chars(ascii_set(" \t")).is_empty() {
      expect fixtures.fares([row]) == fixtures.fares(["Y,BOS,SFO,99"])
    } else {
      expect (row, fare_mistake(row).cut(' ').0) == (row, column)
    }
  }
}

fn with_via_home(cell: Str) -> Files {
  coast_files(fare_rows: ["FLEX,BOS,SFO,300", "FLEX,SFO,BOS,300;via=\"{cell}\""])
}

test "a via of just a line break is refused, with its file and line" with scenarios {
  files = with_via_home(each("\n", "\r\n", " \t\n\t "))
  scenarios.run(main.main, autostart: false, () => {
    app = launch(files)
    expect app.wait_for_exit(1s) == 1
    expect "{app.stderr()}{app.terminal_output()}".contains("fares.csv, line 3: via ")
  })
}

test "a via of spaces, or with a line break beside a code, allows Chicago" with scenarios {
  files = with_via_home(each("", " ", "\t", "ORD\nDEN", "\r\nORD\n"))
  scenarios.run(main.main, autostart: false, () => {
    screen = press(launch(files), "{choose(1, 0)}7")
    expect screen[4..7] == ["Nonstop 600.00", "ORD Chicago 600.00", ""]
  })
}

fn reversed_for_windows(file: Str) -> Text {
  lines = file.lines().map(line => line.split(',').list().reversed().join(","))
  "\u{feff}{lines.join("\r\n")}\r\n"
}

test "files can have a byte order mark, CR LF and their columns in any order" with scenarios {
  usual = coast_files()
  files = Files {
    airports: reversed_for_windows(usual.airports),
    flights: reversed_for_windows(usual.flights),
    fares: reversed_for_windows(usual.fares),
  }

  scenarios.run(main.main, autostart: false, () => {
    expect printed_after(launch(files), "{choose(1, 0)}{long_weekend}p") == printed_weekend
  })
}
