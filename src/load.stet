// Turns the airline's files into values that have been checked. README.md describes the columns.
import csv
import io
import time
import tzdata
import ./airline { Airline }
import ./airport { Airport, AirportId }
import ./calendar { Day, Season }
import ./fare { Fare, Price }
import ./flight { Sale, Service }
import ./rows { BadRow }

type Code = Text where is_code(it), "must be capital letters and digits"
type Name = Text where is_printable(it), "must be one line of text"
type Minutes = Int where 0 <= it <= 65_535
type FlightMinutes = Int where 1 <= it <= 65_535
type ClockTime = time.TimeOfDay where it.second == 0 and it.ms == 0, "must be on the minute"

// A bare name such as EST or GMT looks like a place's time, but may have no summer time.
type ZoneName = Text
  where it == "UTC" or it.contains("/"),
    "must be UTC or a name with a slash, such as America/New_York"

type Weekdays = Text
  where is_weekdays(it), "must list each day once, from 1 for Monday to 7, as in 135 or 1.3.5.."

fn is_code(text: Str) -> Bool {
  not text.is_empty() and text.bytes.all(byte => byte is 'A'..='Z' | '0'..='9')
}

// Timetables often have a dot or a dash for each day off, as in 1.3.5.., and then each of the seven
// days has its own place. Anything else, such as 1-5 or 1111111, means more than its digits say.
fn is_weekdays(text: Str) -> Bool {
  days = text.bytes.filter(byte => byte is not '.' | '-')
  if days.is_empty() or not days.all(day => day is '1'..='7') { return false }
  if Set.of(days).size < days.size { return false }
  days.size == text.size or (text.size == 7 and days.all(day => text[day - '1'] == day))
}

fn is_printable(text: Str) -> Bool {
  not text.is_empty()
    and text.char_list().all(char => char >= ' ' and not char.is_unsafe_to_print())
}

data AirportRow is csv.Csv {
  code: Code,
  city: Name,
  time_zone: ZoneName,
  min_connection: Minutes,
  max_connection: Minutes,
}

pub fn airports(text: Str) -> List<Frozen<Airport>> {
  var found = List<Airport>(), codes = Set<Text>()
  rows.for_each<AirportRow>("airports.csv", text, row => {
    if codes.has(row.code) { fail BadRow { message: "{row.code} is listed twice" } }
    if row.min_connection > row.max_connection {
      fail BadRow { message: "min_connection is above max_connection" }
    }

    codes.add(row.code)
    found.push(Airport {
      id: AirportId(0),  // It gets its own once they're sorted.
      code: row.code,
      city: row.city,
      zone: tzdata.load(row.time_zone)
        else fail BadRow { message: "unknown time zone '{row.time_zone}'" },
      min_connection: 1m * row.min_connection,
      max_connection: 1m * row.max_connection,
    })
  })

  found.sort_by(each => each.code[..])
  List.filled_by(found.size, at => Frozen.of(Airport { ..found[at], id: AirportId(at) }))
}

fn airport_named(known: [Frozen<Airport>], code: Str) -> Frozen<Airport> {
  known.first_where(each => each.code == code)
    else fail BadRow { message: "unknown airport {code}" }
}

fn ends(known: [Frozen<Airport>], from: Str, to: Str) -> (Frozen<Airport>, Frozen<Airport>) {
  if from == to { fail BadRow { message: "from and to are the same airport" } }
  (airport_named(known, from), airport_named(known, to))
}

// A blank cell sets no limit.
fn season(weekdays: Weekdays?, first_date: time.Date?, last_date: time.Date?) -> Season {
  first = first_date.map(date => date.day_number()) else calendar.earliest
  last = last_date.map(date => date.day_number()) else calendar.latest
  if first > last { fail BadRow { message: "first_date is after last_date" } }

  var runs = [weekdays is none; 7]
  if weekdays is some(digits) {
    for index in 0..7 { runs[index] = digits.contains("{index + 1}") }
  }

  Season { first, last, weekdays: runs }
}

data FlightRow is csv.Csv {
  flight: Code,
  from: Code,
  to: Code,
  departs: ClockTime,
  minutes: FlightMinutes,
  weekdays: Weekdays?,
  first_date: time.Date?,
  last_date: time.Date?,
}

pub fn services(text: Str, known: [Frozen<Airport>]) -> List<Service> {
  var found = List<Service>(), seasons = Map<(Text, AirportId), List<Season>>()
  rows.for_each<FlightRow>("flights.csv", text, row => {
    (from, to) = ends(known, row.from, row.to)
    runs = season(row.weekdays, row.first_date, row.last_date)

    // An agent books by number, airport and date, so those have to name just one flight.
    edit earlier = seasons.get_or_insert((row.flight, from.id), [])
    if earlier.any(other => other.overlaps(runs)) {
      fail BadRow { message: "{row.flight} already leaves {row.from} on one of these days" }
    }

    earlier.push(runs)
    found.push(Service {
      number: row.flight,
      from,
      to,
      departs: row.departs,
      duration: 1m * row.minutes,
      season: runs,
    })
  })

  found
}

type Answer = yes | no
type Stops = u16 where it <= 2

// A cell of just a line break looks empty in a spreadsheet, but would allow no connection.
type Via = Text where not it.is_blank(), "must list airports, and not just a line break or blanks"

data FareRow is csv.Csv {
  fare: Code,
  from: Code,
  to: Code,
  price: Price,
  weekdays: Weekdays?,
  first_date: time.Date?,
  last_date: time.Date?,
  advance_days: u16?,
  max_stops: Stops?,
  via: Via?,
  min_nights: u16?,
  max_nights: u16?,
  saturday_night: Answer?,
  mixes: Answer?,
}

fn via_airports(known: [Frozen<Airport>], codes: Via?) -> List<AirportId>? {
  listed = try codes
  var places = List<AirportId>()
  for code in listed.words() { places.push(airport_named(known, code).id) }
  places
}

pub fn fares(text: Str, known: [Frozen<Airport>]) -> List<Frozen<Fare>> {
  var found = List<Frozen<Fare>>()
  rows.for_each<FareRow>("fares.csv", text, row => {
    (from, to) = ends(known, row.from, row.to)
    min_nights = row.min_nights else 0
    if row.max_nights is some(most) and min_nights > most {
      fail BadRow { message: "min_nights is above max_nights" }
    }

    found.push(Frozen.of(Fare {
      code: row.fare,
      from: from.id,
      to: to.id,
      price: row.price,
      season: season(row.weekdays, row.first_date, row.last_date),
      advance_days: row.advance_days else 0,
      max_stops: row.max_stops else 2,
      via: via_airports(known, row.via),
      min_nights,
      max_nights: row.max_nights,
      needs_saturday_night: row.saturday_night == :yes,
      mixes: row.mixes != :no,
    }))
  })

  found
}

pub fn from_folder(folder: Path, sale: Sale) -> Airline {
  known = airports(rows.text_of("airports.csv", io.read("{folder}/airports.csv")))
  timetable = services(rows.text_of("flights.csv", io.read("{folder}/flights.csv")), known)
  prices = fares(rows.text_of("fares.csv", io.read("{folder}/fares.csv")), known)
  Airline.new(known, timetable, prices, sale)
}
