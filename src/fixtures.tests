// Small airlines for tests, written as rows of the files that the program loads.
import time
import ./airline { Airline }
import ./fare { Fare }
import ./flight { Flight, Sale, Service }
import ./limit { Limit }
import ./limit_text
import ./load
import ./model { World }

const airports = """
  code,city,time_zone,min_connection,max_connection
  AKL,Auckland,Pacific/Auckland,60,360
  BOS,Boston,America/New_York,40,300
  DEL,Delhi,Asia/Kolkata,60,360
  DEN,Denver,America/Denver,30,240
  GOH,Nuuk,America/Nuuk,30,240
  HNL,Honolulu,Pacific/Honolulu,60,360
  LHR,London,Europe/London,90,360
  ORD,Chicago,America/Chicago,50,300
  SFO,San Francisco,America/Los_Angeles,45,360
  """

pub const flight_columns = "flight,from,to,departs,minutes,weekdays,first_date,last_date"

// 2027-03-01 is a Monday.
pub fn sale(now: Str = "2027-03-01T00:00:00Z", days: u16 = 365) -> Sale {
  Sale { now: time.parse(now) else panic("that's a time"), days }
}

// A row for a flight that runs only on this day of March 2027.
pub fn on_march(day: Int, service: Str) -> Text {
  "{service},,2027-03-{day.zero_pad(2)},2027-03-{day.zero_pad(2)}"
}

fn services(rows: [Text]) -> List<Service> {
  load.services("{flight_columns}\n{rows.join("\n")}", load.airports(airports))
}

pub fn flights(rows: [Text], on: Sale = sale()) -> List<Frozen<Flight>> {
  flight.on_sale(services(rows), on)
}

const fare_conditions = [
  "weekdays", "first_date", "last_date", "advance_days", "max_stops", "via", "min_nights",
  "max_nights", "saturday_night", "mixes",
]

// A fare is written as its first four cells and then just the conditions that it has, as in
// "SAVER,BOS,ORD,99;min_nights=3;mixes=no".
fn fare_row(short: Str) -> Text {
  parts = short.split(';').list()
  cells = fare_conditions.map(name => {
    setting = parts.first_where(part => part.starts_with("{name}=")) else return ""
    "{setting[name.size + 1..]}"
  })

  expect cells.count(cell => not cell.is_empty()) == parts.size - 1
  "{parts[0]},{cells.join(",")}"
}

pub const fare_columns: Text = "fare,from,to,price,{fare_conditions.join(",")}"

pub fn fares(rows: [Text]) -> List<Frozen<Fare>> {
  load.fares("{fare_columns}\n{rows.map(row => fare_row(row)).join("\n")}", load.airports(airports))
}

pub fn airline_of(flight_rows: [Text], fare_rows: [Text], on: Sale = sale()) -> Airline {
  Airline.new(load.airports(airports), services(flight_rows), fares(fare_rows), on)
}

pub fn airline_in(world: World) -> Airline {
  airline_of(world.flight_rows(), world.fare_rows(), sale(world.booking_time(), world.days))
}

pub fn limit_of(line: Str) -> Limit {
  some(:set(rule)) = limit_text.parse(line, sale().now) else panic("{line} is a limit")
  rule
}

// The model doesn't line up its columns.
pub fn single_spaced(line: Str) -> Text { line.words().list().join(" ") }
