// Small airlines for tests, written as rows of the files that the program loads.
import time
import ./airline { Airline }
import ./fare { Fare }
import ./flight { Flight, Sale }
import ./limit { Limit }
import ./limit_text
import ./load
import ./model { World }
import ./picker { Picker }

const airports: List<Text> = [
  "AKL,Auckland,Pacific/Auckland,60,360",
  "BOS,Boston,America/New_York,40,300",
  "DEL,Delhi,Asia/Kolkata,60,360",
  "DEN,Denver,America/Denver,30,240",
  "GOH,Nuuk,America/Nuuk,30,240",
  "HNL,Honolulu,Pacific/Honolulu,60,360",
  "LHR,London,Europe/London,90,360",
  "ORD,Chicago,America/Chicago,50,300",
  "SFO,San Francisco,America/Los_Angeles,45,360",
]

// 2027-03-01 is a Monday.
pub fn sale(now: Str = "2027-03-01T00:00:00Z", days: u16 = 365) -> Sale {
  Sale { now: time.parse(now) else panic("that's a time"), days }
}

// A row for a flight that runs only on this day of March 2027.
pub fn on_march(day: Int, service: Str) -> Text {
  "{service},,2027-03-{day.zero_pad(2)},2027-03-{day.zero_pad(2)}"
}

pub const fare_conditions = [
  "weekdays", "first_date", "last_date", "advance_days", "max_stops", "via", "min_nights",
  "max_nights", "saturday_night", "mixes",
]

// A fare is written as its first four cells and then just the conditions that it has, as in
// "SAVER,BOS,ORD,99;min_nights=3;mixes=no".
fn fare_row(short: Str) -> Text {
  parts = short.split(';').list()
  cells = fare_conditions.map(name => {
    setting = parts.first_where(part => part.starts_with("{name}=")) else return ""
    "{setting[name.size + 1..]}"
  })

  if cells.count(cell => not cell.is_empty()) != parts.size - 1 { panic("{short} is misspelled") }
  "{parts[0]},{cells.join(",")}"
}

// What an airline's three files hold.
pub data Files { airports: Text, flights: Text, fares: Text }

pub fn files_of(flight_rows: [Text], fare_rows: [Text], airport_rows: [Text] = airports) -> Files {
  Files {
    airports: file("code,city,time_zone,min_connection,max_connection", airport_rows),
    flights: file("flight,from,to,departs,minutes,weekdays,first_date,last_date", flight_rows),
    fares: file("fare,from,to,price,{fare_conditions.join(",")}", fare_rows.map(fare_row)),
  }
}

fn file(header: Str, rows: [Text]) -> Text { "{header}\n{rows.join("\n")}" }

pub fn flights(rows: [Text], on: Sale = sale()) -> List<Frozen<Flight>> {
  airline_of(rows, [], on).flights
}

pub fn fares(rows: [Text]) -> List<Frozen<Fare>> { airline_of([], rows).fares }

pub fn airline_of(
  flight_rows: [Text],
  fare_rows: [Text],
  on: Sale = sale(),
  airport_rows: [Text] = airports,
) -> Airline {
  files = files_of(flight_rows, fare_rows, airport_rows)
  known = load.airports(files.airports)
  Airline.new(known, load.services(files.flights, known), load.fares(files.fares, known), on)
}

pub fn airline_in(world: World) -> Airline {
  airline_of(world.flight_rows(), world.fare_rows(), sale(world.booking_time(), world.days))
}

// The cheap fare needs three nights, so only the 2nd to the 5th has it.
pub fn shuttle(more_flights: [Text] = []) -> Airline {
  flight_rows: List<Text> = [
    on_march(2, "OUT2,BOS,ORD,08:00,150"),
    on_march(3, "OUT3,BOS,ORD,08:00,150"),
    on_march(4, "HOME4,ORD,BOS,18:00,150"),
    on_march(5, "HOME5,ORD,BOS,18:00,150"),
  ]
  airline_of(flight_rows + more_flights, [
    "Y,BOS,ORD,300", "Y,ORD,BOS,310", "Q,BOS,ORD,100;min_nights=3", "Q,ORD,BOS,110;min_nights=3",
  ])
}

pub fn picker_for(take carrier: Airline) -> Picker {
  Picker.new(carrier) else panic("it has a round trip")
}

pub fn picker_of(flight_rows: [Text], fare_rows: [Text]) -> Picker {
  picker_for(airline_of(flight_rows, fare_rows))
}

pub fn limit_of(line: Str) -> Limit {
  some(:set(rule)) = limit_text.parse(line, sale().now).request else panic("{line} is a limit")
  rule
}

// The model doesn't line up its columns.
pub fn single_spaced(line: Str) -> Text { line.words().list().join(" ") }
