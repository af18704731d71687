// A small airline that flies between Boston and San Francisco, for tests of the real program.
import server/scenarios { HostProcess, start_command, write_file }
import ./airline { Airline }
import ./fixtures { Files }
import ./keyboard_helpers { choose, press }

const airports: List<Text> = [
  "BOS,Boston,America/New_York,45,240",
  "DEN,Denver,America/Denver,45,240",
  "ORD,Chicago,America/Chicago,45,240",
  "SFO,San Francisco,America/Los_Angeles,45,240",
]

pub const flights: List<Text> = [
  "K1,BOS,SFO,08:00,390,,,",
  "K3,BOS,SFO,17:00,390,,,",
  "K2,SFO,BOS,08:00,330,,,",
  "K4,SFO,BOS,22:00,330,,,",
  "K6,SFO,ORD,09:00,240,,,",
  "K8,ORD,BOS,16:00,135,,,",
]

const fares: List<Text> = [
  "FLEX,BOS,SFO,300",
  "FLEX,SFO,BOS,300",
  "SAVER,BOS,SFO,100;min_nights=3;saturday_night=yes",
  "SAVER,SFO,BOS,100;min_nights=3;saturday_night=yes",
]

const noon = "2027-03-01T12:00:00Z"

// With From BOS, these keys choose K1 of Thu 04 Mar out, and K2 of Sun 07 Mar home.
pub const long_weekend = choose(5, 6) + choose(8, 9)

pub const printed_weekend: List<Text> = [
  "K1 BOS Thu 04 Mar 2027 08:00 > SFO Thu 04 Mar 2027 11:30",
  "K2 SFO Sun 07 Mar 2027 08:00 > BOS Sun 07 Mar 2027 16:30",
  "Out: SAVER 100.00",
  "Home: SAVER 100.00",
  "Total 200.00",
]

pub fn coast_airline() -> Airline {
  fixtures.airline_of(flights, fares, fixtures.sale(noon, 21), airports)
}

// Its files, or those of other flights or fares between its airports.
pub fn coast_files(flight_rows: [Text] = flights, fare_rows: [Text] = fares) -> Files {
  fixtures.files_of(flight_rows, fare_rows, airports)
}

pub fn write_files(files: Files) {
  write_file("coast/airports.csv", files.airports)
  write_file("coast/flights.csv", files.flights)
  write_file("coast/fares.csv", files.fares)
}

// Starts the program, and returns before the first screen. Without `now`, it uses the real clock.
pub fn launch(files: Files = coast_files(), now: Str? = noon, days: Int = 21) -> HostProcess {
  write_files(files)
  clock = if now is some(time) { " --now {time}" } else { "" }
  start_command("coast --days {days}{clock}", has_piped_output: true, has_terminal: true)
}

// Starts the program on it, and chooses From BOS.
pub fn start_from_boston(now: Str = noon) -> HostProcess {
  app = launch(now: now)
  _ = press(app, "")
  _ = press(app, choose(1, 0))
  app
}
