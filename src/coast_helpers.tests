// A small airline that flies between Boston and San Francisco, for tests of the real program.
import server/scenarios { HostProcess, start_command, write_file }
import ./fixtures
import ./keyboard_helpers { choose, press }

const flights = """
  K1,BOS,SFO,08:00,390,,,
  K3,BOS,SFO,17:00,390,,,
  K2,SFO,BOS,08:00,330,,,
  K4,SFO,BOS,22:00,330,,,
  K6,SFO,ORD,09:00,240,,,
  K8,ORD,BOS,16:00,135,,,
  """

const fares = """
  FLEX,BOS,SFO,300,,,,,,,,,,
  FLEX,SFO,BOS,300,,,,,,,,,,
  SAVER,BOS,SFO,100,,,,,,,3,,yes,
  SAVER,SFO,BOS,100,,,,,,,3,,yes,
  """

const noon = "2027-03-01T12:00:00Z"

// Starts the program on it, and returns before the first screen.
pub fn launch(
  now: Str = noon,
  days: Int = 21,
  flight_rows: Str = flights,
  fare_rows: Str = fares,
) -> HostProcess {
  write_file(
    "coast/airports.csv",
    """
      code,city,time_zone,min_connection,max_connection
      BOS,Boston,America/New_York,45,240
      DEN,Denver,America/Denver,45,240
      ORD,Chicago,America/Chicago,45,240
      SFO,San Francisco,America/Los_Angeles,45,240
      """,
  )
  write_file("coast/flights.csv", "{fixtures.flight_columns}\n{flight_rows}")
  write_file("coast/fares.csv", "{fixtures.fare_columns}\n{fare_rows}")
  start_command("coast --days {days} --now {now}", has_piped_output: true, has_terminal: true)
}

// Starts the program on it, and chooses From BOS.
pub fn start_from_boston(now: Str = noon) -> HostProcess {
  app = launch(now)
  _ = press(app, "")
  _ = press(app, choose(1, 0))
  app
}
