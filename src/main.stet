// roundtrip FOLDER
//
// Loads an airline from FOLDER, and shows it on the terminal until the user quits.
import cli
import io
import screen_io { ScreenIo }
import system
import terminal
import time
import extra/term_ui as ui
import ./airport { Airport }
import ./flight { Sale }
import ./load
import ./view

// Picks a round trip from the airline whose files are in FOLDER.
data Options {
  folder: cli.File,
  days: u16 = 365,    // offer flights up to N days ahead
  now: BookingTime?,  // book as if it were this time, such as 2027-03-01T09:00:00Z
}

// Dates end with the year 9999, and --days can reach 180 years ahead.
type BookingTime = time.Timestamp where is_bookable(it), "must be in the years 1970 to 9000"

fn is_bookable(when: time.Timestamp) -> Bool { 1970 <= time.date(when.moment()).year <= 9000 }

Options is cli.Cli { folder as "FOLDER", now as "--now TIME" }

// How long the program has to finish after a signal such as SIGTERM.
const time_to_stop = 5s

// Takes over the terminal, runs the view until it ends, and then puts the terminal back.
fn run_on_screen(airports: [Frozen<Airport>]) -> ui.Ending {
  var cursor: Size = 0
  (ending, received) = terminal.full_screen(time_to_stop, screen => with ScreenIo = screen.io() {
    ui.run(edit cursor, (edit draft, edit provider) => with ui.View = edit provider {
      view.show(airports, edit draft)
    })
  })

  // If a signal stopped the program, it exits by that signal once main has returned.
  if received is some(signal) { Signals.exit_with_signal(signal) }
  ending
}

fn main() -> u8 {
  options = cli.read<Options>("roundtrip") catch e { return cli.report(e) }
  sale = Sale { now: options.now.map(when => when.moment()) else Clock.now(), days: options.days }
  airline = load.from_folder(options.folder.path(), sale) catch e {
    return io.report(1, "roundtrip: {system.unquoted_line("{e}")}")
  }

  ending = run_on_screen(airline.airports) catch e {
    return io.report(1, "roundtrip: can't use the terminal: {e}")
  }

  match ending {
    :quit => 0
    :interrupted => 130  // as a shell reports Ctrl-C
  }
}
