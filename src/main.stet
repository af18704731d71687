// roundtrip FOLDER
//
// Loads an airline from FOLDER, lets an agent narrow its round trips on the terminal, and prints
// the one that they accept.
import cli
import io
import screen_io { ScreenIo }
import system
import terminal
import time
import extra/term_ui as ui
import ./flight { Sale }
import ./itinerary
import ./load
import ./picker { Picker }
import ./type_ahead { Replay }
import ./view { App, Outcome }

// Picks a round trip from the airline whose files are in FOLDER.
data Options {
  folder: cli.File,
  days: u16 = 365,    // offer flights up to N days ahead
  now: BookingTime?,  // start the clock at this time, such as 2027-03-01T09:00:00Z
}

// Dates end with the year 9999, and --days can reach 180 years ahead.
type BookingTime = time.Timestamp where is_bookable(it), "must be in the years 1970 to 9000"

fn is_bookable(when: time.Timestamp) -> Bool { 1970 <= time.date(when.moment()).year <= 9000 }

Options is cli.Cli { folder as "FOLDER", now as "--now TIME" }

// How long the program has to finish after a signal such as SIGTERM.
const time_to_stop = 5s

// Takes over the terminal, runs the view until it ends, and then puts the terminal back.
fn run_on_screen(edit app: App, kept_keys: Replay, clock_offset: Duration) -> ui.Ending {
  // Esc cancels a limit even if the next key is typed right behind it.
  options = ui.Options { uses_alt: false }
  (ending, received) = terminal.full_screen(time_to_stop, screen => with ScreenIo = screen.io() {
    with ScreenIo = kept_keys {
      ui.run(edit app, options, (edit draft, edit provider) => with ui.View = edit provider {
        view.show(edit draft, () => Clock.now() + clock_offset)
      })
    }
  })

  // If a signal stopped the program, it exits by that signal once main has returned.
  if received is some(signal) { Signals.exit_with_signal(signal) }
  ending
}

// Returns how the agent left the screen, or none if no round trip was on sale.
fn pick(folder: Path, sale: Sale, clock_offset: Duration) -> (ui.Ending, Outcome?)? {
  type_ahead.start_then_show(
    () => Picker.new(load.from_folder(folder, sale)),
    (take made, kept_keys) => {
      var app = App(made)

      // The screen stays on the terminal even if the itinerary goes to a file or a printer.
      ending = terminal.take_over_output(
        () => run_on_screen(edit app, kept_keys, clock_offset)
      ) catch e {
        fail NoScreen { reason: "{e}" }
      }

      (ending, app.outcome)
    },
  )
}

data NoScreen { reason: Text }

NoScreen is Shown {
  fn text(self) -> Text { "can't use the terminal: {@reason}" }
}

fn report_sold_out(sale: Sale) -> u8 {
  io.report(1, "roundtrip: no round trip is on sale in the next {sale.days} days")
}

fn main() -> u8 {
  options = cli.read<Options>("roundtrip") catch e { return cli.report(e) }

  // --now shifts the wall clock, which unlike the monotonic one runs on while the computer sleeps.
  started = Clock.now()
  sale = Sale { now: options.now.map(when => when.moment()) else started, days: options.days }
  clock_offset = sale.now - started

  picked = pick(options.folder.path(), sale, clock_offset) catch e {
    return io.report(1, "roundtrip: {system.unquoted_line("{e}")}")
  }

  (ending, outcome) = picked else return report_sold_out(sale)
  if ending is :interrupted { return 130 }  // as a shell reports Ctrl-C
  if outcome is some(:sold_out) { return report_sold_out(sale) }
  if outcome is some(:accepted(whole)) {
    io.write_stdout(itinerary.printed(whole)) catch e {
      return io.report(1, "roundtrip: the itinerary wasn't printed: {e}")
    }
  }

  0
}
