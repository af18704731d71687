// A fare's via cell, as the real program reads it on a simulated machine.
import server/scenarios
import ./coast_helpers { coast_files, launch }
import ./fixtures { Files }
import ./keyboard_helpers { choose, press }
import ./main

fn with_via_home(cell: Str) -> Files {
  coast_files(fare_rows: ["FLEX,BOS,SFO,300", "FLEX,SFO,BOS,300;via=\"{cell}\""])
}

test "a via of just a line break is refused, with its file and line" with scenarios {
  files = with_via_home(each("\n", "\r\n", " \t\n\t "))
  scenarios.run(main.main, autostart: false, () => {
    app = launch(files)
    expect app.wait_for_exit(1s) == 1
    expect "{app.stderr()}{app.terminal_output()}".contains("fares.csv, line 3: via ")
  })
}

test "a via of spaces, or with a line break beside a code, allows Chicago" with scenarios {
  files = with_via_home(each("", " ", "\t", "ORD\nDEN", "\r\nORD\n"))
  scenarios.run(main.main, autostart: false, () => {
    screen = press(launch(files), "{choose(1, 0)}7")
    expect screen[4..7] == ["Nonstop 600.00", "ORD Chicago 600.00", ""]
  })
}
