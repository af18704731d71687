// An agent types before the first screen of the real program, on a simulated machine.
import server/scenarios
import ./coast_helpers { launch }
import ./keyboard_helpers { press, printed_after }
import ./main

// What a real terminal passes on, for keys that are typed while it's still as the shell left it.
// The simulated one doesn't do this by itself.
fn in_line_mode(keys: Str) -> Text { keys.replace("\r", "\n") }

test "an Enter that's typed before the first screen chooses" with scenarios {
  scenarios.run(main.main, autostart: false, () => {
    app = launch()
    screen = press(app, in_line_mode("\x1b[B\r3\x1b[B\x1b[B\x1b[B\r"))
    expect screen[0].contains("From: SFO") and screen[1].contains("Day: Thu 04 Mar 2027")

    printed = printed_after(app, "p")
    expect printed[0].contains("SFO Thu 04 Mar 2027") and printed.last() == "Total 200.00"
  })
}

test "an Enter that's typed before the first screen sets a limit" with scenarios {
  scenarios.run(main.main, autostart: false, () => {
    screen = press(launch(), in_line_mode("lnights 5-8\r"))
    expect screen[3] == "Limits: nights 5-8" and not screen.any(line => line.contains("Limit:"))
  })
}
