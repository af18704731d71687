// An agent marks a trip and goes back to it, in the real program on a simulated machine.
import server/scenarios { wait }
import ./coast { start_from_boston }
import ./keyboard { choose, press }
import ./main

// K1 of Thu 04 Mar out, and K2 of Sun 07 Mar home.
const long_weekend = choose(5, 6) + choose(8, 9)
const weekend_mark = "Marked: BOS to SFO, Thu 04 Mar 2027, 3 nights, 200.00"

fn marks(screen: [Text]) -> List<Text> { screen.filter(line => line.contains("Marked:")) }

test "the mark stays through u and r, and isn't a change to undo" with scenarios {
  scenarios.run(main.main, autostart: false, () => {
    app = start_from_boston()
    chosen = press(app, long_weekend)
    expect marks(chosen).is_empty() and chosen[2].ends_with("Flights: K2")
    marked = press(app, "m")
    expect marked[3] == weekend_mark and marked[..3] == chosen[..3]

    undone = press(app, "u")
    expect undone[3] == weekend_mark
    expect undone[1].ends_with("Flights: K1") and undone[2].ends_with("options")
    cleared = press(app, "r")
    expect cleared[3] == weekend_mark and cleared[0].contains("From: 2 options")
  })
}

test "the mark isn't priced while a limit rules it out" with scenarios {
  scenarios.run(main.main, autostart: false, () => {
    app = start_from_boston()
    expect press(app, "{long_weekend}mrlnights 5-8\r")[3..5]
      == ["Limits: nights 5-8", "Marked: BOS to SFO, Thu 04 Mar 2027, 3 nights, outside the limits"]
    expect press(app, "u")[3] == weekend_mark
  })
}

test "m does nothing after a refusal to print" with scenarios {
  scenarios.run(main.main, autostart: false, () => {
    app = start_from_boston("2027-03-01T12:59:55Z")
    _ = press(app, "{long_weekend}mr{choose(5, 0)}")
    wait(10s)
    refused = press(app, "p")
    expect refused[23] == "Not printed: K1 has left. Press Enter to update."
    expect refused[3] == weekend_mark and press(app, "m") == refused
  })
}
