// An agent marks a trip and goes back to it, in the real program on a simulated machine.
import server/scenarios { wait }
import ./coast_helpers { long_weekend, printed_weekend, start_from_boston }
import ./keyboard_helpers { choose, click, press, printed_after }
import ./main

const weekend_mark = "Marked: BOS to SFO, Thu 04 Mar 2027, 3 nights, 200.00"

const weekend_fields: List<Text> = [
  "Trip 1 From: BOS 2 To: SFO",
  "Out 3 Day: (Thu 04 Mar 2027) 4 Via: (nonstop) 5 Flights: K1",
  "Home 6 Day: (Sun 07 Mar 2027) 7 Via: (nonstop) 8 Flights: K2",
]

const cant_go_back = "Can't go back: the marked trip is outside the limits. Press Esc to go on."

fn marks(screen: [Text]) -> List<Text> { screen.filter(line => line.contains("Marked:")) }

test "the mark stays through u and r, and isn't a change to undo" with scenarios {
  scenarios.run(main.main, autostart: false, () => {
    app = start_from_boston()
    chosen = press(app, long_weekend)
    expect marks(chosen).is_empty() and chosen[2].ends_with("Flights: K2")
    marked = press(app, "m")
    expect marked[3] == weekend_mark and marked[..3] == chosen[..3]

    undone = press(app, "u")
    expect undone[3] == weekend_mark
    expect undone[1].ends_with("Flights: K1") and undone[2].ends_with("options")
    cleared = press(app, "r")
    expect cleared[3] == weekend_mark and cleared[0].contains("From: 2 options")
  })
}

test "the mark isn't priced while a limit rules it out" with scenarios {
  scenarios.run(main.main, autostart: false, () => {
    app = start_from_boston()
    expect press(app, "{long_weekend}mrlnights 5-8\r")[3..5]
      == ["Limits: nights 5-8", "Marked: BOS to SFO, Thu 04 Mar 2027, 3 nights, outside the limits"]
    expect press(app, "u")[3] == weekend_mark
  })
}

test "m and b do nothing after a refusal to print" with scenarios {
  scenarios.run(main.main, autostart: false, () => {
    app = start_from_boston("2027-03-01T12:59:55Z")
    _ = press(app, "{long_weekend}mr{choose(5, 0)}")
    wait(10s)
    refused = press(app, "p")
    expect refused[23] == "Not printed: K1 has left. Press Enter to update."
    expect refused[3] == weekend_mark
    for key in ["m", "b"] { expect press(app, key) == refused }
  })
}

test "b replaces the choices with the marked trip's, in one step to undo" with scenarios {
  scenarios.run(main.main, autostart: false, () => {
    app = start_from_boston()
    other = press(app, "{long_weekend}mur{choose(1, 1)}{choose(3, 8)}")
    expect other[0].contains("From: SFO") and other[1].contains("Day: Tue 09 Mar 2027")

    back = press(app, "b")
    expect back[..3] == weekend_fields and back[3] == weekend_mark
    expect back[4].starts_with("Day out") and back.has("Final itinerary 3 nights, total 200.00")
    expect press(app, "b") == back
    expect press(app, "u")[..4] == other[..4]
  })
}

test "a trip that was only highlighted can be marked, and prints after b" with scenarios {
  scenarios.run(main.main, autostart: false, () => {
    app = start_from_boston()
    marked = press(app, "{choose(5, 1)}8\x1b[H{"\x1b[B".repeat(3)}m")
    expect marked[3] == "Marked: BOS to SFO, Mon 01 Mar 2027, 1 night, 600.00"
    expect marked[2].ends_with("Flights: 85 options")

    cheaper = press(app, choose(6, 6))
    expect cheaper[2].contains("Day: Sun 07 Mar 2027") and cheaper[3] == marked[3]
    expect cheaper.has("Cheapest trip with this option 6 nights, total 200.00")
    expect printed_after(app, "bp") == [
      "K3 BOS Mon 01 Mar 2027 17:00 > SFO Mon 01 Mar 2027 20:30",
      "K6 SFO Tue 02 Mar 2027 09:00 > ORD Tue 02 Mar 2027 15:00",
      "K8 ORD Tue 02 Mar 2027 16:00 > BOS Tue 02 Mar 2027 19:15",
      "Out: FLEX 300.00",
      "Home: FLEX 300.00",
      "Total 600.00",
    ]
  })
}

test "marking again replaces the mark" with scenarios {
  scenarios.run(main.main, autostart: false, () => {
    app = start_from_boston()
    expect marks(press(app, "{long_weekend}mr{choose(1, 0)}{choose(5, 23)}{choose(8, 28)}m"))
      == ["Marked: BOS to SFO, Fri 12 Mar 2027, 7 nights, 200.00"]
    expect printed_after(app, "rbp")[..2] == [
      "K3 BOS Fri 12 Mar 2027 17:00 > SFO Fri 12 Mar 2027 20:30",
      "K4 SFO Fri 19 Mar 2027 22:00 > BOS Sat 20 Mar 2027 06:30 +1",
    ]
  })
}

test "b does nothing with no mark, and m and b are text in a limit" with scenarios {
  scenarios.run(main.main, autostart: false, () => {
    app = start_from_boston()
    before = press(app, "")
    expect press(app, "b") == before and press(app, "u")[0].contains("From: 2 options")
    expect press(app, "lmb")[22] == "Limit: mb"
    expect marks(press(app, "\x1b")).is_empty()
  })
}

test "b keeps the limits and the sort order" with scenarios {
  scenarios.run(main.main, autostart: false, () => {
    app = start_from_boston()
    other = press(app, "lnights 3-5\rs{choose(5, 4)}{choose(8, 0)}muu{choose(3, 8)}")
    expect other[1].contains("Day: Fri 12 Mar 2027")

    back = press(app, "b")
    expect back[..3] == weekend_fields and back[3..5] == ["Limits: nights 3-5", weekend_mark]
    expect back[5] == "Day out Lowest round-trip price, cheapest first"
    expect back.has("Final itinerary 3 nights, total 200.00")
  })
}

test "b leaves nothing to undo if just those choices were made, in any order" with scenarios {
  scenarios.run(main.main, autostart: false, () => {
    app = start_from_boston()
    expect press(app, "{long_weekend}mlnights 3\r{choose(2, 0)}b")[..3] == weekend_fields
    expect press(app, "u")[0] == "Trip 1 From: BOS 2 To: (SFO)"

    // A day is one choice too many, though it leaves the same trip.
    expect press(app, "{choose(2, 0)}{choose(3, 0)}b")[..3] == weekend_fields
    expect press(app, "u")[1].contains("Day: Thu 04 Mar 2027")
  })
}

test "b changes nothing while a limit rules the mark out, and says why" with scenarios {
  scenarios.run(main.main, autostart: false, () => {
    app = start_from_boston()
    before = press(app, "{long_weekend}mrl{each("nights 5-8", "home lands by 16:29")}\r")
    refused = press(app, "b")
    expect refused[..23] == before[..23]
    expect refused[23] == cant_go_back
    expect press(app, "1") == press(app, "b1")

    undone = press(app, "u")
    expect undone[3] == weekend_mark and undone[23].ends_with("q quit")
    expect press(app, "b")[..3] == weekend_fields
  })
}

test "p does nothing behind a b that's refused, until Esc" with scenarios {
  scenarios.run(main.main, autostart: false, () => {
    app = start_from_boston()
    refused = press(app, "{long_weekend}mrlnights 7\rbpp")
    expect app.exit_code() is none and app.stdout() == "" and refused[23] == cant_go_back
    expect press(app, "\x0cp") == refused  // Ctrl-L only redraws.

    expect press(app, "\x1b").has("Cheapest trip with this option 7 nights, total 200.00")
    expect printed_after(app, "p").last() == "Total 200.00" and app.stdout().contains(", 7 nights")
  })
}

test "p still does nothing behind a b that's refused, after a click" with scenarios {
  scenarios.run(main.main, autostart: false, () => {
    app = start_from_boston()
    refused = press(app, "{long_weekend}mrlnights 7\rb")
    line = refused.find_where(each => each.starts_with("K6 SFO Mon 08 Mar")) else panic("{refused}")
    clicked = press(app, "{click(line)}p")
    expect app.exit_code() is none and app.stdout() == "" and clicked[23] == cant_go_back

    _ = press(app, "\x1b")
    expect printed_after(app, "p") == [
      "K1 BOS Mon 01 Mar 2027 08:00 > SFO Mon 01 Mar 2027 11:30",
      "K6 SFO Mon 08 Mar 2027 09:00 > ORD Mon 08 Mar 2027 15:00",
      "K8 ORD Mon 08 Mar 2027 16:00 > BOS Mon 08 Mar 2027 19:15",
      "Out: SAVER 100.00",
      "Home: SAVER 100.00",
      "Total 200.00",
    ]
    expect app.stdout().contains(", 7 nights")
  })
}

test "bp prints the marked trip once the limit is gone" with scenarios {
  scenarios.run(main.main, autostart: false, () => {
    app = start_from_boston()
    _ = press(app, "{long_weekend}mrlnights 7\rbpp")
    expect printed_after(app, "lnights any\rbp") == printed_weekend
  })
}

test "q and Ctrl-C quit behind a b that's refused" with scenarios {
  (key, exit_code) = each(("q", 0), ("\x03", 130))
  scenarios.run(main.main, autostart: false, () => {
    app = start_from_boston()
    app.type_text("{long_weekend}mrlnights 7\rbp{key}")
    expect app.wait_for_exit(1s) == exit_code and app.stdout() == ""
  })
}

test "with no mark, bp prints the trip on show" with scenarios {
  scenarios.run(main.main, autostart: false, () => {
    expect printed_after(start_from_boston(), "bp").last() == "Total 200.00"
  })
}
