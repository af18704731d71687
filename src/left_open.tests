// An agent leaves the real program open on a simulated machine, while a flight leaves or a day
// ends.
import server/scenarios { HostProcess, wait }
import ./coast_helpers { coast_files, launch, write_files }
import ./fixtures { Files }
import ./keyboard_helpers { choose, press, printed_after }
import ./main

// The flights of the small airline below, which leave every day.
const k1 = "K1,BOS,ORD,07:00,150,,,"
const k2 = "K2,ORD,BOS,18:00,135,,,"
const k3 = "K3,BOS,ORD,15:00,150,,,"

// Each way, FLEX is 300 with no conditions, and SAVER is 100 if it's booked a week ahead.
const fares: List<Text> = [
  "FLEX,BOS,ORD,300",
  "FLEX,ORD,BOS,300",
  "SAVER,BOS,ORD,100;advance_days=7",
  "SAVER,ORD,BOS,100;advance_days=7",
]

fn start_at(now: Str?, flights: [Text] = [k1, k2, k3]) -> HostProcess {
  launch(coast_files(flights, fares), now, 14)
}

const from_boston = choose(1, 0)
const first_flight = from_boston + choose(3, 0) + choose(5, 0)

const k1_on_march_1 = "K1 BOS Mon 01 Mar 2027 07:00 > ORD Mon 01 Mar 2027 08:30"
const k3_on_march_1 = "K3 BOS Mon 01 Mar 2027 15:00 > ORD Mon 01 Mar 2027 16:30"
const k2_on_march_8 = "K2 ORD Mon 08 Mar 2027 18:00 > BOS Mon 08 Mar 2027 21:15"
const flex_and_saver: List<Text> = ["Out: FLEX 300.00", "Home: SAVER 100.00", "Total 400.00"]
const k1_has_left = "Not printed: K1 has left. Press Enter to update."
const saver_has_lapsed = "Not printed: it's too late to book SAVER. Press Enter to update."

test "a flight prints until it leaves" with scenarios {
  scenarios.run(main.main, autostart: false, () => {
    app = start_at("2027-03-01T11:59:55Z")
    _ = press(app, first_flight)
    expect printed_after(app, "p") == [k1_on_march_1, k2_on_march_8] + flex_and_saver
  })
}

test "a flight that has left since the start isn't printed, and Enter lets it go" with scenarios {
  scenarios.run(main.main, autostart: false, () => {
    app = start_at("2027-03-01T11:59:55Z")
    before = press(app, first_flight)
    wait(10s)
    expect press(app, "") == before
    refused = press(app, "p")
    expect refused[..23] == before[..23] and refused[23] == k1_has_left
    for key in ["p", "u", "r", "3"] { expect press(app, key) == refused }

    updated = press(app, "\r")
    expect updated[23] == "Updated. Choices let go: 1"
    expect updated[0].contains("From: BOS") and updated[1].contains("Day: Mon 01 Mar 2027")
    expect updated[3].starts_with("Flights out") and updated[4..6] == ["{k3_on_march_1} 400.00", ""]
    expect press(app, "\x0c") == updated  // Ctrl-L only draws the screen again.
    undone = press(app, "u")
    expect undone[..23] == updated[..23] and undone[23].ends_with("q quit")
    expect printed_after(app, "p") == [k3_on_march_1, k2_on_march_8] + flex_and_saver
  })
}

test "an advance fare isn't printed after the midnight that ends it" with scenarios {
  scenarios.run(main.main, autostart: false, () => {
    app = start_at("2027-03-02T04:59:55Z")
    expect press(app, from_boston + choose(3, 6)).has("✓ Mon 08 Mar 2027 200.00")
    wait(10s)
    expect press(app, "p")[23] == saver_has_lapsed
    if each(true, false) {
      updated = press(app, "\r")
      expect updated[23] == "Updated. Choices let go: 0" and updated.has("✓ Mon 08 Mar 2027 400.00")
      expect updated.has("Out: Boston to Chicago, nonstop, 2h30 FLEX 300.00")
      expect updated.has("Home: Chicago to Boston, nonstop, 2h15 SAVER 100.00")
    }

    expect printed_after(app, "q").is_empty() and app.stdout() == ""
  })
}

test "a fare that's still far enough ahead prints after midnight" with scenarios {
  scenarios.run(main.main, autostart: false, () => {
    app = start_at("2027-03-02T04:59:55Z")
    expect press(app, from_boston + choose(3, 7))[1].contains("Day: Tue 09 Mar 2027")
    wait(10s)
    expect printed_after(app, "p")[2..]
      == ["Out: SAVER 100.00", "Home: SAVER 100.00", "Total 200.00"]
  })
}

test "the fare home lapses at midnight where the journey home starts" with scenarios {
  scenarios.run(main.main, autostart: false, () => {
    app = start_at("2027-03-02T05:59:55Z")
    before = press(app, from_boston + choose(3, 1) + choose(6, 5))
    expect before[1].contains("Day: Wed 03 Mar 2027") and before.has("✓ Mon 08 Mar 2027 400.00")
    wait(10s)
    expect press(app, "p")[23] == saver_has_lapsed
    expect press(app, "\r")[23] == "Updated. Choices let go: 0"
    expect printed_after(app, "p")[2..] == ["Out: FLEX 300.00", "Home: FLEX 300.00", "Total 600.00"]
  })
}

test "it says so if an update leaves nothing on sale" with scenarios {
  scenarios.run(main.main, autostart: false, () => {
    app = start_at("2027-03-01T11:59:55Z", ["{k1}2027-03-01", k2])
    _ = press(app, first_flight)
    wait(10s)
    expect press(app, "p")[23] == k1_has_left
    app.type_text("\r")
    expect app.wait_for_exit(1s) == 1 and app.stdout() == ""
    expect app.terminal_output().contains("roundtrip: no round trip is on sale in the next 14 days")
  })
}

test "without --now, p goes by the real clock, and an update by the files as first read"
    with scenarios {
  scenarios.run(main.main, autostart: false, () => {
    // The simulated clock starts at 04:00 on March 1 in Boston. It jumps, as after a sleep.
    app = start_at(none)
    _ = press(app, first_flight)
    write_files(Files { airports: "", flights: "", fares: "" })
    scenarios.move_clock(3h)
    expect press(app, "p")[23] == k1_has_left
    _ = press(app, "\r")
    expect printed_after(app, "p") == [k3_on_march_1, k2_on_march_8] + flex_and_saver
  })
}

test "keys that are typed before the updated screen are dropped" with scenarios {
  scenarios.run(main.main, autostart: false, () => {
    app = start_at("2027-03-01T11:59:55Z")
    _ = press(app, first_flight)
    wait(10s)
    app.type_text("p\r")
    keys = each("p", "\r", "r", "8", "lnights 9\r", "\x1b", "\x1a", "\x1b[200~p\x1b[201~")
    if each(true, false) { wait(25ms) }
    updated = press(app, keys)
    expect updated[23] == "Updated. Choices let go: 1" and updated[3].starts_with("Flights out")
    expect printed_after(app, "p") == [k3_on_march_1, k2_on_march_8] + flex_and_saver
  })
}

test "q and Ctrl-C still quit during an update" with scenarios {
  scenarios.run(main.main, autostart: false, () => {
    app = start_at("2027-03-01T11:59:55Z")
    _ = press(app, first_flight)
    wait(10s)
    app.type_text("p\r")
    (key, exit_code) = each(("q", 0), ("\x03", 130))
    if each(true, false) { wait(25ms) }
    app.type_text("p{key}")
    expect app.wait_for_exit(1s) == exit_code and app.stdout() == ""
  })
}

test "the mark stays on its own flights when an earlier one leaves" with scenarios {
  scenarios.run(main.main, autostart: false, () => {
    app = start_at("2027-03-01T11:59:55Z")
    _ = press(app, "{from_boston}5\x1b[H\x1b[Bmr{first_flight}")
    wait(10s)
    updated = press(app, "p\r")
    expect updated[3] == "Marked: BOS to ORD, Mon 01 Mar 2027, 7 nights, 400.00"
    expect updated[23] == "Updated. Choices let go: 1"
    expect printed_after(app, "rbp") == [k3_on_march_1, k2_on_march_8] + flex_and_saver
  })
}

test "a marked flight that has left doesn't print, and an update lets the mark go" with scenarios {
  scenarios.run(main.main, autostart: false, () => {
    app = start_at("2027-03-01T11:59:55Z")
    _ = press(app, "{first_flight}mr")
    wait(10s)
    expect press(app, "bp")[23] == k1_has_left
    updated = press(app, "\r")
    expect updated[23] == "Updated. Choices let go: 1. The marked trip is no longer on sale."
    expect updated[3].starts_with("Flights out") and press(app, "b")[..23] == updated[..23]
  })
}

test "an update reprices the mark, even while a limit rules it out" with scenarios {
  scenarios.run(main.main, autostart: false, () => {
    app = start_at("2027-03-02T04:59:55Z")
    mark = "Marked: BOS to ORD, Mon 08 Mar 2027, 0 nights"
    expect press(app, "{from_boston}{choose(3, 6)}m")[3] == "{mark}, 200.00"
    _ = press(app, "lnights 2\r")
    wait(10s)
    updated = press(app, "p\r")
    expect updated[4] == "{mark}, outside the limits"
      and updated[23] == "Updated. Choices let go: 0"
    expect press(app, "r")[3] == "{mark}, 400.00"
    expect printed_after(app, "bp")[1..] == [k2_on_march_8] + flex_and_saver
  })
}
