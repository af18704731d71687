// An agent types a caller's limits into the real program, on a simulated machine.
import server/scenarios { HostProcess, wait }
import ./coast_helpers { coast_files, launch, start_from_boston }
import ./keyboard_helpers { choose, press, printed_after }
import ./main
import ./model

// Types each line as a limit, and returns the screen.
fn set(app: HostProcess, lines: [Str]) -> List<Text> {
  press(app, lines.map(line => "l{line}\r").join(""))
}

// All of a field's options, with their prices. It's left open at its last option.
fn options(app: HostProcess, field: Int) -> List<Text> {
  var found = List<Text>(), screen = press(app, "{field}\x1b[H")
  loop {
    title = screen.find_where(line => line.contains("Lowest round-trip")) else panic("{screen}")
    for row in screen[title + 1..14] {
      // A scrollbar may follow the price.
      if row.cut_text(".00") is (option, some(_)) { found.push_unique("{option}.00") }
    }

    before = replace(edit screen, press(app, "\x1b[6~"))
    if screen == before { return found }
  }
}

// Each flight's number, the date that it leaves, and its price.
fn flights(app: HostProcess, field: Int) -> List<Text> {
  options(app, field).map(row => {
    words = row.words().list()
    "{words[0]} {words[2..5].join(" ")} {words[words.size - 1]}"
  })
}

// The options for these days of March 2027, at one price.
fn march(first: Int, last: Int, price: Str) -> List<Text> {
  List.filled_by(last - first + 1, at => "{model.date(first + at - 1)} {price}")
}

fn has_limits(screen: [Text]) -> Bool { screen.any(line => line.contains("Limits:")) }

test "a limit on landing leaves out a flight that leaves that day and lands the next"
    with scenarios {
  scenarios.run(main.main, autostart: false, () => {
    app = start_from_boston()
    expect set(app, ["home lands by 11 Mar 18:00"])[3]
      == "Limits: home lands by Thu 11 Mar 2027 18:00"
    expect options(app, 6) == march(1, 6, "600.00") + march(7, 11, "200.00")
    home = flights(app, 8)
    expect home.size == 38 and home.has("K4 Wed 10 Mar 200.00")
    expect home.filter(row => row.contains("Thu 11")) == ["K2 Thu 11 Mar 200.00"]

    replaced = set(app, ["home lands by 11 Mar 16:30"])
    expect replaced[3] == "Limits: home lands by Thu 11 Mar 2027 16:30"
    expect replaced[2].ends_with("Flights: 38 options")
    expect set(app, ["home lands by 11 Mar 16:29"])[2].ends_with("Flights: 37 options")
    expect set(app, ["home lands by 11 Mar"])[2].ends_with("Flights: 40 options")
    expect flights(app, 8).filter(row => row.contains("Thu 11")).map(row => "{row[..2]}")
      == ["K2", "K6", "K8"]
  })
}

test "limits reprice the days, u undoes one, and r clears them with the choices" with scenarios {
  scenarios.run(main.main, autostart: false, () => {
    app = start_from_boston()
    _ = set(app, ["home lands by 11 Mar 18:00", "nights 2-4"])
    expect options(app, 3) == march(1, 2, "600.00") + march(3, 6, "200.00") + march(7, 9, "600.00")

    undone = press(app, "u")
    expect undone[3] == "Limits: home lands by Thu 11 Mar 2027 18:00"
    expect options(app, 3) == march(1, 6, "200.00") + march(7, 10, "600.00")

    cleared = press(app, "r")
    expect not has_limits(cleared) and cleared[0].contains("From: 2 options")
    expect press(app, "u")[..4] == undone[..4]
  })
}

test "a date and a time apply together, and `any` lets several go in one step" with scenarios {
  scenarios.run(main.main, autostart: false, () => {
    app = start_from_boston()
    screen =
      set(app, ["out leaves from 5 Mar", "OUT  Leaves BY 6 mar 2027", "out leaves from 12:00"])
    expect screen[3..5].join(" ")
      == "Limits: out leaves from Fri 05 Mar 2027; out leaves by Sat 06 Mar 2027; out leaves from 12:00"
    expect flights(app, 5) == ["K3 Fri 05 Mar 200.00", "K3 Sat 06 Mar 200.00"]

    expect not has_limits(set(app, ["out leaves any"]))
    expect press(app, "u")[..5] == screen[..5]

    _ = set(app, ["out leaves any", "out leaves from 5 Mar 12:00", "out leaves by 6 Mar"])
    expect flights(app, 5)
      == ["K3 Fri 05 Mar 200.00", "K1 Sat 06 Mar 200.00", "K3 Sat 06 Mar 200.00"]
  })
}

test "a new limit on nights replaces the old one, though no trip fits both" with scenarios {
  scenarios.run(main.main, autostart: false, () => {
    app = start_from_boston()
    _ = set(app, ["home leaves from 9:00", "home lands from 12:00"])
    expect options(app, 7) == ["ORD Chicago 200.00"]
    _ = set(app, ["nights 2"])
    expect options(app, 7) == ["ORD Chicago 600.00"]
    _ = set(app, ["nights 7"])
    expect options(app, 7) == ["ORD Chicago 200.00"]
  })
}

test "a line that's refused changes nothing, and stays for correcting" with scenarios {
  scenarios.run(main.main, autostart: false, () => {
    app = start_from_boston()
    before = press(app, choose(3, 11))
    expect before[1].contains("Day: Fri 12 Mar 2027")
    expect set(app, ["home lands by 11 Mar"])[22..]
      == ["Limit: home lands by 11 Mar", "No trip fits that limit."]
    expect press(app, "\x1b") == before

    for line in [
      "home lands by 30 Feb",
      "home lands by 29 Feb 2027",
      "out leaves from 24:00",
      "out leaves by",
      "nights 8-5",
      "pqru1",
    ] {
      refused = set(app, [line])
      expect refused[22] == "Limit: {line}" and refused[23].starts_with("That isn't a limit. ")
      expect press(app, "\x1b") == before
    }

    // Here the Esc and the u arrive together.
    undone = press(app, "lnights 7\x1bu")
    expect undone[0].contains("From: BOS") and undone[1].contains("Day: 22 options")
    expect not has_limits(undone) and printed_after(app, "q").is_empty()
  })
}

test "a date with no year can be next year's, or yesterday's" with scenarios {
  scenarios.run(main.main, autostart: false, () => {
    app = start_from_boston("2027-12-28T12:00:00Z")
    expect set(app, ["out leaves from 3 Jan"])[3] == "Limits: out leaves from Mon 03 Jan 2028"
    expect options(app, 3)[0].starts_with("Mon 03 Jan 2028")
    expect set(app, ["out leaves from 27 Dec"])[3] == "Limits: out leaves from Mon 27 Dec 2027"
  })
}

test "the trip that prints is within the limits" with scenarios {
  scenarios.run(main.main, autostart: false, () => {
    app = start_from_boston()
    _ = set(app, ["out lands by 3 Mar 11:30", "nights 4", "home lands by 07:00"])
    expect flights(app, 8)
      == ["K4 Fri 05 Mar 600.00", "K4 Sat 06 Mar 600.00", "K4 Sun 07 Mar 200.00"]
    expect printed_after(app, "p") == [
      "K1 BOS Wed 03 Mar 2027 08:00 > SFO Wed 03 Mar 2027 11:30",
      "K4 SFO Sun 07 Mar 2027 22:00 > BOS Mon 08 Mar 2027 06:30 +1",
      "Out: SAVER 100.00",
      "Home: SAVER 100.00",
      "Total 200.00",
    ]
  })
}

test "an update lets go of a limit that no trip fits, and drops a p typed with its Enter"
    with scenarios {
  scenarios.run(main.main, autostart: false, () => {
    app = start_from_boston("2027-03-01T12:59:55Z")
    _ = set(app, ["out leaves by 1 Mar 12:00", "nights 7"])
    wait(10s)
    refused = press(app, "p")
    expect refused[23] == "Not printed: K1 has left. Press Enter to update."
    expect press(app, "l") == refused

    updated = press(app, "\rp")
    expect updated[23] == "Updated. Choices let go: 1" and updated[3] == "Limits: nights 7"
    expect updated[0].contains("From: BOS") and app.stdout() == ""
    expect options(app, 3) == march(1, 15, "200.00")
    expect printed_after(app, "p").last() == "Total 200.00"
  })
}

test "a year goes by the start or the last update, and a limit keeps its own" with scenarios {
  scenarios.run(main.main, autostart: false, () => {
    app = start_from_boston()
    scenarios.move_clock(72h)
    before = set(app, ["out leaves from 1 Mar", "out leaves by 1 Mar"])
    expect before[3] == "Limits: out leaves from Mon 01 Mar 2027; out leaves by Mon 01 Mar 2027"
    expect press(app, "p\r")[3] == "Limits: out leaves from Mon 01 Mar 2027"
    expect set(app, ["out leaves by 1 Mar"])[3].ends_with("; out leaves by Wed 01 Mar 2028")
  })
}

const no_such_year = "No flights in that year. Write a time with a colon, as in 21:00."

test "a time without its colon isn't taken for a year that has no flights" with scenarios {
  scenarios.run(main.main, autostart: false, () => {
    app = launch(days: 365)
    before = press(app, "")
    for line in [
      "home lands by 22 Apr 2100",
      "out leaves from 5 Mar 0900",
      "out leaves from 5 Mar 2029",
      "out leaves from 31 Dec 2026",
      "out leaves from 31 Dec 2026 9:00",
      "home lands by 29 Feb 2100",  // There's no such date, but it's the colon that's missing.
    ] {
      expect set(app, [line])[22..] == ["Limit: {line}", no_such_year]
      expect press(app, "\x1b") == before
    }

    expect press(app, "lhome lands by 22 Apr 2100\r\x7f\x7f:00\r")[3]
      == "Limits: home lands by Thu 22 Apr 2027 21:00"
    expect set(app, ["home lands by 22 Apr 2028"])[3] == "Limits: home lands by Sat 22 Apr 2028"
  })
}

test "a flight that no fare covers counts toward the years" with scenarios {
  last_date = each("2028-01-15", "2027-12-15")
  rows =
    coast_helpers.flights.map(row => "{row}2027-12-15") + ["K20,BOS,DEN,09:00,270,,,{last_date}"]

  scenarios.run(main.main, autostart: false, () => {
    screen = set(launch(coast_files(rows), days: 365), ["home lands by 22 Apr 2028"])
    if last_date == "2028-01-15" {
      expect screen[3] == "Limits: home lands by Sat 22 Apr 2028"
    } else {
      expect screen[23] == no_such_year and not has_limits(screen)
    }
  })
}

test "a year isn't checked if it wasn't typed, or if its limit is already set" with scenarios {
  scenarios.run(main.main, autostart: false, () => {
    app = start_from_boston()
    expect set(app, ["home lands by 22 Apr 2028"])[23] == no_such_year

    with_limit = press(app, "\x1blhome lands by 22 Feb\r")
    expect with_limit[3] == "Limits: home lands by Tue 22 Feb 2028"
    expect set(app, ["home lands by 22 Feb 2028"]) == with_limit
    expect set(app, ["home lands by 23 Feb 2028"])[23] == no_such_year
  })
}

test "after an update, a limit keeps a year that can't be typed any more" with scenarios {
  scenarios.run(main.main, autostart: false, () => {
    app = start_from_boston("2027-12-28T12:00:00Z")
    _ = set(app, ["out leaves from 30 Dec 2027"])
    scenarios.move_clock(24h * 10)
    expect press(app, "p\r")[3] == "Limits: out leaves from Thu 30 Dec 2027"
    expect set(app, ["out leaves from 31 Dec 2027"])[23] == no_such_year
  })
}
