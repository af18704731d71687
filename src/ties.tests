// Which of several trips at one price the real program prints, on a simulated machine.
import server/scenarios
import ./coast_helpers { coast_files, launch }
import ./fixtures { Files }
import ./keyboard_helpers { choose, press, printed_after }
import ./main

fn in_either_order(one: [Text], other: [Text]) -> List<Text> { each(one + other, other + one) }

fn two_seasons() -> Files {
  coast_files(
    fare_rows: in_either_order(
      ["FLEX,BOS,SFO,300;last_date=2027-05-31", "FLEX,SFO,BOS,300;last_date=2027-05-31"],
      ["FLEX,BOS,SFO,300;first_date=2027-06-01", "FLEX,SFO,BOS,300;first_date=2027-06-01"],
    )
  )
}

test "with a fare in two seasons, a flight home gets the shortest stay" with scenarios {
  files = two_seasons()
  scenarios.run(main.main, autostart: false, () => {
    app = launch(files, days: 365)
    screen = press(app, "{choose(1, 0)}6\x1b[F\r{choose(8, 0)}")
    expect screen.has("Cheapest trip with this option 1 night, total 600.00")

    printed = printed_after(app, "p")
    expect printed[0].contains("BOS Mon 28 Feb 2028") and printed.last() == "Total 600.00"
    expect printed[1].starts_with("K2 SFO Tue 29 Feb 2028")
  })
}

test "with a fare in two seasons, a flight out gets the shortest stay" with scenarios {
  files = two_seasons()
  scenarios.run(main.main, autostart: false, () => {
    app = launch(files, days: 365)
    expect printed_after(app, "{choose(1, 0)}{choose(5, 2)}p") == [
      "K1 BOS Tue 02 Mar 2027 08:00 > SFO Tue 02 Mar 2027 11:30",
      "K4 SFO Tue 02 Mar 2027 22:00 > BOS Wed 03 Mar 2027 06:30 +1",
      "Out: FLEX 300.00",
      "Home: FLEX 300.00",
      "Total 600.00",
    ]
  })
}

const two_ways_home: List<Text> = [
  "K1,BOS,SFO,08:00,390,,,",
  "K3,BOS,SFO,17:00,390,,,",
  "K6,SFO,ORD,09:00,240,,,",
  "K8,ORD,BOS,16:00,135,,,",
  "K10,SFO,DEN,09:00,150,,,",
  "K12,DEN,BOS,13:15,225,,,",
]

test "with a fare's line for each via, a flight out gets the quicker way home" with scenarios {
  home = in_either_order(["FLEX,SFO,BOS,300;via=ORD"], ["FLEX,SFO,BOS,300;via=DEN"])
  scenarios.run(main.main, autostart: false, () => {
    app = launch(coast_files(two_ways_home, ["FLEX,BOS,SFO,300"] + home))
    expect printed_after(app, "{choose(1, 0)}{choose(5, 2)}p") == [
      "K1 BOS Tue 02 Mar 2027 08:00 > SFO Tue 02 Mar 2027 11:30",
      "K10 SFO Wed 03 Mar 2027 09:00 > DEN Wed 03 Mar 2027 12:30",
      "K12 DEN Wed 03 Mar 2027 13:15 > BOS Wed 03 Mar 2027 19:00",
      "Out: FLEX 300.00",
      "Home: FLEX 300.00",
      "Total 600.00",
    ]
  })
}
