// A Session runs the view with no terminal.
import ./coast_helpers { coast_airline }
import ./fixtures { airline_of, on_march, picker_for, picker_of }
import ./keyboard_helpers { choose, click }

const up = "\x1b[A"
const right = "\x1b[C"
const left = "\x1b[D"

fn to_london() -> App {
  App(
    picker_of(
      [
        on_march(4, "K1,ORD,BOS,16:00,135"),
        on_march(4, "K2,BOS,LHR,21:30,390"),
        on_march(5, "K3,ORD,LHR,18:10,470"),
        on_march(7, "K4,LHR,ORD,12:40,525"),
        on_march(8, "K5,LHR,ORD,12:40,525"),
      ],
      [
        "Y,ORD,LHR,900", "Y,LHR,ORD,800", "Q,ORD,LHR,300;min_nights=3",
        "Q,LHR,ORD,250;min_nights=3",
      ],
    )
  )
}

fn render(
  edit session: ui.Session,
  edit state: App,
  now: Moment = fixtures.sale().now,
) -> tui.Frame {
  session.render((edit provider) => with ui.View = edit provider { show(edit state, () => now) })
}

fn screen_after(keys: Str) -> Text {
  var state = to_london(), session = ui.Session.new((80, 18))
  session.send_keys(keys)
  render(edit session, edit state).text()
}

test "the flight home can be chosen first, and it narrows and reprices the rest" {
  expect screen_after("8\r5").trim_end() == """
    Trip 1 From: (ORD)            2 To: (LHR)
    Out  3 Day: 2 options         4 Via: 2 options   5 Flights: 3 options
    Home 6 Day: (Mon 08 Mar 2027) 7 Via: (nonstop)   8 Flights: K5
    Flights out ──────────────────────────────────────────── Lowest round-trip price
      K1     ORD Thu 04 Mar 2027 16:00 > BOS Thu 04 Mar 2027 19:15           550.00
      K2     BOS Thu 04 Mar 2027 21:30 > LHR Fri 05 Mar 2027 09:00 +1        550.00
      K3     ORD Fri 05 Mar 2027 18:10 > LHR Sat 06 Mar 2027 08:00 +1      1,700.00

    Cheapest trip with this option ────────────────────────── 3 nights, total 550.00
    Out: Chicago to London, 1 stop, 11h00                                   Q 300.00
      K1     ORD Thu 04 Mar 2027 16:00 > BOS Thu 04 Mar 2027 19:15
      K2     BOS Thu 04 Mar 2027 21:30 > LHR Fri 05 Mar 2027 09:00 +1
    Home: London to Chicago, nonstop, 8h45                                  Q 250.00
    ✓ K5     LHR Mon 08 Mar 2027 12:40 > ORD Mon 08 Mar 2027 15:25



    1-8 ↑↓ Enter choose l limit m mark b back s sort u undo r restart p print q quit
    """
  expect not screen_after("8{up}\r5").contains("550.00")
}

fn green_after(keys: Str) -> List<Text> {
  var state = to_london(), session = ui.Session.new((80, 18))
  session.send_keys(keys)
  runs = render(edit session, edit state).runs().flat_map(row => row)
  runs.filter(run => run.style.color == :green).map(run => run.text)
}

test "the lowest prices that are left are green, and no others" {
  expect green_after("8") == ["550.00"]
  expect green_after("8\r5") == ["550.00", "550.00"]
  expect green_after("8{up}\r3") == ["1,700.00", "1,700.00"]
}

test "the itinerary is final once one set of flights is left" {
  expect not screen_after("8\r").contains("Final itinerary")
  expect screen_after("8\r4\r").contains("Final itinerary")
}

test "a field names all that's chosen in it, and Nonstop is the first way to go" {
  expect screen_after("5\r\x1b[B\r").contains("5 Flights: K1 K2")
  expect screen_after("4").lines()[4].contains("Nonstop")
}

// A trip from Boston to London and back can connect at any of this many hubs.
fn with_hubs(count: Int) -> App {
  hubs = List.filled_by(count, at => "H{at.zero_pad(2)}")
  var flights = List<Text>()
  for hub in hubs {
    for code in ["BOS", "LHR"] {
      flights.extend(["K{hub},{code},{hub},08:00,60,,,", "K{code},{hub},{code},10:00,60,,,"])
    }
  }

  airports = (hubs + ["BOS", "LHR"]).map(code => "{code},City,UTC,30,120")
  fares: List<Text> = ["Y,BOS,LHR,900", "Y,LHR,BOS,900"]
  App(picker_for(airline_of(flights, fares, fixtures.sale(days: 1), airports)))
}

test "ten or more connections are counted in full at 80 columns" {
  var state = with_hubs(12), session = ui.Session.new((80, 24))
  expect render(edit session, edit state).text().contains("4 Via: 12 options")
}

// Each journey has three flights, with numbers as long as an airline's get.
fn with_two_stops() -> App {
  rows = [
    on_march(5, "KE1001,BOS,ORD,06:00,150"),
    on_march(5, "KE1002,ORD,DEN,09:00,150"),
    on_march(5, "KE1003,DEN,SFO,11:05,150"),
    on_march(9, "KE1004,SFO,DEN,06:00,150"),
    on_march(9, "KE1005,DEN,ORD,11:00,150"),
    on_march(9, "KE1006,ORD,BOS,16:00,150"),
  ]
  App(picker_of(rows, ["Y,BOS,SFO,30000", "Y,SFO,BOS,30000"]))
}

test "nothing is cut off at 80 columns, from the first screen until everything is chosen" {
  var state = if each(true, false) { with_hubs(each(1, 10, 100)) } else { with_two_stops() }
  var session = ui.Session.new((80, 24))
  for field in 1..=8 {
    for keys in ["{field}", "\r", "\x1b[B\r", "\x1b[B\r"] {
      session.send_keys(keys)
      expect not render(edit session, edit state).text().contains("…")
    }
  }
}

test "the arrows go round the fields" {
  expect screen_after(right).contains("Flying to") and screen_after(left).contains("Flights home")
}

test "Enter lets a choice go, u undoes, r restarts and s sorts" {
  expect screen_after("8\r").contains("Enter let go")
  for keys in ["8\r\r", "8\ru", "8\r4\rr"] {
    expect screen_after(keys).contains("8 Flights: 2 options")
  }

  expect screen_after("8").lines()[4].contains("K4")
    and screen_after("8s").lines()[4].contains("K5")
}

test "any keys, at any size, leave a trip with every choice on show" (
  picks: List<u8>,
  columns: u8,
  rows: u8,
) {
  var state = to_london(), session = ui.Session.new((columns, rows % 40))
  _ = render(edit session, edit state)
  for pick in picks.first_items(40) {
    events = session.active_events()
    session.send_event(events[pick % events.size])
    _ = render(edit session, edit state)
    expect state.picker.wishes.all(each => each.is_met_by(state.picker.shown_trip()))
  }
}

test "p accepts the trip on show, and a key behind it changes nothing" {
  var state = to_london(), session = ui.Session.new((80, 24))
  session.send_keys("8{up}p8p")
  _ = render(edit session, edit state)
  some(:accepted(accepted)) = state.outcome else panic("it was accepted")
  expect session.has_quit() and accepted.home.journey.first.number == "K4"
  expect accepted.price() == 1700
}

// Presses p at this time on K1, which leaves Boston at 12:00 UTC on March 8, and K2 of March 9.
fn bottom_line_at(time: Str) -> Text {
  var session = ui.Session.new((80, 24))
  var state = App(
    picker_of(
      [on_march(8, "K1,BOS,ORD,07:00,150"), on_march(9, "K2,ORD,BOS,18:00,135")],
      ["OUT,BOS,ORD,100;advance_days=3", "HOME,ORD,BOS,100;advance_days=6"],
    )
  )
  session.send_keys("p")
  frame = render(edit session, edit state, fixtures.sale(time).now)
  if session.has_quit() { "printed" } else { frame.text().lines()[23].trim_end() }
}

// Midnight is at 05:00 UTC in Boston, and at 06:00 in Chicago.
test bottom_line_at {
  "2027-03-04T05:59:59Z" => "printed"
  "2027-03-04T06:00:00Z" => "Not printed: it's too late to book HOME. Press Enter to update."
  "2027-03-06T04:59:59Z" => "Not printed: it's too late to book HOME. Press Enter to update."
  "2027-03-06T05:00:00Z" => "Not printed: it's too late to book OUT. Press Enter to update."
  "2027-03-08T11:59:59Z" => "Not printed: it's too late to book OUT. Press Enter to update."
  "2027-03-08T12:00:00Z" => "Not printed: K1 has left. Press Enter to update."
}

fn at_row(row: Int, act: tui.MouseAction) -> tui.Event {
  :mouse(tui.MouseEvent { act, column: 9, row, mods: :plain })
}

test "a click highlights an option, and it takes Enter to choose it" {
  var state = App(picker_for(coast_airline())), session = ui.Session.new((80, 24))
  session.send_keys("{choose(1, 0)}3\x1b[H{click(6)}")
  clicked = render(edit session, edit state)
  expect ui.highlighted_text(clicked).contains("Wed 03 Mar 2027")
  expect clicked.text().contains("3 Day: 22 options")
  expect clicked.text().lines()[16].contains("BOS Wed 03 Mar 2027")

  session.send_keys("\r")
  expect render(edit session, edit state).text().contains("3 Day: Wed 03 Mar 2027")
}

test "after a refusal, no other key or click does anything, even if the clock is put back" {
  // The list either scrolls, or has blank rows below it.
  var state = with_hubs(each(30, 4)), session = ui.Session.new((80, 24))
  session.send_keys("1\r4{"\x1b[B".repeat(each(0, 9, 20))}")
  _ = render(edit session, edit state)
  var events = session.active_events().filter(event => event is not :key(:enter | :char('q'), _))
  for row in 0..24 {
    events.extend([
      at_row(row, :scroll_up),
      at_row(row, :scroll_down),
      at_row(row, :press(:left)),
      at_row(row, :release(:left)),
    ])
  }

  session.send_keys("p")
  refused = render(edit session, edit state, fixtures.sale("2027-03-09T00:00:00Z").now)
  expect refused.text().contains("Not printed")
  for event in events {
    session.send_event(event)
    expect render(edit session, edit state).runs() == refused.runs() and not session.has_quit()
  }

  session.send_keys("q")
  _ = render(edit session, edit state)
  expect session.has_quit() and state.picker.lock is some(:too_late(_)) and state.outcome is none
}

test "limits are listed under the fields, and one that's refused stays on its line" {
  expect screen_after("8lnights 2\rlhome lands by 7 Mar 9:00\r").trim_end() == """
    Trip 1 From: (ORD)            2 To: (LHR)
    Out  3 Day: 2 options         4 Via: 2 options   5 Flights: 3 options
    Home 6 Day: 2 options         7 Via: (nonstop)   8 Flights: 2 options
    Limits: nights 2
    Flights home ─────────────────────────────────────────── Lowest round-trip price
      K4     LHR Sun 07 Mar 2027 12:40 > ORD Sun 07 Mar 2027 15:25         1,700.00
      K5     LHR Mon 08 Mar 2027 12:40 > ORD Mon 08 Mar 2027 15:25         1,700.00
    Cheapest trip with this option ──────────────────────── 2 nights, total 1,700.00
    Out: Chicago to London, nonstop, 7h50                                   Y 900.00
      K3     ORD Fri 05 Mar 2027 18:10 > LHR Sat 06 Mar 2027 08:00 +1
    Home: London to Chicago, nonstop, 8h45                                  Y 800.00
      K5     LHR Mon 08 Mar 2027 12:40 > ORD Mon 08 Mar 2027 15:25




    Limit: home lands by 7 Mar 9:00
    No trip fits that limit.
    """
}

test "Backspace corrects a line, and its complaint goes with the first change" {
  expect screen_after("lnights 2x\r")
    .contains("That isn't a limit. Example: home lands by 22 Apr 18:00, or nights 5-8")
  expect screen_after("lnights 2x\r\x7f") == screen_after("lnights 2")
  expect screen_after("lnights 2x\r\x7f\r") == screen_after("lnights 2\r")
}

test "Esc, an empty line and a line that changes nothing all just close it" {
  keys = each("lnights 3\x1b", "l\r", "l  \r", "lhome any\r", "lNIGHTS 2-2\r")
  expect screen_after("8lnights 2\r{keys}") == screen_after("8lnights 2\r")
}

test "while a limit is typed, no key or click reaches the options, and afterward they do" {
  var state = with_hubs(each(30, 4)), session = ui.Session.new((80, 24))
  session.send_keys("1\r4{"\x1b[B".repeat(each(0, 9, 20))}")
  before = render(edit session, edit state)
  session.send_keys("l")
  opened = render(edit session, edit state)
  session.send_keys("\t{up}\x1b[B\x1b[5~\x1b[6~\x1b[H\x1b[F{left}{right}")
  for row in 0..24 {
    for act in [tui.MouseAction.scroll_up, :scroll_down, :press(:left), :release(:left)] {
      session.send_event(at_row(row, act))
    }
  }

  session.send_keys("pqrsul18")
  typed = render(edit session, edit state)
  expect typed.runs()[..22] == opened.runs()[..22] and not session.has_quit()
  expect typed.text().lines()[22].trim_end() == "Limit: pqrsul18"

  session.send_keys("\x1b")
  expect ui.highlighted_text(render(edit session, edit state)) == ui.highlighted_text(before)
  session.send_keys("\x1b[H")
  _ = render(edit session, edit state)
  expect state.picker.cursor() == 0
}

test "all the limits that can be set together fit at 80 by 24, with an option and the whole trip" {
  var state = with_two_stops(), session = ui.Session.new((80, 24)), shown = List<Text>()
  for start in ["out leaves", "out lands", "home leaves", "home lands"] {
    for (typed, in_words) in [
      ("from 1 Mar 0:00", "from Mon 01 Mar 2027 00:00"),
      ("from 0:00", "from 00:00"),
      ("by 31 Mar 23:59", "by Wed 31 Mar 2027 23:59"),
      ("by 23:59", "by 23:59"),
    ] {
      session.send_keys("l{start} {typed}\r")
      shown.push("{start} {in_words}")
    }
  }

  is_marked = each(false, true)
  if is_marked { session.send_keys("m") }
  session.send_keys("lnights 1-{Int.max_value()}\r{each("", "lx\r")}")
  mark = if is_marked { " Marked: BOS to SFO, Fri 05 Mar 2027, 4 nights, 60,000.00" } else { "" }
  screen = render(edit session, edit state).text()
  expect fixtures.single_spaced(screen)
    .contains("Limits: {shown.join("; ")}; nights 1-{Int.max_value()}{mark} Flying from")
  expect screen.contains("BOS Boston") and screen.contains("KE1006") and not screen.contains("…")
}

test "the mark goes between the limits and the options, and moves nothing but the list" {
  before = screen_after("8lnights 3\r").lines().map(line => "{line}")
  after = screen_after("8lnights 3\rm").lines().map(line => "{line}")
  expect after[4].trim_end() == "Marked: ORD to LHR, Thu 04 Mar 2027, 3 nights, 550.00"
  expect after[..4] == before[..4] and after[5..7] == before[4..6] and after[8..] == before[8..]
}

test "an option on the list's last row stays in sight when the mark takes a row" {
  var state = with_hubs(30), session = ui.Session.new((80, 24))
  session.send_keys("1\r4{"\x1b[B".repeat(each(10, 29))}")
  before = ui.highlighted_text(render(edit session, edit state))
  session.send_keys("m")
  expect ui.highlighted_text(render(edit session, edit state)) == before
}
