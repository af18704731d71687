// These tests run the real main on a fake terminal. Time is simulated, so waiting takes no time.
import sockets { FakeSignals }
import system { FakeDisk, FakeEnv, FakeLog, FakeStdin, FakeStdout }
import unix { FakeTerminal }
import ./fixtures
import ./search

const sample = embed "../sample/"

fn disk_with_sample() -> FakeDisk {
  var disk = FakeDisk.new()
  for (name, bytes) in sample { disk.files["sample/{name}"] = bytes }
  disk
}

with Env = FakeEnv {
  vars: Map(),
  arguments: ["sample", "--now", "2027-03-01T12:00:00Z", "--days", "28"],
},
  Fs, Disk = disk_with_sample(),
  Log = FakeLog.new(),
  Signals = FakeSignals.new(),
  Stdin = FakeStdin { input: [], stays_open: true },
  Stdout, Console = FakeStdout.new(),
  Terminal = FakeTerminal.new()

test "q quits, and the terminal is put back" {
  // If the q were lost, the program would rightly keep running.
  run_as_written()
  Stdin.after(2s, "q")
  expect main() == 0 and Terminal.mode is :normal
  expect Stdout.out.contains("Boston") and not Stdout.out.contains("Round trip from")
}

test "p prints the trip on show, even if the output is piped" {
  run_as_written()
  Terminal.has_piped_output = true

  // From Boston to London, and home on the last day.
  Stdin.after(1s, "\x1b[H\x1b[B\r2\x1b[H\x1b[B\x1b[B\x1b[B\r6\x1b[F\rp")
  expect main() == 0 and Terminal.mode is :normal
  expect Stdout.out.ends_with("""
    Round trip from BOS Boston to LHR London, 3 nights
    All dates and times are local.

    Out: Boston to London, nonstop, 6h30
      KE10   BOS Thu 25 Mar 2027 21:30 > LHR Fri 26 Mar 2027 08:00 +1

    Home: London to Boston, nonstop, 7h30
      KE11   LHR Mon 29 Mar 2027 11:00 > BOS Mon 29 Mar 2027 13:30

    Fares
      Out: SAVER                           289.00
        stay at least 3 nights
        stay at most 30 nights
        stay over a Saturday night
        book 14 days ahead
        one stop at most
        certain connecting airports only
        fly on Mon, Tue, Wed, Thu
        SAVER both ways
      Home: SAVER                          289.00
        stay at least 3 nights
        stay at most 30 nights
        stay over a Saturday night
        book 14 days ahead
        one stop at most
        certain connecting airports only
        fly on Mon, Tue, Wed, Thu
        SAVER both ways
      Total                                578.00

    """)
}

test "Ctrl-C isn't a success" {
  run_as_written()
  Stdin.after(1s, "\x03")
  expect main() == 130
}

test "the terminal is put back after SIGTERM" {
  run_as_written()  // If the signal were lost, the program would rightly keep running.
  Signals.after(1s, :term)
  _ = main()
  expect Terminal.mode is :normal and Signals.exit_signal == :term
}

test "it says so if there's no terminal" {
  Terminal.attached = false
  expect main() == 1 and Log.lines.any(line => line.contains("can't use the terminal"))
}

test "it says which file is missing" {
  _ = Fs.files.swap_remove("sample/airports.csv")
  expect main() == 1
  expect Log.lines == [`roundtrip: "sample/airports.csv": no such file or folder`]
}

test "it says where a mistake is" {
  Fs.files["sample/airports.csv"] = "code,town".bytes
  expect main() == 1
  expect Log.lines == ["roundtrip: airports.csv, line 1: unknown column 'town'"]
}

test "it gives the line of a byte that isn't UTF-8" {
  lines = Fs.files["sample/airports.csv"].utf8_lossy().lines().first_items(3).join("\n")
  Fs.files["sample/airports.csv"] =
    concat([lines, "\nZRH,Z", [0xfc], "rich,Europe/Zurich,40,240\n"])
  expect main() == 1
  expect Log.lines == ["roundtrip: airports.csv, line 4: it isn't UTF-8 text"]
}

test "wherever the first bad byte is, its file and line are given" (
  row: u8,
  column: u8,
  low_bits: u8,
  is_crlf: Bool,
) {
  name = each("airports.csv", "flights.csv", "fares.csv")
  lines = Fs.files["sample/{name}"].utf8_lossy().lines().map(line => "{line}")
  bad_row = row % lines.size
  var contents = List<u8>()
  for at, line in lines {
    // Each line from that one on has a bad byte, and each starts with a good letter of two bytes.
    cut = column % (line.size + 1)
    bad: List<u8> = if at >= bad_row { [0x80 | low_bits] } else { [] }
    contents.append(concat([
      "ü",
      line[..cut],
      bad,
      line[cut..],
      if is_crlf { "\r\n" } else { "\n" },
    ]))
  }

  Fs.files["sample/{name}"] = contents
  expect main() == 1
  expect Log.lines == ["roundtrip: {name}, line {bad_row + 1}: it isn't UTF-8 text"]
}

test "a city's name can be any UTF-8" {
  run_as_written()
  Fs.files["sample/airports.csv"].extend("ZRH,Zürich,Europe/Zurich,40,240\n")
  Stdin.after(1s, "q")
  expect main() == 0
}

test "a booking time that's out of range is refused" {
  Env.arguments = ["sample", "--now", "9999-12-31T00:00:00Z"]
  expect main() == 2 and Log.lines.any(line => line.contains("must be in the years 1970 to 9000"))
}

test "every route of the sample airline has a round trip" {
  airline = load.from_folder("sample", fixtures.sale(days: 21))
  expect airline.markets.size == 32
  expect airline.markets.all(market => not search.offers_for([market], []).is_empty())
}

test "it says so if nothing is on sale" {
  Env.arguments = ["sample", "--days", "0", "--now", "2027-03-02T04:59:00Z"]
  expect main() == 1 and Log.lines == ["roundtrip: no round trip is on sale in the next 0 days"]
}

test "flights are offered 365 days ahead, unless --days says otherwise" {
  run_as_written()
  (home_date, exit_code) = each(("2028-02-29", 0), ("2028-03-01", 1))
  Env.arguments = ["sample", "--now", "2027-03-01T12:00:00Z"]
  Fs.files["sample/flights.csv"] = """
    flight,from,to,departs,minutes,weekdays,first_date,last_date
    K1,BOS,ORD,08:00,150,,2027-03-02,2027-03-02
    K2,ORD,BOS,18:00,150,,{home_date},{home_date}
    """.bytes
  Stdin.after(1s, "q")
  expect main() == exit_code
}
