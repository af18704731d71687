// These tests run the real main on a fake terminal. Time is simulated, so waiting takes no time.
import sockets { FakeSignals }
import system { FakeDisk, FakeEnv, FakeLog, FakeStdin, FakeStdout }
import unix { FakeTerminal }
import ./fixtures
import ./search

const sample = embed "../sample/"

fn disk_with_sample() -> FakeDisk {
  var disk = FakeDisk.new()
  for (name, bytes) in sample { disk.files["sample/{name}"] = bytes }
  disk
}

with Env = FakeEnv { vars: Map(), arguments: ["sample"] },
  Fs, Disk = disk_with_sample(),
  Log = FakeLog.new(),
  Signals = FakeSignals.new(),
  Stdin = FakeStdin { input: [], stays_open: true },
  Stdout, Console = FakeStdout.new(),
  Terminal = FakeTerminal.new()

test "q quits, and the terminal is put back" {
  // If the q were lost, the program would rightly keep running.
  run_as_written()
  Stdin.after(2s, "q")
  expect main() == 0 and Terminal.mode is :normal
  expect Stdout.out.contains("Boston")
}

test "Ctrl-C isn't a success" {
  run_as_written()
  Stdin.after(1s, "\x03")
  expect main() == 130
}

test "the terminal is put back after SIGTERM" {
  run_as_written()  // If the signal were lost, the program would rightly keep running.
  Signals.after(1s, :term)
  _ = main()
  expect Terminal.mode is :normal and Signals.exit_signal == :term
}

test "it says so if there's no terminal" {
  Terminal.attached = false
  expect main() == 1 and Log.lines.any(line => line.contains("can't use the terminal"))
}

test "it says which file is missing" {
  _ = Fs.files.swap_remove("sample/airports.csv")
  expect main() == 1
  expect Log.lines == [`roundtrip: "sample/airports.csv": no such file or folder`]
}

test "it says where a mistake is" {
  Fs.files["sample/airports.csv"] = "code,town".bytes
  expect main() == 1
  expect Log.lines == ["roundtrip: airports.csv, line 1: unknown column 'town'"]
}

test "a booking time that's out of range is refused" {
  Env.arguments = ["sample", "--now", "9999-12-31T00:00:00Z"]
  expect main() == 2 and Log.lines.any(line => line.contains("must be in the years 1970 to 9000"))
}

test "every route of the sample airline has a round trip" {
  airline = load.from_folder("sample", fixtures.sale(days: 21))
  expect airline.markets.size == 32
  expect airline.markets.all(market => not search.offers_for([market], []).is_empty())
}
