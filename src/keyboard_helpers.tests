// Typing into the real program on a simulated machine, and reading what it shows and prints.
import extra/tui
import server/scenarios { HostProcess, wait }
import ./fixtures { single_spaced }

// Types the keys, and returns the screen's lines a moment later.
pub fn screen_after(app: HostProcess, keys: Str) -> List<Text> {
  app.type_text(keys)
  wait(200ms)
  var pane = tui.Pane.new(80, 24, 0)
  _ = pane.push(app.terminal_output().bytes)
  pane.frame(0).text().lines().map(line => "{line}")
}

// The same, without the rules and the spaces that line up columns.
pub fn press(app: HostProcess, keys: Str) -> List<Text> {
  screen_after(app, keys).map(line => single_spaced(line.replace("─", "")))
}

// The flights, fares and total that these last keys print.
pub fn printed_after(app: HostProcess, keys: Str) -> List<Text> {
  app.type_text(keys)
  expect app.wait_for_exit(1s) == 0
  lines = app.stdout().lines().map(line => single_spaced(line))
  lines.filter(line => line.contains(">") or line.ends_with(".00"))
}

// The keys that choose an option, by its field's key and its row from 0.
pub fn choose(field: Int, row: Int) -> Text { "{field}\x1b[H{"\x1b[B".repeat(row)}\r" }

// What a terminal sends for a click on this line of the screen, from 0.
pub fn click(line: Int) -> Text { "\x1b[<0;10;{line + 1}M\x1b[<0;10;{line + 1}m" }
