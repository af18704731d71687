// Keeps the keys that are typed during the start, and gives them to the screen once it's open.
import cores
import screen_io { ScreenIo }
import system
import tasks
import unix
import ./picker { Picker }

// Runs `start`, and then `show` with the picker that it made. Returns none if it made none.
//
// One stretch of raw mode has to cover both, or the terminal would change the keys that are typed
// between them. `show` has to make its Replay the ScreenIo, inside the `with` of the real screen.
pub fn start_then_show<R, E: Copy>(
  start: concurrent fn() -> Picker? fails E,
  show: fn(take Picker, Replay) -> R fails E,
) -> R? fails E {
  in_raw_mode(() => {
    keep_during(() => Started.put(start()))
    some(show(try Started.take_out(), Replay {}))
  })
}

// Carries the picker from the thread that makes it to the main one.
type Handoff { picker: Picker? = none }

locked port Started = Handoff { put, take_out }
default Started = Handoff {}

fn Handoff.put(edit self, take made: Picker?) { @picker = made }
fn Handoff.take_out(edit self) -> Picker? { @picker.take() }

// It's closed once the start is over.
type Keys { bytes: List<u8> = [], closed: Bool = false }

locked port Kept = Keys { add, take_first, close, is_closed }
default Kept = Keys {}

const closing = tasks.Notify.new()

fn Keys.add(edit self, key: u8) { @bytes.push(key) }

fn Keys.take_first(edit self, count: Size) -> List<u8> {
  rest = @bytes.split_off(min(count, @bytes.size))
  replace(edit @bytes, rest)
}

fn Keys.close(edit self) {
  @closed = true
  closing.wake_all()
}

fn Keys.is_closed(self) -> Bool { @closed }

// A screen whose input begins with the keys that were kept. It leaves the rest to the one around
// it.
pub type Replay {}

pub Replay is ScreenIo {
  forward size, palette, is_full_screen, hold, release, draw, write, wait_for_resize, suspend

  fn read(self, max_bytes: Size) -> ScreenIo.read {
    keys = Kept.take_first(max_bytes)
    if keys.is_empty() { ScreenIo.read(max_bytes) } else { :bytes(keys) }
  }
}

// Runs `f` with the terminal, if there is one, passing on each key as it's typed. In line mode, as
// a shell leaves it, a terminal changes Enter, and acts on Backspace and other keys itself.
fn in_raw_mode<R, E>(f: fn() -> R fails E) -> R fails E {
  if not Terminal.is_terminal(:input) { return f() }
  :done(before) = Terminal.set_input_mode(:raw) else return f()
  result = f() catch e {
    _ = Terminal.set_input_mode(before)
    fail e
  }

  _ = Terminal.set_input_mode(before)
  result
}

const chunk_size = 4096  // as much as a terminal holds

// Runs `f` on another thread, and keeps the keys that are typed before it ends. The start would
// take a quarter longer in `cores.compute`.
//
// The keys have to be read on core 0, which is the main thread. That's the one that the system
// stops first, so any other would run on after asking to stop, and take the terminal back from the
// shell.
fn keep_during<E: Copy>(f: concurrent fn() fails E) fails E {
  if not Terminal.is_terminal(:input) { return f() }
  keep(waiting_keys(time_to_read))
  cores.each(2, core => if core == 0 {
    keep_until_closed()
  } else {
    f()
    Kept.close()
  })
}

// A simulated terminal takes a moment to give even the keys that it already has.
const time_to_read = 20ms

// Keys that are already waiting may have been typed in line mode, where Enter becomes a line feed.
// A carriage return shows that line mode had ended by then.
//
// With a `wait` of 0s, this relies on a read returning the keys that are waiting before it can be
// canceled. Stet doesn't promise that, so test/stopping.py checks it, with keys right behind `fg`.
fn waiting_keys(wait: Duration) -> List<u8> {
  answer = tasks.cancel_when(() => Stdin.read(chunk_size), () => { _ = tasks.sleep(wait) })
  :ok(keys) = answer else return []
  end = keys.find_or_end('\r')
  concat([keys[..end].replace("\n", "\r"), keys[end..]])
}

fn keep_until_closed() {
  tasks.cancel_when(
    () => while Stdin.read(chunk_size) is :ok(keys) { keep(keys) },
    () => { _ = closing.wait_until(() => Kept.is_closed()) },
  )
}

const ctrl_c = 3
const ctrl_z = 26

// Ctrl-C and Ctrl-Z are just keys in raw mode, but they mustn't wait for a long start.
fn keep(keys: [u8]) {
  for key in keys {
    if key == ctrl_c {
      Signals.exit_with_signal(:int)
      tasks.quit(130)
    } else if key == ctrl_z {
      _ = Terminal.set_input_mode(:stopped)  // This returns once the shell has resumed it.
      _ = Terminal.set_input_mode(:raw)

      // The rest of `keys` were meant for the shell, so they're dropped, as they are on the screen.
      // Any new ones were typed in line mode, and waiting for more could take Ctrl-J for Enter.
      return keep(waiting_keys(0s))
    } else {
      Kept.add(key)
    }
  }
}
