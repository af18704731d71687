// Takes the call that README.md begins with, in the real program on a simulated machine.
import server/scenarios { start_command, write_file }
import ./keyboard_helpers { screen_after }
import ./main

const readme: Str = embed "../README.md"
const sample = embed "../sample/"

const home = "\x1b[H"
const end = "\x1b[F"
const down = "\x1b[B"

test "README.md's call gives its screen and its itinerary" with scenarios {
  scenarios.run(main.main, autostart: false, () => {
    for (name, bytes) in sample { write_file("sample/{name}", bytes) }
    arguments = "sample --now 2027-03-01T12:00:00Z --days 28"
    expect readme.contains("tmp/roundtrip {arguments}\n")

    app = start_command(arguments, has_piped_output: true, has_terminal: true)
    keys = "{home}{down}\r2{home}{down.repeat(3)}\rlhome lands by 24 Mar\r8{end}\r5"
    screen = screen_after(app, keys).map(line => line.trim_end()).join("\n")
    app.type_text("p")
    expect app.wait_for_exit(1s) == 0
    expect readme.contains("```\n{screen}\n```")
    expect readme.contains("```\n{app.stdout()}```")
  })
}
