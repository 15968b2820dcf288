// Types into the built program, PROGRAM, on a terminal of its own, and checks what it draws.
//
// It draws the largest town there can be, and runs the whole fleet through the heaviest storm.
import exec
import file_details
import io
import net
import settings
import tasks
import extra/tui

// Plays the program's output on `screen`, which is a terminal emulator, until that shows `text`.
fn wait_for(terminal: net.Conn, edit screen: tui.Pane, text: Str) {
  while not screen.frame(0).text().contains(text) {
    output = tasks.limit_waits(30s, () => terminal.next()) catch _ { none }
    _ = screen.push(output else panic("it didn't show {text}, but {screen.frame(0).text()}"))
  }
}

const up = "\x1b[A"
const down = "\x1b[B"
const right = "\x1b[C"
const left = "\x1b[D"

// Keys that take the pen over every street, from the northwest corner and back to it.
fn sweep() -> Text {
  row = right.repeat(16) + left.repeat(16) + down
  " " + row.repeat(13) + up.repeat(12) + " "
}

// Runs the program on big.json. Each step types some keys, and waits for some text.
fn play(steps: [(Text, Text)]) {
  program = settings.program("PROGRAM") else panic("PROGRAM isn't set")
  options = exec.Start {
    input: :terminal,
    output: :terminal,
    rows: 24,
    columns: 80,
    input_permit: exec.any_input(),
  }

  :started(child) = exec.start("{program} big.json", options) else panic("it didn't start")
  terminal = Exec.stream(child, :input) else panic("it has no terminal")
  var screen = tui.Pane.new(80, 24, 0)
  wait_for(terminal, edit screen, "Evening")
  for (keys, text) in steps {
    terminal.add(keys.bytes)
    wait_for(terminal, edit screen, text)
  }

  terminal.add("q".bytes)

  // Read to the end, since it can't end while the terminal's buffer is full.
  while tasks.limit_waits(10s, () => terminal.next()) is not none {}
  if not exec.wait_for_end(child) is :exited(0) { panic("it didn't end cleanly") }
}

fn mode_of(path: Path) -> Int? { file_details.metadata(path, follow: true)?.mode }

fn main() {
  play([
    ("N" + left.repeat(8) + up.repeat(6), "Alder St at 1st Ave"),
    ("A" + sweep() + right + "m", "⌂0 main"),
    ("+".repeat(9) + left + sweep() + right, "⌂9 main"),
    ("\t" + (up.repeat(20) + right).repeat(10), "100.0 cm expected"),
    ("\t+++" + (left.repeat(24) + "A" + up).repeat(6), "2 A 21:00"),
    ("w", "Saved the plan in big.json"),
  ])

  // The fake disk can't show that a new file gets the usual permissions.
  io.save("usual.txt", "")
  if mode_of("big.json") != mode_of("usual.txt") { panic("its file has unusual permissions") }

  // A second run starts from the saved plan, and the clock moves by itself.
  play([("\r", "21:1"), ("e", "of 990 homes can reach")])

  // Every street gets a timed order, and the clock is wound through the whole night and back.
  play([
    ("]" + left.repeat(8) + up.repeat(6) + "1" + sweep() + "]".repeat(39), "Morning report"),
    ("[".repeat(40), "21:00 paused"),
    ("w", "Saved the plan in big.json"),
  ])

  play([
    ("t", "110 timed orders"),
    ("tet" + down.repeat(110) + right.repeat(40), "06:45 Grove St, 8th-9th to priority 1"),
    ("w", "Saved the plan in big.json"),
  ])

  // Every hour of the forecast is corrected at 06:45, and the next run has the new storm.
  play([("e[\t" + "9".repeat(10), "of 90.0 cm fell"), ("w", "Saved the plan in big.json")])

  play([("\t", "90.0 cm expected"), ("t", "110 timed orders")])

  // At 06:45 the first hour is corrected, and every street goes to a district that has no plow.
  play([
    ("e[\t00", "worked out again from 21:00"),
    (
      "\t\t" + left.repeat(8) + up.repeat(6) + right + "C" + left + sweep(),
      "C has streets but no plow.",
    ),
    ("r", "C has streets but no plow from 06:45."),
    ("w", "Saved the plan in big.json"),
  ])
}
