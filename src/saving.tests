// Two runs of the real main share one file, each on a terminal of its own.
import json
import extra/tui
import server/scenarios {
  HostProcess, becomes_true, read_file, remove_file, start_command, write_file,
}
import ./main
import ./plan { Plan }
import ./sample

const question = "The file has changed. Overwrite it?"
const escape = "\x1b"

fn shows(run: HostProcess, text: Str) -> Bool {
  var pane = tui.Pane.new(80, 24, 0)
  _ = pane.push(run.terminal_output().bytes)
  pane.frame(0).text().contains(text)
}

fn open_terminal() -> HostProcess {
  run = start_command("", has_terminal: true)
  expect becomes_true(1s, () => shows(run, "Evening"))
  run
}

// Types the keys, and gives the program time to deal with them.
fn press(run: HostProcess, keys: Str) {
  run.type_text(keys)
  scenarios.wait(1s)
}

fn has_saved(run: HostProcess) -> Bool { shows(run, "Saved the plan") and not shows(run, question) }

// The first hour's snow in millimeters, and the number of plows.
fn figures_in_file() -> (Int, Int) {
  saved = json.decode_strict<Plan>(read_file("town.json") else panic("there's no file"))
  (saved.storm.rates[0], saved.orders.crews.size)
}

test "a save asks before it replaces what another terminal saved" with scenarios {
  scenarios.run(main.main, autostart: false, () => {
    write_file("town.json", json.encode(sample.plan()))
    (first, second) = (open_terminal(), open_terminal())
    press(first, "\t9w")
    press(second, "\t\t+w")
    expect shows(second, question)
    press(second, escape)
    expect not shows(second, question) and figures_in_file() == (90, 3)

    press(second, "q")
    expect shows(second, "before you quit")
    press(second, "y")
    expect shows(second, question)
    press(second, escape)
    expect figures_in_file() == (90, 3)

    press(second, "wo")
    expect has_saved(second) and figures_in_file() == (5, 4)
    press(second, "w")
    expect has_saved(second)
    press(first, "w")
    expect shows(first, question) and figures_in_file() == (5, 4)
  })
}

test "a file that has appeared is asked about, and a deleted one is written again" with scenarios {
  scenarios.run(main.main, autostart: false, () => {
    (first, second) = (open_terminal(), open_terminal())
    press(first, "w")
    press(second, "w")
    expect has_saved(first) and shows(second, question)
    press(second, escape)

    remove_file("town.json")
    either = if each(true, false) { first } else { second }
    press(either, "w")
    expect has_saved(either) and figures_in_file() == (5, 3)
  })
}
