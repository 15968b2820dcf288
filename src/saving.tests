// Two runs of the real main share one file, each on a terminal of its own.
import json
import random
import sim
import extra/tui
import server/scenarios {
  HostProcess, becomes_true, read_file, remove_file, start_command, write_file,
}
import ./main
import ./plan { Plan }
import ./sample
import ./screen { ctrl_c, escape, left }

const question = "The file has changed. Overwrite it?"

fn shows(run: HostProcess, text: Str) -> Bool {
  var pane = tui.Pane.new(80, 24, 0)
  _ = pane.push(run.terminal_output().bytes)
  pane.frame(0).text().contains(text)
}

fn open_terminal() -> HostProcess {
  run = start_command("", has_terminal: true)
  expect becomes_true(1s, () => shows(run, "Evening"))
  run
}

// Types the keys, and gives the program time to deal with them.
fn press(run: HostProcess, keys: Str) {
  run.type_text(keys)
  scenarios.wait(1s)
}

fn has_saved(run: HostProcess) -> Bool { shows(run, "Saved the plan") and not shows(run, question) }

// The first hour's snow in millimeters, and the number of plows.
fn figures_in_file() -> (Int, Int) {
  saved = json.decode_strict<Plan>(read_file("town.json") else panic("there's no file"))
  (saved.storm.rates[0], saved.roster.crews.size)
}

test "a save asks before it replaces what another terminal saved" with scenarios {
  scenarios.run(main.main, autostart: false, () => {
    write_file("town.json", json.encode(sample.plan()))
    (first, second) = (open_terminal(), open_terminal())
    press(first, "\t9w")
    press(second, "\t\t+w")
    expect shows(second, question)
    press(second, escape)
    expect not shows(second, question) and figures_in_file() == (90, 3)

    press(second, "q")
    expect shows(second, "before you quit")
    press(second, "y")
    expect shows(second, question)
    press(second, escape)
    expect figures_in_file() == (90, 3)

    press(second, "wo")
    expect has_saved(second) and figures_in_file() == (5, 4)
    press(second, "w")
    expect has_saved(second)
    press(first, "w")
    expect shows(first, question) and figures_in_file() == (5, 4)
  })
}

test "a file that has appeared is asked about, and a deleted one is written again" with scenarios {
  scenarios.run(main.main, autostart: false, () => {
    (first, second) = (open_terminal(), open_terminal())
    press(first, "w")
    press(second, "w")
    expect has_saved(first) and shows(second, question)
    press(second, escape)

    remove_file("town.json")
    either = if each(true, false) { first } else { second }
    press(either, "w")
    expect has_saved(either) and figures_in_file() == (5, 3)
  })
}

test "whoever changes the file, a run replaces unasked just what it last read or wrote" (seed: u32)
    with scenarios {
  scenarios.run(main.main, autostart: false, () => {
    var rng = random.new(seed), plans = [sample.plan(), sample.plan()]

    // The second has the same plan in other bytes.
    others: List<Text> = [json.encode(sample.plan()), json.encode(sample.plan()) + "\n", "", "milk"]
    if rng.chance(0.7) { write_file("town.json", others[rng.below(2)]) }
    var known = [read_file("town.json"), read_file("town.json")]
    runs = [open_terminal(), open_terminal()]
    for run in runs { press(run, "\t") }

    for _ in 0..8 {
      if rng.chance(0.2) { write_file("town.json", others[rng.below(others.size)]) }
      if rng.chance(0.15) and read_file("town.json") is not none { remove_file("town.json") }
      (who, centimeters, before) = (rng.below(2), rng.below(3), read_file("town.json"))
      plans[who].storm.rates[0] = 10 * centimeters
      press(runs[who], "{centimeters}{left}w")

      is_foreign = before is not none and before != known[who]
      expect shows(runs[who], question) == is_foreign
      if is_foreign {
        answer = ["o", "o", "o", escape, "y", "w", "q", "O", "\r", "7"][rng.below(10)]
        press(runs[who], answer)
        if answer != "o" {
          expect read_file("town.json") == before and not shows(runs[who], question)
          continue
        }
      }

      known[who] = json.encode(plans[who])
      expect has_saved(runs[who]) and read_file("town.json") == known[who]
    }
  })
}

// Stops one run before a file operation of its save, while another starts, adds a plow and saves.
// Returns both, unless the save has no such operation. A run that had already started would be
// stopped too.
fn save_at_once(operation: Int, stop: Duration) -> (HostProcess, HostProcess)? {
  first = open_terminal()
  (_, second) = sim.pause_at_file_operation(
    operation,
    1m,
    () => {
      press(first, "\t9w")
      scenarios.wait(stop)
    },
    _ => {
      run = open_terminal()
      run.type_text("\t\t+w")
      scenarios.wait(stop - 1s)
      run
    },
  )

  scenarios.wait(1s)
  (first, try second)
}

test "of two saves at the same moment, none that's said to be saved is lost" with scenarios {
  scenarios.run(main.main, autostart: false, () => {
    if each(true, false) { write_file("town.json", json.encode(sample.plan())) }
    operation = each(1..=30)
    (first, second) = save_at_once(operation, each(2s, 8s)) else return
    expect operation < 30  // So no operation was left out.

    // Both are saved only if the second run read what the first wrote.
    expect has_saved(first) or has_saved(second)
    for run in [first, second] { expect has_saved(run) or shows(run, question) }
    expect figures_in_file()
      == (if has_saved(first) { 90 } else { 5 }, if has_saved(second) { 4 } else { 3 })
  })
}

test "saving on the way out asks too, and quits only once the plan is saved" with scenarios {
  scenarios.run(main.main, autostart: false, () => {
    run = open_terminal()
    write_file("town.json", "milk")
    press(run, "\t9qy")
    scenarios.set_disk_fault(:full)
    press(run, "o")
    expect shows(run, "Not saved") and read_file("town.json") == "milk"
    scenarios.set_disk_fault(:ok)
    press(run, "qy")
    expect shows(run, question) and run.exit_code() is none
    press(run, "o")
    expect run.exit_code() == 0 and figures_in_file() == (90, 3)
  })
}

test "a plan whose file has been overwritten is unsaved, once w has found that out" with scenarios {
  scenarios.run(main.main, autostart: false, () => {
    run = open_terminal()
    press(run, "\t9w")
    write_file("town.json", "milk")
    press(run, "w")
    press(run, escape)
    press(run, "q")
    expect shows(run, "before you quit")
  })
}

test "the question can be answered in a terminal that's too small, where w does nothing"
    with scenarios {
  scenarios.run(main.main, autostart: false, () => {
    run = open_terminal()
    press(run, "\t9")
    run.resize(70, 20)
    scenarios.wait(1s)
    press(run, "w")
    expect read_file("town.json") is none

    write_file("town.json", "milk")
    press(run, "qy")
    expect shows(run, question)
    (key, code) = each(("o", 0), (ctrl_c, 130))
    press(run, key)
    expect run.exit_code() == code and (read_file("town.json") == "milk") == (key != "o")
  })
}
