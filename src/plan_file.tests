// Most of these run the real main. Where two runs share the file, each has a terminal of its own.
import file_details
import random
import sim
import system { FakeDisk }
import extra/tui
import server/scenarios {
  HostProcess, becomes_true, read_file, remove_file, run_command, start_command, write_file,
}
import ./main
import ./sample
import ./screen { Screen, ctrl_c, escape, hours_on, left, right, to_hour_from, to_plow_3 }
import ./sketch

const question = "The file has changed. Overwrite it?"

fn shows(run: HostProcess, text: Str) -> Bool {
  var pane = tui.Pane.new(80, 24, 0)
  _ = pane.push(run.terminal_output().bytes)
  pane.frame(0).text().contains(text)
}

fn open_terminal() -> HostProcess {
  run = start_command("", has_terminal: true)
  expect becomes_true(1s, () => shows(run, "Evening"))
  run
}

// Types the keys, and gives the program time to deal with them.
fn press(run: HostProcess, keys: Str) {
  run.type_text(keys)
  scenarios.wait(1s)
}

fn has_saved(run: HostProcess) -> Bool { shows(run, "Saved the plan") and not shows(run, question) }

fn all_files() -> Map<Text, List<u8>> { scenarios.main_host().edit_disk(disk => disk.files) }

fn plan_in_file() -> Plan {
  json.decode_strict<Plan>(read_file("town.json") else panic("there's no file"))
}

// The first hour's snow in millimeters, and the number of plows.
fn figures_in_file() -> (Int, Int) {
  saved = plan_in_file()
  (saved.storm.rates[0], saved.roster.crews.size)
}

// A whole run, which these keys have to end.
fn run_typing(keys: Str) {
  run = open_terminal()
  press(run, keys)
  expect run.exit_code() == 0
}

// Checks that a file with this text is refused and left alone, and returns what was printed.
fn refusal_of(text: Str) -> Text {
  write_file("town.json", text)
  before = all_files()
  ended = run_command("", input: "wq", has_terminal: true)
  expect ended.exit_code == 1 and all_files() == before
  ended.stderr
}

// The sample's file, with this text in place of its timed orders.
fn sample_file_with(member: Str) -> Text {
  (before, some(after)) =
    json.encode(sample.plan()).cut_text(`,"timed_orders":[]`) else panic("it has no timed orders")
  before + member + after
}

test "any plan reads back as it was saved" (seed: u32) {
  var rng = random.new(seed), made = sketch.random_plan(edit rng)
  sketch.add_random_orders(edit made, edit rng, each(0, 30))
  expect json.decode_strict<Plan>(json.encode(made)) == made and made.flaw() is none
}

test "a file from before there were timed orders opens with none"
    with Fs, Disk, FileInfo, FileControl = FakeDisk.new() {
  run_as_written()
  Fs.files["town.json"] = sample_file_with("").into_bytes()
  expect open("town.json").1 == sample.plan()
}

test "a file that isn't a plan is refused, and left alone" with scenarios {
  text = each("shopping list", `{"name":"Ann"}`, `{"orders":{"crews":[{"start":9999}]}}`)
  scenarios.run(main.main, autostart: false, () => {
    expect refusal_of(text).contains("doesn't hold a plan")
  })
}

test "a file with a timed order that couldn't have been given is refused, and left alone"
    with scenarios {
  (second, reason) = each(
    (`{"time":9,"order":{"street_priority":[0,1]}}`, "isn't there"),
    (`{"time":9,"order":{"street_district":[0,"b"]}}`, "isn't there"),
    (`{"time":9,"order":{"plow_district":[3,"b"]}}`, "isn't there"),
    (`{"time":9,"order":{"plow_start":[3,0]}}`, "isn't there"),
    (`{"time":-1,"order":{"plow_start":[2,0]}}`, "timed_orders[1].time"),
    (`{"time":2400,"order":{"plow_start":[2,0]}}`, "timed_orders[1].time"),
    (`{"time":2399,"order":{"plow_district":[2,"c"]}}`, "at the same time"),
  )

  first = `{"time":2399,"order":{"plow_district":[2,"b"]}}`
  scenarios.run(main.main, autostart: false, () => {
    refusal = refusal_of(sample_file_with(",\"timed_orders\":[{first},{second}]"))
    expect refusal.contains("doesn't hold a plan") and refusal.contains(reason)
  })
}

test "w saves the plan, and the next run starts from it" with scenarios {
  scenarios.run(main.main, autostart: false, () => {
    run = open_terminal()
    press(run, "Nw")
    expect has_saved(run) and plan_in_file().town.streets.all(slot => slot is none)
    press(run, "q")
    expect run.exit_code() == 0

    run_typing(right + "sqy")
    expect plan_in_file().town.streets.count(slot => slot is not none) == 1
  })
}

test "a timed order is an unsaved change, and once it's saved the next run repeats the night"
    with scenarios {
  scenarios.run(main.main, autostart: false, () => {
    run_typing(hours_on(8) + to_plow_3 + "Bqy")
    next = open_terminal()
    press(next, "e")
    expect shows(next, " 32 homes cut off") and shows(next, "all 138.56  148.80")
  })
}

test "a correction is an unsaved change, and once it's saved the next run repeats the night"
    with scenarios {
  scenarios.run(main.main, autostart: false, () => {
    run_typing(hours_on(5) + to_hour_from(5) + "32qy")
    var corrected = sample.plan()
    (corrected.storm.rates[8], corrected.storm.rates[9]) = (30, 20)
    expect read_file("town.json") == json.encode(corrected)

    next = open_terminal()
    press(next, "e")
    for text in [" 98 homes cut off", "Bus: 8 lanes", "19,550 kg"] { expect shows(next, text) }
  })
}

test "quitting asks about unsaved changes, and n saves nothing" with scenarios {
  scenarios.run(main.main, autostart: false, () => {
    (before, run) = (all_files(), open_terminal())
    press(run, "Nq")
    expect shows(run, "before you quit")
    press(run, escape)
    press(run, "qn")
    expect run.exit_code() == 0 and all_files() == before
  })
}

test "a save that fails doesn't quit" with scenarios {
  scenarios.run(main.main, autostart: false, () => {
    run = open_terminal()
    scenarios.set_disk_fault(:full)
    press(run, "Nqy")
    expect shows(run, "Not saved")
    press(run, ctrl_c)
    expect run.exit_code() == 130
  })
}

test "a save that fails says why, however long the file's name"
    with Fs, Disk, FileInfo, FileControl = FakeDisk.new() {
  Fs.free_bytes = 0
  var screen = Screen(), file = open("./{"x".repeat(each(1, 40, 70, 200))}.json").0
  screen.press_with_file("w", edit file)
  expect screen.shows("Not saved") and screen.shows("full")
}

test "a save doesn't read a pipe, which could take forever"
    with Fs, Disk, FileInfo, FileControl = FakeDisk.new() {
  var screen = Screen(), file = open("town.json").0
  reads = Fs.read.calls.size
  file_details.make_pipe("town.json", 0o644)
  key = each("w", "o")
  if key == "o" { screen.app.dialog = :changed_file(is_quitting: false) }
  screen.press_with_file(key, edit file)
  expect screen.shows("Not saved") and screen.shows("pipe")
  expect Fs.read.calls.size == reads
}

test "a save asks before it replaces what another terminal saved" with scenarios {
  scenarios.run(main.main, autostart: false, () => {
    write_file("town.json", json.encode(sample.plan()))
    (first, second) = (open_terminal(), open_terminal())
    press(first, "\t9w")
    press(second, "\t\t+w")
    expect shows(second, question)
    press(second, escape)
    expect not shows(second, question) and figures_in_file() == (90, 3)

    press(second, "q")
    expect shows(second, "before you quit")
    press(second, "y")
    expect shows(second, question)
    press(second, escape)
    expect figures_in_file() == (90, 3)

    press(second, "wo")
    expect has_saved(second) and figures_in_file() == (5, 4)
    press(second, "w")
    expect has_saved(second)
    press(first, "w")
    expect shows(first, question) and figures_in_file() == (5, 4)
  })
}

test "a file that has appeared is asked about, and a deleted one is written again" with scenarios {
  scenarios.run(main.main, autostart: false, () => {
    (first, second) = (open_terminal(), open_terminal())
    press(first, "w")
    press(second, "w")
    expect has_saved(first) and shows(second, question)
    press(second, escape)

    remove_file("town.json")
    either = if each(true, false) { first } else { second }
    press(either, "w")
    expect has_saved(either) and figures_in_file() == (5, 3)
  })
}

test "whoever changes the file, a run replaces unasked just what it last read or wrote" (seed: u32)
    with scenarios {
  scenarios.run(main.main, autostart: false, () => {
    var rng = random.new(seed), plans = [sample.plan(), sample.plan()]

    // The second has the same plan in other bytes.
    others: List<Text> = [json.encode(sample.plan()), json.encode(sample.plan()) + "\n", "", "milk"]
    if rng.chance(0.7) { write_file("town.json", others[rng.below(2)]) }
    var known = [read_file("town.json"), read_file("town.json")]
    runs = [open_terminal(), open_terminal()]
    for run in runs { press(run, "\t") }

    for _ in 0..8 {
      if rng.chance(0.2) { write_file("town.json", others[rng.below(others.size)]) }
      if rng.chance(0.15) and read_file("town.json") is not none { remove_file("town.json") }
      (who, centimeters, before) = (rng.below(2), rng.below(3), read_file("town.json"))
      plans[who].storm.rates[0] = 10 * centimeters
      press(runs[who], "{centimeters}{left}w")

      is_foreign = before is not none and before != known[who]
      expect shows(runs[who], question) == is_foreign
      if is_foreign {
        answer = ["o", "o", "o", escape, "y", "w", "q", "O", "\r", "7"][rng.below(10)]
        press(runs[who], answer)
        if answer != "o" {
          expect read_file("town.json") == before and not shows(runs[who], question)
          continue
        }
      }

      known[who] = json.encode(plans[who])
      expect has_saved(runs[who]) and read_file("town.json") == known[who]
    }
  })
}

// Stops one run before a file operation of its save, while another starts, adds a plow and saves.
// Returns both, unless the save has no such operation. A run that had already started would be
// stopped too.
fn save_at_once(operation: Int, stop: Duration) -> (HostProcess, HostProcess)? {
  first = open_terminal()
  (_, second) = sim.pause_at_file_operation(
    operation,
    1m,
    () => {
      press(first, "\t9w")
      scenarios.wait(stop)
    },
    _ => {
      run = open_terminal()
      run.type_text("\t\t+w")
      scenarios.wait(stop - 1s)
      run
    },
  )

  scenarios.wait(1s)
  (first, try second)
}

test "of two saves at the same moment, none that's said to be saved is lost" with scenarios {
  scenarios.run(main.main, autostart: false, () => {
    if each(true, false) { write_file("town.json", json.encode(sample.plan())) }
    operation = each(1..=30)
    (first, second) = save_at_once(operation, each(2s, 8s)) else return
    expect operation < 30  // So no operation was left out.

    // Both are saved only if the second run read what the first wrote.
    expect has_saved(first) or has_saved(second)
    for run in [first, second] { expect has_saved(run) or shows(run, question) }
    expect figures_in_file()
      == (if has_saved(first) { 90 } else { 5 }, if has_saved(second) { 4 } else { 3 })
  })
}

test "saving on the way out asks too, and quits only once the plan is saved" with scenarios {
  scenarios.run(main.main, autostart: false, () => {
    run = open_terminal()
    write_file("town.json", "milk")
    press(run, "\t9qy")
    scenarios.set_disk_fault(:full)
    press(run, "o")
    expect shows(run, "Not saved") and read_file("town.json") == "milk"
    scenarios.set_disk_fault(:ok)
    press(run, "qy")
    expect shows(run, question) and run.exit_code() is none
    press(run, "o")
    expect run.exit_code() == 0 and figures_in_file() == (90, 3)
  })
}

test "a plan whose file has been overwritten is unsaved, once w has found that out" with scenarios {
  scenarios.run(main.main, autostart: false, () => {
    run = open_terminal()
    press(run, "\t9w")
    write_file("town.json", "milk")
    press(run, "w")
    press(run, escape)
    press(run, "q")
    expect shows(run, "before you quit")
  })
}

test "the question can be answered in a terminal that's too small, where w does nothing"
    with scenarios {
  scenarios.run(main.main, autostart: false, () => {
    run = open_terminal()
    press(run, "\t9")
    run.resize(70, 20)
    scenarios.wait(1s)
    press(run, "w")
    expect read_file("town.json") is none

    write_file("town.json", "milk")
    press(run, "qy")
    expect shows(run, question)
    (key, code) = each(("o", 0), (ctrl_c, 130))
    press(run, key)
    expect run.exit_code() == code and (read_file("town.json") == "milk") == (key != "o")
  })
}
