// These tests run the real main on a fake terminal. Time is simulated, so waiting takes no time.
import file_details
import random
import sockets { FakeSignals }
import system { FakeDisk, FakeEnv, FakeLog, FakeStdin, FakeStdout }
import unix { FakeTerminal }
import ./plan { Plan }
import ./screen { Screen, ctrl_c, escape, hours_on, right, to_hour_from, to_plow_3 }
import ./sketch

with Env = FakeEnv.new(),
  Fs, Disk, FileInfo, FileControl = FakeDisk.new(),
  Log = FakeLog.new(),
  Signals = FakeSignals.new(),
  Stdin = FakeStdin { input: [], stays_open: true },
  Stdout, Console = FakeStdout.new(),
  Terminal = FakeTerminal.new()

test "q quits, and the terminal is put back" {
  // If the q were lost, the program would rightly keep running.
  run_as_written()
  Stdin.after(2s, "q")
  expect main() == 0 and Terminal.mode is :normal
  expect Stdout.out.contains("Plows Before the School Bus")
}

test "Ctrl-C isn't a success" {
  run_as_written()
  Stdin.after(1s, ctrl_c)
  expect main() == 130
}

test "the terminal is put back after SIGTERM" {
  run_as_written()  // If the signal were lost, the program would rightly keep running.
  Signals.after(1s, :term)
  _ = main()
  expect Terminal.mode is :normal and Signals.exit_signal == :term
}

test "it says so if there's no terminal" {
  Terminal.attached = false
  expect main() == 1 and Log.lines.any(line => line.contains("can't use the terminal"))
}

// Runs the program, and types each group of keys a second after the one before it.
fn run_typing(groups: [Str]) -> u8 {
  run_as_written()
  for index, keys in groups { Stdin.after(1s * (index + 1), keys) }
  main()
}

fn saved_plan() -> Plan { plan_file.open("town.json").1 else panic("there's no file") }

test "w saves the plan, and the next run starts from it" {
  expect run_typing(["N", "w", "q"]) == 0 and Stdout.out.contains("Saved")
  expect saved_plan().town.streets.all(slot => slot is none)
  expect run_typing([right + "s", "q", "y"]) == 0
  expect saved_plan().town.streets.count(slot => slot is not none) == 1
}

test "a timed order is an unsaved change, and once it's saved the next run repeats the night" {
  expect run_typing([hours_on(8), to_plow_3 + "B", "q", "y"]) == 0
  var screen = Screen(saved_plan())
  screen.press("e")
  expect screen.shows(" 32 homes cut off") and screen.shows("all 138.56  148.80")
}

test "a correction is an unsaved change, and once it's saved the next run repeats the night" {
  expect run_typing([hours_on(5), to_hour_from(5) + "32", "q", "y"]) == 0
  var corrected = sample.plan()
  (corrected.storm.rates[8], corrected.storm.rates[9]) = (30, 20)
  expect Fs.files["town.json"] == json.encode(corrected).bytes

  var screen = Screen(saved_plan())
  screen.press("e")
  for text in [" 98 homes cut off", "Bus: 8 lanes", "19,550 kg"] { expect screen.shows(text) }
}

test "quitting asks about unsaved changes, and n saves nothing" {
  expect run_typing(["N", "q", escape, "q", "n"]) == 0 and Stdout.out.contains("before you quit")
  expect Fs.files.is_empty()
}

test "a save that fails doesn't quit" {
  Fs.free_bytes = 0
  expect run_typing(["N", "q", "y", ctrl_c]) == 130 and Stdout.out.contains("Not saved")
}

test "a file that isn't a plan is refused, and left alone" {
  text = each("shopping list", `{"name":"Ann"}`, `{"orders":{"crews":[{"start":9999}]}}`)
  Fs.files["town.json"] = copy text.bytes
  expect run_typing(["wq"]) == 1 and Fs.files["town.json"] == text.bytes
  expect Log.lines.any(line => line.contains("doesn't hold a plan"))
}

test "any plan reads back as it was saved" (seed: u32) {
  var rng = random.new(seed), made = sketch.random_plan(edit rng)
  sketch.add_random_orders(edit made, edit rng, each(0, 30))
  expect json.decode_strict<Plan>(json.encode(made)) == made and made.flaw() is none
}

// Writes the sample's file, with this text in place of its timed orders.
fn write_sample(member: Str) {
  (before, some(after)) =
    json.encode(sample.plan()).cut_text(`,"timed_orders":[]`) else panic("it has no timed orders")
  Fs.files["town.json"] = concat([before, member, after])
}

test "a file from before there were timed orders opens with none" {
  run_as_written()
  write_sample("")
  expect saved_plan() == sample.plan()
}

test "a file with a timed order that couldn't have been given is refused, and left alone" {
  (second, reason) = each(
    (`{"time":9,"order":{"street_priority":[0,1]}}`, "isn't there"),
    (`{"time":9,"order":{"street_district":[0,"b"]}}`, "isn't there"),
    (`{"time":9,"order":{"plow_district":[3,"b"]}}`, "isn't there"),
    (`{"time":9,"order":{"plow_start":[3,0]}}`, "isn't there"),
    (`{"time":-1,"order":{"plow_start":[2,0]}}`, "timed_orders[1].time"),
    (`{"time":2400,"order":{"plow_start":[2,0]}}`, "timed_orders[1].time"),
    (`{"time":2399,"order":{"plow_district":[2,"c"]}}`, "at the same time"),
  )

  write_sample(`,"timed_orders":[{"time":2399,"order":{"plow_district":[2,"b"]}},` + second + "]")
  before = copy Fs.files
  expect run_typing(["wq"]) == 1 and Fs.files == before
  expect Log.lines.any(line => line.contains("doesn't hold a plan") and line.contains(reason))
}

test "a save that fails says why, however long the file's name" {
  Fs.free_bytes = 0
  var screen = Screen(), file = plan_file.open("./{"x".repeat(each(1, 40, 70, 200))}.json").0
  screen.press_with_file("w", edit file)
  expect screen.shows("Not saved") and screen.shows("full")
}

test "a save doesn't read a pipe, which could take forever" {
  var screen = Screen(), file = plan_file.open("town.json").0
  reads = Fs.read.calls.size
  file_details.make_pipe("town.json", 0o644)
  key = each("w", "o")
  if key == "o" { screen.app.dialog = :changed_file(is_quitting: false) }
  screen.press_with_file(key, edit file)
  expect screen.shows("Not saved") and screen.shows("pipe")
  expect Fs.read.calls.size == reads
}
