// plows [FILE]
//
// Runs the simulator on the terminal until the user quits.
import cli
import file_changes { Snapshot }
import io
import json
import screen_io { ScreenIo }
import terminal
import extra/term_ui as ui
import ./app { App }
import ./keys { SaveResult }
import ./plan { Plan }
import ./sample
import ./view

// No file is written blindly. Each write names the contents that it replaces, and fails on others.
claim never uses files except [files.read, Snapshot.replace_if_unchanged]
claim never uses Snapshot.replace_if_unchanged except [write]

// Plan a town's snow clearing, and watch it cope with a storm.
data Options {
  file: cli.File?,  // where the plan is kept (default: town.json)
}

Options is cli.Cli { file as "FILE" }

// How long the program has to finish after a signal such as SIGTERM.
const time_to_stop = 5s

// As for any document, less the umask. Without it a new file would be private.
const new_file_mode = 0o666

// `known` is what this run last read from the file, or wrote to it.
data State { app: App, known: Snapshot }

// Starts from the sample town if there's no file yet.
fn load(path: Path) -> State {
  known = file_changes.snapshot(path)
  bytes = known.bytes else return State { app: App(sample.plan()), known }
  loaded = json.decode_strict<Plan>(bytes)
  if loaded.flaw() is some(flaw) { fail flaw }
  State { app: App(loaded), known }
}

// Fails with `changed` if the file holds something other than `known`, and may not be overwritten.
fn write(path: Path, made: Plan, edit known: Snapshot, may_overwrite: Bool) {
  // Saving never replaces contents that this run hasn't read or written, unless it's told to.
  claim before Snapshot.replace_if_unchanged(replaced, _, _, _) {
    may_overwrite or replaced.bytes is none or replaced.bytes == (old known).bytes
  }

  claim if succeeds {
    any Snapshot.replace_if_unchanged(_, _, written, _) returned _ { known.bytes == written }
  } else {
    known.bytes == (old known).bytes
  }

  // Reading a pipe would hold up the screen until someone wrote to it.
  if io.stat(path) is some(stat) and stat.kind is not :file | :folder {
    fail io.error(path, :not_file)
  }

  found = file_changes.snapshot(path)
  if found.bytes is not none and found.bytes != known.bytes and not may_overwrite {
    fail io.error(path, :changed)
  }

  bytes = json.encode(made).into_bytes()
  found.replace_if_unchanged(path, bytes, new_file_mode)
  known = Snapshot { bytes }
}

fn save(path: Path, edit app: App, edit known: Snapshot, may_overwrite: Bool) -> SaveResult {
  write(path, app.plan, edit known, may_overwrite) catch e {
    if e.reason is :changed { return :file_changed }
    app.say("Not saved ({e.reason}): {e.path}")
    return :failed
  }

  app.say("Saved the plan in {path.display()}.")
  :saved
}

// Takes over the terminal, runs the view until it ends, and then puts the terminal back.
fn run_on_screen(path: Path, edit state: State) -> ui.Ending {
  (ending, received) = terminal.full_screen(time_to_stop, screen => with ScreenIo = screen.io() {
    options = ui.Options { uses_mouse: false, uses_alt: false }
    ui.run(edit state, options, (edit draft, edit provider) => with ui.View = edit provider {
      view.show(edit draft.app, (edit app, may_overwrite) => {
        save(path, edit app, edit draft.known, may_overwrite)
      })
    })
  })

  // If a signal stopped the program, it exits by that signal once main has returned.
  if received is some(signal) { Signals.exit_with_signal(signal) }
  ending
}

fn main() -> u8 {
  options = cli.read<Options>("plows") catch e { return cli.report(e) }
  path: Path = if options.file is some(file) { file.path() } else { "town.json" }
  var state = load(path) catch e {
    return match e {
      io.Error(reason) => io.report(1, "plows: can't read the plan: {reason}")
      json.Error(reason) => io.report(1, "plows: that file doesn't hold a plan: {reason}")
      plan.Flaw(flaw) => io.report(1, "plows: that file doesn't hold a plan: {flaw.message}")
    }
  }

  ending = run_on_screen(path, edit state) catch e {
    return io.report(1, "plows: can't use the terminal: {e}")
  }

  match ending {
    :quit => 0
    :interrupted => 130  // as a shell reports Ctrl-C
  }
}
