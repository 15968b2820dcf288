// plows [FILE]
//
// Runs the simulator on the terminal until the user quits.
import cli
import file_changes { Snapshot }
import io
import json
import screen_io { ScreenIo }
import terminal
import extra/term_ui as ui
import ./app { App }
import ./plan { Plan }
import ./sample
import ./view

// No file is written blindly. Each write names the contents that it replaces, and fails on others.
claim never uses files except [files.read, Snapshot.replace_if_unchanged]

// Plan a town's snow clearing, and watch it cope with a storm.
data Options {
  file: cli.File?,  // where the plan is kept (default: town.json)
}

Options is cli.Cli { file as "FILE" }

// How long the program has to finish after a signal such as SIGTERM.
const time_to_stop = 5s

// Starts from the sample town if there's no file yet.
fn load(path: Path) -> Plan {
  bytes = io.read(path) catch io.Error { reason: :missing, .. } { return sample.plan() }
  loaded = json.decode_strict<Plan>(bytes)
  if loaded.flaw() is some(flaw) { fail flaw }
  loaded
}

fn save(path: Path, edit app: App) {
  io.save(path, json.encode(app.plan)) catch e {
    app.notice = "Not saved ({e.reason}): {e.path}"
    return
  }

  app.mark_saved()
  app.notice = "Saved the plan in {path.display()}."
}

// Takes over the terminal, runs the view until it ends, and then puts the terminal back.
fn run_on_screen(path: Path, edit app: App) -> ui.Ending {
  (ending, received) = terminal.full_screen(time_to_stop, screen => with ScreenIo = screen.io() {
    options = ui.Options { uses_mouse: false, uses_alt: false }
    ui.run(edit app, options, (edit draft, edit provider) => with ui.View = edit provider {
      view.show(edit draft, (edit current) => save(path, edit current))
    })
  })

  // If a signal stopped the program, it exits by that signal once main has returned.
  if received is some(signal) { Signals.exit_with_signal(signal) }
  ending
}

fn main() -> u8 {
  options = cli.read<Options>("plows") catch e { return cli.report(e) }
  path: Path = if options.file is some(file) { file.path() } else { "town.json" }
  loaded = load(path) catch e {
    return match e {
      io.Error(reason) => io.report(1, "plows: can't read the plan: {reason}")
      json.Error(reason) => io.report(1, "plows: that file doesn't hold a plan: {reason}")
      plan.Flaw(flaw) => io.report(1, "plows: that file doesn't hold a plan: {flaw.message}")
    }
  }

  var app = App(loaded)
  ending = run_on_screen(path, edit app) catch e {
    return io.report(1, "plows: can't use the terminal: {e}")
  }

  match ending {
    :quit => 0
    :interrupted => 130  // as a shell reports Ctrl-C
  }
}
