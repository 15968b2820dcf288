// plows [FILE]
//
// Runs the simulator on the terminal until the user quits.
import cli
import file_changes { Snapshot }
import io
import json
import screen_io { ScreenIo }
import terminal
import extra/term_ui as ui
import ./app { App }
import ./plan
import ./plan_file { PlanFile }
import ./sample
import ./view

// No file is written blindly. Each write names the contents that it replaces, and fails on others.
claim never uses files except [files.read, Snapshot.replace_if_unchanged]
claim never uses Snapshot.replace_if_unchanged except [PlanFile.write]

// Plan a town's snow clearing, and watch it cope with a storm.
data Options {
  file: cli.File?,  // where the plan is kept (default: town.json)
}

Options is cli.Cli { file as "FILE" }

// How long the program has to finish after a signal such as SIGTERM.
const time_to_stop = 5s

data State { app: App, file: PlanFile }

// Takes over the terminal, runs the view until it ends, and then puts the terminal back.
fn run_on_screen(edit state: State) -> ui.Ending {
  (ending, received) = terminal.full_screen(time_to_stop, screen => with ScreenIo = screen.io() {
    options = ui.Options { uses_mouse: false, uses_alt: false }
    ui.run(edit state, options, (edit draft, edit provider) => with ui.View = edit provider {
      view.show(edit draft.app, (made, if_changed) => draft.file.save(made, if_changed))
    })
  })

  // If a signal stopped the program, it exits by that signal once main has returned.
  if received is some(signal) { Signals.exit_with_signal(signal) }
  ending
}

fn main() -> u8 {
  options = cli.read<Options>("plows") catch e { return cli.report(e) }
  path: Path = if options.file is some(named) { named.path() } else { "town.json" }
  (file, loaded) = plan_file.open(path) catch e {
    return match e {
      io.Error(reason) => io.report(1, "plows: can't read the plan: {reason}")
      json.Error(reason) => io.report(1, "plows: that file doesn't hold a plan: {reason}")
      plan.Flaw(flaw) => io.report(1, "plows: that file doesn't hold a plan: {flaw.message}")
    }
  }

  var state = State { app: App(loaded else sample.plan()), file }
  ending = run_on_screen(edit state) catch e {
    return io.report(1, "plows: can't use the terminal: {e}")
  }

  match ending {
    :quit => 0
    :interrupted => 130  // as a shell reports Ctrl-C
  }
}
