// Draws the help or a question, if one is open. Their keys are handled by `keys.answer`.
import extra/term_ui as ui
import ./app { App }

// This has to fit an 80 by 24 terminal.
const help_page = """
  Get every home to a main road, and open the bus route, by 07:00.
  A plow takes the most urgent lane in its district, one side at a time.
  Snow that's left gets packed into ice, and only salt melts that.

  Map     arrows  move to a junction, a street, or the middle of a block
          s x     draw or erase a street     N      blank the map
          m b h   main road, bus, hill       o      one-way
          + -     more or fewer homes        1 2 3  priority, 1 first
          A-D     in capitals: a street's district, or a junction's depot
          Space   pen down: repeat the last edit wherever you move
  Storm   ← →     choose an hour   ↑ ↓ or 0-9  its snow in cm, at night too
  Plows   ↑ ↓     choose a plow              ← →    its start time
          A-D     its district               + -    add or remove one
  Night   Enter   run or pause               < >    slower, faster
          e       skip to the morning        r      back to the evening
          [ ]     wind the clock back or on to a quarter hour, and pause
  Orders  t       list the timed orders      ↑ ↓    choose one
          ← →     move it earlier or later   x      delete it
  Always  Tab     map, storm, plows, report  v      streets, orders, snow
          u       undo                       w q    save, quit
  """

pub fn show_help(app: App) {
  if app.dialog is not some(:help) { return }
  ui.dialog("help", "Help (any key closes it)", width: :fixed(78), () => {
    for line in help_page.lines() { ui.label(line) }
  })
}

pub fn show_question(app: App) {
  match app.dialog {
    some(:unsaved_changes) => ui.dialog("quit", "Save the plan before you quit?", () => {
      ui.text("y save and quit   n just quit   Esc stay")
    })
    some(:changed_file(_)) => ui.dialog("overwrite", "The file has changed. Overwrite it?", () => {
      ui.text("o overwrite   Esc leave the plan unsaved")
    })
    some(:help) | none => {}
  }
}
