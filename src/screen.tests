// Runs the real view with no terminal, for the tests of the keys and of what's drawn.
import random
import extra/term_ui as ui
import extra/tui { Frame }
import ./app { App }
import ./plan { Plan }
import ./plan_file { PlanFile, Save }
import ./sample
import ./view

pub const up = "\x1b[A"
pub const down = "\x1b[B"
pub const right = "\x1b[C"
pub const left = "\x1b[D"
pub const delete = "\x1b[3~"
pub const backspace = "\x7f"
pub const escape = "\x1b"
pub const ctrl_c = "\x03"

pub fn hours_on(count: Int) -> Text { "]".repeat(4 * count) }

// From the map to the storm's hour that starts at this time of day.
pub fn to_hour_from(clock_hour: Int) -> Text { "\t" + right.repeat((clock_hour + 3) % 24) }

// From the map to plow 3.
pub const to_plow_3 = "\t\t" + down + down

// A key of every kind but q.
pub const all_keys: List<Text> = "sxmbhoN+-123ABCD90 \t\r\x1bvuerw?<>[]t".char_list()
    .map(key => "{key}")
  + [up, down, left, right].map(key => "{key}")

// What the morning shows after the sample's own plan.
pub const sample_report: List<Text> = [
  " 40 homes cut off",
  "219 of 259 homes can reach",
  "Bus: 1 lane blocked",
  "54% of km cleared nothing",
  "all 135.15  157.84  292.99",
  "Salt spread: 18,650 kg",
  "Cut off: 9 streets",
]

pub type Screen { pub app: App, pub session: ui.Session }

pub fn Screen.new(made: Plan = sample.plan(), size: (Int, Int) = (80, 24)) -> Screen {
  Screen { app: App(made), session: ui.Session.new(size) }
}

fn Screen.render(edit self, save: Save) -> Frame {
  @session.render((edit provider) => with ui.View = edit provider { view.show(edit @app, save) })
}

pub fn Screen.frame(edit self) -> Frame { @render((_, _) => :saved("town.json")) }

pub fn Screen.press(edit self, keys: Str) {
  @session.send_keys(keys, uses_alt: false)
  _ = @frame()
}

// Like `press`, but a save really goes to the file.
pub fn Screen.press_with_file(edit self, keys: Str, edit file: PlanFile) {
  @session.send_keys(keys, uses_alt: false)
  _ = @render((made, if_changed) => file.save(made, if_changed))
}

// The arrows come up twice as often as the rest.
pub fn Screen.press_at_random(edit self, edit rng: random.Rng, count: Int) {
  keys = all_keys + all_keys.last_items(4)
  for _ in 0..count { @press(keys[rng.below(keys.size)]) }
}

// Lets some frames go by.
pub fn Screen.wait(edit self, frames: Int) {
  for _ in 0..frames {
    @session.advance(100ms)
    _ = @frame()
  }
}

pub fn Screen.shows(edit self, text: Str) -> Bool { @frame().text().contains(text) }

// Whether there's a notice that contains this text.
pub fn Screen.has_said(self, text: Str) -> Bool {
  @app.notice is some(notice) and notice.text().contains(text)
}

// The orders that the open list shows, with single spaces between their words.
pub fn Screen.listed(edit self) -> List<Text> {
  rows = @frame().text().lines().filter_map(line => {
    inside = try line.strip_prefix("│")
    inside.cut_text("│").0.words().list().join(" ")
  })

  rows.filter(row => row.get(2) == ':')
}

// Opens the list, and closes it again.
pub fn Screen.read_list(edit self) -> List<Text> {
  @press("t")
  rows = @listed().map(row => row.replace(" ✓ done", ""))
  @press("t")
  rows
}
