// The state of the interface, and what the foreman can do to it. It imports nothing that reads
// keys or draws.
must only panic explicitly

part app_clock, app_fleet, app_list, app_map, app_revisions, app_storm

import ./grid { Link }
import ./night { Night }
import ./notice { Notice }
import ./orders { Crew, Order, OrderTime, Priority, Roster, TimedOrder, max_plows }
import ./plan { Edit, Plan }
import ./report { Report }
import ./spot { Spot, Step }
import ./storm { Hour, Rate, Tick, Way, quarter_hour, ticks_per_hour }
import ./timeline { Timeline }
import ./town { District, Street, max_homes }

// The part of the screen that the keys go to.
pub type Focus = map | forecast | fleet | report

// What the map shows of each street.
pub type Layer = streets | orders | snow

pub type Dialog = help | unsaved_changes | changed_file(is_quitting: Bool)

// How many ticks pass in each frame.
const speeds = [1, 2, 4, 8, 16]
type SpeedSetting = Int where 0 <= it < speeds.size

pub type App {
  pub readonly plan: Plan,
  // This is none once the file has been found to hold something else.
  saved: Frozen<Plan>?,
  history: List<Frozen<Plan>> = [],
  // This is none in the evening, before the night begins.
  timeline: Timeline? = none,
  // The report of the last night that was run to its end, to compare with.
  pub readonly previous_report: Report? = none,
  is_paused: Bool = false,
  speed_setting: SpeedSetting = 1,
  pub readonly cursor: Spot = Spot { x: grid.columns - 1, y: grid.rows - 1 },
  // While the pen is down, the last stroke is repeated wherever the cursor goes.
  pub readonly last_stroke: Stroke = :street(:draw),
  pub readonly is_pen_down: Bool = false,
  pub readonly layer: Layer = :streets,
  pub readonly focus: Focus = :map,
  pub readonly hour: Hour = 0,
  plow_row: Size = 0,
  // The list of timed orders takes the map's place, and holds the clock.
  pub readonly is_list_open: Bool = false,
  list_row: Size = 0,
  pub dialog: Dialog? = none,
  pub notice: Notice? = none,
}
  // A night always runs by the plan that's on the screen.
  claim if @timeline is some(run) { run.plan == @plan }

  // The pen never holds a stroke that it's too late to make.
  claim if @timeline is not none and @is_pen_down { @last_stroke is :priority(_) | :district(_) }

pub fn App.new(take plan: Plan) -> App { App { saved: Frozen.of(plan), plan } }

pub fn App.night(self) -> read Night? { @timeline?.night }

// The roster in force at the time shown.
pub fn App.roster(self) -> read Roster { @night()?.roster else @plan.roster }

pub fn App.is_morning(self) -> Bool { @night() is some(night) and night.is_over() }

pub fn App.has_begun(self, hour: Hour) -> Bool {
  @night() is some(night) and night.now > hour * ticks_per_hour
}

fn App.morning_report(self) -> Report? {
  if @night() is some(night) and night.is_over() { Report(night) } else { none }
}

pub fn App.say(edit self, take text: Text) { @notice = :message(text) }

pub fn App.next_layer(edit self) {
  @layer = match @layer {
    :streets => :orders
    :orders => if @timeline is none { :streets } else { :snow }
    :snow => :streets
  }
}

pub fn App.next_focus(edit self) {
  @is_pen_down = false
  @focus = match @focus {
    :map => :forecast
    :forecast => :fleet
    :fleet => if @morning_report() is none { :map } else { :report }
    :report => :map
  }
}

pub fn App.focus_map(edit self) { @focus = :map }
