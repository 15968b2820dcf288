// The state of the interface, and what the foreman can do to it. It imports nothing that reads
// keys or draws.
must only panic explicitly

part app_clock, app_revisions

import ./grid { Link }
import ./night { Night }
import ./notice { Notice }
import ./orders { Crew, Order, OrderTime, Orders, TimedOrder, max_plows }
import ./plan { Edit, Plan }
import ./report { Report }
import ./spot { Spot, Step }
import ./storm { Hour, Rate, Tick, Way, quarter_hour, ticks_per_hour }
import ./timeline { Timeline }
import ./town { District, Street, max_homes }

// The part of the screen that the keys go to.
pub type Focus = map | forecast | fleet | report

// What the map shows of each street.
pub type Layer = streets | orders | snow

pub type Dialog = help | unsaved_changes | changed_file(is_quitting: Bool)

// How many ticks pass in each frame.
const speeds = [1, 2, 4, 8, 16]
type SpeedSetting = Int where 0 <= it < speeds.size

pub type App {
  pub readonly plan: Plan,
  // This is none once the file has been found to hold something else.
  saved: Frozen<Plan>?,
  history: List<Frozen<Plan>> = [],
  // This is none in the evening, before the night begins.
  timeline: Timeline? = none,
  // The report of the last night that was run to its end, to compare with.
  pub readonly previous_report: Report? = none,
  is_paused: Bool = false,
  speed_setting: SpeedSetting = 1,
  pub readonly cursor: Spot = Spot { x: grid.columns - 1, y: grid.rows - 1 },
  // While the pen is down, the last edit is repeated wherever the cursor goes.
  pub readonly last_edit: Edit = :draw,
  pub readonly is_pen_down: Bool = false,
  pub readonly layer: Layer = :streets,
  pub readonly focus: Focus = :map,
  pub readonly hour: Hour = 0,
  plow_row: Size = 0,
  // The list of timed orders takes the map's place, and holds the clock.
  pub readonly is_list_open: Bool = false,
  list_row: Size = 0,
  pub dialog: Dialog? = none,
  pub notice: Notice? = none,
}
  // A night always runs by the plan that's on the screen.
  claim if @timeline is some(run) { run.plan == @plan }

  // The pen never holds an edit that it's too late to make.
  claim if @timeline is not none and @is_pen_down { @last_edit is :priority(_) | :district(_) }

pub fn App.new(take plan: Plan) -> App { App { saved: Frozen.of(plan), plan } }

pub fn App.night(self) -> read Night? { @timeline?.night }

// The orders in force at the time shown.
pub fn App.orders(self) -> read Orders { @night()?.orders else @plan.orders }

pub fn App.is_morning(self) -> Bool { @night() is some(night) and night.is_over() }

pub fn App.has_begun(self, hour: Hour) -> Bool {
  @night() is some(night) and night.now > hour * ticks_per_hour
}

pub fn App.say(edit self, take text: Text) { @notice = :message(text) }

fn App.is_too_late_for(self, change: Edit) -> Bool {
  @is_morning() or (@timeline is not none and not change.is_order())
}

pub fn App.next_layer(edit self) {
  @layer = match @layer {
    :streets => :orders
    :orders => if @timeline is none { :streets } else { :snow }
    :snow => :streets
  }
}

pub fn App.move_cursor(edit self, right: Step, down: Step) {
  @cursor = @cursor.moved(right, down)
  if @is_pen_down { @repeat_edit() }
}

pub fn App.toggle_pen(edit self) {
  if @is_too_late_for(@last_edit) { return @say_too_late() }
  @is_pen_down = not @is_pen_down
  if @is_pen_down { @repeat_edit() }
}

pub fn App.lift_pen(edit self) { @is_pen_down = false }

fn App.repeat_edit(edit self) {
  (links, change) = (@cursor.links(), @last_edit)
  if change.is_order() {
    drawn = links.filter(link => @plan.town.streets[link] is not none)
    @give(drawn.filter_map(link => change.order_for(link)))
  } else {
    @revise((edit plan) => for link in links { plan.apply(link, change) })
  }
}

// The streets at the cursor.
pub fn App.streets(self) -> List<Street> {
  @cursor.links().filter_map(link => @plan.town.streets[link])
}

// Edits the streets at the cursor.
pub fn App.edit_streets(edit self, change: Edit) {
  if @choose_edit(change) { @repeat_edit() }
}

// Each street at the cursor gains or loses a home. The pen goes on with the first one's count.
pub fn App.change_homes(edit self, by: Step) {
  if not @choose_edit(homes_edit(@streets().first(), by)) { return }
  links = @cursor.links()
  @revise(
    (edit plan) => for link in links { plan.apply(link, homes_edit(plan.town.streets[link], by)) }
  )
}

fn homes_edit(street: Street?, by: Step) -> Edit {
  :homes(((street?.homes else 0) + by).clamp(0, max_homes))
}

// Makes this the edit for the pen to repeat, unless it's too late for it. In the evening, it turns
// to the layer that shows the change.
fn App.choose_edit(edit self, change: Edit) -> Bool {
  if @is_too_late_for(change) {
    @say_too_late()
    return false
  }

  @last_edit = change
  if @timeline is none {
    @layer = if change.is_order() { :orders } else { :streets }
  }

  if @cursor.links().is_empty() {
    if not @is_pen_down {
      @say("This is a junction. Move between two, or put the pen down with Space.")
    }
  } else if @streets().is_empty() and change is not :draw {
    advice = if @timeline is none { " Press s to draw one." } else { "" }
    @say("There's no street here.{advice}")
  }

  true
}

// At a junction, a district's letter places its depot.
pub fn App.choose_district(edit self, district: District) {
  if @cursor.junction() is some(junction) and not @is_pen_down {
    @revise((edit plan) => plan.toggle_depot(district, junction))
  } else {
    @edit_streets(:district(district))
  }
}

pub fn App.clear_map(edit self) {
  @say("The map is blank. Press u to have it back.")
  @revise((edit plan) => plan.clear_map())
}

pub fn App.next_focus(edit self) {
  @is_pen_down = false
  @focus = match @focus {
    :map => :forecast
    :forecast => :fleet
    :fleet => if @morning_report() is none { :map } else { :report }
    :report => :map
  }
}

pub fn App.focus_map(edit self) { @focus = :map }

pub fn App.move_hour(edit self, by: Step) { @hour = (@hour + by).clamp(0, storm.hour_count - 1) }

// Sets the chosen hour's snow. In the night that's a correction to the plan's own storm.
pub fn App.set_snowfall(edit self, rate: Rate) {
  // It changes that one figure in the plan, unless it's 07:00, and so no order.
  claim @plan == Plan { ..old @plan, storm: @plan.storm }
  claim every other: Hour {
    @plan.storm.rates[other]
      == if other == @hour and not (old self).is_morning() {
        rate
      } else {
        (old @plan).storm.rates[other]
      }
  }

  // It doesn't move, start or pause the clock.
  claim @night()?.now == (old self).night()?.now and @is_running() == (old self).is_running()

  // Unless the hour has begun, it moves no plow and no snow.
  claim if (old self).night() is some(before) and before.now <= @hour * ticks_per_hour {
    @night() is some(after) and after.plows == before.plows and after.surfaces == before.surfaces
  }

  if @is_morning() { return @say_too_late() }

  hour = @hour
  @revise((edit plan) => plan.storm.rates[hour] = rate)
  spec unchanged_until = min(@night()?.now else 0, hour * ticks_per_hour)
  proof timeline.later_snow_changes_nothing(@plan, old @plan, unchanged_until)
}

// The position of the selected plow, unless there are none.
pub fn App.selected_plow(self) -> Size? { Size.of(min(@plow_row, @plan.orders.crews.size - 1)) }

pub fn App.move_selection(edit self, by: Step) {
  row = @selected_plow() else return
  @plow_row = (row + by).clamp(0, @plan.orders.crews.size - 1)
}

// The new plow gets the same orders as the selected one.
pub fn App.add_plow(edit self) {
  if @timeline is not none { return @say_too_late() }
  new_row = @plan.orders.crews.size
  if new_row == max_plows {
    @say("The garage only holds {max_plows} plows.")
    return
  }

  crew = if @selected_plow() is some(row) { @plan.orders.crews[row] } else { Crew {} }
  @revise((edit plan) => plan.orders.crews.push(crew))
  @plow_row = new_row
}

pub fn App.remove_plow(edit self) {
  row = @selected_plow() else return
  @revise((edit plan) => plan.remove_plow(row))
}

pub fn App.assign_plow(edit self, district: District) {
  row = @selected_plow() else return
  @give([:plow_district(row, district)])
}

// Putting off a plow that's already out calls it in until the next quarter hour.
pub fn App.shift_start(edit self, steps: Step) {
  // In the evening, the selected plow's start moves by a quarter hour, and no other.
  claim if @timeline is none {
    every row, crew in old @plan.orders.crews {
      minutes = if (old self).selected_plow() == row { 15 * steps } else { 0 }
      @plan.orders.crews[row].start
        == (crew.start + minutes * storm.ticks_per_minute).clamp(0, storm.morning)
    }
  }

  row = @selected_plow() else return
  var from = @orders().crews[row].start
  if steps > 0 and @night() is some(night) {
    from = max(from, night.now - night.now % quarter_hour)
  }

  start: Tick = (from + steps * quarter_hour).clamp(0, storm.morning)
  @give([:plow_start(row, start)])
}

fn App.morning_report(self) -> Report? {
  if @night() is some(night) and night.is_over() { Report(night) } else { none }
}

// Which of these links the cursor is on.
pub fn App.cursor_among(self, links: [Link]) -> Int? { links.find(try @cursor.link()) }

// Moves the cursor through the streets that are cut off in the morning.
pub fn App.visit_cut_off(edit self, by: Step) {
  report = @morning_report() else return
  links = report.cut_off
  if links.is_empty() { return }
  next = if @cursor_among(links) is some(index) { (index + by).floor_mod(links.size) } else { 0 }
  @cursor = Spot.of_link(links[next])
}

pub fn App.toggle_list(edit self) { (@is_list_open, @list_row) = (not @is_list_open, 0) }

// The position of the chosen order in the list, unless there are none.
pub fn App.chosen_row(self) -> Size? { Size.of(min(@list_row, @plan.timed_orders.size - 1)) }

pub fn App.move_choice(edit self, by: Step) {
  row = @chosen_row() else return
  @list_row = (row + by).clamp(0, @plan.timed_orders.size - 1)
}

fn App.chosen_order(self) -> TimedOrder? { @plan.listed_orders()[try @chosen_row()] }

fn App.choose_order(edit self, timed: TimedOrder) {
  @list_row = @plan.listed_orders().find(timed) else panic("every timed order is listed")
}

pub fn App.delete_order(edit self) {
  chosen = @chosen_order() else return
  @revise((edit plan) => plan.delete(chosen))
}

// Moves the chosen order to a quarter hour, if the night has one that way.
pub fn App.move_order(edit self, way: Way) {
  chosen = @chosen_order() else return
  quarter = storm.adjacent_quarter(chosen.time, way) else return
  time = OrderTime.of(quarter) else return

  var is_moved = false
  @revise((edit plan) => is_moved = plan.reschedule(chosen, time))
  if is_moved {
    @choose_order(TimedOrder { ..chosen, time })
  } else {
    @say("Not moved: another order already sets the same thing at {storm.clock_text(time)}.")
  }
}
