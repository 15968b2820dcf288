// The state of the interface, and what the foreman can do to it. It knows nothing about the screen.
import ./grid
import ./map { Layer }
import ./orders { Crew, Orders, max_plows }
import ./plan { Edit, Plan }
import ./spot { Spot }
import ./storm { Hour, Rate, Tick }
import ./town { District, Street }

// The part of the screen that the keys go to.
pub type Focus = map | forecast | fleet

// Start times are set to the quarter hour.
const start_step = 15 * storm.ticks_per_minute

pub type App {
  pub readonly plan: Plan,
  history: List<Frozen<Plan>> = [],
  pub readonly cursor: Spot = Spot { x: grid.columns - 1, y: grid.rows - 1 },
  // While the pen is down, the last edit is repeated wherever the cursor goes.
  pub readonly last_edit: Edit = :draw,
  pub readonly is_pen_down: Bool = false,
  pub readonly layer: Layer = :streets,
  pub readonly focus: Focus = :map,
  pub readonly hour: Hour = 0,
  plow_row: Size = 0,
  // Shown until the next key.
  pub notice: Text = "",
}

pub fn App.new(take plan: Plan) -> App { App { plan } }

// Every change to the plan goes through here, so that it can be undone.
fn App.revise(edit self, change: fn(edit Plan)) {
  var revised = copy @plan
  change(edit revised)
  if revised == @plan { return }
  @history.push(Frozen.of(replace(edit @plan, revised)))
}

pub fn App.undo(edit self) {
  earlier = @history.pop() else {
    @notice = "There's nothing to undo."
    return
  }

  @plan = earlier.value
}

pub fn App.next_layer(edit self) {
  @layer = if @layer is :streets { :orders } else { :streets }
}

pub fn App.move_cursor(edit self, right: Int, down: Int) {
  @cursor = @cursor.moved(right, down)
  if @is_pen_down { @repeat_edit() }
}

pub fn App.toggle_pen(edit self) {
  @is_pen_down = not @is_pen_down
  if @is_pen_down { @repeat_edit() }
}

pub fn App.lift_pen(edit self) { @is_pen_down = false }

fn App.repeat_edit(edit self) {
  (links, change) = (@cursor.links(), @last_edit)
  @revise((edit plan) => for link in links { plan.apply(link, change) })
}

// The streets at the cursor.
pub fn App.streets(self) -> List<Street> {
  @cursor.links().filter_map(link => @plan.town.streets[link])
}

// Edits the streets at the cursor, and turns to the layer that shows the change.
pub fn App.edit_streets(edit self, change: Edit) {
  @last_edit = change
  @layer = if change is :priority(_) | :district(_) { :orders } else { :streets }
  if @cursor.links().is_empty() {
    @notice = "This is a junction. Move between two, or put the pen down with Space."
  } else if @streets().is_empty() and change is not :draw {
    @notice = "There's no street here. Press s to draw one."
  }

  @repeat_edit()
}

// At a junction, a district's letter places its depot.
pub fn App.choose_district(edit self, district: District) {
  if @cursor.junction() is some(junction) and not @is_pen_down {
    @revise((edit plan) => plan.toggle_depot(district, junction))
  } else {
    @edit_streets(:district(district))
  }
}

// Keeps the storm and the plows.
pub fn App.clear_map(edit self) {
  @revise((edit plan) => {
    plan = Plan { storm: plan.storm, orders: Orders { crews: plan.orders.crews } }
  })

  @notice = "The map is blank. Press u to have it back."
}

pub fn App.next_focus(edit self) {
  @is_pen_down = false
  @focus = match @focus {
    :map => :forecast
    :forecast => :fleet
    :fleet => :map
  }
}

pub fn App.focus_map(edit self) { @focus = :map }

pub fn App.move_hour(edit self, by: Int) { @hour = (@hour + by).clamp(0, storm.hour_count - 1) }

pub fn App.set_snowfall(edit self, rate: Rate) {
  hour = @hour
  @revise((edit plan) => plan.storm.rates[hour] = rate)
}

// The position of the selected plow, unless there are none.
pub fn App.selected_plow(self) -> Size? { Size.of(min(@plow_row, @plan.orders.crews.size - 1)) }

pub fn App.move_selection(edit self, by: Int) {
  row = @selected_plow() else return
  @plow_row = (row + by).clamp(0, @plan.orders.crews.size - 1)
}

// The new plow gets the same orders as the selected one.
pub fn App.add_plow(edit self) {
  if @plan.orders.crews.size == max_plows {
    @notice = "The garage only holds {max_plows} plows."
    return
  }

  crew = if @selected_plow() is some(row) { @plan.orders.crews[row] } else { Crew {} }
  @revise((edit plan) => plan.orders.crews.push(crew))
  @plow_row = @plan.orders.crews.size - 1
}

pub fn App.remove_plow(edit self) {
  row = @selected_plow() else return
  @revise((edit plan) => _ = plan.orders.crews.remove(row))
}

pub fn App.assign_plow(edit self, district: District) {
  row = @selected_plow() else return
  @revise((edit plan) => plan.orders.crews[row].district = district)
}

pub fn App.shift_start(edit self, steps: Int) {
  row = @selected_plow() else return
  start: Tick = (@plan.orders.crews[row].start + steps * start_step).clamp(0, storm.morning)
  @revise((edit plan) => plan.orders.crews[row].start = start)
}
