// The state of the interface, and what the foreman can do to it. It knows nothing about the screen.
import ./grid
import ./map { Layer }
import ./orders { Orders }
import ./plan { Edit, Plan }
import ./spot { Spot }
import ./town { District, Street }

pub type App {
  pub readonly plan: Plan,
  history: List<Frozen<Plan>> = [],
  pub readonly cursor: Spot = Spot { x: grid.columns - 1, y: grid.rows - 1 },
  // While the pen is down, the last edit is repeated wherever the cursor goes.
  pub readonly last_edit: Edit = :draw,
  pub readonly is_pen_down: Bool = false,
  pub readonly layer: Layer = :streets,
  // Shown until the next key.
  pub notice: Text = "",
}

pub fn App.new(take plan: Plan) -> App { App { plan } }

// Every change to the plan goes through here, so that it can be undone.
fn App.revise(edit self, change: fn(edit Plan)) {
  var revised = copy @plan
  change(edit revised)
  if revised == @plan { return }
  @history.push(Frozen.of(replace(edit @plan, revised)))
}

pub fn App.undo(edit self) {
  earlier = @history.pop() else {
    @notice = "There's nothing to undo."
    return
  }

  @plan = earlier.value
}

pub fn App.next_layer(edit self) {
  @layer = if @layer is :streets { :orders } else { :streets }
}

pub fn App.move_cursor(edit self, right: Int, down: Int) {
  @cursor = @cursor.moved(right, down)
  if @is_pen_down { @repeat_edit() }
}

pub fn App.toggle_pen(edit self) {
  @is_pen_down = not @is_pen_down
  if @is_pen_down { @repeat_edit() }
}

pub fn App.lift_pen(edit self) { @is_pen_down = false }

fn App.repeat_edit(edit self) {
  (links, change) = (@cursor.links(), @last_edit)
  @revise((edit plan) => for link in links { plan.apply(link, change) })
}

// The streets at the cursor.
pub fn App.streets(self) -> List<Street> {
  @cursor.links().filter_map(link => @plan.town.streets[link])
}

// Edits the streets at the cursor, and turns to the layer that shows the change.
pub fn App.edit_streets(edit self, change: Edit) {
  @last_edit = change
  @layer = if change is :priority(_) | :district(_) { :orders } else { :streets }
  if @cursor.links().is_empty() {
    @notice = "This is a junction. Move between two, or put the pen down with Space."
  } else if @streets().is_empty() and change is not :draw {
    @notice = "There's no street here. Press s to draw one."
  }

  @repeat_edit()
}

// At a junction, a district's letter places its depot.
pub fn App.choose_district(edit self, district: District) {
  if @cursor.junction() is some(junction) and not @is_pen_down {
    @revise((edit plan) => plan.toggle_depot(district, junction))
  } else {
    @edit_streets(:district(district))
  }
}

// Keeps the storm and the plows.
pub fn App.clear_map(edit self) {
  @revise((edit plan) => {
    plan = Plan { storm: plan.storm, orders: Orders { crews: plan.orders.crews } }
  })

  @notice = "The map is blank. Press u to have it back."
}
