// The state of the interface, and what the foreman can do to it. It knows nothing about the screen.
import ./grid
import ./map { Layer }
import ./plan { Plan }
import ./spot { Spot }

pub type App {
  pub readonly plan: Plan,
  pub cursor: Spot = Spot { x: grid.columns - 1, y: grid.rows - 1 },
  pub layer: Layer = :streets,
}

pub fn App.new(take plan: Plan) -> App { App { plan } }

pub fn App.move_cursor(edit self, right: Int, down: Int) { @cursor = @cursor.moved(right, down) }

pub fn App.next_layer(edit self) {
  @layer = if @layer is :streets { :orders } else { :streets }
}
