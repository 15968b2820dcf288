// Choosing, moving and deleting orders in the list of timed orders.
part of app

pub fn App.toggle_list(edit self) { (@is_list_open, @list_row) = (not @is_list_open, 0) }

// The position of the chosen order in the list, unless there are none.
pub fn App.chosen_row(self) -> Size? { Size.of(min(@list_row, @plan.timed_orders.size - 1)) }

pub fn App.move_choice(edit self, by: Step) {
  row = @chosen_row() else return
  @list_row = (row + by).clamp(0, @plan.timed_orders.size - 1)
}

fn App.chosen_order(self) -> TimedOrder? { @plan.listed_orders()[try @chosen_row()] }

fn App.choose_order(edit self, timed: TimedOrder) {
  @list_row = @plan.listed_orders().find(timed) else panic("every timed order is listed")
}

pub fn App.delete_order(edit self) {
  chosen = @chosen_order() else return
  @revise((edit plan) => plan.delete(chosen))
}

// Moves the chosen order to a quarter hour, if the night has one that way.
pub fn App.move_order(edit self, way: Way) {
  chosen = @chosen_order() else return
  quarter = storm.adjacent_quarter(chosen.time, way) else return
  time = OrderTime.of(quarter) else return

  var is_moved = false
  @revise((edit plan) => is_moved = plan.reschedule(chosen, time))
  if is_moved {
    @choose_order(TimedOrder { ..chosen, time })
  } else {
    @say("Not moved: another order already sets the same thing at {storm.clock_text(time)}.")
  }
}
