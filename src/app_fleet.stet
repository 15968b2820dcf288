// Choosing, adding and removing plows, and giving them their orders.
part of app

// The position of the selected plow, unless there are none.
pub fn App.selected_plow(self) -> Size? { Size.of(min(@plow_row, @plan.roster.crews.size - 1)) }

pub fn App.move_selection(edit self, by: Step) {
  row = @selected_plow() else return
  @plow_row = (row + by).clamp(0, @plan.roster.crews.size - 1)
}

// The new plow gets the same orders as the selected one.
pub fn App.add_plow(edit self) {
  if @timeline is not none { return @say_too_late() }
  new_row = @plan.roster.crews.size
  if new_row == max_plows {
    @say("The garage only holds {max_plows} plows.")
    return
  }

  crew = if @selected_plow() is some(row) { @plan.roster.crews[row] } else { Crew {} }
  @revise((edit plan) => plan.roster.crews.push(crew))
  @plow_row = new_row
}

pub fn App.remove_plow(edit self) {
  row = @selected_plow() else return
  @revise((edit plan) => plan.remove_plow(row))
}

pub fn App.assign_plow(edit self, district: District) {
  row = @selected_plow() else return
  @give([:plow_district(row, district)])
}

// Putting off a plow that's already out calls it in until the next quarter hour.
pub fn App.shift_start(edit self, steps: Step) {
  // In the evening, the selected plow's start moves by a quarter hour, and no other.
  claim if @timeline is none {
    every row, crew in old @plan.roster.crews {
      minutes = if (old self).selected_plow() == row { 15 * steps } else { 0 }
      @plan.roster.crews[row].start
        == (crew.start + minutes * storm.ticks_per_minute).clamp(0, storm.morning)
    }
  }

  row = @selected_plow() else return
  var from = @roster().crews[row].start
  if steps > 0 and @night() is some(night) {
    from = max(from, night.now - night.now % quarter_hour)
  }

  start: Tick = (from + steps * quarter_hour).clamp(0, storm.morning)
  @give([:plow_start(row, start)])
}
