// Entering the forecast, and correcting it in the night.
part of app

pub fn App.move_hour(edit self, by: Step) { @hour = (@hour + by).clamp(0, storm.hour_count - 1) }

// Sets the chosen hour's snow. In the night that's a correction to the plan's own storm.
pub fn App.set_snowfall(edit self, rate: Rate) {
  // It changes that one figure in the plan, unless it's 07:00, and so no order.
  claim @plan == Plan { ..old @plan, storm: @plan.storm }
  claim every other: Hour {
    @plan.storm.rates[other]
      == if other == @hour and not (old self).is_morning() {
        rate
      } else {
        (old @plan).storm.rates[other]
      }
  }

  // It doesn't move, start or pause the clock.
  claim @night()?.now == (old self).night()?.now and @is_running() == (old self).is_running()

  // Unless the hour has begun, it moves no plow and no snow.
  claim if (old self).night() is some(before) and before.now <= @hour * ticks_per_hour {
    @night() is some(after) and after.plows == before.plows and after.surfaces == before.surfaces
  }

  if @is_morning() { return @say_too_late() }

  hour = @hour
  @revise((edit plan) => plan.storm.rates[hour] = rate)
  spec unchanged_until = min(@night()?.now else 0, hour * ticks_per_hour)
  proof timeline.later_snow_changes_nothing(@plan, old @plan, unchanged_until)
}
