// Changing the plan and undoing that, and whether it has changed since it was saved.
part of app

// Every change to the plan goes through here, so that it can be undone.
fn App.revise(edit self, change: fn(edit Plan)) {
  var revised = copy @plan
  change(edit revised)
  if revised == @plan { return }
  earlier = Frozen.of(@plan)
  if @adopt(revised) { @history.push(earlier) }
}

// Replaces the plan, and brings a night that has begun into line with it. If that changes the snow
// of an hour that has begun, a notice says so. Returns false if it's too late for the change.
fn App.adopt(edit self, take revised: Plan) -> Bool {
  // No change to the plan moves the clock.
  claim @night()?.now == (old self).night()?.now

  // The snow of an hour that has begun never changes without a notice, of that hour or an earlier.
  claim every hour, rate in old @plan.storm.rates {
    if @plan.storm.rates[hour] != rate and hour * ticks_per_hour < (@night()?.now else 0) {
      @notice is some(:reworked(from)) and from <= hour
    }
  }

  if edit @timeline is some(run) and not run.follow(revised) {
    @say_too_late()
    return false
  }

  changed = @plan.storm.first_difference(revised.storm)
  @plan = revised
  if changed is some(hour) and @has_begun(hour) { @notice = :reworked(hour) }
  true
}

fn App.say_too_late(edit self) {
  if @is_morning() {
    @say("The night is over. [ winds the clock back, and r goes back to the evening.")
  } else {
    @say("Only districts, priorities, starts and the forecast can change now. r goes back.")
  }
}

// In the evening, orders change the plan's roster. In the night they're kept with the clock's time.
fn App.give(edit self, given: [Order]) {
  // Giving an order moves no plow, no snow and no clock.
  claim if (old self).night() is some(before) {
    @night() is some(after)
      and after.now == before.now
      and after.plows == before.plows
      and after.surfaces == before.surfaces
  }

  now = @night()?.now
    else return @revise((edit plan) => for order in given { plan.roster.carry_out(order) })

  time = OrderTime.of(now) else return @say_too_late()
  spec before = @plan
  @revise(
    (edit plan) => for order in given {
      // Nothing before the clock's time changes.
      invariant timeline.agree_until(plan, before, time - 1)

      plan.give(TimedOrder { time, order })
    }
  )
  proof timeline.due_orders_move_nothing(@plan, old @plan, time)
}

pub fn App.undo(edit self) {
  earlier = @history.last() else {
    @say("There's nothing to undo.")
    return
  }

  present = Set.of(@plan.timed_orders)
  if not @adopt(earlier.value) { return }
  _ = @history.pop()
  if @plan.timed_orders.first_where(timed => not present.has(timed)) is some(restored) {
    @choose_order(restored)
  }
}

pub fn App.is_saved(self) -> Bool { @saved is some(saved) and @plan == saved.value }

pub fn App.mark_saved(edit self) { @saved = Frozen.of(@plan) }

pub fn App.mark_unsaved(edit self) { @saved = none }
