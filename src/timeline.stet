// A plan's night, with its timed orders carried out, and a clock that can be set to any time.
part timeline_rules

import ./night { Night }
import ./orders { Order, TimedOrder }
import ./plan { Plan }
import ./storm { Tick, quarter_hour }

pub type Timeline {
  pub readonly plan: Plan,
  pub readonly night: Night,
  // The night at each quarter hour that has been reached, so that going back needn't start again
  // from the evening. They're frozen because the interface copies its state for every key.
  snapshots: List<Frozen<Night>>,
}
  // However the clock got here, the night is just what a fresh run of the plan gives at this time.
  claim fresh_run(@plan, @night.now) == @night
  claim @night.roster.crews.size == @plan.roster.crews.size
  claim @snapshots.size > 0
  claim every index, snapshot in @snapshots {
    snapshot.now == index * quarter_hour and fresh_run(@plan, snapshot.now) == snapshot.value
  }

// Returns none if there are plows, but no depot for them to start from.
pub fn Timeline.begin(plan: Plan) -> Timeline? {
  claim (result is none)
    == (plan.roster.crews.size > 0 and every depot in plan.town.depots { depot is none })
  claim if result is some(run) { run.plan == plan and run.night.now == 0 }

  // The plows start from the evening's depots, whatever orders are due at 21:00.
  var night = try Night.begin(plan.evening())
  night.carry_out(plan.due_at(0))
  prove identical(plan.due_at(0), orders_due(plan, 0))
  Timeline { plan, snapshots: [Frozen.of(night)], night }
}

pub fn Timeline.go_to(edit self, time: Tick) {
  claim terminates
  claim @night.now == time and @plan == old @plan

  nearest = @snapshots[min(time / quarter_hour, @snapshots.size - 1)]
  if not (nearest.now <= @night.now <= time) { @night = nearest.value }

  while @night.now < time {
    decreases time - @night.now
    invariant @night.now <= time and fresh_run(@plan, @night.now) == @night
    invariant every index, snapshot in @snapshots {
      snapshot.now == index * quarter_hour and fresh_run(@plan, snapshot.now) == snapshot.value
    }

    // The steps match each half of this to the same half of a fresh run's tick.
    due = @plan.due_at(@night.now + 1)
    spec before = @night
    prove identical(due, orders_due(@plan, @night.now + 1))
    prove identical(fresh_run(@plan, @night.now), some(@night))
    @night.advance(1)
    prove identical(after_tick(before), some(@night))
    spec reached = @night
    @night.carry_out(due)
    prove identical(after_orders(reached, due), some(@night))
    prove fresh_run(@plan, @night.now) == @night
    if @night.now == @snapshots.size * quarter_hour { @snapshots.push(Frozen.of(@night)) }
  }
}

// Takes a revised plan, and works out again whatever that changes, up to the clock's time. Returns
// false, and takes nothing, if the plan changes what's fixed for the night.
pub fn Timeline.follow(edit self, revised: Plan) -> Bool {
  claim result
    == (revised.town == old @plan.town and revised.roster.crews.size == old @plan.roster.crews.size)
  claim if result { @plan == revised and @night.now == old @night.now } else { self == old self }

  if revised.town != @plan.town { return false }
  if revised.roster.crews.size != @plan.roster.crews.size { return false }

  now = @night.now
  unchanged =
    @snapshots.find_last_where(snapshot => revised.until(snapshot.now) == @plan.until(snapshot.now))
  if unchanged is some(last) {
    proof later_orders_change_nothing(revised, @plan, @snapshots[last].now)
    @snapshots.truncate(last + 1)
    (@plan, @night) = (revised, @snapshots[last].value)
  } else {
    self = Timeline.begin(revised) else panic("it has the same depots, and as many plows")
  }

  @go_to(now)
  true
}
