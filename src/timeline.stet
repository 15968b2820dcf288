// A plan's night, with its timed orders carried out, and a clock that can be set to any time.
import ./night { Night }
import ./plan { Plan }
import ./storm { Tick, quarter_hour }

pub type Timeline {
  pub readonly plan: Plan,
  pub readonly night: Night,
  // The night at each quarter hour that has been reached, so that going back needn't start again
  // from the evening. They're frozen because the interface copies its state for every key.
  snapshots: List<Frozen<Night>>,
}

// Returns none if there are plows, but no depot for them to start from.
pub fn Timeline.begin(take plan: Plan) -> Timeline? {
  night = try opening(plan)
  Timeline { plan, snapshots: [Frozen.of(night)], night }
}

// The night at 21:00. The plows are in the evening's depots, whatever orders are due then.
fn opening(plan: Plan) -> Night? {
  var night = try Night.begin(plan)
  night.carry_out(plan.due_at(0))
  night
}

pub fn Timeline.go_to(edit self, time: Tick) {
  nearest = @snapshots[min(time / quarter_hour, @snapshots.size - 1)]
  if not (nearest.now <= @night.now <= time) { @night = nearest.value }

  while @night.now < time {
    @night.advance(1)
    @night.carry_out(@plan.due_at(@night.now))
    if @night.now == @snapshots.size * quarter_hour { @snapshots.push(Frozen.of(@night)) }
  }
}

// Takes a revised plan, and works out again whatever that changes, up to the clock's time. Returns
// false, and takes nothing, if the plan changes what's fixed for the night.
pub fn Timeline.follow(edit self, revised: Plan) -> Bool {
  if revised.town != @plan.town or revised.storm != @plan.storm { return false }
  if revised.orders.crews.size != @plan.orders.crews.size { return false }

  now = @night.now
  unchanged =
    @snapshots.find_last_where(snapshot => revised.until(snapshot.now) == @plan.until(snapshot.now))
  if unchanged is some(last) {
    @snapshots.truncate(last + 1)
    (@plan, @night) = (revised, @snapshots[last].value)
  } else {
    self = Timeline.begin(revised) else panic("it has the same depots, and as many plows")
  }

  @go_to(now)
  true
}
