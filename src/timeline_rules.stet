// What a fresh run of a plan is, and the rules that it keeps. None of this is built, and it mustn't
// be merged with the code that it checks.
part of timeline

// The night begins by the evening's plan, and goes on a tick at a time. As the clock reaches each
// time, the orders for that time are carried out.
pub spec fn fresh_run(plan: Plan, time: Int) -> Night? {
  reached = if time <= 0 {
    try Night.begin(Plan { ..plan, timed_orders: [] })
  } else {
    try after_tick(try fresh_run(plan, time - 1))
  }

  after_orders(reached, orders_due(plan, time))
}

spec fn orders_due(plan: Plan, time: Int) -> [Order] {
  plan.timed_orders.filter(timed => timed.time == time).map(timed => timed.order)
}

// To a proof, these two are none if the call wouldn't return.
fn after_tick(night: Night) -> Night? {
  var next = copy night
  next.advance(1)
  next
}

fn after_orders(night: Night, due: [Order]) -> Night? {
  var next = copy night
  next.carry_out(due)
  next
}

// Whether two plans differ only in orders that come after this time.
pub spec fn agree_until(one: Plan, other: Plan, time: Int) -> Bool {
  one.town == other.town
    and one.storm == other.storm
    and one.roster == other.roster
    and one.timed_orders.filter(timed => timed.time <= time)
      == other.timed_orders.filter(timed => timed.time <= time)
}

// An order changes nothing before its time.
pub proof fn later_orders_change_nothing(one: Plan, other: Plan, time: Int) {
  require agree_until(one, other, time)
  claim every earlier in 0..=time { fresh_run(one, earlier) == fresh_run(other, earlier) }
  decreases time + 1

  if time < 0 { return }
  splits_by_time(one.timed_orders, time)
  splits_by_time(other.timed_orders, time)
  later_orders_change_nothing(one, other, time - 1)
}

proof fn splits_by_time(given: [TimedOrder], time: Int) {
  claim given.filter(timed => timed.time <= time).filter(timed => timed.time <= time - 1)
    == given.filter(timed => timed.time <= time - 1)
  claim given.filter(timed => timed.time <= time).filter(timed => timed.time == time)
    == given.filter(timed => timed.time == time)
}

// Even at its own time, it hasn't yet moved a plow or any snow.
pub proof fn due_orders_move_nothing(one: Plan, other: Plan, time: Tick) {
  require agree_until(one, other, time - 1)
  claim if fresh_run(one, time) is some(first) and fresh_run(other, time) is some(second) {
    first.plows == second.plows and first.surfaces == second.surfaces
  }

  later_orders_change_nothing(one, other, time - 1)
}

// A correction changes nothing on the streets before the hour that it's for. That is, two plans
// that differ only in hours that haven't begun by this time have given the same night so far.
pub proof fn later_snow_changes_nothing(one: Plan, other: Plan, time: Tick) {
  require one == Plan { ..other, storm: one.storm }
  require every hour, rate in one.storm.rates {
    if hour * storm.ticks_per_hour < time { other.storm.rates[hour] == rate }
  }

  claim if fresh_run(one, time) is some(first) and fresh_run(other, time) is some(second) {
    first.looks_like(second)
  }

  if time > 0 {
    later_snow_changes_nothing(one, other, time - 1)
    first = fresh_run(one, time - 1) else return
    second = fresh_run(other, time - 1) else return
    night.turns_ignore_other_hours(first, second, first.plows.size)
  }
}

// The night has the plan's town and storm, and the orders that are in force at its time.
pub proof fn runs_by_plan(plan: Plan, time: Tick) {
  about fresh_run(plan, time)
  claim if fresh_run(plan, time) is some(night) {
    night.now == time
      and night.roads.town == plan.town
      and night.storm == plan.storm
      and night.roster.crews.size == plan.roster.crews.size
      and every order: Order {
        if night.roster.satisfies(order) { plan.is_in_force(order, time) }
      }
  }

  if time > 0 { runs_by_plan(plan, time - 1) }
}
