// The terms of the claims in plan.stet. None of this is built, and it mustn't be merged with the
// code that it checks.
part of plan

// Each timed order is for a street or a plow that's there, and no two set the same thing at the
// same time.
pub spec fn Plan.is_sound(self) -> Bool {
  has_no_clash(@timed_orders) and every timed in @timed_orders {
    (if timed.order.street() is some(link) { @town.streets[link] is not none })
      and (if timed.order.plow() is some(index) { index < @roster.crews.size })
  }
}

spec fn has_no_clash(given: [TimedOrder]) -> Bool {
  every index, one in given {
    every earlier in 0..index { given[earlier].slot() != one.slot() }
  }
}

// Whether this is the latest order for its thing whose time has come, or the evening's if none has.
pub spec fn Plan.is_in_force(self, order: Order, time: Int) -> Bool {
  (@roster.satisfies(order) and @leaves_alone(order, -1, time)) or any timed in @timed_orders {
    timed.order == order and timed.time <= time and @leaves_alone(order, timed.time, time)
  }
}

spec fn Plan.leaves_alone(self, order: Order, after: Int, until: Int) -> Bool {
  every timed in @timed_orders {
    not (after < timed.time <= until and timed.order.subject() == order.subject())
  }
}

proof fn earlier_orders_stay(kept: [TimedOrder], given: TimedOrder) {
  claim kept
      .filter(timed => timed.slot() != given.slot())
      .filter(timed => timed.time <= given.time - 1)
    == kept.filter(timed => timed.time <= given.time - 1)
}

// With its slot emptied, a thing is as it was just before that time.
proof fn stays_in_force(before: Plan, after: Plan, given: TimedOrder) {
  require after.roster == before.roster
  require every timed in after.timed_orders {
    timed.slot() != given.slot() and before.timed_orders.has(timed)
  }

  require every timed in before.timed_orders {
    timed.slot() == given.slot() or after.timed_orders.has(timed)
  }

  claim if before.is_in_force(given.order, given.time - 1) {
    after.is_in_force(given.order, given.time)
  }
}
