// The terms of the claims about a plow. None of this is built, and it mustn't be merged with the
// code that it checks. It spells out the figures of NOTES.md, so that a slip in a constant is
// caught.
part of plow

// Whether `next` is this plow after it has decided, and then driven for a tick.
pub spec fn Plow.takes_turn(self, next: Plow, roads: Roads, is_on_duty: Bool, work: Work) -> Bool {
  any decided: Plow {
    @decides(decided, roads, is_on_duty, work) and decided.drives(next, roads.town)
  }
}

// Whether `next` is this plow once it has decided what to do, wherever it is and whatever its
// state.
pub spec fn Plow.decides(self, next: Plow, roads: Roads, is_on_duty: Bool, work: Work) -> Bool {
  junction = @place.junction(roads.town) else return next == self
  if next.odometer != @odometer or next.salt_spread != @salt_spread { return false }

  if is_on_duty and not @needs_salt() {
    next.salt == @salt and @heads_for_work(next, roads, work)
  } else if roads.town.has_depot(junction) {
    next.place == :yard(junction)
      and next.salt == min(@salt + 50, 1500)
      and next.task == if @salt < 1500 { :loading } else { :off_duty }
  } else {
    next.salt == @salt and @heads_for_depot(next, roads.town, work.district)
  }
}

// It takes the first lane of the best route, and lowers the blade exactly if that lane is part of
// its work. It waits only when it can't reach any work.
pub spec fn Plow.heads_for_work(self, next: Plow, roads: Roads, work: Work) -> Bool {
  starts = @place.exits(roads.town)
  goal = next.goal()
    else return next.task is :waiting
      and next.place == @place
      and work.is_out_of_reach(roads, starts)

  any route: List<Lane> {
    work.is_best(roads, starts, route)
      and goal_of(route) == goal
      and next.place == :along(route[0], 0)
      and (next.task is :plowing(_)) == work.includes(route[0])
  }
}

// It takes the first lane of a shortest route to a fit depot. It's stranded only when there's no
// route to any depot.
pub spec fn Plow.heads_for_depot(self, next: Plow, town: Town, district: District) -> Bool {
  starts = @place.exits(town)
  if next.task is :stranded {
    return next.place == @place
      and every route: List<Lane> { not leads_to_depot(town, starts, route) }
  }

  next.task is :returning and any route: List<Lane> {
    leads_to_fit_depot(town, district, starts, route)
      and next.place == :along(route[0], 0)
      and every other: List<Lane> {
        if leads_to_fit_depot(town, district, starts, other) { route.size <= other.size }
      }
  }
}

// Whether `next` is this plow after a tick of driving. It keeps to its lane and never stalls there,
// each meter is counted once, by the position of the blade, and a finished pass costs one dose.
pub spec fn Plow.drives(self, next: Plow, town: Town) -> Bool {
  :along(lane, before) = @place else return next == self
  if before == block_meters { return next == self }

  :along(same, after) = next.place else return false
  is_hill = town.streets[link_of(lane)]?.is_hill == true
  dose = if not @finishes_pass(next, lane) { 0 } else if is_hill { 100 } else { 50 }
  same == lane
    and next.task == @task
    and min(before + 40, block_meters) <= after <= before + 100
    and next.odometer.total == @odometer.total + after - before
    and next.odometer.plowing
      == @odometer.plowing + if @task is :plowing(_) { after - before } else { 0 }
    and next.salt == @salt - dose
    and next.salt_spread == @salt_spread + dose
}

// Whether this plow came to the end of the lane with its blade down, in becoming `next`.
pub spec fn Plow.finishes_pass(self, next: Plow, lane: Lane) -> Bool {
  next.task is :plowing(_) and next.place == :along(lane, block_meters) and next.place != @place
}

// Whether a pass along this lane is under way.
pub spec fn Plow.is_plowing(self, lane: Lane) -> Bool {
  @task is :plowing(_) and @place is :along(on, meters) and on == lane and meters < block_meters
}

// Whether the plow is heading for this lane, or plowing it.
pub spec fn Plow.holds(self, lane: Lane) -> Bool {
  match @task {
    :heading(goal) => goal == lane
    :plowing(goal) => goal == lane or (@place is :along(on, _) and on == lane)
    else => false
  }
}

pub spec fn Plow.is_parked(self) -> Bool {
  @place is :yard(_) and @task is :off_duty and @salt == hopper_size
}

// Whether this is one of the town's depots or lanes.
pub spec fn Place.is_in(self, town: Town) -> Bool {
  match self {
    :yard(junction) => town.has_depot(junction)
    :along(lane, _) => town.has_lane(lane)
  }
}

// Whether the district's own depot is here, at the end of this lane, or some legal way on.
pub spec fn Place.has_way_home(self, town: Town, district: District) -> Bool {
  junction = match self {
    :yard(yard) => yard
    :along(lane, _) => town.end_of(lane)
  }

  town.base(district) == junction or can_get_home(town, district, @exits(town))
}

// Whether the plow, if it needs salt or has been called in, can still reach its own depot as
// `next`.
pub spec fn Plow.keeps_way_home(
  self,
  next: Plow,
  town: Town,
  is_on_duty: Bool,
  district: District,
) -> Bool {
  if is_on_duty and not @needs_salt() { return true }
  next.place.has_way_home(town, district) or not @place.has_way_home(town, district)
}

// All the salt that the plow has been given, whether or not it's been spread.
pub spec fn Plow.salt_taken(self) -> Int { @salt + @salt_spread }

// Whether that many ticks are enough to finish this block, take some legal way to a fit depot and
// fill up, even at the slowest speed, which is ten ticks to a block.
pub spec fn Plow.could_refill(self, town: Town, district: District, ticks: Int) -> Bool {
  (junction, meters_left) = match @place {
    :yard(yard) => (yard, 0)
    :along(lane, meters) => (town.end_of(lane), block_meters - meters)
  }

  spare = ticks - meters_left.ceil_div(40) - (1500 - @salt).ceil_div(50)
  if town.has_depot(junction) { return spare >= 0 }
  any route: List<Lane> {
    leads_to_fit_depot(town, district, @place.exits(town), route) and 10 * route.size <= spare
  }
}

// Whether the plow, if it needs salt, has spent this tick on getting it.
pub spec fn Plow.nears_refill(self, next: Plow, town: Town, district: District) -> Bool {
  next.salt_taken() >= @salt_taken() and every ticks: Tick {
    if @needs_salt() and @could_refill(town, district, ticks) {
      next.salt_spread == @salt_spread
        and (next.salt == 1500
          or (next.needs_salt() and next.could_refill(town, district, ticks - 1)))
    }
  }
}

// Any turn keeps both rules about going to a depot.
pub proof fn turn_is_sound(truck: Plow, next: Plow, roads: Roads, is_on_duty: Bool, work: Work) {
  require truck.place.is_in(roads.town) and truck.takes_turn(next, roads, is_on_duty, work)
  claim truck.nears_refill(next, roads.town, work.district)
  claim truck.keeps_way_home(next, roads.town, is_on_duty, work.district)

  salt_comes_first(truck, next, roads, is_on_duty, work)
  depot_trip_is_safe(truck, next, roads, is_on_duty, work)
}

// A plow that's sent to a depot keeps its way home, because the depot has one.
proof fn depot_trip_is_safe(truck: Plow, next: Plow, roads: Roads, is_on_duty: Bool, work: Work) {
  require truck.place.is_in(roads.town) and truck.takes_turn(next, roads, is_on_duty, work)
  claim truck.keeps_way_home(next, roads.town, is_on_duty, work.district)

  prove every route: List<Lane> {
    if leads_to_depot(roads.town, truck.place.exits(roads.town), route)
        and is_safe(roads.town, work.district, roads.town.end_of(goal_of(route)))
        and next.place is :along(lane, _)
        and lane == route[0] {
      next.place.has_way_home(roads.town, work.district)
    }
  } by {
    if route.size > 1 {
      dispatch.gets_home_by_depot(
        roads.town,
        work.district,
        next.place.exits(roads.town),
        route[1..],
      )
    }
  }
}

// No orders and no other work keep a plow from its salt.
proof fn salt_comes_first(truck: Plow, next: Plow, roads: Roads, is_on_duty: Bool, work: Work) {
  require truck.place.is_in(roads.town) and truck.takes_turn(next, roads, is_on_duty, work)
  claim truck.nears_refill(next, roads.town, work.district)

  starts = truck.place.exits(roads.town)
  if next.place is :along(entered, _) and starts.has(entered) {
    dispatch.gets_home_by_lane(
      roads.town,
      work.district,
      starts,
      entered,
      next.place.exits(roads.town),
    )
  }

  // What's left of a way to a depot is a way to it from the next junction.
  prove every route: List<Lane> {
    if leads_to_fit_depot(roads.town, work.district, truck.place.exits(roads.town), route)
        and route.size > 1
        and next.place is :along(lane, _)
        and lane == route[0] {
      leads_to_fit_depot(roads.town, work.district, next.place.exits(roads.town), route[1..])
    }
  }
}
