// One night's storm, from the evening until the school bus leaves.
import ./dispatch { Work }
import ./grid { Lane, lane_count, link_of }
import ./orders { Orders }
import ./plan { Plan }
import ./plow { Plow }
import ./roads { Roads }
import ./storm { Storm, Tick, morning }
import ./surface { Blockage, Surface, Surfaces }

// The streets, depots, forecast and number of plows are fixed. The orders can still change.
pub type Night {
  pub readonly roads: Roads,
  pub readonly storm: Storm,
  pub readonly orders: Orders,
  pub readonly plows: List<Plow>,
  pub readonly surfaces: Surfaces = [Surface {}; lane_count],
  pub readonly now: Tick = 0,
}
  claim @plows.size == @orders.crews.size
  claim every truck in @plows { truck.place.is_in(@roads.town) }

  // No two plows are heading for or plowing the same lane.
  claim every index, truck in @plows {
    every other, rival in @plows {
      if other != index and truck.goal() is not none { rival.goal() != truck.goal() }
    }
  }

// Returns none if there are plows, but no depot for them to start from.
pub fn Night.begin(plan: Plan) -> Night? {
  claim (result is none)
    == (plan.orders.crews.size > 0 and every depot in plan.town.depots { depot is none })
  claim if result is some(night) {
    night.roads.town == plan.town
      and night.storm == plan.storm
      and night.orders == plan.orders
      and night.now == 0
      and (every lying in night.surfaces { lying == Surface { snow: 0, packed: 0, salt: 0 } })
      and every index, truck in night.plows {
        truck.place is :yard(depot)
          and depot == plan.base(plan.orders.crews[index].district)
          and truck.task is :off_duty
          and truck.salt == 1500
          and truck.odometer.total == 0
      }
  }

  var plows = List<Plow>()
  for crew in plan.orders.crews { plows.push(Plow(try plan.base(crew.district))) }
  Night { roads: Roads(plan.town), storm: plan.storm, orders: plan.orders, plows }
}

pub fn Night.is_over(self) -> Bool { @now == morning }

pub fn Night.blockage(self, lane: Lane) -> Blockage? {
  @surfaces[lane].blockage(try @roads.town.streets[link_of(lane)])
}

// Takes the orders from a revised plan. Returns false, and takes nothing, if the plan also changes
// what's fixed for the night.
pub fn Night.follow(edit self, revised: Plan) -> Bool {
  claim result
    == (revised.town == @roads.town
      and revised.storm == @storm
      and revised.orders.crews.size == @plows.size)
  claim identical(self, Night {
    ..old self,
    orders: if result { revised.orders } else { old @orders },
  })

  if revised.town != @roads.town or revised.storm != @storm { return false }
  if revised.orders.crews.size != @plows.size { return false }
  @orders = revised.orders
  true
}

// Runs the night on by some ticks, or as many as are left.
pub fn Night.advance(edit self, ticks: Size) {
  claim @now == min(old @now + ticks, morning)
  claim (old self).becomes(self, @now - old @now)

  // No plow leaves its yard before its start time.
  claim (old self).keeps_parked(self)

  // Nothing clears a lane until a plow of its district is on duty. All that falls is still there.
  claim (old self).keeps_snow(self)

  // A plow that needs salt has filled right up, if there was a legal way to a depot and the time.
  claim every index, truck in old @plows {
    if truck.needs_salt() and truck.could_refill(@roads.town, @now - old @now) {
      @plows[index].salt_taken() >= truck.salt_spread + 1500
    }
  }

  count = min(ticks, morning - @now)
  for done in 0..count {
    invariant @now == old @now + done and (old self).becomes(self, done)
    invariant every index, truck in old @plows {
      if truck.needs_salt() and truck.could_refill(@roads.town, count) {
        @plows[index].salt_taken() >= truck.salt_spread + 1500
          or (@plows[index].salt_spread == truck.salt_spread
            and @plows[index].needs_salt()
            and @plows[index].could_refill(@roads.town, count - done))
      }
    }

    @tick()
  }
}

spec fn Night.keeps_parked(self, later: Night) -> Bool {
  later.plows.size == @plows.size and every index, truck in @plows {
    if truck.is_parked() and @orders.crews[index].start >= later.now { later.plows[index] == truck }
  }
}

spec fn Night.keeps_snow(self, later: Night) -> Bool {
  every lane: Lane {
    if @is_untended(lane, later.now) {
      later.is_untended(lane, later.now)
        and later.surfaces[lane].depth() - @surfaces[lane].depth()
          == @storm.fallen_by(later.now) - @storm.fallen_by(@now)
    }
  }
}

// The lane has no salt on it and no pass under way, and no plow of its district starts before
// `until`.
spec fn Night.is_untended(self, lane: Lane, until: Int) -> Bool {
  @roads.town.has_lane(lane)
    and @surfaces[lane].salt == 0
    and (every truck in @plows { not truck.is_plowing(lane) })
    and every crew in @orders.crews {
      crew.district != @orders.duty(lane).district or crew.start >= until
    }
}

// Whether `next` follows from this night by that many ticks, and by nothing else.
pub spec fn Night.becomes(self, next: Night, ticks: Int) -> Bool {
  if ticks <= 0 { return next == self }
  any earlier: Night { @becomes(earlier, ticks - 1) and earlier.ticks_to(next) }
}

// In a tick the weather acts, each plow takes one turn in the fleet's order, and the clock moves
// on.
pub spec fn Night.ticks_to(self, next: Night) -> Bool {
  any weathered: Night, moved: Night {
    @weathers_to(weathered)
      and weathered.moves_plows(moved, @plows.size)
      and @has_plan_of(next)
      and next.plows == moved.plows
      and next.surfaces == moved.surfaces
      and next.now == @now + 1
  }
}

spec fn Night.has_plan_of(self, other: Night) -> Bool {
  other.roads == @roads and other.storm == @storm and other.orders == @orders
}

// Whether some plow finishes a pass along the lane, between this night and the next.
spec fn Night.sees_pass(self, next: Night, lane: Lane) -> Bool {
  next.plows.size == @plows.size
    and any index, truck in @plows { truck.finishes_pass(next.plows[index], lane) }
}

fn Night.tick(edit self) {
  require @now < morning
  claim (old self).ticks_to(self)
  claim (old self).keeps_parked(self)
  claim (old self).keeps_snow(self)
  claim every index, truck in old @plows { truck.nears_refill(@plows[index], @roads.town) }

  // A lane changes only by the weather, and by a pass along it that ends in this tick.
  claim every lane: Lane {
    any lying: Surface {
      (old self).weathers_lane_to(lane, lying)
        and @surfaces[lane] == if (old self).sees_pass(self, lane) { lying.plowed() } else { lying }
    }
  }

  proof storm.falls_evenly(@storm, @now)
  @weather()
  spec weathered = self
  for index in 0..@plows.size {
    invariant weathered.moves_plows(self, index)
    invariant weathered.has_plan_of(self) and @now == weathered.now
    invariant every other in 0..index {
      weathered.plows[other].nears_refill(@plows[other], @roads.town)
    }

    invariant every other in index..@plows.size { @plows[other] == weathered.plows[other] }
    invariant every other, truck in weathered.plows {
      if truck.is_parked() and @orders.crews[other].start > @now { @plows[other] == truck }
    }

    invariant every lane: Lane {
      if weathered.is_untended(lane, @now + 1) {
        @is_untended(lane, @now + 1) and @surfaces[lane] == weathered.surfaces[lane]
      }
    }

    invariant every lane: Lane {
      @surfaces[lane]
        == if weathered.sees_pass(self, lane) {
          weathered.surfaces[lane].plowed()
        } else {
          weathered.surfaces[lane]
        }
    }

    @move_plow(index)
  }

  @now += 1
}

// Whether `lying` is what this hour's snow and the street's own traffic make of a lane in one tick.
spec fn Night.weathers_lane_to(self, lane: Lane, lying: Surface) -> Bool {
  street = @roads.town.streets[link_of(lane)] else return lying == @surfaces[lane]
  hour = @now / storm.ticks_per_hour
  @now < morning
    and @surfaces[lane].weathers_to(lying, @storm.rates[hour], surface.traffic(street, hour))
}

spec fn Night.weathers_to(self, next: Night) -> Bool {
  @has_plan_of(next)
    and next.now == @now
    and next.plows == @plows
    and every lane: Lane { @weathers_lane_to(lane, next.surfaces[lane]) }
}

fn Night.weather(edit self) {
  claim (old self).weathers_to(self)

  hour = storm.hour_of(@now)
  for lane, edit lying in @surfaces {
    street = @roads.town.streets[link_of(lane)] else continue
    lying = lying.weathered(@storm.rates[hour], surface.traffic(street, hour))
  }
}

// Whether `next` follows from this night by a turn of each of its first `count` plows.
spec fn Night.moves_plows(self, next: Night, count: Int) -> Bool {
  if count <= 0 { return next == self }
  any earlier: Night {
    @moves_plows(earlier, count - 1) and earlier.moves_plow(next, count - 1)
  }
}

// The plow takes its turn by its own district and start time, and passes over just the lanes that
// are other plows' goals. Nothing else changes, but a lane whose pass it finishes.
spec fn Night.moves_plow(self, next: Night, index: Int) -> Bool {
  if not (0 <= index < @plows.size and @has_plan_of(next) and next.now == @now) { return false }

  (truck, moved, crew) = (@plows[index], next.plows[index], @orders.crews[index])
  obeys_orders = any taken: List<Lane> {
    (every lane: Lane { taken.has(lane) == @is_goal_of_another(index, lane) })
      and truck.takes_turn(moved, @roads, @now >= crew.start, Work {
        orders: @orders,
        surfaces: @surfaces,
        district: crew.district,
        taken,
      })
  }

  obeys_orders and next.plows == @plows.with_item_at(index, moved) and every lane: Lane {
    next.surfaces[lane]
      == if truck.finishes_pass(moved, lane) { @surfaces[lane].plowed() } else { @surfaces[lane] }
  }
}

fn Night.move_plow(edit self, index: Size) {
  claim (old self).moves_plow(self, index)
  claim (old @plows)[index].nears_refill(@plows[index], @roads.town)

  crew = @orders.crews[index]
  taken = @goals_of_others(index)
  work = Work { orders: @orders, surfaces: @surfaces, district: crew.district, taken }
  spec offered = work
  @plows[index].decide(@roads, @now >= crew.start, work)
  @plows[index].drive(@roads.town, edit @surfaces)
  proof plow.salt_comes_first(
    (old @plows)[index],
    @plows[index],
    @roads,
    @now >= crew.start,
    offered,
  )
}

spec fn Night.is_goal_of_another(self, index: Int, lane: Lane) -> Bool {
  any other, truck in @plows { other != index and truck.goal() == lane }
}

fn Night.goals_of_others(self, index: Size) -> List<Lane> {
  claim every lane: Lane { result.has(lane) == @is_goal_of_another(index, lane) }

  var goals = List<Lane>()
  for other, truck in @plows {
    if other != index and truck.goal() is some(goal) { goals.push(goal) }
  }

  goals
}
