// The terms of the claims in night.stet. None of this is built, and it mustn't be merged with the
// code that it checks.
part of night

// Whether `next` follows from this night by that many ticks, and by nothing else.
pub spec fn Night.becomes(self, next: Night, ticks: Int) -> Bool {
  if ticks <= 0 { return next == self }
  any earlier: Night { @becomes(earlier, ticks - 1) and earlier.ticks_to(next) }
}

// In a tick the weather acts, each plow takes one turn in the fleet's order, and the clock moves
// on.
pub spec fn Night.ticks_to(self, next: Night) -> Bool {
  any weathered: Night, moved: Night {
    @weathers_to(weathered)
      and weathered.moves_plows(moved, @plows.size)
      and @has_plan_of(next)
      and next.plows == moved.plows
      and next.surfaces == moved.surfaces
      and next.now == @now + 1
  }
}

spec fn Night.has_plan_of(self, other: Night) -> Bool {
  other.roads == @roads and other.storm == @storm and other.roster == @roster
}

spec fn Night.weathers_to(self, next: Night) -> Bool {
  @has_plan_of(next)
    and next.now == @now
    and next.plows == @plows
    and every lane: Lane { @weathers_lane_to(lane, next.surfaces[lane]) }
}

// Whether `lying` is what this hour's snow and the street's own traffic make of a lane in one tick.
spec fn Night.weathers_lane_to(self, lane: Lane, lying: Surface) -> Bool {
  street = @roads.town.streets[link_of(lane)] else return lying == @surfaces[lane]
  hour = @now / storm.ticks_per_hour
  @now < morning
    and @surfaces[lane].weathers_to(lying, @storm.rates[hour], surface.traffic(street, hour))
}

// Whether `next` follows from this night by a turn of each of its first `count` plows.
spec fn Night.moves_plows(self, next: Night, count: Int) -> Bool {
  if count <= 0 { return next == self }
  any earlier: Night {
    @moves_plows(earlier, count - 1) and earlier.moves_plow(next, count - 1)
  }
}

// The plow takes its turn by its own district and start time, and passes over just the lanes that
// other plows hold. Nothing else changes, but a lane whose pass it finishes.
spec fn Night.moves_plow(self, next: Night, index: Int) -> Bool {
  if not (0 <= index < @plows.size and @has_plan_of(next) and next.now == @now) { return false }

  (truck, moved, crew) = (@plows[index], next.plows[index], @roster.crews[index])
  obeys_orders = any taken: List<Lane> {
    (every lane: Lane { taken.has(lane) == @is_held_by_another(index, lane) })
      and truck.takes_turn(moved, @roads, @now >= crew.start, Work {
        roster: @roster,
        surfaces: @surfaces,
        district: crew.district,
        taken,
      })
  }

  obeys_orders and next.plows == @plows.with_item_at(index, moved) and every lane: Lane {
    next.surfaces[lane]
      == if truck.finishes_pass(moved, lane) { @surfaces[lane].plowed() } else { @surfaces[lane] }
  }
}

// A plow that needs salt spends its turn on getting it.
spec fn Night.nears_refill(self, next: Night, index: Size) -> Bool {
  @plows[index].nears_refill(next.plows[index], @roads.town, @roster.crews[index].district)
}

// A plow never loses the way to its own depot by going for salt or being called in.
spec fn Night.keeps_way_home(self, next: Night, index: Size) -> Bool {
  crew = @roster.crews[index]
  @plows[index].keeps_way_home(next.plows[index], @roads.town, @now >= crew.start, crew.district)
}

// A plow that's heading for work never enters, with its blade up, an uncleared lane of its district
// that no other plow is heading for or plowing.
spec fn Night.plows_on_the_way(self, next: Night, index: Size) -> Bool {
  if @plows[index].place.junction(@roads.town) is not none
      and next.plows[index].task is :heading(_)
      and next.plows[index].place is :along(lane, _)
      and @roster.duty(lane).district == @roster.crews[index].district
      and @surfaces[lane].is_uncleared() {
    @is_held_by_another(index, lane)
  }
}

// A plow never heads for a lane while it could choose one of the same priority that has had fewer
// passes.
spec fn Night.takes_fewest_passes(self, next: Night, index: Size) -> Bool {
  if @plows[index].place.junction(@roads.town) is not none
      and next.plows[index].goal() is some(goal) {
    every route: List<Lane> {
      if is_legal(@roads.town, @plows[index].place.exits(@roads.town), all_lanes, route)
          and @roster.duty(goal_of(route)) == @roster.duty(goal)
          and @surfaces[goal_of(route)].is_uncleared()
          and not @is_held_by_another(index, goal_of(route)) {
        @surfaces[goal].passes <= @surfaces[goal_of(route)].passes
      }
    }
  }
}

spec fn Night.is_held_by_another(self, index: Int, lane: Lane) -> Bool {
  any other, truck in @plows { other != index and truck.holds(lane) }
}

// Whether some plow finishes a pass along the lane, between this night and the next.
spec fn Night.sees_pass(self, next: Night, lane: Lane) -> Bool {
  next.plows.size == @plows.size
    and any index, truck in @plows { truck.finishes_pass(next.plows[index], lane) }
}

spec fn Night.keeps_parked(self, later: Night) -> Bool {
  later.plows.size == @plows.size and every index, truck in @plows {
    if truck.is_parked() and @roster.crews[index].start >= later.now { later.plows[index] == truck }
  }
}

spec fn Night.keeps_snow(self, later: Night) -> Bool {
  every lane: Lane {
    if @is_untended(lane, later.now) {
      later.is_untended(lane, later.now)
        and later.surfaces[lane].depth() - @surfaces[lane].depth()
          == @storm.fallen_by(later.now) - @storm.fallen_by(@now)
    }
  }
}

// The lane has no salt on it and no pass under way, and no plow of its district starts before
// `until`.
spec fn Night.is_untended(self, lane: Lane, until: Int) -> Bool {
  @roads.town.has_lane(lane)
    and @surfaces[lane].salt == 0
    and (every truck in @plows { not truck.is_plowing(lane) })
    and every crew in @roster.crews {
      crew.district != @roster.duty(lane).district or crew.start >= until
    }
}

// To a proof, this is none if carrying out the orders wouldn't return.
fn roster_after(before: Roster, due: [Order]) -> Roster? {
  var next = copy before
  next.carry_out_all(due)
  next
}
