// Where a plow goes next.
part dispatch_proofs

import ./grid { Junction, Lane, by_lane }
import ./orders { Roster }
import ./roads { Drive, Ranks, Roads, all_lanes, goal_of, is_drivable, is_legal, lanes_where }
import ./surface { Surfaces }
import ./town { District, Town }

// The lanes that one plow may choose among.
pub data Work {
  roster: read Roster,
  surfaces: read Surfaces,
  district: District,
  // The lanes that other plows are heading for or plowing.
  taken: [Lane],
}

pub spec fn Work.includes(self, lane: Lane) -> Bool {
  @roster.duty(lane).district == @district
    and @surfaces[lane].is_uncleared()
    and not @taken.has(lane)
}

pub fn Work.has(self, lane: Lane) -> Bool {
  claim result == @includes(lane)

  is_mine = @roster.duty(lane).district == @district and not @taken.has(lane)
  is_mine and @surfaces[lane].is_uncleared()
}

// Whether this is a legal route to a lane of the work, and no legal route leads to one of higher
// priority, to one of the same that has had fewer passes, or in fewer blocks to one of its equals.
pub spec fn Work.is_best(self, roads: Roads, starts: [Lane], route: [Lane]) -> Bool {
  is_legal(roads.town, starts, all_lanes, route)
    and @includes(goal_of(route))
    and every other: List<Lane> {
      if is_legal(roads.town, starts, all_lanes, other) and @includes(goal_of(other)) {
        (@roster.duty(goal_of(route)).priority, @surfaces[goal_of(route)].passes, route.size)
          <= (@roster.duty(goal_of(other)).priority, @surfaces[goal_of(other)].passes, other.size)
      }
    }
}

// Whether no legal route leads to any lane of the work.
pub spec fn Work.is_out_of_reach(self, roads: Roads, starts: [Lane]) -> Bool {
  every route: List<Lane> {
    not (is_legal(roads.town, starts, all_lanes, route) and @includes(goal_of(route)))
  }
}

// The way to the lane that should be plowed next, for a plow that can enter any of `starts`.
pub fn route_to_work(roads: Roads, starts: [Lane], work: Work) -> List<Lane>? {
  claim match result {
    some(route) => work.is_best(roads, starts, route)
    none => work.is_out_of_reach(roads, starts)
  }

  ranks: Ranks<(Int, Int)> = by_lane(lane => {
    if work.has(lane) {
      (work.roster.duty(lane).priority, work.surfaces[lane].passes)
    } else {
      none
    }
  })

  prove every lane: Lane {
    if work.includes(lane) {
      ranks[lane] == (work.roster.duty(lane).priority, work.surfaces[lane].passes)
    } else {
      ranks[lane] is none
    }
  }

  roads.best_route(starts, all_lanes, ranks)
}

// Whether this is a legal route to the depot that the district's plows start from.
pub spec fn leads_home(town: Town, district: District, route: [Lane]) -> Bool {
  route.size > 0
    and is_drivable(town, all_lanes, route)
    and town.base(district) == town.end_of(goal_of(route))
}

pub spec fn can_get_home(town: Town, district: District, starts: [Lane]) -> Bool {
  any drive: Drive {
    leads_home(town, district, drive.lanes) and starts.has(drive.lanes[0])
  }
}

pub spec fn leads_to_depot(town: Town, starts: [Lane], route: [Lane]) -> Bool {
  is_legal(town, starts, all_lanes, route) and town.has_depot(town.end_of(goal_of(route)))
}

// Whether this is the district's own depot, or has a legal way to it.
pub spec fn is_safe(town: Town, district: District, depot: Junction) -> Bool {
  town.base(district) == depot or any drive: Drive {
    leads_home(town, district, drive.lanes) and town.leaves_from(depot, drive.lanes[0])
  }
}

// Whether the route leads to a safe depot. Any will do for a plow that has no way home to lose.
pub spec fn leads_to_fit_depot(
  town: Town,
  district: District,
  starts: [Lane],
  route: [Lane],
) -> Bool {
  leads_to_depot(town, starts, route)
    and (is_safe(town, district, town.end_of(goal_of(route)))
      or not can_get_home(town, district, starts))
}

// The way to the nearest depot that's the district's own, or has a legal way to it. If none of
// those can be reached, it's the way to the nearest of any.
pub fn route_to_depot(roads: Roads, starts: [Lane], district: District) -> List<Lane>? {
  claim if result is some(route) { leads_to_fit_depot(roads.town, district, starts, route) }

  // No plow is left stranded while there's a way, or sent the long way round.
  claim every other: List<Lane> {
    if leads_to_depot(roads.town, starts, other) { result is not none }
  }

  claim every other: List<Lane> {
    if leads_to_fit_depot(roads.town, district, starts, other) {
      result is some(route) and route.size <= other.size
    }
  }

  prove every other: List<Lane> {
    if leads_to_depot(roads.town, starts, other)
        and is_safe(roads.town, district, roads.town.end_of(goal_of(other))) {
      can_get_home(roads.town, district, starts)
    }
  } by {
    gets_home_by_depot(roads.town, district, starts, other)
  }

  safe =
    roads.town.depots.filter(slot => slot is some(depot) and has_way_home(roads, district, depot))
  ranks: Ranks<Int> = by_lane(lane => {
    end = roads.town.end_of(lane)
    if not roads.town.has_depot(end) { none } else if safe.has(end) { 0 } else { 1 }
  })

  roads.best_route(starts, all_lanes, ranks)
}

fn has_way_home(roads: Roads, district: District, depot: Junction) -> Bool {
  claim result == is_safe(roads.town, district, depot)

  home = roads.town.base(district)
  if home == depot { return true }
  exits = lanes_where(lane => roads.town.leaves_from(depot, lane))
  prove every lane: Lane { exits.has(lane) == roads.town.leaves_from(depot, lane) }

  reached = roads.reachable(exits, all_lanes)
  any lane in 0..grid.lane_count { reached[lane] and home == roads.town.end_of(lane) }
}
