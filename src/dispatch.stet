// Where a plow goes next.
import ./grid { Lane, by_lane }
import ./orders { Orders }
import ./roads { Drive, Ranks, Roads, all_lanes, goal_of, is_drivable, is_legal }
import ./surface { Surfaces }
import ./town { District, Town }

// The lanes that one plow may choose among.
pub data Work {
  orders: read Orders,
  surfaces: read Surfaces,
  district: District,
  // The lanes that other plows are heading for or plowing.
  taken: [Lane],
}

pub spec fn Work.includes(self, lane: Lane) -> Bool {
  @orders.duty(lane).district == @district
    and @surfaces[lane].is_uncleared()
    and not @taken.has(lane)
}

// Whether this is a legal route to a lane of the work, and no legal route leads to one of higher
// priority, or in fewer blocks to one of the same.
pub spec fn Work.is_best(self, roads: Roads, starts: [Lane], route: [Lane]) -> Bool {
  is_legal(roads.town, starts, all_lanes, route)
    and @includes(goal_of(route))
    and every other: List<Lane> {
      if is_legal(roads.town, starts, all_lanes, other) and @includes(goal_of(other)) {
        (@orders.duty(goal_of(route)).priority, route.size)
          <= (@orders.duty(goal_of(other)).priority, other.size)
      }
    }
}

// Whether no legal route leads to any lane of the work.
pub spec fn Work.is_out_of_reach(self, roads: Roads, starts: [Lane]) -> Bool {
  every route: List<Lane> {
    not (is_legal(roads.town, starts, all_lanes, route) and @includes(goal_of(route)))
  }
}

// The way to the lane that should be plowed next, for a plow that can enter any of `starts`.
pub fn route_to_work(roads: Roads, starts: [Lane], work: Work) -> List<Lane>? {
  claim match result {
    some(route) => work.is_best(roads, starts, route)
    none => work.is_out_of_reach(roads, starts)
  }

  ranks: Ranks = by_lane(lane => {
    duty = work.orders.duty(lane)
    is_mine = duty.district == work.district and not work.taken.has(lane)
    if is_mine and work.surfaces[lane].is_uncleared() { duty.priority } else { none }
  })

  roads.best_route(starts, all_lanes, ranks)
}

// Whether this is a legal route to the depot that the district's plows start from.
pub spec fn leads_home(town: Town, district: District, route: [Lane]) -> Bool {
  route.size > 0
    and is_drivable(town, all_lanes, route)
    and town.base(district) == town.end_of(goal_of(route))
}

pub spec fn can_get_home(town: Town, district: District, starts: [Lane]) -> Bool {
  any drive: Drive {
    leads_home(town, district, drive.lanes) and starts.has(drive.lanes[0])
  }
}

pub spec fn leads_to_depot(town: Town, starts: [Lane], route: [Lane]) -> Bool {
  is_legal(town, starts, all_lanes, route) and town.has_depot(town.end_of(goal_of(route)))
}

// The way to the nearest depot, whichever district it belongs to.
pub fn route_to_depot(roads: Roads, starts: [Lane]) -> List<Lane>? {
  claim if result is some(route) { leads_to_depot(roads.town, starts, route) }

  // No plow is left stranded while there's a way, or sent the long way round.
  claim every other: List<Lane> {
    if leads_to_depot(roads.town, starts, other) {
      result is some(route) and route.size <= other.size
    }
  }

  ranks: Ranks = by_lane(lane => {
    if roads.town.has_depot(roads.town.end_of(lane)) { 0 } else { none }
  })

  roads.best_route(starts, all_lanes, ranks)
}
