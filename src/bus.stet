// Whether the school bus has a way round its route.
import ./grid { Lane, Link, link_of }
import ./roads { LaneSet, goal_of, is_drivable }
import ./town { Town }

// Whether this is a legal drive over open lanes, at the end of which a bus could begin it again.
spec fn is_round(town: Town, open: LaneSet, route: [Lane]) -> Bool {
  route.size > 0 and is_drivable(town, open, route) and town.may_follow(goal_of(route), route[0])
}

spec fn takes_in(route: [Lane], link: Link) -> Bool {
  any lane in route { link_of(lane) == link }
}

// Whether some round goes along a side of every street that's marked as a bus route.
pub spec fn has_round(town: Town, open: LaneSet) -> Bool {
  any route: List<Lane> {
    is_round(town, open, route) and every link: Link {
      if town.streets[link] is some(street) and street.is_bus_route { takes_in(route, link) }
    }
  }
}
