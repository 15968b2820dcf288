// Whether the school bus has a way round its route.
part bus_proofs

import ./grid { Lane, Link, lane_on, link_count, link_of, sides }
import ./roads { Drive, LaneSet, Roads, goal_of, has_way, is_drivable, is_way }
import ./town { Town }

pub spec fn is_bus_lane(town: Town, lane: Lane) -> Bool {
  town.streets[link_of(lane)] is some(street) and street.is_bus_route
}

// Whether this is a legal drive over open lanes, at the end of which a bus could begin it again.
spec fn is_round(town: Town, open: LaneSet, route: [Lane]) -> Bool {
  route.size > 0 and is_drivable(town, open, route) and town.may_follow(goal_of(route), route[0])
}

spec fn takes_in(route: [Lane], link: Link) -> Bool {
  any lane in route { link_of(lane) == link }
}

// Whether some round goes along a side of every street that's marked as a bus route.
pub spec fn has_round(town: Town, open: LaneSet) -> Bool {
  opaque

  any drive: Drive {
    is_round(town, open, drive.lanes) and every link: Link {
      if town.streets[link] is some(street) and street.is_bus_route { takes_in(drive.lanes, link) }
    }
  }
}

// Whether streets are marked as a bus route, and no round over the open lanes takes them all in.
pub fn has_no_way_round(roads: Roads, open: LaneSet) -> Bool {
  claim result
    == ((any lane: Lane { is_bus_lane(roads.town, lane) }) and not has_round(roads.town, open))

  marked = List<Link>
    .filled_by(link_count, link => link)
    .filter(link => roads.town.streets[link]?.is_bus_route == true)
  prove every lane: Lane { is_bus_lane(roads.town, lane) == marked.has(link_of(lane)) }

  first = marked.first() else return false
  proof round_needs_just_a_hub(roads.town, open, marked)
  not sides(first).any(hub => serves_all(roads, open, hub, marked))
}

// Whether a bus could go from `hub` to some side of each street, and back. Those trips, one after
// another, make a round.
fn serves_all(roads: Roads, open: LaneSet, hub: Lane, links: [Link]) -> Bool {
  claim result == is_hub(roads.town, open, hub, links)

  onward = roads.beyond(hub, open)
  links.all(link => sides(link).any(lane => onward[lane] and roads.beyond(lane, open)[hub]))
}
