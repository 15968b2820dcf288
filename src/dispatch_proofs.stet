// How routes join up into a plow's way to its own depot. None of this is built.
part of dispatch

// A plow may leave a depot by any lane, so a way to a safe depot is the start of a way home.
pub proof fn gets_home_by_depot(town: Town, district: District, starts: [Lane], route: [Lane]) {
  require leads_to_depot(town, starts, route)
    and is_safe(town, district, town.end_of(goal_of(route)))
  claim can_get_home(town, district, starts)

  depot = town.end_of(goal_of(route))
  if town.base(district) != depot {
    prove every onward: Drive {
      if leads_home(town, district, onward.lanes) and town.leaves_from(depot, onward.lanes[0]) {
        can_get_home(town, district, starts)
      }
    } by {
      gets_home_in_two(town, district, starts, route, onward.lanes)
    }
  }
}

// A plow that has a way home after its next lane has one now.
pub proof fn gets_home_by_lane(
  town: Town,
  district: District,
  starts: [Lane],
  lane: Lane,
  exits: [Lane],
) {
  require starts.has(lane) and every exit in exits { town.may_follow(lane, exit) }
  claim if can_get_home(town, district, exits) { can_get_home(town, district, starts) }

  first: List<Lane> = [lane]
  prove goal_of(first) == lane and is_legal(town, starts, all_lanes, first)
  prove every onward: Drive {
    if leads_home(town, district, onward.lanes) and exits.has(onward.lanes[0]) {
      can_get_home(town, district, starts)
    }
  } by {
    gets_home_in_two(town, district, starts, first, onward.lanes)
  }
}

proof fn gets_home_in_two(
  town: Town,
  district: District,
  starts: [Lane],
  first: [Lane],
  second: [Lane],
) {
  require is_legal(town, starts, all_lanes, first) and leads_home(town, district, second)
  require town.may_follow(goal_of(first), second[0])
  claim can_get_home(town, district, starts)

  prove is_drivable(town, all_lanes, first + second) and goal_of(first + second) == goal_of(second)
}
