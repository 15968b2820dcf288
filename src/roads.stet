// Finds legal routes through a town, for plows and for cars.
import ./grid { Lane, by_lane, lane_count }
import ./town { Town }

// A flag for each lane.
pub type LaneSet = [Bool; lane_count]

pub const all_lanes: LaneSet = [true; lane_count]

// A town whose legal turns have been worked out, so that it's quick to search.
pub type Roads { pub readonly town: Town, exits: List<List<Lane>> }
  claim @exits.size == lane_count
  claim every from: Lane, to: Lane { @exits[from].has(to) == @town.may_follow(from, to) }

pub fn Roads.new(take town: Town) -> Roads {
  claim result.town == town

  exits = List.filled_by(lane_count, from => lanes_where(to => town.may_follow(from, to)))
  Roads { town, exits }
}

pub inline fn lanes_where(is_wanted: fn(Lane) -> Bool) -> List<Lane> {
  List<Lane>.filled_by(lane_count, lane => lane).filter(lane => is_wanted(lane))
}

// Whether a route keeps to open lanes and makes only legal turns.
pub spec fn is_drivable(town: Town, open: LaneSet, route: [Lane]) -> Bool {
  (every i in 0..route.size { open[route[i]] })
    and (every i in 1..route.size { town.may_follow(route[i - 1], route[i]) })
}

pub spec fn is_legal(town: Town, starts: [Lane], open: LaneSet, route: [Lane]) -> Bool {
  route.size > 0 and starts.has(route[0]) and is_drivable(town, open, route)
}

// How a search first came to a lane. `blocks` counts the lanes that are driven before it.
data Arrival { blocks: Size, from: Lane? }

data Search { arrivals: [Arrival?; lane_count] }

fn Search.reaches(self, lane: Lane) -> Bool { @arrivals[lane] is not none }

spec fn Search.blocks_to(self, lane: Lane) -> Int { @arrivals[lane]?.blocks else 0 }

spec fn Search.lanes_reached(self) -> Int { @arrivals.count(arrival => arrival is not none) }

// Each lane that was reached is a start, or is one legal turn on from a nearer lane.
spec fn Search.is_sound(self, town: Town, starts: [Lane], open: LaneSet) -> Bool {
  every lane: Lane {
    if @arrivals[lane] is some(arrival) {
      open[lane] and match arrival.from {
        none => starts.has(lane) and arrival.blocks == 0
        some(from) => town.may_follow(from, lane)
          and @arrivals[from] is some(before)
          and before.blocks + 1 == arrival.blocks
      }
    }
  }
}

spec fn Search.reaches_all(self, lanes: [Lane], open: LaneSet, within_blocks: Int) -> Bool {
  every lane in lanes {
    if open[lane] { @reaches(lane) and @blocks_to(lane) <= within_blocks }
  }
}

// No lane that could be driven to has been missed, and nor has a shorter way to one.
spec fn Search.is_complete(self, town: Town, starts: [Lane], open: LaneSet) -> Bool {
  @reaches_all(starts, open, 0) and every from: Lane, to: Lane {
    if @reaches(from) and open[to] and town.may_follow(from, to) {
      @reaches(to) and @blocks_to(to) <= @blocks_to(from) + 1
    }
  }
}

spec fn Search.is_nearest_first(self, lanes: [Lane]) -> Bool {
  every i in 1..lanes.size { @blocks_to(lanes[i - 1]) <= @blocks_to(lanes[i]) }
}

// Searches breadth first, so each lane is reached in the fewest blocks.
fn Roads.search(self, starts: [Lane], open: LaneSet) -> Search {
  claim result.is_sound(@town, starts, open)
  claim result.is_complete(@town, starts, open)

  var found = Search { arrivals: [none; lane_count] }, queue = List<Lane>()
  for index, lane in starts {
    invariant found.reaches_all(starts[..index], open, 0)

    if open[lane] and not found.reaches(lane) {
      found.arrivals[lane] = Arrival { blocks: 0, from: none }
      queue.push(lane)
    }
  }

  var done: Size = 0
  while done < queue.size {
    decreases lane_count - done

    // The queue holds every lane reached so far.
    invariant every other: Lane { found.reaches(other) == queue.has(other) }

    // All that follows its first `done` is reached, at most one block farther on.
    invariant every i in 0..done {
      found.reaches_all(@exits[queue[i]], open, found.blocks_to(queue[i]) + 1)
    }

    // It's in order of distance, and what's waiting in it is at most one block apart.
    invariant found.is_nearest_first(queue)
    invariant if done < queue.size {
      every other: Lane { found.blocks_to(other) <= found.blocks_to(queue[done]) + 1 }
    }

    from = queue[done]
    arrival = found.arrivals[from] else panic("a queued lane has been reached")
    for index, to in @exits[from] {
      invariant queue.size == found.lanes_reached()
      invariant done < queue.size and queue[done] == from and found.arrivals[from] == arrival
      invariant found.is_sound(@town, starts, open)

      // The queue still holds every lane reached, so none is left unexplored.
      invariant every other: Lane { found.reaches(other) == queue.has(other) }
      invariant found.reaches_all(starts, open, 0)
      invariant found.reaches_all(@exits[from][..index], open, arrival.blocks + 1)
      invariant every i in 0..done {
        found.reaches_all(@exits[queue[i]], open, found.blocks_to(queue[i]) + 1)
      }

      invariant found.is_nearest_first(queue)

      if open[to] and not found.reaches(to) {
        found.arrivals[to] = Arrival { blocks: arrival.blocks + 1, from }
        queue.push(to)
      }
    }

    done += 1
  }

  found
}

// Each lane was come to from a nearer one, so the way back never goes round in a circle.
spec fn Search.leads_back(self) -> Bool {
  every lane: Lane {
    if @arrivals[lane]?.from is some(from) { @blocks_to(from) < @blocks_to(lane) }
  }
}

// The lanes to drive, in order, up to and including `goal`.
fn Search.route_to(self, goal: Lane) -> List<Lane> {
  require @reaches(goal)
  proved require @leads_back()
  claim result.last() == goal
  claim every town: Town, starts: List<Lane>, open: LaneSet {
    if @is_sound(town, starts, open) {
      is_legal(town, starts, open, result) and result.size == @blocks_to(goal) + 1
    }
  }

  var route: List<Lane> = [goal]
  while @arrivals[route[0]]?.from is some(from) {
    decreases @blocks_to(route[0])
    invariant every town: Town, starts: List<Lane>, open: LaneSet {
      if @is_sound(town, starts, open) {
        @reaches(route[0])
          and is_drivable(town, open, route)
          and @blocks_to(route[0]) + route.size == @blocks_to(goal) + 1
      }
    }

    route.insert(0, from)
  }

  route
}

// A complete search reaches each lane of a legal route in turn, and no later than the route does.
proof fn finds_every_route(found: Search, town: Town, starts: [Lane], open: LaneSet) {
  require found.is_complete(town, starts, open)
  claim every route: List<Lane> {
    if is_legal(town, starts, open, route) {
      every i in 0..route.size { found.reaches(route[i]) and found.blocks_to(route[i]) <= i }
    }
  }
}

// A route of any length. A claim about every List leaves out those that are too long to store, so
// two of them can't always be joined.
pub spec data Drive { lanes: List<Lane> }

pub spec fn can_reach(town: Town, starts: [Lane], open: LaneSet, goal: Lane) -> Bool {
  any drive: Drive {
    is_legal(town, starts, open, drive.lanes) and goal_of(drive.lanes) == goal
  }
}

proof fn finds_only_routes(found: Search, town: Town, starts: [Lane], open: LaneSet, goal: Lane) {
  require found.is_sound(town, starts, open) and found.reaches(goal)
  claim can_reach(town, starts, open, goal)
  decreases found.blocks_to(goal)

  if found.arrivals[goal]?.from is some(from) {
    finds_only_routes(found, town, starts, open, from)
    prove every drive: Drive {
      if is_legal(town, starts, open, drive.lanes) and goal_of(drive.lanes) == from {
        can_reach(town, starts, open, goal)
      }
    } by {
      reaches_by(town, starts, open, Drive { lanes: drive.lanes + [goal] })
    }
  } else {
    reaches_by(town, starts, open, Drive { lanes: [goal] })
  }
}

proof fn reaches_by(town: Town, starts: [Lane], open: LaneSet, drive: Drive) {
  require is_legal(town, starts, open, drive.lanes)
  claim can_reach(town, starts, open, goal_of(drive.lanes))
}

// The lanes that can be driven to from any of `starts`, over open lanes.
pub fn Roads.reachable(self, starts: [Lane], open: LaneSet) -> LaneSet {
  claim every lane: Lane { result[lane] == can_reach(@town, starts, open, lane) }

  found = @search(starts, open)

  // The search misses no lane that can be reached, and finds no other.
  proof finds_every_route(found, @town, starts, open)
  prove every lane: Lane {
    if found.reaches(lane) { can_reach(@town, starts, open, lane) }
  } by {
    finds_only_routes(found, @town, starts, open, lane)
  }

  by_lane(lane => found.reaches(lane))
}

// Whether this is a legal drive over open lanes, from the end of `from` to the end of `to`.
pub spec fn is_way(town: Town, open: LaneSet, from: Lane, route: [Lane], to: Lane) -> Bool {
  route.size > 0
    and town.may_follow(from, route[0])
    and is_drivable(town, open, route)
    and goal_of(route) == to
}

pub spec fn has_way(town: Town, open: LaneSet, from: Lane, to: Lane) -> Bool {
  any drive: Drive { is_way(town, open, from, drive.lanes, to) }
}

// The lanes that can be driven to from the end of this one, which may include itself.
pub fn Roads.beyond(self, from: Lane, open: LaneSet) -> LaneSet {
  claim every to: Lane { result[to] == has_way(@town, open, from, to) }

  @reachable(@exits[from], open)
}

// How much each lane is wanted as the end of a route, if at all. A lower rank is wanted more.
pub type Ranks<R> = [R?; lane_count]

pub spec fn goal_of(route: [Lane]) -> Lane { route.last() else 0 }

// A route to the best-ranked lane that can be reached. Among equals it takes the nearest, and then
// the first in the grid's order.
pub fn Roads.best_route<R: Ordered + Plain>(
  self,
  starts: [Lane],
  open: LaneSet,
  ranks: Ranks<R>,
) -> List<Lane>? {
  claim if result is some(route) {
    is_legal(@town, starts, open, route) and ranks[goal_of(route)] is not none
  }

  claim every other: List<Lane> {
    if is_legal(@town, starts, open, other) and ranks[goal_of(other)] is some(rank) {
      result is some(route)
        and ranks[goal_of(route)] is some(best)
        and (best, route.size) <= (rank, other.size)
    }
  }

  claim every other: Drive {
    if is_legal(@town, starts, open, other.lanes) and ranks[goal_of(other.lanes)] is some(rank) {
      result is some(route) and ranks[goal_of(route)] is some(best) and best <= rank
    }
  }

  found = @search(starts, open)
  proof finds_every_route(found, @town, starts, open)
  found.route_to(try found.best_goal(ranks))
}

fn Search.best_goal<R: Ordered + Plain>(self, ranks: Ranks<R>) -> Lane? {
  claim if result is some(goal) { @reaches(goal) and ranks[goal] is not none }
  claim every lane: Lane {
    if @reaches(lane) and ranks[lane] is some(rank) {
      result is some(goal)
        and ranks[goal] is some(best)
        and (best, @blocks_to(goal)) <= (rank, @blocks_to(lane))
    }
  }

  var best: (R, Size, Lane)? = none
  for lane in 0..lane_count {
    invariant if best is some((rank, blocks, goal)) {
      @reaches(goal) and ranks[goal] == rank and @blocks_to(goal) == blocks
    }

    arrival = @arrivals[lane] else continue
    rank = ranks[lane] else continue
    if best is some(leader) and (leader.0, leader.1) <= (rank, arrival.blocks) { continue }
    best = (rank, arrival.blocks, lane)
  }

  best.map(leader => leader.2)
}
