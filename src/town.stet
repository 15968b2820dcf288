// The streets and depots, and the rules of the road.
import ./grid { Direction, Junction, Lane, Link, lane_count, link_count, link_of }

pub table District | letter: Char {
  a                | 'A'
  b                | 'B'
  c                | 'C'
  d                | 'D'
}

pub const district_count = 4

// A home count is drawn as one digit.
pub const max_homes = 9
pub type Homes = Int where 0 <= it <= max_homes

// One block of a street.
pub data Street {
  is_main: Bool = false,
  is_bus_route: Bool = false,
  is_hill: Bool = false,
  // A one-way street still has two sides to clear, and both run this way.
  one_way: Direction? = none,
  homes: Homes = 0,
}

pub data Town {
  streets: [Street?; link_count] = [none; link_count],
  // Each district may have a depot.
  depots: [Junction?; district_count] = [none; district_count],
}

// Whether the lane carries traffic from one junction to the other. A two-way street has a side for
// each direction, and both sides of a one-way street run its way.
pub spec fn Town.carries(self, lane: Lane, from: Junction, to: Junction) -> Bool {
  street = @streets[link_of(lane)] else return false
  ends = (grid.near_end(link_of(lane)), grid.far_end(link_of(lane)))
  match street.one_way else grid.side_of(lane) {
    :forward => ends == (from, to)
    :backward => ends == (to, from)
  }
}

pub fn Town.has_lane(self, lane: Lane) -> Bool { @streets[link_of(lane)] is not none }

pub fn Town.direction(self, lane: Lane) -> Direction {
  if @streets[link_of(lane)] is some(street) and street.one_way is some(way) { return way }
  grid.side_of(lane)
}

// Where traffic enters the lane.
pub fn Town.start_of(self, lane: Lane) -> Junction {
  link = link_of(lane)
  if @direction(lane) is :forward { grid.near_end(link) } else { grid.far_end(link) }
}

// Where traffic leaves the lane.
pub fn Town.end_of(self, lane: Lane) -> Junction {
  claim @has_lane(lane) == @carries(lane, @start_of(lane), result)

  link = link_of(lane)
  if @direction(lane) is :forward { grid.far_end(link) } else { grid.near_end(link) }
}

pub fn Town.has_depot(self, junction: Junction) -> Bool {
  claim result == any district: District { @depots[Int(district)] == junction }

  @depots.any(depot => depot == junction)
}

// The districts whose depots are at this junction.
pub fn Town.depots_at(self, junction: Junction) -> List<District> {
  District.all.filter(district => @depots[Int(district)] == junction)
}

// Where a district's plows start: at its own depot, or else at the town's first.
pub fn Town.base(self, district: District) -> Junction? {
  claim if @depots[Int(district)] is some(own) { result == own }
  claim match result {
    some(depot) => @has_depot(depot)
    none => every depot in @depots { depot is none }
  }

  @depots[Int(district)] else @depots.filter_map(depot => depot).first()
}

// Whether a driver at this junction can enter the lane.
pub fn Town.leaves_from(self, junction: Junction, lane: Lane) -> Bool {
  claim result == @carries(lane, junction, @end_of(lane))

  @has_lane(lane) and @start_of(lane) == junction
}

// Whether the only way on from the end of this lane, if there is one, is back down its street.
fn Town.is_dead_end(self, lane: Lane) -> Bool {
  every other in 0..lane_count {
    link_of(other) == link_of(lane) or not @leaves_from(@end_of(lane), other)
  }
}

// Whether a driver at the end of `from` may go on to `to`. A truck has room to turn round only at a
// dead end or in a depot's yard.
pub fn Town.may_follow(self, from: Lane, to: Lane) -> Bool {
  // Nobody leaves the streets, jumps, or drives against a one-way street.
  claim if result { @has_lane(to) and @start_of(to) == @end_of(from) }
  claim if result and @streets[link_of(to)]?.one_way is some(way) {
    @end_of(from)
      == if way is :forward { grid.near_end(link_of(to)) } else { grid.far_end(link_of(to)) }
  }

  // Any other street that leaves the junction may be taken.
  claim if @has_lane(to) and @start_of(to) == @end_of(from) and link_of(to) != link_of(from) {
    result
  }

  // Turning back along the same street is allowed at a depot, or where no other street can be
  // entered, and nowhere else.
  claim if link_of(to) == link_of(from) {
    result
      == (@carries(to, @end_of(from), @start_of(from))
        and (@has_depot(@end_of(from)) or every other: Lane {
          link_of(other) == link_of(from) or not @carries(other, @end_of(from), @end_of(other))
        }))
  }

  // So nobody turns round in a one-way street, or starts the same lane over again.
  claim if result and link_of(to) == link_of(from) {
    to != from and @streets[link_of(to)]?.one_way is none
  }

  if not @leaves_from(@end_of(from), to) { return false }
  link_of(to) != link_of(from) or @has_depot(@end_of(from)) or @is_dead_end(from)
}
