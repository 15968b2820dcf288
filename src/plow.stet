// One truck. It decides what to do at each junction, and can't change its mind in mid-block.
import ./dispatch { Work, leads_to_depot }
import ./grid { Junction, Lane, link_of }
import ./odometer { Odometer }
import ./roads { Roads, goal_of, lanes_where }
import ./storm { Tick }
import ./surface { Surfaces }
import ./town { Town }

pub const block_meters = 400
pub type Meters = Int where 0 <= it <= block_meters

// Salt is in kilograms. A plow goes for more when it couldn't salt a hill.
pub const hopper_size = 1500
const level_dose = 50
const hill_dose = 100
const load_per_tick = 50
pub type Salt = Int where 0 <= it <= hopper_size

// A plow is in a depot's yard, or some way along a lane.
pub type Place = yard(Junction) | along(Lane, Meters)

pub type Task =
  | off_duty
  | waiting  // It can't reach any work.
  | heading(goal: Lane)
  | plowing
  | returning  // to a depot
  | loading
  | stranded  // It needs a depot, and can't reach one.

pub type Plow {
  pub readonly place: Place,
  pub readonly task: Task = :off_duty,
  pub readonly salt: Salt = hopper_size,
  pub readonly salt_spread: Size = 0,
  pub readonly odometer: Odometer = Odometer(),
}
  // A plow that's in the middle of a pass has the salt to finish it.
  claim if @task is :plowing and @place is :along(_, meters) and meters < block_meters {
    @salt >= hill_dose
  }

  claim if @task is :loading { @place is :yard(_) }

  // The blade is never lowered or raised in mid-block, so the plowing distance is whole lanes, and
  // the part of this one that's done.
  claim @odometer.plowing % block_meters
    == if @task is :plowing and @place is :along(_, meters) { meters % block_meters } else { 0 }

pub fn Plow.new(depot: Junction) -> Plow { Plow { place: :yard(depot) } }

// In meters a tick: 12 km/h with the blade down and 24 with it raised, and a fifth less on a hill.
table speed(is_blade_down: Bool, is_hill: Bool) -> Meters {
  true  | false => 50
  true  | true  => 40
  false | false => 100
  false | true  => 80
}

// The junction that the plow stands at, or none in mid-block.
pub fn Place.junction(self, town: Town) -> Junction? {
  claim if self is :yard(junction) { result == junction }
  claim if self is :along(lane, meters) {
    if meters < 400 { result is none } else { result == town.end_of(lane) }
  }

  match self {
    :yard(junction) => junction
    :along(lane, meters) => if meters == block_meters { town.end_of(lane) } else { none }
  }
}

// Whether this is one of the town's depots or lanes.
pub spec fn Place.is_in(self, town: Town) -> Bool {
  match self {
    :yard(junction) => town.has_depot(junction)
    :along(lane, _) => town.has_lane(lane)
  }
}

// The lanes that may be entered next.
pub fn Place.exits(self, town: Town) -> List<Lane> {
  claim every to: Lane {
    result.has(to) == match self {
      :yard(junction) => town.leaves_from(junction, to)
      :along(lane, _) => town.may_follow(lane, to)
    }
  }

  match self {
    :yard(junction) => lanes_where(to => town.leaves_from(junction, to))
    :along(lane, _) => lanes_where(to => town.may_follow(lane, to))
  }
}

// The lane that the plow is heading for or plowing.
pub fn Plow.goal(self) -> Lane? {
  claim every lane: Lane {
    (result == lane)
      == (@task == :heading(lane) or (@task is :plowing and @place is :along(on, _) and on == lane))
  }

  if @task is :heading(goal) { return goal }
  if @task is :plowing and @place is :along(lane, _) { return lane }
  none
}

pub spec fn Plow.is_parked(self) -> Bool {
  @place is :yard(_) and @task is :off_duty and @salt == hopper_size
}

// Whether a pass along this lane is under way.
pub spec fn Plow.is_plowing(self, lane: Lane) -> Bool {
  @task is :plowing and @place is :along(on, meters) and on == lane and meters < block_meters
}

// A plow that has begun to load fills right up.
pub fn Plow.needs_salt(self) -> Bool {
  claim result == (@salt < if @task is :loading { 1500 } else { 100 })

  @salt < hill_dose or (@task is :loading and @salt < hopper_size)
}

// Whether `next` is this plow once it has decided what to do, wherever it is and whatever its
// state.
pub spec fn Plow.decides(self, next: Plow, roads: Roads, is_on_duty: Bool, work: Work) -> Bool {
  junction = @place.junction(roads.town) else return next == self
  if next.odometer != @odometer or next.salt_spread != @salt_spread { return false }

  if is_on_duty and not @needs_salt() {
    next.salt == @salt and @heads_for_work(next, roads, work)
  } else if roads.town.has_depot(junction) {
    next.place == :yard(junction)
      and next.salt == min(@salt + 50, 1500)
      and next.task == if @salt < 1500 { :loading } else { :off_duty }
  } else {
    next.salt == @salt and @heads_for_depot(next, roads.town)
  }
}

// It takes the first lane of the best route, and lowers the blade only if that lane is its goal. It
// waits only when it can't reach any work.
pub spec fn Plow.heads_for_work(self, next: Plow, roads: Roads, work: Work) -> Bool {
  starts = @place.exits(roads.town)
  goal = next.goal()
    else return next.task is :waiting
      and next.place == @place
      and work.is_out_of_reach(roads, starts)

  any route: List<Lane> {
    work.is_best(roads, starts, route)
      and goal_of(route) == goal
      and next.place == :along(route[0], 0)
      and (next.task is :plowing) == (route[0] == goal)
  }
}

// It takes the first lane of a shortest route to a depot. It's stranded only when there's no route.
pub spec fn Plow.heads_for_depot(self, next: Plow, town: Town) -> Bool {
  starts = @place.exits(town)
  if next.task is :stranded {
    return next.place == @place
      and every route: List<Lane> { not leads_to_depot(town, starts, route) }
  }

  next.task is :returning and any route: List<Lane> {
    leads_to_depot(town, starts, route)
      and next.place == :along(route[0], 0)
      and every other: List<Lane> {
        if leads_to_depot(town, starts, other) { route.size <= other.size }
      }
  }
}

// At a junction, settles what to do next, and turns into the next lane if that means driving.
pub fn Plow.decide(edit self, roads: Roads, is_on_duty: Bool, work: Work) {
  claim (old self).decides(self, roads, is_on_duty, work)

  // A pass begins only at the start of a lane that's part of its work, on duty and with salt.
  claim if @task is :plowing and self != old self {
    @place is :along(lane, 0) and work.includes(lane) and is_on_duty and @salt >= hill_dose
  }

  // It stays put, pulls into a depot where it stands, or makes a legal turn at the end of its lane.
  claim @place == old @place
    or ((old @place).junction(roads.town) is some(junction) and match @place {
      :yard(depot) => depot == junction and roads.town.has_depot(depot)
      :along(lane, meters) => meters == 0 and (old @place).exits(roads.town).has(lane)
    })

  // Salt comes only from a depot, and deciding covers no distance.
  claim @salt == old @salt or (@place is :yard(depot) and roads.town.has_depot(depot))
  claim @odometer == old @odometer

  junction = @place.junction(roads.town) else return
  if is_on_duty and not @needs_salt() {
    @seek_work(roads, work)
  } else {
    @seek_depot(roads, junction)
  }
}

fn Plow.seek_work(edit self, roads: Roads, work: Work) {
  require @salt >= hill_dose
  proved require @place.junction(roads.town) is not none

  route = dispatch.route_to_work(roads, @place.exits(roads.town), work) else {
    @task = :waiting
    return
  }

  goal = route[route.size - 1]
  @place = :along(route[0], 0)
  @task = if route[0] == goal { :plowing } else { :heading(goal) }
}

fn Plow.seek_depot(edit self, roads: Roads, junction: Junction) {
  proved require @place.junction(roads.town) == junction

  if roads.town.has_depot(junction) {
    @place = :yard(junction)
    @task = if @salt < hopper_size { :loading } else { :off_duty }
    @salt = min(@salt + load_per_tick, hopper_size)
  } else if dispatch.route_to_depot(roads, @place.exits(roads.town)) is some(route) {
    @place = :along(route[0], 0)
    @task = :returning
  } else {
    @task = :stranded
  }
}

// Whether `next` is this plow after a tick of driving. It keeps to its lane and never stalls there,
// each meter is counted once, by the position of the blade, and a finished pass costs one dose.
pub spec fn Plow.drives(self, next: Plow, town: Town) -> Bool {
  :along(lane, before) = @place else return next == self
  if before == block_meters { return next == self }

  :along(same, after) = next.place else return false
  is_hill = town.streets[link_of(lane)]?.is_hill == true
  dose = if not @finishes_pass(next, lane) { 0 } else if is_hill { 100 } else { 50 }
  same == lane
    and next.task == @task
    and min(before + 40, block_meters) <= after <= before + 100
    and next.odometer.total == @odometer.total + after - before
    and next.odometer.plowing
      == @odometer.plowing + if @task is :plowing { after - before } else { 0 }
    and next.salt == @salt - dose
    and next.salt_spread == @salt_spread + dose
}

// Whether `next` is this plow after it has decided, and then driven for a tick.
pub spec fn Plow.takes_turn(self, next: Plow, roads: Roads, is_on_duty: Bool, work: Work) -> Bool {
  any decided: Plow {
    @decides(decided, roads, is_on_duty, work) and decided.drives(next, roads.town)
  }
}

// Whether this plow came to the end of the lane with its blade down, in becoming `next`.
pub spec fn Plow.finishes_pass(self, next: Plow, lane: Lane) -> Bool {
  next.task is :plowing and next.place == :along(lane, block_meters) and next.place != @place
}

// Moves along the lane, if there's any of it left. The lane is cleared when the pass ends.
pub fn Plow.drive(edit self, town: Town, edit surfaces: Surfaces) {
  claim (old self).drives(self, town)

  // Only the lane traveled can change, and only by a finished pass, which uses up salt.
  claim every lane: Lane {
    if (old self).finishes_pass(self, lane) {
      surfaces[lane] == (old surfaces)[lane].plowed() and @salt < old @salt
    } else {
      surfaces[lane] == (old surfaces)[lane]
    }
  }

  :along(lane, done) = @place else return
  if done == block_meters { return }

  street = town.streets[link_of(lane)] else panic("a plow only enters a lane that exists")
  is_blade_down = @task is :plowing
  meters = min(speed(is_blade_down, street.is_hill), block_meters - done)
  @place = :along(lane, done + meters)
  @odometer.record(meters, is_blade_down)

  if is_blade_down and done + meters == block_meters {
    dose = if street.is_hill { hill_dose } else { level_dose }
    surfaces[lane] = surfaces[lane].plowed()
    @salt -= dose
    @salt_spread += dose
  }
}

// All the salt that the plow has been given, whether or not it's been spread.
pub spec fn Plow.salt_taken(self) -> Int { @salt + @salt_spread }

// Whether that many ticks are enough to finish this block, take some legal way to a depot and fill
// up, even at the slowest speed, which is ten ticks to a block.
pub spec fn Plow.could_refill(self, town: Town, ticks: Int) -> Bool {
  (junction, meters_left) = match @place {
    :yard(yard) => (yard, 0)
    :along(lane, meters) => (town.end_of(lane), block_meters - meters)
  }

  spare = ticks - meters_left.ceil_div(40) - (1500 - @salt).ceil_div(50)
  if town.has_depot(junction) { return spare >= 0 }
  any route: List<Lane> {
    leads_to_depot(town, @place.exits(town), route) and 10 * route.size <= spare
  }
}

// Whether the plow, if it needs salt, has spent this tick on getting it.
pub spec fn Plow.nears_refill(self, next: Plow, town: Town) -> Bool {
  next.salt_taken() >= @salt_taken() and every ticks: Tick {
    if @needs_salt() and @could_refill(town, ticks) {
      next.salt_spread == @salt_spread
        and (next.salt == 1500 or (next.needs_salt() and next.could_refill(town, ticks - 1)))
    }
  }
}

// No orders and no other work keep a plow from its salt.
pub proof fn salt_comes_first(truck: Plow, next: Plow, roads: Roads, is_on_duty: Bool, work: Work) {
  require truck.place.is_in(roads.town) and truck.takes_turn(next, roads, is_on_duty, work)
  claim truck.nears_refill(next, roads.town)

  // What's left of a way to a depot is a way to it from the next junction.
  prove every route: List<Lane> {
    if leads_to_depot(roads.town, truck.place.exits(roads.town), route)
        and route.size > 1
        and next.place is :along(lane, _)
        and lane == route[0] {
      leads_to_depot(roads.town, next.place.exits(roads.town), route[1..])
    }
  }
}
