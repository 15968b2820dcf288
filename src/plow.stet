// One truck. It decides what to do at each junction, and can't change its mind in mid-block.
part plow_rules

import ./dispatch { Work, can_get_home, is_safe, leads_to_depot, leads_to_fit_depot }
import ./grid { Junction, Lane, link_of }
import ./odometer { Odometer }
import ./roads { Roads, goal_of, lanes_where }
import ./storm { Tick }
import ./surface { Surfaces }
import ./town { District, Town }

pub const block_meters = 400
pub type Meters = Int where 0 <= it <= block_meters

// Salt is in kilograms. A plow goes for more when it couldn't salt a hill.
pub const hopper_size = 1500
const level_dose = 50
const hill_dose = 100
const load_per_tick = 50
pub type Salt = Int where 0 <= it <= hopper_size

// A plow is in a depot's yard, or some way along a lane.
pub type Place = yard(Junction) | along(Lane, Meters)

pub type Task =
  | off_duty
  | waiting              // It can't reach any work.
  | heading(goal: Lane)  // with the blade up
  | plowing(goal: Lane)  // It's plowing its goal, or a lane on the way there.
  | returning            // to a depot
  | loading
  | stranded  // It needs a depot, and can't reach one.

pub type Plow {
  pub readonly place: Place,
  pub readonly task: Task = :off_duty,
  pub readonly salt: Salt = hopper_size,
  pub readonly salt_spread: Size = 0,
  pub readonly odometer: Odometer = Odometer(),
}
  // A plow that's in the middle of a pass has the salt to finish it.
  claim if @task is :plowing(_) and @place is :along(_, meters) and meters < block_meters {
    @salt >= hill_dose
  }

  claim if @task is :loading { @place is :yard(_) }

  // The blade is never lowered or raised in mid-block, so the plowing distance is whole lanes, and
  // the part of this one that's done.
  claim @odometer.plowing % block_meters
    == if @task is :plowing(_) and @place is :along(_, meters) { meters % block_meters } else { 0 }

pub fn Plow.new(depot: Junction) -> Plow { Plow { place: :yard(depot) } }

// In meters a tick: 12 km/h with the blade down and 24 with it raised, and a fifth less on a hill.
table speed(is_blade_down: Bool, is_hill: Bool) -> Meters {
  true  | false => 50
  true  | true  => 40
  false | false => 100
  false | true  => 80
}

// The junction that the plow stands at, or none in mid-block.
pub fn Place.junction(self, town: Town) -> Junction? {
  claim if self is :yard(junction) { result == junction }
  claim if self is :along(lane, meters) {
    if meters < 400 { result is none } else { result == town.end_of(lane) }
  }

  match self {
    :yard(junction) => junction
    :along(lane, meters) => if meters == block_meters { town.end_of(lane) } else { none }
  }
}

// The lanes that may be entered next.
pub fn Place.exits(self, town: Town) -> List<Lane> {
  claim every to: Lane {
    result.has(to) == match self {
      :yard(junction) => town.leaves_from(junction, to)
      :along(lane, _) => town.may_follow(lane, to)
    }
  }

  match self {
    :yard(junction) => lanes_where(to => town.leaves_from(junction, to))
    :along(lane, _) => lanes_where(to => town.may_follow(lane, to))
  }
}

// The lane that the plow chose at its last junction.
pub fn Plow.goal(self) -> Lane? {
  claim every lane: Lane {
    (result == lane) == (@task == :heading(lane) or @task == :plowing(lane))
  }

  if @task is :heading(goal) | :plowing(goal) { goal } else { none }
}

// The lanes that other plows leave alone: its goal, and the one that it's plowing.
pub fn Plow.held_lanes(self) -> List<Lane> {
  claim every lane: Lane { result.has(lane) == @holds(lane) }

  goal = @goal() else return []
  if @task is :plowing(_) and @place is :along(lane, _) and lane != goal { return [goal, lane] }
  [goal]
}

// A plow that has begun to load fills right up.
pub fn Plow.needs_salt(self) -> Bool {
  claim result == (@salt < if @task is :loading { 1500 } else { 100 })

  @salt < hill_dose or (@task is :loading and @salt < hopper_size)
}

// At a junction, settles what to do next, and turns into the next lane if that means driving.
pub fn Plow.decide(edit self, roads: Roads, is_on_duty: Bool, work: Work) {
  claim (old self).decides(self, roads, is_on_duty, work)

  // A pass begins only at the start of a lane that's part of its work, on duty and with salt.
  claim if @task is :plowing(_) and self != old self {
    @place is :along(lane, 0) and work.includes(lane) and is_on_duty and @salt >= hill_dose
  }

  // It stays put, pulls into a depot where it stands, or makes a legal turn at the end of its lane.
  claim @place == old @place
    or ((old @place).junction(roads.town) is some(junction) and match @place {
      :yard(depot) => depot == junction and roads.town.has_depot(depot)
      :along(lane, meters) => meters == 0 and (old @place).exits(roads.town).has(lane)
    })

  // Salt comes only from a depot, and deciding covers no distance.
  claim @salt == old @salt or (@place is :yard(depot) and roads.town.has_depot(depot))
  claim @odometer == old @odometer

  junction = @place.junction(roads.town) else return
  if is_on_duty and not @needs_salt() {
    @seek_work(roads, work)
  } else {
    @seek_depot(roads, junction, work.district)
  }
}

fn Plow.seek_work(edit self, roads: Roads, work: Work) {
  require @salt >= hill_dose
  proved require @place.junction(roads.town) is not none

  route = dispatch.route_to_work(roads, @place.exits(roads.town), work) else {
    @task = :waiting
    return
  }

  goal = route[route.size - 1]
  @place = :along(route[0], 0)
  @task = if work.has(route[0]) { :plowing(goal) } else { :heading(goal) }
}

fn Plow.seek_depot(edit self, roads: Roads, junction: Junction, district: District) {
  proved require @place.junction(roads.town) == junction

  // A depot where it stands will always do. If that has no way to its own, no depot beyond it has.
  if roads.town.has_depot(junction) {
    @place = :yard(junction)
    @task = if @salt < hopper_size { :loading } else { :off_duty }
    @salt = min(@salt + load_per_tick, hopper_size)
  } else if dispatch.route_to_depot(roads, @place.exits(roads.town), district) is some(route) {
    @place = :along(route[0], 0)
    @task = :returning
  } else {
    @task = :stranded
  }
}

// Moves along the lane, if there's any of it left. The lane is cleared when the pass ends.
pub fn Plow.drive(edit self, town: Town, edit surfaces: Surfaces) {
  claim (old self).drives(self, town)

  // Only the lane traveled can change, and only by a finished pass, which uses up salt.
  claim every lane: Lane {
    if (old self).finishes_pass(self, lane) {
      surfaces[lane] == (old surfaces)[lane].plowed() and @salt < old @salt
    } else {
      surfaces[lane] == (old surfaces)[lane]
    }
  }

  :along(lane, done) = @place else return
  if done == block_meters { return }

  street = town.streets[link_of(lane)] else panic("a plow only enters a lane that exists")
  is_blade_down = @task is :plowing(_)
  meters = min(speed(is_blade_down, street.is_hill), block_meters - done)
  @place = :along(lane, done + meters)
  @odometer.record(meters, is_blade_down)

  if is_blade_down and done + meters == block_meters {
    dose = if street.is_hill { hill_dose } else { level_dose }
    surfaces[lane] = surfaces[lane].plowed()
    @salt -= dose
    @salt_spread += dose
  }
}
