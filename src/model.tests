// A plain model of a night, written from NOTES.md. It borrows the program's records, and calls none
// of its functions. NOTES.md has no figures for traffic, so those are copied from `surface`.
import ./atlas { Atlas }
import ./grid { Junction, Lane }
import ./orders { Crew }
import ./plan { Plan }
import ./plow { Place, Task }
import ./surface { Surface }
import ./town { Street }

// A tick is 15 seconds, and a depth of one is what a millimeter an hour leaves in a tick.
const hour = 240
const millimeter = 240

pub data Truck {
  place: Place,
  task: Task = :off_duty,
  salt: Int = 1500,
  spread: Int = 0,
  plowing: Int = 0,
  raised: Int = 0,
}

pub data Model {
  plan: Plan,
  atlas: Atlas,
  trucks: List<Truck>,
  lanes: Map<Lane, Surface>,
  now: Int = 0,
}

pub fn Model.new(plan: Plan) -> Model {
  atlas = Atlas(plan.town)
  depots = plan.town.depots.filter_map(depot => depot)
  trucks = plan.roster.crews.map(crew => Truck {
    place: :yard(plan.town.depots[Int(crew.district)] else depots[0]),
  })

  lanes = Map.of(atlas.sides.keys(), lane => (lane, Surface {}))
  var model = Model { plan, trucks, lanes, atlas }
  model.carry_out_orders()
  model
}

// The model writes the orders that are due into its own copy of the plan.
fn Model.carry_out_orders(edit self) {
  for timed in @plan.timed_orders {
    if timed.time != @now { continue }
    match timed.order {
      :street_district(link, district) => @plan.roster.duties[link].district = district
      :street_priority(link, priority) => @plan.roster.duties[link].priority = priority
      :plow_district(index, district) => @plan.roster.crews[index].district = district
      :plow_start(index, start) => @plan.roster.crews[index].start = start
    }
  }
}

pub fn Model.tick(edit self) {
  for lane, side in @atlas.sides {
    edit lying = @lanes.get(lane) else panic("every lane has a surface")
    weather(edit lying, side.street, @plan.storm.rates[@now / hour], @now / hour)
  }

  for index in 0..@trucks.size {
    var truck = copy @trucks[index]
    @trucks[index].task = :waiting  // Its own goal doesn't count as taken.
    @decide(edit truck, @plan.roster.crews[index])
    @drive(edit truck)
    @trucks[index] = truck
  }

  @now += 1
  @carry_out_orders()
}

fn weather(edit lying: Surface, street: Street, snowfall: Int, hours_in: Int) {
  lying.snow += snowfall
  if lying.salt > 0 {
    lying.salt -= 1
    lying.packed -= min(lying.packed, 5 * 4 * millimeter / 160)
  } else if lying.snow > 30 * millimeter {
    cars = if street.is_main { 6 } else if street.is_bus_route { 4 } else { 3 }
    packed = min(cars * [4, 3, 2, 1, 1, 1, 1, 2, 4, 7][hours_in], lying.snow - 30 * millimeter)
    lying.snow -= packed
    lying.packed += packed
  }
}

pub fn Model.lying(self, lane: Lane) -> Surface { @lanes.get(lane) else Surface {} }

fn Truck.holds(self, lane: Lane) -> Bool {
  @task == :heading(lane)
    or @task == :plowing(lane)
    or (@task is :plowing(_) and @place is :along(on, _) and on == lane)
}

fn Model.is_work(self, lane: Lane, crew: Crew) -> Bool {
  if @plan.roster.duties[lane / 2].district != crew.district { return false }
  lying = @lying(lane)
  (lying.snow >= 25 * millimeter or (lying.packed >= 5 * 2 * millimeter and lying.salt == 0))
    and not @trucks.any(truck => truck.holds(lane))
}

fn Model.decide(self, edit truck: Truck, crew: Crew) {
  (junction, exits) = match truck.place {
    :yard(yard) => (yard, @atlas.lanes_from(yard))
    :along(lane, 400) => (@atlas.side(lane).to, @atlas.turns(lane))
    else => return
  }

  is_filling = truck.task is :loading and truck.salt < 1500
  if @now >= crew.start and truck.salt >= 100 and not is_filling {
    truck.task = :waiting
    work = @lanes.keys().filter(lane => @is_work(lane, crew))
    (first, goal) = @way_to(
      exits,
      work,
      lane => (@plan.roster.duties[lane / 2].priority, @lying(lane).passes),
    ) else return
    truck.place = :along(first, 0)
    truck.task = if work.has(first) { :plowing(goal) } else { :heading(goal) }
    return
  }

  depots = @depots_for(crew, junction, exits)
  if depots.has(junction) {
    truck.place = :yard(junction)
    truck.task = if truck.salt == 1500 { :off_duty } else { :loading }
    truck.salt = min(truck.salt + 50, 1500)
  } else {
    truck.task = :stranded
    approaches = @atlas.sides.keys().filter(lane => depots.has(@atlas.side(lane).to))
    (first, _) = @way_to(exits, approaches, _ => (0, 0)) else return
    truck.place = :along(first, 0)
    truck.task = :returning
  }
}

// The depots that a plow at this junction may stop at: those within its reach that are its own or
// lead to it, or if there are none, then any.
fn Model.depots_for(self, crew: Crew, junction: Junction, exits: [Lane]) -> List<Junction> {
  depots = @plan.town.depots.filter_map(depot => depot)
  own = @plan.town.depots[Int(crew.district)] else depots[0]
  safe = depots.filter(depot => {
    (depot == junction or @atlas.leads_to(exits, depot))
      and (depot == own or @atlas.leads_to(@atlas.lanes_from(depot), own))
  })

  if safe.is_empty() { depots } else { safe }
}

// The best goal that can be reached, after the exit that leads to it soonest. A tie goes to the
// lane that's first in the grid's order.
fn Model.way_to(self, exits: [Lane], goals: [Lane], rank: fn(Lane) -> (Int, Int)) -> (Lane, Lane)? {
  if goals.is_empty() { return none }
  distances = @atlas.distances(exits)
  (_, blocks, goal) =
    try goals.filter_map(lane => (rank(lane), try distances.get(lane), lane)).min()
  (try exits.first_where(exit => @atlas.distances([exit]).get(goal) == blocks), goal)
}

fn Model.drive(edit self, edit truck: Truck) {
  :along(lane, done) = truck.place else return
  if done == 400 { return }

  is_hill = @atlas.side(lane).street.is_hill
  meters_an_hour = if truck.task is :plowing(_) { 12_000 } else { 24_000 }
  meters = min(meters_an_hour / hour * (if is_hill { 4 } else { 5 }) / 5, 400 - done)
  truck.place = :along(lane, done + meters)
  if truck.task is not :plowing(_) {
    truck.raised += meters
    return
  }

  truck.plowing += meters
  if done + meters == 400 {
    dose = if is_hill { 100 } else { 50 }
    truck.salt -= dose
    truck.spread += dose
    @lanes[lane] = Surface {
      snow: 0,
      packed: @lying(lane).packed,
      salt: 160,
      passes: @lying(lane).passes + 1,
    }
  }
}
