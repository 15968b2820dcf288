// One night's storm, from the evening until the school bus leaves.
import ./dispatch { Work }
import ./grid { Lane, Link, lane_count, link_of }
import ./orders { Crew, Duty, Orders }
import ./plan { Plan }
import ./plow { Plow }
import ./roads { Roads }
import ./storm { Storm, Tick, morning }
import ./surface { Blockage, Surface, Surfaces }

// The streets, depots, forecast and number of plows are fixed. The orders can still change.
pub type Night {
  pub readonly roads: Roads,
  pub readonly storm: Storm,
  pub readonly orders: Orders,
  pub readonly plows: List<Plow>,
  pub readonly surfaces: Surfaces = [Surface {}; lane_count],
  pub readonly now: Tick = 0,
}
  claim @plows.size == @orders.crews.size

// Returns none if there are plows, but no depot for them to start from.
pub fn Night.begin(plan: Plan) -> Night? {
  var plows = List<Plow>()
  for crew in plan.orders.crews { plows.push(Plow(try plan.base(crew.district))) }
  Night { roads: Roads(plan.town), storm: plan.storm, orders: plan.orders, plows }
}

// The plan with the orders as they now stand.
pub fn Night.plan(self) -> Plan { Plan { town: @roads.town, storm: @storm, orders: @orders } }

pub fn Night.is_over(self) -> Bool { @now == morning }

pub fn Night.blockage(self, lane: Lane) -> Blockage? {
  @surfaces[lane].blockage(try @roads.town.streets[link_of(lane)])
}

pub fn Night.set_duty(edit self, link: Link, duty: Duty) { @orders.duties[link] = duty }
pub fn Night.set_crew(edit self, index: Size, crew: Crew) { @orders.crews[index] = crew }

// Runs the night on by some ticks, or as many as are left.
pub fn Night.advance(edit self, ticks: Size) {
  for _ in 0..min(ticks, morning - @now) {
    @weather()
    for index in 0..@plows.size { @move_plow(index) }
    @now += 1
  }
}

fn Night.weather(edit self) {
  hour = storm.hour_of(@now)
  for lane, edit lying in @surfaces {
    street = @roads.town.streets[link_of(lane)] else continue
    lying = lying.weathered(@storm.rates[hour], surface.traffic(street, hour))
  }
}

fn Night.move_plow(edit self, index: Size) {
  crew = @orders.crews[index]
  taken = @goals_of_others(index)
  work = Work { orders: @orders, surfaces: @surfaces, district: crew.district, taken }
  @plows[index].decide(@roads, @now >= crew.start, work)
  @plows[index].drive(@roads.town, edit @surfaces)
}

fn Night.goals_of_others(self, index: Size) -> List<Lane> {
  var goals = List<Lane>()
  for other, truck in @plows {
    if other != index and truck.goal() is some(goal) { goals.push(goal) }
  }

  goals
}
