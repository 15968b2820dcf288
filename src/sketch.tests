// Helpers for tests that need a small town.
import random
import ./grid { Junction, Lane, Link }
import ./night { Night }
import ./orders { Crew, Crews, Duty, Order, Roster, TimedOrder }
import ./plan { Plan }
import ./storm
import ./surface { Surface, Surfaces }
import ./timeline { Timeline }
import ./town { District, Street, Town }

pub fn at(column: Int, row: Int) -> Junction { Junction { column, row } }

// The link that runs east from a junction.
pub fn east(column: Int, row: Int) -> Link {
  grid.link_east_of(at(column, row)) else panic("that's the east edge")
}

// The link that runs south from a junction.
pub fn south(column: Int, row: Int) -> Link {
  grid.link_south_of(at(column, row)) else panic("that's the south edge")
}

pub fn forward(link: Link) -> Lane { grid.lane_on(link, :forward) }
pub fn backward(link: Link) -> Lane { grid.lane_on(link, :backward) }

// A town of plain two-way streets, with no depot.
pub fn town_of(links: [Link]) -> Town {
  var drawn = Town {}
  for link in links { drawn.streets[link] = Street {} }
  drawn
}

// One street along the north edge, with a depot at its west end.
pub fn strip(blocks: Int) -> Town {
  var drawn = town_of(List.filled_by(blocks, column => east(column, 0)))
  drawn.depots[0] = at(0, 0)
  drawn
}

// A plan for a strip of Alder St. `snow` is the millimeters that fall in the first hour, and none
// falls later.
pub fn alder_street(blocks: Int = 3, snow: storm.Rate = 0, crews: Crews = [Crew {}]) -> Plan {
  var made = Plan { town: strip(blocks), roster: Roster { crews } }
  made.storm.rates[0] = snow
  made
}

// A fresh run of the plan, with its timed orders, as far as this time.
pub fn run_to(made: Plan, time: storm.Tick) -> Timeline {
  var run = Timeline.begin(made) else panic("it has no depot")
  run.go_to(time)
  run
}

pub fn night_at(made: Plan, time: storm.Tick) -> Night { run_to(made, time).night }

// The same depth of loose snow on every lane.
pub fn snow_everywhere(millimeters: Size) -> Surfaces {
  [Surface { snow: millimeters * storm.millimeter }; grid.lane_count]
}

fn random_junction(edit rng: random.Rng) -> Junction {
  at(rng.below(grid.columns), rng.below(grid.rows))
}

// Anything that could be drawn, from scattered streets to a full grid, with one-way traps and
// depots that are off the road. The first district always has a depot.
pub fn random_town(edit rng: random.Rng) -> Town {
  var drawn = Town {}
  density = 0.3 + 0.8 * rng.float()
  one_way_share = 0.4 * rng.float()
  for edit street in drawn.streets {
    if not rng.chance(density) { continue }
    street = Street {
      is_main: rng.chance(0.1),
      is_bus_route: rng.chance(0.2),
      is_hill: rng.chance(0.2),
      one_way: if rng.chance(one_way_share) { rng.choice(grid.Direction.all) } else { none },
      homes: rng.below(town.max_homes + 1),
    }
  }

  for index in 0..town.district_count {
    if index == 0 or rng.chance(0.5) { drawn.depots[index] = random_junction(edit rng) }
  }

  drawn
}

pub fn random_duty(edit rng: random.Rng) -> Duty {
  Duty { district: District.all[rng.below(town.district_count)], priority: rng.between(1, 3) }
}

pub fn random_crew(edit rng: random.Rng) -> Crew {
  Crew { district: random_duty(edit rng).district, start: rng.below(storm.morning / 2) }
}

pub fn random_plan(edit rng: random.Rng) -> Plan {
  var made = Plan { town: random_town(edit rng) }
  heaviest = rng.between(5, storm.max_rate)
  for edit rate in made.storm.rates { rate = rng.between(0, heaviest) }
  for edit duty in made.roster.duties { duty = random_duty(edit rng) }
  for _ in 0..rng.between(1, orders.max_plows) { made.roster.crews.push(random_crew(edit rng)) }
  made
}

// Adds up to `count` timed orders to a plan that has plows. Half of them fall on the hour.
pub fn add_random_orders(edit made: Plan, edit rng: random.Rng, count: Int) {
  for _ in 0..count {
    tick = rng.below(storm.morning)
    time = if rng.chance(0.5) { tick } else { tick - tick % storm.ticks_per_hour }
    (link, index) = (rng.below(grid.link_count), rng.below(made.roster.crews.size))
    duty = random_duty(edit rng)
    order: Order = match rng.below(14) {
      0 => :plow_district(index, duty.district)
      1 => :plow_start(index, min(rng.below(time + 200), storm.morning))
      2..=7 => :street_district(link, duty.district)
      else => :street_priority(link, duty.priority)
    }

    given = TimedOrder { time, order }
    if order.street() == link and made.town.streets[link] is none { continue }
    if made.timed_orders.all(timed => timed.slot() != given.slot()) {
      made.timed_orders.push(given)
    }
  }
}

// Two districts of a few blocks, each with a depot and a plow, in a storm that takes much salt.
pub fn random_village(edit rng: random.Rng) -> Plan {
  var made = Plan { roster: Roster { crews: [Crew { district: :a }, Crew { district: :b }] } }
  made.storm.rates = [60; 10]
  for column in 0..4 {
    for link in [east(column, 0), east(column, 1), south(column, 0)] {
      if rng.chance(0.8) { made.apply(link, :draw) }
      if rng.chance(0.15) { made.apply(link, :one_way(rng.choice(grid.Direction.all))) }
      if column >= 2 and made.town.streets[link] is not none {
        made.roster.duties[link].district = :b
      }
    }
  }

  for district in 0..2 { made.town.depots[district] = at(rng.below(5), rng.below(2)) }
  made
}
