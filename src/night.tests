import random
import ./advice
import ./atlas { Atlas }
import ./grid { Link }
import ./model { Model, Truck }
import ./orders { Crew, Duty }
import ./plow { Place, Task }
import ./report { Report }
import ./sketch {
  alder_street, at, backward, east, forward, night_at, random_crew, random_duty, random_plan, south,
}
import ./storm { millimeter, ticks_per_hour }
import ./town { District, Town }

fn Night.set_duty(edit self, link: Link, duty: Duty) {
  @carry_out([:street_district(link, duty.district), :street_priority(link, duty.priority)])
}

fn Night.set_crew(edit self, index: Size, crew: Crew) {
  @carry_out([:plow_district(index, crew.district), :plow_start(index, crew.start)])
}

test "with no plows, all that falls is still there in the morning" {
  var night = night_at(alder_street(blocks: 1, snow: 50, crews: []), 0)
  night.advance(2 * morning)
  lying = night.surfaces[forward(east(0, 0))]
  expect night.is_over() and lying.packed > 0 and lying.snow + lying.packed == 50 * millimeter
}

test "a plow starts from its district's depot, or the first, and needs one" {
  var made =
    alder_street(blocks: 2, snow: 50, crews: [Crew { district: :c }, Crew { district: :b }])
  made.town.depots[2] = at(2, 0)
  expect night_at(made, 0).plows.map(truck => truck.place) == [:yard(at(2, 0)), :yard(at(0, 0))]
  made.town.depots = [none; 4]
  expect Night.begin(made) is none
}

test "a plow sets out at its start time, which can be brought forward" {
  made = alder_street(blocks: 2, snow: 50, crews: [Crew { start: 5 * ticks_per_hour }])
  var night = night_at(made, 2 * ticks_per_hour)
  expect night.plows[0].task == :off_duty
  night.set_crew(0, Crew { start: night.now + 1 })
  night.advance(1)
  expect night.plows[0].task == :off_duty
  night.advance(1)
  expect night.plows[0].task == :plowing(forward(east(0, 0)))
}

test "a change of priority is obeyed at the next junction" {
  made = alder_street(blocks: 4, snow: 50, crews: [Crew { start: ticks_per_hour }])
  var night = night_at(made, ticks_per_hour + 1)
  night.set_duty(east(3, 0), Duty { priority: 1 })
  night.advance(7)
  expect night.plows[0].goal() == forward(east(0, 0))
  night.advance(1)
  expect night.plows[0].goal() == forward(east(3, 0))
}

test "two plows that set out together share the work" {
  crew = Crew { start: ticks_per_hour }
  var night = night_at(alder_street(blocks: 1, snow: 50, crews: [crew, crew]), 0)
  night.advance(ticks_per_hour + 1)
  expect night.plows.map(truck => truck.goal()) == [forward(east(0, 0)), backward(east(0, 0))]
  night.advance(morning)
  expect night.plows.sum(truck => truck.odometer.plowing) == 800
}

// Depot B is just past the east end of district A, but down a one-way street.
fn depot_down_one_way() -> Plan {
  var made = alder_street()
  made.storm.rates = [30; 10]
  for column in 0..3 { made.apply(east(column, 0), :homes(5)) }
  made.apply(east(0, 0), :main_road(true))
  made.apply(south(3, 0), :draw)
  for link in [east(3, 0), east(4, 0)] {
    made.apply(link, :draw)
    made.roster.duties[link].district = :b
  }

  made.apply(east(3, 0), :one_way(:forward))
  made.toggle_depot(:b, at(4, 0))
  made
}

test "a plow fills up at its own depot, and not at a nearer one with no way back" {
  made = depot_down_one_way()
  var night = night_at(made, 0), refills = Set<Place>()
  while not night.is_over() {
    night.advance(1)
    if night.plows[0].task is :loading { refills.add(night.plows[0].place) }
  }

  expect refills.keys() == [:yard(at(0, 0))]
  outcome = Report(night)
  expect outcome.homes_reached() == 15 and (outcome.plowing, outcome.raised) == (34_800, 6_800)
  expect advice.warning(made) == "District B has streets but no plow."
}

test "a plow that's called in keeps its way to the depot of its present district" {
  (district, depot) = each((District.a, at(0, 0)), (District.b, at(4, 0)))
  var night = night_at(depot_down_one_way(), 0)
  night.advance(200 + 2 * 8)
  expect night.plows[0].place == :along(forward(east(2, 0)), 50)
  night.set_crew(0, Crew { district, start: morning })
  night.advance(100)
  expect night.plows[0].place == :yard(depot) and night.plows[0].task == :off_duty
}

// The far block of Alder St is the most urgent. 3 cm falls, and then the plows set out.
fn urgent_far_end(plows: Int) -> Plan {
  var made = alder_street(snow: 30, crews: List.filled(plows, Crew { start: ticks_per_hour }))
  made.roster.duties[east(2, 0)].priority = 1
  made
}

// Each plow's meters, plowing and with the blade raised.
fn Night.distances(self) -> List<(Int, Int)> {
  @plows.map(truck => (truck.odometer.plowing, truck.odometer.raised))
}

test "a plow clears its own lanes on the way to a more urgent one" {
  night = night_at(urgent_far_end(1), morning)
  expect night.distances() == [(2400, 0)] and night.plows[0].salt_spread == 300
}

test "a plow crosses another district's lanes with its blade up" {
  var made = urgent_far_end(1)
  made.roster.duties[east(1, 0)].district = :b
  night = night_at(made, morning)
  expect night.distances() == [(1600, 800)] and night.plows[0].salt_spread == 200
  for lane in [forward(east(1, 0)), backward(east(1, 0))] {
    expect night.surfaces[lane].snow == 30 * millimeter
  }
}

test "two plows that go the same way plow no lane twice" {
  night = night_at(urgent_far_end(2), morning)
  expect night.distances() == [(1200, 800), (1200, 1200)]
  expect night.surfaces.all(lying => lying.snow == 0)
}

// Where a plow is, in meters east and south of the map's corner.
fn coordinates(drawn: Town, place: Place) -> (Int, Int) {
  (from, to, meters) = match place {
    :yard(junction) => (junction, junction, 0)
    :along(lane, done) => (drawn.start_of(lane), drawn.end_of(lane), done)
  }

  (
    400 * from.column + meters * (to.column - from.column),
    400 * from.row + meters * (to.row - from.row),
  )
}

// The lanes that can be driven to from a place, found without the program's turns or its search.
fn drivable_from(night: Night, place: Place) -> List<Lane> {
  model = Atlas(night.roads.town)
  model.distances(model.exits(place)).keys()
}

// Checks the choice that a plow made in going from `before` to `after`.
fn check_choice(before: Night, after: Night, index: Size) {
  crew = before.roster.crews[index]
  work = drivable_from(before, before.plows[index].place).filter(lane => {
    before.roster.duties[lane / 2].district == crew.district
      and before.surfaces[lane].is_uncleared()
      and every other in 0..before.plows.size {
        other == index or not before.plows[other].held_lanes().has(lane)
      }
  })

  goal = after.plows[index].goal()
  expect goal.map(lane => before.roster.duties[lane / 2].priority)
    == work.map(lane => before.roster.duties[lane / 2].priority).min()
  if goal is some(lane) { expect work.has(lane) }
}

test "plows choose by priority in any town, whatever they've been doing" (seed: u32) {
  var rng = random.new(seed), night = night_at(random_plan(edit rng), 0)
  night.advance(rng.below(morning / 2))
  for _ in 0..3 {
    night.advance(rng.below(100))
    for index in 0..night.plows.size {
      before = copy night
      night.move_plow(index)
      truck = before.plows[index]
      is_free = truck.salt >= 100
        and truck.task != :loading
        and night.now >= night.roster.crews[index].start
      if is_free and truck.place.junction(night.roads.town) is not none {
        check_choice(before, night, index)
      }
    }
  }
}

test "once a light snow has stopped, the plows clear all that they can reach, and rest" (
  seed: u32,
) {
  var rng = random.new(seed), made = random_plan(edit rng)
  made.storm.rates = [30, 0, 0, 0, 0, 0, 0, 0, 0, 0]
  for edit crew in made.roster.crews { crew.start = rng.below(ticks_per_hour) }

  var night = night_at(made, 0)
  night.advance(morning)
  for index, truck in night.plows {
    expect truck.task is :waiting | :stranded
    if truck.task is :stranded { continue }
    for lane in drivable_from(night, truck.place) {
      if made.roster.duties[lane / 2].district == made.roster.crews[index].district {
        expect night.surfaces[lane].snow < 25 * millimeter
      }
    }
  }
}

// Follows a whole night from outside, as someone with a map and a ruler could.
fn watch_night(seed: Int) {
  var rng = random.new(seed), night = night_at(random_plan(edit rng), 0)
  drawn = copy night.roads.town
  var measured = List.filled(night.plows.size, 0)
  while not night.is_over() {
    if rng.chance(0.05) {
      night.set_duty(rng.below(grid.link_count), random_duty(edit rng))
    }

    if rng.chance(0.005) {
      night.set_crew(rng.below(night.plows.size), random_crew(edit rng))
    }

    plows_before = copy night.plows
    surfaces_before = copy night.surfaces
    night.advance(1)

    var passes = List<Lane>()
    for index, truck in night.plows {
      was = plows_before[index]
      (from, to) = (coordinates(drawn, was.place), coordinates(drawn, truck.place))
      moved = (to.0 - from.0).abs() + (to.1 - from.1).abs()
      measured[index] += moved
      expect moved <= 100 and measured[index] == truck.odometer.plowing + truck.odometer.raised
      if truck.salt < was.salt and truck.place is :along(lane, 400) { passes.push(lane) }
    }

    for lane, lying in night.surfaces {
      expect (lying.salt > surfaces_before[lane].salt) == passes.has(lane)
      was = surfaces_before[lane]
      expect passes.has(lane) or lying.snow + lying.packed >= was.snow + was.packed or was.salt > 0
    }

    held = night.plows.flat_map(truck => truck.held_lanes())
    expect Set.of(held).size == held.size
  }
}

test "all night, odometers match the ground covered and only passes clear lanes" {
  watch_night(each(0..12))
}

fn as_modeled(truck: Plow) -> Truck {
  Truck {
    place: truck.place,
    task: truck.task,
    salt: truck.salt,
    spread: truck.salt_spread,
    plowing: truck.odometer.plowing,
    raised: truck.odometer.raised,
  }
}

// Runs a night and its model side by side, with orders that keep changing. Returns every task that
// was seen, with no goals.
fn compare_night(evening: Plan, edit rng: random.Rng) -> Set<Task> {
  var made = copy evening
  sketch.add_random_orders(edit made, edit rng, 400)
  var run = sketch.run_to(made, 0), model = Model(made), tasks = Set<Task>()
  while not run.night.is_over() {
    time = min(run.night.now + rng.between(0, 16), morning)
    run.go_to(time)
    while model.now < time { model.tick() }

    night = run.night
    expect night.roster == model.plan.roster
    expect night.now == model.now and night.plows.map(as_modeled) == model.trucks
    for lane, lying in night.surfaces { expect lying == model.lying(lane) }
    for truck in night.plows {
      tasks.add(match truck.task {
        :heading(_) => :heading(0)
        :plowing(_) => :plowing(0)
        else => truck.task
      })
    }
  }

  tasks
}

test "whole nights agree with the model, with plows at every kind of task" {
  set_time_limit(120s)
  var tasks = Set<Task>()
  for seed in 0..8 {
    var rng = random.new(seed)
    made = random_plan(edit rng)
    tasks.add_all(compare_night(made, edit rng))
  }

  expect tasks
    == Set.of([Task.off_duty, :waiting, :heading(0), :plowing(0), :returning, :loading, :stranded])
}

test "whole nights agree with the model, in villages with no way back from their east end" {
  var rng = random.new(each(0..12)), made = sketch.random_village(edit rng)
  for row in 0..2 { made.apply(east(2, row), :one_way(:forward)) }
  made.town.depots = [at(0, 0), at(3, 0), none, at(rng.below(5), 1)]
  _ = compare_night(made, edit rng)
}
