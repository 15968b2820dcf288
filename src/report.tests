import random
import ./atlas { Atlas }
import ./grid { Junction }
import ./orders { Crew, Roster }
import ./plan { Plan }
import ./roads { all_lanes }
import ./sketch { at, backward, east, forward, night_at, random_plan, random_village, strip }
import ./storm { morning }
import ./town { Street }

// From west to east: a main road with 2 homes, a bus route with 3, and a hill with 4.
fn village() -> Town {
  var drawn = strip(3)
  drawn.streets[east(0, 0)] = Street { is_main: true, homes: 2 }
  drawn.streets[east(1, 0)] = Street { is_bus_route: true, homes: 3 }
  drawn.streets[east(2, 0)] = Street { is_hill: true, homes: 4 }
  drawn
}

fn cut_off_by(blocked: [Lane], drawn: Town = village()) -> List<Link> {
  var passable = all_lanes
  for lane in blocked { passable[lane] = false }
  streets_cut_off(Roads(drawn), passable)
}

test "only the side that leads to the main road matters" {
  expect cut_off_by([forward(east(1, 0)), forward(east(2, 0))]).is_empty()
  expect cut_off_by([backward(east(1, 0))]) == [east(1, 0), east(2, 0)]
}

test "a main road that's blocked is no way out, even for its own homes" {
  expect cut_off_by([forward(east(0, 0)), backward(east(0, 0))]).size == 3
}

test "cars obey one-way streets, and need a main road to reach" {
  var drawn = village()
  drawn.streets[east(2, 0)] = Street { one_way: :forward, homes: 1 }
  expect cut_off_by([], drawn) == [east(2, 0)]
  drawn.streets[east(0, 0)] = Street {}
  expect cut_off_by([], drawn) == [east(1, 0), east(2, 0)]
}

test "a plow makes the difference between a town that's snowed in and one that isn't" {
  var made = Plan { town: village() }
  made.storm.rates[0] = 100
  made.storm.rates[1] = 100
  neglected = Report(night_at(made, morning))
  expect neglected.homes == 9 and neglected.homes_cut_off == 9 and neglected.percent_raised() == 0
  expect neglected.bus_lanes == 2 and neglected.bus_lanes_blocked == 2

  made.roster = Roster { crews: [Crew {}] }
  plowed = Report(night_at(made, morning))
  expect plowed.homes_cut_off == 0 and plowed.bus_lanes_blocked == 0 and plowed.lanes_iced == 0
}

test "the bus waits for both sides of its route, and for no street that its round can avoid" {
  var made = Plan { town: village(), roster: Roster { crews: [Crew { start: 240 }] } }
  made.storm.rates[0] = 100
  made.town.streets[east(1, 0)] = Street { is_bus_route: true, is_hill: true }
  made.roster.duties[east(1, 0)].priority = 1
  for link in [east(0, 0), east(2, 0)] { made.roster.duties[link].district = :b }

  // The plow takes 4 ticks to get there, and 10 for each side. With no depot at 3rd Ave, it needs
  // 10 more between them to turn round on the hill, where the bus can't follow.
  (depot, ticks, blocked, can_run) = each<(Junction?, Int, Int, Bool)>(
    (none, 13, 2, false),
    (none, 14, 1, false),
    (none, 33, 1, false),
    (none, 34, 0, false),
    (at(2, 0), 23, 1, false),
    (at(2, 0), 24, 0, true),
  )

  made.town.depots[1] = depot
  standing = Report(night_at(made, 240 + ticks))
  expect standing.bus_lanes_blocked == blocked and standing.can_bus_run() == can_run
  expect standing.has_bus_route() and standing.cut_off.has(east(2, 0))
}

// Spreads backward from the main roads, junction by junction. It needs no rule for U-turns, since a
// car that would turn back could have set out the other way.
fn homes_cut_off_by_flooding(run: Night) -> Int {
  drawn = run.roads.town
  var leads_out = Set<Lane>(), good_junctions = Set<Junction>(), size_before = -1
  while leads_out.size > size_before {
    size_before = leads_out.size
    for lane, lying in run.surfaces {
      street = drawn.streets[lane / 2] else continue
      if lying.blockage(street) is none
          and (street.is_main or good_junctions.has(drawn.end_of(lane))) {
        leads_out.add(lane)
        good_junctions.add(drawn.start_of(lane))
      }
    }
  }

  var homes = 0
  for link, street in drawn.streets {
    if not leads_out.has(2 * link) and not leads_out.has(2 * link + 1) {
      homes += street?.homes else 0
    }
  }

  homes
}

test "the report agrees with a flood from the main roads, and its kilometers add up" (seed: u32) {
  var rng = random.new(seed)
  run = night_at(random_plan(edit rng), rng.between(0, morning))
  made = Report(run)
  expect made.homes_cut_off == homes_cut_off_by_flooding(run)
  for meters in [made.total, made.plowing, made.raised] {
    expect "{kilometers(meters).replace(".", "")}0".to_int() == meters
  }
}

// Tries every drive from `start` over the open lanes, keeping a bit for each marked street that it
// has been along, until one is back at `start` with them all.
fn drives_round(model: Atlas, open: [Lane], marked: [Link], start: Lane) -> Bool {
  var tried = Set<(Lane, Int)>(), drives: List<(Lane, Int)> = [(start, 0)]
  while drives.pop() is some((lane, seen)) {
    for next in model.turns(lane) {
      drive = (next, if marked.find(next / 2) is some(bit) { seen | (1 << bit) } else { seen })
      if open.has(next) and not tried.has(drive) {
        tried.add(drive)
        drives.push(drive)
      }
    }
  }

  tried.has((start, (1 << marked.size) - 1))
}

test "the bus's verdict agrees with trying every drive, in random villages" {
  var rng = random.new(1), rounds = 0, gaps = 0
  for _ in 0..200 {
    var made = random_village(edit rng), marked = List<Link>()
    model = Atlas(made.town)
    for link in model.sides.keys().filter(lane => lane % 2 == 0).map(link_of) {
      if marked.is_empty() or rng.chance(0.2) {
        made.apply(link, :bus_route(true))
        marked.push(link)
      } else if rng.chance(0.2) {
        made.roster.duties[link].district = :c  // It has no plow.
      }
    }

    run = night_at(made, rng.below(morning / 3))
    open = model.sides.keys().filter(lane => run.blockage(lane) is none)
    is_clear = marked.all(link => open.has(2 * link) and open.has(2 * link + 1))
    has_round = open.any(start => drives_round(model, open, marked, start))
    expect Report(run).can_bus_run() == (is_clear and has_round)
    if is_clear and has_round { rounds += 1 }
    if is_clear and not has_round { gaps += 1 }
  }

  expect rounds >= 40 and gaps >= 40
}

expect kilometers(12_050) == "12.05"
