// How the town stands: who can get out, whether the bus can run, and what it cost.
import ./bus { is_bus_lane }
import ./grid { Lane, Link, by_lane, lane_count, lane_on, link_count, link_of, sides }
import ./night { Night }
import ./roads { LaneSet, Ranks, Roads, goal_of, is_legal, lanes_where }
import ./town { Town }

pub data Report {
  homes: Int,
  homes_cut_off: Int,
  // The streets whose homes can't reach a main road.
  cut_off: List<Link>,
  bus_lanes: Size,
  bus_lanes_blocked: Size,
  // Streets are marked for the bus, and no passable round takes them all in.
  has_no_way_round: Bool,
  lanes_iced: Size,
  // The fleet's distances, in meters.
  total: Int,
  plowing: Int,
  raised: Int,
  salt_spread: Int,
}

pub fn Report.new(night: Night) -> Report {
  claim terminates
  claim result.total == result.plowing + result.raised
  claim result.total == night.plows.sum(truck => truck.odometer.total)
  claim result.raised == night.plows.sum(truck => truck.odometer.raised)
  claim every link: Link {
    result.cut_off.has(link)
      == (homes_on(night.roads.town, link) > 0
        and not has_way_out(night.roads.town, passable_lanes(night), link))
  }

  // Each home is counted once, as reaching a main road or as cut off.
  claim every link: Link { result.cut_off.count_of(link) <= 1 }
  claim result.homes == range_list(0, link_count).sum(link => homes_on(night.roads.town, link))
  claim result.homes_cut_off == range_list(0, link_count).sum(link => {
    if has_way_out(night.roads.town, passable_lanes(night), link) {
      0
    } else {
      homes_on(night.roads.town, link)
    }
  })

  claim 0 <= result.homes_reached() <= result.homes

  // The bus can run exactly when both sides of every street on its route are passable, and a
  // passable round takes them all in.
  claim result.can_bus_run()
    == ((not result.has_bus_route() or bus.has_round(night.roads.town, passable_lanes(night)))
      and every lane: Lane {
        if is_bus_lane(night.roads.town, lane) { is_passable(night, lane) }
      })

  claim result.has_bus_route() == any lane: Lane { is_bus_lane(night.roads.town, lane) }
  claim result.bus_lanes_blocked == range_list(0, lane_count)
    .count(lane => is_bus_lane(night.roads.town, lane) and not is_passable(night, lane))

  claim result.lanes_iced == range_list(0, lane_count).count(lane => night.blockage(lane) == :ice)
  claim result.salt_spread == night.plows.sum(truck => truck.salt_spread)

  drawn = night.roads.town
  passable = passable_lanes(night)
  cut_off = streets_cut_off(night.roads, passable)
  bus_lanes = lanes_where(lane => drawn.streets[link_of(lane)]?.is_bus_route == true)
  prove (bus_lanes.count(lane => not passable[lane]) == 0) == every lane: Lane {
    if is_bus_lane(drawn, lane) { is_passable(night, lane) }
  }

  Report {
    homes: drawn.streets.sum(street => street?.homes else 0),
    homes_cut_off: cut_off.sum(link => homes_on(drawn, link)),
    cut_off,
    bus_lanes: bus_lanes.size,
    bus_lanes_blocked: bus_lanes.count(lane => not passable[lane]),
    has_no_way_round: bus.has_no_way_round(night.roads, passable),
    lanes_iced: lanes_where(lane => night.blockage(lane) == :ice).size,
    total: night.plows.sum(truck => truck.odometer.total),
    plowing: night.plows.sum(truck => truck.odometer.plowing),
    raised: night.plows.sum(truck => truck.odometer.raised),
    salt_spread: night.plows.sum(truck => truck.salt_spread),
  }
}

pub fn Report.homes_reached(self) -> Int {
  claim result + @homes_cut_off == @homes

  @homes - @homes_cut_off
}

pub fn Report.has_bus_route(self) -> Bool { @bus_lanes > 0 }
pub fn Report.can_bus_run(self) -> Bool { @bus_lanes_blocked == 0 and not @has_no_way_round }

fn homes_on(drawn: Town, link: Link) -> Int {
  claim result == if drawn.streets[link] is some(street) { street.homes } else { 0 }

  drawn.streets[link]?.homes else 0
}

spec fn is_passable(night: Night, lane: Lane) -> Bool {
  night.roads.town.streets[link_of(lane)] is some(street)
    and night.surfaces[lane].blockage(street) is none
}

fn passable_lanes(night: Night) -> LaneSet {
  claim every lane: Lane { result[lane] == is_passable(night, lane) }

  by_lane(lane => night.roads.town.has_lane(lane) and night.blockage(lane) is none)
}

// Whether a car could pull out onto either side of this street, and drive legally over passable
// lanes until it's on a main road.
spec fn has_way_out(drawn: Town, passable: LaneSet, link: Link) -> Bool {
  any route: List<Lane> {
    is_legal(drawn, [lane_on(link, :forward), lane_on(link, :backward)], passable, route)
      and drawn.streets[link_of(goal_of(route))]?.is_main == true
  }
}

pub fn streets_cut_off(roads: Roads, passable: LaneSet) -> List<Link> {
  claim every link: Link {
    result.has(link)
      == (homes_on(roads.town, link) > 0 and not has_way_out(roads.town, passable, link))
  }

  List<Link>.filled_by(link_count, link => link).filter(link => {
    homes_on(roads.town, link) > 0 and not can_get_out(roads, passable, link)
  })
}

fn can_get_out(roads: Roads, passable: LaneSet, link: Link) -> Bool {
  claim result == has_way_out(roads.town, passable, link)

  main_roads: Ranks<Int> = by_lane(lane => {
    if roads.town.streets[link_of(lane)]?.is_main == true { 0 } else { none }
  })

  roads.best_route(sides(link), passable, main_roads) is not none
}

// The share of the driving that cleared nothing, to the nearest percent.
pub fn Report.percent_raised(self) -> Int {
  claim if @total > 0 and @raised >= 0 { 2 * (result * @total - 100 * @raised).abs() <= @total }
  claim if @total == 0 { result == 0 }

  if @total == 0 { 0 } else { (200 * @raised + @total) / (2 * @total) }
}

// Every speed is a whole number of tens of meters, so two places lose nothing.
pub fn kilometers(meters: Int) -> Text { "{meters / 1000}.{(meters % 1000 / 10).zero_pad(2)}" }
