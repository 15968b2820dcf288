// Finds the mistakes in a plan that are easy to make and hard to see on the map.
import ./bus
import ./dispatch
import ./grid { Junction, Link, link_name, link_of }
import ./night { Night }
import ./orders { Roster }
import ./plan { Plan }
import ./plow { Place }
import ./report
import ./roads { LaneSet, Roads, all_lanes, lanes_where }
import ./storm { Tick }
import ./town { District, Town }

// The first problem with the plan, if it has one. The night can be run anyway.
pub fn warning(made: Plan) -> Text? {
  claim terminates

  if made.town.streets.all(slot => slot is none) { return none }
  if made.town.base(:a) is none { return "There's no depot. Move to a junction and press A." }

  network = Roads(made.town)
  for district in District.all {
    if district_warning(made, network, district) is some(problem) { return problem }
  }

  if report.streets_cut_off(network, all_lanes).first() is some(link) {
    return "Even with no snow, homes can't reach a main road from {link_name(link)}."
  }

  if bus.has_no_way_round(network, all_lanes) {
    return "Even with no snow, the bus has no way round its route."
  }

  for district in District.all {
    if lacks_plow_from(made, district) is some(time) {
      return "District {district.letter} has streets but no plow from {storm.clock_text(time)}."
    }
  }

  none
}

// What's wrong with the orders in force, while there's still time to change them.
pub fn night_warning(night: Night) -> Text? {
  // Before 07:00, there's a warning exactly when some street's district has no plow.
  claim (result is not none)
    == (night.now < storm.morning and any link: Link {
      night.roads.town.streets[link] is not none
        and every crew in night.roster.crews { crew.district != night.roster.duties[link].district }
    })

  if night.is_over() { return none }
  no_plow(
    try District.all.first_where(district => lacks_plow(night.roads.town, night.roster, district))
  )
}

fn no_plow(district: District) -> Text { "District {district.letter} has streets but no plow." }

// Whether the district has streets and no plow. A plow counts whatever its start time.
fn lacks_plow(drawn: Town, roster: Roster, district: District) -> Bool {
  roster.crews.all(crew => crew.district != district) and any link in 0..grid.link_count {
    drawn.streets[link] is not none and roster.duties[link].district == district
  }
}

// The time from which the district lacks a plow until morning, if it does.
fn lacks_plow_from(made: Plan, district: District) -> Tick? {
  var roster = copy made.roster
  var from: Tick? = if lacks_plow(made.town, roster, district) { 0 } else { none }
  listed = made.listed_orders()
  for due in listed.chunks_by(timed => timed.time) {
    for timed in due { roster.carry_out(timed.order) }
    from = if lacks_plow(made.town, roster, district) { from else due[0].time } else { none }
  }

  from
}

fn district_warning(made: Plan, network: Roads, district: District) -> Text? {
  lanes =
    lanes_where(lane => made.town.has_lane(lane) and made.roster.duty(lane).district == district)
  if lanes.is_empty() { return none }
  if not gets_plow(made, district) { return no_plow(district) }

  reached = reachable_from(network, made.town.base(district) else panic("the town has a depot"))
  var refills = Set<Junction>()
  for lane in lanes {
    name = link_name(link_of(lane))
    if not reached[lane] {
      return "District {district.letter}'s plows have no legal way to {name}."
    }

    route = dispatch.route_to_depot(network, [lane], district)
      else return "A plow on {name} has no legal way back to a depot."
    refills.add(made.town.end_of(route[route.size - 1]))
  }

  // A plow that can't reach its own depot takes another, which may have no way back.
  for owner in District.all {
    depot = made.town.depots[Int(owner)] else continue
    if not refills.has(depot) { continue }
    regained = reachable_from(network, depot)
    if lanes.first_where(lane => not regained[lane]) is some(lane) {
      name = link_name(link_of(lane))
      return "A plow that fills up at depot {owner.letter} has no legal way back to {name}."
    }
  }

  none
}

fn gets_plow(made: Plan, district: District) -> Bool {
  made.roster.crews.any(crew => crew.district == district)
    or made.timed_orders.any(timed => timed.order is :plow_district(_, to) and to == district)
}

fn reachable_from(network: Roads, depot: Junction) -> LaneSet {
  network.reachable(Place.yard(depot).exits(network.town), all_lanes)
}
