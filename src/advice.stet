// Finds the mistakes in a plan that are easy to make and hard to see on the map.
import ./bus
import ./dispatch
import ./grid { Junction, link_name, link_of }
import ./plan { Plan }
import ./plow { Place }
import ./report
import ./roads { LaneSet, Roads, all_lanes, lanes_where }
import ./town { District }

// The first problem with the plan, if it has one. The night can be run anyway.
pub fn warning(made: Plan) -> Text? {
  claim terminates

  if made.town.streets.all(slot => slot is none) { return none }
  if made.town.base(:a) is none { return "There's no depot. Move to a junction and press A." }

  network = Roads(made.town)
  for district in District.all {
    if district_warning(made, network, district) is some(problem) { return problem }
  }

  if report.streets_cut_off(network, all_lanes).first() is some(link) {
    return "Even with no snow, homes can't reach a main road from {link_name(link)}."
  }

  if bus.has_no_way_round(network, all_lanes) {
    return "Even with no snow, the bus has no way round its route."
  }

  none
}

fn district_warning(made: Plan, network: Roads, district: District) -> Text? {
  lanes =
    lanes_where(lane => made.town.has_lane(lane) and made.orders.duty(lane).district == district)
  if lanes.is_empty() { return none }
  if not gets_plow(made, district) { return "District {district.letter} has streets but no plow." }

  reached = reachable_from(network, made.town.base(district) else panic("the town has a depot"))
  var refills = Set<Junction>()
  for lane in lanes {
    name = link_name(link_of(lane))
    if not reached[lane] {
      return "District {district.letter}'s plows have no legal way to {name}."
    }

    route = dispatch.route_to_depot(network, [lane], district)
      else return "A plow on {name} has no legal way back to a depot."
    refills.add(made.town.end_of(route[route.size - 1]))
  }

  // A plow that can't reach its own depot takes another, which may have no way back.
  for owner in District.all {
    depot = made.town.depots[Int(owner)] else continue
    if not refills.has(depot) { continue }
    regained = reachable_from(network, depot)
    if lanes.first_where(lane => not regained[lane]) is some(lane) {
      name = link_name(link_of(lane))
      return "A plow that fills up at depot {owner.letter} has no legal way back to {name}."
    }
  }

  none
}

fn gets_plow(made: Plan, district: District) -> Bool {
  made.orders.crews.any(crew => crew.district == district)
    or made.timed_orders.any(timed => timed.order is :plow_district(_, to) and to == district)
}

fn reachable_from(network: Roads, depot: Junction) -> LaneSet {
  network.reachable(Place.yard(depot).exits(network.town), all_lanes)
}
