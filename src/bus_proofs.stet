// Why there's a round exactly when a side of the first marked street is a hub for them all. None of
// this is built.
part of bus

// Whether a driver could go from either lane to the other.
spec fn are_joined(town: Town, open: LaneSet, one: Lane, other: Lane) -> Bool {
  has_way(town, open, one, other) and has_way(town, open, other, one)
}

// Whether the lane is joined to a side of each street.
spec fn is_hub(town: Town, open: LaneSet, hub: Lane, links: [Link]) -> Bool {
  every link in links {
    are_joined(town, open, hub, lane_on(link, :forward))
      or are_joined(town, open, hub, lane_on(link, :backward))
  }
}

proof fn round_needs_just_a_hub(town: Town, open: LaneSet, marked: [Link]) {
  require marked.size > 0
  require every link: Link {
    marked.has(link) == (town.streets[link]?.is_bus_route == true)
  }

  claim has_round(town, open) == any hub in sides(marked[0]) { is_hub(town, open, hub, marked) }

  prove every hub: Lane {
    if is_hub(town, open, hub, marked) { has_round(town, open) }
  } by {
    trips_make_round(town, open, hub, marked)
  }

  prove every drive: Drive {
    if is_round(town, open, drive.lanes)
        and (every link in marked { takes_in(drive.lanes, link) }) {
      is_hub(town, open, lane_on(marked[0], :forward), marked)
        or is_hub(town, open, lane_on(marked[0], :backward), marked)
    }
  } by {
    prove every i in 0..drive.lanes.size, j in 0..drive.lanes.size {
      has_way(town, open, drive.lanes[i], drive.lanes[j])
    } by {
      round_leads_on(town, open, drive.lanes, i, j)
    }
  }
}

// A round leads from each of its lanes to every other, on the next lap.
proof fn round_leads_on(town: Town, open: LaneSet, route: [Lane], from: Int, to: Int) {
  require is_round(town, open, route) and 0 <= from < route.size and 0 <= to < route.size
  claim has_way(town, open, route[from], route[to])

  onward = Drive { lanes: route[from + 1..] + route[..to + 1] }
  prove is_way(town, open, route[from], onward.lanes, route[to])
}

spec fn is_tour(town: Town, open: LaneSet, hub: Lane, links: [Link], drive: Drive) -> Bool {
  is_way(town, open, hub, drive.lanes, hub) and every link in links { takes_in(drive.lanes, link) }
}

proof fn trips_make_round(town: Town, open: LaneSet, hub: Lane, links: [Link]) {
  require links.size > 0 and is_hub(town, open, hub, links)
  claim any drive: Drive { is_tour(town, open, hub, links, drive) }
  decreases links.size

  if links.size == 1 {
    prove every lane: Lane, out: Drive, back: Drive {
      if link_of(lane) == links[0]
          and is_way(town, open, hub, out.lanes, lane)
          and is_way(town, open, lane, back.lanes, hub) {
        is_tour(town, open, hub, links, Drive { lanes: out.lanes + back.lanes })
      }
    }
  } else {
    trips_make_round(town, open, hub, links[..1])
    trips_make_round(town, open, hub, links[1..])
    prove every first: Drive, rest: Drive {
      if is_tour(town, open, hub, links[..1], first)
          and is_tour(town, open, hub, links[1..], rest) {
        is_tour(town, open, hub, links, Drive { lanes: first.lanes + rest.lanes })
      }
    }
  }
}
