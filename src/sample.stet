// The town that a new foreman starts with. Its plan is a poor one, so there's something to improve.
import ./grid { Junction, Link }
import ./orders { Crew }
import ./plan { Edit, Plan }
import ./spot { Spot }
import ./storm { Storm, ticks_per_hour }

// The links in the rectangle between two junctions, each given as its column and row.
data Span { from: (Int, Int), to: (Int, Int) }

fn street(row: Int, from: Int, to: Int) -> Span { Span { from: (from, row), to: (to, row) } }

fn avenue(column: Int, from: Int, to: Int) -> Span {
  Span { from: (column, from), to: (column, to) }
}

fn links_in(spans: [Span]) -> List<Link> {
  List<Link>.filled_by(grid.link_count, link => link).filter(link => {
    middle = Spot.of_link(link)
    spans.any(span => {
      2 * span.from.0 <= middle.x <= 2 * span.to.0 and 2 * span.from.1 <= middle.y <= 2 * span.to.1
    })
  })
}

fn paint(edit made: Plan, spans: [Span], changes: [Edit]) {
  for link in links_in(spans) {
    for change in changes { made.apply(link, change) }
  }
}

pub fn plan() -> Plan {
  var made = Plan { storm: Storm { rates: [5, 15, 25, 35, 40, 30, 20, 15, 10, 10] } }
  main_roads = [street(3, 0, 8), avenue(4, 0, 6)]
  bus_loop = [street(1, 1, 6), avenue(6, 1, 5), street(5, 1, 6), avenue(1, 1, 5)]
  downtown = [street(2, 3, 6), street(4, 2, 5), avenue(3, 2, 4), avenue(5, 2, 4)]
  heights = [street(0, 6, 8), street(1, 6, 8), avenue(6, 0, 1), avenue(8, 0, 3)]
  west_side = [street(0, 2, 4), avenue(2, 0, 1), street(1, 0, 1), street(4, 0, 2), avenue(0, 4, 6)]
  south_side = [street(6, 0, 2), avenue(2, 5, 6), street(5, 6, 8), avenue(7, 5, 6), street(6, 6, 7)]

  paint(edit made, main_roads, [:draw, :main_road(true)])
  paint(edit made, bus_loop, [:draw, :bus_route(true), :homes(4)])
  paint(edit made, downtown, [:draw, :homes(8)])
  paint(edit made, heights, [:draw, :hill(true), :homes(3)])
  paint(edit made, west_side, [:draw, :homes(6)])
  paint(edit made, south_side, [:draw, :homes(5)])
  paint(edit made, [avenue(0, 4, 6), avenue(6, 1, 2)], [:hill(true)])
  paint(edit made, [street(2, 3, 5)], [:one_way(:backward)])
  paint(edit made, [street(4, 3, 5)], [:one_way(:forward)])

  for link in links_in(main_roads) { made.roster.duties[link].priority = 1 }
  for link in links_in(bus_loop) { made.roster.duties[link].priority = 2 }
  for link in links_in([Span { from: (4, 0), to: (8, 6) }]) {
    if made.town.streets[link] is not none { made.roster.duties[link].district = :b }
  }

  made.toggle_depot(:a, Junction { column: 0, row: 3 })
  made.toggle_depot(:b, Junction { column: 4, row: 6 })
  made.roster.crews = [
    Crew { district: :a, start: 2 * ticks_per_hour },
    Crew { district: :b, start: 2 * ticks_per_hour },
    Crew { district: :a, start: 6 * ticks_per_hour },
  ]
  made
}
