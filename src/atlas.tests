// A plain model of the rules of the road, written from NOTES.md. It calls nothing in `grid`, `town`
// or `roads`, so that a mistake in those isn't repeated in the tests that check them.
import ./grid { Junction, Lane }
import ./plow { Place }
import ./town { Street, Town }

// One side of a street, and the way that its traffic goes.
pub data Side { from: Junction, to: Junction, street: Street }

pub type Atlas {
  pub readonly sides: Map<Lane, Side>,
  depots: List<Junction>,
  leaving: Map<Junction, List<Lane>>,
}

// The ends of every block, in the order that a town lists its streets.
fn blocks() -> List<(Junction, Junction)> {
  var ends = List<(Junction, Junction)>()
  for (right, down) in [(1, 0), (0, 1)] {
    for row in 0..7 - down {
      for column in 0..9 - right {
        ends.push((Junction { column, row }, Junction { column: column + right, row: row + down }))
      }
    }
  }

  ends
}

pub fn Atlas.new(drawn: Town) -> Atlas {
  var sides = Map<Lane, Side>(), leaving = Map<Junction, List<Lane>>()
  for link, (near, far) in blocks() {
    street = drawn.streets[link] else continue
    (out, back) = (Side { from: near, to: far, street }, Side { from: far, to: near, street })
    sides[2 * link] = if street.one_way == :backward { back } else { out }
    sides[2 * link + 1] = if street.one_way == :forward { out } else { back }
  }

  for lane, side in sides { leaving.get_or_insert(side.from, []).push(lane) }

  Atlas { sides, depots: drawn.depots.filter_map(depot => depot), leaving }
}

pub fn Atlas.side(self, lane: Lane) -> Side { @sides.get(lane) else panic("there's no such lane") }

pub fn Atlas.has_depot(self, junction: Junction) -> Bool { @depots.has(junction) }

pub fn Atlas.lanes_from(self, junction: Junction) -> List<Lane> { @leaving.get(junction) else [] }

// The lanes that a driver may take at the end of this one.
pub fn Atlas.turns(self, lane: Lane) -> List<Lane> {
  came = @side(lane)
  all = @lanes_from(came.to)
  onward = all.filter(next => @side(next).to != came.from)
  if onward.is_empty() or @has_depot(came.to) { all } else { onward }
}

pub fn Atlas.exits(self, place: Place) -> List<Lane> {
  match place {
    :yard(junction) => @lanes_from(junction)
    :along(lane, _) => @turns(lane)
  }
}

// For each lane that can be reached, the fewest lanes to drive, counting the first and itself.
pub fn Atlas.distances(self, starts: [Lane]) -> Map<Lane, Int> {
  var found = Map<Lane, Int>(), edge = copy starts, count = 1
  while not edge.is_empty() {
    var beyond = List<Lane>()
    for lane in edge {
      if found.has(lane) { continue }
      found[lane] = count
      beyond.append(@turns(lane))
    }

    edge = beyond
    count += 1
  }

  found
}

pub fn Atlas.leads_to(self, starts: [Lane], junction: Junction) -> Bool {
  @distances(starts).keys().any(lane => @side(lane).to == junction)
}
