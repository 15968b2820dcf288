// Helpers for tests that need a small town.
import ./grid { Junction, Lane, Link }
import ./town { Street, Town }

pub fn at(column: Int, row: Int) -> Junction { Junction { column, row } }

// The link that runs east from a junction.
pub fn east(column: Int, row: Int) -> Link {
  grid.link_east_of(at(column, row)) else panic("that's the east edge")
}

// The link that runs south from a junction.
pub fn south(column: Int, row: Int) -> Link {
  grid.link_south_of(at(column, row)) else panic("that's the south edge")
}

pub fn forward(link: Link) -> Lane { grid.lane_on(link, :forward) }
pub fn backward(link: Link) -> Lane { grid.lane_on(link, :backward) }

// A town of plain two-way streets, with no depot.
pub fn town_of(links: [Link]) -> Town {
  var drawn = Town {}
  for link in links { drawn.streets[link] = Street {} }
  drawn
}

// One street along the north edge, with a depot at its west end.
pub fn strip(blocks: Int) -> Town {
  var drawn = town_of(List.filled_by(blocks, column => east(column, 0)))
  drawn.depots[0] = at(0, 0)
  drawn
}
