// Where the cursor can be. It moves in half blocks, so it stops on junctions, on the streets
// between them, and in the middle of each block.
must only panic explicitly

import ./grid { Junction, Link }

const last_x = 2 * (grid.columns - 1)
const last_y = 2 * (grid.rows - 1)

// What one press of a key moves something by.
pub type Step = Int where -1 <= it <= 1

pub data Spot { x: Int, y: Int } where 0 <= x <= last_x and 0 <= y <= last_y

pub fn Spot.of_junction(junction: Junction) -> Spot {
  Spot { x: 2 * junction.column, y: 2 * junction.row }
}

pub fn Spot.of_link(link: Link) -> Spot {
  (near, far) = (grid.near_end(link), grid.far_end(link))
  Spot { x: near.column + far.column, y: near.row + far.row }
}

// The cursor stops at the edge of the map.
pub fn Spot.moved(self, right: Step, down: Step) -> Spot {
  Spot { x: (@x + right).clamp(0, last_x), y: (@y + down).clamp(0, last_y) }
}

// The junction that's here, or else the nearest to the north and west.
pub fn Spot.corner(self) -> Junction { Junction { column: @x / 2, row: @y / 2 } }

pub fn Spot.junction(self) -> Junction? {
  if @x % 2 == 0 and @y % 2 == 0 { @corner() } else { none }
}

pub fn Spot.link(self) -> Link? {
  match (@x % 2, @y % 2) {
    (1, 0) => grid.link_east_of(@corner())
    (0, 1) => grid.link_south_of(@corner())
    else => none
  }
}

// The links that an edit here applies to: one on a street, four inside a block, and none at a
// junction.
pub fn Spot.links(self) -> List<Link> {
  if @link() is some(link) { return [link] }
  if @junction() is not none { return [] }
  [@moved(0, -1), @moved(-1, 0), @moved(1, 0), @moved(0, 1)].filter_map(side => side.link())
}

test "each link has a spot of its own" (link: Link) { expect Spot.of_link(link).links() == [link] }

test "a block has four sides" {
  expect Spot { x: 1, y: 1 }.links().map(link => grid.link_name(link))
    == ["Alder St, 1st-2nd", "1st Ave, Alder-Birch", "2nd Ave, Alder-Birch", "Birch St, 1st-2nd"]
}
