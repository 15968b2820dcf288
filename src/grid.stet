// The sheet that a town is drawn on: a grid of junctions, with room for a street between each pair
// of neighbors, and two lanes to a street. This module is only geometry and names.

pub const columns = 9
pub const rows = 7

// The east-west links are numbered first, and then the north-south ones, both row by row.
const east_west_count = (columns - 1) * rows
pub const link_count = east_west_count + columns * (rows - 1)
pub const lane_count = 2 * link_count

pub type Column = Int where 0 <= it < columns
pub type Row = Int where 0 <= it < rows
pub data Junction { column: Column, row: Row }

// A place for one block of street, between two neighboring junctions.
pub type Link = Int where 0 <= it < link_count

// One side of a link.
pub type Lane = Int where 0 <= it < lane_count

// Forward is east or south. On a two-way street, each side carries the traffic that it's named for.
pub type Direction = forward | backward

const street_names: [Str; rows] = ["Alder", "Birch", "Cedar", "Dover", "Elm", "Fir", "Grove"]
const avenue_names: [Str; columns] = ["1st", "2nd", "3rd", "4th", "5th", "6th", "7th", "8th", "9th"]

pub fn is_east_west(link: Link) -> Bool { link < east_west_count }

pub fn link_east_of(junction: Junction) -> Link? {
  if junction.column == columns - 1 { return none }
  junction.row * (columns - 1) + junction.column
}

pub fn link_south_of(junction: Junction) -> Link? {
  if junction.row == rows - 1 { return none }
  east_west_count + junction.row * columns + junction.column
}

// The link's west or north end.
pub fn near_end(link: Link) -> Junction {
  claim link == if is_east_west(link) { link_east_of(result) } else { link_south_of(result) }

  if is_east_west(link) {
    Junction { column: link % (columns - 1), row: link / (columns - 1) }
  } else {
    Junction { column: (link - east_west_count) % columns, row: (link - east_west_count) / columns }
  }
}

// The link's east or south end.
pub fn far_end(link: Link) -> Junction {
  claim result.column - near_end(link).column == if is_east_west(link) { 1 } else { 0 }
  claim result.row - near_end(link).row == if is_east_west(link) { 0 } else { 1 }

  near = near_end(link)
  if is_east_west(link) {
    Junction { ..near, column: near.column + 1 }
  } else {
    Junction { ..near, row: near.row + 1 }
  }
}

pub fn lane_on(link: Link, side: Direction) -> Lane {
  claim link_of(result) == link and side_of(result) == side
  claim every lane: Lane {
    if link_of(lane) == link and side_of(lane) == side { lane == result }
  }

  2 * link + if side is :forward { 0 } else { 1 }
}

pub fn sides(link: Link) -> [Lane; 2] { [lane_on(link, :forward), lane_on(link, :backward)] }

// An array with a value for each lane.
pub inline fn by_lane<T: Plain>(value_for: fn(Lane) -> T) -> [T; lane_count] {
  var values = [value_for(0); lane_count]
  for lane in 1..lane_count { values[lane] = value_for(lane) }

  values
}

pub fn link_of(lane: Lane) -> Link { lane / 2 }

pub fn side_of(lane: Lane) -> Direction {
  if lane % 2 == 0 { :forward } else { :backward }
}

pub fn Junction.name(self) -> Text { "{street_names[@row]} St at {avenue_names[@column]} Ave" }

pub fn link_name(link: Link) -> Text {
  near = near_end(link)
  far = far_end(link)
  if is_east_west(link) {
    "{street_names[near.row]} St, {avenue_names[near.column]}-{avenue_names[far.column]}"
  } else {
    "{avenue_names[near.column]} Ave, {street_names[near.row]}-{street_names[far.row]}"
  }
}
