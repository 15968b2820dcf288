// Draws the night over the map: the snow on each lane, the plows, and the homes that are cut off.
import extra/tui { Color, Frame, Style }
import ./grid { Junction, Lane, Link, is_east_west, lane_on, link_of }
import ./map { Cell, Scale, area_of }
import ./night { Night }
import ./plow { block_meters }
import ./spot { Spot }
import ./storm { millimeter }
import ./town { Street, Town }

// How a lane looks, from best to worst. The glyphs tell them apart where there's no color.
pub table Look | glyph: Char | ink: u8 | paper: u8 | meaning: Str {
  clear        | '─'         | 244     | 238       | "clear"
  snowy        | '░'         | 250     | 245       | "needs a plow"
  icy          | '~'         | 74      | 31        | "icy"
  buried       | '█'         | 255     | 255       | "snowed in"
  iced_up      | '#'         | 231     | 45        | "iced in"
}

// Ice shows from this depth.
const visible_ice = 2 * millimeter

pub const cut_off_style = Style { color: :numbered(203), background: map.ground, bold: true }

pub fn Look.cell(self) -> Cell {
  Cell { glyph: @glyph, style: Style { color: :numbered(@ink), background: :numbered(@paper) } }
}

pub fn plow_style(is_blade_down: Bool) -> Style {
  (orange, black) = (Color.numbered(208), Color.numbered(16))
  if is_blade_down {
    Style { color: black, background: orange, bold: true }
  } else {
    Style { color: orange, background: black, bold: true }
  }
}

fn look_of(night: Night, lane: Lane) -> Look {
  lying = night.surfaces[lane]
  match night.blockage(lane) {
    some(:snow) => :buried
    some(:ice) => :iced_up
    none if lying.ice() >= visible_ice => :icy
    none => if lying.is_uncleared() { :snowy } else { :clear }
  }
}

// Two different lanes in one cell, one above the other. The worse of them gets the ink.
fn split_cell(upper: Look, lower: Look) -> Cell {
  (glyph, worse, better) = if Int(upper) > Int(lower) {
    ('▀', upper, lower)
  } else {
    ('▄', lower, upper)
  }

  Cell {
    glyph,
    style: Style { color: :numbered(worse.paper), background: :numbered(better.paper) },
  }
}

pub fn draw_snow(edit frame: Frame, scale: Scale, night: Night) {
  drawn = night.roads.town

  // A junction has no snow of its own, so it looks like the best lane that meets it.
  var junctions = Map<Junction, Look>()
  for link, slot in drawn.streets {
    street = slot else continue
    sides = [look_of(night, lane_on(link, :forward)), look_of(night, lane_on(link, :backward))]
    map.fill(edit frame, area_of(Spot.of_link(link), scale), (column, _) => {
      street_cell(street, is_east_west(link), sides, column)
    })

    for end in [grid.near_end(link), grid.far_end(link)] {
      edit best = junctions.get_or_insert(end, :iced_up)
      for look in sides {
        if Int(look) < Int(best) { best = look }
      }
    }
  }

  for junction, look in junctions {
    if look is :clear or drawn.has_depot(junction) { continue }
    map.fill(edit frame, area_of(Spot.of_junction(junction), scale), (_, _) => look.cell())
  }
}

// `sides` has the forward lane first. Traffic keeps to the right, so that's the south or west one.
fn street_cell(street: Street, is_east_west: Bool, sides: [Look; 2], column: Int) -> Cell {
  if is_east_west and sides[0] != sides[1] { return split_cell(sides[1], sides[0]) }
  look = if is_east_west { sides[0] } else { sides[column] }
  if look is :clear { map.center_line(street.is_main, is_east_west, column) } else { look.cell() }
}

pub fn draw_cut_off(edit frame: Frame, scale: Scale, drawn: Town, links: [Link]) {
  for link in links {
    street = drawn.streets[link] else panic("homes stand on a street")
    map.label_homes(edit frame, scale, link, "×{street.homes}", cut_off_style)
  }
}

pub fn draw_plows(edit frame: Frame, scale: Scale, night: Night) {
  for index, truck in reverse night.plows {
    (column, row) = match truck.place {
      :yard(junction) => {
        yard = area_of(Spot.of_junction(junction), scale)
        (yard.left + 1, yard.top)
      }
      :along(lane, meters) => cell_along(night.roads.town, scale, lane, meters)
    }

    map.put(edit frame, column, row, "{index + 1}", plow_style(truck.task is :plowing(_)))
  }
}

// The cell for a place on a lane, counted from one junction to the next.
fn cell_along(drawn: Town, scale: Scale, lane: Lane, meters: Int) -> (Int, Int) {
  link = link_of(lane)
  near = area_of(Spot.of_junction(grid.near_end(link)), scale)
  from_near = if drawn.direction(lane) is :forward { meters } else { block_meters - meters }
  if is_east_west(link) {
    (near.left + 1 + ((2 * scale - 1) * from_near + block_meters / 2) / block_meters, near.top)
  } else {
    (
      near.left + Int(grid.side_of(lane)),
      near.top + (scale * from_near + block_meters / 2) / block_meters,
    )
  }
}
