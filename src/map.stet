// Draws the town. A street is one row tall or two columns wide, which looks about the same.
import extra/tui { Color, Frame, Style }
import ./app { Layer }
import ./grid { Junction, Link, is_east_west }
import ./orders { Duty, Roster }
import ./spot { Spot }
import ./town { District, Street, Town }

pub data Cell { glyph: Char, style: Style }

// The map paints its own ground, so that snow shows up on a light terminal too.
pub const ground = Color.numbered(233)
const asphalt = Color.numbered(238)
const main_asphalt = Color.numbered(241)
const home_style = Style { color: :numbered(108), background: ground }
const cursor_style = Style { color: :numbered(16), background: :numbered(213), bold: true }

// A district's color at priorities 1, 2 and 3.
table shades(district: District) -> [u8; 3] {
  :a => [39, 26, 18]
  :b => [41, 28, 22]
  :c => [171, 91, 53]
  :d => [203, 124, 52]
}

pub fn duty_style(duty: Duty) -> Style {
  background = Color.numbered(shades(duty.district)[duty.priority - 1])
  Style { color: :numbered(if duty.priority == 1 { 16 } else { 255 }), background }
}

pub fn district_style(district: District) -> Style {
  Style { color: :numbered(shades(district)[0]), background: :numbered(16), bold: true }
}

// How many rows apart the junctions are. They're twice as many columns apart.
pub type Scale = Int where it >= 3

// The room that the map needs at a scale, with a margin for the cursor and the homes at its edges.
pub fn size_at(scale: Scale) -> (Size, Size) {
  (2 * scale * (grid.columns - 1) + 5, scale * (grid.rows - 1) + 2)
}

// The largest scale that fits, if any does.
pub fn scale_for(columns: Size, rows: Size) -> Scale? {
  Scale.of(min((columns - 5) / (2 * (grid.columns - 1)), (rows - 2) / (grid.rows - 1)))
}

// A rectangle of cells.
pub data Area { left: Int, top: Int, width: Int, height: Int }

pub fn area_of(spot: Spot, scale: Scale) -> Area {
  corner = spot.corner()
  (is_between_columns, is_between_rows) = (spot.x % 2 == 1, spot.y % 2 == 1)
  Area {
    left: 2 * scale * corner.column + if is_between_columns { 2 } else { 0 },
    top: scale * corner.row + if is_between_rows { 1 } else { 0 },
    width: if is_between_columns { 2 * scale - 2 } else { 2 },
    height: if is_between_rows { scale - 1 } else { 1 },
  }
}

// The map has a margin of one column, for the cursor's bracket on the west edge.
pub fn put(edit frame: Frame, column: Int, row: Int, text: Str, style: Style) {
  frame.put(column + 1, row, text, style)
}

// Fills an area with a cell for each column and row in it.
pub fn fill(edit frame: Frame, area: Area, cell_at: fn(Int, Int) -> Cell) {
  for row in 0..area.height {
    for column in 0..area.width {
      cell = cell_at(column, row)
      put(edit frame, area.left + column, area.top + row, "{cell.glyph}", cell.style)
    }
  }
}

// For the snow layer, this draws the bare streets that the snow then covers.
pub fn draw(edit frame: Frame, scale: Scale, drawn: Town, in_force: Roster, layer: Layer) {
  for row in 0..frame.rows {
    frame.put(0, row, " ".repeat(frame.columns), Style { background: ground })
  }

  for row in 0..grid.rows {
    for column in 0..grid.columns {
      draw_junction(edit frame, scale, drawn, Junction { column, row })
    }
  }

  for link, slot in drawn.streets {
    street = slot else continue
    area = area_of(Spot.of_link(link), scale)
    match layer {
      :streets | :snow => draw_street(edit frame, area, link, street)
      :orders => draw_duty(edit frame, area, in_force.duties[link])
    }

    if street.homes > 0 {
      label_homes(edit frame, scale, link, "⌂{street.homes}", home_style)
    }
  }
}

fn draw_junction(edit frame: Frame, scale: Scale, drawn: Town, junction: Junction) {
  here = Spot.of_junction(junction)
  area = area_of(here, scale)
  meeting = [here.moved(-1, 0), here.moved(1, 0), here.moved(0, -1), here.moved(0, 1)].filter_map(
    side => drawn.streets[try side.link()]
  )

  if drawn.depots_at(junction).first() is some(district) {
    put(edit frame, area.left, area.top, "{district.letter}▲", district_style(district))
  } else if meeting.is_empty() {
    put(edit frame, area.left, area.top, "·", Style { color: asphalt, background: ground })
  } else {
    background = if meeting.any(street => street.is_main) { main_asphalt } else { asphalt }
    put(edit frame, area.left, area.top, "  ", Style { background })
  }
}

pub table arrow(is_east_west: Bool, direction: grid.Direction) -> Char {
  true  | :forward  => '→'
  true  | :backward => '←'
  false | :forward  => '↓'
  false | :backward => '↑'
}

pub const bus_mark = Cell {
  glyph: 'b',
  style: Style { color: :numbered(16), background: :numbered(220) },
}

pub const hill_mark = Cell {
  glyph: '^',
  style: Style { color: :numbered(16), background: :numbered(137) },
}

pub fn center_line(is_main: Bool, is_east_west: Bool, column: Int) -> Cell {
  glyphs = match (is_main, is_east_west) {
    (true, true) => ['═', '═']
    (true, false) => ['║', '║']
    (false, true) => ['─', '─']
    (false, false) => ['▕', '▏']
  }

  style = if is_main {
    Style { color: :numbered(230), background: main_asphalt }
  } else {
    Style { color: :numbered(244), background: asphalt }
  }

  Cell { glyph: glyphs[column % 2], style }
}

fn draw_street(edit frame: Frame, area: Area, link: Link, street: Street) {
  var marks = List<Cell>()
  if street.is_bus_route { marks.push(bus_mark) }
  if street.is_hill { marks.push(hill_mark) }
  if street.one_way is some(way) {
    style = Style { color: :numbered(231), background: asphalt, bold: true }
    marks.push(Cell { glyph: arrow(is_east_west(link), way), style })
  }

  first_mark = (area.width * area.height - marks.size) / 2
  fill(edit frame, area, (column, row) => {
    marks.get(row * area.width + column - first_mark)
      else center_line(street.is_main, is_east_west(link), column)
  })
}

fn draw_duty(edit frame: Frame, area: Area, duty: Duty) {
  style = duty_style(duty)
  fill(edit frame, area, (_, _) => Cell { glyph: ' ', style })
  (column, row) = (area.left + area.width / 2 - 1, area.top + (area.height - 1) / 2)
  put(edit frame, column, row, "{duty.district.letter}{duty.priority}", style)
}

// Homes stand to the south or east of their street.
pub fn label_homes(edit frame: Frame, scale: Scale, link: Link, text: Str, style: Style) {
  area = area_of(Spot.of_link(link), scale)
  (column, row) = if is_east_west(link) {
    (area.left + area.width / 2 - 1, area.top + 1)
  } else {
    (area.left + 2, area.top + area.height / 2)
  }

  put(edit frame, column, row, text, style)
}

// The cursor is a pair of brackets, so that it never hides what it points at.
pub fn draw_cursor(edit frame: Frame, scale: Scale, cursor: Spot) {
  area = area_of(cursor, scale)
  inset = if area.width > 2 and area.height > 1 { 1 } else { 0 }
  for row in area.top..area.top + area.height {
    put(edit frame, area.left - 1 + inset, row, "[", cursor_style)
    put(edit frame, area.left + area.width - inset, row, "]", cursor_style)
  }
}
