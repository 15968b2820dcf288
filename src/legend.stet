// The line that explains the map.
import extra/tui { Run }
import ./app { Layer }
import ./map { Cell }
import ./night_map { Look }
import ./orders { Duty }

fn entry(cell: Cell, meaning: Str) -> List<Run> {
  [Run { text: "{cell.glyph}", style: cell.style }, Run { text: " {meaning}  " }]
}

pub fn runs(layer: Layer) -> List<Run> {
  depot = entry(Cell { glyph: '▲', style: map.district_style(:a) }, "depot")
  match layer {
    :streets => entry(map.center_line(true, true, 0), "main road")
      + entry(map.bus_mark, "bus route")
      + entry(map.hill_mark, "hill")
      + [Run { text: "→ one-way  ⌂ homes  " }]
      + depot
    :orders => [Run { text: "A1", style: map.duty_style(Duty { priority: 1 }) }]
      + [Run { text: " district A, plowed first  " }]
      + [Run { text: "B3", style: map.duty_style(Duty { district: :b }) }]
      + [Run { text: " district B, plowed last  " }]
      + depot
    :snow => Look.all.flat_map(look => entry(look.cell(), look.meaning))
      + entry(Cell { glyph: '1', style: night_map.plow_style(true) }, "plowing")
      + entry(Cell { glyph: '×', style: night_map.cut_off_style }, "cut off")
  }
}
