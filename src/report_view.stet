// The morning report, beside the map.
import extra/term_ui as ui
import extra/tui { Style }
import ./app { App }
import ./grid
import ./night { Night }
import ./report { Report, kilometers }

const good = Style { color: :green }
const bad = Style { color: :red }
const faint = Style { dim: true }

pub fn show(app: App, night: Night, report: Report) {
  ui.label("Morning report", style: Style { bold: true, reverse: true })
  ui.text(
    "{report.homes_reached()} of {report.homes} homes can reach a main road.",
    style: if report.homes_cut_off == 0 { good } else { bad },
  )
  show_bus(report)
  ui.label("{report.percent_raised()}% of km cleared nothing")
  show_distances(night, report)
  ui.label("Salt spread: {report.salt_spread.with_commas()} kg")
  ui.label("Lanes iced in: {report.lanes_iced}")
  if app.previous_report is some(previous) {
    ui.label(
      "Last run: {previous.homes_reached()} homes, {previous.percent_raised()}%",
      style: faint,
    )
  }

  show_cut_off(app, report)
}

fn show_bus(report: Report) {
  if not report.has_bus_route() {
    ui.label("No bus route is marked.")
  } else if report.can_bus_run() {
    ui.label("The school bus can run.", style: good)
  } else if report.bus_lanes_blocked == 0 {
    ui.label("Bus: no way round", style: bad)
  } else {
    ui.label("Bus: {report.bus_lanes_blocked.with_noun("lane", "lanes")} blocked", style: bad)
  }
}

fn distance_row(name: Str, plowing: Str, raised: Str, total: Str) -> Text {
  "{name.pad_end(3)}{plowing.pad_start(7)}{raised.pad_start(8)}{total.pad_start(8)}"
}

fn distances(name: Str, plowing: Int, raised: Int, total: Int) -> Text {
  distance_row(name, kilometers(plowing), kilometers(raised), kilometers(total))
}

fn show_distances(night: Night, report: Report) {
  ui.label(distance_row("km", "plowing", "raised", "total"), style: faint)
  for index, truck in night.plows {
    driven = truck.odometer
    style = if truck.task is :stranded { bad } else { Style {} }
    ui.label(distances("{index + 1}", driven.plowing, driven.raised, driven.total), style: style)
  }

  ui.label(distances("all", report.plowing, report.raised, report.total), style: Style {
    bold: true,
  })
}

// Lists the streets that are cut off, a page at a time. The page follows the map's cursor.
fn show_cut_off(app: App, report: Report) {
  if report.cut_off.is_empty() { return }
  ui.label("Cut off: {report.cut_off.size.with_noun("street", "streets")}", style: Style {
    bold: true,
  })

  selected = app.cursor_among(report.cut_off)
  ui.canvas((edit frame) => {
    if frame.rows == 0 { return }
    first = (selected else 0) / frame.rows * frame.rows
    for row, link in report.cut_off[first..].first_items(frame.rows) {
      street = app.plan.town.streets[link] else panic("homes stand on a street")
      frame.put(0, row, "×{street.homes} {grid.link_name(link)}", Style {
        reverse: selected == first + row,
      })
    }
  })
}
