// Describes what's under the cursor.
import extra/term_ui as ui
import extra/tui { Style }
import ./app { App }
import ./grid { Junction, Link }
import ./town { District }

const heading = Style { bold: true }

pub fn show(app: App) {
  if app.cursor.link() is some(link) {
    show_link(app, link)
  } else if app.cursor.junction() is some(junction) {
    show_junction(app, junction)
  } else {
    ui.label("A block", style: heading)
    ui.text("An edit here applies to all four sides.")
  }
}

fn show_junction(app: App, junction: Junction) {
  ui.label(junction.name(), style: heading)
  depots = District.all.filter(district => app.plan.town.depots[Int(district)] == junction)
  if depots.is_empty() {
    ui.text("A-D puts that district's depot here.")
  } else {
    ui.text("Depot {depots.map(district => "{district.letter}").join(", ")}")
  }
}

fn show_link(app: App, link: Link) {
  ui.label(grid.link_name(link), style: heading)
  street = app.plan.town.streets[link] else return ui.label("No street")
  duty = app.plan.orders.duties[link]
  ui.label("District {duty.district.letter}, priority {duty.priority}")

  var marks: List<Text> = ["⌂{street.homes}"]
  if street.is_main { marks.push("main") }
  if street.is_bus_route { marks.push("bus") }
  if street.is_hill { marks.push("hill") }
  if street.one_way is not none { marks.push("one-way") }
  ui.label(marks.join(" "))
}
