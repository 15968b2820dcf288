// Describes the selected plow, or what's under the cursor.
import extra/term_ui as ui
import extra/tui { Style }
import ./app { App }
import ./grid { Junction, Lane, Link }
import ./map
import ./night { Night }
import ./report { kilometers }
import ./storm { depth_text, millimeter }
import ./town { Town }

const heading = Style { bold: true }

pub fn show(app: App) {
  if app.focus is :fleet and app.night() is some(night) and app.selected_plow() is some(index) {
    show_plow(night, index)
  } else if app.cursor.link() is some(link) {
    show_link(app, link)
  } else if app.cursor.junction() is some(junction) {
    show_junction(app, junction)
  } else {
    ui.label("A block", style: heading)
    ui.text("An edit here applies to all four sides.")
  }
}

fn show_junction(app: App, junction: Junction) {
  ui.label(junction.name(), style: heading)
  depots = app.plan.town.depots_at(junction)
  if depots.is_empty() {
    if app.night() is none { ui.text("A-D puts that district's depot here.") }
  } else {
    ui.text("Depot {depots.map(district => "{district.letter}").join(", ")}")
  }
}

fn show_link(app: App, link: Link) {
  ui.label(grid.link_name(link), style: heading)
  street = app.plan.town.streets[link] else return ui.label("No street")
  duty = app.roster().duties[link]
  ui.label("District {duty.district.letter}, priority {duty.priority}")

  var marks: List<Text> = ["⌂{street.homes}"]
  if street.is_main { marks.push("main") }
  if street.is_bus_route { marks.push("bus") }
  if street.is_hill { marks.push("hill") }
  if street.one_way is not none { marks.push("one-way") }
  ui.label(marks.join(" "))

  if app.night() is some(night) {
    for lane in grid.sides(link) { show_lane(night, lane) }
  }
}

fn lane_arrow(drawn: Town, lane: Lane) -> Char {
  map.arrow(grid.is_east_west(grid.link_of(lane)), drawn.direction(lane))
}

fn show_lane(night: Night, lane: Lane) {
  lying = night.surfaces[lane]
  ice = if lying.ice() >= millimeter { ", ice {lying.ice() / millimeter} mm" } else { "" }
  salt = if lying.salt > 0 { " salt" } else { "" }
  ui.label(
    "{lane_arrow(night.roads.town, lane)} {depth_text(lying.snow)}{ice}{salt}",
    style: Style { color: if night.blockage(lane) is none { :usual } else { :red } },
  )
}

fn show_plow(night: Night, index: Size) {
  truck = night.plows[index]
  ui.label("Plow {index + 1}, {truck.salt} kg of salt", style: heading)
  ui.label("{kilometers(truck.odometer.plowing)} km plowing")
  ui.label("{kilometers(truck.odometer.raised)} km blade raised")
  if truck.goal() is some(lane) {
    ui.label("Goal, at priority {night.roster.duty(lane).priority}:")
    ui.label("{lane_arrow(night.roads.town, lane)} {grid.link_name(grid.link_of(lane))}")
  }
}
