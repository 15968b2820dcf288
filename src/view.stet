// The layout of the screen.
import extra/term_ui as ui
import extra/tui { Frame, Style }
import ./advice
import ./app { App, Stroke }
import ./details
import ./dialogs
import ./keys
import ./legend
import ./map
import ./night_map
import ./order_list
import ./panels
import ./plan { Edit }
import ./plan_file { Save }
import ./report { Report }
import ./report_view
import ./storm

const panel_width = 26

// The title, the legend and two lines of keys.
const rows_around_map = 4

const frame_time = 100ms

// This runs again after every key or timer, so the state is changed only inside a handler.
pub fn show(edit app: App, save: Save) {
  ui.with_size((columns, rows) => {
    scale = map.scale_for(max(columns - panel_width - 1, 0), max(rows - rows_around_map, 0))
      else return ask_for_room(edit app, save)

    keys.listen(edit app, save)
    run_clock(edit app)
    lay_out(app, scale)

    // The help waits for room. It would hide the request for more, and "any key" wouldn't close it.
    dialogs.show_help(app)
  })

  // A question can be asked and answered at any size, so that the foreman can always quit.
  dialogs.show_question(app)
}

fn ask_for_room(edit app: App, save: Save) {
  keys.listen_unseen(edit app, save)
  ui.text("Make the terminal at least 80 by 24, or press q to quit.")
}

fn run_clock(edit app: App) {
  if app.is_running() and ui.every("frame", frame_time) { app.advance(app.speed()) }
}

fn lay_out(app: App, scale: map.Scale) {
  (width, height) = map.size_at(scale)
  standing = app.night().map(night => Report(night))
  title_line(app, standing)
  ui.row(height: :fixed(height), gap: 1, () => {
    if app.is_list_open {
      order_list.show(app, width)
    } else {
      ui.canvas(width: :fixed(width), (edit frame) => draw_map(edit frame, scale, app, standing))
    }

    side_panel(app, standing)
  })

  status_line(app)
  for line in keys.hints(app) { ui.label(line, style: Style { dim: true }) }
}

fn draw_map(edit frame: Frame, scale: map.Scale, app: App, standing: Report?) {
  map.draw(edit frame, scale, app.plan.town, app.roster(), app.layer)
  if app.night() is some(night) and standing is some(report) {
    if app.layer is :snow { night_map.draw_snow(edit frame, scale, night) }
    night_map.draw_cut_off(edit frame, scale, app.plan.town, report.cut_off)
  }

  map.draw_cursor(edit frame, scale, app.cursor)
  if app.night() is some(night) { night_map.draw_plows(edit frame, scale, night) }
}

fn side_panel(app: App, standing: Report?) {
  if app.focus is :report and app.night() is some(night) and standing is some(report) {
    return ui.column(width: :fill, () => report_view.show(app, night, report))
  }

  ui.column(width: :fill, gap: 1, () => {
    ui.column(() => panels.forecast(app))
    ui.column(() => panels.fleet(app))
    ui.column(() => details.show(app))
  })
}

fn title_line(app: App, standing: Report?) {
  ui.row(gap: 2, () => {
    ui.label("Plows Before the School Bus", style: Style { bold: true })
    ui.label(clock(app), style: Style { color: :cyan, bold: true })
    ui.spacer()
    if app.night() is none and not app.plan.timed_orders.is_empty() {
      ui.label(app.plan.timed_orders.size.with_noun("timed order", "timed orders"))
    }

    if standing is some(report) {
      verdict(
        "{report.homes_cut_off.with_noun("home", "homes")} cut off",
        report.homes_cut_off == 0,
      )
      if report.has_bus_route() {
        is_open = report.can_bus_run()
        verdict(if is_open { "bus can run" } else { "bus blocked" }, is_open)
      }
    }
  })
}

fn clock(app: App) -> Text {
  night = app.night() else return "Evening"
  state = if app.is_running() {
    "speed {app.speed()}"
  } else if night.is_over() {
    "morning"
  } else {
    "paused"
  }

  "{storm.clock_text(night.now)} {state}"
}

fn verdict(text: Str, is_good: Bool) {
  ui.label(text, style: Style { color: if is_good { :green } else { :red } })
}

fn status_line(app: App) {
  if app.notice is some(notice) {
    ui.label(notice.text(), style: Style { color: :yellow, bold: true })
  } else if app.is_list_open {
    ui.label("Every run carries out these orders as the clock reaches their times.")
  } else if app.is_pen_down {
    message = "Pen down: {stroke_name(app.last_stroke)} wherever you move. Space lifts it."
    ui.label(message, style: Style { color: :magenta, bold: true })
  } else if warning(app) is some(problem) {
    ui.label(problem, style: Style { color: :yellow })
  } else {
    ui.styled_text(legend.runs(app.layer), wraps: false)
  }
}

fn warning(app: App) -> Text? {
  if app.night() is some(night) { advice.night_warning(night) } else { advice.warning(app.plan) }
}

fn stroke_name(stroke: Stroke) -> Text {
  match stroke {
    :street(change) => edit_name(change)
    :priority(priority) => "priority {priority}"
    :district(district) => "district {district.letter}"
  }
}

fn edit_name(change: Edit) -> Text {
  match change {
    :draw => "street"
    :erase => "erase"
    :main_road(is_on) => if is_on { "main road" } else { "side street" }
    :bus_route(is_on) => if is_on { "bus route" } else { "no bus" }
    :hill(is_on) => if is_on { "hill" } else { "level" }
    :one_way(none) => "two-way"
    :one_way(some(:forward)) => "one-way east or south"
    :one_way(some(:backward)) => "one-way west or north"
    :homes(count) => Int(count).with_noun("home", "homes")
  }
}
