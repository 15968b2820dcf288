// The forecast and the fleet, beside the map.
import extra/term_ui as ui
import extra/tui { Frame, Run, Style }
import ./app { App }
import ./map
import ./plow { Plow, Task, hopper_size }
import ./storm { clock_text, depth_text, millimeter, ticks_per_hour }

const bars = [' ', '▁', '▂', '▃', '▄', '▅', '▆', '▇', '█']
const chart_rows = 3

// The chart's top is at least this rate, so that a flurry doesn't look like a blizzard.
const least_chart_top = 40

fn title(name: Str, has_focus: Bool, summary: Str) {
  style = Style { bold: true, reverse: has_focus }
  ui.styled_text([Run { text: name, style }, Run { text: " {summary}" }], wraps: false)
}

pub fn forecast(app: App) {
  expected = app.plan.storm
  has_focus = app.focus is :forecast
  summary = if has_focus {
    "{depth_text(expected.rates[app.hour] * millimeter)} from {clock_text(app.hour * ticks_per_hour)}"
  } else {
    "by the hour"
  }

  title("Storm", has_focus, summary)
  ui.canvas(height: :fixed(chart_rows + 1), (edit frame) => draw_chart(edit frame, app))
  total = depth_text(expected.fallen_by(storm.morning))
  if app.night() is some(night) {
    ui.label("{depth_text(expected.fallen_by(night.now))} of {total} fell")
  } else {
    ui.label("{total} expected")
  }
}

fn draw_chart(edit frame: Frame, app: App) {
  rates = app.plan.storm.rates
  top = max(rates.max() else 0, least_chart_top)
  for hour, rate in rates {
    is_selected = app.focus is :forecast and hour == app.hour
    has_begun = app.has_begun(hour)
    style = Style { color: if is_selected { :magenta } else if has_begun { :usual } else { :cyan } }
    eighths = (8 * chart_rows * rate).ceil_div(top)
    for row in 0..chart_rows {
      bar = bars[(eighths - 8 * row).clamp(0, 8)]
      frame.put(2 * hour, chart_rows - 1 - row, "{bar}{bar}", style)
    }

    if is_selected or hour % 2 == 0 {
      label = clock_text(hour * ticks_per_hour)
      frame.put(2 * hour, chart_rows, label[..2], Style {
        dim: not is_selected,
        reverse: is_selected,
      })
    }
  }

  frame.put(2 * storm.hour_count, chart_rows, "07", Style { dim: true })
  frame.put(2 * storm.hour_count, 0, depth_text(top * millimeter).replace(" ", ""), Style {
    dim: true,
  })
}

pub fn fleet(app: App) {
  has_focus = app.focus is :fleet
  title(
    "Plows",
    has_focus,
    if app.night() is none { "district, start" } else { "start, salt, task" },
  )
  if app.plan.roster.crews.is_empty() { ui.label("No plows") }
  for index, crew in app.roster().crews {
    style = Style { reverse: has_focus and app.selected_plow() == index }
    ui.styled_text(
      [
        Run { text: "{index + 1} ", style },
        Run { text: "{crew.district.letter}", style: map.district_style(crew.district) },
        Run { text: " {clock_text(crew.start)}", style },
        if app.night() is some(night) { plow_state(night.plows[index]) } else { Run { text: "" } },
      ],
      wraps: false,
    )
  }
}

fn plow_state(truck: Plow) -> Run {
  percent = "{100 * truck.salt / hopper_size}%"
  style = Style { color: if truck.task is :stranded { :red } else { :usual } }
  Run { text: " {percent.pad_start(4)} {task_name(truck.task)}", style }
}

table task_name(task: Task) -> Str {
  :off_duty   => "off duty"
  :waiting    => "waiting"
  :heading(_) => "en route"
  :plowing(_) => "plowing"
  :returning  => "to depot"
  :loading    => "loading"
  :stranded   => "stranded"
}
