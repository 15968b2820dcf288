// The layout of the screen.
import extra/term_ui as ui
import extra/tui { Style }
import ./app { App }
import ./grid
import ./keys
import ./map

const panel_width = 26

// The title, the legend and two lines of keys.
const rows_around_map = 4

// This runs again after every key or timer, so the state is changed only inside a handler.
pub fn show(edit app: App) {
  ui.on_event(event => {
    :key(key, :plain) = event else return false
    keys.press(edit app, key)
    true
  })

  ui.with_size((columns, rows) => {
    scale = map.scale_for(max(columns - panel_width - 1, 0), max(rows - rows_around_map, 0))
      else return ui.text("Make the terminal at least 80 by 24, or press q to quit.")

    (width, height) = map.size_at(scale)
    ui.label("Plows Before the School Bus", style: Style { bold: true })
    ui.row(height: :fixed(height), gap: 1, () => {
      ui.canvas(width: :fixed(width), (edit frame) => {
        map.draw(edit frame, scale, app.plan, app.layer, app.cursor)
      })

      ui.column(width: :fill, () => ui.label(place_name(app)))
    })
  })
}

fn place_name(app: App) -> Text {
  if app.cursor.link() is some(link) { grid.link_name(link) } else { app.cursor.corner().name() }
}
