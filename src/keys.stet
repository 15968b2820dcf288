// What each key does.
import extra/term_ui as ui
import extra/tui { Key }
import ./app { App }

pub fn press(edit app: App, key: Key) {
  match key {
    :char('q') => ui.quit()
    :char('v') => app.next_layer()
    else => press_on_map(edit app, key)
  }
}

fn press_on_map(edit app: App, key: Key) {
  match key {
    :left => app.move_cursor(-1, 0)
    :right => app.move_cursor(1, 0)
    :up => app.move_cursor(0, -1)
    :down => app.move_cursor(0, 1)
    else => {}
  }
}
