// What each key does.
import extra/term_ui as ui
import extra/tui { Key }
import ./app { App }
import ./grid { Direction }
import ./town { District, Street, max_homes }

pub fn press(edit app: App, key: Key) {
  app.notice.clear()
  match key {
    :char('q') => ui.quit()
    :char('v') => app.next_layer()
    :char('u') => app.undo()
    else => press_on_map(edit app, key)
  }
}

// The two lines of help below the map.
pub fn hints() -> [Str; 2] {
  [
    "s street  x erase  m main  b bus  h hill  o one-way  +/- homes  1-3 priority",
    "A-D district/depot  Space pen  v view  u undo  q quit",
  ]
}

fn district_for(key: Key) -> District? {
  District.all.first_where(district => key == :char(district.letter))
}

table next_one_way(way: Direction?) -> Direction? {
  none            => :forward
  some(:forward)  => :backward
  some(:backward) => none
}

// A mark is removed only if every street at the cursor has it.
fn toggled(streets: [Street], has_mark: fn(Street) -> Bool) -> Bool {
  streets.is_empty() or not streets.all(has_mark)
}

fn press_on_map(edit app: App, key: Key) {
  // Inside a block, the first street sets the direction or the number of homes for the rest.
  streets = app.streets()
  homes = streets.first()?.homes else 0
  match key {
    :left => app.move_cursor(-1, 0)
    :right => app.move_cursor(1, 0)
    :up => app.move_cursor(0, -1)
    :down => app.move_cursor(0, 1)
    :char(' ') => app.toggle_pen()
    :escape => app.lift_pen()
    :char('s') => app.edit_streets(:draw)
    :char('x') | :delete | :backspace => app.edit_streets(:erase)
    :char('m') => app.edit_streets(:main_road(toggled(streets, street => street.is_main)))
    :char('b') => app.edit_streets(:bus_route(toggled(streets, street => street.is_bus_route)))
    :char('h') => app.edit_streets(:hill(toggled(streets, street => street.is_hill)))
    :char('o') => app.edit_streets(:one_way(next_one_way(streets.first()?.one_way)))
    :char('+' | '=') => app.edit_streets(:homes(min(homes + 1, max_homes)))
    :char('-') => app.edit_streets(:homes(max(homes - 1, 0)))
    :char('1') => app.edit_streets(:priority(1))
    :char('2') => app.edit_streets(:priority(2))
    :char('3') => app.edit_streets(:priority(3))
    :char('N') => app.clear_map()
    else => if district_for(key) is some(district) { app.choose_district(district) }
  }
}
