// What each key does.
must only panic explicitly

import extra/term_ui as ui
import extra/tui { Key }
import ./app { App, Dialog, Focus }
import ./grid { Direction }
import ./notice { Notice }
import ./plan_file { IfChanged, Save }
import ./storm { max_rate }
import ./town { District, Street }

// Takes every plain key. The rest, such as Ctrl-C and Ctrl-Z, are left to the library.
pub fn listen(edit app: App, save: Save) {
  ui.intercept_keys(event => {
    :key(key, :plain) = event else return false
    press(edit app, key, save)
    true
  })
}

// For a terminal that's too small, where no key should do anything but quit. The library acts on
// some keys by itself, such as Ctrl-Z, so all are swallowed but Ctrl-C, at which it quits.
pub fn listen_unseen(edit app: App, save: Save) {
  ui.intercept_keys(event => {
    if event is :key(key, :plain) { press_unseen(edit app, key, save) }
    event is not :key(:char('c'), :ctrl)
  })
}

fn press(edit app: App, key: Key, save: Save) {
  last_notice = app.notice.take()
  if app.dialog.take() is some(dialog) { return answer(edit app, dialog, key, save) }

  match key {
    :char('q') => if app.is_saved() { ui.quit() } else { app.dialog = :unsaved_changes }
    :char('?') => app.dialog = :help
    :char('w') => save_plan(edit app, save)
    :char('u') => app.undo()
    :char('t') => app.toggle_list()
    _ if app.is_list_open => press_on_list(edit app, key)
    :char('v') => app.next_layer()
    :enter => app.run_or_pause()
    :char('>' | '.') => app.change_speed(1)
    :char('<' | ',') => app.change_speed(-1)
    :char('[') => app.wind(:earlier)
    :char(']') => app.wind(:later)
    :char('e') => app.skip_to_morning()
    :char('r') => app.back_to_evening()
    :tab => app.next_focus()
    :escape if app.focus is not :map => app.focus_map()
    else => match app.focus {
      :map => press_on_map(edit app, key)
      :forecast => press_on_forecast(edit app, key, last_notice)
      :fleet => press_on_fleet(edit app, key)
      :report => press_on_report(edit app, key)
    }
  }
}

// While the terminal is too small to show the town, only q and the answer to a question work.
fn press_unseen(edit app: App, key: Key, save: Save) {
  if app.dialog is none | some(:help) {
    if key is not :char('q') { return }
    app.dialog = none
  }

  press(edit app, key, save)
}

// Any key closes a dialog.
fn answer(edit app: App, dialog: Dialog, key: Key, save: Save) {
  match (dialog, key) {
    (:unsaved_changes, :char('y')) => save_plan(edit app, save, is_quitting: true)
    (:unsaved_changes, :char('n')) => ui.quit()
    (:changed_file(is_quitting), :char('o')) => save_plan(edit app, save, :overwrite, is_quitting)
    else => {}
  }
}

// If the foreman is on his way out, the program quits only once the plan has been saved.
fn save_plan(edit app: App, save: Save, if_changed: IfChanged = :stop, is_quitting: Bool = false) {
  match save(app.plan, if_changed) {
    :saved(file_name) => {
      app.mark_saved()
      app.say("Saved the plan in {file_name}.")
      if is_quitting { ui.quit() }
    }
    :file_changed => {
      app.mark_unsaved()
      app.dialog = :changed_file(is_quitting)
    }
    :failed(e) => app.say("Not saved ({e.reason}): {e.path}")
  }
}

type Phase = evening | night | morning

// The two lines of help below the map.
pub fn hints(app: App) -> [Str; 2] {
  if app.is_list_open {
    return [
      "↑↓ choose  ←→ move to the previous or next quarter hour  x delete",
      "t or Esc close  u undo  w save  ? help  q quit",
    ]
  }

  phase: Phase = if app.night() is none {
    :evening
  } else if app.is_morning() {
    :morning
  } else {
    :night
  }

  [focus_hint(app.focus, phase), general_hint(phase)]
}

table focus_hint(focus: Focus, phase: Phase) -> Str {
  :map      | :evening => "s street  x erase  m main  b bus  h hill  o one-way  +- homes  1-3 A-D orders"
  :map      | :night   => "←↑↓→ move  1-3 priority  A-D district  Space pen  u undo  v view  Tab panel"
  :map      | :morning => "←↑↓→ move  u undo"
  :forecast | :evening => "←→ hour  ↑↓ more or less snow  0-9 centimeters in this hour"
  :forecast | :night   => "←→ hour  ↑↓ or 0-9 correct the forecast  u undo  v view  Tab panel"
  :forecast | :morning => "←→ hour  u undo"
  :fleet    | :evening => "↑↓ plow  ←→ start time  A-D district  + add  - remove"
  :fleet    | :night   => "↑↓ plow  ←→ start time  A-D district  u undo  v view  Tab panel"
  :fleet    | :morning => "↑↓ plow"
  :report   | _        => "↑↓ find the streets that are cut off  Tab inspect the map"
}

table general_hint(phase: Phase) -> Str {
  :evening => "Enter run  ] wind  t list  Space pen  Tab panel  u undo  w save  ? help  q quit"
  :night   => "Enter run/pause  <> speed  [] wind  t list  e end  r replan  ? help  q quit"
  :morning => "[ wind back  t list  r plan again  Tab panel  v view  w save  ? help  q quit"
}

fn district_for(key: Key) -> District? {
  District.all.first_where(district => key == :char(district.letter))
}

table next_one_way(way: Direction?) -> Direction? {
  none            => :forward
  some(:forward)  => :backward
  some(:backward) => none
}

// A mark is removed only if every street at the cursor has it.
fn toggled(streets: [Street], has_mark: fn(Street) -> Bool) -> Bool {
  streets.is_empty() or not streets.all(has_mark)
}

fn press_on_map(edit app: App, key: Key) {
  // Inside a block, the first street sets the direction for the rest.
  streets = app.streets()
  match key {
    :left => app.move_cursor(-1, 0)
    :right => app.move_cursor(1, 0)
    :up => app.move_cursor(0, -1)
    :down => app.move_cursor(0, 1)
    :char(' ') => app.toggle_pen()
    :escape => app.lift_pen()
    :char('s') => app.edit_streets(:draw)
    :char('x') | :delete | :backspace => app.edit_streets(:erase)
    :char('m') => app.edit_streets(:main_road(toggled(streets, street => street.is_main)))
    :char('b') => app.edit_streets(:bus_route(toggled(streets, street => street.is_bus_route)))
    :char('h') => app.edit_streets(:hill(toggled(streets, street => street.is_hill)))
    :char('o') => app.edit_streets(:one_way(next_one_way(streets.first()?.one_way)))
    :char('+' | '=') => app.change_homes(1)
    :char('-') => app.change_homes(-1)
    :char('1') => app.make_stroke(:priority(1))
    :char('2') => app.make_stroke(:priority(2))
    :char('3') => app.make_stroke(:priority(3))
    :char('N') => app.clear_map()
    else => if district_for(key) is some(district) { app.choose_district(district) }
  }
}

// Up and Down change an hour's snow by this many millimeters.
const rate_step = 5

fn press_on_forecast(edit app: App, key: Key, last_notice: Notice?) {
  rate = app.plan.storm.rates[app.hour]
  match key {
    :left => app.move_hour(-1)
    :right => app.move_hour(1)
    :up => app.set_snowfall(min(rate + rate_step, max_rate))
    :down => app.set_snowfall(max(rate - rate_step, 0))
    :char(typed) => {
      centimeters = typed.to_digit(10) else return
      app.set_snowfall(10 * Int(centimeters))
      if not app.is_morning() { app.move_hour(1) }
    }
    else => return
  }

  app.notice = notice.after_storm_key(last_notice, app.notice)
}

fn press_on_fleet(edit app: App, key: Key) {
  match key {
    :up => app.move_selection(-1)
    :down => app.move_selection(1)
    :left => app.shift_start(-1)
    :right => app.shift_start(1)
    :char('+' | '=') => app.add_plow()
    :char('-') => app.remove_plow()
    else => if district_for(key) is some(district) { app.assign_plow(district) }
  }
}

fn press_on_report(edit app: App, key: Key) {
  match key {
    :up => app.visit_cut_off(-1)
    :down => app.visit_cut_off(1)
    else => {}
  }
}

fn press_on_list(edit app: App, key: Key) {
  match key {
    :up => app.move_choice(-1)
    :down => app.move_choice(1)
    :left => app.move_order(:earlier)
    :right => app.move_order(:later)
    :char('x') => app.delete_order()
    :escape => app.toggle_list()
    else => {}
  }
}
