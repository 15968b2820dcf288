// Beginning the night, moving its clock, and going back to the evening.
part of app

pub fn App.is_running(self) -> Bool {
  @night() is some(night)
    and not night.is_over()
    and not @is_paused
    and @dialog is none
    and not @is_list_open
}

pub fn App.speed(self) -> Size { speeds[@speed_setting] }

pub fn App.change_speed(edit self, by: Step) {
  @speed_setting = (@speed_setting + by).clamp(0, speeds.size - 1)
}

pub fn App.run_or_pause(edit self) {
  if @timeline is none { @begin_night() } else { @is_paused = not @is_paused }
}

fn App.begin_night(edit self) {
  @timeline = Timeline.begin(@plan) else {
    @say("The plows need a depot. Move to a junction and press A.")
    return
  }

  (@is_paused, @is_pen_down, @layer) = (false, false, :snow)
}

pub fn App.advance(edit self, ticks: Size) {
  if @night()?.now is some(now) { @set_clock(min(now + ticks, storm.morning)) }
}

// Moves the clock to a quarter hour, and pauses. Winding on from the evening begins the night.
pub fn App.wind(edit self, way: Way) {
  if @timeline is none and way is :later { @begin_night() }
  now = @night()?.now else return
  if storm.adjacent_quarter(now, way) is some(time) { @set_clock(time) }
  @is_paused = true
}

fn App.set_clock(edit self, time: Tick) {
  edit run = @timeline else return
  run.go_to(time)
  if time == storm.morning {
    (@focus, @is_pen_down) = (:report, false)
  } else if @focus is :report {
    @focus = :map
  }
}

pub fn App.skip_to_morning(edit self) {
  if @timeline is none { @begin_night() }
  @advance(storm.morning)
}

pub fn App.back_to_evening(edit self) {
  if @morning_report() is some(report) { @previous_report = report }
  @timeline = none
  if @focus is :report { @focus = :map }
  if @layer is :snow { @layer = :orders }
}
