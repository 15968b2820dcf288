// The map's cursor and pen, and the changes that they make to streets and depots.
part of app

// The streets at the cursor.
pub fn App.streets(self) -> List<Street> {
  @cursor.links().filter_map(link => @plan.town.streets[link])
}

pub fn App.move_cursor(edit self, right: Step, down: Step) {
  @cursor = @cursor.moved(right, down)
  if @is_pen_down { @repeat_edit() }
}

pub fn App.toggle_pen(edit self) {
  if @is_too_late_for(@last_edit) { return @say_too_late() }
  @is_pen_down = not @is_pen_down
  if @is_pen_down { @repeat_edit() }
}

pub fn App.lift_pen(edit self) { @is_pen_down = false }

fn App.repeat_edit(edit self) {
  (links, change) = (@cursor.links(), @last_edit)
  if change.is_order() {
    drawn = links.filter(link => @plan.town.streets[link] is not none)
    @give(drawn.filter_map(link => change.order_for(link)))
  } else {
    @revise((edit plan) => for link in links { plan.apply(link, change) })
  }
}

// Edits the streets at the cursor.
pub fn App.edit_streets(edit self, change: Edit) {
  if @choose_edit(change) { @repeat_edit() }
}

// Each street at the cursor gains or loses a home. The pen goes on with the first one's count.
pub fn App.change_homes(edit self, by: Step) {
  if not @choose_edit(homes_edit(@streets().first(), by)) { return }
  links = @cursor.links()
  @revise(
    (edit plan) => for link in links { plan.apply(link, homes_edit(plan.town.streets[link], by)) }
  )
}

fn homes_edit(street: Street?, by: Step) -> Edit {
  :homes(((street?.homes else 0) + by).clamp(0, max_homes))
}

// Makes this the edit for the pen to repeat, unless it's too late for it. In the evening, it turns
// to the layer that shows the change.
fn App.choose_edit(edit self, change: Edit) -> Bool {
  if @is_too_late_for(change) {
    @say_too_late()
    return false
  }

  @last_edit = change
  if @timeline is none {
    @layer = if change.is_order() { :orders } else { :streets }
  }

  if @cursor.links().is_empty() {
    if not @is_pen_down {
      @say("This is a junction. Move between two, or put the pen down with Space.")
    }
  } else if @streets().is_empty() and change is not :draw {
    advice = if @timeline is none { " Press s to draw one." } else { "" }
    @say("There's no street here.{advice}")
  }

  true
}

fn App.is_too_late_for(self, change: Edit) -> Bool {
  @is_morning() or (@timeline is not none and not change.is_order())
}

// At a junction, a district's letter places its depot.
pub fn App.choose_district(edit self, district: District) {
  if @cursor.junction() is some(junction) and not @is_pen_down {
    @revise((edit plan) => plan.toggle_depot(district, junction))
  } else {
    @edit_streets(:district(district))
  }
}

pub fn App.clear_map(edit self) {
  @say("The map is blank. Press u to have it back.")
  @revise((edit plan) => plan.clear_map())
}

// Which of these links the cursor is on.
pub fn App.cursor_among(self, links: [Link]) -> Int? { links.find(try @cursor.link()) }

// Moves the cursor through the streets that are cut off in the morning.
pub fn App.visit_cut_off(edit self, by: Step) {
  report = @morning_report() else return
  links = report.cut_off
  if links.is_empty() { return }
  next = if @cursor_among(links) is some(index) { (index + by).floor_mod(links.size) } else { 0 }
  @cursor = Spot.of_link(links[next])
}
