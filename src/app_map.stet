// The map's cursor and pen, and the changes that they make to streets and depots.
part of app

// What a key does to the streets at the cursor, and the pen then repeats. A district or a priority
// is given to each street as an order, so those are the strokes that still work in the night.
pub type Stroke = street(Edit) | priority(Priority) | district(District)

// The streets at the cursor.
pub fn App.streets(self) -> List<Street> {
  @cursor.links().filter_map(link => @plan.town.streets[link])
}

pub fn App.move_cursor(edit self, right: Step, down: Step) {
  @cursor = @cursor.moved(right, down)
  if @is_pen_down { @repeat_stroke() }
}

pub fn App.toggle_pen(edit self) {
  if @is_too_late_for(@last_stroke) { return @say_too_late() }
  @is_pen_down = not @is_pen_down
  if @is_pen_down { @repeat_stroke() }
}

pub fn App.lift_pen(edit self) { @is_pen_down = false }

fn App.repeat_stroke(edit self) {
  links = @cursor.links()
  drawn = links.filter(link => @plan.town.streets[link] is not none)
  match @last_stroke {
    :street(change) => @revise((edit plan) => for link in links { plan.apply(link, change) })
    :priority(priority) => @give(drawn.map(link => Order.street_priority(link, priority)))
    :district(district) => @give(drawn.map(link => Order.street_district(link, district)))
  }
}

pub fn App.make_stroke(edit self, stroke: Stroke) {
  if @choose_stroke(stroke) { @repeat_stroke() }
}

pub fn App.edit_streets(edit self, change: Edit) { @make_stroke(:street(change)) }

// Each street at the cursor gains or loses a home. The pen goes on with the first one's count.
pub fn App.change_homes(edit self, by: Step) {
  if not @choose_stroke(:street(homes_edit(@streets().first(), by))) { return }
  links = @cursor.links()
  @revise(
    (edit plan) => for link in links { plan.apply(link, homes_edit(plan.town.streets[link], by)) }
  )
}

fn homes_edit(street: Street?, by: Step) -> Edit {
  :homes(((street?.homes else 0) + by).clamp(0, max_homes))
}

// Makes this the stroke for the pen to repeat, unless it's too late for it. In the evening, it
// turns to the layer that shows the change.
fn App.choose_stroke(edit self, stroke: Stroke) -> Bool {
  if @is_too_late_for(stroke) {
    @say_too_late()
    return false
  }

  @last_stroke = stroke
  if @timeline is none {
    @layer = if stroke is :street(_) { :streets } else { :orders }
  }

  if @cursor.links().is_empty() {
    if not @is_pen_down {
      @say("This is a junction. Move between two, or put the pen down with Space.")
    }
  } else if @streets().is_empty() and stroke is not :street(:draw) {
    advice = if @timeline is none { " Press s to draw one." } else { "" }
    @say("There's no street here.{advice}")
  }

  true
}

fn App.is_too_late_for(self, stroke: Stroke) -> Bool {
  @is_morning() or (@timeline is not none and stroke is :street(_))
}

// At a junction, a district's letter places its depot.
pub fn App.choose_district(edit self, district: District) {
  if @cursor.junction() is some(junction) and not @is_pen_down {
    @revise((edit plan) => plan.toggle_depot(district, junction))
  } else {
    @make_stroke(:district(district))
  }
}

pub fn App.clear_map(edit self) {
  @say("The map is blank. Press u to have it back.")
  @revise((edit plan) => plan.clear_map())
}

// Which of these links the cursor is on.
pub fn App.cursor_among(self, links: [Link]) -> Int? { links.find(try @cursor.link()) }

// Moves the cursor through the streets that are cut off in the morning.
pub fn App.visit_cut_off(edit self, by: Step) {
  report = @morning_report() else return
  links = report.cut_off
  if links.is_empty() { return }
  next = if @cursor_among(links) is some(index) { (index + by).floor_mod(links.size) } else { 0 }
  @cursor = Spot.of_link(links[next])
}
