// The list of timed orders, which takes the map's place.
import extra/term_ui as ui
import ./app { App }
import ./grid { link_name }
import ./orders { Order }
import ./storm { clock_text }

// As wide as "1st Ave, Alder-Birch to district A".
const wording_width = 34

pub fn show(app: App, width: Size) {
  listed = app.plan.listed_orders()
  ui.panel("Timed orders", width: :fixed(width), () => {
    chosen = app.chosen_row() else {
      ui.label("No timed orders.")
      return ui.text("To give one, change a district, a priority or a start time during the night.")
    }

    _ = ui.list("orders", listed.size, chosen, row => {
      timed = listed[row]
      mark = if app.night() is some(night) and timed.time <= night.now { "✓ done" } else { "" }
      ui.label("{clock_text(timed.time)} {wording(timed.order).pad_end(wording_width)} {mark}")
    })
  })
}

fn wording(order: Order) -> Text {
  match order {
    :street_district(link, district) => "{link_name(link)} to district {district.letter}"
    :street_priority(link, priority) => "{link_name(link)} to priority {priority}"
    :plow_district(index, district) => "Plow {index + 1} to district {district.letter}"
    :plow_start(index, start) => "Plow {index + 1} starts at {clock_text(start)}"
  }
}
