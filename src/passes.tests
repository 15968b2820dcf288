// The foreman's own cases for sharing the passes among lanes of equal priority.
import ./grid { Lane, link_of }
import ./plan { Plan }
import ./roads { lanes_where }
import ./sample
import ./screen { Screen }
import ./sketch
import ./storm

// Found by watching the plows all night.
fn lanes_never_plowed(made: Plan) -> List<Lane> {
  var run = sketch.run_to(made, 0), plowed = Set<Lane>()
  for time in 1..=storm.morning {
    run.go_to(time)
    for truck in run.night.plows {
      if truck.task is :plowing(_) and truck.place is :along(lane, 400) { plowed.add(lane) }
    }
  }

  lanes_where(lane => made.town.has_lane(lane) and not plowed.has(lane))
}

test "in a heavy storm, every lane of main road gets a pass" {
  var made = sample.plan()
  made.storm.rates = [50; 10]
  expect lanes_never_plowed(made).filter(lane => made.town.streets[link_of(lane)]?.is_main == true)
    == []

  var screen = Screen(made)
  screen.press("e")
  for text in ["137 homes cut off", "Bus: 10 lanes", "21,850 kg"] { expect screen.shows(text) }
}

test "with every street at priority 1, every lane gets a pass and everyone gets out" {
  var made = sample.plan()
  for edit duty in made.roster.duties { duty.priority = 1 }
  expect lanes_never_plowed(made) == []

  var screen = Screen(made)
  screen.press("e")
  for text in [" 0 homes cut off", "school bus can run", "21,050 kg"] { expect screen.shows(text) }
}
