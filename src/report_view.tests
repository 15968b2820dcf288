import ./plan { Plan }
import ./screen { Screen, down, up }

test "the report appears when the night ends, and its distances add up" {
  var screen = Screen()
  screen.press("\r>>>")
  screen.wait(150)
  expect screen.shows("07:00 morning") and screen.shows("152 of 259 homes can reach")
  expect screen.shows("Bus: 2 lanes blocked") and screen.shows("62% of km cleared nothing")
  expect screen.shows("all 120.40  195.14  315.54")
}

test "the list of streets that are cut off leads the cursor to each" {
  var screen = Screen()
  screen.press("e")
  expect screen.shows("Cut off: 21 streets") and screen.shows("×3 Alder St, 7th-8th")
  screen.press(down + up)
  expect ui.highlighted_text(screen.frame()).contains("×5 8th Ave, Fir-Grove")
  screen.press("\t")
  expect screen.shows("8th Ave, Fir-Grove") and screen.shows("District B, priority 3")
}

test "a second run is compared with the first" {
  var screen = Screen()
  screen.press("e")
  expect not screen.shows("Last run")
  screen.press("r\t\t+++e")
  expect screen.shows("Last run: 152 homes, 62%") and screen.shows("Cut off")
}

test "an empty town has a report too" {
  var screen = Screen(Plan {})
  screen.press("e" + down)
  expect screen.shows("0 of 0 homes") and screen.shows("No bus route")
}
