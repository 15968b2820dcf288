// What the line below the map tells the foreman after a key, and for how long.
must only panic explicitly

import ./storm { Hour, ticks_per_hour }

// A notice lasts until the next key, except as `after_storm_key` says.
pub type Notice =
  | message(Text)
  | reworked(from: Hour)  // The snow has changed in an hour that had begun.

pub fn Notice.text(self) -> Text {
  match self {
    :message(text) => text
    :reworked(from) => {
      start = storm.clock_text(from * ticks_per_hour)
      "The night was worked out again from {start}, as that hour had begun."
    }
  }
}

// The notice to show after one of the storm panel's keys, given the one that was showing and the
// one that the key gave. Several hours are often corrected in a row, so `reworked` lasts through
// those keys, and names the earliest hour, until some other notice replaces it.
pub fn after_storm_key(showing: Notice?, given: Notice?) -> Notice? {
  // The foreman is still told of the hour that the key changed, or of an earlier one.
  claim if given is some(:reworked(hour)) { result is some(:reworked(from)) and from <= hour }

  match (showing, given) {
    (some(:reworked(from)), some(:reworked(hour))) => :reworked(min(from, hour))
    (some(:reworked(_)), none) => showing
    else => given
  }
}
