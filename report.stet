// The margin report, which says how close each signal comes to being early.

import ./design { Contact }
import ./pins { Pin, are_grounds_in_range, are_within_limits, drawn_part, worst_part }

// How far past the depth where its ground finishes wiping a signal touches: as it's drawn, and in
// the part where that's smallest. A negative margin means that the signal is early.
pub data Margin { signal: Int, ground: Int, drawn: Int, worst: Int }

pub fn list_margins(pins: [Pin]) -> List<Margin> {
  require are_within_limits(pins), are_grounds_in_range(pins)

  drawn = drawn_part(pins)
  worst = worst_part(pins)

  var rows = List<Margin>()
  for signal, pin in pins {
    :signal(ground) = pin.contact.role else continue
    rows.push(Margin {
      signal,
      ground,
      drawn: margin(drawn[signal], drawn[ground]),
      worst: margin(worst[signal], worst[ground]),
    })
  }

  // The sort is stable, so ties stay in the order of their signals.
  rows.sort_by_int(row => row.worst)
  rows
}

fn margin(signal: Contact, ground: Contact) -> Int {
  require signal.has_valid_lengths(), ground.has_valid_lengths()

  signal.touch_depth - ground.wiped_depth()
}
