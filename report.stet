// The margin report, which says how close each signal comes to being early.

import ./design { Contact }
import ./pins { Pin }
import ./sets { ContactSet }
import ./terms { depends_on, is_fitted, worst_margin }

// How far past the depth where its ground finishes wiping a signal touches: as it's drawn, and in
// the part where that's smallest. A negative margin means that the signal is early.
pub data Margin { signal: Int, ground: Int, drawn: Int, worst: Int }

pub fn list_margins(pins: [Pin], unfitted: ContactSet) -> List<Margin> {
  // These are spelled out for speed. design.find_refusal says why.
  require every n, pin in pins { unfitted.has(n) or pin.has_valid_lengths() }
  require every n, pin in pins {
    unfitted.has(n) or pin.contact.has_fitted_ground(pins.size, unfitted)
  }

  claim is_report(pins, unfitted, result)

  var rows = List<Margin>()
  for signal, pin in pins {
    // The rows so far are right, and there is one for each fitted signal so far, in order.
    invariant every row in rows { is_right_row(pins, unfitted, row) and row.signal < signal }
    invariant every n in 0..signal {
      if not unfitted.has(n) and pins[n].contact.role is :signal(_) {
        any row in rows { row.signal == n }
      }
    }

    invariant every j in 0..rows.size {
      every i in 0..j { rows[i].signal < rows[j].signal }
    }

    if unfitted.has(signal) { continue }
    :signal(ground) = pin.contact.role else continue
    rows.push(Margin {
      signal,
      ground,
      drawn: margin(pin.contact, pins[ground].contact),
      worst: margin(pin.earliest(), pins[ground].latest()),
    })
  }

  // The sort is stable, so ties stay in the order of their signals.
  rows.sort_by_int(row => row.worst)
  rows
}

fn margin(signal: Contact, ground: Contact) -> Int {
  require signal.has_valid_lengths(), ground.has_valid_lengths()

  signal.touch_depth - ground.wiped_depth()
}

// The rest of this file defines the terms that claims use.

// There's one right row for each fitted signal, and no other, in order.
pub spec fn is_report(pins: [Pin], unfitted: ContactSet, rows: [Margin]) -> Bool {
  (every row in rows { is_right_row(pins, unfitted, row) })
    and (every n, pin in pins {
      if not unfitted.has(n) and pin.contact.role is :signal(_) {
        any row in rows { row.signal == n }
      }
    })
    and every j in 0..rows.size {
      every i in 0..j {
        (rows[i].worst, rows[i].signal) < (rows[j].worst, rows[j].signal)
      }
    }
}

spec fn is_right_row(pins: [Pin], unfitted: ContactSet, row: Margin) -> Bool {
  depends_on(pins, unfitted, row.signal, row.ground)
    and is_fitted(pins.size, unfitted, row.ground)
    and row.drawn == margin_between(pins[row.signal].contact, pins[row.ground].contact)
    and row.worst == worst_margin(pins[row.signal], pins[row.ground])
}

pub spec fn margin_between(signal: Contact, ground: Contact) -> Int {
  signal.touch_depth - (ground.touch_depth + ground.wipe)
}
