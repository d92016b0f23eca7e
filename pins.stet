// Contacts with manufacturing tolerances, and the check that refuses a design if any part that's
// made from it is unsafe. A part is a list of Contacts, each at the depth where it really touches.
// An unfitted pin's lengths aren't checked, so it stays in a part as it's drawn, to keep its place.

import ./design { BadLength, Contact, Refusal, TooManyContacts }
import ./sets { ContactSet, max_contacts }
import ./terms { is_first_fault, is_part, is_sound, is_well_formed }

// A contact as it's drawn, which in a part may touch up to `early` micrometres sooner, or up to
// `late` later. These aren't fields of Contact, since callers' patterns list all of its fields.
pub data Pin { contact: Contact, early: Int = 0, late: Int = 0 }

pub fn Pin.ground(touch_depth: Int, wipe: Int, early: Int = 0, late: Int = 0) -> Pin {
  claim result.contact == Contact.ground(touch_depth, wipe)
  claim result.early == early and result.late == late

  Pin { contact: Contact.ground(touch_depth, wipe), early, late }
}

pub fn Pin.signal(touch_depth: Int, wipe: Int, ground: Int, early: Int = 0, late: Int = 0) -> Pin {
  claim result.contact == Contact.signal(touch_depth, wipe, ground)
  claim result.early == early and result.late == late

  Pin { contact: Contact.signal(touch_depth, wipe, ground), early, late }
}

// Returns why the design can't be used, or none if every part is sound. It's inline for the
// same reason as design.find_refusal.
pub inline fn find_pin_refusal(pins: [Pin], unfitted: ContactSet) -> Refusal? {
  // The design has no fault but perhaps an early signal, so its margins can be worked out.
  spec has_margins = result is none or result is some(:early_signal(_))

  claim (result is none) == is_sound(pins, unfitted)
  claim if result is some(refusal) { is_first_fault(pins, unfitted, refusal) }
  claim has_margins == is_well_formed(pins, unfitted)

  // These are spelled out for speed, here and in each `require`. design.find_refusal says why.
  claim if has_margins { pins.size <= max_contacts }
  claim if has_margins {
    every n, pin in pins { unfitted.has(n) or pin.has_valid_lengths() }
  }

  claim if has_margins {
    every n, pin in pins {
      unfitted.has(n) or pin.contact.has_fitted_ground(pins.size, unfitted)
    }
  }

  if pins.size > max_contacts {
    return :too_many_contacts(TooManyContacts { count: pins.size })
  }

  for number, pin in pins {
    if not pin.has_valid_lengths() and not unfitted.has(number) {
      return :bad_length(BadLength { contact: number })
    }
  }

  worst_part = extreme_part(pins, unfitted, is_late_in_worst_part)
  prove is_well_formed(worst_part, unfitted) == is_well_formed(pins, unfitted)
  design.find_refusal(worst_part, unfitted)
}

// Makes the part in which the chosen pins are as late as they can be, and the rest as early.
pub fn extreme_part(
  pins: [Pin],
  unfitted: ContactSet,
  is_late: pure fn(Pin) -> Bool,
) -> List<Contact> {
  require every n, pin in pins { unfitted.has(n) or pin.has_valid_lengths() }
  claim result.size == pins.size
  claim every n, contact in result { unfitted.has(n) or contact.has_valid_lengths() }
  claim is_part(pins, unfitted, result)

  List.filled_by(pins.size, n => {
    if unfitted.has(n) { return pins[n].contact }
    if is_late(pins[n]) { pins[n].latest() } else { pins[n].earliest() }
  })
}

// In the worst part, every ground is late and every signal is early. No contact is both, so that
// one part has the worst margin of every signal.
pub fn is_late_in_worst_part(pin: Pin) -> Bool { pin.contact.role is :ground }

internal fn Pin.earliest(self) -> Contact {
  require @has_valid_lengths()

  Contact { ..@contact, touch_depth: @contact.touch_depth - @early }
}

internal fn Pin.latest(self) -> Contact {
  require @has_valid_lengths()

  Contact { ..@contact, touch_depth: @contact.touch_depth + @late }
}

// No length is negative, and the pin touches and is wiped between 0 and the largest Int in any
// part.
internal fn Pin.has_valid_lengths(self) -> Bool {
  @contact.has_valid_lengths()
    and 0 <= @early <= @contact.touch_depth
    and 0 <= @late <= Int.max_value() - @contact.wiped_depth()
}
