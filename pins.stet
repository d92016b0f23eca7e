// Contacts with manufacturing tolerances, and the check that refuses a design if any part that's
// made from it is unsafe. A part is a list of Contacts, each at the depth where it really touches.
// An unfitted pin's lengths aren't checked, so it stays in a part as it's drawn, to keep its place.

import ./design { BadLength, Contact, Refusal, TooManyContacts }
import ./sets { ContactSet, max_contacts }
import ./terms { is_first_fault, is_part, is_sound, is_well_formed }

// A contact as it's drawn, which in a part may touch up to `early` micrometres sooner, or up to
// `late` later. These aren't fields of Contact, since callers' patterns list all of its fields.
pub data Pin { contact: Contact, early: Int = 0, late: Int = 0 }

pub fn Pin.ground(touch_depth: Int, wipe: Int, early: Int = 0, late: Int = 0) -> Pin {
  claim result.contact == Contact.ground(touch_depth, wipe)
  claim result.early == early and result.late == late

  Pin { contact: Contact.ground(touch_depth, wipe), early, late }
}

pub fn Pin.signal(touch_depth: Int, wipe: Int, ground: Int, early: Int = 0, late: Int = 0) -> Pin {
  claim result.contact == Contact.signal(touch_depth, wipe, ground)
  claim result.early == early and result.late == late

  Pin { contact: Contact.signal(touch_depth, wipe, ground), early, late }
}

// Returns why the design can't be used, or none if every part is sound. It's inline for the
// same reason as design.find_refusal.
pub inline fn find_pin_refusal(pins: [Pin], unfitted: ContactSet) -> Refusal? {
  claim (result is none) == is_sound(pins, unfitted)
  claim if result is some(refusal) { is_first_fault(pins, unfitted, refusal) }
  claim (result is none or result is some(:early_signal(_))) == is_well_formed(pins, unfitted)
  claim if result is none or result is some(:early_signal(_)) { pins.size <= max_contacts }
  claim if result is none or result is some(:early_signal(_)) {
    every n, pin in pins { unfitted.has(n) or pin.has_valid_lengths() }
  }

  claim if result is none or result is some(:early_signal(_)) {
    every n, pin in pins {
      unfitted.has(n) or pin.contact.has_fitted_ground(pins.size, unfitted)
    }
  }

  if pins.size > max_contacts {
    return :too_many_contacts(TooManyContacts { count: pins.size })
  }

  for number, pin in pins {
    if not pin.has_valid_lengths() and not unfitted.has(number) {
      return :bad_length(BadLength { contact: number })
    }
  }

  part = worst_part(pins, unfitted)
  prove is_well_formed(part, unfitted) == is_well_formed(pins, unfitted)
  design.find_refusal(part, unfitted)
}

pub fn drawn_part(pins: [Pin], unfitted: ContactSet) -> List<Contact> {
  require every n, pin in pins { unfitted.has(n) or pin.has_valid_lengths() }
  claim result.size == pins.size
  claim every n, contact in result { unfitted.has(n) or contact.has_valid_lengths() }
  claim is_part(pins, unfitted, result)

  pins.map(pin => pin.contact)
}

pub fn earliest_part(pins: [Pin], unfitted: ContactSet) -> List<Contact> {
  require every n, pin in pins { unfitted.has(n) or pin.has_valid_lengths() }
  claim result.size == pins.size
  claim every n, contact in result { unfitted.has(n) or contact.has_valid_lengths() }
  claim is_part(pins, unfitted, result)

  List.filled_by(pins.size, n => if unfitted.has(n) { pins[n].contact } else { pins[n].earliest() })
}

pub fn latest_part(pins: [Pin], unfitted: ContactSet) -> List<Contact> {
  require every n, pin in pins { unfitted.has(n) or pin.has_valid_lengths() }
  claim result.size == pins.size
  claim every n, contact in result { unfitted.has(n) or contact.has_valid_lengths() }
  claim is_part(pins, unfitted, result)

  List.filled_by(pins.size, n => if unfitted.has(n) { pins[n].contact } else { pins[n].latest() })
}

// Every ground is as late as it can be, and every signal as early. No contact is both, so this one
// part has the worst margin of every signal.
pub fn worst_part(pins: [Pin], unfitted: ContactSet) -> List<Contact> {
  require every n, pin in pins { unfitted.has(n) or pin.has_valid_lengths() }
  claim result.size == pins.size
  claim every n, contact in result { unfitted.has(n) or contact.has_valid_lengths() }
  claim is_part(pins, unfitted, result)

  List.filled_by(pins.size, n => {
    pin = pins[n]
    if unfitted.has(n) { return pin.contact }
    if pin.contact.role is :ground { pin.latest() } else { pin.earliest() }
  })
}

internal fn Pin.earliest(self) -> Contact {
  require @has_valid_lengths()

  Contact { ..@contact, touch_depth: @contact.touch_depth - @early }
}

internal fn Pin.latest(self) -> Contact {
  require @has_valid_lengths()

  Contact { ..@contact, touch_depth: @contact.touch_depth + @late }
}

internal fn Pin.has_valid_lengths(self) -> Bool {
  @contact.has_valid_lengths()
    and 0 <= @early <= @contact.touch_depth
    and 0 <= @late <= Int.max_value() - @contact.wiped_depth()
}
