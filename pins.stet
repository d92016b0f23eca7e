// Contacts with manufacturing tolerances, and the check that refuses a design if any part that's
// made from it is unsafe. A part is a list of Contacts, each at the depth where it really touches.

import ./design { BadLength, Contact, Refusal, TooManyContacts }
import ./sets { max_contacts }

// A contact as it's drawn, which in a part may touch up to `early` micrometres sooner, or up to
// `late` later. These aren't fields of Contact, since callers' patterns list all of its fields.
pub data Pin { contact: Contact, early: Int = 0, late: Int = 0 }

pub fn Pin.ground(touch_depth: Int, wipe: Int, early: Int = 0, late: Int = 0) -> Pin {
  Pin { contact: Contact.ground(touch_depth, wipe), early, late }
}

pub fn Pin.signal(touch_depth: Int, wipe: Int, ground: Int, early: Int = 0, late: Int = 0) -> Pin {
  Pin { contact: Contact.signal(touch_depth, wipe, ground), early, late }
}

// Returns why the design can't be used, or none if every part is sound.
pub fn find_pin_refusal(pins: [Pin]) -> Refusal? {
  if pins.size > max_contacts {
    return :too_many_contacts(TooManyContacts { count: pins.size })
  }

  if pins.find_where(pin => not pin.has_valid_lengths()) is some(number) {
    return :bad_length(BadLength { contact: number })
  }

  design.find_refusal(worst_part(pins))
}

pub fn drawn_part(pins: [Pin]) -> List<Contact> { pins.map(pin => pin.contact) }

pub fn earliest_part(pins: [Pin]) -> List<Contact> { pins.map(pin => pin.earliest()) }

pub fn latest_part(pins: [Pin]) -> List<Contact> { pins.map(pin => pin.latest()) }

// Every ground is as late as it can be, and every signal as early. No contact is both, so this one
// part has the worst margin of every signal.
pub fn worst_part(pins: [Pin]) -> List<Contact> {
  pins.map(pin => if pin.contact.role is :ground { pin.latest() } else { pin.earliest() })
}

fn Pin.earliest(self) -> Contact {
  Contact { ..@contact, touch_depth: @contact.touch_depth - @early }
}

fn Pin.latest(self) -> Contact {
  Contact { ..@contact, touch_depth: @contact.touch_depth + @late }
}

fn Pin.has_valid_lengths(self) -> Bool {
  @contact.has_valid_lengths()
    and 0 <= @early <= @contact.touch_depth
    and 0 <= @late <= Int.max_value() - @contact.wiped_depth()
}
