// Contacts with manufacturing tolerances, and the check that refuses a design if any part that's
// made from it is unsafe. A part is a list of Contacts, each at the depth where it really touches.

import ./design {
  BadLength, Contact, Refusal, TooManyContacts, is_sound, is_well_formed, is_within_limits, rank,
}
import ./sets { max_contacts }

// A contact as it's drawn, which in a part may touch up to `early` micrometres sooner, or up to
// `late` later. These aren't fields of Contact, since callers' patterns list all of its fields.
pub data Pin { contact: Contact, early: Int = 0, late: Int = 0 }

pub fn Pin.ground(touch_depth: Int, wipe: Int, early: Int = 0, late: Int = 0) -> Pin {
  claim result.contact == Contact.ground(touch_depth, wipe)
  claim result.early == early and result.late == late

  Pin { contact: Contact.ground(touch_depth, wipe), early, late }
}

pub fn Pin.signal(touch_depth: Int, wipe: Int, ground: Int, early: Int = 0, late: Int = 0) -> Pin {
  claim result.contact == Contact.signal(touch_depth, wipe, ground)
  claim result.early == early and result.late == late

  Pin { contact: Contact.signal(touch_depth, wipe, ground), early, late }
}

// Returns why the design can't be used, or none if every part is sound.
pub fn find_pin_refusal(pins: [Pin]) -> Refusal? {
  claim (result is none) == are_sound(pins)
  claim if result is some(refusal) { is_first_fault(pins, refusal) }
  claim (result is none or result is some(:early_signal(_))) == are_well_formed(pins)
  claim if result is none or result is some(:early_signal(_)) { are_within_limits(pins) }
  claim if result is none or result is some(:early_signal(_)) { are_grounds_in_range(pins) }

  if pins.size > max_contacts {
    return :too_many_contacts(TooManyContacts { count: pins.size })
  }

  if pins.find_where(pin => not pin.has_valid_lengths()) is some(number) {
    return :bad_length(BadLength { contact: number })
  }

  design.find_refusal(worst_part(pins))
}

pub fn drawn_part(pins: [Pin]) -> List<Contact> {
  require are_within_limits(pins)
  claim is_within_limits(result)
  claim is_part(pins, result)

  pins.map(pin => pin.contact)
}

pub fn earliest_part(pins: [Pin]) -> List<Contact> {
  require are_within_limits(pins)
  claim is_within_limits(result)
  claim is_part(pins, result)

  pins.map(pin => pin.earliest())
}

pub fn latest_part(pins: [Pin]) -> List<Contact> {
  require are_within_limits(pins)
  claim is_within_limits(result)
  claim is_part(pins, result)

  pins.map(pin => pin.latest())
}

// Every ground is as late as it can be, and every signal as early. No contact is both, so this one
// part has the worst margin of every signal.
pub fn worst_part(pins: [Pin]) -> List<Contact> {
  require are_within_limits(pins)
  claim is_within_limits(result)
  claim is_part(pins, result)

  pins.map(pin => if pin.contact.role is :ground { pin.latest() } else { pin.earliest() })
}

internal fn Pin.earliest(self) -> Contact {
  require @has_valid_lengths()

  Contact { ..@contact, touch_depth: @contact.touch_depth - @early }
}

internal fn Pin.latest(self) -> Contact {
  require @has_valid_lengths()

  Contact { ..@contact, touch_depth: @contact.touch_depth + @late }
}

// Unlike are_well_formed, this and the next can go in a plain `require`, and so remove guards.
pub fn are_within_limits(pins: [Pin]) -> Bool {
  pins.size <= max_contacts and pins.all(pin => pin.has_valid_lengths())
}

pub fn are_grounds_in_range(pins: [Pin]) -> Bool {
  pins.all(pin => pin.contact.has_ground_below(pins.size))
}

fn Pin.has_valid_lengths(self) -> Bool {
  @contact.has_valid_lengths()
    and 0 <= @early <= @contact.touch_depth
    and 0 <= @late <= Int.max_value() - @contact.wiped_depth()
}

// The rest of this file defines the terms that claims use.

pub spec fn earliest_touch(pin: Pin) -> Int { pin.contact.touch_depth - pin.early }

pub spec fn latest_touch(pin: Pin) -> Int { pin.contact.touch_depth + pin.late }

// The part is one that can be made from the design.
pub spec fn is_part(pins: [Pin], part: [Contact]) -> Bool {
  part.size == pins.size and every n, pin in pins {
    earliest_touch(pin) <= part[n].touch_depth <= latest_touch(pin)
      and part[n].wipe == pin.contact.wipe
      and part[n].role == pin.contact.role
  }
}

pub spec fn worst_margin(signal: Pin, ground: Pin) -> Int {
  earliest_touch(signal) - (latest_touch(ground) + ground.contact.wipe)
}

spec fn tolerances_fit(pin: Pin) -> Bool {
  pin.early >= 0
    and pin.late >= 0
    and pin.contact.wipe >= 0
    and earliest_touch(pin) >= 0
    and latest_touch(pin) + pin.contact.wipe <= Int.max_value()
}

spec fn has_ground(pins: [Pin], number: Int) -> Bool {
  0 <= number < pins.size and pins[number].contact.role is :ground
}

pub spec fn has_signal(pins: [Pin], signal: Int, ground: Int) -> Bool {
  0 <= signal < pins.size and pins[signal].contact.role is :signal(named) and named == ground
}

// The design has no fault, except perhaps an early signal.
pub spec fn are_well_formed(pins: [Pin]) -> Bool {
  pins.size <= 128 and (every pin in pins { tolerances_fit(pin) }) and every pin in pins {
    if pin.contact.role is :signal(ground) { has_ground(pins, ground) }
  }
}

pub spec fn are_sound(pins: [Pin]) -> Bool {
  are_well_formed(pins) and every pin in pins {
    if pin.contact.role is :signal(ground) { worst_margin(pin, pins[ground]) >= 0 }
  }
}

// The design really has the fault that the refusal describes.
spec fn has_fault(pins: [Pin], refusal: Refusal) -> Bool {
  match refusal {
    :too_many_contacts(fault) => fault.count == pins.size and fault.count > 128
    :bad_length(fault) => 0 <= fault.contact < pins.size and not tolerances_fit(pins[fault.contact])
    :not_a_ground(fault) =>
      has_signal(pins, fault.signal, fault.ground) and not has_ground(pins, fault.ground)
    :early_signal(fault) => has_signal(pins, fault.signal, fault.ground)
      and has_ground(pins, fault.ground)
      and fault.shortfall > 0
      and fault.shortfall == -worst_margin(pins[fault.signal], pins[fault.ground])
  }
}

// The design has this fault, and none that should have been reported ahead of it.
pub spec fn is_first_fault(pins: [Pin], refusal: Refusal) -> Bool {
  has_fault(pins, refusal) and every other: Refusal {
    if has_fault(pins, other) { rank(refusal) <= rank(other) }
  }
}
