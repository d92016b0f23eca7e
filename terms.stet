// The terms in which claims speak of a design. Each is defined once, for a list of Pins and for a
// list of Contacts alike, since a contact is a pin with no tolerance. None of them calls the code
// that it checks, or one slip would change both.

import ./design { Contact, Refusal }
import ./pins { Pin }
import ./sets { ContactSet }

// What a design can be a list of. Only these terms call its member, but it isn't a `spec` one,
// since the proof of find_refusal would then take much longer.
pub trait Drawn { as_pin(self) -> Pin }

pub Pin is Drawn {
  fn as_pin(self) -> Pin { self }
}

pub Contact is Drawn {
  fn as_pin(self) -> Pin { Pin { contact: self, early: 0, late: 0 } }
}

// A design of this size has a contact with this number, and it isn't left out.
pub spec fn is_fitted(size: Int, unfitted: ContactSet, number: Int) -> Bool {
  0 <= number < size and not unfitted.has(number)
}

pub spec fn earliest_touch(pin: Pin) -> Int { pin.contact.touch_depth - pin.early }

pub spec fn latest_touch(pin: Pin) -> Int { pin.contact.touch_depth + pin.late }

pub spec fn worst_margin(signal: Pin, ground: Pin) -> Int {
  earliest_touch(signal) - (latest_touch(ground) + ground.contact.wipe)
}

// The part is one that can be made from the design.
pub spec fn is_part(pins: [Pin], unfitted: ContactSet, part: [Contact]) -> Bool {
  part.size == pins.size and every n, pin in pins {
    if not unfitted.has(n) {
      earliest_touch(pin) <= part[n].touch_depth <= latest_touch(pin)
        and part[n].wipe == pin.contact.wipe
        and part[n].role == pin.contact.role
    }
  }
}

spec fn lengths_fit(pin: Pin) -> Bool {
  pin.early >= 0
    and pin.late >= 0
    and pin.contact.wipe >= 0
    and earliest_touch(pin) >= 0
    and latest_touch(pin) + pin.contact.wipe <= Int.max_value()
}

// The contact with this number is fitted, and is a ground.
spec fn names_a_ground(design: [any Drawn], unfitted: ContactSet, number: Int) -> Bool {
  is_fitted(design.size, unfitted, number) and design[number].as_pin().contact.role is :ground
}

// The signal is fitted, and gives this number as its ground's, whether or not that's a ground.
pub spec fn depends_on(
  design: [any Drawn],
  unfitted: ContactSet,
  signal: Int,
  ground: Int,
) -> Bool {
  is_fitted(design.size, unfitted, signal)
    and design[signal].as_pin().contact.role is :signal(named)
    and named == ground
}

// The design has no fault, except perhaps an early signal.
pub spec fn is_well_formed(design: [any Drawn], unfitted: ContactSet) -> Bool {
  design.size <= 128
    and (every n, drawn in design { unfitted.has(n) or lengths_fit(drawn.as_pin()) })
    and every n, drawn in design {
      if not unfitted.has(n) and drawn.as_pin().contact.role is :signal(ground) {
        names_a_ground(design, unfitted, ground)
      }
    }
}

// The design has no fault at all.
pub spec fn is_sound(design: [any Drawn], unfitted: ContactSet) -> Bool {
  is_well_formed(design, unfitted) and every n, drawn in design {
    if not unfitted.has(n) and drawn.as_pin().contact.role is :signal(ground) {
      worst_margin(drawn.as_pin(), design[ground].as_pin()) >= 0
    }
  }
}

// The design really has the fault that the refusal describes.
spec fn has_fault(design: [any Drawn], unfitted: ContactSet, refusal: Refusal) -> Bool {
  match refusal {
    :too_many_contacts(fault) => fault.count == design.size and fault.count > 128
    :bad_length(fault) => is_fitted(design.size, unfitted, fault.contact)
      and not lengths_fit(design[fault.contact].as_pin())
    :not_a_ground(fault) => depends_on(design, unfitted, fault.signal, fault.ground)
      and not names_a_ground(design, unfitted, fault.ground)
    :early_signal(fault) => depends_on(design, unfitted, fault.signal, fault.ground)
      and names_a_ground(design, unfitted, fault.ground)
      and fault.shortfall > 0
      and fault.shortfall
        == -worst_margin(design[fault.signal].as_pin(), design[fault.ground].as_pin())
  }
}

// The design has this fault, and none that should have been reported ahead of it.
pub spec fn is_first_fault(design: [any Drawn], unfitted: ContactSet, refusal: Refusal) -> Bool {
  has_fault(design, unfitted, refusal) and every other: Refusal {
    if has_fault(design, unfitted, other) { rank(refusal) <= rank(other) }
  }
}

// Faults are ordered by their kind, and then by their contact's number.
spec fn rank(refusal: Refusal) -> (Int, Int) {
  match refusal {
    :too_many_contacts(_) => (0, 0)
    :bad_length(fault) => (1, fault.contact)
    :not_a_ground(fault) => (2, fault.signal)
    :early_signal(fault) => (3, fault.signal)
  }
}
