// A connector's contacts, and the check that refuses an unsafe design. Lengths are in micrometres.
// An unfitted contact keeps its place in the list, but its lengths and its role may be nonsense.

import json { Json }
import ./sets { ContactSet, max_contacts, no_contacts }

// A signal names the ground that it depends on, by that ground's position in the design.
pub type Role = ground | signal(Int)

// A contact touches from touch_depth on, and is wiped once the plug has gone wipe further.
pub data Contact { touch_depth: Int, wipe: Int, role: Role }

pub fn Contact.ground(touch_depth: Int, wipe: Int) -> Contact {
  claim result.touch_depth == touch_depth and result.wipe == wipe and result.role is :ground

  Contact { touch_depth, wipe, role: :ground }
}

pub fn Contact.signal(touch_depth: Int, wipe: Int, ground: Int) -> Contact {
  claim result.touch_depth == touch_depth and result.wipe == wipe
  claim result.role is :signal(named) and named == ground

  Contact { touch_depth, wipe, role: :signal(ground) }
}

internal fn Contact.wiped_depth(self) -> Int {
  require @has_valid_lengths()

  @touch_depth + @wipe
}

pub data TooManyContacts { count: Int }

// The contact's depth, wipe or tolerance is negative, it may touch before depth 0, or it may finish
// wiping at a depth that's too large for an Int.
pub data BadLength { contact: Int }

// What the signal names as its ground is another signal, is unfitted, or isn't in the design.
pub data NotAGround { signal: Int, ground: Int }

// The signal touches when its ground still has shortfall micrometres left to wipe.
pub data EarlySignal { signal: Int, ground: Int, shortfall: Int }

pub type Refusal =
  | too_many_contacts(TooManyContacts)
  | bad_length(BadLength)
  | not_a_ground(NotAGround)
  | early_signal(EarlySignal)

Refusal is Json

Refusal is Shown {
  fn text(self) -> Text {
    match self {
      :too_many_contacts(fault) =>
        "the design has {fault.count} contacts, and the most allowed is {max_contacts}"
      :bad_length(fault) => "contact {fault.contact} may touch before depth 0, or has a negative or overflowing depth, wipe or tolerance"
      :not_a_ground(fault) =>
        "signal {fault.signal} depends on {fault.ground}, which is unfitted or isn't a ground"
      :early_signal(fault) =>
        "signal {fault.signal} touches {fault.shortfall} µm before ground {fault.ground} is wiped"
    }
  }
}

// Returns why the design can't be used, or none if it's sound. It's inline so that the compiler
// knows what was checked, and callers don't check it again for a `require`.
pub inline fn find_refusal(contacts: [Contact], unfitted: ContactSet = no_contacts) -> Refusal? {
  claim (result is none) == is_sound(contacts, unfitted)
  claim if result is some(refusal) { is_true_of(contacts, unfitted, refusal) }
  claim if result is some(refusal) { comes_first(contacts, unfitted, refusal) }
  claim (result is none or result is some(:early_signal(_))) == is_well_formed(contacts, unfitted)
  claim if result is none { contacts.size <= max_contacts }
  claim if result is none {
    every n, contact in contacts { unfitted.has(n) or contact.has_valid_lengths() }
  }

  claim if result is none or result is some(:early_signal(_)) {
    every n, contact in contacts {
      unfitted.has(n) or contact.has_fitted_ground(contacts.size, unfitted)
    }
  }

  if contacts.size > max_contacts {
    return :too_many_contacts(TooManyContacts { count: contacts.size })
  }

  for number, contact in contacts {
    if not contact.has_valid_lengths() and not unfitted.has(number) {
      return :bad_length(BadLength { contact: number })
    }
  }

  for signal, contact in contacts {
    :signal(ground) = contact.role else continue
    if not is_ground(contacts, unfitted, ground) and not unfitted.has(signal) {
      return :not_a_ground(NotAGround { signal, ground })
    }
  }

  for signal, contact in contacts {
    if unfitted.has(signal) { continue }
    :signal(ground) = contact.role else continue
    shortfall = contacts[ground].wiped_depth() - contact.touch_depth
    if shortfall > 0 {
      return :early_signal(EarlySignal { signal, ground, shortfall })
    }
  }

  none
}

// A `require` about a whole design has to spell out its `every`. The compiler can't see one that's
// inside a function, and would go through the design again on each call.
internal fn Contact.has_valid_lengths(self) -> Bool {
  @touch_depth >= 0 and 0 <= @wipe <= Int.max_value() - @touch_depth
}

// Any ground that the contact depends on is one of a design of this size, and is fitted.
internal fn Contact.has_fitted_ground(self, size: Int, unfitted: ContactSet) -> Bool {
  if @role is :signal(ground) { 0 <= ground < size and not unfitted.has(ground) } else { true }
}

fn is_ground(contacts: [Contact], unfitted: ContactSet, number: Int) -> Bool {
  contacts.get(number) is some(contact) and contact.role is :ground and not unfitted.has(number)
}

// The rest of this file defines the terms that claims use.

// A design of this size has a contact with this number, and it isn't left out.
pub spec fn is_fitted(size: Int, unfitted: ContactSet, number: Int) -> Bool {
  0 <= number < size and not unfitted.has(number)
}

pub spec fn lengths_fit(contact: Contact) -> Bool {
  contact.touch_depth >= 0
    and contact.wipe >= 0
    and contact.touch_depth + contact.wipe <= Int.max_value()
}

pub spec fn names_a_ground(contacts: [Contact], unfitted: ContactSet, number: Int) -> Bool {
  is_fitted(contacts.size, unfitted, number) and contacts[number].role is :ground
}

// The design makes sense, though it may still have an early signal.
pub spec fn is_well_formed(contacts: [Contact], unfitted: ContactSet) -> Bool {
  contacts.size <= 128
    and (every n, contact in contacts { unfitted.has(n) or lengths_fit(contact) })
    and every n, contact in contacts {
      if not unfitted.has(n) and contact.role is :signal(ground) {
        names_a_ground(contacts, unfitted, ground)
      }
    }
}

pub spec fn is_sound(contacts: [Contact], unfitted: ContactSet) -> Bool {
  is_well_formed(contacts, unfitted) and every n, contact in contacts {
    if not unfitted.has(n) and contact.role is :signal(ground) {
      contacts[ground].touch_depth + contacts[ground].wipe <= contact.touch_depth
    }
  }
}

// The design really has the fault that the refusal describes.
pub spec fn is_true_of(contacts: [Contact], unfitted: ContactSet, refusal: Refusal) -> Bool {
  match refusal {
    :too_many_contacts(fault) => fault.count == contacts.size and fault.count > 128
    :bad_length(fault) =>
      is_fitted(contacts.size, unfitted, fault.contact) and not lengths_fit(contacts[fault.contact])
    :not_a_ground(fault) => depends_on(contacts, unfitted, fault.signal, fault.ground)
      and not names_a_ground(contacts, unfitted, fault.ground)
    :early_signal(fault) => depends_on(contacts, unfitted, fault.signal, fault.ground)
      and names_a_ground(contacts, unfitted, fault.ground)
      and fault.shortfall > 0
      and contacts[fault.signal].touch_depth + fault.shortfall
        == contacts[fault.ground].touch_depth + contacts[fault.ground].wipe
  }
}

// None of the design's faults should have been reported ahead of this one.
pub spec fn comes_first(contacts: [Contact], unfitted: ContactSet, refusal: Refusal) -> Bool {
  every other: Refusal {
    if is_true_of(contacts, unfitted, other) { rank(refusal) <= rank(other) }
  }
}

// Faults are ordered by their kind, and then by their contact's number.
pub spec fn rank(refusal: Refusal) -> (Int, Int) {
  match refusal {
    :too_many_contacts(_) => (0, 0)
    :bad_length(fault) => (1, fault.contact)
    :not_a_ground(fault) => (2, fault.signal)
    :early_signal(fault) => (3, fault.signal)
  }
}

pub spec fn depends_on(
  contacts: [Contact],
  unfitted: ContactSet,
  signal: Int,
  ground: Int,
) -> Bool {
  is_fitted(contacts.size, unfitted, signal)
    and contacts[signal].role is :signal(named)
    and named == ground
}
