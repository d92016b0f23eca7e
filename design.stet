// A connector's contacts, and the check that refuses an unsafe design. Lengths are in micrometres.
// An unfitted contact keeps its place in the list, but its lengths and its role may be nonsense.

import json { Json }
import ./sets { ContactSet, max_contacts, no_contacts }
import ./terms { is_first_fault, is_sound, is_well_formed }

// A signal names the ground that it depends on, by that ground's position in the design.
pub type Role = ground | signal(Int)

// A contact touches from touch_depth on, and is wiped once the plug has gone wipe further.
pub data Contact { touch_depth: Int, wipe: Int, role: Role }

pub fn Contact.ground(touch_depth: Int, wipe: Int) -> Contact {
  claim result.touch_depth == touch_depth and result.wipe == wipe and result.role is :ground

  Contact { touch_depth, wipe, role: :ground }
}

pub fn Contact.signal(touch_depth: Int, wipe: Int, ground: Int) -> Contact {
  claim result.touch_depth == touch_depth and result.wipe == wipe
  claim result.role is :signal(named) and named == ground

  Contact { touch_depth, wipe, role: :signal(ground) }
}

internal fn Contact.wiped_depth(self) -> Int {
  require @has_valid_lengths()

  @touch_depth + @wipe
}

pub data TooManyContacts { count: Int }

// The contact's depth, wipe or tolerance is negative, it may touch before depth 0, or it may finish
// wiping at a depth that's too large for an Int.
pub data BadLength { contact: Int }

// What the signal names as its ground is another signal, is unfitted, or isn't in the design.
pub data NotAGround { signal: Int, ground: Int }

// The signal touches when its ground still has shortfall micrometres left to wipe.
pub data EarlySignal { signal: Int, ground: Int, shortfall: Int }

pub type Refusal =
  | too_many_contacts(TooManyContacts)
  | bad_length(BadLength)
  | not_a_ground(NotAGround)
  | early_signal(EarlySignal)

Refusal is Json

Refusal is Shown {
  fn text(self) -> Text {
    match self {
      :too_many_contacts(fault) =>
        "the design has {fault.count} contacts, and the most allowed is {max_contacts}"
      :bad_length(fault) => "contact {fault.contact} may touch before depth 0, or has a negative or overflowing depth, wipe or tolerance"
      :not_a_ground(fault) =>
        "signal {fault.signal} depends on {fault.ground}, which is unfitted or isn't a ground"
      :early_signal(fault) =>
        "signal {fault.signal} touches {fault.shortfall} µm before ground {fault.ground} is wiped"
    }
  }
}

// Returns why the design can't be used, or none if it's sound. It's inline so that the compiler
// knows what was checked, and callers don't check it again for a `require`.
pub inline fn find_refusal(contacts: [Contact], unfitted: ContactSet = no_contacts) -> Refusal? {
  // An early signal is the last fault that's looked for. So a design that has no other fault has
  // good lengths and grounds, and its margins can be worked out.
  spec has_margins = result is none or result is some(:early_signal(_))

  claim (result is none) == is_sound(contacts, unfitted)
  claim if result is some(refusal) { is_first_fault(contacts, unfitted, refusal) }
  claim has_margins == is_well_formed(contacts, unfitted)

  // The claims below meet the `require` lines of the code that runs after this check. Those lines
  // can't be `proved require`, since a caller under `must not panic` couldn't use that to rule out
  // a guard. Each spells out its `every`, as these do, because the compiler can't see one that's
  // inside a function, and would go through the whole design again on each call.
  claim if result is none { contacts.size <= max_contacts }
  claim if result is none {
    every n, contact in contacts { unfitted.has(n) or contact.has_valid_lengths() }
  }

  claim if has_margins {
    every n, contact in contacts {
      unfitted.has(n) or contact.has_fitted_ground(contacts.size, unfitted)
    }
  }

  if contacts.size > max_contacts {
    return :too_many_contacts(TooManyContacts { count: contacts.size })
  }

  for number, contact in contacts {
    if not contact.has_valid_lengths() and not unfitted.has(number) {
      return :bad_length(BadLength { contact: number })
    }
  }

  for signal, contact in contacts {
    :signal(ground) = contact.role else continue
    if not is_ground(contacts, unfitted, ground) and not unfitted.has(signal) {
      return :not_a_ground(NotAGround { signal, ground })
    }
  }

  for signal, contact in contacts {
    if unfitted.has(signal) { continue }
    :signal(ground) = contact.role else continue
    shortfall = contacts[ground].wiped_depth() - contact.touch_depth
    if shortfall > 0 {
      return :early_signal(EarlySignal { signal, ground, shortfall })
    }
  }

  none
}

// Neither length is negative, and the depth at which the contact is wiped fits in an Int.
internal fn Contact.has_valid_lengths(self) -> Bool {
  @touch_depth >= 0 and 0 <= @wipe <= Int.max_value() - @touch_depth
}

// Any ground that the contact depends on is one of a design of this size, and is fitted.
internal fn Contact.has_fitted_ground(self, size: Int, unfitted: ContactSet) -> Bool {
  if @role is :signal(ground) { 0 <= ground < size and not unfitted.has(ground) } else { true }
}

fn is_ground(contacts: [Contact], unfitted: ContactSet, number: Int) -> Bool {
  contacts.get(number) is some(contact) and contact.role is :ground and not unfitted.has(number)
}
