// A connector's contacts, and the check that refuses an unsafe design. Lengths are in micrometres.

import ./sets { max_contacts }

// A signal names the ground that it depends on, by that ground's position in the design.
pub type Role = ground | signal(Int)

// A contact touches from touch_depth on, and is wiped once the plug has gone wipe further.
pub data Contact { touch_depth: Int, wipe: Int, role: Role }

pub fn Contact.ground(touch_depth: Int, wipe: Int) -> Contact {
  Contact { touch_depth, wipe, role: :ground }
}

pub fn Contact.signal(touch_depth: Int, wipe: Int, ground: Int) -> Contact {
  Contact { touch_depth, wipe, role: :signal(ground) }
}

pub fn Contact.wiped_depth(self) -> Int { @touch_depth + @wipe }

pub data TooManyContacts { count: Int }

// The contact's depth or wipe is negative, or their sum is too large for an Int.
pub data BadLength { contact: Int }

// What the signal names as its ground is another signal, or isn't in the design.
pub data NotAGround { signal: Int, ground: Int }

// The signal touches when its ground still has shortfall micrometres left to wipe.
pub data EarlySignal { signal: Int, ground: Int, shortfall: Int }

pub type Refusal =
  | too_many_contacts(TooManyContacts)
  | bad_length(BadLength)
  | not_a_ground(NotAGround)
  | early_signal(EarlySignal)

Refusal is Shown {
  fn text(self) -> Text {
    match self {
      :too_many_contacts(fault) =>
        "the design has {fault.count} contacts, and the most allowed is {max_contacts}"
      :bad_length(fault) => "contact {fault.contact} has a negative or overflowing depth or wipe"
      :not_a_ground(fault) =>
        "signal {fault.signal} depends on {fault.ground}, which isn't a ground"
      :early_signal(fault) =>
        "signal {fault.signal} touches {fault.shortfall} µm before ground {fault.ground} is wiped"
    }
  }
}

// Returns why the design can't be used, or none if it's sound.
pub fn find_refusal(contacts: [Contact]) -> Refusal? {
  if contacts.size > max_contacts {
    return :too_many_contacts(TooManyContacts { count: contacts.size })
  }

  for number, contact in contacts {
    if not contact.has_valid_lengths() { return :bad_length(BadLength { contact: number }) }
  }

  for signal, contact in contacts {
    if contact.role is :signal(ground) and not is_ground(contacts, ground) {
      return :not_a_ground(NotAGround { signal, ground })
    }
  }

  for signal, contact in contacts {
    :signal(ground) = contact.role else continue
    shortfall = contacts[ground].wiped_depth() - contact.touch_depth
    if shortfall > 0 {
      return :early_signal(EarlySignal { signal, ground, shortfall })
    }
  }

  none
}

fn Contact.has_valid_lengths(self) -> Bool {
  @touch_depth >= 0 and 0 <= @wipe <= Int.max_value() - @touch_depth
}

fn is_ground(contacts: [Contact], number: Int) -> Bool {
  contacts.get(number) is some(contact) and contact.role is :ground
}
