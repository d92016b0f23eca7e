// What a user of the package can rely on, stated about its public calls. This file is only here for
// its proofs.

import ./design { Contact, Refusal, is_sound }
import ./makeorder { margins, sweep, sweep_pins }
import ./pins { Pin, are_sound, are_well_formed, is_part, worst_part }
import ./plain
import ./report { Margin, margin_between }
import ./sets { ContactSet }
import ./steps { Step, contains, is_right, loses_nothing }

// Wiped contacts are touching, and each signal that's touching has its ground, already wiped.
spec fn is_safe(contacts: [Contact], step: Step) -> Bool {
  contains(step.touching, step.wiped) and every n, contact in contacts {
    if step.touching.has(n) and contact.role is :signal(ground) {
      step.touching.has(ground) and step.wiped.has(ground)
    }
  }
}

// Every contact is touching and wiped.
spec fn is_seated(contacts: [Contact], step: Step) -> Bool {
  every n in 0..contacts.size { step.touching.has(n) and step.wiped.has(n) }
}

pub fn insert(contacts: [Contact]) -> List<Step> {
  claim succeeds == is_sound(contacts)
  claim if succeeds {
    every step in result { is_safe(contacts, step) }
  }

  claim if succeeds {
    every j in 0..result.size {
      every i in 0..j { loses_nothing(result[i], result[j]) }
    }
  }

  claim if succeeds and contacts.size > 0 {
    result.last() is some(deepest) and is_seated(contacts, deepest)
  }

  sweep(contacts).insertion
}

pub fn withdraw(contacts: [Contact]) -> List<Step> {
  claim succeeds == is_sound(contacts)
  claim if succeeds {
    every step in result { is_safe(contacts, step) }
  }

  claim if succeeds and contacts.size > 0 {
    result.first() is some(deepest) and is_seated(contacts, deepest)
  }

  sweep(contacts).withdrawal()
}

pub fn look_up(contacts: [Contact], depth: Int) -> Step {
  claim succeeds == is_sound(contacts)
  claim if succeeds { result.depth == depth and is_right(contacts, result) }
  claim if succeeds { is_safe(contacts, result) }

  sweep(contacts).at(depth)
}

pub fn push_deeper(contacts: [Contact], from: Int, to: Int) -> (Step, Step) {
  require from <= to
  claim succeeds == is_sound(contacts)
  claim if succeeds { is_right(contacts, result.0) and result.0.depth == from }
  claim if succeeds { is_right(contacts, result.1) and result.1.depth == to }
  claim if succeeds { loses_nothing(result.0, result.1) }

  (look_up(contacts, from), look_up(contacts, to))
}

pub fn matches_every_micrometre(contacts: [Contact]) -> Bool {
  claim succeeds == is_sound(contacts)
  claim if succeeds { result }

  sweep(contacts).insertion == plain.find_steps(contacts)
}

// A signal isn't called early for nothing. Had the plug been pushed in, it would have touched
// without a wiped ground for just as many micrometres as the shortfall says.
pub fn is_exposed_as_reported(contacts: [Contact], depth: Int) -> Bool {
  claim result

  _ = sweep(contacts) catch refusal {
    :early_signal(fault) = refusal else return true
    step = plain.step_at(contacts, depth)
    start = contacts[fault.signal].touch_depth
    is_exposed = step.touching.has(fault.signal) and not step.wiped.has(fault.ground)
    return is_exposed == (start <= depth < start + fault.shortfall)
  }

  true
}

// A design with tolerances is accepted exactly when it has no other fault, and no part has an early
// signal.
pub fn check_tolerances(pins: [Pin]) {
  claim succeeds
    == (are_well_formed(pins) and every part: List<Contact> {
      if is_part(pins, part) { is_sound(part) }
    })

  // A shortfall is the largest that any part has.
  claim if fails refusal and refusal is :early_signal(fault) {
    is_smallest_margin(pins, fault.signal, fault.ground, -fault.shortfall)
  }

  proof if are_well_formed(pins) { prove is_part(pins, worst_part(pins)) }
  _ = sweep_pins(pins)
}

// Some part really has this margin between the two contacts, and no part has a smaller one.
spec fn is_smallest_margin(pins: [Pin], signal: Int, ground: Int, margin: Int) -> Bool {
  0 <= signal < pins.size
    and 0 <= ground < pins.size
    and (any part: List<Contact> {
      is_part(pins, part) and margin_between(part[signal], part[ground]) == margin
    })
    and every part: List<Contact> {
      if is_part(pins, part) { margin_between(part[signal], part[ground]) >= margin }
    }
}

pub fn report_margins(pins: [Pin]) -> List<Margin> {
  claim succeeds == are_well_formed(pins)
  claim if succeeds {
    every row in result { is_smallest_margin(pins, row.signal, row.ground, row.worst) }
  }

  proof if are_well_formed(pins) { prove is_part(pins, worst_part(pins)) }
  margins(pins)
}

// The limit that callers are told is the one that is_sound has.
claim makeorder.max_contacts == 128

// A set prints as the list of its contacts' numbers.
pub proof fn set_prints_its_numbers(set: ContactSet) { claim "{set}" == "{set.numbers()}" }

// A refusal's message has each of its numbers, unchanged and in the right place.
pub proof fn refusal_prints_its_fault(refusal: Refusal) {
  claim "{refusal}" == match refusal {
    :too_many_contacts(fault) =>
      "the design has {fault.count} contacts, and the most allowed is 128"
    :bad_length(fault) =>
      "contact {fault.contact} has a negative or overflowing depth, wipe or tolerance"
    :not_a_ground(fault) => "signal {fault.signal} depends on {fault.ground}, which isn't a ground"
    :early_signal(fault) =>
      "signal {fault.signal} touches {fault.shortfall} µm before ground {fault.ground} is wiped"
  }
}
