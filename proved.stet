// What a user of the package can rely on, stated about its public calls. This file is only here for
// its proofs.

import ./design { Contact, Refusal }
import ./makeorder { sweep }
import ./plain
import ./sets { ContactSet }
import ./steps { Step, is_right }

spec fn contains(outer: ContactSet, inner: ContactSet) -> Bool {
  every n: Int {
    if inner.has(n) { outer.has(n) }
  }
}

// Wiped contacts are touching, and each signal that's touching has its ground, already wiped.
spec fn is_safe(contacts: [Contact], step: Step) -> Bool {
  contains(step.touching, step.wiped) and every n, contact in contacts {
    if step.touching.has(n) and contact.role is :signal(ground) {
      step.touching.has(ground) and step.wiped.has(ground)
    }
  }
}

pub fn insert(contacts: [Contact]) -> List<Step> {
  claim if succeeds {
    every step in result { is_safe(contacts, step) }
  }

  claim if succeeds {
    every j in 0..result.size {
      every i in 0..j { contains(result[j].touching, result[i].touching) }
    }
  }

  sweep(contacts).insertion
}

pub fn withdraw(contacts: [Contact]) -> List<Step> {
  claim if succeeds {
    every step in result { is_safe(contacts, step) }
  }

  sweep(contacts).withdrawal()
}

pub fn look_up(contacts: [Contact], depth: Int) -> Step {
  claim if succeeds { result.depth == depth and is_right(contacts, result) }
  claim if succeeds { is_safe(contacts, result) }

  sweep(contacts).at(depth)
}

pub fn push_deeper(contacts: [Contact], from: Int, to: Int) -> (Step, Step) {
  require from <= to
  claim if succeeds { contains(result.1.touching, result.0.touching) }

  (look_up(contacts, from), look_up(contacts, to))
}

pub fn matches_every_micrometre(contacts: [Contact]) -> Bool {
  claim if succeeds { result }

  sweep(contacts).insertion == plain.find_steps(contacts)
}

// A set prints as the list of its contacts' numbers.
pub proof fn set_prints_its_numbers(set: ContactSet) { claim "{set}" == "{set.numbers()}" }

// A refusal's message has each of its numbers, unchanged and in the right place.
pub proof fn refusal_prints_its_fault(refusal: Refusal) {
  claim "{refusal}" == match refusal {
    :too_many_contacts(fault) =>
      "the design has {fault.count} contacts, and the most allowed is 128"
    :bad_length(fault) => "contact {fault.contact} has a negative or overflowing depth or wipe"
    :not_a_ground(fault) => "signal {fault.signal} depends on {fault.ground}, which isn't a ground"
    :early_signal(fault) =>
      "signal {fault.signal} touches {fault.shortfall} µm before ground {fault.ground} is wiped"
  }
}
