// What a sweep reports, and what it means for that to be right. The band shares the search and the
// terms that look only at a step's depth.

import json { Json }
import ./design { Contact }
import ./sets { ContactSet, max_contacts, no_contacts, same_members_are_equal }
import ./terms { is_fitted }

// The contacts that are touching, and those that are fully wiped, at one depth. Unlike a
// BandStep's, these sets have no defaults, so JSON that lacks one is rejected.
pub data Step is Json { depth: Int, touching: ContactSet, wiped: ContactSet }

// Returns the step whose sets hold at this depth, or none if the plug hasn't reached the first.
pub inline fn last_reached<S: Plain>(steps: [S], depth: Int, depth_of: fn(S) -> Int) -> S? {
  passed = steps.partition_point(step => depth_of(step) <= depth)
  if passed == 0 { none } else { steps[passed - 1] }
}

// Looks up any depth in a sweep's steps.
pub fn sets_at(steps: [Step], depth: Int) -> Step {
  claim result.depth == depth
  claim every contacts: List<Contact> {
    every unfitted: ContactSet {
      if is_sweep(contacts, unfitted, steps) { is_right(contacts, unfitted, result) }
    }
  }

  step = last_reached(steps, depth, step => step.depth)
    else return Step { depth, touching: no_contacts, wiped: no_contacts }
  Step { ..step, depth }
}

// The rest of this file defines the terms that claims use.

pub spec fn is_touching(
  contacts: [Contact],
  unfitted: ContactSet,
  number: Int,
  depth: Int,
) -> Bool {
  is_fitted(contacts.size, unfitted, number) and contacts[number].touch_depth <= depth
}

pub spec fn is_wiped(contacts: [Contact], unfitted: ContactSet, number: Int, depth: Int) -> Bool {
  is_fitted(contacts.size, unfitted, number)
    and contacts[number].touch_depth + contacts[number].wipe <= depth
}

// The step's sets have just the contacts that they should at its depth.
pub spec fn is_right(contacts: [Contact], unfitted: ContactSet, step: Step) -> Bool {
  every n in 0..max_contacts {
    step.touching.has(n) == is_touching(contacts, unfitted, n, step.depth)
      and step.wiped.has(n) == is_wiped(contacts, unfitted, n, step.depth)
  }
}

// Some fitted contact begins to touch, or finishes wiping, at this depth.
pub spec fn changes_at(contacts: [Contact], unfitted: ContactSet, depth: Int) -> Bool {
  any n, contact in contacts {
    not unfitted.has(n)
      and (contact.touch_depth == depth or contact.touch_depth + contact.wipe == depth)
  }
}

// A stroke's step or a band's, for the terms that look only at its depth. Only they call its
// member, but it isn't a `spec` one, since the band's proofs would then take much longer.
pub trait AtDepth { step_depth(self) -> Int }

pub Step is AtDepth {
  fn step_depth(self) -> Int { @depth }
}

pub spec fn goes_deeper(steps: [any AtDepth]) -> Bool {
  every j in 0..steps.size {
    every i in 0..j { steps[i].step_depth() < steps[j].step_depth() }
  }
}

pub spec fn has_step_at(steps: [any AtDepth], depth: Int) -> Bool {
  any step in steps { step.step_depth() == depth }
}

pub spec fn contains(outer: ContactSet, inner: ContactSet) -> Bool {
  every n: Int {
    if inner.has(n) { outer.has(n) }
  }
}

// The deeper step still has every contact that the shallower one had.
pub spec fn loses_nothing(shallower: Step, deeper: Step) -> Bool {
  contains(deeper.touching, shallower.touching) and contains(deeper.wiped, shallower.wiped)
}

// Wiped contacts are touching, and no later step lacks a contact that an earlier one had.
pub spec fn are_nested(steps: [Step]) -> Bool {
  every j in 0..steps.size {
    contains(steps[j].touching, steps[j].wiped)
      and every i in 0..j { loses_nothing(steps[i], steps[j]) }
  }
}

// There's one step, with the right sets, for each depth at which something changes, and no other.
pub spec fn is_sweep(contacts: [Contact], unfitted: ContactSet, steps: [Step]) -> Bool {
  goes_deeper(steps)
    and (every step in steps {
      is_right(contacts, unfitted, step) and changes_at(contacts, unfitted, step.depth)
    })
    and every n, contact in contacts {
      if not unfitted.has(n) {
        has_step_at(steps, contact.touch_depth)
          and has_step_at(steps, contact.touch_depth + contact.wipe)
      }
    }
}

pub proof fn only_one_is_right(contacts: [Contact], unfitted: ContactSet, a: Step, b: Step) {
  require is_right(contacts, unfitted, a), is_right(contacts, unfitted, b), a.depth == b.depth
  claim a == b

  same_members_are_equal(a.touching, b.touching)
  same_members_are_equal(a.wiped, b.wiped)
}
