// The slow and obvious sweep, which checks every contact at every micrometre of the stroke.

import ./design { Contact }
import ./sets { ContactSet, no_contacts, same_members_are_equal }
import ./steps { Step, changes_at, is_right }
import ./terms { is_well_formed }

pub fn find_steps(contacts: [Contact], unfitted: ContactSet) -> List<Step> {
  proved require is_well_formed(contacts, unfitted)

  var steps = List<Step>()
  for depth in 0..=stroke_end(contacts, unfitted) {
    if differs_from_before(contacts, unfitted, depth) {
      steps.push(step_at(contacts, unfitted, depth))
    }
  }

  steps
}

// Whether either set is different from what it was one micrometre shallower.
fn differs_from_before(contacts: [Contact], unfitted: ContactSet, depth: Int) -> Bool {
  proved require is_well_formed(contacts, unfitted), depth >= 0
  claim result == changes_at(contacts, unfitted, depth)

  before = step_at(contacts, unfitted, depth - 1)
  here = step_at(contacts, unfitted, depth)
  proof if not changes_at(contacts, unfitted, depth) {
    same_members_are_equal(here.touching, before.touching)
    same_members_are_equal(here.wiped, before.wiped)
  }

  here.touching != before.touching or here.wiped != before.wiped
}

pub fn step_at(contacts: [Contact], unfitted: ContactSet, depth: Int) -> Step {
  proved require is_well_formed(contacts, unfitted)
  claim result.depth == depth and is_right(contacts, unfitted, result)

  var touching = no_contacts, wiped = no_contacts
  for number, contact in contacts {
    if unfitted.has(number) or depth < contact.touch_depth { continue }
    touching = touching.including(number)
    if depth - contact.touch_depth >= contact.wipe { wiped = wiped.including(number) }
  }

  Step { depth, touching, wiped }
}

fn stroke_end(contacts: [Contact], unfitted: ContactSet) -> Int {
  proved require is_well_formed(contacts, unfitted)
  claim result >= 0
  claim every n, contact in contacts {
    unfitted.has(n) or contact.touch_depth + contact.wipe <= result
  }

  var end = 0
  for number, contact in contacts {
    if not unfitted.has(number) { end = max(end, contact.touch_depth + contact.wipe) }
  }

  end
}
