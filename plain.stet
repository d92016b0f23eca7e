// The slow and obvious sweep, which checks every contact at every micrometre of the stroke.

import ./design { Contact, is_well_formed }
import ./sets { no_contacts, same_members_are_equal }
import ./steps { Step, changes_at, is_right }

pub fn find_steps(contacts: [Contact]) -> List<Step> {
  proved require is_well_formed(contacts)

  var steps = List<Step>()
  for depth in 0..=stroke_end(contacts) {
    if differs_from_before(contacts, depth) { steps.push(step_at(contacts, depth)) }
  }

  steps
}

// Whether either set is different from what it was one micrometre shallower.
fn differs_from_before(contacts: [Contact], depth: Int) -> Bool {
  proved require is_well_formed(contacts), depth >= 0
  claim result == changes_at(contacts, depth)

  before = step_at(contacts, depth - 1)
  here = step_at(contacts, depth)
  proof if not changes_at(contacts, depth) {
    same_members_are_equal(here.touching, before.touching)
    same_members_are_equal(here.wiped, before.wiped)
  }

  here.touching != before.touching or here.wiped != before.wiped
}

pub fn step_at(contacts: [Contact], depth: Int) -> Step {
  proved require is_well_formed(contacts)
  claim result.depth == depth and is_right(contacts, result)

  var touching = no_contacts, wiped = no_contacts
  for number, contact in contacts {
    if depth < contact.touch_depth { continue }
    touching = touching.including(number)
    if depth - contact.touch_depth >= contact.wipe { wiped = wiped.including(number) }
  }

  Step { depth, touching, wiped }
}

fn stroke_end(contacts: [Contact]) -> Int {
  proved require is_well_formed(contacts)
  claim result >= 0
  claim every contact in contacts { contact.touch_depth + contact.wipe <= result }

  var end = 0
  for contact in contacts { end = max(end, contact.touch_depth + contact.wipe) }
  end
}
