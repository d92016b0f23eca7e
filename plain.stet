// The slow and obvious sweep, which checks every contact at every micrometre of the stroke.

import ./design { Contact }
import ./sets { no_contacts }
import ./steps { Step }

pub fn find_steps(contacts: [Contact]) -> List<Step> {
  var steps = List<Step>(), touching = no_contacts, wiped = no_contacts
  for depth in 0..=stroke_end(contacts) {
    here = step_at(contacts, depth)
    if here.touching != touching or here.wiped != wiped { steps.push(here) }
    touching = here.touching
    wiped = here.wiped
  }

  steps
}

pub fn step_at(contacts: [Contact], depth: Int) -> Step {
  var touching = no_contacts, wiped = no_contacts
  for number, contact in contacts {
    if depth < contact.touch_depth { continue }
    touching = touching.including(number)
    if depth - contact.touch_depth >= contact.wipe { wiped = wiped.including(number) }
  }

  Step { depth, touching, wiped }
}

fn stroke_end(contacts: [Contact]) -> Int {
  var end = 0
  for contact in contacts { end = max(end, contact.touch_depth + contact.wipe) }
  end
}
