// What a user of the package can rely on, stated about its public calls. This file is only here for
// its proofs. Each section has its rules first, and then the terms that they use. A rule that takes
// `unfitted` holds for the whole design and for every variant.
//
//   1. Accepting and refusing a design
//   2. The margin report
//   3. The stroke of contacts, from `sweep`
//   4. The stroke of pins, from `sweep_pins`
//   5. The band
//   6. Printing
//   7. JSON
//
// Other rules are claimed where they're kept. makeorder.stet has the order of faults, the order of
// the report's rows, that the steps' sets are nested and that withdrawal is insertion in reverse.
// sets.stet has the rules for making and reading a set.

import json { Json }
import ./bands { BandStep, band_loses_nothing, has_right_sets, wiped_are_touching }
import ./design { Contact, Refusal }
import ./makeorder { band, margins, sweep, sweep_pins }
import ./pins { Pin, extreme_part, is_late_in_worst_part }
import ./plain
import ./report { Margin, margin_between }
import ./sets { ContactSet, no_contacts }
import ./steps { Step, contains, is_right, is_touching, is_wiped, loses_nothing }
import ./terms { is_part, is_sound, is_well_formed }

// ---- 1. Accepting and refusing a design ----

// The limit that callers are told is the one that is_sound has.
claim makeorder.max_contacts == 128

// A design with tolerances is accepted exactly when it has no other fault, and no part has an early
// signal.
pub fn check_every_part(pins: [Pin], unfitted: ContactSet) {
  claim succeeds
    == (is_well_formed(pins, unfitted) and every part: List<Contact> {
      if is_part(pins, unfitted, part) { is_sound(part, unfitted) }
    })

  // A shortfall is the largest that any part has.
  claim if fails refusal and refusal is :early_signal(fault) {
    is_smallest_margin(pins, unfitted, fault.signal, fault.ground, -fault.shortfall)
  }

  proof if is_well_formed(pins, unfitted) {
    prove is_part(pins, unfitted, extreme_part(pins, unfitted, is_late_in_worst_part))
  }

  _ = sweep_pins(pins, unfitted)
}

// A signal isn't called early for nothing. Had the plug been pushed in, it would have touched
// without a wiped ground for just as many micrometres as the shortfall says.
pub fn is_exposed_as_reported(contacts: [Contact], depth: Int) -> Bool {
  claim result

  _ = sweep(contacts) catch refusal {
    :early_signal(fault) = refusal else return true
    step = plain.step_at(contacts, no_contacts, depth)
    start = contacts[fault.signal].touch_depth
    is_exposed = step.touching.has(fault.signal) and not step.wiped.has(fault.ground)
    return is_exposed == (start <= depth < start + fault.shortfall)
  }

  true
}

pub fn is_band_refused_as_sweep_is(pins: [Pin], unfitted: ContactSet) -> Bool {
  claim result

  var by_sweep: Refusal? = none, by_band: Refusal? = none
  _ = sweep_pins(pins, unfitted) catch refusal { by_sweep = refusal }
  _ = band(pins, unfitted) catch refusal { by_band = refusal }
  by_band == by_sweep
}

// ---- 2. The margin report ----

// Each worst margin is the smallest in any part, and no row names an unfitted contact.
pub fn report_margins(pins: [Pin], unfitted: ContactSet) -> List<Margin> {
  claim succeeds == is_well_formed(pins, unfitted)
  claim if succeeds {
    every row in result {
      is_smallest_margin(pins, unfitted, row.signal, row.ground, row.worst)
    }
  }

  claim if succeeds {
    every row in result {
      not unfitted.has(row.signal) and not unfitted.has(row.ground)
    }
  }

  margins(pins, unfitted)
}

// Some part really has this margin between the two contacts, and no part has a smaller one.
spec fn is_smallest_margin(
  pins: [Pin],
  unfitted: ContactSet,
  signal: Int,
  ground: Int,
  margin: Int,
) -> Bool {
  0 <= signal < pins.size
    and 0 <= ground < pins.size
    and (any part: List<Contact> {
      is_part(pins, unfitted, part) and margin_between(part[signal], part[ground]) == margin
    })
    and every part: List<Contact> {
      if is_part(pins, unfitted, part) { margin_between(part[signal], part[ground]) >= margin }
    }
}

// ---- 3. The stroke of contacts, from `sweep` ----

// Each step is safe, going deeper loses no contact, and the last step has them all, wiped.
pub fn insert_contacts(contacts: [Contact]) -> List<Step> {
  claim succeeds == is_sound(contacts, no_contacts)
  claim if succeeds {
    every step in result { is_safe(contacts, step) }
  }

  claim if succeeds {
    every j in 0..result.size {
      every i in 0..j { loses_nothing(result[i], result[j]) }
    }
  }

  claim if succeeds and contacts.size > 0 {
    result.last() is some(deepest) and is_seated(contacts, deepest)
  }

  sweep(contacts).insertion
}

// Each step is safe on the way out too, starting from the one that has every contact.
pub fn withdraw_contacts(contacts: [Contact]) -> List<Step> {
  claim succeeds == is_sound(contacts, no_contacts)
  claim if succeeds {
    every step in result { is_safe(contacts, step) }
  }

  claim if succeeds and contacts.size > 0 {
    result.first() is some(deepest) and is_seated(contacts, deepest)
  }

  sweep(contacts).withdrawal()
}

// At any depth, the sets are right and safe.
pub fn look_up_contacts(contacts: [Contact], depth: Int) -> Step {
  claim succeeds == is_sound(contacts, no_contacts)
  claim if succeeds {
    result.depth == depth and is_right(contacts, no_contacts, result)
  }

  claim if succeeds { is_safe(contacts, result) }

  sweep(contacts).at(depth)
}

// Going deeper loses no contact, between any two depths.
pub fn push_contacts_deeper(contacts: [Contact], from: Int, to: Int) -> (Step, Step) {
  require from <= to
  claim succeeds == is_sound(contacts, no_contacts)
  claim if succeeds {
    is_right(contacts, no_contacts, result.0) and result.0.depth == from
  }

  claim if succeeds {
    is_right(contacts, no_contacts, result.1) and result.1.depth == to
  }

  claim if succeeds { loses_nothing(result.0, result.1) }

  (look_up_contacts(contacts, from), look_up_contacts(contacts, to))
}

// The sweep that jumps between changes gives the steps that checking every micrometre does.
pub fn matches_every_micrometre(contacts: [Contact]) -> Bool {
  claim succeeds == is_sound(contacts, no_contacts)
  claim if succeeds { result }

  sweep(contacts).insertion == plain.find_steps(contacts, no_contacts)
}

// Wiped contacts are touching, and each signal that's touching has its ground, already wiped.
spec fn is_safe(contacts: [Contact], step: Step) -> Bool {
  contains(step.touching, step.wiped) and every n, contact in contacts {
    if step.touching.has(n) and contact.role is :signal(ground) {
      step.touching.has(ground) and step.wiped.has(ground)
    }
  }
}

// Every contact is touching and wiped.
spec fn is_seated(contacts: [Contact], step: Step) -> Bool {
  every n in 0..contacts.size { step.touching.has(n) and step.wiped.has(n) }
}

// ---- 4. The stroke of pins, from `sweep_pins` ----

// Tolerances don't change an accepted design's stroke, so all that's proved of `sweep` holds of it.
pub fn is_stroke_as_drawn(pins: [Pin]) -> Bool {
  claim succeeds == is_sound(pins, no_contacts)
  claim if succeeds { result }

  sweep_pins(pins).insertion == sweep(pins.map(pin => pin.contact)).insertion
}

// Each step follows the drawing, and is safe.
pub fn insert_pins(pins: [Pin], unfitted: ContactSet) -> List<Step> {
  claim succeeds == is_sound(pins, unfitted)
  claim if succeeds {
    every step in result { follows_drawing(pins, unfitted, step) }
  }

  // Leaving a contact out never leaves a signal without its ground.
  claim if succeeds {
    every step in result { is_safe(pins.map(pin => pin.contact), step) }
  }

  sweep_pins(pins, unfitted).insertion
}

// At any depth, the sets follow the drawing, and are safe.
pub fn look_up_pins(pins: [Pin], unfitted: ContactSet, depth: Int) -> Step {
  claim succeeds == is_sound(pins, unfitted)
  claim if succeeds {
    result.depth == depth and follows_drawing(pins, unfitted, result)
  }

  claim if succeeds { is_safe(pins.map(pin => pin.contact), result) }

  sweep_pins(pins, unfitted).at(depth)
}

// The stroke has a step at a depth exactly when one of its sets was different 1 µm shallower.
pub fn stroke_has_steps_just_at_changes(pins: [Pin], unfitted: ContactSet, depth: Int) -> Bool {
  require depth > Int.min_value()
  claim succeeds == is_sound(pins, unfitted)
  claim if succeeds { result }

  stroke = sweep_pins(pins, unfitted)
  before = stroke.at(depth - 1)
  here = stroke.at(depth)

  stroke.insertion.any(step => step.depth == depth) == (here != Step { ..before, depth })
}

// Each fitted contact is in the sets just where its own drawing says, under its own number, and an
// unfitted one never is.
spec fn follows_drawing(pins: [Pin], unfitted: ContactSet, step: Step) -> Bool {
  every n: Int {
    if unfitted.has(n) or n < 0 or n >= pins.size {
      not step.touching.has(n) and not step.wiped.has(n)
    } else {
      step.touching.has(n) == (step.depth >= pins[n].contact.touch_depth)
        and step.wiped.has(n) == (step.depth >= pins[n].contact.touch_depth + pins[n].contact.wipe)
    }
  }
}

// ---- 5. The band ----

// Each step has the sets that checking every part would give, is safe, and has no unfitted contact.
pub fn insert_band(pins: [Pin], unfitted: ContactSet) -> List<BandStep> {
  claim succeeds == is_sound(pins, unfitted)
  claim if succeeds {
    every step in result {
      matches_every_part(pins, unfitted, step) and is_surely_safe(pins, step)
    }
  }

  claim if succeeds {
    every step in result { leaves_out(unfitted, step) }
  }

  // Its last step is deep enough for every part.
  claim every n in 0..pins.size {
    if succeeds and not unfitted.has(n) {
      result.last() is some(deepest) and deepest.surely_wiped.has(n)
    }
  }

  steps = band(pins, unfitted).insertion
  prove every step in steps { matches_every_part(pins, unfitted, step) } by {
    right_sets_match_every_part(pins, unfitted, step)
  }

  steps
}

// The same holds at any depth.
pub fn look_up_band(pins: [Pin], unfitted: ContactSet, depth: Int) -> BandStep {
  claim succeeds == is_sound(pins, unfitted)
  claim if succeeds {
    result.depth == depth and has_right_sets(pins, unfitted, result)
  }

  claim if succeeds {
    matches_every_part(pins, unfitted, result) and is_surely_safe(pins, result)
  }

  claim if succeeds { leaves_out(unfitted, result) }

  step = band(pins, unfitted).at(depth)
  proof right_sets_match_every_part(pins, unfitted, step)
  step
}

// Going deeper loses no contact from any of the four sets, between any two depths.
pub fn push_band_deeper(
  pins: [Pin],
  unfitted: ContactSet,
  from: Int,
  to: Int,
) -> (BandStep, BandStep) {
  require from <= to
  claim succeeds == is_sound(pins, unfitted)
  claim if succeeds { band_loses_nothing(result.0, result.1) }

  (look_up_band(pins, unfitted, from), look_up_band(pins, unfitted, to))
}

// The band has a step at a depth exactly when one of its sets was different 1 µm shallower.
pub fn band_has_steps_just_at_changes(pins: [Pin], unfitted: ContactSet, depth: Int) -> Bool {
  require depth > Int.min_value()
  claim succeeds == is_sound(pins, unfitted)
  claim if succeeds { result }

  steps = band(pins, unfitted).insertion
  before = look_up_band(pins, unfitted, depth - 1)
  here = look_up_band(pins, unfitted, depth)

  steps.any(step => step.depth == depth) == (here != BandStep { ..before, depth })
}

// The four sets are just what checking every part would give.
spec fn matches_every_part(pins: [Pin], unfitted: ContactSet, step: BandStep) -> Bool {
  every n: Int {
    step.may_be_touching.has(n) == (any part: List<Contact> {
      is_part(pins, unfitted, part) and is_touching(part, unfitted, n, step.depth)
    })
      and step.surely_touching.has(n) == (every part: List<Contact> {
        if is_part(pins, unfitted, part) { is_touching(part, unfitted, n, step.depth) }
      })
      and step.may_be_wiped.has(n) == (any part: List<Contact> {
        is_part(pins, unfitted, part) and is_wiped(part, unfitted, n, step.depth)
      })
      and step.surely_wiped.has(n) == (every part: List<Contact> {
        if is_part(pins, unfitted, part) { is_wiped(part, unfitted, n, step.depth) }
      })
  }
}

// Wiped contacts are touching, and each signal that may be touching has its ground surely wiped.
spec fn is_surely_safe(pins: [Pin], step: BandStep) -> Bool {
  wiped_are_touching(step) and every n, pin in pins {
    if step.may_be_touching.has(n) and pin.contact.role is :signal(ground) {
      step.surely_wiped.has(ground)
    }
  }
}

// No unfitted contact is in any of the four sets.
spec fn leaves_out(unfitted: ContactSet, step: BandStep) -> Bool {
  every n: Int {
    if unfitted.has(n) {
      not step.may_be_touching.has(n)
        and not step.surely_touching.has(n)
        and not step.may_be_wiped.has(n)
        and not step.surely_wiped.has(n)
    }
  }
}

proof fn right_sets_match_every_part(pins: [Pin], unfitted: ContactSet, step: BandStep) {
  require is_well_formed(pins, unfitted), has_right_sets(pins, unfitted, step)
  claim matches_every_part(pins, unfitted, step)

  prove is_part(pins, unfitted, extreme_part(pins, unfitted, is_late: _ => false))
    and is_part(pins, unfitted, extreme_part(pins, unfitted, is_late: _ => true))
}

// ---- 6. Printing ----

// A set prints as the list of its contacts' numbers.
pub proof fn set_prints_its_numbers(set: ContactSet) { claim "{set}" == "{set.numbers()}" }

// A refusal's message has each of its numbers, unchanged and in the right place.
pub proof fn refusal_prints_its_fault(refusal: Refusal) {
  claim "{refusal}" == match refusal {
    :too_many_contacts(fault) =>
      "the design has {fault.count} contacts, and the most allowed is 128"
    :bad_length(fault) => "contact {fault.contact} may touch before depth 0, or has a negative or overflowing depth, wipe or tolerance"
    :not_a_ground(fault) =>
      "signal {fault.signal} depends on {fault.ground}, which is unfitted or isn't a ground"
    :early_signal(fault) =>
      "signal {fault.signal} touches {fault.shortfall} µm before ground {fault.ground} is wiped"
  }
}

// ---- 7. JSON ----

// A caller's record that holds each kind of answer.
pub data Saved is Json { set: ContactSet, step: Step, band_step: BandStep, refusal: Refusal }

pub proof fn answers_read_back(saved: Saved) {
  claim json.try_decode<Saved>(json.encode(saved)) == saved
}

pub fn is_set_written_as_its_numbers(set: ContactSet) -> Bool {
  claim result

  json.encode(set) == json.encode(set.numbers())
}

// Any text gives the set that handing over its numbers would, and is rejected if there's none.
pub fn is_set_read_as_its_numbers(text: Str) -> Bool {
  claim result

  set = json.try_decode<ContactSet>(text)
  numbers = json.try_decode<List<Int>>(text) else return set is none
  handed_over = ContactSet.from_numbers(numbers) catch _ { return set is none }
  set == handed_over
}
