// The tolerance band, which says what's mated at each depth in some part, and what is in every
// part.

import json { Json }
import ./fast
import ./pins { Pin, extreme_part }
import ./sets { ContactSet, max_contacts, no_contacts }
import ./steps {
  AtDepth, Step, contains, goes_deeper, has_step_at, is_right, is_sweep, last_reached, sets_at,
}
import ./terms { earliest_touch, is_fitted, is_well_formed, latest_touch }

// A contact may be touching or wiped if it is in at least one part, and surely is if it is in all.
// The defaults decide how JSON is read: a set that's missing is empty. Callers may rely on that, or
// leave a set out of a step that they build, so keep them, though a stroke's Step has none.
pub data BandStep is Json {
  depth: Int,
  may_be_touching: ContactSet = no_contacts,
  surely_touching: ContactSet = no_contacts,
  may_be_wiped: ContactSet = no_contacts,
  surely_wiped: ContactSet = no_contacts,
}

// Looks up any depth in a band's steps.
pub fn band_sets_at(steps: [BandStep], depth: Int) -> BandStep {
  step = last_reached(steps, depth, step => step.depth) else return BandStep { depth }
  BandStep { ..step, depth }
}

// What may be mated is what's mated in the earliest part, and what surely is, is what's mated in
// the latest. So the band is the sweeps of those two, side by side.
pub fn find_band_steps(pins: [Pin], unfitted: ContactSet) -> List<BandStep> {
  // These are spelled out for speed. design.find_refusal says why.
  require pins.size <= max_contacts
  require every n, pin in pins { unfitted.has(n) or pin.has_valid_lengths() }
  proved require is_well_formed(pins, unfitted)
  claim is_band(pins, unfitted, result)

  earliest = fast.find_steps(extreme_part(pins, unfitted, is_late: _ => false), unfitted)
  latest = fast.find_steps(extreme_part(pins, unfitted, is_late: _ => true), unfitted)
  depths = depths_of_either(earliest, latest)
  steps = depths.map(depth => combine(earliest, latest, depth))

  // These keep the search short, since a program under `must not panic` has to repeat it.
  proof {
    prove every step in steps { has_right_sets(pins, unfitted, step) }
    prove every depth in depths { band_changes_at(pins, unfitted, depth) }
    prove every depth in depths { has_step_at(steps, depth) }
    prove every n, pin in pins {
      unfitted.has(n) or depths.has(earliest_touch(pin)) and depths.has(earliest_wiped(pin))
    }

    prove every n, pin in pins {
      unfitted.has(n) or depths.has(latest_touch(pin)) and depths.has(latest_wiped(pin))
    }
  }

  steps
}

fn depths_of_either(a: [Step], b: [Step]) -> List<Int> {
  claim every depth in result { has_step_at(a, depth) or has_step_at(b, depth) }
  claim (every step in a { result.has(step.depth) }) and every step in b { result.has(step.depth) }
  claim every j in 0..result.size {
    every i in 0..j { result[i] < result[j] }
  }

  var depths = a.map(step => step.depth) + b.map(step => step.depth)
  depths.sort()
  depths.dedup()
  depths
}

fn combine(earliest: [Step], latest: [Step], depth: Int) -> BandStep {
  may = sets_at(earliest, depth)
  surely = sets_at(latest, depth)
  BandStep {
    depth,
    may_be_touching: may.touching,
    surely_touching: surely.touching,
    may_be_wiped: may.wiped,
    surely_wiped: surely.wiped,
  }
}

// The rest of this file defines the terms that claims use.

pub BandStep is AtDepth {
  fn step_depth(self) -> Int { @depth }
}

// The step's four sets have just the contacts that they should at its depth.
pub spec fn has_right_sets(pins: [Pin], unfitted: ContactSet, step: BandStep) -> Bool {
  every n in 0..max_contacts {
    step.may_be_touching.has(n)
        == (is_fitted(pins.size, unfitted, n) and earliest_touch(pins[n]) <= step.depth)
      and step.surely_touching.has(n)
        == (is_fitted(pins.size, unfitted, n) and latest_touch(pins[n]) <= step.depth)
      and step.may_be_wiped.has(n)
        == (is_fitted(pins.size, unfitted, n) and earliest_wiped(pins[n]) <= step.depth)
      and step.surely_wiped.has(n)
        == (is_fitted(pins.size, unfitted, n) and latest_wiped(pins[n]) <= step.depth)
  }
}

spec fn earliest_wiped(pin: Pin) -> Int { earliest_touch(pin) + pin.contact.wipe }

spec fn latest_wiped(pin: Pin) -> Int { latest_touch(pin) + pin.contact.wipe }

// Some fitted contact joins one of the four sets at this depth.
spec fn band_changes_at(pins: [Pin], unfitted: ContactSet, depth: Int) -> Bool {
  any n, pin in pins {
    not unfitted.has(n)
      and (earliest_touch(pin) == depth
        or latest_touch(pin) == depth
        or earliest_wiped(pin) == depth
        or latest_wiped(pin) == depth)
  }
}

// There's one step, with the right sets, for each depth at which something changes, and no other.
pub spec fn is_band(pins: [Pin], unfitted: ContactSet, steps: [BandStep]) -> Bool {
  goes_deeper(steps)
    and (every step in steps {
      has_right_sets(pins, unfitted, step) and band_changes_at(pins, unfitted, step.depth)
    })
    and every n, pin in pins {
      if not unfitted.has(n) {
        has_step_at(steps, earliest_touch(pin))
          and has_step_at(steps, latest_touch(pin))
          and has_step_at(steps, earliest_wiped(pin))
          and has_step_at(steps, latest_wiped(pin))
      }
    }
}

// Each wiped set is inside the touching set of its kind.
pub spec fn wiped_are_touching(step: BandStep) -> Bool {
  contains(step.may_be_touching, step.may_be_wiped)
    and contains(step.surely_touching, step.surely_wiped)
}

// Each of the deeper step's sets still has every contact that the shallower one's had.
pub spec fn band_loses_nothing(shallower: BandStep, deeper: BandStep) -> Bool {
  contains(deeper.may_be_touching, shallower.may_be_touching)
    and contains(deeper.surely_touching, shallower.surely_touching)
    and contains(deeper.may_be_wiped, shallower.may_be_wiped)
    and contains(deeper.surely_wiped, shallower.surely_wiped)
}

pub spec fn band_is_nested(steps: [BandStep]) -> Bool {
  every j in 0..steps.size {
    wiped_are_touching(steps[j]) and every i in 0..j { band_loses_nothing(steps[i], steps[j]) }
  }
}
