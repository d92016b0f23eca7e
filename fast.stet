// The sweep that jumps from one change to the next, so its time doesn't depend on the stroke's
// length.

import ./design { Contact }
import ./plain
import ./sets { ContactSet, max_contacts, no_contacts }
import ./steps { Step, changes_at, goes_deeper, has_step_at, is_right, is_sweep, only_one_is_right }
import ./terms { is_fitted, is_well_formed }

// Contacts that begin to touch, and contacts that finish wiping, at one depth.
type Change { depth: Int, touching: ContactSet = no_contacts, wiped: ContactSet = no_contacts }

const hash_bits = 6

// For each hash of a depth, the position of the latest change that has it. This is only a guess.
type Recent = [u8; 1 << hash_bits]

// Each `require` in this file is spelled out for speed. design.find_refusal says why.
pub fn find_steps(contacts: [Contact], unfitted: ContactSet) -> List<Step> {
  require contacts.size <= max_contacts
  require every n, contact in contacts { unfitted.has(n) or contact.has_valid_lengths() }
  proved require is_well_formed(contacts, unfitted)
  claim is_sweep(contacts, unfitted, result)
  claim same as plain.find_steps

  changes = sorted_changes(contacts, unfitted)

  var steps = List<Step>(), touching = no_contacts, wiped = no_contacts
  steps.reserve(changes.size)
  spec var checked = 0  // The plain sweep has these same steps after this many micrometres.
  for at, change in changes {
    // These follow the plain sweep's run.
    invariant checked >= 0 and steps == plain.find_steps.after(checked).steps
    invariant at == changes.size or checked <= changes[at].depth
    invariant every k in 0..at {
      changes[k].depth < checked or at < changes.size and changes[k].depth == changes[at].depth
    }

    // These say that the steps are right, and that only the current depth may still lack one.
    invariant is_union(changes, at, touching, wiped)
    invariant goes_deeper(steps)
    invariant every step in steps {
      is_right(contacts, unfitted, step) and changes_at(contacts, unfitted, step.depth)
    }

    invariant at == changes.size or every step in steps { step.depth < changes[at].depth }
    invariant every k in 0..at {
      has_step_at(steps, changes[k].depth)
        or at < changes.size and changes[k].depth == changes[at].depth
    }

    touching = touching.union(change.touching)
    wiped = wiped.union(change.wiped)
    if at + 1 == changes.size or changes[at + 1].depth != change.depth {
      step = Step { depth: change.depth, touching, wiped }
      proof union_is_right(contacts, unfitted, changes, at + 1, step)
      proof only_one_is_right(
        contacts,
        unfitted,
        step,
        plain.step_at(contacts, unfitted, step.depth),
      )

      // The plain sweep finds nothing in the micrometres that this one jumps over.
      prove every depth in checked..step.depth { not changes_at(contacts, unfitted, depth) }
      prove every depth in checked..step.depth + 1 { plain.find_steps.after(depth).steps == steps }

      steps.push(step)
      spec checked = step.depth + 1
    }
  }

  prove every depth in checked..plain.find_steps.passes() {
    not changes_at(contacts, unfitted, depth)
  }

  prove every depth in checked..plain.find_steps.passes() + 1 {
    plain.find_steps.after(depth).steps == steps
  }

  steps
}

fn sorted_changes(contacts: [Contact], unfitted: ContactSet) -> List<Change> {
  require contacts.size <= max_contacts
  require every n, contact in contacts { unfitted.has(n) or contact.has_valid_lengths() }
  proved require is_well_formed(contacts, unfitted)
  claim are_changes_of(contacts, unfitted, contacts.size, result) and is_in_order(result)

  var changes = list_changes(contacts, unfitted)
  changes.sort_by_int(change => change.depth)
  changes
}

// Most connectors have only a few lengths of pin, so contacts that share a depth are put in one
// change, which leaves little to sort. A depth can still come up twice, if its hash collides.
fn list_changes(contacts: [Contact], unfitted: ContactSet) -> List<Change> {
  require contacts.size <= max_contacts
  require every n, contact in contacts { unfitted.has(n) or contact.has_valid_lengths() }
  proved require is_well_formed(contacts, unfitted)
  claim are_changes_of(contacts, unfitted, contacts.size, result)

  var changes = List<Change>(), recent: Recent = [0; 1 << hash_bits]
  for number, contact in contacts {
    invariant changes.size <= 2 * number
    invariant are_changes_of(contacts, unfitted, number, changes)

    if unfitted.has(number) { continue }

    touch_index = find_or_add(edit changes, edit recent, contact.touch_depth)
    changes[touch_index].touching = changes[touch_index].touching.including(number)

    wiped_index = find_or_add(edit changes, edit recent, contact.wiped_depth())
    changes[wiped_index].wiped = changes[wiped_index].wiped.including(number)
  }

  changes
}

// Returns the position of a change at this depth.
inline fn find_or_add(edit changes: List<Change>, edit recent: Recent, depth: Int) -> Size {
  require changes.size < 2 * max_contacts
  claim result < changes.size and changes[result].depth == depth
  claim changes == old changes or changes == old changes + [Change { depth }]

  slot = hash(depth)
  guess = recent[slot]
  if guess < changes.size and changes[guess].depth == depth { return guess }

  recent[slot] = u8(changes.size)
  changes.push(Change { depth })
  changes.size - 1
}

// Fibonacci hashing, which spreads out evenly spaced depths.
fn hash(depth: Int) -> Int {
  Int((u64.wrap(depth) *% 0x9e37_79b9_7f4a_7c15) >> (64 - hash_bits))
}

// The rest of this file is for the proofs.

// Everything in this change really happens at its depth.
spec fn is_genuine(contacts: [Contact], unfitted: ContactSet, change: Change) -> Bool {
  changes_at(contacts, unfitted, change.depth) and every n in 0..max_contacts {
    (if change.touching.has(n) {
      is_fitted(contacts.size, unfitted, n) and contacts[n].touch_depth == change.depth
    })
      and (if change.wiped.has(n) {
        is_fitted(contacts.size, unfitted, n)
          and contacts[n].touch_depth + contacts[n].wipe == change.depth
      })
  }
}

// The changes are all genuine, and leave out no fitted one of the first `count` contacts.
spec fn are_changes_of(
  contacts: [Contact],
  unfitted: ContactSet,
  count: Int,
  changes: [Change],
) -> Bool {
  (every change in changes { is_genuine(contacts, unfitted, change) })
    and (every n in 0..min(count, max_contacts) {
      unfitted.has(n) or any change in changes { change.touching.has(n) }
    })
    and (every n in 0..min(count, max_contacts) {
      unfitted.has(n) or any change in changes { change.wiped.has(n) }
    })
}

spec fn is_in_order(changes: [Change]) -> Bool {
  every j in 0..changes.size {
    every i in 0..j { changes[i].depth <= changes[j].depth }
  }
}

// The two sets are those of the first `count` changes, put together.
spec fn is_union(changes: [Change], count: Int, touching: ContactSet, wiped: ContactSet) -> Bool {
  0 <= count <= changes.size
    and (every n in 0..max_contacts {
      touching.has(n) == any k in 0..count { changes[k].touching.has(n) }
    })
    and (every n in 0..max_contacts {
      wiped.has(n) == any k in 0..count { changes[k].wiped.has(n) }
    })
}

// Putting together all the changes down to a depth gives the right sets for that depth.
proof fn union_is_right(
  contacts: [Contact],
  unfitted: ContactSet,
  changes: [Change],
  count: Int,
  step: Step,
) {
  require are_changes_of(contacts, unfitted, contacts.size, changes)
  require is_union(changes, count, step.touching, step.wiped)
  require every k in 0..changes.size { (k < count) == (changes[k].depth <= step.depth) }
  claim is_right(contacts, unfitted, step)
}
