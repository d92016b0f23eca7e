// The sweep that jumps from one change to the next, so its time doesn't depend on the stroke's
// length.

import ./design { Contact }
import ./sets { ContactSet, no_contacts }
import ./steps { Step }

// Contacts that begin to touch, and contacts that finish wiping, at one depth.
type Change { depth: Int, touching: ContactSet = no_contacts, wiped: ContactSet = no_contacts }

const hash_bits = 6

// For each hash of a depth, the position of the latest change that has it. This is only a guess.
type Recent = [u8; 1 << hash_bits]

pub fn find_steps(contacts: [Contact]) -> List<Step> {
  var changes = list_changes(contacts)
  changes.sort_by_int(change => change.depth)

  var steps = List<Step>(), touching = no_contacts, wiped = no_contacts
  steps.reserve(changes.size)
  for at, change in changes {
    touching = touching.union(change.touching)
    wiped = wiped.union(change.wiped)
    if at + 1 == changes.size or changes[at + 1].depth != change.depth {
      steps.push(Step { depth: change.depth, touching, wiped })
    }
  }

  steps
}

// Most connectors have only a few lengths of pin, so contacts that share a depth are put in one
// change, which leaves little to sort. A depth can still come up twice, if its hash collides.
fn list_changes(contacts: [Contact]) -> List<Change> {
  var changes = List<Change>(), recent: Recent = [0; 1 << hash_bits]
  for number, contact in contacts {
    touch = find_or_add(edit changes, edit recent, contact.touch_depth)
    changes[touch].touching = changes[touch].touching.including(number)

    wipe = find_or_add(edit changes, edit recent, contact.wiped_depth())
    changes[wipe].wiped = changes[wipe].wiped.including(number)
  }

  changes
}

// Returns the position of a change at this depth.
inline fn find_or_add(edit changes: List<Change>, edit recent: Recent, depth: Int) -> Size {
  slot = hash(depth)
  guess = recent[slot]
  if guess < changes.size and changes[guess].depth == depth { return guess }

  recent[slot] = u8(changes.size)  // There are at most two changes for each contact.
  changes.push(Change { depth })
  changes.size - 1
}

// Fibonacci hashing, which spreads out evenly spaced depths.
fn hash(depth: Int) -> Int {
  Int((u64.wrap(depth) *% 0x9e37_79b9_7f4a_7c15) >> (64 - hash_bits))
}
