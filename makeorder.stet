// Works out which of a hot-plug connector's contacts are mated at each depth of insertion, and
// refuses a design in which a signal touches before its ground is wiped. Lengths are in
// micrometres.

pub module

must not panic
must terminate

import ./bands { band_is_nested, band_sets_at, is_band }
import ./design
import ./fast
import ./pins { find_pin_refusal }
import ./report
import ./sets { no_contacts }
import ./steps { are_nested, goes_deeper, is_sweep, sets_at }
import ./terms { is_first_fault, is_sound, is_well_formed }

pub const max_contacts = sets.max_contacts

pub type Contact = design.Contact
pub type Pin = pins.Pin
pub type Role = design.Role
pub type ContactNumber = sets.ContactNumber
pub type ContactSet = sets.ContactSet
pub type Step = steps.Step
pub type BandStep = bands.BandStep
pub type Margin = report.Margin

pub type Refusal = design.Refusal
pub type TooManyContacts = design.TooManyContacts
pub type BadLength = design.BadLength
pub type NotAGround = design.NotAGround
pub type EarlySignal = design.EarlySignal

pub type BadContactNumber = sets.BadContactNumber

// The stroke of a design that was accepted. It has a step for each depth at which either set
// changes, shallowest first.
pub type Stroke { pub readonly insertion: List<Step> }
  claim goes_deeper(@insertion) and are_nested(@insertion)

// Sweeps a design's stroke. A contact's number is its position in the list.
pub fn sweep(contacts: [Contact]) -> Stroke fails Refusal {
  claim succeeds == is_sound(contacts, no_contacts)
  claim if fails refusal { is_first_fault(contacts, no_contacts, refusal) }
  claim if succeeds { is_sweep(contacts, no_contacts, result.insertion) }

  if design.find_refusal(contacts) is some(refusal) { fail refusal }
  Stroke { insertion: fast.find_steps(contacts, no_contacts) }
}

// Sweeps a design that has tolerances. It's refused if any part has an early signal, and otherwise
// the stroke is the one that's drawn. Unfitted contacts are left out, and the rest keep their
// numbers.
pub fn sweep_pins(pins: [Pin], unfitted: ContactSet = no_contacts) -> Stroke fails Refusal {
  claim succeeds == is_sound(pins, unfitted)
  claim if fails refusal { is_first_fault(pins, unfitted, refusal) }
  claim if succeeds {
    is_sweep(pins.map(pin => pin.contact), unfitted, result.insertion)
  }

  if find_pin_refusal(pins, unfitted) is some(refusal) { fail refusal }
  Stroke { insertion: fast.find_steps(pins.map(pin => pin.contact), unfitted) }
}

// Returns the same steps, deepest first. Each gives the sets at its depth, which is the last one
// at which they hold as the plug is pulled out.
pub fn Stroke.withdrawal(self) -> List<Step> {
  claim result.size == @insertion.size
  claim every i, step in result { step == @insertion[result.size - 1 - i] }

  @insertion.reversed()
}

// Returns the sets at any depth, whether or not they change there.
pub fn Stroke.at(self, depth: Int) -> Step { sets_at(@insertion, depth) }

// Returns a row for each fitted signal, from the smallest worst margin up, with ties by signal
// number. Early signals aren't refused here, so that they can all be mended in one pass.
pub fn margins(pins: [Pin], unfitted: ContactSet = no_contacts) -> List<Margin> fails Refusal {
  claim succeeds == is_well_formed(pins, unfitted)
  claim if fails refusal { is_first_fault(pins, unfitted, refusal) }
  claim if succeeds { report.is_report(pins, unfitted, result) }

  if find_pin_refusal(pins, unfitted) is some(refusal) and refusal is not :early_signal(_) {
    fail refusal
  }

  report.list_margins(pins, unfitted)
}

// The tolerance band of a design that was accepted. It has a step for each depth at which any of
// the four sets changes, shallowest first, so the last is how deep the plug must be able to go.
pub type Band { pub readonly insertion: List<BandStep> }
  claim goes_deeper(@insertion) and band_is_nested(@insertion)

// Works out a design's band. It's refused just when, and as, `sweep_pins` is.
pub fn band(pins: [Pin], unfitted: ContactSet = no_contacts) -> Band fails Refusal {
  claim succeeds == is_sound(pins, unfitted)
  claim if fails refusal { is_first_fault(pins, unfitted, refusal) }
  claim if succeeds { is_band(pins, unfitted, result.insertion) }

  if find_pin_refusal(pins, unfitted) is some(refusal) { fail refusal }
  Band { insertion: bands.find_band_steps(pins, unfitted) }
}

// Returns the same steps, deepest first. They're read as a Stroke's are.
pub fn Band.withdrawal(self) -> List<BandStep> {
  claim result.size == @insertion.size
  claim every i, step in result { step == @insertion[result.size - 1 - i] }

  @insertion.reversed()
}

// Returns the four sets at any depth, whether or not they change there.
pub fn Band.at(self, depth: Int) -> BandStep { band_sets_at(@insertion, depth) }
