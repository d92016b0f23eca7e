// Puts the package's answers in short forms that a test can spell out.
import makeorder {
  BadLength, BandStep, ContactNumber, ContactSet, EarlySignal, NotAGround, Pin, Refusal, Step,
  TooManyContacts, band, margins, sweep_pins,
}

// A step is its depth, its touching set and its wiped set.
pub fn describe(step: Step) -> Text { "{step.depth}: {step.touching}, {step.wiped}" }

pub fn band_sets(step: BandStep) -> List<ContactSet> {
  [step.may_be_touching, step.surely_touching, step.may_be_wiped, step.surely_wiped]
}

pub fn describe_band(step: BandStep) -> Text {
  "{step.depth}: {band_sets(step).map(set => "{set}").join(", ")}"
}

// Each row is its signal, its ground, its margin as drawn and its worst one.
pub fn rows(pins: [Pin], unfitted: ContactSet = ContactSet {}) -> List<(Int, Int, Int, Int)> {
  margins(pins, unfitted).map(row => (row.signal, row.ground, row.drawn, row.worst))
}

// Returns the refusal that a call fails with, or none if it succeeds.
pub fn refusal_of<T>(call: fn() -> T fails Refusal) -> Refusal? {
  _ = call() catch refusal { return refusal }
  none
}

pub const accepted: Refusal? = none

// Returns the sweep's refusal, and expects the band and the report to agree with it.
pub fn verdict(pins: [Pin], unfitted: [ContactNumber] = []) -> Refusal? {
  set = ContactSet.of(unfitted)
  refusal = refusal_of(() => sweep_pins(pins, set))
  expect refusal_of(() => band(pins, set)) == refusal
  expect refusal_of(() => margins(pins, set))
    == if refusal is some(:early_signal(_)) { none } else { refusal }
  refusal
}

pub fn too_many_contacts(count: Int) -> Refusal { :too_many_contacts(TooManyContacts { count }) }

pub fn bad_length(contact: Int) -> Refusal { :bad_length(BadLength { contact }) }

pub fn not_a_ground(signal: Int, ground: Int) -> Refusal {
  :not_a_ground(NotAGround { signal, ground })
}

pub fn early_signal(signal: Int, ground: Int, shortfall: Int) -> Refusal {
  :early_signal(EarlySignal { signal, ground, shortfall })
}
