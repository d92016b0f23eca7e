// Designs with tolerances that several test files use, and the slow way to check one, which is to
// make every part.
import makeorder { Contact, ContactNumber, ContactSet, Pin }
import sim

// With the signal at 800 there's no margin as drawn, and at 850 there's none in the worst part.
pub fn pair(signal_depth: Int) -> List<Pin> {
  [
    Pin.ground(200, 600, early: 25, late: 25),
    Pin.signal(signal_depth, 500, ground: 0, early: 25, late: 25),
  ]
}

pub const lopsided = [
  Pin.ground(100, 20, early: 100, late: 5),
  Pin.signal(130, 0, ground: 0, early: 5, late: 400),
]

pub const two_early_signals = [
  Pin.signal(790, 100, ground: 1),
  Pin.ground(200, 600, late: 30),
  Pin.signal(900, 100, ground: 1, early: 10),
  Pin.signal(150, 100, ground: 1, early: 20),
  Pin.ground(100, 100),
  Pin.signal(260, 100, ground: 4, late: 70),
]

// Its latest touch plus its wipe is the largest Int.
pub const deepest_ground = [Pin.ground(100, 20, late: 9_223_372_036_854_775_687)]

pub const e14 = 100_000_000_000_000

pub fn largest() -> List<Pin> {
  List.filled_by(128, n => {
    touch_depth = (n + 1) * 10 * e14
    if n == 0 {
      Pin.ground(touch_depth, 4 * e14, early: e14, late: e14)
    } else {
      Pin.signal(touch_depth, 4 * e14, ground: 0, early: e14, late: e14)
    }
  })
}

// Makes a design of up to four pins, whose only possible fault is an early signal. All of its parts
// are wiped by depth 20.
pub fn any_small_design() -> List<Pin> {
  size = 1 + Sim.below(4)
  grounds = List.filled_by(2, _ => Sim.below(size))
  var pins = List<Pin>()
  for number in 0..size {
    early = Sim.below(3)
    late = Sim.below(3)
    pins.push(
      if grounds.has(number) {
        Pin.ground(early + Sim.below(3), Sim.below(4), early, late)
      } else {
        Pin.signal(early + 3 + Sim.below(10), Sim.below(4), sim.one_of(grounds), early, late)
      }
    )
  }

  pins
}

// Chooses contacts to leave out, which may include a number that the design doesn't reach.
pub fn any_unfitted(pins: [Pin]) -> ContactSet {
  var unfitted = ContactSet {}
  for number in 0..=pins.size {
    if Sim.below(4) == 0 { unfitted = unfitted.including(ContactNumber(number)) }
  }

  unfitted
}

// Returns the first fitted signal whose ground is unfitted, and that ground.
pub fn stranded_signal(pins: [Pin], unfitted: ContactSet) -> (Int, Int)? {
  for signal, pin in pins {
    :signal(ground) = pin.contact.role else continue
    if unfitted.has(ground) and not unfitted.has(signal) { return (signal, ground) }
  }

  none
}

pub fn every_part(pins: [Pin]) -> List<List<Contact>> {
  var parts: List<List<Contact>> = [[]]
  for pin in pins {
    drawn = pin.contact.touch_depth
    var longer = List<List<Contact>>()
    for touch_depth in drawn - pin.early..=drawn + pin.late {
      for part in parts { longer.push(part + [Contact { ..pin.contact, touch_depth }]) }
    }

    parts = longer
  }

  parts
}

pub fn margin_in(part: [Contact], signal: Int, ground: Int) -> Int {
  part[signal].touch_depth - (part[ground].touch_depth + part[ground].wipe)
}

pub fn smallest_margin(parts: [List<Contact>], signal: Int, ground: Int) -> Int {
  parts.map(part => margin_in(part, signal, ground)).min() else panic("there's always a part")
}
