import makeorder {
  BandStep, ContactNumber, ContactSet, EarlySignal, NotAGround, Pin, Step, band, margins,
  sweep_pins,
}
import ./answers {
  accepted, bad_length, describe, describe_band, early_signal, not_a_ground, rows,
  too_many_contacts, verdict,
}
import ./designs { any_small_design, any_unfitted, stranded_signal }

const housing = [
  Pin.ground(200, 600),
  Pin.signal(800, 500, ground: 0),
  Pin.signal(900, 100, ground: 0),
  Pin.signal(900, 400, ground: 0),
]

// Signal 1 is early as it's drawn, and signal 2 only in some parts.
const tight = [
  Pin.ground(200, 600, early: 25, late: 25),
  Pin.signal(650, 500, ground: 0),
  Pin.signal(800, 500, ground: 0, early: 25, late: 25),
  Pin.signal(850, 500, ground: 0, early: 25, late: 25),
]

const with_spare = [Pin.ground(50, 5000), Pin.ground(200, 600), Pin.signal(800, 500, ground: 1)]

const faulty = [
  Pin.ground(100, 20),
  Pin.signal(-5, 20, ground: 0),
  Pin.signal(500, 20, ground: 9),
  Pin.signal(120, 30, ground: 0),
]

// Each signal has a ground of its own, which is listed after it. Signal 1 is early.
const two_grounds = [
  Pin.signal(900, 200, ground: 2, early: 20, late: 30),
  Pin.signal(400, 100, ground: 3),
  Pin.ground(100, 700, late: 40),
  Pin.ground(300, 300),
]

fn ladder(size: Int) -> List<Pin> {
  List.filled_by(size, n => {
    if n == 0 { Pin.ground(10, 5) } else { Pin.signal(10 * (n + 1), 5, ground: 0) }
  })
}

fn depths(pins: [Pin], unfitted: ContactSet) -> List<Int> {
  sweep_pins(pins, unfitted).insertion.map(step => step.depth)
}

test "an unfitted contact is in no set or row and makes no step, and the rest keep their numbers" {
  unfitted = ContactSet.of([2])
  steps: List<Text> = [
    "200: [0], []",
    "800: [0, 1], [0]",
    "900: [0, 1, 3], [0]",
    "1300: [0, 1, 3], [0, 1, 3]",
  ]

  stroke = sweep_pins(housing, unfitted)
  expect stroke.insertion.map(describe) == steps
  expect stroke.withdrawal().map(describe) == steps.reversed()
  expect describe(stroke.at(1000)) == "1000: [0, 1, 3], [0]"
  expect rows(housing, unfitted) == [(1, 0, 0, 0), (3, 0, 100, 100)]
}

test "an unfitted signal isn't early, and doesn't hide one that is" {
  expect verdict(tight, []) == early_signal(1, ground: 0, shortfall: 175)
  expect verdict(tight, [1]) == early_signal(2, ground: 0, shortfall: 50)
  expect rows(tight, ContactSet.of([1])) == [(2, 0, 0, -50), (3, 0, 50, 0)]
}

test "a design is accepted once its early signals are unfitted" {
  unfitted = ContactSet.of([1, 2])
  expect depths(tight, unfitted) == [200, 800, 850, 1350]
  expect rows(tight, unfitted) == [(3, 0, 50, 0)]

  steps: List<Text> = [
    "175: [0], [], [], []",
    "225: [0], [0], [], []",
    "775: [0], [0], [0], []",
    "825: [0, 3], [0], [0], [0]",
    "875: [0, 3], [0, 3], [0], [0]",
    "1325: [0, 3], [0, 3], [0, 3], [0]",
    "1375: [0, 3], [0, 3], [0, 3], [0, 3]",
  ]

  expect band(tight, unfitted).insertion.map(describe_band) == steps
  expect band(tight, unfitted).withdrawal().map(describe_band) == steps.reversed()
}

test "an unfitted ground neither starts the stroke nor ends it" {
  unfitted = ContactSet.of([0])
  stroke = sweep_pins(with_spare, unfitted)
  expect stroke.insertion.map(describe)
    == ["200: [1], []", "800: [1, 2], [1]", "1300: [1, 2], [1, 2]"]
  expect describe(stroke.at(50)) == "50: [], []"
  expect rows(with_spare, unfitted) == [(2, 1, 0, 0)]

  found = band(with_spare, unfitted)
  expect found.insertion.map(step => step.depth) == [200, 800, 1300]
  expect describe_band(found.insertion[2]) == "1300: [1, 2], [1, 2], [1, 2], [1, 2]"
  expect describe_band(found.at(50)) == "50: [], [], [], []"
}

test "an unfitted contact can't have a bad length or name a bad ground" {
  expect verdict(faulty, []) == bad_length(1)
  expect verdict(faulty, [1]) == not_a_ground(2, ground: 9)

  unfitted = ContactSet.of([1, 2])
  expect depths(faulty, unfitted) == [100, 120, 150]
  expect rows(faulty, unfitted) == [(3, 0, 0, 0)]
  expect band(faulty, unfitted).insertion.map(step => step.depth) == [100, 120, 150]
}

test "nothing is worked out from an unfitted contact's numbers" {
  (a, b) = (each(Int.min_value(), Int.max_value()), each(Int.min_value(), Int.max_value()))
  spare = each(Pin.ground(a, b, early: b, late: a), Pin.signal(a, a, ground: b, early: b, late: b))
  expect verdict([Pin.ground(200, 600), spare], [1]) == accepted
  expect depths([Pin.ground(200, 600), spare], ContactSet.of([1])) == [200, 800]
}

test "a fitted signal whose ground is unfitted is refused" {
  expect verdict(housing, [0]) == not_a_ground(1, ground: 0)
  expect verdict(housing, [0, 1, 2]) == not_a_ground(3, ground: 0)
  expect verdict([Pin.signal(0, 0, ground: 1), Pin.ground(Int.max_value(), 1)], [1])
    == not_a_ground(0, ground: 1)
}

test "a signal whose ground is unfitted is refused as one with any bad ground is" {
  ground = Pin.ground(200, 600)
  expect verdict([ground, Pin.signal(800, 500, ground: 0)], [0]) == not_a_ground(1, ground: 0)
  expect verdict([ground, Pin.signal(800, 500, ground: 9)], []) == not_a_ground(1, ground: 9)
}

test "an unfitted ground takes a bad ground's place in the order of faults" {
  expect verdict(faulty, [0]) == bad_length(1)
  expect verdict(faulty, [0, 1]) == not_a_ground(2, ground: 9)
  expect verdict(faulty + [Pin.signal(0, 0, ground: 9)], [0, 1, 2]) == not_a_ground(3, ground: 0)
  expect verdict(tight + [Pin.ground(0, 0), Pin.signal(0, 0, ground: 4)], [4])
    == not_a_ground(5, ground: 4)
}

test "an early signal's ground can be left out only along with that signal" {
  expect verdict(two_grounds, []) == early_signal(1, ground: 3, shortfall: 200)
  expect rows(two_grounds) == [(1, 3, -200, -200), (0, 2, 100, 40)]
  expect verdict(two_grounds, [3]) == not_a_ground(1, ground: 3)
  expect verdict(two_grounds, [1, 3]) == accepted

  unfitted = ContactSet.of([1, 3])
  expect rows(two_grounds, unfitted) == [(0, 2, 100, 40)]
  expect depths(two_grounds, unfitted) == [100, 800, 900, 1100]
  expect band(two_grounds, unfitted).insertion.map(step => step.depth)
    == [100, 140, 800, 840, 880, 930, 1080, 1130]
}

test "a variant's stroke and band can be read at any Int" {
  (lowest, highest) = (Int.min_value(), Int.max_value())
  stroke = sweep_pins(two_grounds, ContactSet.of([1, 3]))
  expect describe(stroke.at(lowest)) == "{lowest}: [], []"
  expect describe(stroke.at(highest)) == "{highest}: [0, 2], [0, 2]"

  found = band(two_grounds, ContactSet.of([1, 3]))
  expect describe_band(found.at(lowest)) == "{lowest}: [], [], [], []"
  expect describe_band(found.at(1129)) == "1129: [0, 2], [0, 2], [0, 2], [2]"
  expect describe_band(found.at(highest)) == "{highest}: [0, 2], [0, 2], [0, 2], [0, 2]"
}

test "with every contact unfitted, there's nothing to give" {
  unfitted = ContactSet.of([0, 1, 2, 3])
  expect depths(housing, unfitted).is_empty()
  expect rows(housing, unfitted).is_empty()
  expect band(housing, unfitted).insertion.is_empty()
}

test "a number that the design doesn't reach changes nothing" {
  unfitted = ContactSet.of([4, 127])
  expect depths(housing, unfitted) == [200, 800, 900, 1000, 1300]
  expect sweep_pins(housing, unfitted).insertion == sweep_pins(housing).insertion
  expect margins(housing, unfitted) == margins(housing)
  expect band(housing, unfitted).insertion == band(housing).insertion
}

test "contacts can be unfitted in both halves of the largest design" {
  unfitted = ContactSet.of([63, 64, 127])
  others = List.filled_by(128, n => n).filter(n => n != 63 and n != 64 and n != 127)

  steps = sweep_pins(ladder(128), unfitted).insertion
  expect steps.size == 250 and describe(steps[249]) == "1275: {others}, {others}"
  expect margins(ladder(128), unfitted).size == 124

  band_steps = band(ladder(128), unfitted).insertion
  expect band_steps.size == 250
  expect describe_band(band_steps[249]) == "1275: {others}, {others}, {others}, {others}"
}

test "unfitted contacts count towards the limit" {
  expect verdict(ladder(129), [63, 64, 127]) == too_many_contacts(129)
}

test "a variant's report is the whole design's, without the unfitted signals' rows" (_run: u8) {
  pins = any_small_design()
  unfitted = any_unfitted(pins)
  if stranded_signal(pins, unfitted) is some((signal, ground)) {
    expect margins(pins, unfitted) fails :not_a_ground(NotAGround { signal, ground })
    return
  }

  expect margins(pins, unfitted) == margins(pins).filter(row => not unfitted.has(row.signal))
}

// Gives the contacts of a set the numbers that they have in the pinout.
fn renumber(set: ContactSet, pinout: [ContactNumber]) -> ContactSet {
  ContactSet.of(set.numbers().map(n => pinout[n]))
}

// The model is what a designer did before: delete the pins, and keep track of the numbers by hand.
test "a variant is the design with its unfitted pins deleted, but for the numbers" (_run: u8) {
  pins = any_small_design()
  unfitted = any_unfitted(pins)
  if stranded_signal(pins, unfitted) is some((signal, ground)) {
    expect sweep_pins(pins, unfitted) fails :not_a_ground(NotAGround { signal, ground })
    expect band(pins, unfitted) fails :not_a_ground(NotAGround { signal, ground })
    return
  }

  pinout = List.filled_by(pins.size, n => ContactNumber(n)).filter(n => not unfitted.has(n))
  var retyped = pinout.map(n => pins[n])
  for edit pin in retyped {
    :signal(ground) = pin.contact.role else continue
    pin.contact.role = :signal(pinout.count(n => n < ground))
  }

  if verdict(retyped) is some(:early_signal(fault)) {
    early = EarlySignal { ..fault, signal: pinout[fault.signal], ground: pinout[fault.ground] }
    expect sweep_pins(pins, unfitted) fails :early_signal(found) and found == early
    expect band(pins, unfitted) fails :early_signal(found) and found == early
    return
  }

  expect sweep_pins(pins, unfitted).insertion == sweep_pins(retyped).insertion.map(step => Step {
    depth: step.depth,
    touching: renumber(step.touching, pinout),
    wiped: renumber(step.wiped, pinout),
  })

  expect band(pins, unfitted).insertion == band(retyped).insertion.map(step => BandStep {
    depth: step.depth,
    may_be_touching: renumber(step.may_be_touching, pinout),
    surely_touching: renumber(step.surely_touching, pinout),
    may_be_wiped: renumber(step.may_be_wiped, pinout),
    surely_wiped: renumber(step.surely_wiped, pinout),
  })
}
