import makeorder { BandStep, Contact, ContactNumber, ContactSet, Pin, band, sweep_pins }
import u128
import ./answers { band_sets, describe_band }
import ./designs { any_small_design, deepest_ground, e14, every_part, largest, lopsided, pair }

test "the band has a step wherever one of its four sets changes, in either direction" {
  steps: List<Text> = [
    "175: [0], [], [], []",
    "225: [0], [0], [], []",
    "775: [0], [0], [0], []",
    "825: [0, 1], [0], [0], [0]",
    "875: [0, 1], [0, 1], [0], [0]",
    "1325: [0, 1], [0, 1], [0, 1], [0]",
    "1375: [0, 1], [0, 1], [0, 1], [0, 1]",
  ]

  expect band(pair(850)).insertion.map(describe_band) == steps
  expect band(pair(850)).withdrawal().map(describe_band) == steps.reversed()
}

test "the band can be read before, at, between and after its steps" {
  found = band(pair(850))
  expect describe_band(found.at(-1)) == "-1: [], [], [], []"
  expect describe_band(found.at(174)) == "174: [], [], [], []"
  expect describe_band(found.at(175)) == "175: [0], [], [], []"
  expect describe_band(found.at(824)) == "824: [0], [0], [0], []"
  expect describe_band(found.at(5000)) == "5000: [0, 1], [0, 1], [0, 1], [0, 1]"
}

test "a contact may be wiped before it's surely touching" {
  expect band(lopsided).insertion.map(describe_band) == [
    "0: [0], [], [], []",
    "20: [0], [], [0], []",
    "105: [0], [0], [0], []",
    "125: [0, 1], [0], [0, 1], [0]",
    "530: [0, 1], [0, 1], [0, 1], [0, 1]",
  ]
}

test "a band can be as long as an Int" {
  expect band(deepest_ground).insertion.map(step => step.depth)
    == [100, 120, 9_223_372_036_854_775_787, 9_223_372_036_854_775_807]
}

test "with no tolerances, both kinds of set are the stroke's" {
  pins = [Pin.ground(200, 600), Pin.signal(800, 500, ground: 0)]
  steps = band(pins).insertion
  expect steps.map(step => step.depth) == [200, 800, 1300]
  for i, drawn in sweep_pins(pins).insertion {
    expect band_sets(steps[i]) == [drawn.touching, drawn.touching, drawn.wiped, drawn.wiped]
  }
}

test "a design with no contacts has a band with no steps" {
  found = band([])
  expect found.insertion.is_empty() and found.withdrawal().is_empty()
  expect describe_band(found.at(7)) == "7: [], [], [], []"
}

test "the largest design has 512 steps" {
  steps = band(largest()).insertion
  expect steps.size == 512
  expect steps[0].depth == 9 * e14 and steps[511].depth == 1285 * e14
  expect band_sets(steps[511]).all(set => set.bits == u128.max_value)
}

fn contacts_where(size: Int, has: fn(Int) -> Bool) -> ContactSet {
  var set = ContactSet {}
  for n in 0..size {
    if has(n) { set = set.including(ContactNumber(n)) }
  }

  set
}

fn check_every_part(parts: [List<Contact>], depth: Int) -> BandStep {
  size = parts[0].size
  BandStep {
    depth,
    may_be_touching: contacts_where(size, n => parts.any(part => is_touching(part[n], depth))),
    surely_touching: contacts_where(size, n => parts.all(part => is_touching(part[n], depth))),
    may_be_wiped: contacts_where(size, n => parts.any(part => is_wiped(part[n], depth))),
    surely_wiped: contacts_where(size, n => parts.all(part => is_wiped(part[n], depth))),
  }
}

fn is_touching(contact: Contact, depth: Int) -> Bool { depth >= contact.touch_depth }

fn is_wiped(contact: Contact, depth: Int) -> Bool { depth >= contact.touch_depth + contact.wipe }

test "the band is what checking every part at every micrometre would give" (_run: u8) {
  pins = any_small_design()
  found = band(pins) catch refusal {
    expect sweep_pins(pins) fails cause and cause == refusal
    return
  }

  parts = every_part(pins)
  var expected = List<BandStep>(), before = check_every_part(parts, -2)
  for depth in -1..22 {
    here = check_every_part(parts, depth)
    expect found.at(depth) == here
    if band_sets(here) != band_sets(before) { expected.push(here) }
    before = here

    for n in here.may_be_touching.numbers() {
      if pins[n].contact.role is :signal(ground) { expect here.surely_wiped.has(ground) }
    }
  }

  expect found.insertion == expected
}
