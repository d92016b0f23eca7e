import makeorder { Contact, EarlySignal, Pin, Refusal, band, margins, sweep, sweep_pins }
import ./designs {
  any_small_design, deepest_ground, every_part, lopsided, pair, smallest_margin, two_early_signals,
}

fn sweep_refusal(pins: [Pin]) -> Refusal? {
  _ = sweep_pins(pins) catch refusal { return refusal }
  none
}

fn report_refusal(pins: [Pin]) -> Refusal? {
  _ = margins(pins) catch refusal { return refusal }
  none
}

fn band_refusal(pins: [Pin]) -> Refusal? {
  _ = band(pins) catch refusal { return refusal }
  none
}

// Returns the sweep's answer, and expects the other calls to agree with it.
fn verdict(pins: [Pin]) -> Text {
  refusal = sweep_refusal(pins)
  expect band_refusal(pins) == refusal
  expect report_refusal(pins) == if refusal is some(:early_signal(_)) { none } else { refusal }
  if refusal is some(fault) { "{fault}" } else { "accepted" }
}

fn bad_length(contact: Int) -> Text {
  "contact {contact} may touch before depth 0, or has a negative or overflowing depth, wipe or tolerance"
}

test "a signal that's early in some part is refused, though it isn't as drawn" {
  expect verdict(pair(800)) == "signal 1 touches 50 µm before ground 0 is wiped"
  expect verdict(pair(849)) == "signal 1 touches 1 µm before ground 0 is wiped"
}

test "a worst margin of 0 is accepted, and the stroke is the drawn one" {
  expect sweep_pins(pair(850)).insertion.map(step => step.depth) == [200, 800, 850, 1350]
  expect verdict(lopsided) == "accepted"
}

test "the lowest-numbered early signal is named, and not the earliest" {
  expect verdict(two_early_signals) == "signal 0 touches 40 µm before ground 1 is wiped"
}

test "a tolerance can't be negative, reach below 0 or overflow" {
  (early, late) = each(
    (101, 0),
    (-1, 0),
    (0, -1),
    (0, 9_223_372_036_854_775_688),
    (Int.min_value(), 0),
    (Int.max_value(), 0),
    (0, Int.min_value()),
    (0, Int.max_value()),
  )
  expect verdict([Pin.ground(100, 20, early, late)]) == bad_length(0)
  expect verdict([Pin.ground(0, 0), Pin.signal(100, 20, 0, early, late)]) == bad_length(1)
}

test "a contact that may touch before depth 0 is told so, in the sentence for any bad length" {
  sentence =
    "contact 0 may touch before depth 0, or has a negative or overflowing depth, wipe or tolerance"
  expect verdict([Pin.ground(10, 600, early: 25)]) == sentence
  expect sweep([Contact.ground(10, -1)]) fails refusal and "{refusal}" == sentence

  just_deep_enough = [Pin.ground(25, 600, early: 25)]
  expect verdict(just_deep_enough) == "accepted"
  expect band(just_deep_enough).insertion.map(step => step.depth) == [0, 25, 600, 625]
}

test "a tolerance can reach the largest Int, and so can a shortfall" {
  expect verdict(deepest_ground) == "accepted"
  expect verdict([deepest_ground[0], Pin.signal(7, 0, ground: 0, early: 7)])
    == "signal 1 touches {Int.max_value()} µm before ground 0 is wiped"
}

test "a bad tolerance comes before a bad ground" {
  signal = Pin.signal(500, 100, ground: 7)
  expect verdict([signal, Pin.ground(10, 100, early: 11)]) == bad_length(1)
  expect verdict([signal, Pin.ground(10, 100, early: 10)])
    == "signal 0 depends on 7, which is unfitted or isn't a ground"
}

test "of a bad tolerance and a bad wipe, the lowest-numbered is reported" {
  expect verdict([Pin.ground(0, 5, late: -1), Pin.ground(0, -5)]) == bad_length(0)
  expect verdict([Pin.ground(0, -5), Pin.ground(0, 5, late: -1)]) == bad_length(0)
}

test "a bad ground comes before an early signal, and too many contacts before everything" {
  expect verdict(pair(800) + [Pin.signal(2000, 0, ground: 1)])
    == "signal 2 depends on 1, which is unfitted or isn't a ground"
  expect verdict(List.filled(129, Pin.ground(0, 0, early: 1)))
    == "the design has 129 contacts, and the most allowed is 128"
}

test "with no tolerances, pins are swept as their contacts are" (contacts: List<Contact>) {
  pins = contacts.map(contact => Pin { contact })
  stroke = sweep(contacts) catch refusal {
    expect sweep_refusal(pins) == refusal
    return
  }

  expect sweep_pins(pins).insertion == stroke.insertion
}

test "a design is refused as checking every part would refuse it" (_run: u8) {
  pins = any_small_design()
  parts = every_part(pins)
  for signal, pin in pins {
    :signal(ground) = pin.contact.role else continue
    shortfall = -smallest_margin(parts, signal, ground)
    if shortfall > 0 {
      expect sweep_refusal(pins) == :early_signal(EarlySignal { signal, ground, shortfall })
      return
    }
  }

  expect sweep_pins(pins).insertion == sweep(pins.map(pin => pin.contact)).insertion
}
