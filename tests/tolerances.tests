import makeorder { Contact, Pin, band, sweep, sweep_pins }
import ./answers {
  accepted, bad_length, describe, early_signal, not_a_ground, rows, too_many_contacts, verdict,
}
import ./designs {
  any_small_design, deepest_ground, every_part, lopsided, pair, smallest_margin, two_early_signals,
}

test "a signal that's early in some part is refused, though it isn't as drawn" {
  expect verdict(pair(800)) == early_signal(1, ground: 0, shortfall: 50)
  expect verdict(pair(849)) == early_signal(1, ground: 0, shortfall: 1)
}

test "a worst margin of 0 is accepted, and the stroke is the drawn one" {
  expect sweep_pins(pair(850)).insertion.map(step => step.depth) == [200, 800, 850, 1350]
  expect verdict(lopsided) == accepted
}

test "a ground with no wipe may touch together with its signal, unless it may be late" {
  signal = Pin.signal(200, 300, ground: 0)
  together = [Pin.ground(200, 0), signal]
  expect verdict(together) == accepted
  expect rows(together) == [(1, 0, 0, 0)]
  expect sweep_pins(together).insertion.map(describe) == ["200: [0, 1], [0]", "500: [0, 1], [0, 1]"]

  late = [Pin.ground(200, 0, late: 1), signal]
  expect verdict(late) == early_signal(1, ground: 0, shortfall: 1)
  expect rows(late) == [(1, 0, 0, -1)]
}

test "the lowest-numbered early signal is named, and not the earliest" {
  expect verdict(two_early_signals) == early_signal(0, ground: 1, shortfall: 40)
}

test "a tolerance can't be negative, reach below 0 or overflow" {
  (early, late) = each(
    (101, 0),
    (-1, 0),
    (0, -1),
    (0, 9_223_372_036_854_775_688),
    (Int.min_value(), 0),
    (Int.max_value(), 0),
    (0, Int.min_value()),
    (0, Int.max_value()),
  )
  expect verdict([Pin.ground(100, 20, early, late)]) == bad_length(0)
  expect verdict([Pin.ground(0, 0), Pin.signal(100, 20, 0, early, late)]) == bad_length(1)
}

test "a contact that may touch before depth 0 is refused as any bad length is" {
  expect verdict([Pin.ground(10, 600, early: 25)]) == bad_length(0)
  expect sweep([Contact.ground(10, -1)]) fails refusal and refusal == bad_length(0)

  just_deep_enough = [Pin.ground(25, 600, early: 25)]
  expect verdict(just_deep_enough) == accepted
  expect band(just_deep_enough).insertion.map(step => step.depth) == [0, 25, 600, 625]
}

test "a tolerance can reach the largest Int, and so can a shortfall" {
  expect verdict(deepest_ground) == accepted
  expect verdict([deepest_ground[0], Pin.signal(7, 0, ground: 0, early: 7)])
    == early_signal(1, ground: 0, shortfall: Int.max_value())
}

test "a bad tolerance comes before a bad ground" {
  signal = Pin.signal(500, 100, ground: 7)
  expect verdict([signal, Pin.ground(10, 100, early: 11)]) == bad_length(1)
  expect verdict([signal, Pin.ground(10, 100, early: 10)]) == not_a_ground(0, ground: 7)
}

test "of a bad tolerance and a bad wipe, the lowest-numbered is reported" {
  expect verdict([Pin.ground(0, 5, late: -1), Pin.ground(0, -5)]) == bad_length(0)
  expect verdict([Pin.ground(0, -5), Pin.ground(0, 5, late: -1)]) == bad_length(0)
}

test "a bad ground comes before an early signal, and too many contacts before everything" {
  expect verdict(pair(800) + [Pin.signal(2000, 0, ground: 1)]) == not_a_ground(2, ground: 1)
  expect verdict(List.filled(129, Pin.ground(0, 0, early: 1))) == too_many_contacts(129)
}

test "with no tolerances, pins are swept as their contacts are" (contacts: List<Contact>) {
  pins = contacts.map(contact => Pin { contact })
  stroke = sweep(contacts) catch refusal {
    expect verdict(pins) == refusal
    return
  }

  expect sweep_pins(pins).insertion == stroke.insertion
}

test "a design is refused as checking every part would refuse it" (_run: u8) {
  pins = any_small_design()
  parts = every_part(pins)
  for signal, pin in pins {
    :signal(ground) = pin.contact.role else continue
    shortfall = -smallest_margin(parts, signal, ground)
    if shortfall > 0 {
      expect verdict(pins) == early_signal(signal, ground, shortfall)
      return
    }
  }

  expect sweep_pins(pins).insertion == sweep(pins.map(pin => pin.contact)).insertion
}
