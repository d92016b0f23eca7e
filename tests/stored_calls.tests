// A call that's kept in a variable with no type takes every parameter, even one with a default. So
// a new parameter stops such a program from building, and these keep each call that way to show it.
import makeorder { Contact, ContactSet, Margin, Pin }

const pins = [Pin.ground(200, 600), Pin.signal(800, 500, ground: 0)]

test "with the README's edit, a stored call takes just the pins" {
  report_of = makeorder.margins(_)
  stroke_of = makeorder.sweep_pins(_)
  band_of = makeorder.band(_)

  expect report_of(pins) == [Margin { signal: 1, ground: 0, drawn: 0, worst: 0 }]
  expect stroke_of(pins).insertion.map(step => step.depth) == [200, 800, 1300]
  expect band_of(pins).insertion.map(step => step.depth) == [200, 800, 1300]
}

test "a call that gives unfitted contacts needs no edit, whether or not it's stored" {
  report_of = makeorder.margins
  stroke_of = makeorder.sweep_pins
  band_of = makeorder.band
  unfitted = ContactSet.of([1])

  expect makeorder.margins(pins, unfitted).is_empty()
  expect report_of(pins, unfitted).is_empty()
  expect stroke_of(pins, unfitted).insertion.map(step => step.depth) == [200, 800]
  expect band_of(pins, unfitted).insertion.map(step => step.depth) == [200, 800]
}

test "the calls that make and sweep a design keep their parameters" {
  (ground_pin, signal_pin) = (Pin.ground, Pin.signal)
  expect [ground_pin(200, 600, 0, 0), signal_pin(800, 500, 0, 0, 0)] == pins

  (ground, signal, stroke_of) = (Contact.ground, Contact.signal, makeorder.sweep)
  expect stroke_of([ground(200, 600), signal(800, 500, 0)]).insertion.size == 3

  (set_of, checked_set_of) = (ContactSet.of, ContactSet.from_numbers)
  expect set_of([1]) == checked_set_of([1])
}
