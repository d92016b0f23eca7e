// A kind of refusal has one sentence, whatever its cause. The first test spells each one out, so
// that other files needn't. The rest look at the drawing to see what's really wrong, and expect the
// sentence to have words for it.
import makeorder { ContactSet, Pin, sweep_pins }
import ./answers { bad_length, early_signal, not_a_ground, too_many_contacts }

test "each refusal says what's wrong" {
  expect "{early_signal(7, ground: 2, shortfall: 150)}"
    == "signal 7 touches 150 µm before ground 2 is wiped"
  expect "{too_many_contacts(130)}" == "the design has 130 contacts, and the most allowed is 128"
  expect "{bad_length(4)}"
    == "contact 4 may touch before depth 0, or has a negative or overflowing depth, wipe or tolerance"
  expect "{not_a_ground(4, ground: 9)}"
    == "signal 4 depends on 9, which is unfitted or isn't a ground"
}

fn length_mistakes(pin: Pin) -> List<Text> {
  (depth, wipe) = (pin.contact.touch_depth, pin.contact.wipe)
  if [depth, wipe, pin.early, pin.late].any(length => length < 0) { return ["negative"] }

  var mistakes = List<Text>()
  if pin.early > depth { mistakes.push("before depth 0") }
  if i128(depth) + pin.late + wipe > Int.max_value() { mistakes.push("overflowing") }
  mistakes
}

fn ground_mistakes(pins: [Pin], unfitted: ContactSet, ground: Int) -> List<Text> {
  var mistakes = List<Text>()
  if unfitted.has(ground) { mistakes.push("unfitted") }
  if pins.get(ground)?.contact.role is not some(:ground) { mistakes.push("isn't a ground") }
  mistakes
}

fn expect_to_be_told(pins: [Pin], unfitted: ContactSet, mistakes: [Text]) {
  _ = sweep_pins(pins, unfitted) catch refusal {
    expect not mistakes.is_empty()
    for mistake in mistakes { expect "{refusal}".contains(mistake) }
    return
  }

  expect mistakes.is_empty()
}

test "a bad length's sentence names what's really wrong" {
  lengths = [-1, 0, 10, 25, Int.max_value()]
  pin = Pin.ground(each(lengths), each(lengths), early: each(lengths), late: each(lengths))
  expect_to_be_told([pin], ContactSet {}, length_mistakes(pin))
}

test "a bad ground's sentence names what's really wrong" {
  ground = each(-1..=4)
  pins = [Pin.ground(0, 5), Pin.ground(0, 5), Pin.signal(9, 5, ground), Pin.signal(9, 5, ground: 1)]
  unfitted = each(ContactSet {}, ContactSet.of([0]), ContactSet.of([3]), ContactSet.of([0, 3, 4]))
  expect_to_be_told(pins, unfitted, ground_mistakes(pins, unfitted, ground))
}
