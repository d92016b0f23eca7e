// Uses the package as another program would, so these see only its public names.
import makeorder {
  BadLength, Contact, ContactNumber, ContactSet, EarlySignal, NotAGround, Refusal, Role,
  TooManyContacts, sweep,
}
import u128 { U128 }
import ./answers { describe }

test "the README's example gives what it says" {
  ground = Contact.ground(touch_depth: 200, wipe: 600)
  stroke = sweep([ground, Contact.signal(touch_depth: 800, wipe: 500, ground: 0)])
  expect stroke.insertion.map(describe)
    == ["200: [0], []", "800: [0, 1], [0]", "1300: [0, 1], [0, 1]"]

  refusal: Refusal = :early_signal(EarlySignal { signal: 1, ground: 0, shortfall: 150 })
  expect sweep([ground, Contact.signal(touch_depth: 650, wipe: 500, ground: 0)]) fails refusal
}

test "a caller can name every other refusal" {
  expect sweep([Contact.ground(-1, 0)]) fails :bad_length(BadLength { contact: 0 })
  expect sweep([Contact { touch_depth: 0, wipe: 0, role: Role.signal(128) }]) fails :not_a_ground(
    NotAGround { signal: 0, ground: 128 }
  )
  expect sweep(
    List.filled(makeorder.max_contacts + 1, Contact.ground(0, 0))
  ) fails :too_many_contacts(TooManyContacts { count: 129 })
}

test "a contact has just its three fields, so a caller's patterns and printing don't change" {
  contact = Contact.signal(800, 500, 0)
  Contact { touch_depth, wipe, role } = contact
  expect (touch_depth, wipe, role) == (800, 500, Role.signal(0))
  expect "{contact}" == "Contact \{ touch_depth: 800, wipe: 500, role: signal(0) }"
}

test "a contact's number is from 0 to 127" {
  expect ContactNumber.of(each(0, 127)) is not none
  expect ContactNumber.of(each(-1, 128)) is none
}

test "in the largest design, each signal comes and goes in its own turn" {
  var contacts = List.filled_by(makeorder.max_contacts - 1, n => Contact.signal(10 + n, 0, 127))
  contacts.push(Contact.ground(0, 10))
  stroke = sweep(contacts)

  expect stroke.at(9).touching == ContactSet { bits: U128 { high: 0x8000_0000_0000_0000 } }
  expect stroke.at(Int.max_value()).wiped.bits == u128.max_value

  steps = stroke.withdrawal()
  expect steps.size == 128
  for turn in 0..127 {
    expect steps[turn].touching.difference(steps[turn + 1].touching).numbers() == [126 - turn]
  }

  expect steps[127].touching.union(steps[127].wiped) == ContactSet {}.including(127)
}
