import ./tests/answers { bad_length, early_signal, not_a_ground, too_many_contacts }

test "a signal may touch as its ground finishes wiping, and no sooner" {
  ground = Contact.ground(100, 400)
  expect find_refusal([ground, Contact.signal(501, 50, 0)]) is none
  expect find_refusal([ground, Contact.signal(500, 50, 0)]) is none
  expect find_refusal([ground, Contact.signal(499, 50, 0)])
    == early_signal(1, ground: 0, shortfall: 1)
  expect find_refusal([ground, Contact.signal(0, 50, 0)])
    == early_signal(1, ground: 0, shortfall: 500)
}

test "a signal waits only for its own ground, wherever that's listed" {
  grounds: List<Contact> = [Contact.ground(0, 100), Contact.ground(900, 100)]
  expect find_refusal(grounds + [Contact.signal(300, 0, 0)]) is none
  expect find_refusal([Contact.signal(300, 0, 2)] + grounds)
    == early_signal(0, ground: 2, shortfall: 700)
}

test "of several early signals, the lowest-numbered is reported" {
  contacts = [Contact.ground(0, 500), Contact.signal(490, 0, 0), Contact.signal(10, 0, 0)]
  expect find_refusal(contacts) == early_signal(1, ground: 0, shortfall: 10)
}

test "of several bad lengths, the lowest-numbered is reported" {
  contacts = [Contact.ground(0, 5), Contact.signal(5, -1, 0), Contact.ground(-9, 5)]
  expect find_refusal(contacts) == bad_length(1)
}

test "of several bad grounds, the lowest-numbered signal's is reported" {
  contacts = [Contact.ground(0, 5), Contact.signal(9, 0, 7), Contact.signal(5, 0, 1)]
  expect find_refusal(contacts) == not_a_ground(1, ground: 7)
}

test "the kind of fault counts for more than the contact's number" {
  var contacts: List<Contact> = [Contact.ground(0, 500), Contact.signal(490, 0, 0)]
  expect find_refusal(contacts) == early_signal(1, ground: 0, shortfall: 10)

  contacts.push(Contact.signal(600, 0, 1))
  expect find_refusal(contacts) == not_a_ground(2, ground: 1)

  contacts.push(Contact.ground(0, -1))
  expect find_refusal(contacts) == bad_length(3)

  contacts.grow_to(129, Contact.ground(0, 1))
  expect find_refusal(contacts) == too_many_contacts(129)
}

test "a design has up to 128 contacts" {
  expect find_refusal(List.filled(each(0, 1, 128), Contact.ground(0, 1))) is none
  expect find_refusal(List.filled(129, Contact.ground(0, 1))) == too_many_contacts(129)
}

test "a negative or overflowing length is refused before anything is worked out from it" {
  (touch_depth, wipe) = each((-1, 5), (5, -1), (Int.max_value(), 1), (Int.min_value(), -1))
  expect find_refusal([Contact.signal(0, 0, 1), Contact.ground(touch_depth, wipe)]) == bad_length(1)
}

test "a shortfall can be as large as an Int" {
  contacts = [Contact.ground(1, Int.max_value() - 1), Contact.signal(0, 0, 0)]
  expect find_refusal(contacts) == early_signal(1, ground: 0, shortfall: Int.max_value())
}

test "a signal can't depend on a signal, itself or a missing contact" {
  ground = each(1, 2, 3, -1, 127, 128, 256, Int.min_value(), Int.max_value())
  contacts = [Contact.ground(0, 10), Contact.signal(0, 0, 0), Contact.signal(50, 0, ground)]
  expect find_refusal(contacts) == not_a_ground(2, ground)
}

test "in a full design, 127 is the last number that a ground can have" {
  grounds = List.filled(127, Contact.ground(0, 10))
  expect find_refusal([Contact.signal(10, 0, 127)] + grounds) is none
  expect find_refusal([Contact.signal(10, 0, 128)] + grounds) == not_a_ground(0, ground: 128)
}
