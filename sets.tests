test "contact n is bit n, in both halves of the mask" {
  expect ContactSet.of([0, 63]).bits == U128 { low: 0x8000_0000_0000_0001 }
  expect ContactSet.of([64, 127]).bits == U128 { high: 0x8000_0000_0000_0001 }
}

test "each contact's bit is worth twice the one before" {
  var worth = U128 { low: 1 }
  for number in 0..max_contacts {
    expect no_contacts.including(number).bits == worth
    worth = worth.wrapping_add(worth)
  }
}

test "the numbers of any mask add back up to it" (bits: U128) {
  numbers = ContactSet { bits }.numbers()
  expect numbers.is_sorted() and numbers.size == bits.count_ones()

  var total = u128.zero
  for number in numbers { total = total.wrapping_add(U128 { low: 1 }.shl(number)) }
  expect total == bits
}

test "a set of one contact has no other" {
  number = ContactNumber(each(0..128))
  expect ContactSet.of([number]).numbers() == [Int(number)]
}

test "a set is made from numbers in any order, with repeats or none" {
  expect ContactSet.of([64, 3, 64, 0]).numbers() == [0, 3, 64]
  expect ContactSet.of([]) == no_contacts
}

test "not even a full set has a number that's out of range" {
  expect not ContactSet { bits: u128.max_value }.has(each(Int.min_value(), -1, 128, 192))
}

test "sets combine as lists of numbers do" (a: List<ContactNumber>, b: List<ContactNumber>) {
  either = ContactSet.of(a).union(ContactSet.of(b))
  only_first = ContactSet.of(a).difference(ContactSet.of(b))
  for number in 0..max_contacts {
    expect either.has(number) == (a.has(number) or b.has(number))
    expect only_first.has(number) == (a.has(number) and not b.has(number))
  }
}

expect "{ContactSet.of([127, 3, 64])}" == "[3, 64, 127]"

test "a full set prints every contact" {
  numbers = List.filled_by(128, n => "{n}").join(", ")
  expect "{ContactSet { bits: u128.max_value }}" == "[{numbers}]"
}
