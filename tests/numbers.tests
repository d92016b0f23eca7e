// Sets that are made from numbers which nothing has checked, such as a pinout's.
import makeorder { BadContactNumber, ContactSet }
import u128

test "numbers in any order, with repeats or none, give their set" {
  expect ContactSet.from_numbers([127, 2, 2, 0]).numbers() == [0, 2, 127]
  expect ContactSet.from_numbers([]) == ContactSet {}
}

test "a list is rejected for its first number that's outside 0 to 127" {
  expect ContactSet.from_numbers([5, 128, -1]) fails BadContactNumber { number: 128 }
  expect ContactSet.from_numbers([5, -1, 128]) fails BadContactNumber { number: -1 }

  number = each(Int.max_value(), Int.min_value(), 256)
  expect ContactSet.from_numbers([number]) fails bad and bad.number == number
}

test "a set's own numbers are taken as they are" {
  full = ContactSet { bits: u128.max_value }
  expect ContactSet.from_numbers(full.numbers()) == full
}

expect "{BadContactNumber { number: 128 }}" == "contact number 128 is outside 0 to 127"
