// Sets of contacts, held as 128-bit masks.

import json { Json }
import u128 { U128 }

pub const max_contacts = 128

// A contact's position in its design, counting from 0.
pub type ContactNumber = Int where 0 <= it < max_contacts

// Contact n is in the set if bit n is 1, counting from the lowest bit.
pub data ContactSet { bits: U128 = u128.zero }

pub const no_contacts = ContactSet {}

// The numbers can be in any order, and can repeat.
pub fn ContactSet.of(numbers: [ContactNumber]) -> ContactSet {
  claim every n in 0..max_contacts {
    result.has(n) == any number in numbers { number == n }
  }

  var set = no_contacts
  for number in numbers { set = set.including(number) }
  set
}

// A number that no contact can have.
pub data BadContactNumber is Json { number: Int }

BadContactNumber is Shown {
  fn text(self) -> Text {
    "contact number {@number} is outside 0 to {max_contacts - 1}"
  }
}

// Like `of`, for numbers that nothing has checked. It fails with the first that's out of range.
pub fn ContactSet.from_numbers(numbers: [Int]) -> ContactSet fails BadContactNumber {
  claim succeeds == every number in numbers { 0 <= number <= 127 }
  claim if succeeds {
    every n: Int { result.has(n) == numbers.has(n) }
  }

  claim if fails bad {
    numbers.first_where(number => number < 0 or number > 127) == bad.number
  }

  var set = no_contacts
  for number in numbers {
    set = set.including(ContactNumber.of(number) else fail BadContactNumber { number })
  }

  set
}

// Returns false for a number that no contact can have.
pub fn ContactSet.has(self, number: Int) -> Bool {
  claim result == (has_bit(@bits.low, number) or has_bit(@bits.high, number - 64))

  // This is only for speed. Most designs have nothing unfitted, and ask about every contact.
  if self == no_contacts { return false }

  word = if number < 64 { @bits.low } else { @bits.high }
  0 <= number < max_contacts and ((word >> (number & 63)) & 1) == 1
}

pub fn ContactSet.including(self, number: ContactNumber) -> ContactSet {
  claim result.has(number)
  claim every n in 0..max_contacts { result.has(n) == (@has(n) or n == number) }

  ContactSet { bits: @bits.bit_or(U128 { low: 1 }.shl(number)) }
}

pub fn ContactSet.union(self, other: ContactSet) -> ContactSet {
  claim every n in 0..max_contacts { result.has(n) == (@has(n) or other.has(n)) }

  ContactSet { bits: @bits.bit_or(other.bits) }
}

// Returns the contacts of this set that aren't in the other.
pub fn ContactSet.difference(self, other: ContactSet) -> ContactSet {
  claim every n in 0..max_contacts { result.has(n) == (@has(n) and not other.has(n)) }

  ContactSet { bits: @bits.bit_and(other.bits.bit_not()) }
}

// Returns the contacts' numbers, lowest first.
pub fn ContactSet.numbers(self) -> List<Int> {
  claim every n: Int { result.has(n) == @has(n) }
  claim every j in 0..result.size {
    every i in 0..j { result[i] < result[j] }
  }

  var numbers = List<Int>()
  for number in 0..max_contacts {
    if @has(number) { numbers.push(number) }
  }

  numbers
}

ContactSet is Shown {
  fn text(self) -> Text { "{@numbers()}" }
}

// A set is saved as the list of its numbers.
pub ContactSet is StandIn {
  rejection = "must have only numbers from 0 to 127"

  fn stand_in(self) -> List<Int> {
    claim ContactSet.from_stand_in(result) == self

    @numbers()
  }

  fn from_stand_in(take numbers: List<Int>) -> ContactSet? {
    ContactSet.from_numbers(numbers) catch _ { return none }
  }
}

pub proof fn same_members_are_equal(a: ContactSet, b: ContactSet) {
  require every n in 0..max_contacts { a.has(n) == b.has(n) }
  claim a == b

  prove every n in 0..64 {
    a.has(n) == has_bit(a.bits.low, n) and b.has(n) == has_bit(b.bits.low, n)
  }

  prove every n in 0..64 {
    a.has(n + 64) == has_bit(a.bits.high, n) and b.has(n + 64) == has_bit(b.bits.high, n)
  }
}
