#!/bin/sh
# A program that says `must not panic` and `must terminate` can add this package and use all of it.
# That needs a project of its own, since in this one a guard may be proved from claims that a user's
# release doesn't use.
set -e

package=$PWD
work=$(mktemp -d)
trap 'rm -rf "$work"' EXIT

cd "$work"
stet new caller tool empty > /dev/null
cd caller
stet add "$package" connectors/makeorder

cat > src/main.stet <<'END'
must not panic
must terminate

import json { Json }
import connectors/makeorder { BandStep, Contact, ContactNumber, ContactSet, Pin, Refusal, Step }

data Saved is Json { set: ContactSet, stroke: List<Step>, band: List<BandStep>, refusal: Refusal }

// Between them, these functions and main make every public call, on designs and numbers about which
// nothing is known.

fn use_contacts(contacts: [Contact], depth: Int, number: Int) -> Text {
  stroke = makeorder.sweep(contacts) catch refusal { return "{refusal}" }
  step = stroke.at(depth)
  var set = step.touching.difference(step.wiped).union(step.wiped)
  if ContactNumber.of(number) is some(valid) { set = set.including(valid) }
  "{stroke.insertion} {stroke.withdrawal()} {set} {set.numbers()} {set.has(number)}"
}

fn use_tolerances(pins: [Pin], depth: Int) -> Text {
  report = makeorder.margins(pins) catch refusal { return "{refusal}" }
  stroke = makeorder.sweep_pins(pins) catch refusal { return "{refusal} {report}" }
  band = makeorder.band(pins) catch refusal { return "{refusal}" }
  "{report} {stroke.insertion} {band.insertion} {band.withdrawal()} {band.at(depth)}"
}

fn use_variant(pins: [Pin], numbers: [Int], depth: Int) -> Text {
  unfitted = ContactSet.of(numbers.filter_map(number => ContactNumber.of(number)))
  report = makeorder.margins(pins, unfitted) catch refusal { return "{refusal}" }
  stroke = makeorder.sweep_pins(pins, unfitted) catch refusal { return "{refusal} {report}" }
  band = makeorder.band(pins, unfitted) catch refusal { return "{refusal}" }
  "{report} {stroke.withdrawal()} {stroke.at(depth)} {band.withdrawal()} {band.at(depth)}"
}

fn use_unchecked_numbers(numbers: [Int]) -> Text {
  set = ContactSet.from_numbers(numbers) catch bad { return "{bad} {bad.number}" }
  again = ContactSet.from_numbers(set.numbers()) catch bad { return "{bad}" }
  "{again}"
}

fn use_json(text: Str) -> Text {
  saved = json.decode<Saved>(text) catch problem { return "{problem}" }
  json.encode(saved)
}

fn main() {
  for arg in Env.args() { Console.print(use_json("{arg}")) }
  [a, b, c] = Env.args().filter_map(arg => arg.to_int()) else return
  Console.print(use_contacts([Contact.ground(a, b), Contact.signal(a, b, c)], a, b))
  Console.print(use_tolerances([Pin.ground(a, b, c, a), Pin.signal(a, b, c, b, c)], a))
  Console.print(use_variant([Pin.ground(a, b, c, a), Pin.signal(a, b, c, b, c)], [b, c], a))
  Console.print(use_unchecked_numbers([a, b, c]))
}
END

stet prove
