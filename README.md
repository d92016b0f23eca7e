# makeorder

A Stet package for designers of hot-plug connectors. Give it up to 128 contacts, and it returns each depth at which the set of touching or fully wiped contacts changes, with both sets. It refuses a design in which a signal touches before its ground has finished wiping, and can check that across manufacturing tolerances, and for variants that leave some pins out. All lengths are whole micrometres.

Add it to your project with `stet add PATH/TO/THIS/FOLDER connectors/makeorder`, and then:

```stet
import connectors/makeorder { Contact }

fn main() {
  contacts = [
    Contact.ground(touch_depth: 200, wipe: 600),
    Contact.signal(touch_depth: 800, wipe: 500, ground: 0),
  ]

  stroke = makeorder.sweep(contacts)
  for step in stroke.insertion {
    Console.print("{step.depth}: touching {step.touching}, wiped {step.wiped}")
  }
}
```
```text
200: touching [0], wiped []
800: touching [0, 1], wiped [0]
1300: touching [0, 1], wiped [0, 1]
```

A contact's number is its position in the list, from 0. It's touching from `touch_depth` on, and wiped from `touch_depth + wipe` on. Move the signal above to 650, and `sweep` fails with "signal 1 touches 150 µm before ground 0 is wiped".

On withdrawal, a contact lets go just short of the *last* step that has it. Above, signal 1 lets go at 799, though the first step without it is at 200. Ground 0 lets go at 199, and no empty step follows.

| Call | What it gives |
|-|-|
| `sweep(contacts)` | A `Stroke`, or it fails with a `Refusal` |
| `stroke.insertion` | A `Step { depth, touching, wiped }` for each change, shallowest first |
| `stroke.withdrawal()` | The same steps, deepest first |
| `stroke.at(depth)` | The `Step` for any depth |
| `ContactSet.of(numbers)` | The set of those contacts. Each is a `ContactNumber`, from 0 to 127 |
| `ContactSet.from_numbers(numbers)` | The same from any Ints, or it fails with a `BadContactNumber { number }` |
| `set.has(n)`, `set.numbers()` | The contacts in a `ContactSet` |
| `set.including(n)`, `set.union(other)`, `set.difference(other)` | Another set, such as the contacts that a step added |
| `set.bits` | The set as a `U128`, in which contact n is bit n |

| Refusal | Its fields | Why |
|-|-|-|
| `:early_signal` | `signal`, `ground`, `shortfall` | The signal touches `shortfall` µm before its ground is wiped |
| `:not_a_ground` | `signal`, `ground` | The signal depends on a signal, or on a contact that's unfitted or isn't there |
| `:bad_length` | `contact` | A depth, a wipe or a tolerance is negative, the earliest touch is below 0, or the latest touch plus the wipe overflows an Int |
| `:too_many_contacts` | `count` | There are more than 128 |

demo/main.stet shows both directions and catches a refusal. Build it with `stet build demo/main.stet -o tmp/demo`, and run `tmp/demo`.

In bench/main.stet, checking and sweeping 128 contacts takes about 2 µs with four lengths of pin, and 5 to 10 µs if they all differ, however long the stroke is.

## Grounds aren't checked
**A signal is checked only against its one ground, and a ground is never checked against an earlier contact.** So if you give power as the data's ground, power may touch ahead of the real ground, and the design is still accepted. So is a shield that you give as a ground, even if it touches last.

To check three levels, such as ground, then power, then data, make two runs. The order is right only if both are accepted.

```stet
import connectors/makeorder { Contact }

fn main() {
  ground = Contact.ground(touch_depth: 200, wipe: 600)

  // In the first run, power and data are both signals on the ground.
  _ = makeorder.sweep([
    ground,
    Contact.signal(touch_depth: 800, wipe: 400, ground: 0),
    Contact.signal(touch_depth: 1200, wipe: 400, ground: 0),
  ])

  // In the second, power is a ground, and data is a signal on it.
  _ = makeorder.sweep([
    ground,
    Contact.ground(touch_depth: 800, wipe: 400),
    Contact.signal(touch_depth: 1200, wipe: 400, ground: 1),
  ])
}
```

| Power | Data | First run | Second run |
|-|-|-|-|
| 800 | 1200 | Accepted | Accepted |
| 100 | 800 | "signal 1 touches 700 µm before ground 0 is wiped" | Accepted |
| 1500 | 800 | Accepted | "signal 2 touches 1100 µm before ground 1 is wiped" |

A shield that must touch first is checked in the same way, as the first of the three levels.

## Tolerances
A `Pin` is a contact with a tolerance. In a made *part*, it touches anywhere from `early` µm before its drawn depth to `late` µm after it, whatever the other pins do. Both are 0 unless you give them. Its wipe doesn't vary, and starts where it really touches.

```stet
import connectors/makeorder { Pin }

fn main() {
  pins = [
    Pin.ground(touch_depth: 200, wipe: 600, early: 25, late: 25),
    Pin.signal(touch_depth: 850, wipe: 500, ground: 0, early: 25, late: 25),
  ]

  for row in makeorder.margins(pins) {
    Console.print("signal {row.signal} on {row.ground}: drawn {row.drawn}, worst {row.worst}")
  }

  for step in makeorder.band(pins).insertion {
    touching = "may be {step.may_be_touching}, surely {step.surely_touching}"
    wiped = "may be {step.may_be_wiped}, surely {step.surely_wiped}"
    Console.print("{step.depth}: touching {touching}; wiped {wiped}")
  }
}
```
```text
signal 1 on 0: drawn 50, worst 0
175: touching may be [0], surely []; wiped may be [], surely []
225: touching may be [0], surely [0]; wiped may be [], surely []
775: touching may be [0], surely [0]; wiped may be [0], surely []
825: touching may be [0, 1], surely [0]; wiped may be [0], surely [0]
875: touching may be [0, 1], surely [0, 1]; wiped may be [0], surely [0]
1325: touching may be [0, 1], surely [0, 1]; wiped may be [0, 1], surely [0]
1375: touching may be [0, 1], surely [0, 1]; wiped may be [0, 1], surely [0, 1]
```

A signal's *margin* is its touch depth minus the depth where its ground finishes wiping. A design is refused if a margin is below 0 in any part. Move the signal above to 800, and `sweep_pins` and `band` fail with "signal 1 touches 50 µm before ground 0 is wiped". `margins` still gives its whole report, with a worst margin of -50, so you can mend every early signal in one pass.

In the *band*, a contact "may be" touching or wiped if it is in at least one part, and "surely" is if it is in every part. The last step tells how deep the plug must be able to go.

Tilt isn't modelled. Allow for it by widening the tolerances.

| Call | What it gives |
|-|-|
| `Pin { contact, early, late }` | A pin, from a `Contact` that you already have |
| `sweep_pins(pins)` | The `Stroke` as drawn, or it fails with a `Refusal` |
| `margins(pins)` | A `Margin { signal, ground, drawn, worst }` for each signal, smallest `worst` first, with ties by signal. It fails with any `Refusal` but an early signal |
| `band(pins)` | A `Band`, or it fails just as `sweep_pins` does |
| `band.insertion` | A `BandStep` for each depth at which any of its four sets changes, shallowest first |
| `band.withdrawal()` | The same steps, deepest first |
| `band.at(depth)` | The `BandStep` for any depth |

For 128 pins, `sweep_pins` takes about 1 µs more than `sweep`, the report about 3 µs and the band 4 to 30 µs, however large the lengths and the tolerances are.

## Variants
If a housing is sold with some positions left empty, keep the one design, and give `sweep_pins`, `margins` or `band` the set of contacts that are *unfitted*.

```stet
import connectors/makeorder { ContactSet, Pin }

fn main() {
  pins = [
    Pin.ground(touch_depth: 200, wipe: 600),
    Pin.signal(touch_depth: 800, wipe: 500, ground: 0),
    Pin.signal(touch_depth: 900, wipe: 100, ground: 0),
    Pin.signal(touch_depth: 900, wipe: 400, ground: 0),
  ]

  unfitted = ContactSet.of([2])
  for step in makeorder.sweep_pins(pins, unfitted).insertion {
    Console.print("{step.depth}: touching {step.touching}, wiped {step.wiped}")
  }

  for row in makeorder.margins(pins, unfitted) {
    Console.print("signal {row.signal} on {row.ground}: drawn {row.drawn}, worst {row.worst}")
  }
}
```
```text
200: touching [0], wiped []
800: touching [0, 1], wiped [0]
900: touching [0, 1, 3], wiped [0]
1300: touching [0, 1, 3], wiped [0, 1, 3]
signal 1 on 0: drawn 0, worst 0
signal 3 on 0: drawn 100, worst 100
```

An unfitted contact is in no set, makes no step and has no row, and the others keep their numbers. It isn't itself checked, but it still counts towards the limit of 128. A number that the design doesn't reach changes nothing.

To leave out a ground, leave out its signals too. Make only contact 0 unfitted above, and all three calls fail with "signal 1 depends on 0, which is unfitted or isn't a ground".

A variant takes about as long as the whole design.

`ContactSet.of` is for numbers that are written in your program. For those that it reads, such as a pinout's, use `ContactSet.from_numbers`. It takes any list of whole numbers, including a set's own `numbers()`, in any order and with any repeats. It gives their set, or fails with the first number in the list that's outside 0 to 127.

```stet
import connectors/makeorder { ContactSet }

fn show_unfitted(numbers: [Int]) {
  unfitted = ContactSet.from_numbers(numbers) catch bad {
    Console.print("Check the pinout for {bad.number}")
    return
  }

  Console.print("Unfitted: {unfitted}")
}

fn main() {
  show_unfitted([127, 2, 2, 0])
  show_unfitted([5, 128, -1])
}
```
```text
Unfitted: [0, 2, 127]
Check the pinout for 128
```

### If a program from before variants doesn't build
If it keeps `sweep_pins`, `margins` or `band` in a variable with no type written, a call with just the pins now has too few arguments. Add `(_)` where it's kept, and leave the calls as they are:

```diff
- report_of = makeorder.margins
+ report_of = makeorder.margins(_)
  rows = report_of(pins)
```

The package can't spare you this edit. In Stet, a function that's kept by its bare name takes all of its parameters, and one name can't have two lists of them.

## Saving as JSON
A record of yours that says `is Json` can hold pins, report rows, sets, stroke steps, band steps and refusals. For a stroke or a band, save its `insertion`.

```stet
import json { Json }
import connectors/makeorder { ContactSet, Pin, Step }

data Variant is Json { unfitted: ContactSet, stroke: List<Step> }

fn main() {
  pins = [Pin.ground(200, 600), Pin.signal(800, 500, ground: 0)]
  unfitted = ContactSet.of([1])

  text = json.encode(Variant { unfitted, stroke: makeorder.sweep_pins(pins, unfitted).insertion })
  Console.print(text)
  Console.print("{json.decode<Variant>(text).unfitted}")
}
```
```text
{"unfitted":[1],"stroke":[{"depth":200,"touching":[0],"wiped":[]},{"depth":800,"touching":[0],"wiped":[0]}]}
[1]
```

A set is written as the list of its numbers, lowest first, and is read from a list in any order, with any repeats. A list with anything but whole numbers from 0 to 127 is rejected, as other bad JSON is. A refusal is written as its kind and its fields, such as `{"early_signal":{"signal":1,"ground":0,"shortfall":150}}`.

## What's proved
Designs, as `sweep` checks them:
- `Contact.ground` and `Contact.signal` make a contact with just the lengths, the role and the ground that you gave.
- `makeorder.max_contacts` is 128.
- A design is accepted exactly when it has none of the four faults in the table of refusals. A refusal names a fault that the design really has.
- Of several faults, too many contacts is reported first, then a bad length, a bad ground and an early signal. Within one kind, the lowest-numbered contact is reported. A bad ground or an early signal goes by the signal's number.
- A shortfall is exactly the distance for which the signal would have been touching without its ground wiped.

Strokes:
- Insertion has one step for each depth at which something changes, in order, and no others. Each step's sets, and those from `at`, have just the contacts that are touching and wiped at that depth. The last step has every contact, wiped.
- In insertion, in withdrawal and from `at`, a signal is never in a set without its ground, already wiped, and the wiped set is inside the touching set.
- Going deeper loses no contact from either set.
- Withdrawal is insertion in reverse.
- The sweep, which jumps from one change to the next (fast.stet), gives the same steps as checking every micrometre (plain.stet).

Tolerances, for the contacts that are fitted:
- `Pin.ground` and `Pin.signal` make a pin with just the contact and the tolerance that you gave.
- `sweep_pins` accepts a design exactly when it has at most 128 contacts, no bad length and no bad ground, and no part has an early signal. It reports faults in the same order as `sweep`.
- A shortfall is the largest that the named signal has in any part. That's the lowest-numbered early signal, so another may be short by more. `margins` lists them all.
- With nothing unfitted, `sweep_pins` gives the stroke that `sweep` gives for the contacts as drawn. A made part may reach each step sooner or later, as the band shows.
- `margins` refuses a design just when it has too many contacts, a bad length or a bad ground, and names the first fault. So getting a report doesn't mean that the design is safe.
- The report has one row for each signal, with the right ground and margin as drawn. The smallest worst margin comes first, and ties go by signal number.
- A signal's worst margin is one that it really has in some part, and it has no smaller one in any.
- `band` is refused just when, and as, `sweep_pins` is. It has one step for each depth at which one of the four sets changes, in order, and no others. In the last, every contact is surely wiped. Withdrawal is insertion in reverse.
- In each step, and from `at`, the four sets are exactly what checking every part would give. Wherever a signal may be touching, its ground is surely wiped.
- Going deeper loses no contact from any of the four sets, and each wiped set is inside the touching set of its kind.

Variants:
- All that's listed under tolerances holds whichever contacts are unfitted. An unfitted contact counts towards the limit of 128, and has no fault of its own. A fitted signal that depends on one has a bad ground.
- An unfitted contact is in no set of a stroke or a band, in a step or from `at`, and in no row of the report.
- In a stroke's steps and from `at`, each fitted contact is touching and wiped at just the depths that it's drawn to be, under its own number. A signal is never in a set without its ground, already wiped.
- A stroke has a step at a depth exactly when one of its sets changes there.

Reading the answer:
- A set has contact n exactly when bit n of `bits` is 1, for all 128 bits. `ContactSet.of`, `including`, `union` and `difference` give just the contacts that they should.
- `ContactSet.from_numbers` succeeds exactly when every number is from 0 to 127, and gives just those contacts. Otherwise it fails with the first number that isn't.
- `numbers()` lists just the set's contacts, once each and lowest first, and a set prints as that list does.
- A refusal prints the sentence for its kind, with its own numbers in their places.

JSON:
- A set, a stroke step, a band step or a refusal that's written as JSON reads back the same.
- A set is written just as the list of its `numbers()` is.
- Text is read as a set exactly when it's a list of Ints that `ContactSet.from_numbers` accepts, and it gives that set.

No call panics and every call ends, so a program that says `must not panic` and `must terminate` can use the package. The one condition is on contacts' numbers, below.

## Where the proofs stop
- **Checked at run time:** `ContactSet.of` and `including` take only numbers from 0 to 127. Where your program can't prove that, a number outside the range panics, so use `ContactSet.from_numbers`.
- **Only tested:** the brackets and commas in a printed set, which come from how Stet prints a list; the names and the layout of a step's or a refusal's JSON; how a `BadContactNumber` prints and is saved; that a refusal's sentence has words for the real mistake; that a tolerance which you leave out is 0; that `margins` and `band` take nothing as unfitted unless you give a set; that an unfitted number which the design doesn't reach changes nothing; that other programs can use the public names; and the demo's output.
- **Only measured:** the times above. Tests do work out a stroke and a band as long as an Int, which code that visited each micrometre would never finish.
- **Assumed:** the claims of Stet's standard library, and that memory doesn't run out. The proofs are about the lengths and the tolerances that you give, so they allow nothing more for a tilted plug.
- **Not checked:** a ground's place in the order, as "Grounds aren't checked" explains, and that the housing lets the plug go deep enough to wipe every contact. Compare the band's last step with your seated depth. The stroke's last step is only as drawn, and a made part may need more.
