# makeorder

This is a Stet package for designers of hot-plug connectors. Such a connector is plugged in while the power is on, so its grounds have to connect first. Otherwise current may find its way back through a signal pin, and damage the circuit behind it. A first touch isn't enough, because a contact has to slide a little further to scrape through dirt and oxide before it's reliable. That distance is its *wipe*.

You give the package up to 128 contacts, each with the depth at which it touches, its wipe and, for a signal, the ground that it depends on. It refuses a design in which a signal touches before its ground has finished wiping. Otherwise it gives the *stroke*, which has a step for each depth at which a contact begins to touch or finishes wiping. All lengths are whole micrometres.

## Checking a design
Add the package to your project with `stet add PATH/TO/THIS/FOLDER connectors/makeorder`. Put this in src/main.stet, and run it with `stet run src/main.stet`.

```stet
import connectors/makeorder { Contact }

fn main() {
  contacts = [
    Contact.ground(touch_depth: 200, wipe: 600),
    Contact.signal(touch_depth: 800, wipe: 500, ground: 0),
  ]

  stroke = makeorder.sweep(contacts)
  for step in stroke.insertion {
    Console.print("{step.depth}: touching {step.touching}, wiped {step.wiped}")
  }
}
```
```text
200: touching [0], wiped []
800: touching [0, 1], wiped [0]
1300: touching [0, 1], wiped [0, 1]
```

A contact's number is its position in the list, from 0. It's touching from `touch_depth` on, and wiped from `touch_depth + wipe` on. `stroke.at(depth)` gives the `Step` for any depth.

`stroke.withdrawal()` gives the same steps, deepest first. On the way out, a contact lets go just short of the *last* step that has it. Above, signal 1 lets go at 799 and ground 0 at 199, and no empty step follows.

Move the signal to 650, and `sweep` fails with a `Refusal` that prints as "signal 1 touches 150 µm before ground 0 is wiped". There are four kinds. Of several faults, you get the kind that's highest in this table, for the lowest-numbered contact or signal that has it.

| Refusal | Its fields | Why |
|-|-|-|
| `:too_many_contacts` | `count` | There are more than 128. |
| `:bad_length` | `contact` | A depth, a wipe or a tolerance is negative, the earliest touch is below 0, or the latest touch plus the wipe overflows an Int. |
| `:not_a_ground` | `signal`, `ground` | The signal depends on a signal, or on a contact that's unfitted or isn't there. |
| `:early_signal` | `signal`, `ground`, `shortfall` | The signal touches `shortfall` µm before its ground is wiped. |

demo/main.stet shows both directions and catches a refusal. Run it with `stet run demo/main.stet`.

## Tolerances
A `Pin` is a contact with a tolerance. In a connector as it's made, which is called a *part*, it touches anywhere from `early` µm before its drawn depth to `late` µm after it, whatever the other pins do. Both are 0 unless you give them. Its wipe doesn't vary, and starts where it really touches. To make a pin from a contact that you have, write `Pin { contact, early, late }`.

A signal's *margin* is its touch depth minus the depth where its ground finishes wiping. Three calls take pins:
- `sweep_pins(pins)` refuses a design if a margin is below 0 in any part. Otherwise it gives the stroke as drawn.
- `margins(pins)` gives a row for each signal, with its margin as drawn and at worst. The smallest worst margin comes first, and ties go by signal number. Early signals don't stop it, so you can mend them all in one pass, but **getting a report doesn't mean that the design is safe.**
- `band(pins)` says which contacts *may be* touching or wiped, in at least one part, and which *surely* are, in every part. It's refused just as `sweep_pins` is. Like a stroke, a band has `insertion`, `withdrawal()` and `at(depth)`, and each of its steps is a `BandStep`.

```stet
import connectors/makeorder { Pin }

fn main() {
  pins = [
    Pin.ground(touch_depth: 200, wipe: 600, early: 25, late: 25),
    Pin.signal(touch_depth: 850, wipe: 500, ground: 0, early: 25, late: 25),
  ]

  for row in makeorder.margins(pins) {
    Console.print("signal {row.signal} on {row.ground}: drawn {row.drawn}, worst {row.worst}")
  }

  step = makeorder.band(pins).at(850)
  Console.print("touching: may be {step.may_be_touching}, surely {step.surely_touching}")
  Console.print("wiped: may be {step.may_be_wiped}, surely {step.surely_wiped}")
}
```
```text
signal 1 on 0: drawn 50, worst 0
touching: may be [0, 1], surely [0]
wiped: may be [0], surely [0]
```

## Variants
If a housing is sold with some positions left empty, keep the one design, and give any of those three calls the set of contacts that are *unfitted*, as in `makeorder.sweep_pins(pins, ContactSet.of([2]))`.

An unfitted contact is in no set, makes no step and has no row, and the others keep their numbers. It isn't itself checked, but it still counts towards the limit of 128. A number that the design doesn't reach changes nothing. To leave out a ground, leave out its signals too, or the design is refused.

## Sets of contacts
A `ContactSet` has `has(n)`, `numbers()`, `including(n)`, `union(other)` and `difference(other)`. Its `bits` are a `U128`, in which contact n is bit n.

`ContactSet.of` and `including` take only a `ContactNumber`, from 0 to 127. Where your program can't prove that, it's checked at run time, and **a number outside the range panics.** So for numbers that you read, such as a pinout's, use `ContactSet.from_numbers`. It takes any Ints, in any order and with any repeats. It gives their set, or fails with a `BadContactNumber { number }` for the first that's outside the range.

## Saving as JSON
A record of yours that says `is Json` can hold pins, report rows, sets, stroke steps, band steps and refusals. For a stroke or a band, save its `insertion`.

A set is written as the list of its numbers, lowest first, and is read from a list in any order, with any repeats. A list with anything but whole numbers from 0 to 127 is rejected. A step is written as its fields, such as `{"depth":200,"touching":[0],"wiped":[]}`. A refusal is written as its kind and its fields, such as `{"early_signal":{"signal":1,"ground":0,"shortfall":150}}`.

## What the package doesn't check
**It doesn't check that the plug can go deep enough.** The stroke and the band run until the last fitted contact is wiped, so compare the band's last step with your seated depth. The stroke's last step is only as drawn, and a made part may need more.

**It doesn't model tilt.** Allow for that by widening the tolerances.

**It doesn't check a ground's place in the order.** A ground's lengths are checked, but it's never compared with an earlier contact, and a signal is compared only with its one ground. So if you give power as the data's ground, power may touch ahead of the real ground, and the design is still accepted. So is a shield that you give as a ground, even if it touches last.

### Checking three levels in two runs
To check ground, then power, then data, make two runs. The order is right only if both are accepted. A shield that must touch first is checked in the same way, as the first of the three levels.

```stet
import connectors/makeorder { Contact }

fn main() {
  ground = Contact.ground(touch_depth: 200, wipe: 600)

  // In the first run, power and data are both signals on the ground.
  _ = makeorder.sweep([
    ground,
    Contact.signal(touch_depth: 800, wipe: 400, ground: 0),
    Contact.signal(touch_depth: 1200, wipe: 400, ground: 0),
  ])

  // In the second, power is a ground, and data is a signal on it.
  _ = makeorder.sweep([
    ground,
    Contact.ground(touch_depth: 800, wipe: 400),
    Contact.signal(touch_depth: 1200, wipe: 400, ground: 1),
  ])
}
```

| Power | Data | First run | Second run |
|-|-|-|-|
| 800 | 1200 | Accepted | Accepted |
| 100 | 800 | "signal 1 touches 700 µm before ground 0 is wiped" | Accepted |
| 1500 | 800 | Accepted | "signal 2 touches 1100 µm before ground 1 is wiped" |

## What's proved
These hold for every design, with or without tolerances, and whichever contacts are unfitted. The proofs assume the claims of Stet's standard library, and that memory doesn't run out.

Accepting and refusing a design:
- `Contact.ground`, `Contact.signal`, `Pin.ground` and `Pin.signal` keep just what you gave them, and `makeorder.max_contacts` is 128.
- `sweep`, `sweep_pins` and `band` accept a design exactly when it has none of the four faults, in any part. `margins` accepts it exactly when it has none of the first three.
- A refusal names a fault that the design really has, and the first in the order above. It prints the sentence for its kind, with its own numbers in their places.
- A shortfall is the largest that the named signal has in any part. That's the lowest-numbered early signal, so another may be short by more. With no tolerances, it's exactly the distance for which the signal would have been touching without its ground wiped.

The stroke and the band:
- A signal is never in a set without its ground, already wiped. Wherever a signal may be touching, its ground is surely wiped.
- In each step, and from `at`, a stroke's sets have just the fitted contacts that are touching and wiped at that depth, as drawn. A band's are exactly what checking every part would give.
- There's one step for each depth at which a set changes, in order, and no others. In the last, every fitted contact is wiped. The sweep, which jumps from one change to the next, gives the same steps as checking every micrometre.
- Going deeper loses no contact from any set, and each wiped set is inside its touching set.
- Withdrawal is insertion in reverse.

The margin report:
- It has one row for each fitted signal, in the order above, with the right ground and margin as drawn.
- A signal's worst margin is one that it really has in some part, and it has no smaller one in any.

Sets and JSON:
- A set has contact n exactly when bit n is 1. `of`, `including`, `union` and `difference` give just the contacts that they should, and `from_numbers` does just what's described above.
- `numbers()` lists just the set's contacts, once each and lowest first. A set is printed and written as that list is.
- Text is read as a set exactly when it's a list of Ints that `from_numbers` accepts, and it gives that set.
- A set, a stroke step, a band step or a refusal that's written as JSON reads back the same.

Every call ends, and none panics unless you give it a bad `ContactNumber`. So a program that says `must not panic` and `must terminate` can use the package.

## What's only tested or measured
- A tolerance that you leave out is 0, and `margins` and `band` take nothing as unfitted unless you give a set.
- An unfitted number that the design doesn't reach changes nothing.
- A refusal's sentence has words for the real mistake.
- The names and the layout of the JSON are only tested, and so is how a missing field is read. So are the saving of pins and report rows, how a `BadContactNumber` is printed and saved, and the brackets and commas in a printed set.
- Other programs can use the public names, and the demo prints what it should.

The times are only measured, by bench/main.stet. For 128 contacts, `sweep` takes about 2 µs with four lengths of pin, and 5 to 10 µs if they all differ. `sweep_pins` takes about 1 µs more, the report about 3 µs and the band 4 to 30 µs. A variant takes about as long as the whole design. None of these grows with the lengths or the tolerances, and tests work out a stroke and a band as long as an Int.

## If a program from before variants doesn't build
If it keeps `sweep_pins`, `margins` or `band` in a variable with no type written, a call with just the pins now has too few arguments. Add `(_)` where it's kept, and leave the calls as they are:

```diff
- report_of = makeorder.margins
+ report_of = makeorder.margins(_)
  rows = report_of(pins)
```

The package can't spare you this edit. In Stet, a function that's kept by its bare name takes all of its parameters, and one name can't have two lists of them.
