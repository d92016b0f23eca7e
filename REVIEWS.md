# Reviews

## 2027-01-07, after unfitted contacts were added
**No bug found.**

### What was tried
All of it was from separate programs that added the package with `stet add`.
- 6,000 generated designs went through `sweep`, `sweep_pins`, `margins` and `band`, with and without an unfitted set, and were compared with a model written in Python. Every step, withdrawal, lookup, row and message matched.
  - They had 0 to 129 contacts, many ties, margins of exactly 0, lengths up to the largest Int and several faults at once. Each kind of refusal came up at least 300 times.
  - The unfitted sets had grounds with and without their signals, contacts with nonsense lengths, numbers past the design's end, repeats, and all 128 numbers.
- The README's three examples print what it shows, and the demo runs. A caller that says `must not panic` and `must terminate` passes `stet release`.
- In the benchmark, the best times are about the README's, and no longer for lengths near 2^60 than for 10 mm. A list of 5 million pins is refused at once.

### For the owner to decide
These follow the spec, the ticket or the notes, so they aren't bugs, but each could hurt a user.
1. **Nothing checks that the plug can go deep enough.** A ground at 200, wipe 600, with a signal at 800 whose wipe is mistyped as 500000, is accepted, and the last step is at 500800. A design whose contacts can't finish wiping in the real housing passes unless the caller checks the band's last step. Should a design be able to give its seated depth?
2. **An unfitted number past the design's end is ignored.** With two pins and `ContactSet.of([2])`, both pins stay fitted. So someone who counts from 1, as pinouts do, gets the answer for another variant with no warning.
3. **An unfitted number outside 0 to 127 panics.** `ContactSet.of([n])` and `including(n)` stop the program for an n of 128 or -1 that's read at run time. 128 is the last pin of a full connector that's counted from 1. `ContactNumber.of(n)` checks first, but the README's examples don't show it.
4. **A ground may touch at the same depth as its signal.** A ground at 200 with a wipe of 0, and its signal at 200, are accepted, though the ground doesn't touch first. Should there be a least wipe or margin?
5. **Two messages don't name the real mistake.**
   - A signal on an unfitted ground 0 gives "signal 1 depends on 0, which isn't a ground", though 0 is drawn as a ground. This is the open question in NOTES.md.
   - `Pin.ground(10, 600, early: 25)` gives "contact 0 has a negative or overflowing depth, wipe or tolerance", though all three are small and positive. It's the earliest touch that's below 0.

## 2027-01-07, a second look at what the review above left out
**No bug found.**

### What was tried
- **Programs written before unfitted contacts.** The same callers were built against the package before that ticket (98fc916) and now, and printed the same answers. They passed `sweep_pins`, `margins` or `band` to `map` and to their own functions, stored one in a field, labelled arguments, compared strokes and bands, and made a band in a constant. Five claims of a caller's own are proved against both, and the old tests/ folder passes unedited.
- **Every part, at every micrometre.** 151,456 small designs and variants were compared with a Python model that makes each part in turn. They were every pair of pins with depths of 0 to 3, wipes of 0 to 2 and tolerances of 0 or 1, with each choice of unfitted, and 4,000 random designs of 3 to 5 pins. About 58,000 were accepted and 3,000 were early, and the rest had a bad length or ground. Every step, withdrawal, lookup, row and message matched.
- **Depths that collide in the fast sweep's hash.** 150 designs of 128 pins, with all their drawn depths in one slot, near 0, 2^31, 2^32, 2^53 and the largest Int, gave the right answers. With 256 such depths, the sweep took about 9 µs and the band 33 µs.
- **Other builds.** All those designs gave the same answers in a development build, a plain build, a release, JavaScript and WebAssembly.
- **Misuse.** A caller can't build its own `Stroke`, edit a `Band`'s steps, or call the private sweep that skips the checks. `has` is false for -64, 128, 192 and both ends of Int. A refusal that isn't caught prints its sentence.
- The ticket's seven cases give what it says.

### For the owner to decide
These follow the spec or the notes, so they aren't bugs.
1. **Ground, then power, then data can't be checked in one design.** Take ground 0 at 200, wipe 600, power 1 at 1500, wipe 400, and data 2 at 800, wipe 400. With both as signals on ground 0, it's accepted, though data touches 700 µm before power. Making data depend on power is refused: "signal 2 depends on 1, which isn't a ground". Calling power a ground gets round that, but then power isn't checked, and at 100 it's accepted though it touches before the real ground. Should a signal be able to wait for another signal?
2. **A ground that no signal names isn't checked against anything.** Ground 0 at 200, wipe 600, its signal at 800, wipe 500, and a shield at 2000, given as a ground, are accepted. The shield touches last, and has no row in the report. A signal has only one ground, so it can't wait for the shield too. Should a design be able to say that a ground comes before every signal?
3. **A caller can't put a set, a step or a refusal in JSON as it is.** A record that holds pins or margins can say `is Json`, but one that holds a `ContactSet`, a `Step` or a `Refusal` doesn't compile. So to save a variant or export a stroke, the caller has to convert each set with `numbers()`. `is Bytes` compiles for all of them.

Of the review above, the tolerances ticket (41a1fba) had already ruled on gaps 1 and 4: "There's no seated depth", and "A margin of exactly 0 is accepted".
