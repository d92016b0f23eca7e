# Reviews

## 2027-01-07, after unfitted contacts were added
**No bug found.**

### What was tried
All of it was from separate programs that added the package with `stet add`.
- 6,000 generated designs went through `sweep`, `sweep_pins`, `margins` and `band`, with and without an unfitted set, and were compared with a model written in Python. Every step, withdrawal, lookup, row and message matched.
  - They had 0 to 129 contacts, many ties, margins of exactly 0, lengths up to the largest Int and several faults at once. Each kind of refusal came up at least 300 times.
  - The unfitted sets had grounds with and without their signals, contacts with nonsense lengths, numbers past the design's end, repeats, and all 128 numbers.
- The README's three examples print what it shows, and the demo runs. A caller that says `must not panic` and `must terminate` passes `stet release`.
- In the benchmark, the best times are about the README's, and no longer for lengths near 2^60 than for 10 mm. A list of 5 million pins is refused at once.

### For the owner to decide
These follow the spec, the ticket or the notes, so they aren't bugs, but each could hurt a user.
1. **Nothing checks that the plug can go deep enough.** A ground at 200, wipe 600, with a signal at 800 whose wipe is mistyped as 500000, is accepted, and the last step is at 500800. A design whose contacts can't finish wiping in the real housing passes unless the caller checks the band's last step. Should a design be able to give its seated depth?
2. **An unfitted number past the design's end is ignored.** With two pins and `ContactSet.of([2])`, both pins stay fitted. So someone who counts from 1, as pinouts do, gets the answer for another variant with no warning.
3. **An unfitted number outside 0 to 127 panics.** `ContactSet.of([n])` and `including(n)` stop the program for an n of 128 or -1 that's read at run time. 128 is the last pin of a full connector that's counted from 1. `ContactNumber.of(n)` checks first, but the README's examples don't show it.
4. **A ground may touch at the same depth as its signal.** A ground at 200 with a wipe of 0, and its signal at 200, are accepted, though the ground doesn't touch first. Should there be a least wipe or margin?
5. **Two messages don't name the real mistake.**
   - A signal on an unfitted ground 0 gives "signal 1 depends on 0, which isn't a ground", though 0 is drawn as a ground. This is the open question in NOTES.md.
   - `Pin.ground(10, 600, early: 25)` gives "contact 0 has a negative or overflowing depth, wipe or tolerance", though all three are small and positive. It's the earliest touch that's below 0.
