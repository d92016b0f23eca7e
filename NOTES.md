# Notes

## Open questions
- **May a signal touch at the very depth where its ground finishes wiping?** It may, since SPEC.md refuses only one that touches *before*. So a ground with no wipe may touch together with its signal. A designer who wants a margin adds it to the ground's wipe.
- **Where does the stroke end?** SPEC.md gives no seated depth, so the stroke runs from 0 until the last contact is wiped. Nothing checks that the housing lets the plug go that far.
- **Which depths does withdrawal report?** The same as insertion, deepest first, each with the sets *at* that depth. A contact lets go just short of the depth where it touched, so no step with empty sets ends the list. The alternative is to report each change 1 µm shallower, with the sets that hold *after* it, as insertion does. That list would end with empty sets.
- **May a depth be negative?** It's refused as a bad length, since the stroke starts at 0. A designer who measures from the housing's face, with pins that touch before it, has to shift every depth. The alternative is to start the stroke at the first touch.
- **Should the check allow for tolerances or a tilted plug?** SPEC.md gives none, so it takes the lengths as exact, and accepts a design with no margin at all. The alternative is a margin that `sweep` demands between each ground and its signals.

## Rules that must always hold
1. No reported set has a signal in it unless that signal's ground is there too, already wiped.
2. A design in which a signal touches before its ground has finished wiping is refused, with that pair and the exact shortfall. A sound design is never refused.
3. Pushing the plug deeper never loses a contact.
4. A wiped contact is always a touching one.
5. The sweep reports just what checking every micrometre would: no change is missed, and none is made up.
6. Withdrawal is insertion in reverse.

## Other rules
- A design with several faults is refused for one. Too many contacts comes first, then a bad length, then a bad ground, then an early signal. Among faults of one kind, the lowest-numbered contact's is reported. A bad ground or an early signal goes by the signal's number.
- A signal can't stand in as another signal's ground.
- A ground needn't have any signals, and may touch after signals that don't depend on it.
- A design with no contacts is accepted, and has no steps.
