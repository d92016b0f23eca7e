# Notes

## Open questions
None.

## Rules that must always hold
A *part* is a connector as it's made, with each contact touching somewhere within its tolerance. An *unfitted* contact is a position that a variant of the design leaves empty, so no part has it.

1. No reported set has a signal in it unless that signal's ground is there too, already wiped. Wherever the band says that a signal may be touching, its ground is surely wiped.
2. A design is accepted exactly when it has none of the other faults, and no part has a signal that touches before its ground has finished wiping. An early signal is refused with its ground and a shortfall, which is the largest that the named signal has in any part. That's the lowest-numbered early signal, so another may be short by more.
3. Pushing the plug deeper never loses a contact, from the stroke's two sets or the band's four.
4. A wiped contact is always a touching one. In the band, each wiped set is inside the touching set of its kind.
5. The sweep reports just what checking every micrometre would, and the band just what checking every part at every micrometre would. No change is missed, and there's no step at which nothing changes.
6. Withdrawal is insertion in reverse, for the stroke and for the band.
7. Each worst margin is one that the signal really has in some part, and it has no smaller one in any.
8. An unfitted contact is in no set and no row. Each fitted contact keeps its own number, and touches and is wiped at the depths that its own drawing and tolerance give.
9. A list of numbers that's handed to `ContactSet.from_numbers`, or read from JSON as a set, gives just the set of those contacts or is rejected. It never stops the program.
10. A set, a step or a refusal that's written as JSON reads back the same.

## Other rules
- A ground with no wipe may touch together with its signal, since that's a margin of exactly 0.
- A ground needn't have any signals.
- A design with no contacts, or with all of them unfitted, is accepted, and has no steps and an empty report.
- Each kind of refusal has one sentence, whatever the cause, and that sentence names every cause.
- A rejected number prints as "contact number 128 is outside 0 to 127".
- In JSON, a set's numbers are read as any Int is, so `1.0` is 1 and `1e2` is rejected.
- A step that's read from JSON isn't checked against a design.
- In JSON, a set that's missing from a band's step is read as empty, and a tolerance that's missing from a pin as 0. A stroke's step with a missing set is rejected.
