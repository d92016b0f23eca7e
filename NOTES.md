# Notes

## Open questions
None.

## Rules that must always hold
A *part* is a connector as it's made, with each contact touching somewhere within its tolerance. An *unfitted* contact is a position that a variant of the design leaves empty, so no part has it.

1. No reported set has a signal in it unless that signal's ground is there too, already wiped. Wherever the band says that a signal may be touching, its ground is surely wiped.
2. A design is accepted exactly when it has none of the other faults, and no part has a signal that touches before its ground has finished wiping. An early signal is refused with its ground, and the largest shortfall that any part has.
3. Pushing the plug deeper never loses a contact, from the stroke's two sets or the band's four.
4. A wiped contact is always a touching one. In the band, each wiped set is inside the touching set of its kind.
5. The sweep reports just what checking every micrometre would, and the band just what checking every part at every micrometre would: no change is missed, and none is made up.
6. Withdrawal is insertion in reverse, for the stroke and for the band.
7. Each worst margin is one that some part really has, and no part has a smaller one.
8. An unfitted contact is in no set and no row, and there's no step at which nothing changes.
9. In any stroke or band that's given, each fitted contact has the number, and touches and is wiped at the depths, that its own drawing and tolerance give.
10. With nothing unfitted, every answer is the one for the whole design.
11. A list of numbers that's handed to `ContactSet.from_numbers`, or read from JSON as a set, gives just the set of those contacts or is rejected. It never stops the program.
12. A set, a step or a refusal that's written as JSON reads back the same.

## Other rules
- A design with several faults is refused for one. Too many contacts comes first, then a bad length, then a bad ground, then an early signal. Among faults of one kind, the lowest-numbered contact's is reported. A bad ground or an early signal goes by the signal's number.
- A contact has a bad length if its depth, its wipe or either tolerance is negative, if its earliest touch is below 0, or if its latest touch plus its wipe overflows.
- A margin of exactly 0 is accepted. So a ground with no wipe may touch together with its signal.
- A signal can't stand in as another signal's ground, and nor can an unfitted ground. Both are refused as a bad ground.
- Each kind of refusal has one sentence, whatever the cause, and that sentence names every cause.
- An unfitted contact isn't itself checked, so it can't have a bad length, name a bad ground or be early. It still counts towards the limit of 128, and the other contacts keep their numbers.
- An unfitted number that the design doesn't reach changes nothing.
- A rejected number prints as "contact number 128 is outside 0 to 127".
- In JSON, a set's numbers are read as any Int is, so `1.0` is 1 and `1e2` is rejected.
- A step that's read from JSON isn't checked against a design. A set that's missing from a band step is read as empty, as a pin's missing tolerance is read as 0.
- A ground needn't have any signals.
- A design with no contacts, or with all of them unfitted, is accepted, and has no steps and an empty report.
- The stroke of a design with tolerances is the stroke as drawn.
- There's no seated depth. The stroke and the band run until the last fitted contact is wiped, and nothing checks that the housing lets the plug go that far.
- The margin report has a row for each fitted signal, from the smallest worst margin up, with ties by signal number. Early signals don't stop it, but any other fault does.
- The band is refused just when, and as, the sweep is. Its time doesn't grow with the lengths or the tolerances.
