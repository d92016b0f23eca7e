# Notes

## Open questions
- **Should a tolerance be part of `Contact`?** It's on a new type, `Pin`, which has its own `sweep_pins`, since programs written before tolerances have to work unedited. With more fields in Contact, a caller's pattern `Contact { touch_depth, wipe, role }` wouldn't compile, and a contact would print differently. The alternative is to accept those two breaks, for one type and one `sweep`.

## Rules that must always hold
A *part* is a connector as it's made, with each contact touching somewhere within its tolerance.

1. No reported set has a signal in it unless that signal's ground is there too, already wiped. Wherever the band says that a signal may be touching, its ground is surely wiped.
2. A design is accepted exactly when it has none of the other faults, and no part has a signal that touches before its ground has finished wiping. An early signal is refused with its ground, and the largest shortfall that any part has.
3. Pushing the plug deeper never loses a contact, from the stroke's two sets or the band's four.
4. A wiped contact is always a touching one. In the band, each wiped set is inside the touching set of its kind.
5. The sweep reports just what checking every micrometre would, and the band just what checking every part at every micrometre would: no change is missed, and none is made up.
6. Withdrawal is insertion in reverse, for the stroke and for the band.
7. Each worst margin is one that some part really has, and no part has a smaller one.

## Other rules
- A design with several faults is refused for one. Too many contacts comes first, then a bad length, then a bad ground, then an early signal. Among faults of one kind, the lowest-numbered contact's is reported. A bad ground or an early signal goes by the signal's number.
- A contact has a bad length if its depth, its wipe or either tolerance is negative, if its earliest touch is below 0, or if its latest touch plus its wipe overflows.
- A margin of exactly 0 is accepted. So a ground with no wipe may touch together with its signal.
- A signal can't stand in as another signal's ground.
- A ground needn't have any signals, and may touch after signals that don't depend on it.
- A design with no contacts is accepted, and has no steps and an empty report.
- The stroke of a design with tolerances is the stroke as drawn.
- There's no seated depth. The stroke and the band run until the last contact is wiped, and nothing checks that the housing lets the plug go that far.
- The margin report has a row for each signal, from the smallest worst margin up, with ties by signal number. Early signals don't stop it, but any other fault does.
- The band is refused just when, and as, the sweep is. Its time doesn't grow with the lengths or the tolerances.
