// A ground is never checked against an earlier contact, so three levels take two runs. The README
// shows this design.
import makeorder { Contact, Refusal, sweep }
import ./answers { accepted, early_signal, refusal_of }

const ground = Contact.ground(200, 600)

fn two_runs(power_depth: Int, data_depth: Int) -> (Refusal?, Refusal?) {
  first = [ground, Contact.signal(power_depth, 400, 0), Contact.signal(data_depth, 400, 0)]
  second = [ground, Contact.ground(power_depth, 400), Contact.signal(data_depth, 400, 1)]
  (refusal_of(() => sweep(first)), refusal_of(() => sweep(second)))
}

test "power that's ahead of the ground is refused only by the first run" {
  expect two_runs(100, 800) == (early_signal(1, ground: 0, shortfall: 700), accepted)
}

test "data that's ahead of power is refused only by the second run" {
  expect two_runs(1500, 800) == (accepted, early_signal(2, ground: 1, shortfall: 1100))
}

test "ground, then power, then data passes both runs" {
  expect two_runs(800, 1200) == (accepted, accepted)
}

test "a shield that's given as a ground is accepted, though it touches last" {
  shielded = [ground, Contact.signal(800, 500, 0), Contact.ground(2000, 100)]
  expect refusal_of(() => sweep(shielded)) == accepted
}
