// A ground is never checked against an earlier contact, so three levels take two runs. The README
// shows this design.
import makeorder { Contact, sweep }

const ground = Contact.ground(200, 600)

fn verdict(contacts: [Contact]) -> Text {
  _ = sweep(contacts) catch refusal { return "{refusal}" }
  "accepted"
}

fn two_runs(power_depth: Int, data_depth: Int) -> (Text, Text) {
  first = [ground, Contact.signal(power_depth, 400, 0), Contact.signal(data_depth, 400, 0)]
  second = [ground, Contact.ground(power_depth, 400), Contact.signal(data_depth, 400, 1)]
  (verdict(first), verdict(second))
}

test "power that's ahead of the ground is refused only by the first run" {
  expect two_runs(100, 800) == ("signal 1 touches 700 µm before ground 0 is wiped", "accepted")
}

test "data that's ahead of power is refused only by the second run" {
  expect two_runs(1500, 800) == ("accepted", "signal 2 touches 1100 µm before ground 1 is wiped")
}

test "ground, then power, then data passes both runs" {
  expect two_runs(800, 1200) == ("accepted", "accepted")
}

test "a shield that's given as a ground is accepted, though it touches last" {
  expect verdict([ground, Contact.signal(800, 500, 0), Contact.ground(2000, 100)]) == "accepted"
}
