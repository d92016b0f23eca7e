// A long ground, a power pin and two short data pins.
const plug = [
  Contact.ground(200, 600),
  Contact.signal(800, 500, 0),
  Contact.signal(1500, 400, 0),
  Contact.signal(1500, 400, 0),
]

fn describe(step: Step) -> Text { "{step.depth}: {step.touching} {step.wiped}" }

test "insertion reports each change once, with both sets" {
  expect sweep(plug).insertion.map(describe) == [
    "200: [0] []",
    "800: [0, 1] [0]",
    "1300: [0, 1] [0, 1]",
    "1500: [0, 1, 2, 3] [0, 1]",
    "1900: [0, 1, 2, 3] [0, 1, 2, 3]",
  ]
}

test "withdrawal lets go of the signals before their ground" {
  expect sweep(plug).withdrawal().map(describe) == [
    "1900: [0, 1, 2, 3] [0, 1, 2, 3]",
    "1500: [0, 1, 2, 3] [0, 1]",
    "1300: [0, 1] [0, 1]",
    "800: [0, 1] [0]",
    "200: [0] []",
  ]
}

test "the sets can be read before, at, between and after the changes" {
  stroke = sweep(plug)
  expect describe(stroke.at(-1)) == "-1: [] []"
  expect describe(stroke.at(199)) == "199: [] []"
  expect describe(stroke.at(200)) == "200: [0] []"
  expect describe(stroke.at(799)) == "799: [0] []"
  expect describe(stroke.at(5000)) == "5000: [0, 1, 2, 3] [0, 1, 2, 3]"
}

test "a contact with no wipe is wiped as it touches, even at depth 0" {
  expect sweep([Contact.ground(0, 0)]).insertion.map(describe) == ["0: [0] [0]"]
}

test "a design with no contacts has no steps" {
  stroke = sweep([])
  expect stroke.insertion.is_empty() and stroke.withdrawal().is_empty()
  expect describe(stroke.at(7)) == "7: [] []"
}

test "an early signal is refused, with the pair and the shortfall" {
  expect sweep([Contact.ground(200, 600), Contact.signal(650, 400, 0)]) fails :early_signal(
    EarlySignal { signal: 1, ground: 0, shortfall: 150 }
  )
}
