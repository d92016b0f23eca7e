import sim
import ./plain
import ./sets { no_contacts }
import ./tests/answers { describe }

// A long ground, a power pin and two short data pins.
const plug = [
  Contact.ground(200, 600),
  Contact.signal(800, 500, 0),
  Contact.signal(1500, 400, 0),
  Contact.signal(1500, 400, 0),
]

test "insertion reports each change once, with both sets" {
  expect sweep(plug).insertion.map(describe) == [
    "200: [0], []",
    "800: [0, 1], [0]",
    "1300: [0, 1], [0, 1]",
    "1500: [0, 1, 2, 3], [0, 1]",
    "1900: [0, 1, 2, 3], [0, 1, 2, 3]",
  ]
}

test "withdrawal lets go of the signals before their ground" {
  expect sweep(plug).withdrawal().map(describe) == [
    "1900: [0, 1, 2, 3], [0, 1, 2, 3]",
    "1500: [0, 1, 2, 3], [0, 1]",
    "1300: [0, 1], [0, 1]",
    "800: [0, 1], [0]",
    "200: [0], []",
  ]
}

test "the sets can be read before, at, between and after the changes" {
  stroke = sweep(plug)
  expect describe(stroke.at(-1)) == "-1: [], []"
  expect describe(stroke.at(199)) == "199: [], []"
  expect describe(stroke.at(200)) == "200: [0], []"
  expect describe(stroke.at(799)) == "799: [0], []"
  expect describe(stroke.at(5000)) == "5000: [0, 1, 2, 3], [0, 1, 2, 3]"
}

test "a contact with no wipe is wiped as it touches, even at depth 0" {
  expect sweep([Contact.ground(0, 0)]).insertion.map(describe) == ["0: [0], [0]"]
}

test "a design with no contacts has no steps" {
  stroke = sweep([])
  expect stroke.insertion.is_empty() and stroke.withdrawal().is_empty()
  expect describe(stroke.at(7)) == "7: [], []"
}

test "an early signal is refused, with the pair and the shortfall" {
  expect sweep([Contact.ground(200, 600), Contact.signal(650, 400, 0)]) fails :early_signal(
    EarlySignal { signal: 1, ground: 0, shortfall: 150 }
  )
}

test "a stroke can be as long as an Int" {
  deepest = Int.max_value()
  stroke = sweep([Contact.ground(0, deepest - 1), Contact.signal(deepest - 1, 1, 0)])
  expect stroke.insertion.map(describe)
    == ["0: [0], []", "{deepest - 1}: [0, 1], [0]", "{deepest}: [0, 1], [0, 1]"]
}

// Makes a design of up to 128 contacts in which no signal is early, though some only just aren't.
fn any_sound_design(spread: Int) -> List<Contact> {
  size = sim.one_of([1, 2, 5, 64, 65, 128])
  var contacts = List.filled_by(size, _ => Contact.ground(Sim.below(spread), Sim.below(spread)))
  grounds = List.filled_by(1 + size / 8, _ => Sim.below(size))
  for number in 0..size {
    if grounds.has(number) { continue }
    ground = sim.one_of(grounds)
    touch_depth = contacts[ground].wiped_depth() + Sim.below(spread)
    contacts[number] = Contact.signal(touch_depth, Sim.below(spread), ground)
  }

  contacts
}

test "a sound design has the right sets at every micrometre" (spread: u8) {
  contacts = any_sound_design(1 + spread % 40)
  stroke = sweep(contacts)
  expect stroke.insertion == plain.find_steps(contacts, no_contacts)
  for depth in -1..170 {
    expect stroke.at(depth) == plain.step_at(contacts, no_contacts, depth)
  }
}

test "no step has a signal without its wiped ground, or drops a contact" (scale: u8) {
  contacts = any_sound_design(1 << (scale % 40))
  var before = no_contacts
  for step in sweep(contacts).insertion {
    expect before.difference(step.touching) == no_contacts
    expect step.wiped.difference(step.touching) == no_contacts
    for number in step.touching.numbers() {
      if contacts[number].role is :signal(ground) { expect step.wiped.has(ground) }
    }

    before = step.touching
  }

  expect before.numbers().size == contacts.size
}
