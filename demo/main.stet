// Prints the order in which a small plug's contacts mate, and then tries it with a pin that's too
// long.
import makeorder { Contact, Step }

const names: List<Text> = ["GND", "VCC", "D+", "D-"]

fn plug(power_depth: Int) -> List<Contact> {
  [
    Contact.ground(touch_depth: 200, wipe: 600),
    Contact.signal(touch_depth: power_depth, wipe: 500, ground: 0),
    Contact.signal(touch_depth: 1500, wipe: 400, ground: 0),
    Contact.signal(touch_depth: 1500, wipe: 400, ground: 0),
  ]
}

fn print_steps(title: Str, steps: [Step]) {
  Console.print(title)
  for step in steps {
    touching = step.touching.numbers().map(number => names[number]).join(" ")
    wiped = step.wiped.numbers().map(number => names[number]).join(" ")
    line = "{"{step.depth}".pad_start(6)} µm  touching: {touching.pad_end(14)} wiped: {wiped}"
    Console.print(line.trim_end())
  }
}

fn report(contacts: [Contact]) {
  stroke = makeorder.sweep(contacts) catch refusal {
    Console.print("Refused: {refusal}")
    return
  }

  print_steps("Insertion", stroke.insertion)
  print_steps("Withdrawal", stroke.withdrawal())
}

fn main() {
  report(plug(power_depth: 800))
  Console.print("\nWith a longer power pin")
  report(plug(power_depth: 650))
}
