// Times the sweep on designs of 128 contacts.
import makeorder { Contact }
import random
import extra/timing

const ground_count = 16

// Grounds and signals each come in the given number of lengths, spread over `span` micrometres.
fn make_design(seed: Int, lengths: Int, span: Int) -> List<Contact> {
  var rng = random.new(u64(seed)), contacts = List<Contact>()
  for number in 0..makeorder.max_contacts {
    offset = rng.below(lengths) * (span / lengths)
    contacts.push(
      if number < ground_count {
        Contact.ground(offset, span)
      } else {
        Contact.signal(2 * span + offset, span, number % ground_count)
      }
    )
  }

  contacts
}

fn time_designs(title: Str, lengths: Int, span: Int) {
  designs = timing.inputs(List.filled_by(200, seed => make_design(seed, lengths, span)))
  report = timing.run((edit bench) => {
    bench.time("sweep", designs, design => makeorder.sweep(design) catch _ { panic("it's sound") })
  })

  Console.print("{title}\n{report.text()}")
}

fn main() {
  time_designs("4 lengths of pin, over 10 mm", lengths: 2, span: 2500)
  time_designs("Any length of pin, over 10 mm", lengths: 2500, span: 2500)
  time_designs("Any length of pin, over 2^62 µm", lengths: 1 << 60, span: 1 << 60)
}
