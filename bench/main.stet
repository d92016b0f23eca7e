// Times the sweep, the margin report and the band on designs of 128 contacts.
import makeorder { Contact, ContactSet, Pin }
import random
import extra/timing

const ground_count = 16

// These are all signals, so leaving them out keeps a design sound.
const unfitted = ContactSet.of([20, 63, 64, 127])

// Grounds and signals each come in the given number of lengths, spread over `span` micrometres.
fn make_design(seed: Int, lengths: Int, span: Int) -> List<Contact> {
  var rng = random.new(u64(seed)), contacts = List<Contact>()
  for number in 0..makeorder.max_contacts {
    offset = rng.below(lengths) * (span / lengths)
    contacts.push(
      if number < ground_count {
        Contact.ground(offset, span)
      } else {
        Contact.signal(2 * span + offset, span, number % ground_count)
      }
    )
  }

  contacts
}

// Lets grounds be early and signals late, which keeps the design sound.
fn add_tolerance(contact: Contact) -> Pin {
  tolerance = contact.touch_depth / 10
  if contact.role is :ground {
    Pin { contact, early: tolerance }
  } else {
    Pin { contact, late: tolerance }
  }
}

fn time_designs(title: Str, lengths: Int, span: Int) {
  designs = timing.inputs(List.filled_by(200, seed => make_design(seed, lengths, span)))
  pins =
    timing.inputs(List.filled_by(200, seed => make_design(seed, lengths, span).map(add_tolerance)))
  report = timing.run((edit bench) => {
    bench.time("sweep", designs, design => makeorder.sweep(design) catch _ { panic("it's sound") })
    bench.time("sweep_pins", pins, design => makeorder.sweep_pins(design) catch _ {
      panic("it's sound")
    })

    bench.time("margins", pins, design => makeorder.margins(design) catch _ { panic("it's sound") })
    bench.time("band", pins, design => makeorder.band(design) catch _ { panic("it's sound") })
    bench.time("variant's sweep", pins, design => makeorder.sweep_pins(design, unfitted) catch _ {
      panic("it's sound")
    })

    bench.time("variant's band", pins, design => makeorder.band(design, unfitted) catch _ {
      panic("it's sound")
    })
  })

  Console.print("{title}\n{report.text()}")
}

fn main() {
  time_designs("4 lengths of pin, over 10 mm", lengths: 2, span: 2500)
  time_designs("Any length of pin, over 10 mm", lengths: 2500, span: 2500)
  time_designs("Any length of pin, over 2^62 µm", lengths: 1 << 60, span: 1 << 60)
}
