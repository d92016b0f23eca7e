import ./plain
import ./sets { max_contacts }

test "it matches the plain sweep on small designs, where depths often tie" (
  lengths: List<(u8, u8)>,
) {
  contacts = lengths.first_items(max_contacts).map(((depth, wipe)) => Contact.ground(depth, wipe))
  expect find_steps(contacts, no_contacts) == plain.find_steps(contacts, no_contacts)
}

test "it matches the plain sweep with any contacts unfitted" (lengths: List<(u8, u8, Bool)>) {
  var contacts = List<Contact>(), unfitted = no_contacts
  for number, (depth, wipe, is_left_out) in lengths.first_items(max_contacts) {
    contacts.push(Contact.ground(depth, wipe))
    if is_left_out { unfitted = unfitted.including(number) }
  }

  expect find_steps(contacts, unfitted) == plain.find_steps(contacts, unfitted)
}

test "128 contacts can make 256 steps" {
  contacts = List.filled_by(128, n => Contact.ground(2 * (127 - n), 1))
  expect find_steps(contacts, no_contacts).size == 256
  expect find_steps(contacts, no_contacts) == plain.find_steps(contacts, no_contacts)
}

test "depths whose hashes collide still get one step each" {
  rival = List.filled_by(1000, n => n + 1).first_where(depth => hash(depth) == hash(0))
    else panic("no collision")
  contacts = List.filled_by(128, _ => Contact.ground(0, rival))
  expect list_changes(contacts, no_contacts).size == 256
  expect find_steps(contacts, no_contacts).map(step => step.depth) == [0, rival]
  expect find_steps(contacts, no_contacts) == plain.find_steps(contacts, no_contacts)
}
