import makeorder { Margin, Pin, margins }
import ./answers { rows }
import ./designs {
  any_small_design, deepest_ground, e14, every_part, largest, lopsided, margin_in, pair,
  smallest_margin, two_early_signals,
}

test "a row has the margin as drawn, and the worst one" {
  expect rows(pair(800)) == [(1, 0, 0, -50)]
  expect rows(pair(850)) == [(1, 0, 50, 0)]
  expect rows(lopsided) == [(1, 0, 10, 0)]
  expect rows([Pin.ground(200, 600), Pin.signal(800, 500, ground: 0)]) == [(1, 0, 0, 0)]
}

test "a design with early signals gets its whole report, worst first" {
  expect rows(two_early_signals)
    == [(3, 1, -650, -700), (0, 1, -10, -40), (2, 1, 100, 60), (5, 4, 60, 60)]
}

test "a design with no signals has an empty report" {
  expect rows([]).is_empty() and rows(deepest_ground).is_empty()
}

test "margins can be as far apart as Ints go" {
  deepest = Int.max_value()
  pins = [
    Pin.ground(0, 0),
    Pin.signal(deepest, 0, ground: 0),
    Pin.ground(0, 0, late: deepest),
    Pin.signal(deepest, 0, ground: 2, early: deepest),
  ]

  expect rows(pins) == [(3, 2, deepest, -deepest), (1, 0, deepest, deepest)]
}

test "the largest design has 127 rows" {
  report = rows(largest())
  expect report.size == 127 and report[0] == (1, 0, 6 * e14, 4 * e14)
}

test "in a long report, ties go by signal number" {
  pins = List.filled_by(127, n => Pin.signal(10, 0, ground: 127, early: n % 2)) + [Pin.ground(0, 0)]
  expect margins(pins).map(row => row.signal)
    == List.filled_by(63, n => 2 * n + 1) + List.filled_by(64, n => 2 * n)
}

test "the report is what checking every part would give" (_run: u8) {
  pins = any_small_design()
  parts = every_part(pins)
  var expected = List<Margin>()
  for signal, pin in pins {
    :signal(ground) = pin.contact.role else continue
    drawn = margin_in(pins.map(each => each.contact), signal, ground)
    expected.push(Margin { signal, ground, drawn, worst: smallest_margin(parts, signal, ground) })
  }

  expect margins(pins) == expected.sorted_by(row => (row.worst, row.signal))
}
