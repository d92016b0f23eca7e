// The tolerance band, which says what's mated at each depth in some part, and what is in every
// part.

import ./fast
import ./pins { Pin, are_well_formed, are_within_limits, earliest_part, latest_part }
import ./sets { ContactSet, no_contacts }
import ./steps { Step, sets_at }

// A contact may be touching or wiped if it is in at least one part, and surely is if it is in all.
pub data BandStep {
  depth: Int,
  may_be_touching: ContactSet = no_contacts,
  surely_touching: ContactSet = no_contacts,
  may_be_wiped: ContactSet = no_contacts,
  surely_wiped: ContactSet = no_contacts,
}

// What may be mated is what's mated in the earliest part, and what surely is, is what's mated in
// the latest. So the band is the sweeps of those two, side by side.
pub fn find_band_steps(pins: [Pin]) -> List<BandStep> {
  require are_within_limits(pins)
  proved require are_well_formed(pins)

  earliest = fast.find_steps(earliest_part(pins))
  latest = fast.find_steps(latest_part(pins))
  depths_of_either(earliest, latest).map(depth => combine(earliest, latest, depth))
}

fn depths_of_either(a: [Step], b: [Step]) -> List<Int> {
  var depths = a.map(step => step.depth) + b.map(step => step.depth)
  depths.sort()
  depths.dedup()
  depths
}

fn combine(earliest: [Step], latest: [Step], depth: Int) -> BandStep {
  may = sets_at(earliest, depth)
  surely = sets_at(latest, depth)
  BandStep {
    depth,
    may_be_touching: may.touching,
    surely_touching: surely.touching,
    may_be_wiped: may.wiped,
    surely_wiped: surely.wiped,
  }
}
