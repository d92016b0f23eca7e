// What a sweep reports.

import ./sets { ContactSet }

// The contacts that are touching, and those that are fully wiped, at one depth.
pub data Step { depth: Int, touching: ContactSet, wiped: ContactSet }
