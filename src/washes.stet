// One roll's test wash.

pub type Test =
  | untested
  | set_aside  // The technician took the roll out, as for a torn square.
