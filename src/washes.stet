// One roll's test wash: the readings of its square, and whether they can be trusted.
import ./rejection { Rejection }
import ./sizing { Length }

// A square's two sides after the wash.
pub data Reading { length: Length, width: Length }

pub type Test =
  | untested
  | single(Reading)
  | set_aside  // The technician took the roll out, as for a torn square.

// No wash halves a square or stretches it by half, so such a reading is a slip, as of the unit.
// Repeating it mustn't get it accepted.
pub fn is_possible(reading: Reading, square: Length) -> Bool {
  [reading.length, reading.width].all(side => square <= side * 2 <= square * 3)
}

// Readings are numbered, so that one that's sent twice is never taken for a new one.
pub fn Test.next_number(self) -> Int? {
  match self {
    :untested => 1
    :single(_) | :set_aside => none
  }
}

pub fn Test.with_reading(self, number: Int, reading: Reading, square: Length) -> Test {
  if @next_number() != number { fail Rejection.not_asked }
  if not is_possible(reading, square) { fail Rejection.impossible }
  :single(reading)
}
