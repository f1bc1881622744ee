// One roll's test wash: the readings of its square, and whether they can be trusted.
part proofs/washes

import ./rejection { Rejection }
import ./sizing { Length }

// A square's two sides after the wash.
pub data Reading { length: Length, width: Length }

pub type Doubt =
  | unusual    // The square shrank or grew more than denim normally does.
  | outlier    // It's far from the lot's other squares.
  | sideways   // Its length and width seem to have been swapped.
  | unchecked  // The lot has too few other squares to compare it with.

pub type Test =
  | untested
  | single(Reading)             // One reading, with no reason to doubt it.
  | doubted(Reading, Doubt)     // It's waiting for a second reading.
  | disputed(Reading, Reading)  // It's waiting for a third.
  | confirmed(List<Reading>)    // The readings that agree with another.
  | erratic(List<Reading>)      // No two of the three agree.
  | set_aside                   // The technician took the roll out, as for a torn square.

// These are in thousandths of the square's side.
const max_usual_shrinkage = 150
const max_usual_growth = 20
const max_gap_from_median = 30
const max_gap_between_readings = 4
const max_gap_between_even_sides = 10

const min_readings_for_median = 3

// ## The rules of doubt
//
// These have their own figures, so that a slip in the code or its constants can't change them too.

// The square shrank by over 15% or grew by over 2%.
pub spec fn is_unusual(reading: Reading, square: Length) -> Bool {
  any side in [reading.length, reading.width] {
    side.units * 100 < square.units * 85 or side.units * 100 > square.units * 102
  }
}

// Both sides are within 0.4% of the square's.
spec fn are_alike(a: Reading, b: Reading, square: Length) -> Bool {
  (a.length.units - b.length.units).abs() * 250 <= square.units
    and (a.width.units - b.width.units).abs() * 250 <= square.units
}

// The readings that a lot's median is taken from.
pub spec fn compared(tests: [Test]) -> [Reading] { tests.filter_map(test => counted(test)) }

pub spec fn counted(test: Test) -> Reading? {
  match test {
    :single(reading) | :doubted(reading, _) => reading
    :confirmed(readings) => readings.first()
    else => none
  }
}

// A lot has a median once it has three readings to compare.
spec fn is_median(median: Reading, readings: [Reading]) -> Bool {
  readings.size >= 3
    and is_median_side(median.length, readings.map(it => it.length))
    and is_median_side(median.width, readings.map(it => it.width))
}

// At most half of the sides are shorter, and under half are longer. So of an even number, it's the
// longer of the middle two.
spec fn is_median_side(side: Length, sides: [Length]) -> Bool {
  sides.count(it => it < side) * 2 <= sides.size and sides.count(it => it > side) * 2 < sides.size
}

// The reading is over 3 points of shrinkage from the median.
pub spec fn stands_out(reading: Reading, others: [Reading], square: Length) -> Bool {
  any median: Reading {
    is_median(median, others)
      and (is_far(reading.length, median.length, square)
        or is_far(reading.width, median.width, square))
  }
}

spec fn is_far(side: Length, other: Length, square: Length) -> Bool {
  (side.units - other.units).abs() * 100 > square.units * 3
}

// The reading is over 1% of the square longer in one direction, and the median is in the other.
pub spec fn looks_sideways(reading: Reading, others: [Reading], square: Length) -> Bool {
  any median: Reading {
    is_median(median, others)
      and ((exceeds(reading.length, reading.width, square)
          and exceeds(median.width, median.length, square))
        or (exceeds(reading.width, reading.length, square)
          and exceeds(median.length, median.width, square)))
  }
}

spec fn exceeds(side: Length, other: Length, square: Length) -> Bool {
  (side.units - other.units) * 100 > square.units
}

// ## Judging a reading

// No wash halves a square or stretches it by half, so such a reading is a slip, as of the unit.
// Repeating it mustn't get it accepted.
pub fn is_possible(reading: Reading, square: Length) -> Bool {
  [reading.length, reading.width].all(side => square <= side * 2 <= square * 3)
}

fn is_usual(reading: Reading, square: Length) -> Bool {
  [reading.length, reading.width].all(side => {
    square * -max_usual_growth <= (square - side) * 1_000 <= square * max_usual_shrinkage
  })
}

fn are_within(thousandths: u8, a: Reading, b: Reading, square: Length) -> Bool {
  max((a.length - b.length).abs(), (a.width - b.width).abs()) * 1_000 <= square * Int(thousandths)
}

fn agree(a: Reading, b: Reading, square: Length) -> Bool {
  are_within(max_gap_between_readings, a, b, square)
}

// Returns a lot's median length and median width, if it has enough readings to compare one with.
pub fn median_of(tests: [Test]) -> Reading? {
  claim (result is none) == (compared(tests).size < 3)
  claim every reading: Reading { is_median(reading, compared(tests)) == (result == reading) }
  claim every reading: Reading {
    every square: Length {
      stands_out(reading, compared(tests), square)
        == (result is some(median) and is_outlier(reading, median, square))
    }
  }

  claim every reading: Reading {
    every square: Length {
      looks_sideways(reading, compared(tests), square)
        == (result is some(median) and is_sideways(reading, median, square))
    }
  }

  readings = tests.filter_map(test => test.best_guess())
  prove readings == compared(tests)
  if readings.size < min_readings_for_median { return none }
  median = Reading {
    length: median_side(readings.map(reading => reading.length)),
    width: median_side(readings.map(reading => reading.width)),
  }

  prove every reading: Reading {
    if is_median(reading, readings) {
      reading.length == median.length and reading.width == median.width
    }
  }

  prove is_median(median, compared(tests))
  median
}

fn median_side(sides: [Length]) -> Length {
  require sides.size > 0
  claim every side: Length { is_median_side(side, sides) == (side == result) }

  sorted = sides.sorted()
  prove every side: Length {
    is_median_side(side, sides) == (side == sorted[sides.size / 2])
  } by {
    only_median(side, sides, sorted)
  }

  sorted[sides.size / 2]
}

// Judges a single reading by its lot's median. A lot that isn't complete may still get one.
pub fn doubt_about(
  reading: Reading,
  median: Reading?,
  square: Length,
  is_complete: Bool,
) -> Doubt? {
  match median {
    some(usual) if is_outlier(reading, usual, square) => :outlier
    some(usual) if is_sideways(reading, usual, square) => :sideways
    none if is_complete => :unchecked
    else => none
  }
}

fn is_outlier(reading: Reading, median: Reading, square: Length) -> Bool {
  not are_within(max_gap_from_median, reading, median, square)
}

// Swapped sides can each be near the median. Only cloth that shrinks more one way shows them up.
fn is_sideways(reading: Reading, median: Reading, square: Length) -> Bool {
  lean(reading, square) * lean(median, square) == -1
}

// 1 if the length is clearly the longer side, -1 if the width is, and otherwise 0.
fn lean(reading: Reading, square: Length) -> Int {
  gap = reading.length - reading.width
  if gap.abs() * 1_000 > square * max_gap_between_even_sides { gap.units.sign() } else { 0 }
}

// ## A test's steps

// A doubted reading counts, or the first few squares would decide what's normal for a whole lot.
fn Test.best_guess(self) -> Reading? {
  match self {
    :single(reading) | :doubted(reading, _) => reading
    :confirmed(readings) => readings.first()
    :untested | :disputed(_, _) | :erratic(_) | :set_aside => none
  }
}

// The readings that a plan may rely on, of which there are none while the test is in doubt.
pub fn Test.trusted(self) -> List<Reading> {
  match self {
    :single(reading) => [reading]
    :confirmed(readings) => readings
    :untested | :doubted(_, _) | :disputed(_, _) | :erratic(_) | :set_aside => []
  }
}

// The number of the reading that the desk is waiting for. Readings are numbered, so that one that's
// sent twice can't confirm itself.
pub fn Test.next_number(self) -> Int? {
  match self {
    :untested => 1
    :doubted(_, _) => 2
    :disputed(_, _) => 3
    :single(_) | :confirmed(_) | :erratic(_) | :set_aside => none
  }
}

pub fn Test.with_reading(self, number: Int, reading: Reading, square: Length) -> Test {
  // **Doubt.** A reading that was doubted counts only if another one agrees with it.
  claim if succeeds and result is :single(only) { self is :untested and only == reading }
  claim if succeeds and result is :confirmed(readings) {
    readings.size >= 2 and every a in readings { readings.count(b => are_alike(a, b, square)) >= 2 }
  }

  // A first reading is doubted exactly if the square is unusual.
  claim if succeeds and self is :untested {
    result
      == if is_unusual(reading, square) { :doubted(reading, :unusual) } else { :single(reading) }
  }

  // A repeat is kept with each earlier reading that it agrees with, and only with those.
  claim if succeeds and self is :doubted(first, _) {
    result
      == if are_alike(first, reading, square) {
        :confirmed([first, reading])
      } else {
        :disputed(first, reading)
      }
  }

  claim if succeeds and self is :disputed(first, second) {
    if are_alike(first, reading, square) or are_alike(second, reading, square) {
      result is :confirmed(kept)
        and kept == [first, second].filter(it => are_alike(it, reading, square)) + [reading]
    } else {
      result == :erratic([first, second, reading])
    }
  }

  // Any possible reading is taken, if it's the one that the desk is waiting for.
  claim succeeds == (is_possible(reading, square) and @next_number() == number)

  if not is_possible(reading, square) { fail Rejection.impossible }
  match (self, number) {
    (:untested, 1) => if is_usual(reading, square) {
      :single(reading)
    } else {
      :doubted(reading, :unusual)
    }
    (:doubted(first, _), 2) => if agree(first, reading, square) {
      :confirmed([first, reading])
    } else {
      :disputed(first, reading)
    }
    (:disputed(first, second), 3) => match (
      agree(first, reading, square),
      agree(second, reading, square),
    ) {
      (true, true) => :confirmed([first, second, reading])
      (true, false) => :confirmed([first, reading])
      (false, true) => :confirmed([second, reading])
      (false, false) => :erratic([first, second, reading])
    }
    else => fail Rejection.not_asked
  }
}
