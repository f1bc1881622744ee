// Predicts finished sizes, and works out which patterns bring a roll within tolerance.
//
// A garment is taken to shrink as its roll's square did:
//
//     finished = size * (1 + enlargement) * washed / square
import ./sizing { Length, Millimeters, Target, Terms }
import ./washes { Reading }

// Enlargements are in tenths of a percent, so this one doubles a pattern.
const whole = 1_000

// How much larger than the finished size a pattern is cut. It's negative for cloth that grows.
pub data Pattern { length: Int, width: Int }

// The enlargements from low to high, including both. It's empty if low is above high.
pub data Span { low: Int, high: Int }

// The patterns that suit a roll.
pub data Window { length: Span, width: Span }

// The formula above, with both sides multiplied out so that nothing is rounded.
pub spec fn is_in_tolerance(
  target: Target,
  square: Length,
  washed: Length,
  enlargement: Int,
) -> Bool {
  finished = target.size.units * washed.units * (1_000 + enlargement)
  smallest = (target.size.units - target.under.units) * square.units * 1_000
  largest = (target.size.units + target.over.units) * square.units * 1_000
  smallest <= finished <= largest
}

// Whichever of a roll's readings is the true one, its jeans come out right in both directions.
pub spec fn suits(pattern: Pattern, readings: [Reading], square: Length, terms: Terms) -> Bool {
  readings.size > 0 and every reading in readings {
    is_in_tolerance(terms.length, square, reading.length, pattern.length)
      and is_in_tolerance(terms.width, square, reading.width, pattern.width)
  }
}

// How far apart two patterns are. Approved sheets depend on this, as sheets.stet explains.
pub spec fn gap(a: Pattern, b: Pattern) -> Int {
  (a.length - b.length).abs() + (a.width - b.width).abs()
}

pub fn Span.has(self, enlargement: Int) -> Bool { @low <= enlargement <= @high }

fn Span.overlap(self, other: Span) -> Span {
  Span { low: max(@low, other.low), high: min(@high, other.high) }
}

fn Span.middle(self) -> Int { (@low + @high).floor_div(2) }

pub fn Window.has(self, pattern: Pattern) -> Bool {
  @length.has(pattern.length) and @width.has(pattern.width)
}

pub fn Window.is_empty(self) -> Bool { @length.low > @length.high or @width.low > @width.high }

pub fn Window.overlap(self, other: Window) -> Window {
  Window { length: @length.overlap(other.length), width: @width.overlap(other.width) }
}

// The pattern that leaves the most room for error.
pub fn Window.middle(self) -> Pattern {
  Pattern { length: @length.middle(), width: @width.middle() }
}

// Of the patterns that are in this window, finds the one that's nearest to its middle.
pub fn Window.find_closest(self, patterns: [Pattern]) -> Size? {
  claim if result is some(index) { index < patterns.size and @has(patterns[index]) }
  claim if result is none {
    every pattern in patterns { not @has(pattern) }
  }

  // Of those that are equally near, it's the first.
  claim if result is some(index) {
    every at, other in patterns {
      if @has(other) {
        gap(patterns[index], @middle()) < gap(other, @middle())
          or (gap(patterns[index], @middle()) == gap(other, @middle()) and index <= at)
      }
    }
  }

  index = try patterns.find_min_by(pattern => (not @has(pattern), @distance_to(pattern)))
  if @has(patterns[index]) { index } else { none }
}

// How far a pattern is from this window's middle.
pub fn Window.distance_to(self, pattern: Pattern) -> Int {
  middle = @middle()
  (pattern.length - middle.length).abs() + (pattern.width - middle.width).abs()
}

fn span_for(target: Target, square: Length, washed: Length) -> Span {
  claim every enlargement: Int {
    (result.low <= enlargement <= result.high)
      == is_in_tolerance(target, square, washed, enlargement)
  }

  divisor = target.size.units * washed.units
  smallest = (target.size.units - target.under.units) * square.units * whole
  largest = (target.size.units + target.over.units) * square.units * whole
  Span { low: smallest.ceil_div(divisor) - whole, high: largest.floor_div(divisor) - whole }
}

fn window_for_reading(reading: Reading, square: Length, terms: Terms) -> Window {
  Window {
    length: span_for(terms.length, square, reading.length),
    width: span_for(terms.width, square, reading.width),
  }
}

// Returns none if there are no readings.
pub fn window_for(readings: [Reading], square: Length, terms: Terms) -> Window? {
  // A window has every pattern that suits the roll, and no other.
  claim every pattern: Pattern {
    (result is some(found) and found.has(pattern)) == suits(pattern, readings, square, terms)
  }

  var window = window_for_reading(try readings.first(), square, terms)
  for reading in readings {
    window = window.overlap(window_for_reading(reading, square, terms))
  }

  window
}

// The same formula in tenths of a millimeter, rounded to the nearest, or to the even one of two.
pub spec fn prediction(target: Target, square: Length, washed: Length, enlargement: Int) -> Int {
  exact = target.size.units * washed.units * (1_000 + enlargement)
  divisor = square.units * 1_000
  (below, rest) = (exact.floor_div(divisor), exact.floor_mod(divisor))
  if rest * 2 + below.floor_mod(2) > divisor { below + 1 } else { below }
}

// The predicted size, to the nearest tenth of a millimeter.
pub fn finished_size(
  target: Target,
  square: Length,
  washed: Length,
  enlargement: Int,
) -> Millimeters {
  claim if is_in_tolerance(target, square, washed, enlargement) {
    result.units == prediction(target, square, washed, enlargement)
      and target.size - target.under <= result <= target.size + target.over
  }

  target.size.mul_div((whole + enlargement) * washed.units, whole * square.units, :half_even)
    else panic("a finished size is a few meters at most")
}
