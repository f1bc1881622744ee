// Looks for patterns that suit many rolls, by simulated annealing. It keeps moving one pattern just
// far enough to suit some roll. A move that loses rolls is sometimes kept, ever more seldom, which
// lets all the patterns shift to places that no one move would gain by.
import random
import ./fit { Pattern, Span, Window }
import ./lots { max_rolls }

// In one run, the patterns take this many turns between them.
const turns = 8_000
const moves_per_turn = 16

// About one in three moves that lose this many rolls is kept, at the end of a run.
const last_temperature = 0.3

// A set of windows, with a bit for each.
const words = (max_rolls + 63) / 64
type Rolls = [u64; words]

// For each enlargement from `least` up, the windows that allow it in length, or else in width.
type Axis { least: Int, allowing: List<Rolls> }

fn Axis.new(spans: [Span]) -> Axis {
  least = spans.map(span => span.low).min() else panic("there's a window")
  most = spans.map(span => span.high).max() else panic("there's a window")
  var allowing = List<Rolls>.filled(most - least + 1, [0; words])
  for at, span in spans {
    for edit rolls in allowing[span.low - least..=span.high - least] {
      rolls[at / 64] |= u64(1) << (at % 64)
    }
  }

  Axis { least, allowing }
}

pub type Annealer { windows: List<Window>, lengths: Axis, widths: Axis, rng: random.Rng }

// The seed is fixed, so that a lot always gets the same plan.
pub fn Annealer.new(windows: [Window]) -> Annealer {
  require 1 <= windows.size <= max_rolls and windows.all(window => not window.is_empty())

  Annealer {
    windows,
    lengths: Axis(windows.map(window => window.length)),
    widths: Axis(windows.map(window => window.width)),
    rng: random.new(0),
  }
}

// Starts afresh with `count` patterns, and returns the best places that they reached.
pub fn Annealer.run(edit self, count: Size) -> List<Pattern> {
  require count >= 1
  claim terminates
  claim result.size == count

  var patterns = List.filled_by(count, _ => @drawn_window().middle())
  var best = copy patterns, most_suited = 0

  // The more rolls a pattern has, the more a small move can lose.
  first_temperature = last_temperature * (F64(@windows.size) / F64(count)).sqrt()
  cooling = (last_temperature / first_temperature).pow(1.0 / F64(turns))
  var temperature = first_temperature
  for turn in 0..turns {
    at = turn % count
    taken = @suited_by_others(patterns, at)
    suited_elsewhere = taken.sum(word => word.count_ones())
    var own = @count_suited(patterns[at], taken)
    for _ in 0..moves_per_turn {
      moved = nearest_in(@drawn_window(), patterns[at])
      next = @count_suited(moved, taken)
      if next >= own or @rng.chance((F64(next - own) / temperature).exp()) {
        (patterns[at], own) = (moved, next)
      }

      if suited_elsewhere + own > most_suited {
        (best, most_suited) = (patterns, suited_elsewhere + own)
      }
    }

    if most_suited == @windows.size { break }
    temperature *= cooling
  }

  best
}

fn Annealer.drawn_window(edit self) -> Window { @windows[@rng.below(@windows.size)] }

fn nearest_in(window: Window, pattern: Pattern) -> Pattern {
  Pattern {
    length: pattern.length.clamp(window.length.low, window.length.high),
    width: pattern.width.clamp(window.width.low, window.width.high),
  }
}

fn Annealer.suited_by(self, pattern: Pattern) -> Rolls {
  var rolls = @lengths.allowing[pattern.length - @lengths.least]
  by_width = @widths.allowing[pattern.width - @widths.least]
  for word in 0..words { rolls[word] &= by_width[word] }

  rolls
}

fn Annealer.suited_by_others(self, patterns: [Pattern], skipped: Int) -> Rolls {
  var rolls: Rolls = [0; words]
  for at, pattern in patterns {
    if at == skipped { continue }
    for word, bits in @suited_by(pattern) { rolls[word] |= bits }
  }

  rolls
}

// How many windows the pattern is in, besides those that are taken.
fn Annealer.count_suited(self, pattern: Pattern, taken: Rolls) -> Int {
  var count = 0
  for word, bits in @suited_by(pattern) { count += (bits & ~taken[word]).count_ones() }

  count
}
