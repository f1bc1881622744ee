// Chooses a lot's patterns. It tries to leave out as few rolls as it can, and then to use as few
// patterns as it can. Nothing here has to be right for a plan to be safe, since sheets.stet only
// puts a roll with a pattern that suits it.
import ./fit { Pattern, Window }

// A pattern, and how many windows it's in.
data Choice { pattern: Pattern, suited: Int }

// Returns at most `limit` patterns, from the shortest to the longest.
pub fn find_patterns(windows: [Window], limit: Size) -> List<Pattern> {
  usable = windows.filter(window => not window.is_empty())
  centered(first_guess(usable, limit), usable).sorted_by(pattern => (pattern.length, pattern.width))
}

// Keeps adding the pattern that suits the most rolls that are left.
fn first_guess(windows: [Window], limit: Size) -> List<Pattern> {
  var patterns = List<Pattern>()
  while patterns.size < limit and best_choice(left_out(windows, patterns)) is some(choice) {
    patterns.push(choice.pattern)
  }

  patterns
}

fn left_out(windows: [Window], patterns: [Pattern]) -> List<Window> {
  windows.filter(window => not patterns.any(pattern => window.has(pattern)))
}

// Any pattern can be lengthened, without losing a roll, until it reaches the end of some window. So
// only those lengths need trying.
fn best_choice(windows: [Window]) -> Choice? {
  lengths = Set.of(windows.map(window => window.length.high)).keys()
  lengths.flat_map(length => choices_at(length, windows)).max_by(choice => choice.suited)
}

// Returns the patterns of this length that are worth trying: those whose width can't be changed to
// gain a roll without losing another.
fn choices_at(length: Int, windows: [Window]) -> List<Choice> {
  widths = windows.filter(window => window.length.has(length)).map(window => window.width)
  lows = widths.map(span => span.low).sorted()
  highs = widths.map(span => span.high).sorted()
  var choices = List<Choice>(), opened = 0
  for closed, width in highs {
    opened_before = opened
    while opened < lows.size and lows[opened] <= width { opened += 1 }

    if opened > opened_before {
      choices.push(Choice { pattern: Pattern { length, width }, suited: opened - closed })
    }
  }

  choices
}

// The search leaves its patterns at the edge of a tolerance. This moves each one to the middle of
// what its rolls allow, and drops any that has no rolls.
fn centered(patterns: [Pattern], windows: [Window]) -> List<Pattern> {
  var shared = Map<Size, Window>()
  for window in windows {
    index = window.find_closest(patterns) else continue
    shared[index] = window.overlap(shared.get(index) else window)
  }

  shared.map((_, window) => window.middle())
}
