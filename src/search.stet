// Chooses a lot's patterns. It tries to leave out as few rolls as it can, and then to use as few
// patterns as it can. Nothing here has to be right for a plan to be safe, since sheets.stet only
// puts a roll with a pattern that suits it.
part proofs/search

import ./annealing { Annealer }
import ./fit { Pattern, Window }

// How many windows the full search may look at, and how many runs of annealing follow if that isn't
// enough. They're counts and not times, so that a lot always gets the same plan.
const max_effort = 100_000_000
const annealing_runs = 100

// A pattern, and how many windows it's in.
data Choice { pattern: Pattern, suited: Int }

// How many of the windows have none of the patterns in them.
spec fn count_left_out(windows: [Window], patterns: [Pattern]) -> Int {
  windows.count(window => not patterns.any(pattern => window.has(pattern)))
}

// Returns at most `limit` patterns. They're at the edge of a tolerance, until plans.stet centers
// them.
pub fn find_patterns(windows: [Window], limit: Size) -> List<Pattern> {
  claim terminates
  claim result.size <= limit

  usable = windows.filter(window => not window.is_empty()).sorted_by(window => window.length.high)
  var search = Search { effort_left: max_effort }
  found = search.improve(refined([], usable, limit), usable, limit)
  if search.effort_left >= 0 { found } else { annealed(found, usable, limit) }
}

// ## A quick guess

// Keeps adding the pattern that suits the most rolls that are left, and then moves one pattern at a
// time for as long as that helps.
fn refined(start: [Pattern], windows: [Window], limit: Size) -> List<Pattern> {
  claim count_left_out(windows, result) <= count_left_out(windows, start)

  var patterns = copy start
  while patterns.size < limit and best_choice(left_out(windows, patterns)) is some(choice) {
    patterns.push(choice.pattern)
  }

  while move_one(edit patterns, windows) {
    decreases count_left_out(windows, patterns)
    invariant count_left_out(windows, patterns) <= count_left_out(windows, start)
  }

  patterns
}

// Returns false if no move of one pattern would leave fewer rolls out.
fn move_one(edit patterns: List<Pattern>, windows: [Window]) -> Bool {
  claim if result {
    count_left_out(windows, patterns) < count_left_out(windows, old patterns)
  } else {
    patterns == old patterns
  }

  for index in 0..patterns.size {
    rest = left_out(windows, patterns[..index] + patterns[index + 1..])
    choice = best_choice(rest) else continue
    suited = rest.count(window => window.has(choice.pattern))
    if suited > rest.count(window => window.has(patterns[index])) {
      proof one_replaced(windows, patterns, index, choice.pattern)
      patterns[index] = choice.pattern
      return true
    }
  }

  false
}

// The windows that have none of the patterns in them.
fn left_out(windows: [Window], patterns: [Pattern]) -> List<Window> {
  windows.filter(window => not patterns.any(pattern => window.has(pattern)))
}

// Any pattern can be lengthened, without losing a roll, until it reaches the end of some window. So
// only those lengths need trying.
fn best_choice(windows: [Window]) -> Choice? {
  lengths = Set.of(windows.map(window => window.length.high)).keys()
  lengths.flat_map(length => choices_at(length, windows)).max_by(choice => choice.suited)
}

// Returns the patterns of this length that are worth trying: those whose width can't be changed to
// gain a roll without losing another.
fn choices_at(length: Int, windows: [Window]) -> List<Choice> {
  widths = windows.filter(window => window.length.has(length)).map(window => window.width)
  lows = widths.map(span => span.low).sorted()
  highs = widths.map(span => span.high).sorted()
  var choices = List<Choice>(), opened = 0
  for closed, width in highs {
    opened_before = opened
    while opened < lows.size and lows[opened] <= width { opened += 1 }

    if opened > opened_before {
      choices.push(Choice { pattern: Pattern { length, width }, suited: opened - closed })
    }
  }

  choices
}

// ## A full search

type Search { effort_left: Int }

// Returns the best patterns that there are, or the best that it found before its effort ran out.
// The windows are in order of their greatest length.
fn Search.improve(edit self, guess: [Pattern], windows: [Window], limit: Size) -> List<Pattern> {
  claim terminates

  var best = copy guess
  loop {
    decreases count_left_out(windows, best)

    misses = left_out(windows, best).size
    prove misses == count_left_out(windows, best)
    if misses == 0 { break }

    // If a roll has to be left out, no pattern can be spared, since that roll could have had it.
    better = @cover(windows, limit, misses - 1) else return best
    best = refined(better, windows, limit)
    prove count_left_out(windows, best) < misses
  }

  while best.size > 1 { best = @cover(windows, best.size - 1, 0) else break }

  best
}

// Finds at most `limit` patterns that leave at most `misses` windows out.
//
// The first window is either left out or has a pattern in it. No other window ends sooner, so that
// pattern may as well be as long as the first window allows, and only its width has to be chosen.
fn Search.cover(edit self, windows: [Window], limit: Size, misses: Int) -> List<Pattern>? {
  claim terminates
  claim if result is some(found) {
    found.size <= limit and count_left_out(windows, found) <= misses
  }

  if windows.size <= misses { return [] }
  if limit == 0 { return none }
  for skipped in 0..=misses {
    rest = windows[skipped..]
    if not @spend(rest.size) or @must_miss_more(rest, limit, misses - skipped) { return none }
    first = rest[0]
    choices = choices_at(first.length.high, rest).filter(choice => first.has(choice.pattern))
    for choice in choices.sorted_by(choice => -choice.suited) {
      if not @spend(rest.size) { return none }
      others = left_out(rest, [choice.pattern])

      // allow(deep-input): each level uses up one of the lot's few groups
      patterns = @cover(others, limit - 1, misses - skipped) else continue
      proof one_added(windows, skipped, patterns, choice.pattern)
      return patterns + [choice.pattern]
    }
  }

  none
}

// A quick test for a hopeless branch. It deals the windows into piles in which no two overlap. A
// pattern suits only one window of a pile, so any that a pile has beyond `limit` are left out.
fn Search.must_miss_more(edit self, windows: [Window], limit: Int, misses: Int) -> Bool {
  var undealt = copy windows, certain_misses = 0
  while certain_misses <= misses {
    var pile = List<Window>(), others = List<Window>()
    for window in undealt {
      if not @spend(1 + pile.size) { return true }
      is_apart = pile.all(dealt => dealt.overlap(window).is_empty())
      if is_apart { pile.push(window) } else { others.push(window) }
    }

    if pile.size <= limit { return false }
    certain_misses += pile.size - limit
    undealt = others
  }

  true
}

fn Search.spend(edit self, effort: Int) -> Bool {
  @effort_left -= effort
  @effort_left >= 0
}

// ## For a lot that's too large for the full search

// Keeps the best of many runs. Once no roll is left out, the runs try for one pattern fewer.
fn annealed(
  start: [Pattern],
  windows: [Window],
  limit: Size,
  runs: Size = annealing_runs,
) -> List<Pattern> {
  claim terminates
  claim count_left_out(windows, result) <= count_left_out(windows, start)
  claim if start.size <= limit { result.size <= limit }

  var annealer = Annealer(windows), best = copy start
  for _ in 0..runs {
    misses = left_out(windows, best).size
    count = if misses == 0 { best.size - 1 } else { limit }
    if count < 1 { break }
    found = annealer.run(count)
    if (left_out(windows, found).size, found.size) < (misses, best.size) { best = found }
  }

  best
}
