import random
import ./fit { Span }

fn window(length: (Int, Int), width: (Int, Int) = (0, 0)) -> Window {
  Window {
    length: Span { low: length.0, high: length.1 },
    width: Span { low: width.0, high: width.1 },
  }
}

// For each pattern that's found, the positions of the windows that it's in.
fn suited(windows: [Window], limit: Size) -> List<List<Int>> {
  positions = List.filled_by(windows.size, at => at)
  find_patterns(windows, limit)
    .map(pattern => positions.filter(at => windows[at].has(pattern)))
    .sorted()
}

test "rolls that overlap share a pattern" {
  expect suited([window((0, 20), (0, 8)), window((10, 30), (4, 40))], 3) == [[0, 1]]
}

test "rolls that match in length but not in width get their own patterns" {
  expect suited([window((0, 4), (10, 12)), window((0, 4), (0, 2))], 3) == [[0], [1]]
}

test "with too few groups, the rarest rolls are left out" {
  windows = [50, 0, 0, 90, 90, 90].map(low => window((low, low + 2)))
  expect suited(windows, 2) == [[1, 2], [3, 4, 5]]
}

test "a roll that no pattern suits doesn't use up a group" {
  expect find_patterns([], 3) == []
  expect suited([window((5, 4)), window((8, 8))], 3) == [[1]]
}

test "the most popular pattern is passed over if it would cost a group" {
  windows = [(0, 0), (0, 5), (0, 5), (5, 9), (5, 9), (9, 9)].map(length => window(length))
  expect suited(windows, each(2, 3)) == [[0, 1, 2], [3, 4, 5]]
}

// The model. It tries every way to give each window a group or none, and returns the fewest that
// are left out and then the fewest groups. `groups` has what each group's windows have in common.
fn best_possible(windows: [Window], groups: [Window], limit: Int) -> (Int, Int) {
  first = windows.first() else return (0, groups.size)
  (misses, group_count) = best_possible(windows[1..], groups, limit)
  var best = (misses + 1, group_count)
  if groups.size < limit {
    best = min(best, best_possible(windows[1..], groups + [first], limit))
  }

  for index, group in groups {
    var joined = copy groups
    joined[index] = group.overlap(first)
    if not joined[index].is_empty() { best = min(best, best_possible(windows[1..], joined, limit)) }
  }

  best
}

fn scattered(seed: u64, count: Size, spread: u8, widest: u8) -> List<Window> {
  var rng = random.new(seed)
  List.filled_by(count, _ => {
    (length, width) = (rng.below(Int(spread)), rng.below(Int(spread)))
    window((length, length + rng.below(Int(widest))), (width, width + rng.below(Int(widest))))
  })
}

test "a small lot gets the fewest exceptions, and then the fewest groups" (seed: u64) {
  windows = scattered(seed, 9, spread: 8, widest: 8)
  limit = Size(seed % 4) + 1
  patterns = find_patterns(windows, limit)
  expect (left_out(windows, patterns).size, patterns.size) == best_possible(windows, [], limit)
}

test "a search that runs out of effort keeps its guess" {
  windows = scattered(1, 50, spread: 40, widest: 20).sorted_by(window => window.length.high)
  guess = refined([], windows, 4)
  var search = Search { effort_left: 100 }
  expect search.improve(guess, windows, 4) == guess
}

test "annealing alone finds the best plan for these small lots" {
  for seed in 0..12 {
    windows = scattered(u64(seed), 9, spread: 8, widest: 8)
    limit = Size(seed % 4) + 1
    patterns = annealed([], windows, limit, runs: 5)
    expect (left_out(windows, patterns).size, patterns.size) == best_possible(windows, [], limit)
  }
}

test "annealing drops the patterns that aren't needed, down to the last" {
  windows = [window((0, 5)), window((2, 7)), window((5, 9))]
  start = windows.map(window => window.middle())
  expect annealed(start, windows, 3) == [Pattern { length: 5, width: 0 }]
}

test "annealing counts the first and the last of a thousand rolls, whatever their signs" {
  var windows = List.filled_by(1_000, at => window((at * 3 - 999, at * 3 - 999), (-at, 7)))
  windows[999] = windows[0]
  expect annealed([], windows, 1, runs: 1).map(pattern => pattern.length) == [-999]
}
