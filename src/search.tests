import ./fit { Span }

fn window(length: (Int, Int), width: (Int, Int) = (0, 0)) -> Window {
  Window {
    length: Span { low: length.0, high: length.1 },
    width: Span { low: width.0, high: width.1 },
  }
}

fn lengths_of(patterns: [Pattern]) -> List<Int> { patterns.map(pattern => pattern.length) }

test "a pattern is in the middle of what its rolls allow" {
  expect find_patterns([window((0, 20), (0, 8)), window((10, 30), (4, 40))], 3)
    == [Pattern { length: 15, width: 6 }]
}

test "rolls that match in length but not in width get their own patterns" {
  expect find_patterns([window((0, 4), (10, 12)), window((0, 4), (0, 2))], 3)
    == [Pattern { length: 2, width: 1 }, Pattern { length: 2, width: 11 }]
}

test "with too few groups, the rarest rolls are left out" {
  windows = [50, 0, 0, 90, 90, 90].map(low => window((low, low + 2)))
  expect lengths_of(find_patterns(windows, 2)) == [1, 91]
}

test "a roll that no pattern suits doesn't use up a group" {
  expect find_patterns([], 3) == []
  expect lengths_of(find_patterns([window((5, 4)), window((8, 8))], 3)) == [8]
}
