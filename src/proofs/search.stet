// Lemmas for the proof that the search ends.
part of search

// The same windows as `left_out` returns, for the lemmas below.
spec fn windows_left_out(windows: [Window], patterns: [Pattern]) -> [Window] {
  windows.filter(window => not patterns.any(pattern => window.has(pattern)))
}

// Replacing a pattern only matters to the windows that the others leave out.
proof fn one_replaced(windows: [Window], patterns: [Pattern], index: Int, next: Pattern) {
  require 0 <= index < patterns.size

  spec rest = windows_left_out(windows, patterns[..index] + patterns[index + 1..])
  claim count_left_out(windows, patterns.with_item_at(index, next))
      + rest.count(window => window.has(next))
    == count_left_out(windows, patterns) + rest.count(window => window.has(patterns[index]))
}

proof fn one_added(windows: [Window], skipped: Int, patterns: [Pattern], first: Pattern) {
  require 0 <= skipped <= windows.size
  claim count_left_out(windows, patterns + [first])
    <= skipped + count_left_out(windows_left_out(windows[skipped..], [first]), patterns)

  prove count_left_out(windows[skipped..], patterns + [first])
    == count_left_out(windows_left_out(windows[skipped..], [first]), patterns)
}
