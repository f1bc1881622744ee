// Lemmas for the proof that the search ends.
part of search

spec fn unsuited(windows: [Window], patterns: [Pattern]) -> [Window] {
  windows.filter(window => not patterns.any(pattern => window.has(pattern)))
}

// Replacing a pattern only matters to the windows that the others leave out.
proof fn one_replaced(windows: [Window], patterns: [Pattern], index: Int, next: Pattern) {
  require 0 <= index < patterns.size

  spec rest = unsuited(windows, patterns[..index] + patterns[index + 1..])
  claim missed(windows, patterns.with_item_at(index, next)) + rest.count(window => window.has(next))
    == missed(windows, patterns) + rest.count(window => window.has(patterns[index]))
}

proof fn one_added(windows: [Window], skipped: Int, patterns: [Pattern], first: Pattern) {
  require 0 <= skipped <= windows.size
  claim missed(windows, patterns + [first])
    <= skipped + missed(unsuited(windows[skipped..], [first]), patterns)

  prove missed(windows[skipped..], patterns + [first])
    == missed(unsuited(windows[skipped..], [first]), patterns)
}
