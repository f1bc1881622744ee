// Lemmas about the definitions in sheets.stet.
part of sheets

// Rolls that some pattern suits have only one middle.
pub proof fn only_middle(window: Window, lot: Lot, rolls: [Name]) {
  require is_allowed_by(window, lot, rolls), not window.is_empty()
  claim every pattern: Pattern {
    is_middle(pattern, lot, rolls)
      == (pattern.length == (window.length.low + window.length.high).floor_div(2)
        and pattern.width == (window.width.low + window.width.high).floor_div(2))
  }

  prove every other: Window {
    if is_allowed_by(other, lot, rolls) { other == window }
  } by {
    only_window(window, other, lot, rolls)
  }
}

proof fn only_window(a: Window, b: Window, lot: Lot, rolls: [Name]) {
  require is_allowed_by(a, lot, rolls), is_allowed_by(b, lot, rolls), not a.is_empty()
  claim a == b

  same_answer(Pattern { length: a.length.low, width: a.width.low }, a, b, lot, rolls)
  same_answer(Pattern { length: a.length.high, width: a.width.high }, a, b, lot, rolls)
  same_answer(Pattern { length: b.length.low, width: b.width.low }, a, b, lot, rolls)
  same_answer(Pattern { length: b.length.high, width: b.width.high }, a, b, lot, rolls)
}

proof fn same_answer(pattern: Pattern, a: Window, b: Window, lot: Lot, rolls: [Name]) {
  require is_allowed_by(a, lot, rolls), is_allowed_by(b, lot, rolls)
  claim a.has(pattern) == b.has(pattern)
}

pub proof fn same_places(
  lot: Lot,
  patterns: [Pattern],
  a: Map<Name, Pattern>,
  b: Map<Name, Pattern>,
) {
  require a == b
  claim every place: Int? {
    rolls_at(place, lot, patterns, a) == rolls_at(place, lot, patterns, b)
  }

  claim groups_of(lot, patterns, a) == groups_of(lot, patterns, b)

  prove every roll: Name {
    place_of(lot, roll, patterns, a) == place_of(lot, roll, patterns, b)
  }
}

pub proof fn only_reason(lot: Lot, roll: Name, a: Reason, b: Reason) {
  require is_reason(a, lot, roll), is_reason(b, lot, roll), a is not :late, b is not :late
  claim a == b

  prove every window: Window {
    if is_allowed_by(window, lot, [roll]) and a is :no_group(one) and b is :no_group(other) {
      one == other
    }
  } by {
    only_middle(window, lot, [roll])
  }
}
