// Lemmas for the proof that centering ends.
part of plans

spec fn are_suited(lot: Lot, groups: [Group]) -> Bool {
  every group in groups {
    every roll in group.rolls { may_cut(lot, roll, group.pattern) }
  }
}

// If no roll loses its pattern, the count of those without one shows whether any has gained one.
proof fn fewer_left_out(lot: Lot, before: [Pattern], after: [Pattern]) {
  require every roll: Name {
    if has_pattern(lot, roll, before) { has_pattern(lot, roll, after) }
  }

  claim count_left_out(lot, after) <= count_left_out(lot, before)
  claim if count_left_out(lot, after) == count_left_out(lot, before) {
    every roll: Name {
      if has_pattern(lot, roll, after) { has_pattern(lot, roll, before) }
    }
  }
}

// If every roll that has a pattern is held, and no two groups share one, each group keeps its
// rolls.
proof fn held_groups_stay(
  lot: Lot,
  groups: [Group],
  patterns: [Pattern],
  held: Map<Name, Pattern>,
) {
  require are_suited(lot, groups), every group in groups { is_centered(lot, group) }
  require patterns.size == groups.size
  require every j in 0..groups.size {
    patterns[j] == groups[j].pattern and every i in 0..j { patterns[i] != patterns[j] }
  }

  require every group in groups {
    every roll in group.rolls { held.get(roll) == group.pattern }
  }

  require every roll: Name {
    if has_pattern(lot, roll, patterns) {
      any group in groups { group.rolls.has(roll) }
    }
  }

  claim every group in groups_of(lot, patterns, held) { is_centered(lot, group) }

  prove every at, group in groups {
    every roll in group.rolls { place_of(lot, roll, patterns, held) == at }
  }

  prove every at, group in groups {
    every roll in rolls_at(at, lot, patterns, held) { group.rolls.has(roll) }
  }

  prove every at, group in groups {
    every roll in group.rolls { rolls_at(at, lot, patterns, held).has(roll) }
  }

  prove every at, group in groups {
    sheets.is_middle(group.pattern, lot, rolls_at(at, lot, patterns, held))
  } by {
    same_middle(group.pattern, lot, group.rolls, rolls_at(at, lot, patterns, held))
  }
}

proof fn same_middle(pattern: Pattern, lot: Lot, a: [Name], b: [Name]) {
  require every roll in a { b.has(roll) }, every roll in b { a.has(roll) }
  claim if sheets.is_middle(pattern, lot, a) { sheets.is_middle(pattern, lot, b) }
}
