// A plan that's proposed for a lot.
part proofs/plans

import ./deliveries
import ./fit { Pattern, Window }
import ./lots { Lot }
import ./names { Name }
import ./search
import ./sheets {
  are_apart, count_left_out, Group, groups_of, has_pattern, is_centered, may_cut, place_of,
  rolls_at, Sheet,
}

// How long rolls may go on changing groups. The most that 1,500 drawn lots needed was 25 rounds.
const max_free_rounds = 200

// `lot` is the lot as it was when the patterns were chosen, and they're for the new groups of its
// current delivery. `held` has the rolls that are kept with a pattern even if another is as close
// or closer, and is nearly always empty.
pub data Plan { lot: Lot, patterns: List<Pattern>, held: Map<Name, Pattern> }

pub fn Plan.sheet(self) -> Sheet { deliveries.whole_sheet(@lot, @patterns, @held) }

// Returns none if the lot isn't approved.
pub fn approved_plan(lot: Lot) -> Plan? {
  approval = try lot.approval
  Plan { lot: lot.before_approval(), patterns: approval.patterns, held: approval.held }
}

// Plans the rolls that no approval covers. Those that an approved group suits need no pattern.
pub fn propose(lot: Lot) -> Plan {
  spec approved = deliveries.sheet_of(lot.for_plan(), lot.for_plan().earlier).groups.size

  // **Middle.** Each new group's enlargement is the middle of what the rolls listed under it allow.
  claim every at, group in result.sheet().groups { at < approved or is_centered(lot, group) }

  // **Terms.** Each roll that's newly grouped is within the tolerances that the lot has now.
  claim every group in result.sheet().groups {
    every roll in group.rolls { not lot.is_open(roll) or may_cut(lot, roll, group.pattern) }
  }

  // The search and the centering both come to an end.
  claim terminates

  // The plan is for this lot, and keeps its limit on groups.
  claim identical(result.lot, lot.for_plan())
  claim result.sheet().groups.size <= lot.terms.max_groups

  planned = lot.for_plan()
  standing = deliveries.sheet_of(planned, planned.earlier).patterns()
  rest = deliveries.only_unsuited(planned.only_delivery(planned.current_delivery()), standing)
  windows = rest.rolls.filter_map((_, test) => rest.window_of(test))
  own = settled(rest, search.find_patterns(windows, lot.terms.max_groups - standing.size))
  proof deliveries.centered_in_whole(rest, lot, own.patterns, own.held)
  Plan { ..own, lot: planned }
}

// Moving each pattern to the middle of its rolls can leave a roll closer to another pattern, and
// moving that roll can shift the middles again. So this repeats both until nothing moves. If that
// goes round in a circle, it holds the rolls that would be no closer in another group. After a
// second circle, or when its rounds run out, it holds them all, since the middle comes first.
//
// `lot` has just one delivery. A roll's own group always suits it, so no round adds an exception or
// a group.
fn settled(lot: Lot, start: [Pattern], rounds: Size = max_free_rounds) -> Plan {
  claim terminates
  claim identical(result.lot, lot)
  claim every group in groups_of(lot, result.patterns, result.held) { is_centered(lot, group) }

  // Settling adds no pattern, and any roll that had a pattern still has one.
  claim result.patterns.size <= start.size
  claim every roll: Name {
    if has_pattern(lot, roll, start) { has_pattern(lot, roll, result.patterns) }
  }

  var patterns = copy start, held = Map<Name, Pattern>()
  var holds_ties = false, tried = List<List<Group>>()
  for _ in 0..rounds {
    // Each group's new pattern suits all of its rolls.
    invariant every roll: Name {
      if has_pattern(lot, roll, start) { has_pattern(lot, roll, patterns) }
    }

    groups = sheets.make(lot, patterns, held).groups
    moved = recentered(lot, groups)
    if moved == groups { return Plan { lot, patterns, held } }

    if tried.has(moved) {
      if holds_ties { break }
      holds_ties = true
      tried.clear()
    }

    tried.push(moved)
    patterns = moved.map(group => group.pattern)
    held = if holds_ties { tied_rolls(lot, moved) } else { Map() }
  }

  held_in_place(Plan { lot, patterns, held })
}

// Centers the groups with every roll held in its own. A group then only changes if an exception
// joins it or another group gets the same pattern, so each round but the last leaves one fewer
// exception or pattern.
fn held_in_place(start: Plan) -> Plan {
  claim terminates
  claim identical(result.lot, start.lot)
  claim every group in groups_of(start.lot, result.patterns, result.held) {
    is_centered(start.lot, group)
  }

  claim result.patterns.size <= start.patterns.size
  claim every roll: Name {
    if has_pattern(start.lot, roll, start.patterns) {
      has_pattern(start.lot, roll, result.patterns)
    }
  }

  lot = start.lot
  var plan = copy start
  loop {
    decreases count_left_out(lot, plan.patterns) + plan.patterns.size

    sheet = sheets.make(lot, plan.patterns, plan.held)
    moved = recentered(lot, sheet.groups)
    next = holding(lot, moved)
    next_sheet = sheets.make(lot, next.patterns, next.held)
    prove every roll: Name {
      has_pattern(lot, roll, plan.patterns) == any group in moved { group.rolls.has(roll) }
    }

    prove every roll: Name {
      if has_pattern(lot, roll, plan.patterns) { has_pattern(lot, roll, next.patterns) }
    }

    proof fewer_left_out(lot, plan.patterns, next.patterns)
    if next_sheet.exceptions.size == sheet.exceptions.size and next.patterns.size == moved.size {
      proof held_groups_stay(lot, moved, next.patterns, next.held)
      return next
    }

    plan = next
  }
}

// The plan that keeps each of these rolls with its group's pattern.
fn holding(lot: Lot, groups: [Group]) -> Plan {
  proved require are_apart(groups)
  claim terminates
  claim identical(result.lot, lot)
  claim every group in groups {
    result.patterns.has(group.pattern)
      and every roll in group.rolls { result.held.get(roll) == group.pattern }
  }

  claim result.patterns.size <= groups.size
  claim if result.patterns.size == groups.size {
    every j in 0..groups.size {
      result.patterns[j] == groups[j].pattern
        and every i in 0..j { result.patterns[i] != result.patterns[j] }
    }
  }

  var patterns = List<Pattern>(), held = Map<Name, Pattern>()
  for done, group in groups {
    invariant every earlier in groups[..done] { patterns.has(earlier.pattern) }
    invariant if patterns.size == done {
      every j in 0..done {
        patterns[j] == groups[j].pattern and every i in 0..j { patterns[i] != patterns[j] }
      }
    }

    if not patterns.has(group.pattern) { patterns.push(group.pattern) }
  }

  for done, group in groups {
    for at, roll in group.rolls {
      invariant every earlier in groups[..done] {
        every name in earlier.rolls { held.get(name) == earlier.pattern }
      }

      invariant every name in group.rolls[..at] { held.get(name) == group.pattern }

      held[roll] = group.pattern
    }
  }

  Plan { lot, patterns, held }
}

// The same groups, each in its middle, and in order of their patterns.
fn recentered(lot: Lot, groups: [Group]) -> List<Group> {
  proved require are_suited(lot, groups) and are_apart(groups)
  claim terminates
  claim result.size == groups.size
  claim are_suited(lot, result) and are_apart(result)
  claim every group in result { is_centered(lot, group) }
  claim every roll: Name {
    (any group in result { group.rolls.has(roll) }) == any group in groups { group.rolls.has(roll) }
  }

  groups
    .map(group => centered(lot, group))
    .sorted_by(group => (group.pattern.length, group.pattern.width))
}

fn centered(lot: Lot, group: Group) -> Group {
  claim is_centered(lot, result) and result.rolls == group.rolls
  claim every roll in group.rolls {
    if every name in group.rolls { may_cut(lot, name, group.pattern) } {
      may_cut(lot, roll, result.pattern)
    }
  }

  var allowed = window_of(lot, group.rolls[0])
  for at, roll in group.rolls {
    invariant every pattern: Pattern {
      allowed.has(pattern)
        == (may_cut(lot, group.rolls[0], pattern)
          and every name in group.rolls[..at] { may_cut(lot, name, pattern) })
    }

    allowed = allowed.overlap(window_of(lot, roll))
  }

  Group { ..group, pattern: allowed.middle() }
}

// The rolls that would go to another group, though it's no closer than their own.
fn tied_rolls(lot: Lot, groups: [Group]) -> Map<Name, Pattern> {
  patterns = groups.map(group => group.pattern)
  var held = Map<Name, Pattern>()
  for group in groups {
    for roll in group.rolls {
      window = window_of(lot, roll)
      closest = patterns[window.find_closest(patterns) else panic("a roll's own group suits it")]
      is_tied = window.distance_to(closest) == window.distance_to(group.pattern)
      if is_tied and closest != group.pattern { held[roll] = group.pattern }
    }
  }

  held
}

fn window_of(lot: Lot, roll: Name) -> Window {
  claim every pattern: Pattern { result.has(pattern) == may_cut(lot, roll, pattern) }

  lot.window_of(lot.rolls[roll]) else panic("a grouped roll has readings")
}
