// A plan that's proposed for a lot.
import ./fit { Pattern, Window }
import ./lots { Lot }
import ./names { Name }
import ./search
import ./sheets { Group, is_centered, may_cut, Sheet }

// `lot` is the lot as it was when the patterns were chosen. `held` has each roll that's kept with
// another pattern than its closest, and is nearly always empty.
pub data Plan { lot: Lot, patterns: List<Pattern>, held: Map<Name, Pattern> }

pub fn Plan.sheet(self) -> Sheet { sheets.make(@lot, @patterns, @held) }

// Returns none if the lot isn't approved.
pub fn approved_plan(lot: Lot) -> Plan? {
  approval = try lot.approval
  Plan { lot: lot.without_approval(), patterns: approval.patterns, held: approval.held }
}

pub fn propose(lot: Lot) -> Plan {
  // **Middle.** Each group's enlargement is the middle of what the rolls listed under it allow.
  claim every group in result.sheet().groups { is_centered(lot, group) }

  // The lot's limit on groups is kept.
  claim result.patterns.size <= lot.terms.max_groups

  windows = lot.rolls.filter_map((_, test) => lot.window_of(test))
  settled(lot, search.find_patterns(windows, lot.terms.max_groups))
}

spec fn has_pattern(lot: Lot, roll: Name, patterns: [Pattern]) -> Bool {
  any pattern in patterns { may_cut(lot, roll, pattern) }
}

// Which rolls stay in their groups when the patterns move.
type Hold =
  | nobody
  | ties  // Those that would be no closer in another group.
  | everybody

// Moving each pattern to the middle of its rolls can leave a roll closer to another pattern, and
// moving that roll can shift the middles again. So this repeats both until nothing moves. If that
// goes round in a circle, it holds more rolls where they are, since the middle comes first.
//
// A roll's own group always suits it, so no round adds an exception or a group.
fn settled(lot: Lot, start: [Pattern]) -> Plan {
  claim every group in result.sheet().groups { is_centered(lot, group) }

  // Settling adds no pattern, and any roll that had a pattern still has one.
  claim result.patterns.size <= start.size
  claim every roll: Name {
    if has_pattern(lot, roll, start) { has_pattern(lot, roll, result.patterns) }
  }

  var plan = Plan { lot, patterns: start, held: Map() }
  var hold = Hold.nobody, tried = List<List<Group>>()
  loop {
    invariant every roll: Name {
      if has_pattern(lot, roll, start) { has_pattern(lot, roll, plan.patterns) }
    }

    groups = plan.sheet().groups
    prove every roll: Name {
      if has_pattern(lot, roll, start) {
        any group in groups { group.rolls.has(roll) }
      }
    }

    moved = groups
      .map(group => centered(lot, group))
      .sorted_by(group => (group.pattern.length, group.pattern.width))
    if moved == groups { return plan }

    prove every roll: Name {
      if has_pattern(lot, roll, start) {
        any group in moved { may_cut(lot, roll, group.pattern) }
      }
    }

    if tried.has(moved) {
      hold = if hold is :nobody { :ties } else { :everybody }
      tried.clear()
    }

    tried.push(moved)
    plan.patterns = moved.map(group => group.pattern)
    plan.held = rolls_to_hold(lot, moved, hold)
  }
}

fn centered(lot: Lot, group: Group) -> Group {
  claim is_centered(lot, result)
  claim every roll in group.rolls {
    if every name in group.rolls { may_cut(lot, name, group.pattern) } {
      may_cut(lot, roll, result.pattern)
    }
  }

  var allowed = window_of(lot, group.rolls[0])
  for at, roll in group.rolls {
    invariant every pattern: Pattern {
      allowed.has(pattern)
        == (may_cut(lot, group.rolls[0], pattern)
          and every name in group.rolls[..at] { may_cut(lot, name, pattern) })
    }

    allowed = allowed.overlap(window_of(lot, roll))
  }

  Group { ..group, pattern: allowed.middle() }
}

fn rolls_to_hold(lot: Lot, groups: [Group], hold: Hold) -> Map<Name, Pattern> {
  patterns = groups.map(group => group.pattern)
  var held = Map<Name, Pattern>()
  for group in groups {
    for roll in group.rolls {
      window = window_of(lot, roll)
      closest = patterns[window.find_closest(patterns) else panic("a roll's own group suits it")]
      stays = match hold {
        :nobody => false
        :ties => window.distance_to(closest) == window.distance_to(group.pattern)
        :everybody => true
      }

      if stays and closest != group.pattern { held[roll] = group.pattern }
    }
  }

  held
}

fn window_of(lot: Lot, roll: Name) -> Window {
  claim every pattern: Pattern { result.has(pattern) == may_cut(lot, roll, pattern) }

  lot.window_of(lot.rolls[roll]) else panic("a grouped roll has readings")
}
