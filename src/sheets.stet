// Sorts one piece of a lot into groups and exceptions, so that the rules hold whatever patterns the
// search proposes. deliveries.stet places the other rolls: `joined` has those that an approved
// group suits, and `whole_sheet` has those that are late.
part proofs/sheets

import ./fit { gap, Pattern, Span, suits, Window }
import ./lots { Lot }
import ./names { Name }

pub type Reason =
  | no_group(own: Pattern)  // No group's pattern suits it, but this one would.
  | no_pattern              // The tolerances are too tight for any pattern to suit it.
  | erratic
  | set_aside
  | late  // It came after the latest approval.

  // No command prints this, since PLAN refuses a lot that's waiting for a reading. It's here so
  // that `make` lists every roll of any lot, and its claims need no condition.
  | unmeasured

pub data Group { pattern: Pattern, rolls: List<Name> }
pub data Exception { roll: Name, reason: Reason }
pub data Sheet { groups: List<Group>, exceptions: List<Exception> }

pub fn Sheet.patterns(self) -> List<Pattern> { @groups.map(group => group.pattern) }

pub spec fn times_listed(sheet: Sheet, roll: Name) -> Int {
  sheet.groups.sum(group => group.rolls.count(name => name == roll))
    + sheet.exceptions.count(exception => exception.roll == roll)
}

// The roll's test is beyond doubt, and by that test the pattern gives jeans of the right size.
pub spec fn may_cut(lot: Lot, roll: Name, pattern: Pattern) -> Bool {
  match lot.rolls.get(roll) {
    some(:single(reading)) => suits(pattern, [reading], lot.square, lot.terms)
    some(:confirmed(readings)) => suits(pattern, readings, lot.square, lot.terms)
    else => false
  }
}

pub spec fn has_pattern(lot: Lot, roll: Name, patterns: [Pattern]) -> Bool {
  any pattern in patterns { may_cut(lot, roll, pattern) }
}

// How many of the rolls none of the patterns suits.
pub spec fn count_left_out(lot: Lot, patterns: [Pattern]) -> Int {
  lot.rolls.keys().count(roll => not has_pattern(lot, roll, patterns))
}

// No roll is in two different groups.
pub spec fn are_apart(groups: [Group]) -> Bool {
  every a in groups {
    every b in groups {
      every roll in a.rolls {
        if b.rolls.has(roll) { a == b }
      }
    }
  }
}

// `allowed` has the patterns that suit all of these rolls, and no other.
spec fn is_allowed_by(allowed: Window, lot: Lot, rolls: [Name]) -> Bool {
  every pattern: Pattern {
    allowed.has(pattern) == every roll in rolls { may_cut(lot, roll, pattern) }
  }
}

// There's as much room above the enlargement as below it, or one step more.
spec fn is_midway(enlargement: Int, span: Span) -> Bool {
  0 <= (span.high - enlargement) - (enlargement - span.low) <= 1
}

// The pattern is the middle of what these rolls allow, in length and in width.
pub spec fn is_middle(pattern: Pattern, lot: Lot, rolls: [Name]) -> Bool {
  any allowed: Window {
    is_allowed_by(allowed, lot, rolls)
      and is_midway(pattern.length, allowed.length)
      and is_midway(pattern.width, allowed.width)
  }
}

pub spec fn is_centered(lot: Lot, group: Group) -> Bool {
  is_middle(group.pattern, lot, group.rolls)
}

// What each reason tells the cutting room about a roll.
pub spec fn is_reason(reason: Reason, lot: Lot, roll: Name) -> Bool {
  test = lot.rolls.get(roll) else return false
  match reason {
    :no_group(own) => may_cut(lot, roll, own) and is_middle(own, lot, [roll])
    :no_pattern => test is :single(_) | :confirmed(_)
      and every pattern: Pattern { not may_cut(lot, roll, pattern) }
    :erratic => test is :erratic(_)
    :set_aside => test is :set_aside
    :unmeasured => test is :untested | :doubted(_, _) | :disputed(_, _)
    :late => lot.is_late(roll)
  }
}

// ## What a saved plan means
//
// An approval saves only `terms`, `patterns` and `held`, and its sheet is worked out again each
// time that it's printed. These definitions, with those above and in deliveries.stet, leave only
// one sheet for each approval. Don't change them to suit new code, since that would change sheets
// that may have been cut already. To group new plans differently, have plans.stet hold each roll
// where it should go.

// The pattern suits the roll, and none of the others that do is closer to the roll's own middle.
spec fn is_closest(pattern: Pattern, lot: Lot, roll: Name, patterns: [Pattern]) -> Bool {
  may_cut(lot, roll, pattern) and every own: Pattern {
    if is_middle(own, lot, [roll]) {
      every other in patterns {
        if may_cut(lot, roll, other) { gap(pattern, own) <= gap(other, own) }
      }
    }
  }
}

// The position of a roll's pattern, or none if it's an exception. A tie goes to the first.
pub spec fn place_of(lot: Lot, roll: Name, patterns: [Pattern], held: Map<Name, Pattern>) -> Int? {
  if held.get(roll) is some(kept) and may_cut(lot, roll, kept) and patterns.has(kept) {
    patterns.find_where(pattern => pattern == kept)
  } else {
    patterns.find_where(pattern => is_closest(pattern, lot, roll, patterns))
  }
}

// Rolls are listed in the lot's order.
pub spec fn rolls_at(
  place: Int?,
  lot: Lot,
  patterns: [Pattern],
  held: Map<Name, Pattern>,
) -> [Name] {
  lot.rolls.keys().filter(roll => place_of(lot, roll, patterns, held) == place)
}

// Groups are in the patterns' order, and a pattern that no roll uses gets no group.
pub spec fn groups_of(lot: Lot, patterns: [Pattern], held: Map<Name, Pattern>) -> [Group] {
  range_list(0, patterns.size)
    .map(at => Group { pattern: patterns[at], rolls: rolls_at(at, lot, patterns, held) })
    .filter(group => not group.rolls.is_empty())
}

// ## Making a sheet

pub fn make(lot: Lot, patterns: [Pattern], held: Map<Name, Pattern>) -> Sheet {
  // **Tolerance.** Every grouped roll is predicted to finish within tolerance.
  claim every group in result.groups {
    every roll in group.rolls { may_cut(lot, roll, group.pattern) }
  }

  // **Exactly once.** Each of the lot's rolls is listed once, and nothing else is listed.
  claim every roll: Name {
    times_listed(result, roll) == if lot.rolls.has(roll) { 1 } else { 0 }
  }

  // No roll is given separate treatment if it could have joined a group.
  claim every exception in result.exceptions {
    every pattern in patterns { not may_cut(lot, exception.roll, pattern) }
  }

  // **Reasons.** Each exception's reason is true, so a `no_group` enlargement suits its roll.
  claim every exception in result.exceptions {
    is_reason(exception.reason, lot, exception.roll) and exception.reason is not :late
  }

  // **As approved.** The same lot and plan give the same sheet in every release.
  claim result.groups == groups_of(lot, patterns, held)
  claim result.exceptions.map(exception => exception.roll) == rolls_at(none, lot, patterns, held)

  // These are what centering relies on.
  claim result.groups.size <= patterns.size and are_apart(result.groups)
  claim result.exceptions.size == count_left_out(lot, patterns)
  claim every roll: Name {
    has_pattern(lot, roll, patterns) == any group in result.groups { group.rolls.has(roll) }
  }

  var sheet = Sheet {
    groups: patterns.map(pattern => Group { pattern, rolls: [] }),
    exceptions: [],
  }

  rolls = lot.rolls.keys()
  for done, roll in rolls {
    invariant every name: Name {
      times_listed(sheet, name) == rolls[..done].count(it => it == name)
    }

    invariant sheet.groups.size == patterns.size
    invariant every at, group in sheet.groups {
      group.pattern == patterns[at]
        and group.rolls == rolls[..done].filter(it => place_of(lot, it, patterns, held) == at)
    }

    invariant sheet.exceptions.map(exception => exception.roll)
      == rolls[..done].filter(it => place_of(lot, it, patterns, held) is none)
    invariant sheet.exceptions.size == rolls[..done].count(it => not has_pattern(lot, it, patterns))
    invariant every name in rolls[..done] {
      if has_pattern(lot, name, patterns) {
        any group in sheet.groups { group.rolls.has(name) }
      }
    }

    if find_place(lot, roll, patterns, held) is some(index) {
      sheet.groups[index].rolls.push(roll)
    } else {
      sheet.exceptions.push(Exception { roll, reason: reason_for(lot, roll) })
    }
  }

  prove sheet.groups == range_list(0, patterns.size)
    .map(at => Group { pattern: patterns[at], rolls: rolls_at(at, lot, patterns, held) })
  sheet.groups.retain(group => not group.rolls.is_empty())
  sheet
}

// A roll joins the closest pattern that suits it, unless it's held with another that does.
pub fn find_place(lot: Lot, roll: Name, patterns: [Pattern], held: Map<Name, Pattern>) -> Size? {
  claim result == place_of(lot, roll, patterns, held)
  claim if result is some(index) {
    index < patterns.size and may_cut(lot, roll, patterns[index])
  }

  claim if result is none {
    every pattern in patterns { not may_cut(lot, roll, pattern) }
  }

  window = try lot.window_of(lot.rolls[roll])
  if held.get(roll) is some(kept) and window.has(kept) and patterns.find(kept) is some(index) {
    return index
  }

  prove is_allowed_by(window, lot, [roll])
  if window.is_empty() { return none }
  proof only_middle(window, lot, [roll])
  prove is_middle(window.middle(), lot, [roll])
  prove every pattern in patterns {
    is_closest(pattern, lot, roll, patterns)
      == (window.has(pattern) and every other in patterns {
        if window.has(other) { gap(pattern, window.middle()) <= gap(other, window.middle()) }
      })
  }

  window.find_closest(patterns)
}

fn reason_for(lot: Lot, roll: Name) -> Reason {
  claim is_reason(result, lot, roll) and result is not :late

  test = lot.rolls[roll]
  match test {
    :single(_) | :confirmed(_) => if lot.window_of(test) is some(own) and not own.is_empty() {
      :no_group(own.middle())
    } else {
      :no_pattern
    }
    :erratic(_) => :erratic
    :set_aside => :set_aside
    :untested | :doubted(_, _) | :disputed(_, _) => :unmeasured
  }
}
