// Sorts a lot's rolls into groups and exceptions. Every plan that's shown or approved is made here,
// so the rules hold whatever patterns the search proposes.
import ./fit { Pattern, Span, suits, Window }
import ./lots { Lot }
import ./names { Name }

pub type Reason =
  | no_group(own: Pattern)  // No group's pattern suits it, but this one would.
  | no_pattern              // The tolerances are too tight for any pattern to suit it.
  | erratic
  | set_aside
  | unmeasured

pub data Group { pattern: Pattern, rolls: List<Name> }
pub data Exception { roll: Name, reason: Reason }
pub data Sheet { groups: List<Group>, exceptions: List<Exception> }

spec fn times_listed(sheet: Sheet, roll: Name) -> Int {
  sheet.groups.sum(group => group.rolls.count(name => name == roll))
    + sheet.exceptions.count(exception => exception.roll == roll)
}

// The roll's test is beyond doubt, and by that test the pattern gives jeans of the right size.
pub spec fn may_cut(lot: Lot, roll: Name, pattern: Pattern) -> Bool {
  match lot.rolls.get(roll) {
    some(:single(reading)) => suits(pattern, [reading], lot.square, lot.terms)
    some(:confirmed(readings)) => suits(pattern, readings, lot.square, lot.terms)
    else => false
  }
}

// `allowed` has the patterns that suit all of these rolls, and no other.
spec fn is_allowed_by(allowed: Window, lot: Lot, rolls: [Name]) -> Bool {
  every pattern: Pattern {
    allowed.has(pattern) == every roll in rolls { may_cut(lot, roll, pattern) }
  }
}

// There's as much room above the enlargement as below it, or one step more.
spec fn is_midway(enlargement: Int, span: Span) -> Bool {
  0 <= (span.high - enlargement) - (enlargement - span.low) <= 1
}

// The group's enlargement is the middle of what its rolls allow, in length and in width.
pub spec fn is_centered(lot: Lot, group: Group) -> Bool {
  any allowed: Window {
    is_allowed_by(allowed, lot, group.rolls)
      and is_midway(group.pattern.length, allowed.length)
      and is_midway(group.pattern.width, allowed.width)
  }
}

// What each reason tells the cutting room about a roll.
pub spec fn is_reason(reason: Reason, lot: Lot, roll: Name) -> Bool {
  test = lot.rolls.get(roll) else return false
  match reason {
    :no_group(own) => may_cut(lot, roll, own)
    :no_pattern => test is :single(_) | :confirmed(_)
      and every pattern: Pattern { not may_cut(lot, roll, pattern) }
    :erratic => test is :erratic(_)
    :set_aside => test is :set_aside
    :unmeasured => test is :untested | :doubted(_, _) | :disputed(_, _)
  }
}

// A pattern that no roll uses gets no group. An approval saves only `patterns` and `held`, so a
// change to how rolls are placed here would also change the sheets that are already approved.
pub fn make(lot: Lot, patterns: [Pattern], held: Map<Name, Pattern>) -> Sheet {
  // **Tolerance.** Every grouped roll is predicted to finish within tolerance.
  claim every group in result.groups {
    every roll in group.rolls { may_cut(lot, roll, group.pattern) }
  }

  // **Exactly once.** Each of the lot's rolls is listed once, and nothing else is listed.
  claim every roll: Name {
    times_listed(result, roll) == if lot.rolls.has(roll) { 1 } else { 0 }
  }

  // No roll is given separate treatment if it could have joined a group.
  claim every exception in result.exceptions {
    every pattern in patterns { not may_cut(lot, exception.roll, pattern) }
  }

  // **Reasons.** Each exception's reason is true, so a `no_group` enlargement suits its roll.
  claim every exception in result.exceptions { is_reason(exception.reason, lot, exception.roll) }

  claim result.groups.size <= patterns.size

  var sheet = Sheet {
    groups: patterns.map(pattern => Group { pattern, rolls: [] }),
    exceptions: [],
  }

  for roll, _ in lot.rolls {
    invariant every name: Name {
      times_listed(sheet, name) == if lot.rolls.has(name) and not _rest.has(name) { 1 } else { 0 }
    }

    if find_place(lot, roll, patterns, held.get(roll)) is some(index) {
      sheet.groups[index].rolls.push(roll)
    } else {
      sheet.exceptions.push(Exception { roll, reason: reason_for(lot, roll) })
    }
  }

  sheet.groups.retain(group => not group.rolls.is_empty())
  sheet
}

// A roll joins the closest pattern that suits it, unless it's held with another that does.
fn find_place(lot: Lot, roll: Name, patterns: [Pattern], held_with: Pattern?) -> Size? {
  claim if result is some(index) {
    index < patterns.size and may_cut(lot, roll, patterns[index])
  }

  claim if result is none {
    every pattern in patterns { not may_cut(lot, roll, pattern) }
  }

  window = try lot.window_of(lot.rolls[roll])
  if held_with is some(pattern) and window.has(pattern) and patterns.find(pattern) is some(index) {
    return index
  }

  window.find_closest(patterns)
}

fn reason_for(lot: Lot, roll: Name) -> Reason {
  claim is_reason(result, lot, roll)

  test = lot.rolls[roll]
  match test {
    :single(_) | :confirmed(_) => if lot.window_of(test) is some(own) and not own.is_empty() {
      :no_group(own.middle())
    } else {
      :no_pattern
    }
    :erratic(_) => :erratic
    :set_aside => :set_aside
    :untested | :doubted(_, _) | :disputed(_, _) => :unmeasured
  }
}
