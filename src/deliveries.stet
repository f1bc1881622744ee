// Puts together a lot's sheet, one delivery at a time. A delivery only adds to the sheet before it,
// which may have been cut already.
part proofs/deliveries

import ./fit { Pattern }
import ./lots { Approval, Lot }
import ./names { Name }
import ./sheets {
  Exception, find_place, groups_of, has_pattern, is_reason, may_cut, rolls_at, Sheet, times_listed,
}

// Each group has the same number and enlargement, and starts with the same rolls. So do the
// exceptions, with the same reasons.
pub spec fn only_adds(after: Sheet, before: Sheet) -> Bool {
  before.exceptions.is_prefix_of(after.exceptions)
    and before.groups.size <= after.groups.size
    and every at, group in before.groups {
      after.groups[at].pattern == group.pattern and group.rolls.is_prefix_of(after.groups[at].rolls)
    }
}

// **Tolerance** and **Reasons**, as in sheets.make, by the terms of each roll's delivery.
pub spec fn is_sound(sheet: Sheet, lot: Lot) -> Bool {
  (every group in sheet.groups {
    every roll in group.rolls { may_cut(lot.for_roll(roll), roll, group.pattern) }
  })
    and every exception in sheet.exceptions {
      is_reason(exception.reason, lot.for_roll(exception.roll), exception.roll)
    }
}

// Each roll of the deliveries up to `last` is listed once, and nothing else is listed.
spec fn lists_up_to(sheet: Sheet, lot: Lot, last: Int) -> Bool {
  every roll: Name {
    times_listed(sheet, roll)
      == if lot.rolls.has(roll) and lot.delivery_of(roll) <= last { 1 } else { 0 }
  }
}

// These approvals give the lot's first deliveries this sheet.
spec fn is_sheet_of(sheet: Sheet, lot: Lot, approvals: [Approval]) -> Bool {
  last = approvals.last() else return sheet.groups.is_empty() and sheet.exceptions.is_empty()
  any before: Sheet {
    is_sheet_of(before, lot, approvals[..approvals.size - 1])
      and with_delivery(
        before,
        lot.only_delivery(approvals.size),
        last.patterns,
        last.held,
      ) returns _
      and with_delivery(before, lot.only_delivery(approvals.size), last.patterns, last.held)
        == sheet
  }
}

// **As cut.** While a lot stays approved, each change keeps what was approved (state.stet). Then
// its approved sheet is only added to.
pub proof fn approved_sheet_stays(was: Lot, now: Lot, first: Approval, latest: Approval) {
  require identical(was.approval, some(first)), identical(now.approval, some(latest))
  require now.keeps_approved(was)
  claim only_adds(
    planned_sheet(now.before_approval(), latest.patterns, latest.held),
    planned_sheet(was.before_approval(), first.patterns, first.held),
  )

  if planned_sheet(was.before_approval(), first.patterns, first.held) returns before {
    if planned_sheet(now.before_approval(), latest.patterns, latest.held) returns after {
      adds_from(was, now, before, after, now.approvals().size)
    }
  }
}

// The planned sheet, and then an exception for each late roll.
pub fn whole_sheet(lot: Lot, patterns: [Pattern], held: Map<Name, Pattern>) -> Sheet {
  claim is_sound(result, lot)

  // **Exactly once.** Each of the lot's rolls is listed once, and nothing else is listed.
  claim every roll: Name {
    times_listed(result, roll) == if lot.rolls.has(roll) { 1 } else { 0 }
  }

  // **Late.** A roll is in no group until a plan or an approval covers its delivery.
  claim every group in result.groups {
    every roll in group.rolls { not lot.is_late(roll) }
  }

  spec planned = planned_sheet(lot, patterns, held)
  claim planned_sheet(lot, patterns, held) returns _
  claim result.groups == planned.groups
  claim result.exceptions
    == planned.exceptions + lot.late_rolls().map(roll => Exception { roll, reason: :late })

  var sheet = planned_sheet(lot, patterns, held)
  sheet.exceptions += lot.late_rolls().map(roll => Exception { roll, reason: :late })
  prove every roll: Name {
    times_listed(sheet, roll)
      == times_listed(planned, roll) + lot.late_rolls().count(it => it == roll)
  }

  prove every roll: Name {
    lot.late_rolls().count(it => it == roll)
      == if lot.rolls.has(roll) and lot.is_late(roll) { 1 } else { 0 }
  } by {
    listed_once(lot, roll)
  }

  sheet
}

// The sheet of the lot's earlier approvals, and of one more delivery with these patterns.
fn planned_sheet(lot: Lot, patterns: [Pattern], held: Map<Name, Pattern>) -> Sheet {
  claim is_sound(result, lot) and lists_up_to(result, lot, lot.current_delivery())
  claim every approval: Approval {
    if approval.patterns == patterns
        and identical(approval.held, held)
        and lot.earlier.size < Size.max_items() {
      is_sheet_of(result, lot, lot.earlier + [approval])
    }
  } by {
    one_more_approval(lot, approval)
  }

  delivery = lot.only_delivery(lot.current_delivery())
  proof delivery_in_whole(delivery, lot, lot.current_delivery())
  with_delivery(sheet_of(lot, lot.earlier), delivery, patterns, held)
}

// The sheet of the lot's first deliveries, which got these approvals.
pub fn sheet_of(lot: Lot, approvals: [Approval]) -> Sheet {
  claim is_sheet_of(result, lot, approvals)
  claim is_sound(result, lot) and lists_up_to(result, lot, approvals.size)

  var sheet = Sheet { groups: [], exceptions: [] }
  for done, approval in approvals {
    invariant is_sheet_of(sheet, lot, approvals[..done])

    delivery = lot.only_delivery(done + 1)
    proof delivery_in_whole(delivery, lot, done + 1)
    sheet = with_delivery(sheet, delivery, approval.patterns, approval.held)
  }

  sheet
}

// `delivery` has just the rolls to add. The patterns are for those that no group of `before` suits.
// Approved sheets depend on these claims, as they do on the definitions in sheets.stet.
fn with_delivery(
  before: Sheet,
  delivery: Lot,
  patterns: [Pattern],
  held: Map<Name, Pattern>,
) -> Sheet {
  spec others = only_unsuited(delivery, before.patterns())
  claim only_adds(result, before) and result.groups.size <= before.groups.size + patterns.size

  // **Joining.** A roll that any of the groups suits joins the closest, or the first of those.
  claim every at, group in before.groups {
    result.groups[at].pattern == group.pattern
      and result.groups[at].rolls == group.rolls + rolls_at(at, delivery, before.patterns(), Map())
  }

  // The others are sorted as a lot of their own, whose groups and exceptions come after.
  claim result.groups[before.groups.size..] == groups_of(others, patterns, held)
  spec added = result.exceptions[before.exceptions.size..]
  claim added.map(exception => exception.roll) == rolls_at(none, others, patterns, held)
  claim every exception in added {
    is_reason(exception.reason, others, exception.roll) and exception.reason is not :late
  }

  // No roll is given separate treatment if it could have joined a group, old or new.
  claim every exception in added {
    every group in result.groups { not may_cut(delivery, exception.roll, group.pattern) }
  }

  claim every roll: Name {
    times_listed(result, roll)
      == times_listed(before, roll) + if delivery.rolls.has(roll) { 1 } else { 0 }
  }

  claim every lot: Lot {
    if is_sound(before, lot) and is_delivery_of(delivery, lot) { is_sound(result, lot) }
  }

  rest = only_unsuited(delivery, before.patterns())
  own = sheets.make(rest, patterns, held)
  proof sound_in_whole(rest, delivery)
  prove every exception in own.exceptions {
    not has_pattern(delivery, exception.roll, before.patterns())
  }

  prove every group in own.groups { patterns.has(group.pattern) }

  var sheet = joined(before, delivery)
  sheet.groups += own.groups
  sheet.exceptions += own.exceptions
  sheet
}

// The same sheet, with each roll that one of its groups suits added to the closest.
fn joined(before: Sheet, delivery: Lot) -> Sheet {
  claim result.groups.size == before.groups.size and result.exceptions == before.exceptions
  claim every at, group in before.groups {
    result.groups[at].pattern == group.pattern
      and result.groups[at].rolls == group.rolls + rolls_at(at, delivery, before.patterns(), Map())
  }

  claim every roll: Name {
    times_listed(result, roll)
      == times_listed(before, roll)
        + if has_pattern(delivery, roll, before.patterns()) { 1 } else { 0 }
  } by {
    listed_once(delivery, roll)
  }

  claim every lot: Lot {
    if is_sound(before, lot) and is_delivery_of(delivery, lot) { is_sound(result, lot) }
  }

  standing = before.patterns()
  var sheet = copy before
  rolls = delivery.rolls.keys()
  for done, roll in rolls {
    invariant every at, group in sheet.groups {
      group.pattern == standing[at]
        and group.rolls
          == before.groups[at].rolls
            + rolls[..done].filter(it => sheets.place_of(delivery, it, standing, Map()) == at)
    }

    invariant every name: Name {
      times_listed(sheet, name)
        == times_listed(before, name)
          + if has_pattern(delivery, name, standing) {
            rolls[..done].count(it => it == name)
          } else {
            0
          }
    }

    if find_place(delivery, roll, standing, Map()) is some(at) { sheet.groups[at].rolls.push(roll) }
  }

  sheet
}

// The rolls that none of these patterns suits, as a piece of the lot.
pub fn only_unsuited(lot: Lot, patterns: [Pattern]) -> Lot {
  claim result.is_part_of(lot)
  claim result.rolls.keys() == lot.rolls.keys().filter(roll => not has_pattern(lot, roll, patterns))
  claim every roll: Name {
    result.rolls.has(roll) == (lot.rolls.has(roll) and not has_pattern(lot, roll, patterns))
  }

  lot.only(lot.terms, roll => not is_suited(lot, roll, patterns))
}

fn is_suited(lot: Lot, roll: Name, patterns: [Pattern]) -> Bool {
  claim result == has_pattern(lot, roll, patterns)

  lot.rolls.get(roll) is some(test)
    and lot.window_of(test) is some(window)
    and patterns.any(pattern => window.has(pattern))
}
