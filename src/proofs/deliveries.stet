// Lemmas about the definitions in deliveries.stet.
part of deliveries

// What's true of the roll in `piece` is true of it in `lot`.
spec fn stands_for(piece: Lot, lot: Lot, roll: Name) -> Bool {
  (every pattern: Pattern {
    if may_cut(piece, roll, pattern) { may_cut(lot, roll, pattern) }
  })
    and every reason: sheets.Reason {
      if is_reason(reason, piece, roll) and reason is not :late { is_reason(reason, lot, roll) }
    }
}

proof fn sound_in_whole(piece: Lot, lot: Lot) {
  require piece.is_part_of(lot)
  claim every roll: Name { stands_for(piece, lot, roll) }

  prove every roll: Name {
    every own: Pattern {
      if piece.rolls.has(roll) and sheets.is_middle(own, piece, [roll]) {
        sheets.is_middle(own, lot, [roll])
      }
    }
  } by {
    middle_in_whole(own, piece, lot, [roll])
  }
}

// The piece stands for the lot, with each roll going by the terms of its own delivery.
spec fn is_delivery_of(piece: Lot, lot: Lot) -> Bool {
  every roll: Name { stands_for(piece, lot.for_roll(roll), roll) }
}

proof fn delivery_in_whole(piece: Lot, lot: Lot, number: Int) {
  require piece.is_part_of(lot.under(lot.terms_for(number)))
  require every roll: Name {
    if piece.rolls.has(roll) { lot.delivery_of(roll) == number }
  }

  claim is_delivery_of(piece, lot)

  sound_in_whole(piece, lot.under(lot.terms_for(number)))
}

pub proof fn centered_in_whole(
  piece: Lot,
  lot: Lot,
  patterns: [Pattern],
  held: Map<Name, Pattern>,
) {
  require piece.is_part_of(lot)
  claim every group in groups_of(piece, patterns, held) {
    if sheets.is_centered(piece, group) { sheets.is_centered(lot, group) }
  } by {
    middle_in_whole(group.pattern, piece, lot, group.rolls)
  }
}

proof fn middle_in_whole(pattern: Pattern, piece: Lot, lot: Lot, rolls: [Name]) {
  require piece.is_part_of(lot)
  claim if (every roll in rolls { piece.rolls.has(roll) })
      and sheets.is_middle(pattern, piece, rolls) {
    sheets.is_middle(pattern, lot, rolls)
  }
}

proof fn listed_once(lot: Lot, roll: Name) {
  claim lot.rolls.keys().count(it => it == roll) == if lot.rolls.has(roll) { 1 } else { 0 }
}

proof fn one_more_approval(lot: Lot, approval: Approval) {
  spec approvals = lot.earlier + [approval]
  claim identical(approvals[..approvals.size - 1], lot.earlier[..])
    and identical(approvals.last(), some(approval))
}

// A lot that keeps what was approved has the same rolls in each of those deliveries.
proof fn same_delivery(was: Lot, now: Lot, number: Int) {
  require now.keeps_approved(was), 1 <= number <= was.approvals().size
  claim identical(
    now.before_approval().only_delivery(number),
    was.before_approval().only_delivery(number),
  )

  maps_go_by_entries()
  lots.same_rolls(was, now, number)
  spec (a, b) =
    (now.before_approval().only_delivery(number), was.before_approval().only_delivery(number))
  prove a.rolls.keys() == b.rolls.keys()
  prove every roll: Name { a.rolls.get(roll) == b.rolls.get(roll) }
  prove a.rolls.entry_list() == b.rolls.entry_list()
}

// Both lots have the same sheet for the deliveries that `was` had approved.
proof fn same_sheet(was: Lot, now: Lot, a: Sheet, b: Sheet, count: Int) {
  require now.keeps_approved(was), 0 <= count <= was.approvals().size
  require is_sheet_of(a, was.before_approval(), was.approvals()[..count]),
    is_sheet_of(b, now.before_approval(), now.approvals()[..count])
  claim a == b

  if count > 0 {
    same_delivery(was, now, count)
    spec (first, second) = (was.approvals()[count - 1], now.approvals()[count - 1])
    spec delivery = was.before_approval().only_delivery(count)
    prove first.patterns == second.patterns and first.held == second.held
    prove every x: Sheet {
      if with_delivery(x, delivery, first.patterns, first.held) returns one {
        if with_delivery(x, delivery, first.patterns, second.held) returns other { one == other }
      }
    } by {
      held_in_any_order(x, delivery, first.patterns, first.held, second.held)
    }

    prove was.approvals()[..count][..count - 1] == was.approvals()[..count - 1]
    prove now.approvals()[..count][..count - 1] == now.approvals()[..count - 1]
    prove every x: Sheet {
      every y: Sheet {
        if is_sheet_of(x, was.before_approval(), was.approvals()[..count - 1])
            and is_sheet_of(y, now.before_approval(), now.approvals()[..count - 1]) {
          x == y
        }
      }
    } by {
      same_sheet(was, now, x, y, count - 1)
    }
  }
}

// Each delivery after those only adds to it.
proof fn adds_from(was: Lot, now: Lot, before: Sheet, after: Sheet, count: Int) {
  require now.keeps_approved(was), was.approvals().size <= count <= now.approvals().size
  require is_sheet_of(before, was.before_approval(), was.approvals()),
    is_sheet_of(after, now.before_approval(), now.approvals()[..count])
  claim only_adds(after, before)

  if count == was.approvals().size {
    same_sheet(was, now, before, after, count)
  } else {
    prove every x: Sheet {
      if is_sheet_of(x, now.before_approval(), now.approvals()[..count - 1]) {
        only_adds(x, before)
      }
    } by {
      adds_from(was, now, before, x, count - 1)
    }
  }
}

// Approvals are compared with `==`, which ignores the order of their held rolls. So does a sheet.
proof fn held_in_any_order(
  before: Sheet,
  delivery: Lot,
  patterns: [Pattern],
  a: Map<Name, Pattern>,
  b: Map<Name, Pattern>,
) {
  require a == b
  claim with_delivery(before, delivery, patterns, a) == with_delivery(before, delivery, patterns, b)

  if with_delivery(before, delivery, patterns, a) returns one {
    if with_delivery(before, delivery, patterns, b) returns other {
      spec others = only_unsuited(delivery, before.patterns())
      sheets.same_places(others, patterns, a, b)
      prove every at in before.exceptions.size..one.exceptions.size {
        one.exceptions[at] == other.exceptions[at]
      } by {
        sheets.only_reason(
          others,
          one.exceptions[at].roll,
          one.exceptions[at].reason,
          other.exceptions[at].reason,
        )
      }
    }
  }
}
