// Lemmas about the definitions in lots.stet and lots/.
part of lots

// A doubt doesn't move the median.
proof fn same_compared(before: [Test], after: [Test]) {
  require before.size == after.size
  require every at, test in before { washes.counted(after[at]) == washes.counted(test) }
  claim compared(after) == compared(before)
}

// A roll that's added to a later delivery, or dropped from one, leaves the earlier ones alone.
proof fn one_more_late(
  last: Int,
  rolls: [Name],
  before: Map<Name, LaterDelivery>,
  roll: Name,
  after: Map<Name, LaterDelivery>,
) {
  require every other: Name { other == roll or after.get(other) == before.get(other) }
  claim if not rolls.has(roll) and delivery_in(after, roll) > last {
    (rolls + [roll]).filter(it => delivery_in(after, it) <= last)
      == rolls.filter(it => delivery_in(before, it) <= last)
  }
}

proof fn one_less_late(
  last: Int,
  rolls: [Name],
  before: Map<Name, LaterDelivery>,
  roll: Name,
  after: Map<Name, LaterDelivery>,
) {
  require every other: Name { other == roll or after.get(other) == before.get(other) }
  require delivery_in(before, roll) > last
  claim rolls.filter(it => it != roll).filter(it => delivery_in(after, it) <= last)
    == rolls.filter(it => delivery_in(before, it) <= last)
}

pub proof fn kept_twice(first: Lot, second: Lot, third: Lot) {
  claim if second.approved_deliveries() == first.approved_deliveries()
      and second.keeps_approved(first)
      and third.keeps_approved(second) {
    third.keeps_approved(first)
  }
}

pub proof fn same_rolls(was: Lot, now: Lot, number: Int) {
  require now.keeps_approved(was), number <= was.approvals().size
  claim now.rolls.keys().filter(roll => now.delivery_of(roll) == number)
    == was.rolls.keys().filter(roll => was.delivery_of(roll) == number)

  spec count = was.approved_deliveries()
  spec approved = rolls_up_to(count, was.rolls.keys(), was.deliveries)
  narrowed(
    now.rolls.keys(),
    roll => delivery_in(now.deliveries, roll) <= count,
    roll => now.delivery_of(roll) == number,
  )
  narrowed(
    was.rolls.keys(),
    roll => delivery_in(was.deliveries, roll) <= count,
    roll => was.delivery_of(roll) == number,
  )
  filter_same(
    approved,
    roll => now.delivery_of(roll) == number,
    roll => was.delivery_of(roll) == number,
  )
}

proof fn narrowed(rolls: [Name], wide: fn(Name) -> Bool, narrow: fn(Name) -> Bool) {
  require every roll in rolls {
    if narrow(roll) { wide(roll) }
  }

  claim rolls.filter(wide).filter(narrow) == rolls.filter(narrow)
}
