// Builds lots for the tests that don't go through the server. Those that no method could make come
// from the helpers at the top of lots.tests, since only that file can write a lot's fields.
import ./fit { Pattern }
import ./lots { Approval, Lot }
import ./names { Name }
import ./plans { Plan }
import ./sizing { Length, Target, Terms }
import ./washes { Reading, Test }

pub const round_sizes = Terms {
  length: Target { size: 1000, under: 10, over: 10 },
  width: Target { size: 400, under: 4, over: 4 },
  max_groups: 2,
}

pub const jeans = Terms {
  length: Target { size: 1040, under: 10, over: 10 },
  width: Target { size: 420, under: 5, over: 5 },
  max_groups: 3,
}

pub fn untested_lot(
  rolls: [Name] = ["a", "b"],
  terms: Terms = round_sizes,
  recipe: Name = "stone",
  square: Length = 500,
) -> Lot {
  var lot = Lot(recipe, square, terms)
  lot.add_rolls(rolls)
  lot
}

// Each roll is added in turn and given its readings, which the lot has to be waiting for.
pub fn measured_lot(rolls: [(Name, List<Reading>)], terms: Terms = round_sizes) -> Lot {
  var lot = untested_lot([], terms)
  for (roll, readings) in rolls {
    lot.add_rolls([roll])
    for index, reading in readings { _ = lot.measure(lot.recipe, roll, index + 1, reading) }
  }

  lot
}

// The rolls are R1, R2 and so on. Each has one reading, which is trusted whatever doubts it would
// have raised.
pub fn trusted_lot(squares: [(Length, Length)], terms: Terms = jeans) -> Lot {
  var rolls = Map<Name, Test>()
  for index, (length, width) in squares {
    rolls[Name("R{index + 1}")] = :single(Reading { length, width })
  }

  lots.as_saved("stone", 500, terms, rolls)
}

// Ayşe approves the plan, at the epoch.
pub fn approve(edit lot: Lot, plan: Plan, number: Int = 1) {
  Plan { lot: seen, patterns, held } = plan
  at = Moment.epoch()
  lot.approve(seen, Approval { number, technician: "ayse", at, terms: seen.terms, patterns, held })
}

// The lot once it's approved with these patterns, which needn't be those that PLAN would choose.
pub fn with_approval(
  take lot: Lot,
  patterns: [Pattern] = [],
  held: Map<Name, Pattern> = Map(),
  number: Int = 1,
) -> Lot {
  plan = Plan { lot: lot.for_plan(), patterns, held }
  approve(edit lot, plan, number)
  lot
}
