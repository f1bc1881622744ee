// A lot is the rolls for one order, which all get the same wash. They come in deliveries, which are
// numbered from 1, and each is planned and approved in turn.
//
// A `Lot` value is one of three things, and only the first is ever saved:
// - **The saved lot.** Commands read and edit this one.
// - **A plan's view,** from `for_plan` or `before_approval`. It has all the rolls, but no
//   `approval`: `earlier` has those of the deliveries before the one that the plan is for. So a
//   sheet is worked out in the same way before its approval and after it.
// - **A piece,** from `only` or `only_delivery`. It has some of the rolls and one set of terms,
//   as a new lot with a single delivery. Rolls are sorted into groups a piece at a time.
//
// The *current* delivery is the one that `approval` is for, or else the one that's being planned.
// A roll is *late* if it came after that delivery, and *open* if no approval in the value covers
// it. A sheet lists a late roll as an exception, and only an open roll can be edited or doubted.
// The two differ just where there's no `approval`, since the current delivery is then open, but not
// late.
part lots/rolls, lots/doubts, lots/numbering, lots/approvals, lots/views
part saved_lots, proofs/lots

import server/store
import ./clashes { clash_with, meets_terms }
import ./deliveries { sheet_of }
import ./fit { Pattern, Window }
import ./names { Name }
import ./rejection { Rejection }
import ./sizing { Length, Terms }
import ./washes { compared, is_unusual, looks_sideways, Reading, stands_out, Test }

// The plan's patterns and held rolls are saved, so that a better search in a later release can't
// change them. For late rolls, they're those of the new groups. Its terms are saved so that new
// ones can't change its lines.
pub data Approval {
  number: Int,
  technician: Text,
  at: Moment,
  terms: Terms,
  patterns: List<Pattern>,
  held: Map<Name, Pattern> = Map(),
}

pub type Lot {
  pub readonly recipe: Name,
  pub readonly square: Length,  // The side of each marked square, before it's washed.
  pub readonly terms: Terms,
  pub readonly rolls: Map<Name, Test> = Map(),
  pub readonly approval: Approval? = none,

  // Tells the lot from any other that had its name. It's 0 for one that an earlier release made.
  pub readonly serial: Int = 0,

  // Tells the lot from how it was before each approval, so that a plan from then is out of date.
  pub readonly withdrawals: Int = 0,

  // The delivery of each roll that came after the lot's first approval. The others are delivery 1.
  pub readonly deliveries: Map<Name, LaterDelivery> = Map(),

  // The approvals of the deliveries before the current one, starting with delivery 1.
  pub readonly earlier: List<Approval> = [],
}
  // **Recipe.** Whatever changes the wash leaves no approval and no test behind.
  claim every method {
    if @recipe != old @recipe {
      @approval is none and every _, test in @rolls { test is :untested }
    }
  }

  // **Approval.** Nothing that was approved changes while the lot stays approved.
  claim every method {
    if old @approval is not none and @approval is not none { @keeps_approved(old self) }
  }

  // **Withdrawal.** However an approval is lost, that's counted for good, and nothing else is.
  claim every method {
    @withdrawals
      == old @withdrawals + if old @approval is not none and @approval is none { 1 } else { 0 }
  }

  // **Afresh.** A lot that isn't approved has no late roll and no earlier delivery.
  claim every method {
    if @approval is none and (old @approval is not none or (old self).has_one_delivery()) {
      @has_one_delivery()
    }
  }

  // **Doubt.** No change leaves a doubtful reading trusted. A new lot has none. A withdrawal opens
  // rolls that the median may have moved away from, and `raise_overdue_doubts` checks those before
  // any plan.
  claim every method {
    if (old self).has_no_unusual() { @has_no_unusual() }
  }

  claim every method {
    if (old self).has_no_overdue_doubt() and @withdrawals == old @withdrawals {
      @has_no_overdue_doubt()
    }
  }

  // In an approved lot, only a late roll is unmeasured or in doubt. This spells out `is_late`,
  // since it's tested on each lot that's read.
  claim if @approval is not none {
    every roll in @rolls.keys() {
      @rolls[roll] is :single(_) | :confirmed(_) | :erratic(_) | :set_aside
        or (@deliveries.get(roll) else 1) > @earlier.size + 1
    }
  }

pub Lot is store.Row {
  version = 2
  fn upgrade(take old: LotV1) -> Lot { old.upgraded() }
}

pub fn Lot.new(recipe: Name, square: Length, terms: Terms) -> Lot {
  claim result.has_one_delivery() and result.has_no_unusual() and result.has_no_overdue_doubt()

  Lot { recipe, square, terms }
}

pub fn Lot.with_serial(self, serial: Int) -> Lot { Lot { ..self, serial } }

// The tests are kept, since they don't depend on what the customer asks for. So is each approval,
// which has its own terms.
pub fn Lot.set_terms(edit self, terms: Terms) {
  // **Only the terms.** No approval is withdrawn, and no test is discarded.
  claim identical(self, if succeeds { (old self).under(terms) } else { old self })

  // **Tolerance.** The approved sheet keeps the new terms too, and nothing else is asked of it.
  claim succeeds
    == (old @approval is none
      or meets_terms(sheet_of(old self, (old self).approvals()), (old self).under(terms)))

  if @approval is not none and clash_with(self, terms) is some(clash) { fail clash }
  @terms = terms
}
