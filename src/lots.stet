// A lot is the rolls for one order, which all get the same wash.
part saved_lots, proofs/lots

import server/store
import ./clashes { clash_with, meets_terms }
import ./deliveries { sheet_of }
import ./fit { Pattern, Window }
import ./names { Name }
import ./rejection { Rejection }
import ./sizing { Length, Terms }
import ./washes { compared, is_unusual, looks_sideways, Reading, stands_out, Test }

pub const max_rolls = 1_000

// The plan's patterns and held rolls are saved, so that a better search in a later release can't
// change them. For late rolls, they're those of the new groups. Its terms are saved so that new
// ones can't change its lines.
pub data Approval {
  number: Int,
  technician: Text,
  at: Moment,
  terms: Terms,
  patterns: List<Pattern>,
  held: Map<Name, Pattern> = Map(),
}

type LaterDelivery = Int where it >= 2

pub type Lot {
  pub readonly recipe: Name,
  pub readonly square: Length,  // The side of each marked square, before it's washed.
  pub readonly terms: Terms,
  pub readonly rolls: Map<Name, Test> = Map(),
  pub readonly approval: Approval? = none,

  // Tells the lot from any other that had its name. It's 0 for one that an earlier release made.
  pub readonly serial: Int = 0,

  // Tells the lot from how it was before each approval, so that a plan from then is out of date.
  pub readonly withdrawals: Int = 0,

  // The delivery of each roll that came after the lot's first approval. The others are delivery 1.
  pub readonly deliveries: Map<Name, LaterDelivery> = Map(),

  // The approvals of the deliveries before the one that `approval` is for, starting with
  // delivery 1.
  pub readonly earlier: List<Approval> = [],
}
  // **Recipe.** Whatever changes the wash leaves no approval and no test behind.
  claim every method {
    if @recipe != old @recipe {
      @approval is none and every _, test in @rolls { test is :untested }
    }
  }

  // **Approval.** Nothing that was approved changes while the lot stays approved.
  claim every method {
    if old @approval is not none and @approval is not none { @keeps_approved(old self) }
  }

  // **Withdrawal.** However an approval is lost, that's counted for good, and nothing else is.
  claim every method {
    @withdrawals
      == old @withdrawals + if old @approval is not none and @approval is none { 1 } else { 0 }
  }

  // **Afresh.** A lot that isn't approved has no late roll and no earlier delivery.
  claim every method {
    if @approval is none and (old @approval is not none or (old self).has_one_delivery()) {
      @has_one_delivery()
    }
  }

  // **Doubt.** No change leaves a doubtful reading trusted. A new lot has none. A withdrawal opens
  // rolls that the median may have moved away from, and `screen` checks those before any plan.
  claim every method {
    if (old self).has_no_unusual() { @has_no_unusual() }
  }

  claim every method {
    if (old self).is_screened() and @withdrawals == old @withdrawals { @is_screened() }
  }

  // In an approved lot, only a late roll is unmeasured or in doubt. This spells out `is_late`,
  // since it's tested on each lot that's read.
  claim if @approval is not none {
    every roll in @rolls.keys() {
      @rolls[roll] is :single(_) | :confirmed(_) | :erratic(_) | :set_aside
        or (@deliveries.get(roll) else 1) > @earlier.size + 1
    }
  }

pub Lot is store.Row {
  version = 2
  fn upgrade(take old: LotV1) -> Lot { old.upgraded() }
}

pub fn Lot.new(recipe: Name, square: Length, terms: Terms) -> Lot {
  claim result.has_one_delivery() and result.has_no_unusual() and result.is_screened()

  Lot { recipe, square, terms }
}

pub fn Lot.with_serial(self, serial: Int) -> Lot { Lot { ..self, serial } }

// The tests are kept, since they don't depend on what the customer asks for. So is each approval,
// which has its own terms.
pub fn Lot.set_terms(edit self, terms: Terms) {
  // **Only the terms.** No approval is withdrawn, and no test is discarded.
  claim identical(self, if succeeds { (old self).under(terms) } else { old self })

  // **Tolerance.** The approved sheet keeps the new terms too, and nothing else is asked of it.
  claim succeeds
    == (old @approval is none
      or meets_terms(sheet_of(old self, (old self).approvals()), (old self).under(terms)))

  if @approval is not none and clash_with(self, terms) is some(clash) { fail clash }
  @terms = terms
}

// ## Rolls

// If this or add_late_rolls fails, discard the lot, since some of the rolls may have been added.
pub fn Lot.add_rolls(edit self, names: [Name]) {
  @check_not_approved()
  @append(names)
}

pub fn Lot.add_late_rolls(edit self, names: [Name]) {
  if @approval is none { fail Rejection.not_approved }
  @append(names)
}

fn Lot.append(edit self, names: [Name]) {
  if @rolls.size + names.size > max_rolls { fail Rejection.too_many_rolls }
  for name in names {
    invariant identical(self, Lot { ..old self, rolls: @rolls, deliveries: @deliveries })
    invariant if @approval is not none { @keeps_approved(old self) }
    invariant if @approval is none { identical(@deliveries, old @deliveries) }
    invariant if (old self).has_no_unusual() { @has_no_unusual() }
    invariant if (old self).is_screened() { @is_screened() }

    if @rolls.has(name) { fail Rejection.roll_exists }
    spec (rolls, deliveries) = (@rolls.keys(), @deliveries)
    @rolls[name] = :untested
    if @approval is not none { @deliveries[name] = @earlier.size + 2 }
    prove @rolls.keys() == rolls + [name]
    proof one_more_late(@earlier.size + 1, rolls, deliveries, name, @deliveries)
  }
}

// Taking a roll out can move the median or leave none, so this and set_aside return the rolls that
// have to be measured again because of it.
pub fn Lot.drop_roll(edit self, roll: Name) -> List<Name> {
  claim if succeeds {
    @agrees_with_median() and (@has_no_unchecked() or @awaits_readings())
  }

  _ = @open_test(roll)
  @rolls.retain((name, _) => name != roll)
  @deliveries.swap_remove(roll)
  prove @rolls.keys() == (old @rolls).keys().filter(name => name != roll)
  proof one_less_late(
    @approved_deliveries(),
    (old @rolls).keys(),
    old @deliveries,
    roll,
    @deliveries,
  )
  raise_doubts(edit @rolls, @square, @deliveries, @approved_deliveries())
}

pub fn Lot.set_aside(edit self, roll: Name) -> List<Name> {
  claim if succeeds {
    @agrees_with_median() and (@has_no_unchecked() or @awaits_readings())
  }

  _ = @open_test(roll)
  @rolls[roll] = :set_aside
  raise_doubts(edit @rolls, @square, @deliveries, @approved_deliveries())
}

// Starts a roll's test again. The others are compared with the median once this one is settled.
pub fn Lot.retest(edit self, roll: Name) {
  _ = @open_test(roll)
  @rolls[roll] = :untested
}

// The test of a roll that may still be changed.
fn Lot.open_test(self, roll: Name) -> Test {
  if not @is_open(roll) { fail Rejection.approved }
  @rolls.get(roll) else fail Rejection.no_such_roll
}

// ## Deliveries

pub fn Lot.delivery_of(self, roll: Name) -> Int { delivery_in(@deliveries, roll) }

fn delivery_in(deliveries: Map<Name, LaterDelivery>, roll: Name) -> Int {
  deliveries.get(roll) else 1
}

fn Lot.approved_deliveries(self) -> Int {
  @earlier.size + if @approval is none { 0 } else { 1 }
}

pub fn Lot.has_one_delivery(self) -> Bool { @deliveries.is_empty() and @earlier.is_empty() }

// No approval covers the roll, because it's late or the lot isn't approved.
pub fn Lot.is_open(self, roll: Name) -> Bool { @delivery_of(roll) > @approved_deliveries() }

// The roll came after the latest approval.
pub fn Lot.is_late(self, roll: Name) -> Bool { @delivery_of(roll) > @earlier.size + 1 }

pub fn Lot.late_rolls(self) -> List<Name> { @rolls.keys().filter(roll => @is_late(roll)) }

pub fn Lot.late_count(self) -> Int { @deliveries.count((roll, _) => @is_late(roll)) }

// The terms that a delivery was approved under, or the lot's own if it hasn't been.
pub fn Lot.terms_for(self, delivery: Int) -> Terms {
  if delivery == @earlier.size + 1 and @approval is some(latest) { return latest.terms }
  @earlier.get(delivery - 1)?.terms else @terms
}

pub fn Lot.terms_of(self, roll: Name) -> Terms { @terms_for(@delivery_of(roll)) }

// The lot as it would be with other terms.
pub spec fn Lot.under(self, terms: Terms) -> Lot { Lot { ..self, terms } }

// The lot with the terms that a roll's line goes by.
pub spec fn Lot.for_roll(self, roll: Name) -> Lot { @under(@terms_of(roll)) }

// Each of this lot's rolls is in `whole`, and would finish the same there.
pub spec fn Lot.is_part_of(self, whole: Lot) -> Bool {
  @square == whole.square and @terms == whole.terms and every roll: Name {
    if @rolls.has(roll) { @rolls.get(roll) == whole.rolls.get(roll) }
  }
}

// Some of the rolls, as a new lot of their own with these terms.
pub fn Lot.only(self, terms: Terms, is_wanted: fn(Name) -> Bool) -> Lot {
  claim result.is_part_of(@under(terms)) and result.rolls.keys() == @rolls.keys().filter(is_wanted)
  claim every roll: Name {
    result.rolls.has(roll) == (@rolls.has(roll) and is_wanted(roll))
  }

  rolls = @rolls.filter((roll, _) => is_wanted(roll))
  Lot { recipe: @recipe, square: @square, terms, rolls }
}

pub fn Lot.delivery(self, number: Int) -> Lot {
  claim result.is_part_of(@under(@terms_for(number)))
  claim result.rolls.keys() == @rolls.keys().filter(roll => @delivery_of(roll) == number)
  claim every roll: Name {
    result.rolls.has(roll) == (@rolls.has(roll) and @delivery_of(roll) == number)
  }

  @only(@terms_for(number), roll => @delivery_of(roll) == number)
}

// The delivery that the lot's approval is for, or else its plan.
pub fn Lot.last_delivery(self) -> Lot { @delivery(@earlier.size + 1) }

pub fn Lot.approvals(self) -> List<Approval> {
  if @approval is some(latest) { @earlier + [latest] } else { @earlier }
}

fn rolls_up_to(last: Int, rolls: [Name], deliveries: Map<Name, LaterDelivery>) -> List<Name> {
  rolls.filter(roll => delivery_in(deliveries, roll) <= last)
}

// Each approval that `was` has is in this lot too, with the same rolls and tests in the same order.
pub fn Lot.keeps_approved(self, was: Lot) -> Bool {
  count = was.approved_deliveries()
  (@recipe, @square) == (was.recipe, was.square)
    and @approvals().first_items(count) == was.approvals()
    and rolls_up_to(count, @rolls.keys(), @deliveries)
      == rolls_up_to(count, was.rolls.keys(), was.deliveries)
    and was.rolls.all((roll, test) => {
      was.is_open(roll)
        or (@rolls.get(roll) == test and @delivery_of(roll) == was.delivery_of(roll))
    })
}

// ## Measurements

// The median is the whole lot's, but an approved roll isn't checked again.
spec fn Lot.agrees_with_median(self) -> Bool {
  every roll, test in @rolls {
    if @is_open(roll) and test is :single(reading) {
      not stands_out(reading, compared(@rolls.values()), @square)
        and not looks_sideways(reading, compared(@rolls.values()), @square)
    }
  }
}

// A roll rests on one reading only if three or more count, so that there's a median to check it by.
spec fn Lot.has_no_unchecked(self) -> Bool {
  every roll, test in @rolls {
    if @is_open(roll) and test is :single(_) { compared(@rolls.values()).size >= 3 }
  }
}

// Each open roll's single reading has been compared with a median, is near it and isn't sideways.
pub spec fn Lot.is_checked(self) -> Bool { @agrees_with_median() and @has_no_unchecked() }

spec fn Lot.has_no_unusual(self) -> Bool {
  every _, test in @rolls {
    if test is :single(reading) { not is_unusual(reading, @square) }
  }
}

// No open roll rests on an outlier, or a sideways or unchecked reading, by the time that the lot
// can be planned.
spec fn Lot.is_screened(self) -> Bool {
  (@agrees_with_median() or any _, test in @rolls { test is :untested })
    and (@has_no_unchecked() or @awaits_readings())
}

// The patterns that suit a roll with this test, or none if it has no readings to trust.
pub fn Lot.window_of(self, test: Test) -> Window? {
  fit.window_for(test.trusted(), @square, @terms)
}

pub fn Lot.awaits_readings(self) -> Bool { is_waiting(@rolls) }

fn is_waiting(rolls: Map<Name, Test>) -> Bool {
  rolls.any((_, test) => test.next_number() is not none)
}

pub fn Lot.check_recipe(self, recipe: Name) {
  if recipe != @recipe { fail Rejection.wrong_recipe }
}

// Records a roll's first, second or third reading. `recipe` is the wash that the technician says
// the square had. Returns the rolls that have to be measured again because of it.
pub fn Lot.measure(
  edit self,
  recipe: Name,
  roll: Name,
  number: Int,
  reading: Reading,
) -> List<Name> {
  // A square from another wash is never recorded.
  claim if recipe != old @recipe { fails and identical(self, old self) }

  // Any other is, if it's possible and the desk is waiting for it.
  claim succeeds
    == (recipe == old @recipe
      and (old self).is_open(roll)
      and washes.is_possible(reading, @square)
      and (old @rolls).get(roll) is some(test)
      and test.next_number() == number)

  // **Outliers.** No reading that stands out from the lot or looks sideways is left undoubted,
  // whenever it was given.
  claim if succeeds { @agrees_with_median() }

  // The reading goes to its roll, and no test changes otherwise, except that an open roll is
  // doubted as an outlier, as sideways or, if it was the last that the lot was waiting for, as
  // unchecked.
  claim if succeeds and (old @rolls).get(roll) is some(earlier) {
    every name, test in old @rolls {
      @rolls.get(name) == screened(
        @is_open(name),
        if name == roll { test.with_reading(number, reading, @square) } else { test },
        compared(@rolls.values()),
        @square,
        earlier.with_reading(number, reading, @square).next_number() is none
          and every other, its_test in old @rolls {
            other == roll or its_test.next_number() is none
          },
      )
    }
  }

  @check_recipe(recipe)
  test = @open_test(roll).with_reading(number, reading, @square)
  @rolls[roll] = test
  doubted = raise_doubts(edit @rolls, @square, @deliveries, @approved_deliveries())
  if test.next_number() is none { doubted } else { [roll] + doubted }
}

// Doubts any outlier, or sideways or unchecked reading, in a lot that's otherwise ready for a plan.
// A lot can have one only if an earlier release saved it, or its approval was withdrawn. If it's
// waiting for a reading, it's judged after that.
pub fn Lot.screen(edit self) {
  claim if not @awaits_readings() { @is_checked() }

  claim identical(self, Lot { ..old self, rolls: @rolls })

  // Any other lot stays as it is.
  claim identical(self, old self) or (not (old self).is_checked() and @awaits_readings())

  if not @awaits_readings() {
    _ = raise_doubts(edit @rolls, @square, @deliveries, @approved_deliveries())
  }
}

// This looks at every roll that came after the `approved` deliveries, since a slip in one of the
// first only shows once others are in. A doubt stays even if the median moves back, so a technician
// who was asked for a reading can give it.
fn raise_doubts(
  edit rolls: Map<Name, Test>,
  square: Length,
  deliveries: Map<Name, LaterDelivery>,
  approved: Int,
) -> List<Name> {
  claim rolls.keys() == (old rolls).keys()
  claim every roll: Name {
    rolls.get(roll)
      == if (old rolls).get(roll) is some(test) {
        some(
          screened(
            delivery_in(deliveries, roll) > approved,
            test,
            compared((old rolls).values()),
            square,
            not is_waiting(old rolls),
          )
        )
      } else {
        none
      }
  }

  claim compared(rolls.values()) == compared((old rolls).values())

  median = washes.median_of(rolls.values())
  is_complete = not is_waiting(rolls)
  spec before = rolls
  var doubted = List<Name>()
  for roll, edit test in rolls {
    if test is :single(reading)
        and washes.doubt_about(reading, median, square, is_complete) is some(doubt)
        and delivery_in(deliveries, roll) > approved {
      test = :doubted(reading, doubt)
      doubted.push(roll)
    }
  }

  proof same_compared(before.values(), rolls.values())
  doubted
}

// A test as it should be after a comparison with these readings. `is_complete` says that no roll is
// waiting for another.
spec fn screened(
  is_open: Bool,
  test: Test,
  others: [Reading],
  square: Length,
  is_complete: Bool,
) -> Test {
  if not is_open { return test }
  match test {
    :single(reading) if stands_out(reading, others, square) => :doubted(reading, :outlier)
    :single(reading) if looks_sideways(reading, others, square) => :doubted(reading, :sideways)
    :single(reading) if others.size < 3 and is_complete => :doubted(reading, :unchecked)
    else => test
  }
}

// Returns the approval that this withdrew, if any. Naming the recipe that the lot already has
// changes nothing, so the request is safe to send again.
pub fn Lot.change_recipe(edit self, recipe: Name) -> Approval? {
  claim @recipe == recipe
  claim @rolls.keys() == (old @rolls).keys()

  if recipe == @recipe { return none }
  @recipe = recipe
  for _, edit test in @rolls { test = :untested }

  if @approval is not none { @withdrawals += 1 }
  @deliveries.clear()
  @earlier.clear()
  @approval.take()
}

// ## Approval

pub fn Lot.check_not_approved(self) {
  if @approval is not none { fail Rejection.approved }
}

// `==` ignores the order of the rolls, and a sheet doesn't.
pub fn Lot.is_same_as(self, other: Lot) -> Bool {
  self == other and @rolls.keys() == other.rolls.keys()
}

// An approved lot has something to plan or approve only if it has late rolls.
pub fn Lot.check_open(self) {
  if @late_count() == 0 { @check_not_approved() }
}

// The lot as a plan has it: any approval is now an earlier one, and the late rolls are the last
// delivery. It's never saved like this.
pub fn Lot.for_plan(self) -> Lot { Lot { ..self, approval: none, earlier: @approvals() } }

// `seen` is the lot of the plan that the technician was shown.
pub fn Lot.approve(edit self, seen: Lot, approval: Approval) {
  // A plan can be approved exactly when it's complete and still up to date.
  claim succeeds
    == ((old self).for_plan().is_same_as(seen)
      and (old @approval is none or (old self).late_count() > 0)
      and not old @awaits_readings())
  claim if succeeds { identical(self, Lot { ..seen, approval }) }
  claim if succeeds and (old self).is_checked() { seen.is_checked() }

  @check_open()
  if not @for_plan().is_same_as(seen) { fail Rejection.plan_outdated }
  if @awaits_readings() { fail Rejection.unmeasured }
  prove @rolls.values() == seen.rolls.values()
  prove every roll: Name { @delivery_of(roll) == seen.delivery_of(roll) }
  proof filter_same(
    @rolls.keys(),
    roll => delivery_in(@deliveries, roll) <= @approved_deliveries(),
    roll => delivery_in(seen.deliveries, roll) <= @approved_deliveries(),
  )
  prove rolls_up_to(@approved_deliveries(), seen.rolls.keys(), seen.deliveries)
    == rolls_up_to(@approved_deliveries(), @rolls.keys(), @deliveries)
  self = Lot { ..seen, approval }
}

// The lot as the plan for its latest approval had it, but with any rolls that have come since.
pub fn Lot.before_approval(self) -> Lot {
  Lot { ..self, terms: @approval?.terms else @terms, approval: none }
}

// Withdraws every delivery, and returns the latest approval.
pub fn Lot.withdraw(edit self) -> Approval {
  approval = @approval.take() else fail Rejection.not_approved
  @withdrawals += 1
  @deliveries.clear()
  @earlier.clear()
  approval
}
