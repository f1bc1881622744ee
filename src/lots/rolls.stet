// Adding rolls to a lot, measuring them and taking them out.
part of lots

pub const max_rolls = 1_000

// ## Adding and removing rolls

// If this or add_late_rolls fails, discard the lot, since some of the rolls may have been added.
pub fn Lot.add_rolls(edit self, names: [Name]) {
  @check_not_approved()
  @append(names)
}

pub fn Lot.add_late_rolls(edit self, names: [Name]) {
  if @approval is none { fail Rejection.not_approved }
  @append(names)
}

fn Lot.append(edit self, names: [Name]) {
  if @rolls.size + names.size > max_rolls { fail Rejection.too_many_rolls }
  delivery = @next_delivery()
  for name in names {
    invariant identical(self, Lot { ..old self, rolls: @rolls, deliveries: @deliveries })
    invariant if @approval is not none { @keeps_approved(old self) }
    invariant if @approval is none { identical(@deliveries, old @deliveries) }
    invariant if (old self).has_no_unusual() { @has_no_unusual() }
    invariant if (old self).has_no_overdue_doubt() { @has_no_overdue_doubt() }

    if @rolls.has(name) { fail Rejection.roll_exists }
    spec (rolls, deliveries) = (@rolls.keys(), @deliveries)
    @rolls[name] = :untested
    if @approval is not none { @deliveries[name] = delivery }
    prove @rolls.keys() == rolls + [name]
    proof one_more_late(@current_delivery(), rolls, deliveries, name, @deliveries)
  }
}

// Taking a roll out can move the median or leave none, so this and set_aside return the rolls that
// have to be measured again because of it.
pub fn Lot.drop_roll(edit self, roll: Name) -> List<Name> {
  claim if succeeds {
    @agrees_with_median() and (@has_no_unchecked() or @awaits_readings())
  }

  _ = @open_test(roll)
  @rolls.retain((name, _) => name != roll)
  @deliveries.swap_remove(roll)
  prove @rolls.keys() == (old @rolls).keys().filter(name => name != roll)
  proof one_less_late(
    @approved_deliveries(),
    (old @rolls).keys(),
    old @deliveries,
    roll,
    @deliveries,
  )
  @raise_doubts()
}

pub fn Lot.set_aside(edit self, roll: Name) -> List<Name> {
  claim if succeeds {
    @agrees_with_median() and (@has_no_unchecked() or @awaits_readings())
  }

  _ = @open_test(roll)
  @rolls[roll] = :set_aside
  @raise_doubts()
}

// Starts a roll's test again. The others are compared with the median once this one is settled.
pub fn Lot.retest(edit self, roll: Name) {
  _ = @open_test(roll)
  @rolls[roll] = :untested
}

// The test of a roll that may still be changed.
fn Lot.open_test(self, roll: Name) -> Test {
  if not @is_open(roll) { fail Rejection.approved }
  @rolls.get(roll) else fail Rejection.no_such_roll
}

// ## Readings

pub fn Lot.check_recipe(self, recipe: Name) {
  if recipe != @recipe { fail Rejection.wrong_recipe }
}

// Records a roll's first, second or third reading. `recipe` is the wash that the technician says
// the square had. Returns the rolls that have to be measured again because of it.
pub fn Lot.measure(
  edit self,
  recipe: Name,
  roll: Name,
  number: Int,
  reading: Reading,
) -> List<Name> {
  // A square from another wash is never recorded.
  claim if recipe != old @recipe { fails and identical(self, old self) }

  // Any other is, if it's possible and the desk is waiting for it.
  claim succeeds
    == (recipe == old @recipe
      and (old self).is_open(roll)
      and washes.is_possible(reading, @square)
      and (old @rolls).get(roll) is some(test)
      and test.next_number() == number)

  // **Outliers.** No reading that stands out from the lot or looks sideways is left undoubted,
  // whenever it was given.
  claim if succeeds { @agrees_with_median() }

  // The reading goes to its roll, and no test changes otherwise, except that an open roll is
  // doubted as an outlier, as sideways or, if it was the last that the lot was waiting for, as
  // unchecked.
  claim if succeeds and (old @rolls).get(roll) is some(earlier) {
    every name, test in old @rolls {
      @rolls.get(name) == after_median_check(
        @is_open(name),
        if name == roll { test.with_reading(number, reading, @square) } else { test },
        compared(@rolls.values()),
        @square,
        earlier.with_reading(number, reading, @square).next_number() is none
          and every other, its_test in old @rolls {
            other == roll or its_test.next_number() is none
          },
      )
    }
  }

  @check_recipe(recipe)
  test = @open_test(roll).with_reading(number, reading, @square)
  @rolls[roll] = test
  doubted = @raise_doubts()
  if test.next_number() is none { doubted } else { [roll] + doubted }
}

pub fn Lot.awaits_readings(self) -> Bool { @rolls.any((_, test) => test.next_number() is not none) }

// The patterns that suit a roll with this test, or none if it has no readings to trust.
pub fn Lot.window_of(self, test: Test) -> Window? {
  fit.window_for(test.trusted(), @square, @terms)
}
